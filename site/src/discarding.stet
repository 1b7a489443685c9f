// What a Cancel button asks.
import form_state
import widgets/dialog

// Asks first if the form that has this id has anything unsaved.
pub fn may_discard(form_id: Str) -> Bool {
  if not form_state.is_dirty(form_id) { return true }

  await dialog.confirm(
    "Discard your unsaved changes?",
    accept: "Discard changes",
    decline: "Keep editing",
    is_destructive: true,
  )
}
