// Carries an open worksheet through a correction of its case.
//
// To Stet's form, a field that a correction removed looks like a save from another device. It would
// ask about the typing there, and stop the next press. A trainee has nothing to check in a field
// that's gone, so this does three things:
//
// 1. As the correction arrives, `forget_removed_fields` drops that typing.
// 2. The next press resets the form, so that it starts from the corrected worksheet. Stet only
//    allows that in the press's own handler, which does it between `set_aside` and `put_back`.
// 3. `SheetAsSeen` keeps Hand in from being stopped for the same change.
import calls { Seen }
import drafts
import editing { Draft }
import form_state
import locale
import ../../share/sheet { Sheet }
import ../../src/practice { Assignment }
import ../../src/worksheet { Worksheet }

// `form_name` is both the form's id and the name that its typing is kept under. A helper can't edit
// the draft, so it sends a new one to `on.retype`.
pub helper following_corrections(
  assignment: Assignment,
  form_name: Str,
  draft: Draft<Worksheet>,
  on.retype: Draft<Worksheet>,
) {
  // The saved work that the typing began from. That isn't known for typing from an earlier visit.
  var starting_point: Worksheet? = if drafts.exists(form_name) {
    none
  } else {
    assignment.worksheet
  }

  var typing_set_aside: Draft<Worksheet>? = none
  live sheet = assignment.sheet

  // Whether that work has lost fields, and nothing else. Any other change has to stop the press.
  live has_only_lost_fields = @starting_point is some(start)
    and start != assignment.worksheet
    and fields_in(@sheet, Draft.of(start)).value() == assignment.worksheet

  // This runs before the form merges the correction.
  task forget_removed_fields {
    restart on @sheet

    if form_state.is_dirty(form_name) { on.retype(fields_in(@sheet, draft)) }
  }

  // Returns true if the form should be reset, which would erase the typing.
  pub fn set_aside() -> Bool {
    if @has_only_lost_fields { @typing_set_aside = draft }
    @has_only_lost_fields
  }

  pub fn put_back() {
    typed = @typing_set_aside.take() else return
    @starting_point = assignment.worksheet
    await next_draw()
    await on.retype(typed)
    await next_draw()
  }

  pub fn note_save() { @starting_point = draft.value() }
}

// The draft, with only the fields that this sheet has.
fn fields_in(sheet: Sheet, take draft: Draft<Worksheet>) -> Draft<Worksheet> {
  draft.entries.retain(
    entry => entry.id.value() is some(id) and sheet.differences.any(it => it.id == id)
  )
  draft.weights.retain(
    entry => entry.id.value() is some(id) and sheet.sales_to_weight().any(it => it.id == id)
  )
  draft
}

// Gives a button the sheet to hand in against, and stops it once after, say, a new price. The form
// deals with fields that come or go, so this starts over whenever their number changes.
pub view SheetAsSeen(sheet: Sheet, button: view(Seen<Sheet>)) {
  live field_count = sheet.differences.size + sheet.sales_to_weight().size

  <Decision sheet={sheet} button={button} key={@field_count}/>
}

// This is a view of its own because only a tag can have a key.
view Decision(sheet: Sheet, button: view(Seen<Sheet>)) {
  live decision = calls.deciding_on(sheet)

  button(@decision.seen)
}

// `deciding_on` can't say this, since a withdrawal takes the form away, and the work outlasts it.
pub fn correction_warning(withdrawn: Moment) -> Text {
  "This case was withdrawn for correction on {locale.date_time(withdrawn)}. If you began it before then, check your adjustments again."
}
