// Writing a case, which stays a draft until it's published.
import calls { Edit, Seen }
import server/backend { Tx, User }
import server/private_rows { Private }
import ../share/sheet { Label }
import ./access
import ./case_form { CaseForm }
import ./sample_case
import ./state { Case, State }

// A case as a supervisor saw it when they decided on something. Their screen may be out of date,
// so the page passes this in place of an id.
pub data Version { id: Text, revision: Int }

export query draft(user: User, db: State, id: Text) -> CaseForm {
  case_form.join(
    access.draft_to_edit(db, user, id).sheet,
    access.answers_to_supervise(db, user, id),
  )
}

// Returns the new draft's id.
export mutation add(user: User, edit db: State, edit tx: Tx, form: CaseForm) -> Text {
  claim if succeeds { is_saved_as_draft(form, db, result) }

  access.check_supervises(user)
  add_draft(edit db, edit tx, form)
}

export mutation add_sample(user: User, edit db: State, edit tx: Tx) -> Text {
  access.check_supervises(user)
  add_draft(edit db, edit tx, sample_case.alder_court())
}

export mutation update(user: User, edit db: State, id: Text, change: Edit<CaseForm>) -> CaseForm {
  claim if succeeds {
    (old db).cases.row(id) is some(was)
      and (old db).saved_answers(id) is some(answers)
      and is_saved_as_draft(change.over(case_form.join(was.sheet, answers)), db, id)
  }

  saved = access.draft_to_edit(db, user, id)
  form = change.over(draft(user, db, id))
  db.cases.put(id, Case { ..saved, sheet: case_form.sheet_of(form), revision: saved.revision + 1 })
  db.answer_keys.put(id, Private(id, case_form.answers_of(form)))
  draft(user, db, id)
}

// Copies a case into a new draft, and returns that draft's id.
export mutation duplicate(user: User, edit db: State, edit tx: Tx, id: Text) -> Text {
  original = access.case_to_supervise(db, user, id)
  var form = case_form.join(original.sheet, access.answers_to_supervise(db, user, id))
  form.title = Label.of("{form.title} (copy)") else form.title
  add_draft(edit db, edit tx, form)
}

export mutation delete(user: User, edit db: State, seen: Seen<Version>) {
  claim if not access.supervises(user) {
    fails calls.CallError(refusal) and access.is_for_supervisors(refusal)
  }

  id = seen.value.id
  saved = access.draft_to_edit(db, user, id)
  seen.check_unchanged(Version { id, revision: saved.revision })
  db.cases.remove(id)
  db.answer_keys.remove(id)
  for key in db.worksheets.all().under(id).keys() { db.worksheets.remove(key) }
}

fn add_draft(edit db: State, edit tx: Tx, form: CaseForm) -> Text {
  id = tx.new_id()
  db.cases.insert(id, Case { sheet: case_form.sheet_of(form) })
  db.answer_keys.insert(id, Private(id, case_form.answers_of(form)))
  id
}

spec fn is_saved_as_draft(form: CaseForm, db: State, id: Str) -> Bool {
  db.cases.row(id) is some(saved)
    and db.saved_answers(id) is some(answers)
    and not saved.is_published
    and form.has_sheet(saved.sheet)
    and form.has_answers(answers)
}
