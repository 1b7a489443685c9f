// Who may see and do what. Queries and mutations get their rows from these functions, and don't
// test the user themselves.
import calls
import server/backend { User }
import server/private_rows
import ./roles { Role }
import ./state { AnswerKey, Attempt, Case, Feedback, State, Work }

pub fn supervises(user: User) -> Bool {
  claim result == (user.role > Role.trainee.rank())

  roles.supervises(user.role)
}

pub fn check_supervises(user: User) {
  if not supervises(user) { fail calls.forbidden("That's only for supervisors.") }
}

// Whether a refusal says that, and nothing more.
pub spec fn is_for_supervisors(refusal: calls.CallError) -> Bool {
  identical(refusal, calls.forbidden("That's only for supervisors."))
}

// ## Cases

const no_such_case = "That case isn't here. It may have been withdrawn."

// The cases that this user may see, with their ids, newest first.
pub fn cases(db: State, user: User) -> List<(Text, Case)> {
  claim if not supervises(user) { identical(result, db.published_cases().reversed()) }
  claim result.all_distinct(entry => entry.0)
  claim every id: Text {
    if db.cases.row(id)?.is_published == true { result.any(entry => entry.0 == id) }
  }

  everything = db.cases.all().to_list()
  everything.filter(((_, saved)) => may_see(user, saved)).reversed()
}

fn may_see(user: User, saved: Case) -> Bool { saved.is_published or supervises(user) }

// To a trainee, a draft is no different from a case that doesn't exist.
pub fn case(db: State, user: User, id: Str) -> Case? {
  if db.cases.get(id) is some(saved) and may_see(user, saved) { saved } else { none }
}

pub fn published_case(db: State, user: User, id: Str) -> Case {
  if case(db, user, id) is some(saved) and saved.is_published { return saved }
  fail calls.not_found(no_such_case)
}

pub fn case_to_supervise(db: State, user: User, id: Str) -> Case {
  check_supervises(user)
  case(db, user, id) else fail calls.not_found(no_such_case)
}

pub fn draft_to_edit(db: State, user: User, id: Str) -> Case {
  saved = case_to_supervise(db, user, id)
  if saved.is_published {
    fail calls.invalid("That case has been published, so it can't be changed.")
  }

  saved
}

pub fn case_to_practice(db: State, user: User, id: Str) -> Case {
  if supervises(user) {
    fail calls.forbidden("Supervisors can see the ranges, so only trainees work on cases.")
  }

  case(db, user, id) else fail calls.not_found(no_such_case)
}

pub fn case_to_work_on(db: State, user: User, now: Moment, id: Str) -> Case {
  saved = case_to_practice(db, user, id)
  if has_handed_in(db, user, id) {
    fail calls.invalid("You've already handed this in, so it can't be changed.")
  }

  if saved.status(now) != :open {
    fail calls.invalid("This case has closed. Ask your supervisor to reopen it.")
  }

  saved
}

// ## Private rows

fn has_handed_in(db: State, user: User, case_id: Str) -> Bool {
  db.attempts.has((case_id, user.id))
}

// This is the only way to a case's ranges.
pub fn answer_key(db: State, user: User, case_id: Str) -> AnswerKey? {
  claim if result is not none {
    supervises(user) or db.attempts.row((case_id, user.id)) is not none
  }

  if not supervises(user) and not has_handed_in(db, user, case_id) { return none }
  stored = try db.answer_keys.get(case_id)
  stored.read(private_rows.read_as(case_id))
}

pub fn answers_to_supervise(db: State, user: User, case_id: Str) -> AnswerKey {
  check_supervises(user)
  answer_key(db, user, case_id) else fail calls.not_found(no_such_case)
}

// What the user has saved in their own worksheet, which may be nothing yet.
pub fn own_work(db: State, user: User, case_id: Str) -> Work {
  claim before private_rows.read_as(owner) { owner == user.id }

  stored = db.worksheets.get((case_id, user.id)) else return Work {}
  stored.read(private_rows.read_as(user.id)) else panic("a worksheet's owner is its trainee")
}

// Whether the user may see what this trainee has handed in.
fn may_follow(user: User, trainee_id: Str) -> Bool { trainee_id == user.id or supervises(user) }

// A trainee can't tell whether another has handed in.
pub fn attempt(db: State, user: User, case_id: Str, trainee_id: Str) -> Attempt? {
  claim if result is not none { trainee_id == user.id or supervises(user) }

  if not may_follow(user, trainee_id) { return none }
  stored = try db.attempts.get((case_id, trainee_id))
  stored.read(private_rows.read_as(trainee_id))
}

pub fn feedback(db: State, user: User, case_id: Str, trainee_id: Str) -> Feedback? {
  claim if result is not none { trainee_id == user.id or supervises(user) }

  if not may_follow(user, trainee_id) { return none }
  stored = try db.feedback.get((case_id, trainee_id))
  stored.read(private_rows.read_as(trainee_id))
}

// The ids of the trainees who have handed in a case.
pub fn who_handed_in(db: State, user: User, case_id: Str) -> List<Text> {
  claim if not supervises(user) { fails refusal and is_for_supervisors(refusal) }
  claim if succeeds { result.all_distinct(id => id) }
  claim if succeeds {
    every id: Text {
      result.has(id) == (db.attempts.row((case_id, id)) is not none)
    }
  }

  check_supervises(user)
  db.attempts.all().under(case_id).keys().map(key => key.1)
}

pub fn trainee_name(db: State, user: User, trainee_id: Str) -> Text {
  if may_follow(user, trainee_id) and db.names.get(trainee_id) is some(name) { return name }
  fail calls.not_found("There's no such trainee.")
}
