// Proves that each call gives the same answer or the same refusal, whatever is done to the rows
// that its caller may not see. Nothing calls this code. Add a function for each new export.
import calls { Edit, Seen }
import server/backend { Now, User }
import server/private_rows { Private }
import ../share/sheet { Sheet }
import ./attempts
import ./authoring { Version }
import ./download
import ./home
import ./practice
import ./progress
import ./review
import ./roles { Role }
import ./state { AnswerKey, Attempt, Case, Feedback, State, Work, WorkKey }
import ./worksheet { Worksheet }

// Another row, to put in place of the one that's saved. With none, that one is removed.
pub type Swap =
  | ranges(case_id: Text, row: Private<AnswerKey>?)
  | case(case_id: Text, row: Case?)
  | worksheet(key: WorkKey, row: Private<Work>?)
  | attempt(key: WorkKey, row: Private<Attempt>?)
  | feedback(key: WorkKey, row: Private<Feedback>?)

// This doesn't ask access.stet, or a mistake there would change the rule along with the code.
fn Swap.is_secret_from(self, user: User, db: State) -> Bool {
  is_trainee = user.role == Role.trainee.rank()
  match self {
    :ranges(case_id, _) => is_trainee and not db.attempts.has((case_id, user.id))

    // A draft is added, rewritten or deleted.
    :case(case_id, row) =>
      is_trainee and db.cases.get(case_id)?.is_published != true and row?.is_published != true

    :worksheet((_, trainee_id), _) => trainee_id != user.id
    :attempt((_, trainee_id), _) | :feedback((_, trainee_id), _) =>
      is_trainee and trainee_id != user.id
  }
}

fn Swap.apply(self, edit db: State) {
  match self {
    :ranges(case_id, some(row)) => db.answer_keys.put(case_id, row)
    :ranges(case_id, none) => db.answer_keys.remove(case_id)
    :case(case_id, some(row)) => db.cases.put(case_id, row)
    :case(case_id, none) => db.cases.remove(case_id)
    :worksheet(key, some(row)) => db.worksheets.put(key, row)
    :worksheet(key, none) => db.worksheets.remove(key)
    :attempt(key, some(row)) => db.attempts.put(key, row)
    :attempt(key, none) => db.attempts.remove(key)
    :feedback(key, some(row)) => db.feedback.put(key, row)
    :feedback(key, none) => db.feedback.remove(key)
  }
}

type Outcome<T, E> = answered(T) | refused(E)

fn outcome<T, E>(ask: fn() -> T fails E) -> Outcome<T, E> {
  :answered(ask() catch refusal { return :refused(refusal) })
}

pub fn home_keeps_secrets(edit db: State, swap: Swap, user: User, now: Now) -> ProofOnly<Bool>
    fails nothing {
  claim result

  if not swap.is_secret_from(user, db) { return proof_only(true) }
  before = outcome(() => home.cases(user, now, db))
  swap.apply(edit db)
  prove identical(db.published_cases(), (old db).published_cases())
  prove every id: Text {
    if attempts.find_report(db, user, id, user.id) returns found
        and attempts.find_report(old db, user, id, user.id) returns found_before {
      identical(found, found_before)
    }
  }

  after = outcome(() => home.cases(user, now, db))
  proof_only(identical(before, after))
}

pub fn practice_keeps_secrets(
  edit db: State,
  swap: Swap,
  user: User,
  now: Now,
  id: Text,
) -> ProofOnly<Bool> fails nothing {
  claim result

  if not swap.is_secret_from(user, db) { return proof_only(true) }
  before = outcome(() => practice.open(user, now, db, id))
  swap.apply(edit db)
  after = outcome(() => practice.open(user, now, db, id))
  proof_only(identical(before, after))
}

pub fn report_keeps_secrets(
  edit db: State,
  swap: Swap,
  user: User,
  id: Text,
  trainee_id: Text,
) -> ProofOnly<Bool> fails nothing {
  claim result

  if not swap.is_secret_from(user, db) { return proof_only(true) }
  before = outcome(() => attempts.report(user, db, id, trainee_id))
  swap.apply(edit db)
  after = outcome(() => attempts.report(user, db, id, trainee_id))
  proof_only(identical(before, after))
}

pub fn download_keeps_secrets(edit db: State, swap: Swap, user: User, id: Text) -> ProofOnly<Bool>
    fails nothing {
  claim result

  if not swap.is_secret_from(user, db) { return proof_only(true) }
  before = outcome(() => download.case_work(user, db, id))
  swap.apply(edit db)
  after = outcome(() => download.case_work(user, db, id))
  proof_only(identical(before, after))
}

pub fn progress_keeps_secrets(
  edit db: State,
  swap: Swap,
  user: User,
  trainee_id: Text,
) -> ProofOnly<Bool> fails nothing {
  claim result

  if not swap.is_secret_from(user, db) { return proof_only(true) }
  before = outcome(() => progress.of_trainee(user, db, trainee_id))
  swap.apply(edit db)
  prove identical(db.published_cases(), (old db).published_cases())
  prove every id: Text {
    if attempts.find_report(db, user, id, trainee_id) returns found
        and attempts.find_report(old db, user, id, trainee_id) returns found_before {
      identical(found, found_before)
    }
  }

  after = outcome(() => progress.of_trainee(user, db, trainee_id))
  proof_only(identical(before, after))
}

pub fn overview_keeps_secrets(
  edit db: State,
  swap: Swap,
  user: User,
  now: Now,
  id: Text,
) -> ProofOnly<Bool> fails nothing {
  claim result

  if not swap.is_secret_from(user, db) { return proof_only(true) }
  before = outcome(() => review.overview(user, now, db, id))
  swap.apply(edit db)
  after = outcome(() => review.overview(user, now, db, id))
  proof_only(identical(before, after))
}

pub fn results_keep_secrets(edit db: State, swap: Swap, user: User, id: Text) -> ProofOnly<Bool>
    fails nothing {
  claim result

  if not swap.is_secret_from(user, db) { return proof_only(true) }
  if user.role == Role.trainee.rank() { return proof_only(true) }  // See supervisors_only.stet.
  before = outcome(() => review.results(user, db, id))
  swap.apply(edit db)
  after = outcome(() => review.results(user, db, id))
  proof_only(identical(before, after))
}

// A mutation also has to save the same rows in both worlds, or it could copy a secret to where a
// query would find it. practice.stet claims that these are the only rows that it changes.
spec fn has_same_work(db: State, other: State, key: WorkKey) -> Bool {
  identical(db.worksheets.row(key), other.worksheets.row(key))
    and identical(db.attempts.row(key), other.attempts.row(key))
}

pub fn saving_keeps_secrets(
  edit db: State,
  swap: Swap,
  user: User,
  now: Now,
  id: Text,
  change: Edit<Worksheet>,
) -> ProofOnly<Bool> fails nothing {
  claim result

  if not swap.is_secret_from(user, db) { return proof_only(true) }
  var other = copy db

  // allow(lost-edit): the other world is only compared.
  swap.apply(edit other)
  here = outcome(() => practice.save(user, now, edit db, id, change))
  there = outcome(() => practice.save(user, now, edit other, id, change))
  proof_only(identical(here, there) and has_same_work(db, other, (id, user.id)))
}

pub fn handing_in_keeps_secrets(
  edit db: State,
  swap: Swap,
  user: User,
  now: Now,
  id: Text,
  seen: Seen<Sheet>,
  change: Edit<Worksheet>,
) -> ProofOnly<Bool> fails nothing {
  claim result

  if not swap.is_secret_from(user, db) { return proof_only(true) }
  var other = copy db

  // allow(lost-edit): the other world is only compared.
  swap.apply(edit other)
  here = outcome(() => practice.hand_in(user, now, edit db, id, seen, change))
  there = outcome(() => practice.hand_in(user, now, edit other, id, seen, change))
  proof_only(identical(here, there) and has_same_work(db, other, (id, user.id)))
}

// Deleting a case removes its worksheets, but gives the same answer whether or not it has any.
pub fn deleting_keeps_secrets(
  edit db: State,
  swap: Swap,
  user: User,
  seen: Seen<Version>,
) -> ProofOnly<Bool> fails nothing {
  claim result

  if not swap.is_secret_from(user, db) { return proof_only(true) }
  if user.role == Role.trainee.rank() { return proof_only(true) }  // See supervisors_only.stet.
  var other = copy db

  // allow(lost-edit): the other world is only compared.
  swap.apply(edit other)
  here = outcome(() => authoring.delete(user, edit db, seen))
  there = outcome(() => authoring.delete(user, edit other, seen))
  id = seen.value.id
  proof_only(identical(here, there) and identical(db.cases.row(id), other.cases.row(id)))
}
