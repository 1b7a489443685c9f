// Opening a case to trainees, and closing it again.
import calls { Seen }
import server/backend { Now, User }
import ../share/sheet { Sheet }
import ./access
import ./authoring { Version }
import ./reuse
import ./state { AnswerKey, Case, State, Status }

export mutation publish(
  user: User,
  now: Now,
  edit db: State,
  seen: Seen<Version>,
  deadline: Moment?,
) {
  claim if succeeds { is_open_until(deadline, db, seen.value.id, now) }
  claim if fails { identical(db, old db) }

  // A draft that's otherwise ready is refused just when a trainee could read one of its ranges.
  claim if access.supervises(user)
      and (old db).cases.row(seen.value.id) is some(draft)
      and (old db).saved_answers(seen.value.id) is some(kept)
      and is_finished_draft(draft, kept)
      and draft.revision == seen.value.revision
      and (if deadline is some(time) { now < time }) {
    succeeds == reuse.has_own_ranges(old db, seen.value.id, kept)
  }

  id = seen.value.id
  saved = case_as_seen(db, user, seen)
  answers = access.answers_to_supervise(db, user, id)
  if obstacle(saved.sheet, answers) is some(reason) { fail calls.invalid(reason) }
  if not saved.is_published and not reuse.shared_ranges(db, user, id, answers).titles.is_empty() {
    fail calls.invalid(
      "This draft has ranges in common with a published case. Change those before you publish."
    )
  }

  check_deadline(deadline, now)
  db.cases.put(id, Case { ..saved, is_published: true, deadline, revision: saved.revision + 1 })
}

// Takes a case back to being a draft, so that it can be corrected.
export mutation withdraw(user: User, now: Now, edit db: State, seen: Seen<Version>) {
  claim if succeeds { db.cases.row(seen.value.id)?.status(now) == Status.draft }

  id = seen.value.id
  saved = published_case_as_seen(db, user, seen)
  if db.attempts.count_under(id) > 0 {
    fail calls.invalid(
      "Someone has handed in, so this case can't change. Make a copy instead. The copy needs new ranges before it can be published."
    )
  }

  db.cases.put(id, Case { sheet: saved.sheet, revision: saved.revision + 1, withdrawn: now })
}

// This also reopens a case that has closed.
export mutation set_deadline(
  user: User,
  now: Now,
  edit db: State,
  seen: Seen<Version>,
  deadline: Moment?,
) {
  claim if succeeds { is_open_until(deadline, db, seen.value.id, now) }

  saved = published_case_as_seen(db, user, seen)
  check_deadline(deadline, now)
  db.cases.put(seen.value.id, Case { ..saved, deadline, revision: saved.revision + 1 })
}

export mutation close(user: User, now: Now, edit db: State, seen: Seen<Version>) {
  claim if succeeds { db.cases.row(seen.value.id)?.status(now) == Status.closed }

  saved = published_case_as_seen(db, user, seen)
  if saved.status(now) == :closed { return }
  db.cases.put(seen.value.id, Case { ..saved, deadline: now, revision: saved.revision + 1 })
}

spec fn is_open_until(deadline: Moment?, db: State, id: Str, now: Moment) -> Bool {
  db.cases.row(id) is some(saved) and saved.status(now) == :open and saved.deadline == deadline
}

spec fn is_finished_draft(saved: Case, answers: AnswerKey) -> Bool {
  not saved.is_published and saved.sheet.differences.size > 0 and answers.covers(saved.sheet)
}

// What a draft still lacks, or none if it's finished.
pub fn obstacle(sheet: Sheet, answers: AnswerKey) -> Text? {
  if sheet.differences.is_empty() {
    return "Add a sale that differs from the practice house before you publish."
  }

  if not answers.covers(sheet) { return "Give every difference a range before you publish." }
  none
}

fn case_as_seen(db: State, user: User, seen: Seen<Version>) -> Case {
  id = seen.value.id
  saved = access.case_to_supervise(db, user, id)
  seen.check_unchanged(Version { id, revision: saved.revision })
  saved
}

fn published_case_as_seen(db: State, user: User, seen: Seen<Version>) -> Case {
  saved = case_as_seen(db, user, seen)
  if not saved.is_published { fail calls.invalid("That case is still a draft.") }
  saved
}

fn check_deadline(deadline: Moment?, now: Moment) {
  if deadline is some(time) and time <= now {
    fail calls.invalid("That time has already passed.", field: "deadline")
  }
}
