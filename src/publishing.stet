// Opening a case to trainees, and closing it again.
import calls { Seen }
import server/backend { Now, User }
import ../share/sheet { Sale, Sheet }
import ./access
import ./authoring { Version }
import ./reuse
import ./state { AnswerKey, Case, State, Status }

export mutation publish(
  user: User,
  now: Now,
  edit db: State,
  seen: Seen<Version>,
  deadline: Moment?,
) {
  claim if succeeds { is_open_until(deadline, db, seen.value.id, now) }
  claim if fails { identical(db, old db) }
  claim if succeeds and (old db).cases.row(seen.value.id)?.is_published == false {
    every other_id: Text { not db.has_a_range_of(seen.value.id, other_id) }
  }

  // A draft that's otherwise ready is refused just when a trainee could read one of its ranges.
  claim if access.supervises(user)
      and (old db).cases.row(seen.value.id) is some(draft)
      and (old db).saved_answers(seen.value.id) is some(kept)
      and not draft.is_published
      and is_finished(draft.sheet, kept)
      and draft.revision == seen.value.revision
      and (if deadline is some(time) { now < time }) {
    succeeds == reuse.has_own_ranges(old db, seen.value.id, kept)
  }

  id = seen.value.id
  saved = case_as_seen(db, user, seen)
  answers = access.answers_to_supervise(db, user, id)
  if obstacle(saved.sheet, answers) is some(reason) { fail calls.invalid(reason) }
  if not saved.is_published and not reuse.shared_ranges(db, user, id, answers).titles.is_empty() {
    fail calls.invalid(
      "This draft has ranges in common with a published case. Change those before you publish."
    )
  }

  prove if not saved.is_published {
    every other_id: Text { not db.has_a_range_of(id, other_id) }
  }

  check_deadline(deadline, now)
  db.cases.put(id, Case { ..saved, is_published: true, deadline, revision: saved.revision + 1 })
}

// Takes a case back to being a draft, so that it can be corrected.
export mutation withdraw(user: User, now: Now, edit db: State, seen: Seen<Version>) {
  claim if succeeds { db.cases.row(seen.value.id)?.status(now) == Status.draft }

  id = seen.value.id
  saved = published_case_as_seen(db, user, seen)
  if db.attempts.count_under(id) > 0 {
    fail calls.invalid(
      "Someone has handed in, so this case can't change. Make a copy instead. The copy needs new ranges before it can be published."
    )
  }

  db.cases.put(id, Case { sheet: saved.sheet, revision: saved.revision + 1, withdrawn: now })
}

// This also reopens a case that has closed.
export mutation set_deadline(
  user: User,
  now: Now,
  edit db: State,
  seen: Seen<Version>,
  deadline: Moment?,
) {
  claim if succeeds { is_open_until(deadline, db, seen.value.id, now) }

  saved = published_case_as_seen(db, user, seen)
  check_deadline(deadline, now)
  db.cases.put(seen.value.id, Case { ..saved, deadline, revision: saved.revision + 1 })
}

export mutation close(user: User, now: Now, edit db: State, seen: Seen<Version>) {
  claim if succeeds { db.cases.row(seen.value.id)?.status(now) == Status.closed }

  saved = published_case_as_seen(db, user, seen)
  if saved.status(now) == :closed { return }
  db.cases.put(seen.value.id, Case { ..saved, deadline: now, revision: saved.revision + 1 })
}

spec fn is_open_until(deadline: Moment?, db: State, id: Str, now: Moment) -> Bool {
  db.cases.row(id) is some(saved) and saved.status(now) == :open and saved.deadline == deadline
}

spec fn is_finished(sheet: Sheet, answers: AnswerKey) -> Bool {
  sheet.differences.size > 0 and answers.covers(sheet) and answers.covers_weights(sheet)
}

// What a draft still lacks, or none if it's finished.
pub fn obstacle(sheet: Sheet, answers: AnswerKey) -> Text? {
  claim (result is none) == is_finished(sheet, answers)

  var lacking = List<Text>()
  if sheet.differences.is_empty() {
    lacking.push("Add a sale that differs from the practice house before you publish.")
  }

  if not answers.covers(sheet) {
    lacking.push("Give every difference a range before you publish.")
  }

  if sheet.asks_for_weights { lacking.append(lacking_for_weights(sheet.sales, answers)) }
  if lacking.is_empty() { none } else { lacking.join(" ") }
}

fn lacking_for_weights(sales: [Sale], answers: AnswerKey) -> List<Text> {
  var lacking = List<Text>()
  if sales.size < 2 {
    lacking.push("A case that asks for weights needs two sales or more.")
  }

  blank = sales.filter(sale => not answers.weight_ranges.has(sale.id))
  lacking.append(blank.map(sale => "Give {sale.address} a weight range."))

  // A range that's still blank could be anything from 0 to 100.
  lows = sales.sum(sale => Int(answers.weight_ranges.get(sale.id)?.low else 0))
  highs = sales.sum(sale => Int(answers.weight_ranges.get(sale.id)?.high else 100))
  if lows > 100 {
    lacking.push("The weight ranges' low ends total {lows}%, and can't be more than 100%.")
  }

  if sales.size >= 2 and highs < 100 {
    lacking.push("The weight ranges' high ends total {highs}%, and have to reach 100%.")
  }

  lacking
}

fn case_as_seen(db: State, user: User, seen: Seen<Version>) -> Case {
  id = seen.value.id
  saved = access.case_to_supervise(db, user, id)
  seen.check_unchanged(Version { id, revision: saved.revision })
  saved
}

fn published_case_as_seen(db: State, user: User, seen: Seen<Version>) -> Case {
  saved = case_as_seen(db, user, seen)
  if not saved.is_published { fail calls.invalid("That case is still a draft.") }
  saved
}

fn check_deadline(deadline: Moment?, now: Moment) {
  if deadline is some(time) and time <= now {
    fail calls.invalid("That time has already passed.", field: "deadline")
  }
}
