// A trainee's work on a case.
import calls { Edit, Seen }
import server/backend { Now, User }
import server/private_rows { Private }
import ../share/sheet { Sheet }
import ./access
import ./attempts { Report }
import ./state { Attempt, State, Status, Work }
import ./worksheet { Worksheet }

pub data Assignment {
  id: Text,
  sheet: Sheet,
  status: Status,
  deadline: Moment?,
  withdrawn: Moment?,
  worksheet: Worksheet,
}

pub type Practice = working(Assignment) | marked(Report)

export query open(user: User, now: Now, db: State, id: Text) -> Practice {
  claim succeeds == (not access.supervises(user) and db.cases.row(id)?.is_published == true)
  claim if succeeds and result is :marked(report) { report.is_of(db, id, user.id) }
  claim if succeeds and result is :working(shown) {
    db.cases.row(id) is some(saved)
      and shown.sheet == saved.sheet
      and shown.status == saved.status(now)
      and (shown.deadline, shown.withdrawn) == (saved.deadline, saved.withdrawn)
      and shown.worksheet == worksheet.showing(db.saved_work(id, user.id), shown.sheet)
  }

  claim if attempts.is_ready_to_mark(db, id, user.id) and not access.supervises(user) {
    succeeds and result is :marked(_)
  }

  saved = access.case_to_practice(db, user, id)
  if attempts.find_report(db, user, id, user.id) is some(report) { return :marked(report) }

  :working(Assignment {
    id,
    sheet: saved.sheet,
    status: saved.status(now),
    deadline: saved.deadline,
    withdrawn: saved.withdrawn,
    worksheet: worksheet.from_work(access.own_work(db, user, id), saved.sheet),
  })
}

// Keeps unfinished work for later.
export mutation save(
  user: User,
  now: Now,
  edit db: State,
  id: Text,
  change: Edit<Worksheet>,
) -> Worksheet {
  claim if (old db).cases.row(id) is some(saved) {
    shown = worksheet.showing((old db).saved_work(id, user.id), saved.sheet)
    succeeds == (may_work_on(old db, user, now, id) and change.over(shown) succeeds)
      and (if succeeds {
        db.saved_work(id, user.id) is some(work)
          and change.over(shown).is_saved_as(work, saved.sheet)
          and result == worksheet.showing(work, saved.sheet)
      })
  }

  // Saving never uses up the trainee's one attempt, or touches their other worksheets.
  claim identical(db, State { ..old db, worksheets: db.worksheets })
  claim db.worksheets.differs_only_at(old db.worksheets, (id, user.id))

  case_sheet = access.case_to_work_on(db, user, now, id).sheet
  work = changed_work(db, user, id, case_sheet, change)
  db.worksheets.put((id, user.id), Private(user.id, work))
  worksheet.from_work(work, case_sheet)
}

// `seen` is the sheet on the trainee's screen, which may have missed a correction.
export mutation hand_in(
  user: User,
  now: Now,
  edit db: State,
  id: Text,
  seen: Seen<Sheet>,
  change: Edit<Worksheet>,
) -> Worksheet {
  // `change.over(shown)` is what the trainee entered. It fails if their form began from anything
  // but the worksheet that's saved.
  spec shown = worksheet.showing((old db).saved_work(id, user.id), seen.value)
  spec is_allowed =
    may_work_on(old db, user, now, id) and (old db).cases.row(id)?.sheet == seen.value
  claim if is_allowed and change.over(shown) returns entered and entered.is_filled_in(seen.value) {
    succeeds
  }

  claim if succeeds {
    is_allowed
      and db.saved_attempt(id, user.id) is some(attempt)
      and attempt.handed_in == now
      and attempt.work.covers_weights(seen.value)
      and change.over(shown).is_saved_as(attempt.work, seen.value)
      and result == worksheet.showing(attempt.work, seen.value)
      and db.worksheets.row((id, user.id)) is none
  }

  claim identical(db, State { ..old db, attempts: db.attempts, worksheets: db.worksheets })
  claim db.attempts.differs_only_at(old db.attempts, (id, user.id))
  claim db.worksheets.differs_only_at(old db.worksheets, (id, user.id))

  case_sheet = access.case_to_work_on(db, user, now, id).sheet
  seen.check_unchanged(case_sheet, "This case has been corrected. Check your adjustments again.")
  work = changed_work(db, user, id, case_sheet, change)
  if not work.covers(case_sheet) {
    fail calls.invalid("Enter every adjustment first. If a difference is worth nothing, enter 0.")
  }

  if not work.covers_weights(case_sheet) {
    fail calls.invalid("Give every sale a weight first, so that they total 100%.")
  }

  db.attempts.insert((id, user.id), Private(user.id, Attempt { work, handed_in: now }))
  db.worksheets.remove((id, user.id))
  worksheet.from_work(work, case_sheet)
}

// This refuses a change that would overwrite what the trainee has saved from another device.
fn changed_work(
  db: State,
  user: User,
  id: Str,
  case_sheet: Sheet,
  change: Edit<Worksheet>,
) -> Work {
  spec shown = worksheet.showing(db.saved_work(id, user.id), case_sheet)
  claim succeeds == (change.over(shown) succeeds)
  claim if succeeds { change.over(shown).is_saved_as(result, case_sheet) }
  claim if succeeds and change.over(shown).is_filled_in(case_sheet) {
    result.covers(case_sheet) and result.covers_weights(case_sheet)
  }

  saved = worksheet.from_work(access.own_work(db, user, id), case_sheet)
  worksheet.to_work(change.over(saved), case_sheet)
}

// The user is a trainee, the case is open, and they haven't handed it in.
spec fn may_work_on(db: State, user: User, now: Moment, id: Str) -> Bool {
  not access.supervises(user)
    and db.cases.row(id)?.status(now) == Status.open
    and db.attempts.row((id, user.id)) is none
}
