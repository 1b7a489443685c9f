// A trainee's work on a case.
import calls { Edit, Seen }
import server/backend { Now, User }
import server/private_rows { Private }
import ../share/sheet { Sheet }
import ./access
import ./attempts { Report }
import ./state { Attempt, State, Status, Work }
import ./worksheet { Worksheet }

pub data Assignment {
  id: Text,
  sheet: Sheet,
  status: Status,
  deadline: Moment?,
  worksheet: Worksheet,
}

pub type Practice = working(Assignment) | marked(Report)

export query open(user: User, now: Now, db: State, id: Text) -> Practice {
  claim if succeeds and result is :marked(report) { report.is_of(db, id, user.id) }
  claim if attempts.is_ready_to_mark(db, id, user.id) and not access.supervises(user) {
    succeeds and result is :marked(_)
  }

  saved = access.case_to_practice(db, user, id)
  if attempts.find_report(db, user, id, user.id) is some(report) { return :marked(report) }

  :working(Assignment {
    id,
    sheet: saved.sheet,
    status: saved.status(now),
    deadline: saved.deadline,
    worksheet: worksheet.from_work(access.own_work(db, user, id), saved.sheet),
  })
}

// Keeps unfinished work for later.
export mutation save(
  user: User,
  now: Now,
  edit db: State,
  id: Text,
  change: Edit<Worksheet>,
) -> Worksheet {
  case_sheet = access.case_to_work_on(db, user, now, id).sheet
  work = changed_work(db, user, id, case_sheet, change)
  db.worksheets.put((id, user.id), Private(user.id, work))
  worksheet.from_work(work, case_sheet)
}

// `seen` is the sheet that the trainee worked from, which may have been corrected since.
export mutation hand_in(
  user: User,
  now: Now,
  edit db: State,
  id: Text,
  seen: Seen<Sheet>,
  change: Edit<Worksheet>,
) -> Worksheet {
  case_sheet = access.case_to_work_on(db, user, now, id).sheet
  seen.check_unchanged(case_sheet, "This case has been corrected. Check your adjustments again.")
  work = changed_work(db, user, id, case_sheet, change)
  if not work.covers(case_sheet) {
    fail calls.invalid("Enter every adjustment first. If a difference is worth nothing, enter 0.")
  }

  db.attempts.insert((id, user.id), Private(user.id, Attempt { work, handed_in: now }))
  db.worksheets.remove((id, user.id))
  worksheet.from_work(work, case_sheet)
}

// This refuses a change that would overwrite what the trainee has saved from another device.
fn changed_work(
  db: State,
  user: User,
  id: Str,
  case_sheet: Sheet,
  change: Edit<Worksheet>,
) -> Work {
  saved = worksheet.from_work(access.own_work(db, user, id), case_sheet)
  worksheet.to_work(change.over(saved), case_sheet)
}
