// A trainee's work on a case.
import calls { Edit }
import server/backend { Now, User }
import server/private_rows { Private }
import ../share/sheet { Sheet }
import ./access
import ./state { State, Status }
import ./worksheet { Worksheet }

pub data Assignment {
  id: Text,
  sheet: Sheet,
  status: Status,
  deadline: Moment?,
  worksheet: Worksheet,
}

export query open(user: User, now: Now, db: State, id: Text) -> Assignment {
  saved = access.case_to_practice(db, user, id)
  Assignment {
    id,
    sheet: saved.sheet,
    status: saved.status(now),
    deadline: saved.deadline,
    worksheet: worksheet.from_work(access.own_work(db, user, id), saved.sheet),
  }
}

// Keeps unfinished work for later.
export mutation save(
  user: User,
  now: Now,
  edit db: State,
  id: Text,
  change: Edit<Worksheet>,
) -> Worksheet {
  case_sheet = access.case_to_work_on(db, user, now, id).sheet
  changed = change.over(worksheet.from_work(access.own_work(db, user, id), case_sheet))
  work = worksheet.to_work(changed, case_sheet)
  db.worksheets.put((id, user.id), Private(user.id, work))
  worksheet.from_work(work, case_sheet)
}
