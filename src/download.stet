// A case's work as a spreadsheet: a trainee's own, or the class's for a supervisor.
import unicode
import extra/text_order
import server/backend { User }
import ../share/sheet { Sheet }
import ./access
import ./account
import ./attempts { Report }
import ./spreadsheet { Row }
import ./state { State }
import ./work_rows

// A disk allows 255 bytes, a browser adds some, and Chromium cancels a file whose name won't fit.
const max_name_bytes = 200

pub data CsvFile { name: Text, text: Text }

export query case_work(user: User, db: State, id: Text) -> CsvFile {
  claim if attempts.can_mark_all(db, id) { succeeds == (db.cases.row(id)?.is_published == true) }

  sheet = access.published_case(db, user, id).sheet
  rows = if access.supervises(user) {
    class_reports(db, user, id).flat_map(report => work_rows.of_attempt(report))
  } else {
    own_rows(db, user, id, sheet)
  }

  CsvFile { name: "{sheet.title.first_bytes(max_name_bytes)}.csv", text: spreadsheet.to_csv(rows) }
}

// A worksheet is its trainee's secret, so the class's work is just what's been handed in.
fn class_reports(db: State, user: User, id: Str) -> List<Report> {
  claim if succeeds {
    result.all_distinct(it => it.trainee_id) and every trainee_id: Text {
      result.any(it => it.trainee_id == trainee_id)
        == (db.attempts.row((id, trainee_id)) is not none)
    }
  }

  claim if succeeds {
    every it in result { it.is_of(db, id, it.trainee_id) }
  }

  reports = access.who_handed_in(db, user, id).map(it => attempts.report(user, db, id, it))

  // The first key ignores accents too, so the second keeps every Zoe before any Zoë.
  reports.sorted_by(it => (text_order.sort_key(it.trainee), unicode.name_key(it.trainee)))
}

fn own_rows(db: State, user: User, id: Str, sheet: Sheet) -> List<Row> {
  // A range is for a trainee who has handed in, and for no other.
  claim if db.attempts.row((id, user.id)) is none {
    every row in result {
      row.low is none and row.high is none and row.error is none and row.verdict is none
    }
  }

  claim if attempts.is_ready_to_mark(db, id, user.id) { result.last()?.verdict is not none }

  if attempts.find_report(db, user, id, user.id) is some(report) {
    return work_rows.of_attempt(report)
  }

  work_rows.of_worksheet(account.name_of(db, user.id), sheet, access.own_work(db, user, id))
}
