// A trainee's work on a case, as a spreadsheet.
import server/backend { User }
import ../share/sheet { Sheet }
import ./access
import ./account
import ./attempts
import ./spreadsheet { Row }
import ./state { State }
import ./work_rows

pub data CsvFile { name: Text, text: Text }

export query case_work(user: User, db: State, id: Text) -> CsvFile {
  sheet = access.case_to_practice(db, user, id).sheet
  CsvFile { name: "{sheet.title}.csv", text: spreadsheet.to_csv(own_rows(db, user, id, sheet)) }
}

fn own_rows(db: State, user: User, id: Str, sheet: Sheet) -> List<Row> {
  match attempts.find_report(db, user, id, user.id) {
    some(report) => work_rows.of_attempt(report)
    none =>
      work_rows.of_worksheet(account.name_of(db, user.id), sheet, access.own_work(db, user, id))
  }
}
