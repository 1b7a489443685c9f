// Attempts that have been handed in, and their marking.
import calls
import server/backend { User }
import ../share/marking { Marking }
import ../share/sheet { Prose, Sheet }
import ./access
import ./account
import ./marked_sheet { MarkedSale }
import ./state { State }

pub data Comment { text: Prose, author: Text, written: Moment }

pub data Report {
  case_id: Text,
  sheet: Sheet,
  trainee_id: Text,
  trainee: Text,
  handed_in: Moment,
  reasoning: Text,
  marking: Marking,
  sales: List<MarkedSale>,
  feedback: Comment?,
  may_give_feedback: Bool,
}

export query report(user: User, db: State, id: Text, trainee_id: Text) -> Report {
  find_report(db, user, id, trainee_id) else fail calls.not_found("There's no such attempt.")
}

// Returns none if there's no such attempt, or if the user may not see it.
pub fn find_report(db: State, user: User, id: Str, trainee_id: Str) -> Report? {
  attempt = try access.attempt(db, user, id, trainee_id)
  case_sheet = (try access.case(db, user, id)).sheet
  answers = try access.answer_key(db, user, id)
  Report {
    case_id: id,
    sheet: case_sheet,
    trainee_id,
    trainee: account.name_of(db, trainee_id),
    handed_in: attempt.handed_in,
    reasoning: attempt.work.reasoning,
    marking: marked_sheet.overall(case_sheet, answers, attempt.work),
    sales: marked_sheet.by_sale(case_sheet, answers, attempt.work),
    feedback: comment_on(db, user, id, trainee_id),
    may_give_feedback: access.supervises(user),
  }
}

fn comment_on(db: State, user: User, id: Str, trainee_id: Str) -> Comment? {
  saved = try access.feedback(db, user, id, trainee_id)
  Comment { text: saved.text, author: account.name_of(db, saved.author_id), written: saved.written }
}
