// Attempts that have been handed in, and their marking.
import calls
import server/backend { User }
import ../share/marking { Marking }
import ../share/sheet { Prose, Sheet }
import ./access
import ./account
import ./marked_sheet { MarkedSale }
import ./state { State }

pub data Comment { text: Prose, author: Text, written: Moment }

pub data Report {
  case_id: Text,
  sheet: Sheet,
  trainee_id: Text,
  trainee: Text,
  handed_in: Moment,
  reasoning: Text,
  marking: Marking,
  sales: List<MarkedSale>,
  feedback: Comment?,
  is_for_supervisor: Bool,  // Whether a supervisor asked for it, and not its trainee.
}

// Whether this marks what that trainee handed in for that case, against that case's ranges.
pub spec fn Report.is_of(self, db: State, id: Str, trainee_id: Str) -> Bool {
  db.cases.row(id) is some(saved)
    and db.saved_answers(id) is some(answers)
    and db.saved_attempt(id, trainee_id) is some(attempt)
    and @case_id == id
    and @trainee_id == trainee_id
    and @sheet == saved.sheet
    and @handed_in == attempt.handed_in
    and @reasoning == attempt.work.reasoning
    and marked_sheet.marks_the_whole(@marking, saved.sheet, answers, attempt.work)
    and marked_sheet.marks_each_sale(@sales, saved.sheet, answers, attempt.work)
}

// The same, for a screen that shows only the marking of the whole.
pub spec fn is_marking_of(marking: Marking, db: State, id: Str, trainee_id: Str) -> Bool {
  db.cases.row(id) is some(saved)
    and db.saved_answers(id) is some(answers)
    and db.saved_attempt(id, trainee_id) is some(attempt)
    and marked_sheet.marks_the_whole(marking, saved.sheet, answers, attempt.work)
}

// The errors of a sale's lines come to its score, and the sales' scores to the whole score.
pub spec fn Report.adds_up(self) -> Bool {
  (every sale in @sales { sale.adds_up() })
    and @sales.sum(sale => sale.marking.score) == @marking.score
}

// Whether there's an attempt, at a published case that has ranges.
pub spec fn is_ready_to_mark(db: State, id: Str, trainee_id: Str) -> Bool {
  db.saved_attempt(id, trainee_id) is not none
    and db.cases.row(id)?.is_published == true
    and db.saved_answers(id) is not none
}

// Whether that's so of every attempt that's been handed in for the case.
pub spec fn can_mark_all(db: State, id: Str) -> Bool {
  every trainee_id: Text {
    if db.attempts.row((id, trainee_id)) is not none { is_ready_to_mark(db, id, trainee_id) }
  }
}

export query report(user: User, db: State, id: Text, trainee_id: Text) -> Report {
  claim if succeeds { result.is_of(db, id, trainee_id) }
  claim if succeeds { result.adds_up() }

  claim if is_ready_to_mark(db, id, trainee_id) {
    succeeds == (trainee_id == user.id or access.supervises(user))
  }

  find_report(db, user, id, trainee_id) else fail calls.not_found("There's no such attempt.")
}

// Returns none if there's no such attempt, or if the user may not see it.
pub fn find_report(db: State, user: User, id: Str, trainee_id: Str) -> Report? {
  claim if result is some(found) { found.is_of(db, id, trainee_id) }
  claim if result is some(found) { found.adds_up() }

  claim if is_ready_to_mark(db, id, trainee_id) {
    (result is not none) == (trainee_id == user.id or access.supervises(user))
  }

  attempt = try access.attempt(db, user, id, trainee_id)
  case_sheet = (try access.case(db, user, id)).sheet
  answers = try access.answer_key(db, user, id)
  Report {
    case_id: id,
    sheet: case_sheet,
    trainee_id,
    trainee: account.name_of(db, trainee_id),
    handed_in: attempt.handed_in,
    reasoning: attempt.work.reasoning,
    marking: marked_sheet.overall(case_sheet, answers, attempt.work),
    sales: marked_sheet.by_sale(case_sheet, answers, attempt.work),
    feedback: comment_on(db, user, id, trainee_id),
    is_for_supervisor: access.supervises(user),
  }
}

fn comment_on(db: State, user: User, id: Str, trainee_id: Str) -> Comment? {
  saved = try access.feedback(db, user, id, trainee_id)
  Comment { text: saved.text, author: account.name_of(db, saved.author_id), written: saved.written }
}
