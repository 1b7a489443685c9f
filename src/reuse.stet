// A copy keeps its original's ranges, and so does each use of the sample. Handing in one such case
// shows a trainee ranges of the others, so a supervisor is told of them before opening it.
import server/backend { User }
import ./access
import ./state { AnswerKey, State }

// The titles of the other published cases that have one of this case's ranges, newest first.
pub fn cases_with_same_ranges(db: State, user: User, id: Str, answers: AnswerKey) -> List<Text> {
  others = access.cases(db, user).filter(((other_id, saved)) => {
    other_id != id
      and saved.is_published
      and access.answer_key(db, user, other_id) is some(theirs)
      and share_a_range(answers, theirs)
  })

  others.map(((_, saved)) => Text(saved.sheet.title))
}

// A new difference gets a random id, so ranges that were typed apart don't count, even if equal.
fn share_a_range(ours: AnswerKey, theirs: AnswerKey) -> Bool {
  ours.ranges.any((id, range) => theirs.ranges.get(id) == range)
}
