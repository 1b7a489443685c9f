// What a supervisor sees of one case.
import server/backend { Now, User }
import ../share/dollars { Range }
import ../share/sheet { Sheet }
import ./access
import ./authoring { Version }
import ./publishing
import ./state { State, Status }

pub data Overview {
  version: Version,
  sheet: Sheet,
  status: Status,
  deadline: Moment?,
  large_error: Int,
  ranges: Map<Int, Range>,

  // Why it can't be published yet.
  obstacle: Text?,
  has_attempts: Bool,
}

export query overview(user: User, now: Now, db: State, id: Text) -> Overview {
  saved = access.case_to_supervise(db, user, id)
  answers = access.answer_key(db, user, id)
  Overview {
    version: Version { id, revision: saved.revision },
    sheet: saved.sheet,
    status: saved.status(now),
    deadline: saved.deadline,
    large_error: answers.large_error,
    ranges: answers.ranges,
    obstacle: publishing.obstacle(saved.sheet, answers),
    has_attempts: db.attempts.count_under(id) > 0,
  }
}
