// A supervisor's calls about one case. This file has its overview. The other two are parts of this
// module, since a call's address has its module's name.
part review_feedback
part review_results

import calls { Edit }
import fields
import server/backend { Now, User }
import server/private_rows { Private }
import ../share/dollars { Range }
import ../share/marking { Marking }
import ../share/sheet { Prose, Sheet }
import ../share/weights { WeightRange }
import ./access
import ./attempts { Report }
import ./authoring { Version }
import ./marked_sheet { Line, MarkedSale }
import ./publishing
import ./reuse { SharedRanges }
import ./state { Feedback, State, Status }
import ./tally { Tally }

pub data Overview {
  version: Version,
  sheet: Sheet,
  status: Status,
  deadline: Moment?,
  large_error: Int,
  ranges: Map<Int, Range>,
  weight_ranges: Map<Int, WeightRange>,
  shared: SharedRanges,  // A draft can't be published while it has any.

  // What it still lacks, if it's too unfinished to publish.
  obstacle: Text?,
  has_attempts: Bool,
  was_withdrawn: Bool,
}

export query overview(user: User, now: Now, db: State, id: Text) -> Overview {
  // The ranges that a supervisor checks are the ones that mark the attempts.
  claim if succeeds {
    db.saved_answers(id) is some(kept)
      and identical(result.ranges, kept.ranges)
      and identical(result.weight_ranges, kept.weight_ranges)
      and result.large_error == kept.large_error
      and result.shared.is_of(db, id, kept)
  }

  saved = access.case_to_supervise(db, user, id)
  answers = access.answers_to_supervise(db, user, id)
  Overview {
    version: Version { id, revision: saved.revision },
    sheet: saved.sheet,
    status: saved.status(now),
    deadline: saved.deadline,
    large_error: answers.large_error,
    ranges: answers.ranges,
    weight_ranges: answers.weight_ranges,
    shared: reuse.shared_ranges(db, user, id, answers),
    obstacle: publishing.obstacle(saved.sheet, answers),
    has_attempts: db.attempts.count_under(id) > 0,
    was_withdrawn: saved.withdrawn is not none,
  }
}
