// What a supervisor sees of one case.
import fields
import server/backend { Now, User }
import ../share/dollars { Range }
import ../share/marking { Marking }
import ../share/sheet { Sheet }
import ./access
import ./attempts { Report }
import ./authoring { Version }
import ./publishing
import ./state { State, Status }
import ./tally { Tally }

pub data Overview {
  version: Version,
  sheet: Sheet,
  status: Status,
  deadline: Moment?,
  large_error: Int,
  ranges: Map<Int, Range>,

  // Why it can't be published yet.
  obstacle: Text?,
  has_attempts: Bool,
}

export query overview(user: User, now: Now, db: State, id: Text) -> Overview {
  saved = access.case_to_supervise(db, user, id)
  answers = access.answer_key(db, user, id)
  Overview {
    version: Version { id, revision: saved.revision },
    sheet: saved.sheet,
    status: saved.status(now),
    deadline: saved.deadline,
    large_error: answers.large_error,
    ranges: answers.ranges,
    obstacle: publishing.obstacle(saved.sheet, answers),
    has_attempts: db.attempts.count_under(id) > 0,
  }
}

pub data Result { key trainee_id: Text, trainee: Text, handed_in: Moment, marking: Marking }

pub Result is fields.Fields

// `tallies` is by the id of each difference.
pub data Results { attempts: List<Result> = [], tallies: Map<Int, Tally> = Map() }

export query results(user: User, db: State, id: Text) -> Results {
  var found = Results {}
  for trainee_id in access.who_handed_in(db, user, id) {
    Report { trainee, handed_in, marking, sales, .. } = attempts.report(user, db, id, trainee_id)
    found.attempts.push(Result { trainee_id, trainee, handed_in, marking })
    for sale in sales {
      for line in sale.lines {
        found.tallies.get_or_insert(line.id, Tally {}).add(line.adjustment)
      }
    }
  }

  found
}
