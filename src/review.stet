// What a supervisor sees of one case.
import calls { Edit }
import fields
import server/backend { Now, User }
import server/private_rows { Private }
import ../share/dollars { Range }
import ../share/marking { Marking }
import ../share/sheet { Prose, Sheet }
import ./access
import ./attempts { Report }
import ./authoring { Version }
import ./publishing
import ./state { Feedback, State, Status }
import ./tally { Tally }

pub data Overview {
  version: Version,
  sheet: Sheet,
  status: Status,
  deadline: Moment?,
  large_error: Int,
  ranges: Map<Int, Range>,

  // Why it can't be published yet.
  obstacle: Text?,
  has_attempts: Bool,
}

export query overview(user: User, now: Now, db: State, id: Text) -> Overview {
  saved = access.case_to_supervise(db, user, id)
  answers = access.answers_to_supervise(db, user, id)
  Overview {
    version: Version { id, revision: saved.revision },
    sheet: saved.sheet,
    status: saved.status(now),
    deadline: saved.deadline,
    large_error: answers.large_error,
    ranges: answers.ranges,
    obstacle: publishing.obstacle(saved.sheet, answers),
    has_attempts: db.attempts.count_under(id) > 0,
  }
}

pub data Result {
  key trainee_id: Text,
  trainee: Text,
  handed_in: Moment,
  marking: Marking,
  has_feedback: Bool,
}

pub Result is fields.Fields

// `tallies` is by the id of each difference.
pub data Results { attempts: List<Result> = [], tallies: Map<Int, Tally> = Map() }

export query results(user: User, db: State, id: Text) -> Results {
  var found = Results {}
  for trainee_id in access.who_handed_in(db, user, id) {
    Report { trainee, handed_in, marking, sales, feedback, .. } =
      attempts.report(user, db, id, trainee_id)
    found.attempts.push(Result {
      trainee_id,
      trainee,
      handed_in,
      marking,
      has_feedback: feedback is not none,
    })

    for sale in sales {
      for line in sale.lines {
        found.tallies.get_or_insert(line.id, Tally {}).add(line.adjustment)
      }
    }
  }

  found
}

// An attempt has one piece of feedback, and saving a blank one removes it.
export mutation give_feedback(
  user: User,
  now: Now,
  edit db: State,
  id: Text,
  trainee_id: Text,
  change: Edit<Prose>,
) -> Prose {
  access.check_supervises(user)
  saved: Prose = attempts.report(user, db, id, trainee_id).feedback?.text else ""
  text = change.over(saved)
  if text.is_blank() {
    db.feedback.remove((id, trainee_id))
    return ""
  }

  if text != saved {
    db.feedback.put((id, trainee_id), Private(trainee_id, Feedback {
      text,
      author_id: user.id,
      written: now,
    }))
  }

  text
}
