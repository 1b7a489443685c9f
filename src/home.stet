// What the first screen lists.
import fields
import server/backend { Now, User }
import ../share/marking { Marking }
import ./access
import ./attempts
import ./state { Case, State, Status }

pub type Home = training(List<TraineeCase>) | supervising(List<SupervisedCase>)

pub data TraineeCase {
  key id: Text,
  title: Text,
  address: Text,
  status: Status,
  deadline: Moment?,
  adjustments: Int,
  entered: Int,
  marking: Marking?,
  has_feedback: Bool,
}

spec fn TraineeCase.shows_own_marking(self, db: State, user: User) -> Bool {
  match @marking {
    some(marking) => attempts.is_marking_of(marking, db, @id, user.id)
    none => not attempts.is_ready_to_mark(db, @id, user.id)
  }
}

pub data SupervisedCase {
  id: Text,
  title: Text,
  address: Text,
  status: Status,
  deadline: Moment?,
  adjustments: Int,
  handed_in: Int,
}

pub SupervisedCase is fields.Fields

export query cases(user: User, now: Now, db: State) -> Home {
  // A trainee is offered every published case, and each shows their own marking once they have one.
  claim succeeds and (result is :training(_)) == not access.supervises(user)
  claim if succeeds and result is :training(listed) {
    listed.map(it => it.id) == db.published_cases().reversed().map(entry => entry.0)
      and every it in listed { it.shows_own_marking(db, user) }
  }

  visible = access.cases(db, user)
  if access.supervises(user) {
    :supervising(visible.map(((id, saved)) => for_supervisor(db, now, id, saved)))
  } else {
    :training(visible.map(((id, saved)) => for_trainee(db, user, now, id, saved)))
  }
}

fn for_trainee(db: State, user: User, now: Moment, id: Str, saved: Case) -> TraineeCase {
  claim result.id == id and result.shows_own_marking(db, user)

  report = attempts.find_report(db, user, id, user.id)
  TraineeCase {
    id,
    title: saved.sheet.title,
    address: saved.sheet.address,
    status: saved.status(now),
    deadline: saved.deadline,
    adjustments: saved.sheet.differences.size,
    entered: access.own_work(db, user, id).count_entered(saved.sheet),
    marking: report?.marking,
    has_feedback: report?.feedback is not none,
  }
}

fn for_supervisor(db: State, now: Moment, id: Str, saved: Case) -> SupervisedCase {
  SupervisedCase {
    id,
    title: saved.sheet.title,
    address: saved.sheet.address,
    status: saved.status(now),
    deadline: saved.deadline,
    adjustments: saved.sheet.differences.size,
    handed_in: db.attempts.count_under(id),
  }
}
