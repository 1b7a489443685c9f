// Proves that a trainee who calls a supervisor's export always gets one and the same refusal. So it
// tells them nothing of any range, draft or attempt. Nothing calls this code.
import calls { Edit, Seen }
import server/backend { Now, Tx, User }
import ../share/sheet { Prose }
import ./access
import ./authoring { Version }
import ./case_form { CaseForm }
import ./publishing
import ./review
import ./roles { Role }
import ./state { State }

// Every export of authoring.stet, publishing.stet and review.stet. Add a case for each new one.
pub type Call =
  | draft(id: Text)
  | add(CaseForm)
  | add_sample
  | update(id: Text, change: Edit<CaseForm>)
  | duplicate(id: Text)
  | delete(Seen<Version>)
  | publish(seen: Seen<Version>, deadline: Moment?)
  | withdraw(Seen<Version>)
  | set_deadline(seen: Seen<Version>, deadline: Moment?)
  | close(Seen<Version>)
  | overview(id: Text)
  | results(id: Text)
  | give_feedback(id: Text, trainee_id: Text, change: Edit<Prose>)

fn Call.make(self, user: User, now: Now, edit db: State, edit tx: Tx) {
  match self {
    :draft(id) => _ = authoring.draft(user, db, id)
    :add(form) => _ = authoring.add(user, edit db, edit tx, form)
    :add_sample => _ = authoring.add_sample(user, edit db, edit tx)
    :update(id, change) => _ = authoring.update(user, edit db, id, change)
    :duplicate(id) => _ = authoring.duplicate(user, edit db, edit tx, id)
    :delete(seen) => authoring.delete(user, edit db, seen)
    :publish(seen, deadline) => publishing.publish(user, now, edit db, seen, deadline)
    :withdraw(seen) => publishing.withdraw(user, now, edit db, seen)
    :set_deadline(seen, deadline) => publishing.set_deadline(user, now, edit db, seen, deadline)
    :close(seen) => publishing.close(user, now, edit db, seen)
    :overview(id) => _ = review.overview(user, now, db, id)
    :results(id) => _ = review.results(user, db, id)
    :give_feedback(id, trainee_id, change) =>
      _ = review.give_feedback(user, now, edit db, id, trainee_id, change)
  }
}

pub fn refuses_a_trainee(
  call: Call,
  user: User,
  now: Now,
  edit db: State,
  edit tx: Tx,
) -> ProofOnly<Bool> fails nothing {
  claim result

  if user.role != Role.trainee.rank() { return proof_only(true) }
  call.make(user, now, edit db, edit tx) catch failure {
    return proof_only(failure is calls.CallError(refusal) and access.is_for_supervisors(refusal))
  }

  proof_only(false)
}
