// Who may see and do what. Queries and mutations get their rows from these functions, and don't
// test the user themselves.
import server/backend { User }
import ./roles
import ./state { Case, State }

// The cases that this user may see, with their ids, newest first.
pub fn cases(db: State, user: User) -> List<(Text, Case)> {
  everything = db.cases.all().to_list()
  everything.filter(((_, saved)) => may_see(user, saved)).reversed()
}

fn may_see(user: User, saved: Case) -> Bool { saved.is_published or roles.supervises(user.role) }
