// What the first screen lists.
import server/backend { Now, User }
import ./access
import ./state { State, Status }

pub data ListedCase { key id: Text, title: Text, address: Text, status: Status }

export query cases(user: User, now: Now, db: State) -> List<ListedCase> {
  access.cases(db, user).map(((id, saved)) => ListedCase {
    id,
    title: saved.sheet.title,
    address: saved.sheet.address,
    status: saved.status(now),
  })
}
