// What the first screen lists.
import server/backend { User }
import ./access
import ./state { State }

pub data ListedCase { key id: Text, title: Text, address: Text }

export query cases(user: User, db: State) -> List<ListedCase> {
  access.cases(db, user)
    .map(((id, saved)) => ListedCase { id, title: saved.sheet.title, address: saved.sheet.address })
}
