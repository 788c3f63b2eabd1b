// The workshop's rugs.
import server/backend { User }
import ./access
import ./state { State }

pub data RugCard { key id: Text, title: Text }

export query list(user: User, db: State) -> List<RugCard> {
  access.visible_rugs(db, user).map(((id, rug)) => RugCard { id, title: rug.title })
}
