// Who may see and do what. Queries and mutations get their rows from these functions, and don't
// test the user themselves.
import server/backend { User }
import ./roles { Role }
import ./rug { Rug }
import ./state { State }

fn is_designer(user: User) -> Bool { user.role >= Role.designer.rank() }

// The rugs that this user may see, each with its id, newest first.
pub fn visible_rugs(db: State, user: User) -> List<(Text, Rug)> {
  if is_designer(user) { db.rugs.all().reversed().to_list() } else { [] }
}
