// Each account has one role, which is saved as its rank (`user.role`). An export that takes `Staff`
// in place of `User` refuses weavers, since the staff are the designers and the admins.
import calls

pub type Role = weaver | designer | admin

// The gap is for roles that you add later, since a saved rank can't change its meaning.
pub table Role.rank(self) -> Int {
  :weaver   => 0
  :designer => 1
  :admin    => 5
}

// Someone who has just joined has rank 0, and so is a weaver.
claim 0 == Role.weaver.rank() and Role.weaver.rank() < Role.designer.rank() < Role.admin.rank()

pub fn with_rank(rank: Int) -> Role {
  Role.all.filter(role => role.rank() <= rank).max_by(role => role.rank()) else :weaver
}

pub fn check_at_least(rank: Int, least: Role) {
  if rank < least.rank() { fail calls.forbidden("You aren't allowed to do that.") }
}
