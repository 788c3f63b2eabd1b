// Proves that a weaver's queries don't depend on what she may not see. Each function makes the same
// queries with two different secrets, and compares the outcomes. Nothing runs this code.
//
// Two runs can't be compared on a walk of a table. So `weaving.mine` and `access.events` have
// claims of their own about what they list, as do `tally.add_up` and the two functions of
// access.stet that it reads through, and `access.later_day`. Add any other query that reads a rug
// here.
import server/backend { User }
import server/private_rows { Private }
import ../share/design { Design }
import ./history
import ./plans
import ./roles { Role }
import ./rugs
import ./state { State }
import ./weaving

// A refusal can give a secret away too.
type Outcome<T, E> = sent(T) | refused(E)

fn outcome_of<T, E>(query: fn() -> T fails E) -> Outcome<T, E> {
  reply = query() catch refusal { return :refused(refusal) }
  :sent(reply)
}

// They give her the same answer whatever is saved.
pub fn designers_queries_tell_her_nothing(
  user: User,
  one: State,
  other: State,
  id: Text,
) -> ProofOnly<Bool> fails nothing {
  proved require user.role <= Role.weaver.rank()
  claim result

  first = (
    outcome_of(() => rugs.list(user, one)),
    outcome_of(() => rugs.detail(user, one, id)),
    outcome_of(() => plans.saved(user, one, id)),
  )
  second = (
    outcome_of(() => rugs.list(user, other)),
    outcome_of(() => rugs.detail(user, other, id)),
    outcome_of(() => plans.saved(user, other, id)),
  )
  proof_only(identical(first, second))
}

// `other` is any design that has the same yarns, and the same rows up to the one on the loom.
pub fn later_rows_change_no_reply(
  user: User,
  edit db: State,
  asked_id: Text,
  id: Text,
  other: Design,
) -> ProofOnly<Bool> fails nothing {
  proved require db.rugs.row(id) is some(rug)
    and db.design(id) is some(design)
    and identical(design.yarns, other.yarns)
    and identical(
      design.rows[..min(rug.place.woven + 1, design.rows.size)],
      other.rows[..min(rug.place.woven + 1, other.rows.size)],
    )
  claim result

  bench = outcome_of(() => weaving.bench(user, db, asked_id))
  entries = outcome_of(() => history.latest(user, db, asked_id))
  db.designs.put(id, Private(id, other))
  other_bench = outcome_of(() => weaving.bench(user, db, asked_id))
  other_entries = outcome_of(() => history.latest(user, db, asked_id))
  proof_only(identical(bench, other_bench) and identical(entries, other_entries))
}

// She can't tell a rug that she has no seat at from one that doesn't exist.
pub fn anothers_rug_changes_no_bench(
  user: User,
  edit db: State,
  asked_id: Text,
  id: Text,
) -> ProofOnly<Bool> fails nothing {
  proved require has_no_seat(user, db, id)
  claim result

  before = outcome_of(() => weaving.bench(user, db, asked_id))
  db.rugs.remove(id)
  db.designs.remove(id)
  db.events = State {}.events
  after = outcome_of(() => weaving.bench(user, db, asked_id))
  proof_only(identical(before, after))
}

pub fn anothers_history_tells_her_nothing(
  user: User,
  one: State,
  other: State,
  id: Text,
) -> ProofOnly<Bool> fails nothing {
  proved require user.role <= Role.weaver.rank()
  proved require has_no_seat(user, one, id) and has_no_seat(user, other, id)
  claim result

  first = outcome_of(() => history.latest(user, one, id))
  second = outcome_of(() => history.latest(user, other, id))
  proof_only(identical(first, second))
}

// This doesn't call `side_of`, or a mistake there would change the rule along with the code.
spec fn has_no_seat(user: User, db: State, id: Str) -> Bool {
  loom = db.rugs.row(id)?.loom else return true
  user.id != loom.left_id and user.id != loom.right_id
}
