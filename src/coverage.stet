// Proves that the runs which a rug's two weavers are sent make up the row between them. Nothing
// runs this code.
import server/backend { User }
import ../share/runs { Run, have_colors_of, times_tied }
import ./state { State }
import ./weaving

pub fn every_knot_is_sent_once(db: State, id: Text, left: User, right: User) -> ProofOnly<Bool>
    fails nothing {
  proved require db.is_valid()
  proved require db.rugs.row(id)?.loom is some(loom)
    and (loom.left_id, loom.right_id) == (left.id, right.id)
  claim result

  left_runs = weaving.bench(left, db, id).runs catch _ { return proof_only(false) }
  right_runs = weaving.bench(right, db, id).runs catch _ { return proof_only(false) }
  proof_only(make_up_row(db, id, left_runs, right_runs))
}

spec fn make_up_row(db: State, id: Str, left: [Run], right: [Run]) -> Bool {
  (some(rug), some(design)) = (db.rugs.row(id), db.design(id)) else return false
  row = design.rows.get(rug.place.woven) else return left.is_empty() and right.is_empty()
  have_colors_of(left, row) and have_colors_of(right, row) and every knot: Int {
    times_tied(left, knot) + times_tied(right, knot) == (if 0 <= knot < row.size { 1 } else { 0 })
  }
}
