// What's woven stays locked, and its design stays as it was.
part of rules

pub fn check_designs(before: State, after: State, edit tx: Tx) {
  stays_locked = all_edits(before, after, (was, now) => {
    not was.is_managed_by(tx.user_id, tx.role) or keeps_others_work(was, now, tx.user_id)
  })

  kept_stays_locked =
    tx.keeps_rule("whoever may change a rug can't unlock what's woven", stays_locked)
  proved require kept_stays_locked

  stays_woven = after.designs.all_changes(before.designs, (id, old_design, new_design) => {
    locked = before.rugs.get(id)?.locked_rows() else 0
    reader = private_rows.read_as(id)
    was = old_design?.read(reader) else return true
    now = new_design?.read(reader) else return locked == 0
    has_same_knots(was, now, locked)
  })

  kept_stays_woven = tx.keeps_rule("woven rows are never changed or removed", stays_woven)
  proved require kept_stays_woven
}

// Every finished row is still finished, and so is a part that's marked in any name but hers.
fn keeps_others_work(before: Rug, after: Rug, user_id: Str) -> Bool {
  (was, now) = (before.place, after.place)
  if now.woven != was.woven { return now.woven > was.woven }
  was.finished is none
    or was.finished_by == user_id
    or (now.finished == was.finished and now.finished_by == was.finished_by)
}

// Every knot of the first `count` rows has the same letter and the same yarn.
pub fn has_same_knots(before: Design, after: Design, count: Size) -> Bool {
  locked = before.rows[..min(count, before.rows.size)]
  locked.size <= after.rows.size
    and after.rows[..locked.size] == locked
    and locked.all(row => row.bytes.all(letter => after.yarn(letter) == before.yarn(letter)))
}
