// A weaver is warned when her row has been changed, or her side has changed hands.
part of rules

pub fn check_warnings(before: State, after: State, edit tx: Tx) {
  are_told = after.designs.all_changes(before.designs, (id, old_design, new_design) => {
    (some(old_rug), some(new_rug)) = (before.rugs.get(id), after.rugs.get(id)) else return true
    reader = private_rows.read_as(id)
    was = old_design?.read(reader) else return true
    now = new_design?.read(reader) else return true
    tells_of_changed_row(old_rug, new_rug, was, now)
  }) and all_edits(before, after, flags_only_real_changes)

  kept_are_told = tx.keeps_rule("if the row on the loom changes, its weavers are told", are_told)
  proved require kept_are_told

  is_warned = all_edits(before, after, (was, now) => {
    flags_takeover(was, now, :left) and flags_takeover(was, now, :right)
  })

  kept_is_warned = tx.keeps_rule("just the weaver who takes over a part is warned", is_warned)
  proved require kept_is_warned
}

// A pause unlocks the row on the loom, though it may have knots in it. So if that row changes, the
// weavers' screens have to say so, and no earlier press may count.
pub fn tells_of_changed_row(before: Rug, after: Rug, was: Design, now: Design) -> Bool {
  if before.stage() is not :paused or before.has_row_in_hand() { return true }
  (after.place.turn > before.place.turn and after.place.arrival is :changed)
    or has_same_knots(was, now, before.place.woven + 1)
}

// If the designer has a paused row begun again, as by dividing it anew, it's flagged as changed.
// Otherwise there's no row on the loom, so she neither raises that flag nor clears it.
fn flags_only_real_changes(before: Rug, after: Rug) -> Bool {
  if after.place.turn == before.place.turn or not leaves_weaving_alone(before, after) {
    return true
  }

  (after.place.arrival is :changed)
    == (before.stage() is :paused or before.place.arrival is :changed)
}

// A side is flagged from when it changes hands with a row on the loom, until it's marked or a row
// is begun, and at no other time. A withdrawal brings back the flags with the rest of the place.
fn flags_takeover(before: Rug, after: Rug, side: Side) -> Bool {
  if is_withdrawal(before, after) { return true }
  (was, now) = (before.place, after.place)
  changes_hands = before.loom is some(seats)
    and after.side_of(seats.weaver_id(side)) != side
    and now.woven < after.length
  ends = now.turn != was.turn or (now.finished == side and was.finished != side)
  now.is_taken_over(side) == (changes_hands or (was.is_taken_over(side) and not ends))
}
