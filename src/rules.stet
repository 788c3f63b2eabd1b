// What `State.rules` asks of a rug that has changed. These compare the rug before and after,
// without calling the moves that they judge.
import ../share/design { Design }
import ../share/runs { Side }
import ./credit { Markers }
import ./event { Happening }
import ./rug { Place, Report, Rug }

// The rug goes forward by one row at most, and only when the weaver who hadn't finished says so.
// A withdrawal only takes them to where they've already been.
pub fn waits_for_both(before: Rug, after: Rug, user_id: Str) -> Bool {
  if is_withdrawal(before, after) { return undoes_report(before, after, user_id) }
  if after.place.woven <= before.place.woven { return true }
  side = before.side_of(user_id) else return false
  already = before.place.finished else return false
  already != side
    and before.place.finished_by != user_id
    and after.place.woven == before.place.woven + 1
}

// The weaver who made the saved report uses it up, and both are just where it found them.
fn undoes_report(before: Rug, after: Rug, user_id: Str) -> Bool {
  report = before.report else return false
  Place { turn, restored_from, .. } = after.place
  report.by_id == user_id
    and after.report is none
    and after.place == Place { ..report.place, turn, restored_from }
}

// For as long as a mark stands, it's known whose it is, and she isn't seated at the other part.
pub fn remembers_marker(before: Rug, after: Rug) -> Bool {
  (some(her_id), some(side)) = (marker_id(before), after.place.finished) else return true
  marker_id(after) == her_id and after.side_of(her_id) != side.other()
}

// A mark that the first release saved has no name, and is that of the weaver on its side.
fn marker_id(rug: Rug) -> Text? {
  side = try rug.place.finished
  if rug.place.finished_by is some(her_id) { her_id } else { rug.loom?.weaver_id(side) }
}

// Every finished row is still finished, and so is a part that's marked in any name but hers.
pub fn keeps_others_work(before: Rug, after: Rug, user_id: Str) -> Bool {
  (was, now) = (before.place, after.place)
  if now.woven != was.woven { return now.woven > was.woven }
  was.finished is none
    or was.finished_by == user_id
    or (now.finished == was.finished and now.finished_by == was.finished_by)
}

// Whenever the row or its division changes, or a finished rug is given a row, both weavers begin a
// turn that no earlier press names.
pub fn moves_together(before: Rug, after: Rug) -> Bool {
  if after.place.turn == before.place.turn {
    after.place.woven == before.place.woven
      and after.place.split == before.place.split
      and (before.stage() is not :finished or after.stage() is :finished)
  } else {
    after.place.turn > before.place.turn
      and (after.place.finished is none or is_withdrawal(before, after))
  }
}

// Setting a rug up neither loses nor gains any weaving, and doesn't touch a row that's in hand.
pub fn leaves_weaving_alone(before: Rug, after: Rug) -> Bool {
  (was, now) = (before.place, after.place)
  if now == Place { ..was, taken_over: now.taken_over } { return true }
  not before.has_row_in_hand()
    and now.turn > was.turn
    and now.woven == was.woven
    and now.finished is none
    and now.arrival is not :unpicked
    and not is_withdrawal(before, after)
}

// One of the rug's weavers marks her own part, takes that back, ends the row, reports unpicking or
// withdraws that. A designer can have a seat too, so a change that also sets the rug up doesn't
// count.
pub fn is_weavers_work(before: Rug, after: Rug, user_id: Str) -> Bool {
  side = before.side_of(user_id) else return false
  if not changes_only_place(before, after) { return false }
  if is_withdrawal(before, after) { return undoes_report(before, after, user_id) }
  (was, now) = (before.place, after.place)
  if now.turn != was.turn {
    if now.split != before.next_split { return false }
    if now.woven > was.woven { return now.arrival is :in_order and not before.is_paused }
    return now.arrival is :unpicked
  }

  if was.finished == side { return now == was.unmarked(side) }
  was.finished is none and not before.is_paused and now == was.marked(side, user_id)
}

pub fn changes_only_place(before: Rug, after: Rug) -> Bool {
  after.title == before.title
    and (after.width, after.length) == (before.width, before.length)
    and after.loom == before.loom
    and after.is_paused == before.is_paused
    and after.next_split == before.next_split
}

// A pause unlocks the row on the loom, though it may have knots in it. So if that row changes, the
// weavers' screens have to say so, and no earlier press may count.
pub fn tells_of_changed_row(before: Rug, after: Rug, was: Design, now: Design) -> Bool {
  if before.stage() is not :paused or before.has_row_in_hand() { return true }
  (after.place.turn > before.place.turn and after.place.arrival is :changed)
    or has_same_knots(was, now, before.place.woven + 1)
}

// If the designer has a paused row begun again, as by dividing it anew, it's flagged as changed.
// Otherwise there's no row on the loom, so she neither raises that flag nor clears it.
pub fn flags_only_real_changes(before: Rug, after: Rug) -> Bool {
  if after.place.turn == before.place.turn or not leaves_weaving_alone(before, after) {
    return true
  }

  (after.place.arrival is :changed)
    == (before.stage() is :paused or before.place.arrival is :changed)
}

// A side is flagged from when it changes hands with a row on the loom, until it's marked or a row
// is begun, and at no other time. A withdrawal brings back the flags with the rest of the place.
pub fn flags_takeover(before: Rug, after: Rug, side: Side) -> Bool {
  if is_withdrawal(before, after) { return true }
  (was, now) = (before.place, after.place)
  changes_hands = before.loom is some(seats)
    and after.side_of(seats.weaver_id(side)) != side
    and now.woven < after.length
  ends = now.turn != was.turn or (now.finished == side and was.finished != side)
  now.is_taken_over(side) == (changes_hands or (was.is_taken_over(side) and not ends))
}

// A row is flagged from when a report brings them back to it until both have finished it, and at no
// other time. A withdrawal brings back the flag as it was before that report.
pub fn flags_reported_row(before: Rug, after: Rug) -> Bool {
  if is_withdrawal(before, after) { return true }
  still_stands = before.place.is_reported() and after.place.woven == before.place.woven
  after.place.is_reported() == (is_unpicking(before, after) or still_stands)
}

// A report is saved with its weaver and the place that it left. It's only kept while the place, the
// weavers and the division stay as they are.
pub fn remembers_report(before: Rug, after: Rug, user_id: Str) -> Bool {
  if is_unpicking(before, after) {
    return after.report == Report { by_id: user_id, place: before.place }
  }

  if after.report is none { return true }
  after.report == before.report
    and after.place == before.place
    and (after.loom?.left_id, after.loom?.right_id) == (before.loom?.left_id, before.loom?.right_id)
    and after.next_split == before.next_split
}

// The part that this change marks, if any. A withdrawal only brings old marks back.
pub fn marked_side(before: Rug, after: Rug) -> Side? {
  if is_withdrawal(before, after) { return none }
  (was, now) = (before.place, after.place)
  if now.woven > was.woven { return was.finished?.other() }
  if was.finished is none { now.finished } else { none }
}

// The part is hers, as the row is divided. If the other is already marked, its credit stays.
pub fn credits_marker(
  place: Place,
  side: Side,
  was: Markers?,
  now: Markers?,
  user_id: Str,
) -> Bool {
  saved = now else return false
  saved.split == place.split
    and saved.weaver_id(side) == user_id
    and (place.finished is none or saved.weaver_id(side.other()) == was?.weaver_id(side.other()))
}

// Every knot of the first `count` rows has the same letter and the same yarn.
pub fn has_same_knots(before: Design, after: Design, count: Size) -> Bool {
  locked = before.rows[..min(count, before.rows.size)]
  locked.size <= after.rows.size
    and after.rows[..locked.size] == locked
    and locked.all(row => row.bytes.all(letter => after.yarn(letter) == before.yarn(letter)))
}

// Whether the rug's history has to say what happened.
pub fn needs_entry(before: Rug, after: Rug) -> Bool {
  after.place.woven != before.place.woven
    or is_unpicking(before, after)
    or is_withdrawal(before, after)
    or after.loom != before.loom
    or after.is_paused != before.is_paused
}

// Even if no finished row came out.
fn is_unpicking(before: Rug, after: Rug) -> Bool {
  after.place.turn != before.place.turn
    and after.place.arrival is :unpicked
    and not is_withdrawal(before, after)
}

// `waits_for_both` asks any change that looks like one to undo the saved report.
fn is_withdrawal(before: Rug, after: Rug) -> Bool {
  after.place.turn != before.place.turn and after.place.restored_from is not none
}

// Whether a new entry in the rug's history says what this change did to it. A change has only one,
// so something else that's true can't stand in for what happened.
pub fn describes(what: Happening, before: Rug, after: Rug) -> Bool {
  if after.loom != before.loom and what is not :assigned(_, _) { return false }
  if after.is_paused != before.is_paused and what is not :paused | :resumed { return false }
  if is_withdrawal(before, after) != (what is :withdrawn(_)) { return false }
  (was, now) = (before.place, after.place)
  match what {
    :woven(row) => now.woven > was.woven and row == now.woven
    :unpicked(rows, back_to, _) => is_unpicking(before, after)
      and rows == Int(was.woven) - now.woven
      and back_to == now.woven + 1
    :withdrawn(some(row)) => row == now.woven + 1 and row <= after.length
    :withdrawn(none) => now.woven == after.length
    _ if not leaves_weaving_alone(before, after) => false
    :assigned(left_id, right_id) =>
      after.loom?.left_id == left_id and after.loom?.right_id == right_id
    :paused => after.is_paused and not before.is_paused
    :resumed => before.is_paused and not after.is_paused
    :redrawn => true  // `State.rules` compares the designs.
  }
}
