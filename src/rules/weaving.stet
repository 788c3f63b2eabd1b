// How a rug moves from row to row, and who moves it.
part of rules

pub fn check_weaving(before: State, after: State, edit tx: Tx) {
  after_both = all_edits(before, after, (was, now) => waits_for_both(was, now, tx.user_id))
  kept_after_both =
    tx.keeps_rule("the next row comes only when both have finished this one", after_both)
  proved require kept_after_both

  together = all_edits(before, after, moves_together)
  kept_together = tx.keeps_rule("both weavers start each row afresh, and together", together)
  proved require kept_together

  own_work = all_edits(before, after, (was, now) => {
    leaves_weaving_alone(was, now) or is_weavers_work(was, now, tx.user_id)
  })
    and after.designs.all_changes(before.designs, (id, _, _) => {
      (some(was), some(now)) = (before.rugs.get(id), after.rugs.get(id)) else return true
      leaves_weaving_alone(was, now)
    })

  kept_own_work =
    tx.keeps_rule("only its weavers move a rug, and each marks her own part", own_work)
  proved require kept_own_work

  same_marker = all_edits(before, after, remembers_marker)
  kept_same_marker = tx.keeps_rule("whoever marked one part can't be given the other", same_marker)
  proved require kept_same_marker
}

// The rug goes forward by one row at most, and only when the weaver who hadn't finished says so.
// A withdrawal only takes them to where they've already been.
fn waits_for_both(before: Rug, after: Rug, user_id: Str) -> Bool {
  if is_withdrawal(before, after) { return undoes_report(before, after, user_id) }
  if after.place.woven <= before.place.woven { return true }
  side = before.side_of(user_id) else return false
  already = before.place.finished else return false
  already != side
    and before.place.finished_by != user_id
    and after.place.woven == before.place.woven + 1
}

// The weaver who made the saved report uses it up, and both are just where it found them.
fn undoes_report(before: Rug, after: Rug, user_id: Str) -> Bool {
  report = before.report else return false
  Place { turn, restored_from, .. } = after.place
  report.by_id == user_id
    and after.report is none
    and after.place == Place { ..report.place, turn, restored_from }
}

// Whenever the row or its division changes, or a finished rug is given a row, both weavers begin a
// turn that no earlier press names.
pub fn moves_together(before: Rug, after: Rug) -> Bool {
  if after.place.turn == before.place.turn {
    after.place.woven == before.place.woven
      and after.place.split == before.place.split
      and (before.stage() is not :finished or after.stage() is :finished)
  } else {
    after.place.turn > before.place.turn
      and (after.place.finished is none or is_withdrawal(before, after))
  }
}

// One of the rug's weavers marks her own part, takes that back, ends the row, reports unpicking or
// withdraws that. A designer can have a seat too, so a change that also sets the rug up doesn't
// count.
pub fn is_weavers_work(before: Rug, after: Rug, user_id: Str) -> Bool {
  side = before.side_of(user_id) else return false
  if not changes_only_place(before, after) { return false }
  if is_withdrawal(before, after) { return undoes_report(before, after, user_id) }
  (was, now) = (before.place, after.place)
  if now.turn != was.turn {
    if now.split != before.next_split { return false }
    if now.woven > was.woven { return now.arrival is :in_order and not before.is_paused }
    return now.arrival is :unpicked
  }

  if was.finished == side { return now == was.unmarked(side) }
  was.finished is none and not before.is_paused and now == was.marked(side, user_id)
}

// For as long as a mark stands, it's known whose it is, and she isn't seated at the other part.
fn remembers_marker(before: Rug, after: Rug) -> Bool {
  (some(her_id), some(side)) = (marker_id(before), after.place.finished) else return true
  marker_id(after) == her_id and after.side_of(her_id) != side.other()
}

// A mark that the first release saved has no name, and is that of the weaver on its side.
fn marker_id(rug: Rug) -> Text? {
  side = try rug.place.finished
  if rug.place.finished_by is some(her_id) { her_id } else { rug.loom?.weaver_id(side) }
}
