// Whom a part is credited to, and what may change a weaver's figures.
part of rules

pub fn check_tally(before: State, after: State, edit tx: Tx) {
  is_credited = after.rugs.all_changes(before.rugs, (id, old_rug, new_rug) => {
    (some(was), some(now)) = (old_rug, new_rug) else return true
    side = marked_side(was, now) else return true
    key = (id, Int(was.place.woven))
    credits_marker(was.place, side, before.markers.get(key), after.markers.get(key), tx.user_id)
  })
    and after.markers.all_changes(before.markers, ((id, row), _, new_markers) => {
      (some(was), some(now)) =
        (before.rugs.get(id), after.rugs.get(id)) else return new_markers is none
      row == was.place.woven and marked_side(was, now) is not none
    })

  kept_is_credited =
    tx.keeps_rule("a part is credited to whoever marks it, and to nobody else", is_credited)
  proved require kept_is_credited

  past_stays = after.open_day >= before.open_day
    and after.figures.all_changes(
      before.figures,
      ((day, _, _), _, now) => day == after.open_day and now is not none,
    )

  kept_past_stays = tx.keeps_rule("the figures for a day that has ended never change", past_stays)
  proved require kept_past_stays

  by_weaving = after.figures.all_changes(before.figures, ((_, _, id), _, _) => {
    (some(was), some(now)) = (before.rugs.get(id), after.rugs.get(id)) else return false
    not leaves_weaving_alone(was, now)
  })

  kept_by_weaving = tx.keeps_rule("only weaving a rug changes its figures", by_weaving)
  proved require kept_by_weaving

  keeps_title = after.rugs.all_changes(before.rugs, (id, old_rug, new_rug) => {
    new_rug is not none or after.deleted_titles.get(id) == old_rug?.title
  }) and after.deleted_titles.all_changes(before.deleted_titles, (id, _, _) => before.rugs.has(id))

  kept_keeps_title = tx.keeps_rule("a deleted rug keeps its last name", keeps_title)
  proved require kept_keeps_title
}

// The part that this change marks, if any. A withdrawal only brings old marks back.
pub fn marked_side(before: Rug, after: Rug) -> Side? {
  if is_withdrawal(before, after) { return none }
  (was, now) = (before.place, after.place)
  if now.woven > was.woven { return was.finished?.other() }
  if was.finished is none { now.finished } else { none }
}

// The part is hers, as the row is divided. If the other is already marked, its credit stays.
fn credits_marker(place: Place, side: Side, was: Markers?, now: Markers?, user_id: Str) -> Bool {
  saved = now else return false
  saved.split == place.split
    and saved.weaver_id(side) == user_id
    and (place.finished is none or saved.weaver_id(side.other()) == was?.weaver_id(side.other()))
}
