// Proves that a repeated or late press does no harm, for the mutations that the page calls. Nothing
// runs this code.
import server/backend { ServerZone, Tx, User }
import ./event { Reason }
import ./looms
import ./rug { Place, Rug }
import ./rules { is_weavers_work, leaves_weaving_alone, moves_together }
import ./state { State }
import ./weaving { Turn }

pub type Press = finish | take_back | unpick(rows: Size, reason: Reason) | withdraw

fn send(
  user: User,
  edit db: State,
  edit tx: Tx,
  zone: ServerZone,
  id: Text,
  turn: Turn,
  press: Press,
) {
  match press {
    :finish => weaving.finish(user, edit db, edit tx, zone, id, turn)
    :take_back => weaving.take_back(user, edit db, edit tx, zone, id, turn)
    :unpick(rows, reason) =>
      weaving.unpick(user, edit db, edit tx, zone, id, turn, rows, reason: reason)
    :withdraw => weaving.withdraw(user, edit db, edit tx, zone, id, turn)
  }
}

// Neither the rug, its history nor the tally changes, whether the second is accepted or refused.
pub fn the_same_press_again_changes_nothing(
  user: User,
  edit db: State,
  edit tx: Tx,
  zone: ServerZone,
  id: Text,
  turn: Turn,
  press: Press,
) -> ProofOnly<Bool> fails nothing {
  claim result

  send(user, edit db, edit tx, zone, id, turn, press) catch _ { return proof_only(true) }
  once = copy db
  send(user, edit db, edit tx, zone, id, turn, press) catch _ {}
  proof_only(
    db.rugs.row(id) == once.rugs.row(id)
      and identical(db.events, once.events)
      and identical(db.markers, once.markers)
      and identical(db.figures, once.figures)
  )
}

// A press that has counted never counts again, whatever anyone has pressed in between.
pub fn a_press_counts_only_once(
  first: (User, Turn, Press),
  between: [(User, Turn, Press)],
  edit db: State,
  edit tx: Tx,
  zone: ServerZone,
  id: Text,
) -> Bool fails nothing {
  claim result

  (user, turn, press) = first
  start = db.rugs.get(id)?.place
  send(user, edit db, edit tx, zone, id, turn, press) catch _ { return true }
  if db.rugs.get(id)?.place == start { return true }
  for (other_user, other_turn, other_press) in between {
    invariant db.rugs.row(id) is some(rug) and is_spent(turn, press, rug.place)

    send(other_user, edit db, edit tx, zone, id, other_turn, other_press) catch _ {}
  }

  before_repeat = db.rugs.get(id)?.place
  send(user, edit db, edit tx, zone, id, turn, press) catch _ { return true }
  db.rugs.get(id)?.place == before_repeat
}

// Sending this press now would be refused, or would find its mark already made.
spec fn is_spent(turn: Turn, press: Press, place: Place) -> Bool {
  if place.turn != turn.number { return place.turn > turn.number }
  take_backs = place.take_backs_on(turn.side)
  if take_backs != turn.take_backs { return take_backs > turn.take_backs }
  press is :finish and place.finished == turn.side
}

// Nor can any other change that `State.rules` allows, such as a designer's, make it count again.
pub proof fn a_spent_press_stays_spent(
  turn: Turn,
  press: Press,
  before: Rug,
  after: Rug,
  user_id: Str,
) {
  require moves_together(before, after)
  require leaves_weaving_alone(before, after) or is_weavers_work(before, after, user_id)
  claim if is_spent(turn, press, before.place) { is_spent(turn, press, after.place) }
}

// Once a row is woven or unpicked, or a report is withdrawn, nobody's press from before that
// counts. So if both weavers report the same unpicking, they go back once.
pub fn a_late_press_is_refused(
  first: (User, Turn, Press),
  late: (User, Turn, Press),
  edit db: State,
  edit tx: Tx,
  zone: ServerZone,
  id: Text,
) -> Bool fails nothing {
  claim result

  ((user, turn, press), (late_user, late_turn, late_press)) = (first, late)
  if late_turn.number > turn.number { return true }
  woven = db.rugs.get(id)?.place.woven
  send(user, edit db, edit tx, zone, id, turn, press) catch _ { return true }
  if press is :finish | :take_back and db.rugs.get(id)?.place.woven == woven { return true }
  prove db.rugs.row(id) is some(moved) and moved.place.turn > turn.number
  send(late_user, edit db, edit tx, zone, id, late_turn, late_press) catch _ { return true }
  false
}

// However often the loom is paused and resumed after her report, she can withdraw it. The rug is
// then as it was, in a turn that no earlier press names.
pub fn a_withdrawal_undoes_just_her_report(
  user: User,
  turn: Turn,
  rows: Size,
  pauses: [(User, Bool)],
  edit db: State,
  edit tx: Tx,
  zone: ServerZone,
  id: Text,
) -> Bool fails nothing {
  claim result

  was = db.rugs.get(id) else return true
  weaving.unpick(user, edit db, edit tx, zone, id, turn, rows) catch _ { return true }
  spec reported = db.rugs.row(id)
  for (designer, is_paused) in pauses {
    invariant reported is some(first)
      and db.rugs.row(id) is some(rug)
      and (rug.place, rug.report, rug.loom) == (first.place, first.report, first.loom)

    looms.set_paused(designer, edit db, edit tx, id, is_paused) catch _ {}
  }

  shown = Turn { number: turn.number + 1, side: turn.side, take_backs: 0 }
  weaving.withdraw(user, edit db, edit tx, zone, id, shown) catch _ { return false }
  now = db.rugs.get(id) else return false
  (now.progress(), now.place.finished_by, now.loom)
      == (was.progress(), was.place.finished_by, was.loom)
    and now.place.turn > shown.number
}
