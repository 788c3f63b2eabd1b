// Assigning two weavers to a rug's loom, and pausing it.
must only panic explicitly

import calls { Edit }
import server/backend { Staff, Tx, User }
import ../share/runs { Side }
import ./access
import ./account
import ./handover { seated }
import ./history
import ./rug { Loom, LoomName, Place, Rug }
import ./state { database, State }

// What the form holds. An id is "" until a weaver is chosen.
pub data Seating { loom_name: LoomName, left_id: Text, right_id: Text, split: Int }

pub fn seating_of(rug: Rug) -> Seating {
  Seating {
    loom_name: rug.loom?.name else "",
    left_id: rug.loom?.left_id else "",
    right_id: rug.loom?.right_id else "",
    split: rug.next_split,
  }
}

// Anyone can join under any name, so the designer is shown the address too.
pub data Candidate { key id: Text, name: Text, email: Text }

export query candidates(_: Staff) -> List<Candidate> {
  active = database.members().list().items.filter(member => not member.disabled)
  named = active.map(member => Candidate {
    id: member.id,
    name: account.name_of(database.state(), member.id),
    email: member.name,
  })

  named.sorted_by(person => person.name.lower_ascii())
}

// A mark belongs to its side of the row, so a weaver who takes over finds it as it was left.
export mutation assign(
  user: User,
  edit db: State,
  edit tx: Tx,
  id: Text,
  change: Edit<Seating>,
) -> Seating {
  claim if succeeds { db.has_weaving_of(old db, id) }
  claim if succeeds {
    (old db).rugs.row(id) is some(was)
      and db.rugs.row(id) is some(now)
      and is_seated_as_sent(was, now, change)
      and seats_no_manager(was, now, old tx)
      and (now.next_split != was.next_split
        or now.place == Place { ..was.place, taken_over: now.place.taken_over })
  }

  rug = access.rug_to_change(db, user, id)
  seating = change.over(seating_of(rug))
  check_weaver(db, tx, rug, seating.left_id, :left)
  check_weaver(db, tx, rug, seating.right_id, :right)
  if seating.left_id == seating.right_id {
    fail calls.invalid("Choose two different weavers.", field: "right_id")
  }

  loom = Loom { name: seating.loom_name, left_id: seating.left_id, right_id: seating.right_id }
  check_row_stays_shared(db, rug, loom)
  db.rugs.put(id, seated(divided(rug, seating.split), loom))
  history.record(edit db, edit tx, id, :assigned(seating.left_id, seating.right_id))
  seating
}

spec fn is_seated_as_sent(was: Rug, now: Rug, change: Edit<Seating>) -> Bool {
  sent = change.over(seating_of(was)) catch _ { return false }
  now.loom is some(loom)
    and (loom.name, loom.left_id, loom.right_id) == (sent.loom_name, sent.left_id, sent.right_id)
    and now.next_split == sent.split
}

// Whoever has a seat that she didn't have before may not change the pattern.
spec fn seats_no_manager(was: Rug, now: Rug, tx: Tx) -> Bool {
  every side: Side {
    if now.loom?.weaver_id(side) is some(her_id) and was.loom?.weaver_id(side) != her_id {
      tx.members.get(her_id) is some(her) and not was.is_managed_by(her_id, her.role)
    }
  }
}

fn check_weaver(db: State, tx: Tx, rug: Rug, member_id: Str, side: Side) {
  field = "{side.name}_id"
  member = tx.members.get(member_id) else fail calls.invalid("Choose a weaver.", field: field)
  if member.disabled {
    fail calls.invalid("That weaver's account has been disabled.", field: field)
  }

  if not access.may_sit(member_id, member.role, rug, side) {
    name = account.name_of(db, member_id)
    fail calls.invalid(
      "{name} may change this rug's pattern, so can't be given a seat at it.",
      field: field,
    )
  }
}

// If the weaver who has finished moved to the other side, she could bring the next row by herself.
fn check_row_stays_shared(db: State, rug: Rug, loom: Loom) {
  claim if rug.place.finished is none { succeeds }
  claim if rug.place.finished_by is some(her) {
    succeeds == (her != if rug.place.finished == :left { loom.right_id } else { loom.left_id })
  }

  (some(side), some(seats)) = (rug.place.finished, rug.loom) else return
  finisher_id = rug.place.finished_by else seats.weaver_id(side)
  (name, row) = (account.name_of(db, finisher_id), rug.place.woven + 1)
  if loom.weaver_id(side.other()) == finisher_id {
    fail calls.invalid(
      "{name} has finished her part of row {row}, so she can't change sides until the next row.",
      field: "{side.other().name}_id",
    )
  }

  // If her mark has no name, only her seat says that it's hers.
  if rug.place.finished_by is none and loom.weaver_id(side) != finisher_id {
    fail calls.invalid(
      "{name} has finished her part of row {row}, so she can't be replaced until the next row.",
      field: "{side.name}_id",
    )
  }
}

// Moving the division in the middle of a row would leave knots out, or have them tied twice. So a
// row that's in hand keeps the one that it began with. The form always sends a division, so one
// that's already waiting isn't a new choice.
fn divided(rug: Rug, split: Int) -> Rug {
  if split < 1 or split >= rug.width {
    fail calls.invalid("Give the left weaver from 1 to {rug.width - 1} knots.", field: "split")
  }

  if split == rug.next_split { return rug }
  planned = Rug { ..rug, next_split: split, report: none }
  if rug.has_row_in_hand() or split == rug.place.split {
    planned
  } else {
    Rug { ..planned, place: rug.changed_place(split) }
  }
}

export mutation set_paused(user: User, edit db: State, edit tx: Tx, id: Text, is_paused: Bool) {
  claim if succeeds { db.has_weaving_of(old db, id) }
  claim if succeeds { db.rugs.row(id)?.is_paused == is_paused }
  claim db.rugs.row(id)?.report == (old db).rugs.row(id)?.report

  rug = access.rug_to_change(db, user, id)
  if rug.stage() is :draft | :finished { fail calls.invalid("This rug isn't being woven.") }
  if is_paused == rug.is_paused { return }
  db.rugs.put(id, Rug { ..rug, is_paused })
  history.record(edit db, edit tx, id, if is_paused { :paused } else { :resumed })
}
