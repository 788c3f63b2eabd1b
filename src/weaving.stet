// What a weaver sees and does at the loom.
import calls
import time { Date }
import server/backend { ServerZone, Tx, User }
import ../share/picture { Picture }
import ../share/progress { Progress }
import ../share/runs { Run, Side, Span, are_runs_of, part, runs_in }
import ./access
import ./account
import ./credit
import ./event { Reason }
import ./figures
import ./history
import ./moves
import ./rug { Arrival, Place, Rug, Stage }
import ./state { State }

// The work that was on a weaver's screen. Each of her presses sends it back.
pub data Turn { number: Int, side: Side, take_backs: Int }

// The loom from one weaver's seat.
pub data Bench {
  key id: Text,
  title: Text,
  loom_name: Text,
  partner: Text,
  stage: Stage,
  turn: Turn,
  arrival: Arrival,
  is_reported: Bool,    // A report of unpicking brought them back to this row.
  is_taken_over: Bool,  // Someone else may have tied some of her part.
  restored_from: Int?,  // If a withdrawal brought them back, the turn in which this row was begun.
  progress: Progress,
  length: Size,
  part: Span,
  runs: List<Run>,  // There are none once the rug is finished.
  recent: Picture,  // The current row, and a few of those below it.
  skipped: Size,    // How many rows come before those.
  may_unpick: Bool,
  may_take_back: Bool,  // If her part is marked.

  // If she can withdraw a report, this is how many rows were finished before it.
  woven_before_report: Size?,
}

const recent_rows = 12

export query mine(user: User, db: State) -> List<Bench> {
  claim if succeeds {
    every listed in result { listed.is_true_for(db, user) and listed.is_sent_to(db, user) }
  }

  claim if db.is_valid() { succeeds }
  claim if succeeds {
    every rug_id: Text {
      if db.rugs.row(rug_id)?.side_of(user.id) is not none {
        any listed in result { listed.id == rug_id }
      }
    }
  }

  ids = access.assigned_rug_ids(db, user)
  benches = ids.map(id => bench_at(db, user, id))

  // Without these steps, only a long search proves that none of her rugs is left out.
  prove every rug_id: Text {
    if db.rugs.row(rug_id)?.side_of(user.id) is not none { ids.has(rug_id) }
  }

  prove every rug_id in ids {
    any listed in benches { listed.id == rug_id }
  }

  benches.sorted_by(it => Int(it.stage))
}

export query bench(user: User, db: State, id: Text) -> Bench {
  claim if db.is_valid() { succeeds == (db.rugs.row(id)?.side_of(user.id) is not none) }
  claim if succeeds { result.id == id and result.is_true_for(db, user) }

  bench_at(db, user, id)
}

spec fn Bench.is_sent_to(self, db: State, user: User) -> Bool {
  sent = bench(user, db, @id) catch _ { return false }
  self == sent
}

// This is her own part of the row that's on the loom, in the design's yarns.
spec fn Bench.is_true_for(self, db: State, user: User) -> Bool {
  (some(rug), some(design)) = (db.rugs.row(@id), db.design(@id)) else return false
  Place { woven, split, finished, turn, .. } = rug.place
  rug.side_of(user.id) == @turn.side
    and (@progress.woven, @progress.split, @progress.finished, @turn.number)
      == (woven, split, finished, turn)
    and (@stage, @arrival, @length) == (rug.stage(), rug.place.arrival, rug.length)
    and @turn.take_backs == rug.place.take_backs_on(@turn.side)
    and @is_reported == rug.place.is_reported()
    and @is_taken_over == rug.place.is_taken_over(@turn.side)
    and @restored_from == rug.place.restored_from
    and @woven_before_report
      == (if rug.report is some(hers) and hers.by_id == user.id {
        some(hers.place.woven)
      } else {
        none
      })
    and (@part.start, @part.end)
      == (if @turn.side is :left { (0, split) } else { (split, rug.width) })
    and (if design.rows.get(woven) is some(row) {
      are_runs_of(@runs, row, @part)
    } else {
      @runs.is_empty()
    })
    and @recent.yarns == design.yarns
    and @skipped + @recent.rows.size == min(woven + 1, design.rows.size)
    and every i in 0..@recent.rows.size { @recent.rows[i] == design.rows[@skipped + i] }
}

fn bench_at(db: State, user: User, id: Str) -> Bench {
  claim if succeeds { result.id == id and result.is_true_for(db, user) }

  (rug, side) = access.seat(db, user, id)
  partner = account.name_of(db, rug.loom?.weaver_id(side.other()) else "")
  bench_from(id, rug, user, side, partner, access.rows_so_far(db, user, id))
}

// This isn't given the State, so it has no later row to give away.
fn bench_from(id: Str, rug: Rug, user: User, side: Side, partner: Str, so_far: Picture) -> Bench {
  span = part(side, rug.place.split, rug.width)
  skipped = max(0, so_far.rows.size - recent_rows)
  Bench {
    id,
    title: rug.title,
    loom_name: rug.loom?.name else "",
    partner,
    stage: rug.stage(),
    turn: Turn { number: rug.place.turn, side, take_backs: rug.place.take_backs_on(side) },
    arrival: rug.place.arrival,
    is_reported: rug.place.is_reported(),
    is_taken_over: rug.place.is_taken_over(side),
    restored_from: rug.place.restored_from,
    progress: rug.progress(),
    length: rug.length,
    part: span,
    runs: if so_far.rows.get(rug.place.woven) is some(row) { runs_in(row, span) } else { [] },
    recent: Picture { rows: so_far.rows[skipped..], yarns: so_far.yarns },
    skipped,
    may_unpick: access.may_unpick(user, rug),
    may_take_back: access.may_take_back(user, rug),
    woven_before_report: if access.may_withdraw(user, rug) {
      rug.report?.place.woven
    } else {
      none
    },
  }
}

export mutation finish(
  user: User,
  edit db: State,
  edit tx: Tx,
  zone: ServerZone,
  id: Text,
  turn: Turn,
) {
  claim succeeds
    == (is_her_turn(old db, user, id, turn) and (old db).rugs.row(id)?.stage() == Stage.weaving)

  claim if succeeds {
    db.rugs.differs_only_at((old db).rugs, id)
      and place_in(old db, id) is some(was)
      and place_in(db, id) is some(now)
      and match was.finished {
        none => now == was.marked(turn.side, user.id)
        some(side) if side == turn.side => now == was
        some(_) => now.woven == was.woven + 1 and now.finished is none
      }
  }

  claim if succeeds {
    figures.follow_credits(old db, db, today(old tx, zone), id, :tied)
  }

  // She's paid for her own part, once, and her press never costs or pays anyone else.
  claim if succeeds {
    (old db).rugs.row(id) is some(was) and db.rugs.row(id) is some(now) and every who: Text? {
      credit.credit_of(who, db, id, now.width, now.place, 0)
          - credit.credit_of(who, old db, id, was.width, was.place, 0)
        == (if who == user.id and was.place.finished != turn.side {
          part(turn.side, was.place.split, was.width).size()
        } else {
          0
        })
    }
  }

  rug = rug_at(db, user, id, turn)
  moved = moves.finish(rug, turn.side, turn.number)
  if rug.place.finished != turn.side {
    credit.mark(edit db, id, rug, turn.side, user.id)
    figures.count_mark(edit db, today(tx, zone), id, rug, turn.side, user.id)
  }

  if moved.place.woven > rug.place.woven {
    history.record(edit db, edit tx, id, :woven(moved.place.woven))
  }

  db.rugs.put(id, moved)
}

export mutation take_back(
  user: User,
  edit db: State,
  edit tx: Tx,
  zone: ServerZone,
  id: Text,
  turn: Turn,
) {
  claim succeeds
    == (is_her_turn(old db, user, id, turn)
      and (old db).rugs.row(id) is some(hers)
      and (not hers.is_managed_by(user.id, user.role)
        or hers.place.finished != turn.side
        or hers.place.finished_by == user.id))

  claim if succeeds {
    db.rugs.differs_only_at((old db).rugs, id)
      and place_in(old db, id) is some(was)
      and place_in(db, id) is some(now)
      and if was.finished == turn.side { now == was.unmarked(turn.side) } else { now == was }
  }

  claim if succeeds {
    figures.follow_credits(old db, db, today(old tx, zone), id, :tied)
  }

  rug = rug_at(db, user, id, turn)
  if rug.place.finished == turn.side and not access.may_take_back(user, rug) {
    fail calls.forbidden(
      "You may change this rug's pattern, so you can't take back someone else's mark."
    )
  }

  moved = moves.take_back(rug, turn.side, turn.number)
  if rug.place.finished == turn.side { figures.count_take_back(edit db, today(tx, zone), id, rug) }
  db.rugs.put(id, moved)
}

export mutation unpick(
  user: User,
  edit db: State,
  edit tx: Tx,
  zone: ServerZone,
  id: Text,
  turn: Turn,
  rows: Size,
  reason: Reason = "",
) {
  claim succeeds
    == (is_her_turn(old db, user, id, turn)
      and (old db).rugs.row(id) is some(hers)
      and not hers.is_managed_by(user.id, user.role)
      and 0 <= hers.place.woven - rows < hers.length)

  claim if succeeds {
    db.rugs.differs_only_at((old db).rugs, id)
      and place_in(old db, id) is some(was)
      and place_in(db, id) is some(now)
      and now.woven == was.woven - rows
      and now.finished is none
      and now.is_reported()
  }

  claim if succeeds {
    figures.follow_credits(old db, db, today(old tx, zone), id, :unpicked)
  }

  rug = rug_at(db, user, id, turn)
  if not access.may_unpick(user, rug) {
    fail calls.forbidden("You may change this rug's pattern, so you can't report unpicking.")
  }

  moved = moves.unpick(rug, user.id, rows, turn.number)
  history.record(edit db, edit tx, id, :unpicked(rows, moved.place.woven + 1, reason))
  proof credit.going_back(db, id, rug.width, rug.place, moved.place)
  figures.count_unpicking(edit db, today(tx, zone), id, rug, moved)
  db.rugs.put(id, moved)
}

// Withdraws her mistaken report of unpicking.
export mutation withdraw(
  user: User,
  edit db: State,
  edit tx: Tx,
  zone: ServerZone,
  id: Text,
  turn: Turn,
) {
  claim succeeds
    == (is_her_turn(old db, user, id, turn) and (old db).rugs.row(id)?.report?.by_id == user.id)

  claim if succeeds {
    db.rugs.differs_only_at((old db).rugs, id)
      and (old db).rugs.row(id)?.report is some(hers)
      and place_in(db, id) is some(now)
      and now == Place { ..hers.place, turn: now.turn, restored_from: now.restored_from }
      and now.turn > turn.number
      and now.restored_from is not none
  }

  claim if succeeds {
    figures.follow_credits(old db, db, today(old tx, zone), id, :unpicked)
  }

  rug = rug_at(db, user, id, turn)
  moved = moves.withdraw(rug, turn.number)
  if not access.may_withdraw(user, rug) {
    fail calls.forbidden("Only the weaver who made the latest report can withdraw it.")
  }

  back_to: Int? = if moved.stage() is :finished { none } else { moved.place.woven + 1 }
  history.record(edit db, edit tx, id, :withdrawn(back_to))
  proof credit.going_back(db, id, rug.width, moved.place, rug.place)
  figures.count_withdrawal(edit db, today(tx, zone), id, rug, moved)
  db.rugs.put(id, moved)
}

fn today(tx: Tx, zone: ServerZone) -> Date { zone.to_local(tx.now).date }

// The rug, if this weaver still sits where her screen said, and her mark hasn't been taken back
// since.
fn rug_at(db: State, user: User, id: Str, shown: Turn) -> Rug {
  (rug, side) = access.seat(db, user, id)
  if side != shown.side {
    fail calls.invalid("You've been moved to the {side.name} side. Your press wasn't counted.")
  }

  if shown.number == rug.place.turn and shown.take_backs != rug.place.take_backs_on(side) {
    fail calls.invalid("Your mark has been taken back since then. Your press wasn't counted.")
  }

  rug
}

// She has a seat at this rug, and neither it nor the turn has changed since her screen showed them.
spec fn is_her_turn(db: State, user: User, id: Str, turn: Turn) -> Bool {
  db.rugs.row(id) is some(rug)
    and rug.side_of(user.id) == turn.side
    and rug.place.turn == turn.number
    and rug.place.take_backs_on(turn.side) == turn.take_backs
}

spec fn place_in(db: State, id: Str) -> Place? { db.rugs.row(id)?.place }
