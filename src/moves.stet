// The four things that a weaver can do to her place in a rug. Each returns the rug as it then is.
must only panic explicitly

import calls
import ../share/runs { Side }
import ./rug { Report, Rug }

// Marks one part finished. `turn` is the one that was on the weaver's screen.
pub fn finish(rug: Rug, side: Side, turn: Int) -> Rug {
  claim succeeds == (rug.stage() is :weaving and turn == rug.place.turn)
  claim if succeeds and rug.place.finished == side.other() {
    result.place.woven == rug.place.woven + 1 and result.place.finished is none
  }

  claim if succeeds and rug.place.finished is none {
    result.place == rug.place.marked(side, rug.loom?.weaver_id(side))
  }

  claim if succeeds and rug.place.finished == side { result == rug }

  check_turn(rug, turn)
  if rug.stage() is :paused {
    fail calls.invalid("The designer has paused this loom, so nothing was marked.")
  }

  if rug.stage() is not :weaving { fail calls.invalid("There's no row on the loom to finish.") }

  if rug.place.finished == side { return rug }
  if rug.place.finished == side.other() {
    Rug { ..rug, place: rug.fresh_place(rug.place.woven + 1, :in_order), report: none }
  } else {
    Rug { ..rug, place: rug.place.marked(side, rug.loom?.weaver_id(side)), report: none }
  }
}

// For a weaver who pressed too soon, while her partner is still on the row.
pub fn take_back(rug: Rug, side: Side, turn: Int) -> Rug {
  claim succeeds == (turn == rug.place.turn)
  claim if succeeds and rug.place.finished == side { result.place == rug.place.unmarked(side) }

  claim if succeeds and rug.place.finished != side { result == rug }

  check_turn(rug, turn)
  if rug.place.finished != side { return rug }
  Rug { ..rug, place: rug.place.unmarked(side) }
}

// Takes out whatever was tied of the current row, and this many finished rows below it.
pub fn unpick(rug: Rug, by_id: Str, rows: Size, turn: Int) -> Rug {
  claim succeeds == (turn == rug.place.turn and 0 <= rug.place.woven - rows < rug.length)
  claim if succeeds {
    result.place.woven == rug.place.woven - rows and result.place.finished is none
  }

  check_turn(rug, turn)
  woven = rug.place.woven
  if rows > woven {
    fail calls.invalid("This rug has only {woven.with_noun("finished row", "finished rows")}.")
  }

  if woven - rows == rug.length { fail calls.invalid("Say how many rows were unpicked.") }
  Rug {
    ..rug,
    place: rug.fresh_place(woven - rows, :unpicked),
    report: Report { by_id, place: rug.place },
  }
}

// Undoes the latest report of unpicking. It begins a new turn, so that no earlier press counts.
pub fn withdraw(rug: Rug, turn: Int) -> Rug {
  claim succeeds == (turn == rug.place.turn and rug.report is not none)

  check_turn(rug, turn)
  report = rug.report else fail calls.invalid(
    "That report can no longer be withdrawn, since a part has been marked or the rug has changed."
  )

  Rug { ..rug, place: rug.restored_place(report.place), report: none }
}

fn check_turn(rug: Rug, turn: Int) {
  if turn == rug.place.turn { return }
  row = rug.place.woven + 1
  news: Text = match rug.place.arrival {
    _ if rug.stage() is :finished => "The rug is already finished."
    _ if rug.place.restored_from is not none =>
      "A report has just been withdrawn, and you're both on row {row}."
    :in_order => "The loom has already moved on to row {row}."
    :unpicked => "Unpicking has just been reported, and you're both back at row {row}."
    :changed => "The designer has just changed row {row}."
  }

  fail calls.invalid("{news} Your press wasn't counted.")
}
