// Rugs that earlier releases saved, read as the store reads them today. A bench's `arrival` decides
// its warning, as warnings.tests shows.
import bytes
import codec
import server/backend
import server/private_rows { Private }
import ../share/design { Design, Row }
import ../share/runs { Side }
import ../share/yarns { usual_yarns }
import ./moves
import ./rug { Arrival, Loom, Place, Rug, seated_rug }
import ./state { State }
import ./weaving { Bench }

// Commit 14867cf wrote these rows. Dina's rug was finished, and she then gave Ana two knots.
const redivided_when_finished = "888b0051196c2d037e53b1c5b52afa98fb004464696e614647617264656e02835106df300564436265614043616e6103863143316dca9bfaa85baa42db0403c0b2aee002e006"

// Here she paused it on its third row, and removed that row.
const last_row_removed = "888b0051196c2d037e53b1c5b52afa98fb014464696e614647617264656e03835106df300564436265614043616e6102863143316dca9bfaa85baa42db0302c0b2aee003e006"

// And here two rows had just been reported unpicked.
const just_unpicked = "888b0051196c2d037e53b1c5b52afa98fb004464696e614647617264656e03835106df300564436265614043616e6103863143316dca9bfaa85baa42db0300c0c083e003e006"

fn opened(row: [u8]) -> Rug {
  bytes.read_row<Rug>(row) else panic("an old rug has to open")
}

fn opened_hex(row: Str) -> Rug { opened(codec.from_hex(row) else panic("not hex")) }

fn anas_bench(rug: Rug) -> Bench {
  rows = List.filled(rug.length, Row("R".repeat(rug.width)))
  var db = State {}
  db.rugs.insert("1", rug)
  db.designs.insert("1", Private("1", Design { rows, yarns: usual_yarns }))
  weaving.bench(backend.fake_user("ana"), db, "1")
}

test "a finished rug that was divided anew has no warning, and one that lost a row still has" {
  redivided = anas_bench(opened_hex(redivided_when_finished))
  expect redivided.stage is :finished and redivided.arrival is :in_order
  shortened = anas_bench(opened_hex(last_row_removed))
  expect shortened.stage is :finished and shortened.arrival is :changed
}

test "a report from an earlier release can't be withdrawn" {
  rug = opened_hex(just_unpicked)
  expect rug.place.arrival is :unpicked
  expect moves.withdraw(rug, rug.place.turn) fails _
}

// A rug as commit 14867cf laid it out.
data OldPlace {
  woven: Size,
  split: Size,
  finished: Side?,
  finished_by: Text?,
  turn: Int,
  arrival: Arrival,
}

data OldRug {
  title: Text,
  designer_id: Text,
  width: Int,
  length: Int,
  loom: Loom?,
  is_paused: Bool,
  place: OldPlace,
  next_split: Size,
}

fn in_old_layout(rug: Rug) -> List<u8> {
  Rug { title, designer_id, width, length, loom, is_paused, next_split, .. } = rug
  Place { woven, split, finished, finished_by, turn, arrival, .. } = rug.place
  place = OldPlace { woven, split, finished, finished_by, turn, arrival }
  var row = List<u8>()
  bytes.write_row(
    OldRug { title, designer_id, width, length, loom, is_paused, place, next_split },
    edit row,
  )
  row
}

test "any old rug opens as it was, but with no warning about a row that was never on the loom" {
  woven = each(0..=3)
  finished: Side? = if woven < 3 { each(none, :left, :right) } else { none }
  start = seated_rug(woven: woven, finished: finished)
  place = Place { ..start.place, turn: 7, arrival: each(:in_order, :unpicked, :changed) }
  saved = Rug { ..start, place, is_paused: each(false, true), next_split: 2 }
  rug = opened(in_old_layout(saved))

  // Only a running loom can be woven to its end, and only a paused one can lose its row.
  was_woven_to_end = woven == 3 and not saved.is_paused
  arrival: Arrival = if was_woven_to_end and place.arrival is :changed {
    :in_order
  } else {
    place.arrival
  }

  expect anas_bench(rug).arrival == arrival

  // A flag that was only hidden would come back when a row is added.
  expect rug == Rug { ..saved, place: Place { ..place, arrival } }
}
