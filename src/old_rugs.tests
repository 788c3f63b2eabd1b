// Rugs that earlier releases saved, read as the store reads them today. A bench's `arrival` decides
// its warning, as warnings.tests shows.
import bytes
import codec
import server/backend
import server/private_rows { Private }
import ../share/design { Design, Row }
import ../share/yarns { usual_yarns }
import ./rug { Rug }
import ./state { State }
import ./weaving { Bench }

// Commit 14867cf wrote these rows. Dina's rug was finished, and she then gave Ana two knots.
const redivided_when_finished = "888b0051196c2d037e53b1c5b52afa98fb004464696e614647617264656e02835106df300564436265614043616e6103863143316dca9bfaa85baa42db0403c0b2aee002e006"

// Here she paused it on its third row, and removed that row.
const last_row_removed = "888b0051196c2d037e53b1c5b52afa98fb014464696e614647617264656e03835106df300564436265614043616e6102863143316dca9bfaa85baa42db0302c0b2aee003e006"

fn opened(row: [u8]) -> Rug {
  bytes.read_row<Rug>(row) else panic("an old rug has to open")
}

fn opened_hex(row: Str) -> Rug { opened(codec.from_hex(row) else panic("not hex")) }

fn anas_bench(rug: Rug) -> Bench {
  rows = List.filled(rug.length, Row("R".repeat(rug.width)))
  var db = State {}
  db.rugs.insert("1", rug)
  db.designs.insert("1", Private("1", Design { rows, yarns: usual_yarns }))
  weaving.bench(backend.fake_user("ana"), db, "1")
}

test "a finished rug that was divided anew has no warning, and one that lost a row still has" {
  redivided = anas_bench(opened_hex(redivided_when_finished))
  expect redivided.stage is :finished and redivided.arrival is :in_order
  shortened = anas_bench(opened_hex(last_row_removed))
  expect shortened.stage is :finished and shortened.arrival is :changed
}
