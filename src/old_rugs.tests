// Rugs that earlier releases saved, read as the store reads them today. A bench's `arrival` decides
// its warning, as warnings.tests shows.
import bytes
import codec
import time
import zone { Zone }
import server/backend
import server/private_rows { Private }
import server/saved_state
import ../share/design { Design, Row }
import ../share/period { month_of }
import ../share/runs { Side }
import ../share/yarns { usual_yarns }
import ./credit { credits_at }
import ./moves
import ./rug { Arrival, Loom, Place, Rug, seated_rug }
import ./state { State }
import ./tally
import ./weaving { Bench }

// Commit 14867cf wrote these rows. Dina's rug was finished, and she then gave Ana two knots.
const redivided_when_finished = "888b0051196c2d037e53b1c5b52afa98fb004464696e614647617264656e02835106df300564436265614043616e6103863143316dca9bfaa85baa42db0403c0b2aee002e006"

// Here she paused it on its third row, and removed that row.
const last_row_removed = "888b0051196c2d037e53b1c5b52afa98fb014464696e614647617264656e03835106df300564436265614043616e6102863143316dca9bfaa85baa42db0302c0b2aee003e006"

// And here two rows had just been reported unpicked.
const just_unpicked = "888b0051196c2d037e53b1c5b52afa98fb004464696e614647617264656e03835106df300564436265614043616e6103863143316dca9bfaa85baa42db0300c0c083e003e006"

fn opened(row: [u8]) -> Rug {
  bytes.read_row<Rug>(row) else panic("an old rug has to open")
}

fn opened_hex(row: Str) -> Rug { opened(codec.from_hex(row) else panic("not hex")) }

fn holding(rug: Rug) -> State {
  rows = List.filled(rug.length, Row("R".repeat(rug.width)))
  var db = State {}
  db.rugs.insert("1", rug)
  db.designs.insert("1", Private("1", Design { rows, yarns: usual_yarns }))
  db
}

fn anas_bench(rug: Rug) -> Bench { weaving.bench(backend.fake_user("ana"), holding(rug), "1") }

test "a finished rug that was divided anew has no warning, and one that lost a row still has" {
  redivided = anas_bench(opened_hex(redivided_when_finished))
  expect redivided.stage is :finished and redivided.arrival is :in_order
  shortened = anas_bench(opened_hex(last_row_removed))
  expect shortened.stage is :finished and shortened.arrival is :changed
}

test "a report from an earlier release can't be withdrawn" {
  rug = opened_hex(just_unpicked)
  expect rug.place.arrival is :unpicked
  expect moves.withdraw(rug, rug.place.turn) fails _
}

test "a report from an earlier release is warned of, even if its row is then changed" {
  rug = Rug { ..opened_hex(just_unpicked), is_paused: true }
  expect anas_bench(rug).is_reported
  expect anas_bench(Rug { ..rug, place: rug.changed_place(1) }).is_reported
}

// A rug as commit 14867cf laid it out.
data OldPlace {
  woven: Size,
  split: Size,
  finished: Side?,
  finished_by: Text?,
  turn: Int,
  arrival: Arrival,
}

data OldRug {
  title: Text,
  designer_id: Text,
  width: Int,
  length: Int,
  loom: Loom?,
  is_paused: Bool,
  place: OldPlace,
  next_split: Size,
}

fn in_old_layout(rug: Rug) -> List<u8> {
  Rug { title, designer_id, width, length, loom, is_paused, next_split, .. } = rug
  Place { woven, split, finished, finished_by, turn, arrival, .. } = rug.place
  place = OldPlace { woven, split, finished, finished_by, turn, arrival }
  var row = List<u8>()
  bytes.write_row(
    OldRug { title, designer_id, width, length, loom, is_paused, place, next_split },
    edit row,
  )
  row
}

test "any old rug opens as it was, but with no warning about a row that was never on the loom" {
  woven = each(0..=3)
  finished: Side? = if woven < 3 { each(none, :left, :right) } else { none }
  start = seated_rug(woven: woven, finished: finished)
  place = Place { ..start.place, turn: 7, arrival: each(:in_order, :unpicked, :changed) }
  saved = Rug { ..start, place, is_paused: each(false, true), next_split: 2 }
  rug = opened(in_old_layout(saved))

  // Only a running loom can be woven to its end, and only a paused one can lose its row.
  was_woven_to_end = woven == 3 and not saved.is_paused
  arrival: Arrival = if was_woven_to_end and place.arrival is :changed {
    :in_order
  } else {
    place.arrival
  }

  expect anas_bench(rug).arrival == arrival

  // A flag that was only hidden would come back when a row is added.
  expect rug == Rug { ..saved, place: Place { ..place, arrival } }
}

// ## Knots from before the tally

// Commit 77204a9 saved no markers. A field that has been added to a rug since reads as its default,
// so one of its rugs can be built here. Row 1 is woven, and Ana has marked her 4 knots of row 2.
fn before_the_tally() -> Rug {
  Rug {
    ..Rug("Garden", "dina", 6, 3),
    loom: Loom { name: "", left_id: "ana", right_id: "bea" },
    place: Place { woven: 1, split: 4, finished: :left, finished_by: "ana", turn: 2 },
    next_split: 4,
  }
}

type Press = finish | take_back | unpick(rows: Size) | withdraw

fn press(edit db: State, who: Str, what: Press) {
  (user, utc) = (backend.fake_user(who), Zone.new_utc())
  turn = copy weaving.bench(user, db, "1").turn
  before = copy db

  // A fake's ids come from its time, and each entry in the history needs its own.
  var tx = saved_state.fake_tx(who, Moment.epoch() + 1s * db.events.size())
  match what {
    :finish => weaving.finish(user, edit db, edit tx, utc, "1", turn)
    :take_back => weaving.take_back(user, edit db, edit tx, utc, "1", turn)
    :unpick(rows) => weaving.unpick(user, edit db, edit tx, utc, "1", turn, rows)
    :withdraw => weaving.withdraw(user, edit db, edit tx, utc, "1", turn)
  }

  saved_state.run_rules(before, db, edit tx)
  expect tx.broken_rule is none
}

// The rug's credits, and then each weaver's figures.
fn standing(db: State) -> Text {
  rug = db.rugs.get("1") else panic("it isn't deleted")
  credits =
    credits_at(db, "1", rug.width, rug.place).map((who, knots) => "{who else "before"} {knots}")
  figures = ["ana", "bea"].flat_map(who => {
    tally.add_up(db, backend.fake_user(who), month_of(time.date(Moment.epoch())))
      .map(hers => "{who} {hers.in_all.tied}, {hers.in_all.unpicked}, {hers.in_all.net}")
  })

  "{credits.join(", ")}; {figures.join(", ")}"
}

test "knots from before the tally are nobody's, and taking them out costs nobody" {
  var db = holding(before_the_tally())
  expect standing(db) == "before 10; "
  press(edit db, "bea", :finish)
  expect standing(db) == "before 10, bea 2; bea 2, 0, 2"
  press(edit db, "ana", :unpick(2))
  expect standing(db) == "; bea 2, 2, 0"
  press(edit db, "ana", :withdraw)
  expect standing(db) == "before 10, bea 2; bea 2, 0, 2"
}

test "nor does taking back an old mark, and making it again is new work" {
  var db = holding(before_the_tally())
  press(edit db, "ana", :finish)
  expect standing(db) == "before 10; "
  press(edit db, "ana", :take_back)
  expect standing(db) == "before 6; "
  press(edit db, "ana", :finish)
  expect standing(db) == "before 6, ana 4; ana 4, 0, 4"
}

test "a report from just before the tally can still be withdrawn" {
  rug = before_the_tally()
  var db = holding(moves.unpick(rug, "ana", 1, rug.place.turn))
  expect standing(db) == "; "
  press(edit db, "ana", :withdraw)
  expect standing(db) == "before 10; "
}
