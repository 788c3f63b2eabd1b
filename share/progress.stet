// How much of a rug has been tied, and how many knots of each color are left.
import ./design { Row }
import ./runs { Side }
import ./yarns { Letter }

// `woven` rows are finished. In the next, the left weaver has the first `split` knots.
pub data Progress { woven: Size, split: Size, finished: Side? }

pub fn count_knots(rows: [Row], letter: Letter) -> Int {
  claim result == knots_in(rows, letter)

  rows.sum(row => count_in(row.bytes, letter))
}

fn count_in(knots: [u8], letter: Letter) -> Int { knots.count(knot => knot == letter) }

pub fn Progress.knots_needed(self, rows: [Row], letter: Letter) -> Int {
  require @woven <= rows.size
  claim result == knots_in(rows, letter) - @knots_tied(rows, letter)

  current = rows.get(@woven) else return 0
  split = min(@split, current.size)
  untied = match @finished {
    none => current.bytes
    some(:left) => current.bytes[split..]
    some(:right) => current.bytes[..split]
  }

  count_in(untied, letter) + count_knots(rows[@woven + 1..], letter)
}

pub spec fn knots_in(rows: [Row], letter: Letter) -> Int {
  rows.sum(row => row.bytes.count(knot => knot == letter))
}

pub spec fn Progress.knots_tied(self, rows: [Row], letter: Letter) -> Int {
  in_finished_rows = knots_in(rows[..min(@woven, rows.size)], letter)
  current = rows.get(@woven) else return in_finished_rows
  side = @finished else return in_finished_rows
  split = min(@split, current.size)
  part = if side is :left { current.bytes[..split] } else { current.bytes[split..] }
  in_finished_rows + part.count(knot => knot == letter)
}

test "a finished part of a row is no longer needed, and the other part still is" {
  rows: List<Row> = ["RRRB", "RBRR", "BBBR"]
  expect Progress { woven: 1, split: 2, finished: none }.knots_needed(rows, 'R') == 4
  expect Progress { woven: 1, split: 2, finished: :left }.knots_needed(rows, 'R') == 3
  expect Progress { woven: 1, split: 2, finished: :right }.knots_needed(rows, 'R') == 2
  expect Progress { woven: 3, split: 2, finished: none }.knots_needed(rows, 'R') == 0
}
