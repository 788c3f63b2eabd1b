fn read_out(row: Row, side: Side, split: Size) -> Text {
  runs = runs_in(row, part(side, split, row.size))
  runs.map(run => "{run.span.size()}{Char(run.letter)}").join(" ")
}

test "a run that crosses the division is shared between the weavers" {
  expect read_out("RRRRRBBBBBCR", :left, 8) == "5R 3B"
  expect read_out("RRRRRBBBBBCR", :right, 8) == "2B 1C 1R"
}

test "a part can be a single knot at either edge" {
  expect read_out("RRB", :left, 1) == "1R"
  expect read_out("RRB", :right, 2) == "1B"
}

test "tying both weavers' runs makes the row, wherever it's divided" (letters: List<Letter>) {
  row = Row(letters.map(letter => if letter % 3 == 0 { "B" } else { "R" }).join(""))
  for split in 1..row.size {
    both = Side.all.flat_map(side => runs_in(row, part(side, split, row.size)))
    expect both.map(run => "{Char(run.letter)}".repeat(run.span.size())).join("") == row
  }
}
