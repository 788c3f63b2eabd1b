import ./yarns { Letter }

fn problem(text: Str) -> Text {
  _ = parse(text) catch found { return found.message }
  "none"
}

test "case, spaces and blank lines make no difference" {
  expect write(parse("\nrr B\r\n\n  BbR \n")) == "RRB\nBBR"
}

test "a number repeats the letter after it" {
  expect write(parse("5R 3B c 11N")) == "RRRRRBBBCNNNNNNNNNNN"
}

test "a count has to touch the letter after it" {
  expect parse(each("5 3B", "R5 B3 C", "5 R")) fails Mistake { line: 1, .. }
  expect problem("RR\n\n2\tB")
    == "Line 3 has a space after a count. Put each count right before its letter, as in 5R 3B."
  expect write(parse("5R 3B")) == "RRRRRBBB"
  expect write(parse("R R B")) == "RRB"
  expect write(parse("R5B")) == "RBBBBB"
}

test "each mistake is explained, with its line" {
  expect problem(" \n") == "Type at least one row of color letters."
  expect problem("RRR\n\nBB") == "Line 3 has 2 knots, but the first row has 3."
  expect problem("R") == "Line 1 needs at least two knots, one for each weaver."
  expect problem("RR\nRé") == "Line 2 has “é”, which isn't a color letter from A to Z."
  expect problem("R5 B3") == "Line 1 ends in a number. Put it before its letter, as in 5R."
  expect problem("RR 0B") == "Line 1 has a run of 0 knots."
}

test "a pattern can be 400 knots by 800 rows, and no larger" {
  expect parse("400R\n".repeat(800)).size == 800
  expect problem(each("400R B", "99999999999999999999999R")) == "Line 1 has more than 400 knots."
  expect problem("RR\n".repeat(801)) == "Line 801 is past the limit of 800 rows."
}

test "a pattern reads back as it was written" (
  first: (Letter, Letter),
  rest: List<(Letter, Letter)>,
) {
  text = ([first] + rest).map(((left, right)) => "{Char(left)}{Char(right)}").join("\n")
  expect rest.size >= max_length or write(parse(text)) == text
}

test "a run is written with its count, unless it's a single knot" {
  expect write_counts(parse("RRRRRR\nRRRRRB\nRBBGRR")) == "6R\n5R B\nR 2B G 2R"
  expect write_counts(parse("200R 200B")) == "200R 200B"
}

type Count = Int where 1 <= it <= 20
type Gap = nothing | space | tab

// A designer may slip, and leave out a run's letter or put a gap before it.
data TypedRun { count: Count?, inner_gap: Gap, letter: Letter?, gap_after: Gap }
type TypedRuns = List<TypedRun> where it.size <= 4

table spacing(gap: Gap) -> Str {
  :nothing => ""
  :space   => " "
  :tab     => "\t"
}

test "a line is read as just the runs that were meant, or else is refused" (runs: TypedRuns) {
  var typed = "WW", meant = "WW", has_loose_count = false
  for run in runs {
    letter = run.letter.map(it => "{Char(it)}") else " "
    digits = run.count.map(it => "{it}") else ""
    typed += "{digits}{spacing(run.inner_gap)}{letter}{spacing(run.gap_after)}"
    meant += letter.trim().repeat(run.count else 1)
    if run.count is not none and (run.letter is none or run.inner_gap is not :nothing) {
      has_loose_count = true
    }
  }

  if has_loose_count {
    expect problem(typed).starts_with("Line 1 ") and problem(typed).contains("as in 5R")
  } else {
    expect write(parse(typed)) == meant
  }
}

test "writing a pattern with counts changes no knot" (runs: List<(Count, Letter)>) {
  knots = runs.map(((count, letter)) => "{Char(letter)}".repeat(count)).join("")
  row = "WW{knots}".first_bytes(max_width)
  rows = parse("{row}\n{row.bytes.reversed().utf8_lossy()}")
  expect parse(write_counts(rows)) == rows
}

test "any text is read or explained" (text: Text) { expect not problem(text).is_empty() }
