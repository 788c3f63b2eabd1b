// Reads a pattern as a designer types it: a line for each row, and a letter for each knot. A number
// repeats the letter right after it, so "5R 3B" is RRRRRBBB.
import ./design { Pattern, Row, max_length, max_width }
import ./runs { Span, runs_in }

// Lines count from 1, and include the blank ones.
pub data Mistake { line: Size, message: Text }

pub fn write(rows: [Row]) -> Text { rows.join("\n") }

// The same knots with a count for each run, as in "5R B".
pub fn write_counts(rows: [Row]) -> Text { rows.map(counted).join("\n") }

fn counted(row: Row) -> Text {
  if row.is_empty() { return "" }
  runs = runs_in(row, Span { start: 0, end: row.size })
  words = runs.map(run => {
    if run.span.size() == 1 { "{Char(run.letter)}" } else { "{run.span.size()}{Char(run.letter)}" }
  })

  words.join(" ")
}

pub fn parse(text: Str) -> Pattern fails Mistake {
  var rows = List<Row>()
  for index, typed in text.lines() {
    if typed.is_blank() { continue }
    line = index + 1
    if rows.size == max_length { fail mistake(line, "is past the limit of {max_length} rows") }
    row = parse_row(typed, line)
    if rows.first() is some(first) and row.size != first.size {
      knots = row.size.with_noun("knot", "knots")
      fail mistake(line, "has {knots}, but the first row has {first.size}")
    }

    if row.size < 2 {
      fail mistake(line, "needs at least two knots, one for each weaver")
    }

    rows.push(row)
  }

  Pattern.of(rows) else fail Mistake { line: 1, message: "Type at least one row of color letters." }
}

fn parse_row(typed: Str, line: Size) -> Row fails Mistake {
  if typed.trim().bytes.last() is some('0'..='9') {
    fail mistake(line, "ends in a number. Put it before its letter, as in 5R")
  }

  var knots = ""
  var count: Int? = none
  for char in typed.upper_ascii().chars {
    if char.to_digit(10) is some(digit) {
      count = min((count else 0) * 10 + digit, max_width + 1)
    } else if char is 'A'..='Z' {
      repeats = count.take() else 1
      if repeats == 0 { fail mistake(line, "has a run of 0 knots") }
      if knots.size + repeats > max_width { fail mistake(line, "has more than {max_width} knots") }
      for _ in 0..repeats { knots.push_char(char) }
    } else if not char.is_space() {
      fail mistake(line, "has “{char}”, which isn't a color letter from A to Z")
    } else if count is not none {
      fail mistake(
        line,
        "has a space after a count. Put each count right before its letter, as in 5R 3B",
      )
    }
  }

  Row.of(knots) else panic("only letters were added")
}

fn mistake(line: Size, problem: Str) -> Mistake {
  Mistake { line, message: "Line {line} {problem}." }
}
