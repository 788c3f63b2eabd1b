// Divides a row between two weavers, and groups each one's knots into runs of one color.
import ./design { Row }
import ./yarns { Letter }

pub type Side = left | right

pub table Side.other(self) -> Side {
  :left  => :right
  :right => :left
}

claim every side: Side { side.other() != side }

// The knots from `start` up to but not including `end`, counted from 0 at the left edge.
pub data Span { start: Size, end: Size } where start < end

pub fn Span.size(self) -> Size { @end - @start }

// One weaver's part of a row, when the left weaver has the first `split` knots.
pub fn part(side: Side, split: Size, width: Size) -> Span {
  require 0 < split < width

  match side {
    :left => Span { start: 0, end: split }
    :right => Span { start: split, end: width }
  }
}

pub data Run { letter: Letter, span: Span }

// Each knot of this part is in just one of the runs, which has its color, and no other knot is in
// any.
pub spec fn are_runs_of(runs: [Run], row: Row, span: Span) -> Bool {
  (every knot: Int {
    times_tied(runs, knot) == (if span.start <= knot < span.end { 1 } else { 0 })
  }) and have_colors_of(runs, row)
}

pub spec fn times_tied(runs: [Run], knot: Int) -> Int {
  runs.count(run => run.span.start <= knot < run.span.end)
}

pub spec fn have_colors_of(runs: [Run], row: Row) -> Bool {
  every run in runs {
    every knot in run.span.start..run.span.end { row.bytes.get(knot) == run.letter }
  }
}

// The runs in one part of a row, from left to right.
pub fn runs_in(row: Row, span: Span) -> List<Run> {
  require span.end <= row.size

  // They go from one end of the part to the other, with no gap or overlap.
  claim result.size > 0 and result[0].span.start == span.start
  claim result[result.size - 1].span.end == span.end
  claim every i in 1..result.size { result[i - 1].span.end == result[i].span.start }

  // Each has the pattern's color, and is as long as it can be.
  claim every run in result {
    every knot in run.span.start..run.span.end { row.bytes.get(knot) == run.letter }
  }

  claim every i in 1..result.size { result[i - 1].letter != result[i].letter }

  // So no knot is left out, tied twice or tied in the wrong color.
  claim are_runs_of(result, row, span)

  var runs = List<Run>(), start = span.start
  while start < span.end {
    end = end_of_run(row, start, span.end)
    runs.push(Run { letter: row[start], span: Span { start, end } })
    start = end
  }

  runs
}

fn end_of_run(row: Row, start: Size, limit: Size) -> Size {
  require start < limit <= row.size

  var end = start + 1
  while end < limit and row[end] == row[start] { end += 1 }
  end
}
