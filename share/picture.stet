// Rows of a design, as they're sent to the page to be drawn.
import ./design { Design, Row }
import ./runs { Span }
import ./yarns { Letter, Yarn, Yarns, position, usual_yarns }

pub data Picture { rows: List<Row>, yarns: Yarns }

pub fn Picture.new(design: Design) -> Picture { Picture { rows: design.rows, yarns: design.yarns } }

pub fn Picture.width(self) -> Size { @rows.first()?.size else 0 }
pub fn Picture.yarn(self, letter: Letter) -> read Yarn { @yarns[position(letter)] }

pub fn Picture.cropped(self, knots: Span) -> Picture {
  Picture { rows: @rows.map(row => Row(row[knots.start..knots.end])), yarns: @yarns }
}

const thumbnail_knots = 80

// Leaves out evenly spaced rows and knots, if there are too many to see in a small picture.
pub fn Picture.thumbnail(self) -> Picture {
  step = max(1, max(@width(), @rows.size).ceil_div(thumbnail_knots))
  var rows = List<Row>()
  for index in 0..@rows.size by step { rows.push(every_nth(@rows[index], step)) }
  Picture { rows, yarns: @yarns }
}

fn every_nth(row: Row, step: Int) -> Row {
  require step > 0

  var kept = ""
  for knot in 0..row.size by step { kept.push(row[knot]) }
  kept
}

test "a thumbnail of a large rug keeps its proportions" {
  small = Picture { rows: List.filled(10, Row("RB".repeat(60))), yarns: usual_yarns }.thumbnail()
  expect small.rows == List.filled(5, Row("R".repeat(60)))
}
