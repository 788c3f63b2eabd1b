// Draws a rug as it sits on the loom, with its first row at the bottom. A knot is one unit square.
import extra/zoomable { Zoomable }
import ../../share/picture { Picture }
import ../../share/progress { Progress }
import ../../share/runs { Span, runs_in }
import ../../share/yarns { Letter }

// The knots alone, with no grid or numbers.
pub view Thumbnail(picture: Picture) {
  <svg class="thumbnail" viewBox="0 0 {picture.width()} {picture.rows.size}" aria-hidden="true">
    <Knots picture={picture}/>
  </svg>
}

// A grid with numbered rows, which can be zoomed if its knots are small. `skipped` is how many of
// the rug's rows come before the picture's, and `children` are drawn over it.
pub view Chart(
  picture: Picture,
  label: Str,
  progress: Progress? = none,
  skipped: Size = 0,
  children: view(),
) {
  if max(picture.width(), picture.rows.size) > 60 {
    <Zoomable label="A chart to zoom in on" most={24.0}>
      <Grid picture={picture} label={label} progress={progress} skipped={skipped}>children()</Grid>
    </Zoomable>
  } else {
    <Grid picture={picture} label={label} progress={progress} skipped={skipped}>children()</Grid>
  }
}

view Grid(picture: Picture, label: Str, progress: Progress?, skipped: Size, children: view()) {
  live width = picture.width()
  live length = picture.rows.size

  // The numbers grow with the rug, so that they're about the same size on any screen.
  live font = max(0.4, F64(max(@width, @length)) / 38.0)
  live margin = @font * 2.4
  live headroom = max(@font, 0.5)

  <svg
    class="chart"
    viewBox="{-@margin} {-@headroom} {F64(@width) + 2.0 * @margin} {F64(@length) + 2.0 * @headroom}"
    style.max-width="{(@width + 2) * 40}px"
    role="img"
    aria-label={label}
  >
    <Knots picture={picture}/>
    <path class="grid" d={grid_lines(@width, @length)}/>
    for number in numbered_rows(skipped, @length, @font) {
      // A browser misplaces text whose font is under a pixel high, so this is scaled instead.
      middle = F64(@length + skipped - number) + 0.5
      <text x="-8" transform="translate(0 {middle}) scale({@font / 16.0})">"{number}"</text>
    }
    if progress is some(place) and place.woven - skipped < @length {
      <WeavingLine progress={place} width={@width} top={@length + skipped - place.woven - 1}/>
    }
    children()
  </svg>
}

// Shades a chart's first rows.
pub view LockedRows(picture: Picture, count: Size) {
  <rect class="locked" x="0" y={picture.rows.size - count} width={picture.width()} height={count}/>
}

// A bracket over some knots of a chart's top row.
pub view Bracket(start: Size, end: Size) {
  <path class="bracket" d="M{start} -0.15v-0.25h{end - start}v0.25"/>
}

// One path for each color keeps a rug of 300,000 knots to a few elements.
view Knots(picture: Picture) {
  live shapes = outlines(picture)

  <g shape-rendering="crispEdges">
    for letter, outline in @shapes {
      <path fill={picture.yarn(letter).color} d={outline}/>
    }
  </g>
}

// Fades what isn't tied yet, and outlines the two parts of the current row, which is at `top`.
view WeavingLine(progress: Progress, width: Size, top: Int) {
  <rect class="untied" x="0" y="0" width={width} height={top}/>
  <line class="division" x1={progress.split} x2={progress.split} y1="0" y2={top}/>
  <RowPart left={0} width={progress.split} top={top} is_tied={progress.finished == :left}/>
  <RowPart
    left={progress.split}
    width={width - progress.split}
    top={top}
    is_tied={progress.finished == :right}
  />
}

view RowPart(left: Int, width: Int, top: Int, is_tied: Bool) {
  <rect class="row-part" class.untied={not is_tied} x={left} y={top} width={width} height="1"/>
}

fn outlines(picture: Picture) -> Map<Letter, Text> {
  var paths = Map<Letter, Text>()
  for index, row in picture.rows {
    if row.is_empty() { continue }
    top = picture.rows.size - 1 - index
    for run in runs_in(row, Span { start: 0, end: row.size }) {
      size = run.span.size()
      paths.get_or_insert(run.letter, "").add("M{run.span.start} {top}h{size}v1h-{size}z")
    }
  }

  paths
}

fn grid_lines(width: Size, length: Size) -> Text {
  var lines = ""
  for x in 0..=width { lines.add("M{x} 0v{length}") }
  for y in 0..=length { lines.add("M0 {length - y}h{width}") }
  lines
}

// Picks round numbers that are far enough apart to read.
fn numbered_rows(skipped: Size, length: Size, font: F64) -> List<Int> {
  step = [1, 5, 10, 25].first_where(rows => F64(rows) >= font * 1.6) else 50
  var numbers = List<Int>()
  for number in skipped + 1..=skipped + length {
    if number == 1 or number % step == 0 { numbers.push(number) }
  }

  numbers
}
