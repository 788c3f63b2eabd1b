// The latest rows around the run that a weaver is tying, to check against the loom.
import ../../share/progress { Progress }
import ../../share/runs { Run, Span }
import ../../src/weaving { Bench }
import ./drawing { Bracket, Chart }
import ./parts { knots_text }

// Any more would be too small to count.
const most_knots = 48

pub view CloseUp(bench: Bench, run: Run?) {
  live shown = around(run?.span else bench.part, bench.recent.width())
  live progress = Progress { ..bench.progress, split: within(@shown, bench.progress.split) }

  <figure class="card close-up">
    <Chart
      picture={bench.recent.cropped(@shown)}
      label="The latest rows"
      progress={@progress}
      skipped={bench.skipped}
    >
      if run is some(current) {
        <Bracket start={within(@shown, current.span.start)} end={within(@shown, current.span.end)}/>
      }
    </Chart>
    <figcaption>"The latest rows, {knots_text(@shown)}"</figcaption>
  </figure>
}

// As many knots as fit, with `focus` as near their middle as the rug's edges allow.
fn around(focus: Span, width: Size) -> Span {
  size = min(most_knots, width)
  start = ((focus.start + focus.end - size) / 2).clamp(0, width - size)
  Span { start, end: start + size }
}

// Where a place in the row comes among the knots that are shown, or else their nearer edge.
fn within(shown: Span, knot: Size) -> Size { knot.clamp(shown.start, shown.end) - shown.start }
