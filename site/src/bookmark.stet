// Keeps the run that a weaver has reached in her part. Only she needs it, so it stays on her
// device.
import json { Json }
import storage
import ../../share/runs { Run }
import ../../src/weaving { Bench }
import ./parts { is_her_part_marked }

// The first knot of the run that she's tying. It means nothing in a later turn, unless a withdrawal
// brings that row back.
data SavedRun { turn: Int = -1, knot: Int = 0, is_from_right: Bool = false }

SavedRun is Json

pub helper stored_bookmark(bench: Bench) {
  live saved = storage.slot("bookmark-{bench.id}", SavedRun {})
  live turn = bench.restored_from else bench.turn.number

  pub live is_from_right: Bool = @saved.value.is_from_right

  // Her runs, in the order that she ties them.
  pub live runs: List<Run> = if @is_from_right { bench.runs.reversed() } else { bench.runs }

  // How many of those she has tied.
  pub live tied: Size = if is_her_part_marked(bench) {
    @runs.size
  } else if @saved.value.turn == @turn {
    @runs.find_where(run => run.span.start == @saved.value.knot) else 0
  } else {
    0
  }

  // In a pause, or once her part is marked, she couldn't see that her bookmark had moved.
  pub live can_move: Bool = bench.stage is :weaving and @tied < @runs.size

  pub live is_on_last_run: Bool = @can_move and @tied == @runs.size - 1

  pub fn move_to(index: Int) {
    if not @can_move { return }
    run = @runs.get(index) else return
    @saved.set(SavedRun { turn: @turn, knot: run.span.start, is_from_right: @is_from_right })
  }

  pub fn start_from(is_from_right: Bool) { @saved.set(SavedRun { ..@saved.value, is_from_right }) }
}
