// What a weaver has to know before she goes on. Her screen and its voice both use these words.
import ../../src/weaving { Bench }
import ./parts { is_her_part_marked }

pub fn warnings_for(bench: Bench) -> List<Text> {
  row = bench.progress.woven + 1
  var warnings = List<Text>()
  if bench.restored_from is not none {
    news = "The latest report of unpicking was withdrawn."
    warnings.push(if bench.stage is :finished { news } else { "{news} You're both on row {row}." })
  }

  if is_her_part_marked(bench) { return warnings }
  if arrival_warning(bench) is some(words) { warnings.push(words) }
  if bench.is_taken_over {
    side = bench.turn.side.name
    warnings.push("You've taken over the {side} part of row {row}. Some of it may already be tied.")
  }

  warnings
}

fn arrival_warning(bench: Bench) -> Text? {
  row = bench.progress.woven + 1
  match bench.arrival {
    :in_order => none
    :unpicked if bench.restored_from is not none =>
      "An earlier report, back to row {row}, still stands."
    :unpicked => "Unpicking was reported. You both start row {row} again."
    :changed if bench.stage is :finished =>
      "The designer has removed row {row}. Take out any knots that you'd already tied in it."
    :changed => "The designer has changed row {row}. Check any knots that you'd already tied in it."
  }
}
