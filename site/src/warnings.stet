// What a weaver has to know before she goes on. Her screen and its voice both use these words.
import ../../src/weaving { Bench }

pub fn warning_for(bench: Bench) -> Text? {
  if bench.progress.finished == bench.turn.side { return none }
  row = bench.progress.woven + 1
  match bench.arrival {
    :in_order => none
    :unpicked => "Unpicking was reported. You both start row {row} again."
    :changed if bench.stage is :finished =>
      "The designer has removed row {row}. Take out any knots that you'd already tied in it."
    :changed => "The designer has changed row {row}. Check any knots that you'd already tied in it."
  }
}
