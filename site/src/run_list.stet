// A weaver's part of the row, as runs.
import ../../src/weaving { Bench }
import ./parts { Swatch, knots_text }

pub view RunList(bench: Bench) {
  <h2>"Your part: {knots_text(bench.part)}, on the {bench.turn.side.name}"</h2>
  <ol class="runs">
    for run in bench.runs key run.span.start {
      yarn = bench.recent.yarn(run.letter)
      <li>
        <div class="run">
          <Swatch color={yarn.color}/>
          <span class="words"><b>"{run.span.size()}"</b>" {yarn.name}"</span>
          <small>{knots_text(run.span)}</small>
        </div>
      </li>
    }
  </ol>
}
