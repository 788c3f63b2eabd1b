// Small pieces that several screens use.
import colors { Color }
import ../../share/runs { Span }
import ../../src/rug { Stage }
import ../../src/weaving { Bench }

pub view StageBadge(stage: Stage) {
  match stage {
    :weaving => <span class="badge primary">"On the loom"</span>
    :paused => <span class="badge warning">"Paused"</span>
    :draft => <span class="badge">"Needs weavers"</span>
    :finished => <span class="badge success">"Finished"</span>
  }
}

pub view RowsWoven(woven: Size, length: Size) {
  <div class="rows-woven">
    <progress aria-label="Rows woven" value={woven} max={length}></progress>
    <small class="muted">"{woven} of {length.with_noun("row", "rows")} woven"</small>
  </div>
}

pub view Swatch(color: Color) {
  <span class="swatch" style.background-color={color}></span>
}

// People count knots from 1.
pub fn knots_text(span: Span) -> Text {
  if span.size() == 1 { "knot {span.end}" } else { "knots {span.start + 1} to {span.end}" }
}

pub fn is_her_part_marked(bench: Bench) -> Bool { bench.progress.finished == bench.turn.side }
