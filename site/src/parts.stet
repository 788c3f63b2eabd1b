// Small pieces that several screens use.
import colors { Color }
import ../../src/rug { Stage }

pub view StageBadge(stage: Stage) {
  match stage {
    :weaving => <span class="badge primary">"On the loom"</span>
    :paused => <span class="badge warning">"Paused"</span>
    :draft => <span class="badge">"Needs weavers"</span>
    :finished => <span class="badge success">"Finished"</span>
  }
}

pub view RowsWoven(woven: Size, length: Size) {
  <div class="rows-woven">
    <progress aria-label="Rows woven" value={woven} max={length}></progress>
    <small class="muted">"{woven} of {length.with_noun("row", "rows")} woven"</small>
  </div>
}

pub view Swatch(color: Color) {<span class="swatch" style.background-color={color}></span>}
