// Who is at a rug's loom and where each has got to, and the form that assigns them.
import avatar { Avatar }
import editing { Draft }
import icons { Icon }
import widgets/dialog
import ../../src/looms { Candidate }
import ../../src/rugs { RugDetail, Seat }
import ./layout { Field }
import ./parts { knots_text }

pub view LoomPanel(rug: RugDetail) {
  var is_assigning = false
  live is_paused = rug.stage is :paused

  <div class="stack">
    <div class="row">
      <h2 class="grow">
        if rug.seating.loom_name.is_blank() { "At the loom" } else { "{rug.seating.loom_name}" }
      </h2>
      if rug.may_change and rug.stage is :weaving | :paused {
        <button
          class="ghost"
          key={@is_paused}
          on.click={await Server.looms.set_paused(rug.id, not @is_paused)}
        >
          if @is_paused {
            <Icon name={icons.play}/>"Resume"
          } else {
            <Icon name={icons.pause}/>"Pause"
          }
        </button>
      }
      if rug.may_change {
        <button
          class={if rug.seats.is_empty() { "primary" } else { "ghost" }}
          on.click={@is_assigning = true}
        >
          <Icon name={icons.users}/>"Assign weavers"
        </button>
      }
    </div>
    if rug.seats.is_empty() {
      <p class="muted">"Weaving begins as soon as two weavers are assigned."</p>
    } else {
      <ul class="list seats">
        for seat in rug.seats { <SeatRow rug={rug} seat={seat}/> }
      </ul>
    }
    if rug.seating.split != rug.progress.split {
      <p class="muted">
        "From the next row, the left weaver has {rug.seating.split.with_noun("knot", "knots")}."
      </p>
    }
  </div>
  if @is_assigning {
    <dialog.Dialog aria-label="Weavers for this rug" on.close={@is_assigning = false}>
      <SeatingForm rug={rug} on.close={@is_assigning = false}/>
    </dialog.Dialog>
  }
}

view SeatRow(rug: RugDetail, seat: Seat) {
  live row = rug.progress.woven + 1

  <li>
    <Avatar name={seat.weaver}/>
    <div>{seat.weaver}<small>"On the {seat.side.name}, {knots_text(seat.part)}"</small></div>
    if rug.progress.finished == seat.side {
      <span class="status success">"Finished row {@row}"</span>
    } else if rug.stage is not :finished {
      <span class="status warning">"On row {@row}"</span>
    }
  </li>
}

view SeatingForm(rug: RugDetail, on.close) {
  live people = Server.looms.candidates()
  live width = rug.picture.width()
  var draft = Draft.of(rug.seating)

  <form
    edits={edit @draft}
    key={rug.id}
    on.submit={
      await Server.looms.assign(rug.id, form)
      on.close()
    }
  >
    <h2>"Who weaves {rug.title}?"</h2>
    if @people is some(candidates) {
      <WeaverField label="Left weaver" people={candidates} id={edit @draft.left_id}/>
      <WeaverField label="Right weaver" people={candidates} id={edit @draft.right_id}/>
    }
    <label>
      "Where their parts meet"
      <input
        type="range"
        aria-label="Where their parts meet"
        min="1"
        max={@width - 1}
        value={edit @draft.split}
      />
      if @draft.split.value() is some(split) and 0 < split < @width {
        <small>
          "{split.with_noun("knot", "knots")} on the left, {@width - split} on the right"
        </small>
      }
    </label>
    <Field label="Loom (optional)" placeholder="Window loom" value={edit @draft.loom_name}/>
    <footer>
      <button type="button" on.click={on.close()}>"Cancel"</button>
      <button class="primary">"Assign"</button>
    </footer>
  </form>
}

view WeaverField(label: Str, people: [Candidate], edit id: Draft<Text>) {
  <div>
    <label>
      {label}
      <select value={edit @id}>
        <option value="">"Choose…"</option>
        for person in people {
          <option value={person.id}>"{person.name} ({person.email})"</option>
        }
      </select>
    </label>
  </div>
}
