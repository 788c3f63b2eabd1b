// Asks a weaver how much was unpicked, and says where that will leave them both.
import icons { Icon }
import widgets/dialog
import ../../src/event { Reason }
import ../../src/weaving { Bench }

pub view UnpickButton(bench: Bench) {
  var is_open = false

  <button on.click={@is_open = true}><Icon name={icons.scissors}/>"Report unpicking"</button>
  if @is_open {
    <UnpickDialog key={bench.id} bench={bench} on.close={@is_open = false}/>
  }
}

view UnpickDialog(bench: Bench, on.close) {
  // These stay as they were when the dialog opened. If they followed the loom, a weaver could
  // report the rows that her partner has just reported, and go back twice as far.
  var turn = bench.turn
  var woven = bench.progress.woven

  var rows: Size? = min(1, bench.progress.woven)
  var reason: Reason = ""
  live least = if @woven == bench.length { 1 } else { 0 }
  live has_moved = bench.turn != @turn

  <dialog.Dialog aria-label="Unpicking" on.close={on.close()}>
    <form
      on.submit={
        count = @rows else return
        await Server.weaving.unpick(bench.id, @turn, count, @reason)
        on.close()
      }
    >
      <h2>"How much was unpicked?"</h2>
      if bench.is_reported and not @has_moved {
        <p class="alert warning" role="alert">
          "Unpicking back to row {@woven + 1} has already been reported. Only go on if more has come out since."
        </p>
      }
      <label>
        "Finished rows taken out"
        <input type="number" min={@least} max={@woven} value={edit @rows} required autofocus/>
      </label>
      if @least == 0 {
        <p class="muted">
          "Don't count row {@woven + 1}, which you're on. If only that came out, enter 0."
        </p>
      }
      <label>"Why (optional)" <input maxlength="200" value={edit @reason}/></label>
      if @has_moved {
        <p class="alert warning" role="alert">
          "The loom has moved since you opened this, and {bench.partner} may have reported it already. Close this and check the row."
        </p>
      } else if @rows is some(count) and @least <= count <= @woven {
        <p class="alert" role="status">
          "You and {bench.partner} will both start row {@woven - count + 1} again."
        </p>
      }
      <footer>
        <button type="button" on.click={on.close()}>"Close"</button>
        <button class="primary" disabled={@has_moved}>"Move us both back"</button>
      </footer>
    </form>
  </dialog.Dialog>
}
