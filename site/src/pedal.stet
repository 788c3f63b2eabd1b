// The two keys of a page turner's pedal, with which a weaver needn't touch her screen.
import browser
import ../../src/weaving { Bench, Turn }
import ./bookmark { bookmark }
import ./run_list { bring_into_view }

// When the second weaver finishes, the next row arrives at once. The other half of a double press
// would mark that row, or move her along it, so the buttons and the pedal rest for this long first.
// They also rest after she takes her mark back.
pub const rest = 2s

// The other half of the press that brought her to her last run comes within this long.
const bounce = 500ms

// Whether the part on her screen has arrived since the last rest ended.
pub fn is_new_part(ready_for: Turn, turn: Turn) -> Bool {
  (ready_for.number, ready_for.side) != (turn.number, turn.side)
}

type Key = next | previous

// An open dialog or menu has the keys to itself, and the browser keeps those such as Alt+Left.
fn pedal_key(event: KeyboardEvent) -> Key? {
  if event.alt_key or event.ctrl_key or event.meta_key or event.shift_key { return none }
  if not Window.find("dialog[open], [role=menu]", "id").is_empty() { return none }
  match event.key {
    "PageDown" | "ArrowRight" => :next
    "PageUp" | "ArrowLeft" => :previous
    else => none
  }
}

// `ready_for` is the latest turn whose rest is over.
pub helper pedal(bench: Bench, place: bookmark, ready_for: Turn) {
  var stepping_in: Turn? = none  // If the latest press was a step, this is its turn.

  live is_sending = mark.running or take_back.running
  live is_resting = settle.running or is_new_part(ready_for, bench.turn)

  // The focus may be outside her bench, as on the top bar, so this hears the whole page.
  pub fn listen() { document.on_keydown(event => press(event), capture: true) }

  fn press(event: KeyboardEvent) {
    key = pedal_key(event) else return
    event.prevent_default()

    // A foot that stays on the pedal repeats its key. That only ever carries on with a step, and
    // never into another row.
    if event.repeat {
      if @stepping_in == bench.turn { step(key) }
      return
    }

    @stepping_in = none
    if key is :next and place.is_on_last_run {
      if ready_for == bench.turn and not wait_out_bounce.running { mark(ready_for) }
    } else if key is :previous and bench.progress.finished == bench.turn.side {
      if bench.may_take_back { take_back(bench.turn) }
    } else if place.can_move and not @is_sending and not @is_resting {
      @stepping_in = bench.turn
      step(key)
    }
  }

  fn step(key: Key) {
    index = place.tied + (if key is :next { 1 } else { -1 })
    place.move_to(index)
    bring_into_view(index)
    if index == place.runs.size - 1 { wait_out_bounce() }
  }

  // Next doesn't mark while this runs.
  action wait_out_bounce() {
    restart if running

    await sleep(bounce)
  }

  action mark(turn: Turn) {
    skip if running

    await Server.weaving.finish(bench.id, turn)
    settle()
  }

  action take_back(turn: Turn) {
    skip if running

    await Server.weaving.take_back(bench.id, turn)
    settle()
  }

  // No key steps while this runs.
  action settle() {
    restart if running

    await sleep(rest)
  }
}
