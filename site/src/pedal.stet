// The two keys of a page turner's pedal, with which a weaver needn't touch her screen.
import browser
import ../../src/weaving { Bench, Turn }
import ./bookmark { stored_bookmark }
import ./parts { is_her_part_marked }
import ./rests { rest_timers }
import ./run_list { bring_into_view }

type Key = next | previous

// An open dialog or menu has the keys to itself, and the browser keeps those such as Alt+Left.
fn pedal_key(event: KeyboardEvent) -> Key? {
  if event.alt_key or event.ctrl_key or event.meta_key or event.shift_key { return none }
  if not Window.find("dialog[open], [role=menu]", "id").is_empty() { return none }
  match event.key {
    "PageDown" | "ArrowRight" => :next
    "PageUp" | "ArrowLeft" => :previous
    else => none
  }
}

pub helper pedal(bench: Bench, bookmark: stored_bookmark, rests: rest_timers) {
  var stepping_in: Turn? = none  // If the latest press was a step, this is its turn.

  live is_sending = mark.running or take_back.running

  // The focus may be outside her bench, as on the top bar, so this hears the whole page.
  pub fn listen() { document.on_keydown(event => press(event), capture: true) }

  fn press(event: KeyboardEvent) {
    key = pedal_key(event) else return
    event.prevent_default()

    // A foot that stays on the pedal repeats its key. That only ever carries on with a step, and
    // never into another row.
    if event.repeat {
      if @stepping_in == bench.turn { step(key) }
      return
    }

    @stepping_in = none
    if key is :next and bookmark.is_on_last_run {
      if not rests.ignores_marking_key { mark() }
    } else if key is :previous and is_her_part_marked(bench) {
      if bench.may_take_back { take_back() }
    } else if bookmark.can_move and not @is_sending and not rests.ignores_stepping_key {
      @stepping_in = bench.turn
      step(key)
    }
  }

  fn step(key: Key) {
    index = bookmark.tied + (if key is :next { 1 } else { -1 })
    bookmark.move_to(index)
    bring_into_view(index)
    if index == bookmark.runs.size - 1 { rests.after_step_to_last_run() }
  }

  action mark() {
    skip if running

    await Server.weaving.finish(bench.id, bench.turn)
    rests.after_saved_key()
  }

  action take_back() {
    skip if running

    await Server.weaving.take_back(bench.id, bench.turn)
    rests.after_saved_key()
  }
}
