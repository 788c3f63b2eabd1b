// The two keys of a page turner's pedal, with which a weaver needn't touch her screen.
import widgets/shortcuts { Command }
import ../../src/weaving { Bench, Turn }
import ./bookmark { bookmark }

// When the second weaver finishes, the next row arrives at once. The other half of a double press
// would mark that row, or move her along it, so the buttons and the pedal rest for this long first.
// They also rest after she takes her mark back.
pub const rest = 2s

type Key = next | previous

const keys: List<Command<Key>> = [
  Command { id: :next, label: "Next", keys: "right" },
  Command { id: :next, label: "Next", keys: "pagedown" },
  Command { id: :previous, label: "Previous", keys: "left" },
  Command { id: :previous, label: "Previous", keys: "pageup" },
]

// `ready_for` is the latest turn whose rest is over.
pub helper pedal(bench: Bench, place: bookmark, ready_for: Turn) {
  var listener = shortcuts.Listener()
  var is_stepping = false  // The latest press was a step.

  live is_sending = mark.running or take_back.running

  pub fn press(event: KeyEvent) {
    key = @listener.press(event, keys) else return

    // A foot that stays on the pedal repeats its key. That only ever carries on with a step.
    if event.repeat {
      if @is_stepping { step(key) }
      return
    }

    @is_stepping = false
    if key is :next and place.is_on_last_run {
      if ready_for == bench.turn { mark(ready_for) }
    } else if key is :previous and bench.progress.finished == bench.turn.side {
      if bench.may_take_back { take_back(bench.turn) }
    } else if place.can_move and not @is_sending and not settle.running {
      @is_stepping = true
      step(key)
    }
  }

  fn step(key: Key) {
    place.move_to(place.tied + (if key is :next { 1 } else { -1 }))
  }

  action mark(turn: Turn) {
    skip if running

    await Server.weaving.finish(bench.id, turn)
    settle()
  }

  action take_back(turn: Turn) {
    skip if running

    await Server.weaving.take_back(bench.id, turn)
    settle()
  }

  // No key steps while this runs.
  action settle() {
    restart if running

    await sleep(rest)
  }
}
