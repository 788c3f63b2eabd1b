// For a weaver whose hands and eyes are on the loom: a voice, and a screen that stays on.
import browser
import icons { Icon }
import router
import tab
import ../../share/runs { Run }
import ../../src/weaving { Bench }
import ./bookmark { stored_bookmark }
import ./warnings { warnings_for }

// This is a port so that a test can hear what's said.
pub port Voice {
  // Interrupts whatever is being said. With no words, it just stops that.
  say(words: Str)
}

pub data BrowserVoice {}

pub BrowserVoice is Voice {
  fn say(self, words: Str) {
    if not window.supports("speechSynthesis") { return }
    window.speech_synthesis.cancel()
    if not words.is_empty() {
      window.speech_synthesis.speak(SpeechSynthesisUtterance(words))
    }
  }
}

// A warning that she has heard, with the number of the turn that it was about.
type Heard = (Int, Text)

pub view ReadAloudButton(bench: Bench, bookmark: stored_bookmark) {
  var is_on = false
  var heard: List<Heard> = []

  // This leaves nothing out, so hearing a warning doesn't make the voice start again.
  live all_to_say = announcement(bench, bookmark.runs, bookmark.tied, [])

  task speak {
    run while @is_on
    restart on @all_to_say, bench.turn  // A row that's begun again may have the same words.

    Voice.say(announcement(bench, bookmark.runs, bookmark.tied, @heard))
    @heard = midway_warnings(bench).map(words => (bench.turn.number, words))
  }

  <button
    aria-pressed={@is_on}
    on.click={
      if @is_on { Voice.say("") }
      @is_on = not @is_on
    }
  >
    <Icon name={if @is_on { icons.volume_2 } else { icons.volume }}/>"Read aloud"
  </button>
}

// She hears her whole part as a row begins, and then each run as she steps to it.
fn announcement(bench: Bench, runs: [Run], tied: Size, heard: [Heard]) -> Text {
  warnings = warnings_due(bench, tied, heard)
  sentences = match bench.stage {
    :finished => ["The rug is finished."] + warnings
    :paused | :draft => ["The loom is paused."] + warnings
    :weaving if tied == 0 and warnings.is_empty() => [
      "Row {bench.progress.woven + 1}.",
      what_to_tie(bench, runs, tied),
    ]
    :weaving => warnings + [what_to_tie(bench, runs, tied)]
  }

  sentences.join(" ")
}

// On her first run, or with no row to tie, she hears every warning. Once she's under way she hears
// each only once, and not at every step.
fn warnings_due(bench: Bench, tied: Size, heard: [Heard]) -> List<Text> {
  if tied == 0 or bench.stage is not :weaving { return warnings_for(bench) }
  midway_warnings(bench).filter(words => not heard.has((bench.turn.number, words)))
}

// Only a takeover or a withdrawal can find her partway through her runs, or waiting.
fn midway_warnings(bench: Bench) -> List<Text> {
  if bench.is_taken_over or bench.restored_from is not none { warnings_for(bench) } else { [] }
}

fn what_to_tie(bench: Bench, runs: [Run], tied: Size) -> Text {
  current = runs.get(tied) else return "Waiting for {bench.partner}."
  if tied == 0 {
    return "{runs.map(run => in_words(bench, run)).join(", then ")}."
  }

  ending = if tied == runs.size - 1 { " Last run." } else { "" }
  "{in_words(bench, current)}.{ending}"
}

fn in_words(bench: Bench, run: Run) -> Text {
  "{run.span.size()} {bench.recent.yarn(run.letter).name}"
}

live is_at_loom = tab.visible and router.segments().first() == "weave"
var screen_lock: WakeLockSentinel? = none

// A device may refuse, as when its battery is low. Its screen then just sleeps as usual.
task keep_screen_on {
  restart on @is_at_loom

  if @screen_lock.take() is some(lock) {
    await lock.release() catch _ {}
  }

  if @is_at_loom and navigator.supports("wakeLock") {
    @screen_lock = await navigator.wake_lock.request() catch _ { return }
  }
}
