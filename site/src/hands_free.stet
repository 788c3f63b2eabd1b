// For a weaver whose hands and eyes are on the loom: a voice, and a screen that stays on.
import browser
import icons { Icon }
import router
import tab
import ../../share/runs { Run }
import ../../src/weaving { Bench }
import ./bookmark { stored_bookmark }
import ./warnings { warnings_for }

// This is a port so that a test can hear what's said.
pub port Voice {
  // Interrupts whatever is being said. With no words, it just stops that.
  say(words: Str)
}

pub data BrowserVoice {}

pub BrowserVoice is Voice {
  fn say(self, words: Str) {
    if not window.supports("speechSynthesis") { return }
    window.speech_synthesis.cancel()
    if not words.is_empty() {
      window.speech_synthesis.speak(SpeechSynthesisUtterance(words))
    }
  }
}

pub view ReadAloudButton(bench: Bench, bookmark: stored_bookmark) {
  var is_on = false
  live words = announcement(bench, bookmark.runs, bookmark.tied)
  live turn = bench.turn

  // These may find her partway through her runs, or waiting. She then hears them once, and not at
  // each step.
  live news: List<Text> = if bench.is_taken_over or bench.restored_from is not none {
    warnings_for(bench)
  } else {
    []
  }

  var heard: List<(Int, Text)> = []  // Each with the turn that it was about.

  task speak {
    run while @is_on
    restart on @words, @news, @turn  // A row that's begun again may have the same words.

    unheard =
      @news.filter(item => not @heard.has((@turn.number, item)) and not @words.contains(item))
    Voice.say((unheard + [@words]).join(" "))
    @heard = @news.map(item => (@turn.number, item))
  }

  <button
    aria-pressed={@is_on}
    on.click={
      if @is_on { Voice.say("") }
      @is_on = not @is_on
    }
  >
    <Icon name={if @is_on { icons.volume_2 } else { icons.volume }}/>"Read aloud"
  </button>
}

// She hears her whole part as a row begins, and then each run as she steps to it.
fn announcement(bench: Bench, runs: [Run], tied: Size) -> Text {
  warnings = warnings_for(bench).join(" ")
  if bench.stage is not :weaving {
    status = if bench.stage is :finished { "The rug is finished." } else { "The loom is paused." }
    return if warnings.is_empty() { status } else { "{status} {warnings}" }
  }

  current = runs.get(tied) else return "Waiting for {bench.partner}."
  if tied > 0 {
    ending = if tied == runs.size - 1 { " Last run." } else { "" }
    return "{in_words(bench, current)}.{ending}"
  }

  opening = if warnings.is_empty() { "Row {bench.progress.woven + 1}." } else { warnings }
  whole_part = runs.map(run => in_words(bench, run)).join(", then ")
  "{opening} {whole_part}."
}

fn in_words(bench: Bench, run: Run) -> Text {
  "{run.span.size()} {bench.recent.yarn(run.letter).name}"
}

live is_at_loom = tab.visible and router.segments().first() == "weave"
var screen_lock: WakeLockSentinel? = none

// A device may refuse, as when its battery is low. Its screen then just sleeps as usual.
task keep_screen_on {
  restart on @is_at_loom

  if @screen_lock.take() is some(lock) {
    await lock.release() catch _ {}
  }

  if @is_at_loom and navigator.supports("wakeLock") {
    @screen_lock = await navigator.wake_lock.request() catch _ { return }
  }
}
