// A weaver's part of the row, as runs. She taps the one that she has reached.
import icons { Icon }
import notices
import ../../src/weaving { Bench }
import ./bookmark { stored_bookmark }
import ./parts { Swatch, knots_text }
import ./rests { rest_timers }

pub view RunList(bench: Bench, bookmark: stored_bookmark, rests: rest_timers) {
  <div class="row">
    <hgroup class="grow">
      <h2>"Your part: {knots_text(bench.part)}, on the {bench.turn.side.name}"</h2>
      <p>"Tap a run to keep your place, or use a pedal."</p>
      <p>
        "Next (Page Down or right arrow) steps on, and on your last run marks your part finished."
      </p>
      <p>"Previous (Page Up or left arrow) steps back, or takes back your mark."</p>
    </hgroup>
    <div class="segmented" role="group" aria-label="Direction">
      <button
        aria-pressed={not bookmark.is_from_right}
        disabled={rests.ignores_tap}
        on.click={bookmark.start_from(false)}
      >
        <Icon name={icons.arrow_right}/>"From the left"
      </button>
      <button
        aria-pressed={bookmark.is_from_right}
        disabled={rests.ignores_tap}
        on.click={bookmark.start_from(true)}
      >
        <Icon name={icons.arrow_left}/>"From the right"
      </button>
    </div>
  </div>
  <ol class="runs">
    for index, run in bookmark.runs key index {
      yarn = bench.recent.yarn(run.letter)
      <li id="around-run-{index}">
        <button
          id="run-{index}"
          class="plain run"
          class.tied={index < bookmark.tied}
          aria-current={if index == bookmark.tied { "step" }}
          disabled={rests.ignores_tap}
          on.click={
            bookmark.move_to(index)
            Window.scroll_into_view("run-{index}")
          }
        >
          <Swatch color={yarn.color}/>
          <span class="words"><b>"{run.span.size()}"</b>" {yarn.name}"</span>
          <small>{knots_text(run.span)}</small>
        </button>
      </li>
    }
  </ol>
}

// Scrolls a run clear of the bars. A tap doesn't do this, since a double tap would then land on
// another run. A notice may cover much of the foot of the screen, so with one the run goes to the
// top.
pub fn bring_into_view(index: Int) {
  id = "around-run-{index}"
  if notices.all.is_empty() { Window.scroll_into_view(id) } else { Window.scroll_to(id) }
}
