// When a weaver's press is ignored. The other half of a double press would land on whatever the
// first half brought, so each kind of press rests after these:
//
//                                      a tap    a key that marks    a key that steps
//   a new part arrives                 2s       2s                  2s
//   her mark is taken back             2s       2s
//   a key's mark or take-back is saved                              2s
//   a key brings her to her last run            500ms
//
// The taps are those on Finished, a run, a direction and Withdraw. Taking a mark back never rests.
import ../../src/weaving { Turn }

const rest = 2s
const bounce = 500ms

pub helper rest_timers(turn: Turn) {
  var rested_turn = turn  // The latest that has been on her screen for a whole rest.

  // A row has been begun, even the same one again, or she has changed sides.
  pub live is_part_new: Bool = turn.number != @rested_turn.number or turn.side != @rested_turn.side
  live is_just_taken_back = turn.take_backs != @rested_turn.take_backs

  pub live ignores_tap: Bool = @is_part_new or @is_just_taken_back
  pub live ignores_marking_key: Bool = @ignores_tap or after_step_to_last_run.running
  pub live ignores_stepping_key: Bool = @is_part_new or after_saved_key.running

  task after_new_turn {
    restart on turn

    await sleep(rest)
    @rested_turn = turn
  }

  pub action after_saved_key() {
    restart if running

    await sleep(rest)
  }

  pub action after_step_to_last_run() {
    restart if running

    await sleep(bounce)
  }
}
