// What `State.rules` asks of every change. Each subject has a file in rules/, with its rules first
// and then their checks. Those compare a rug before and after, without calling the moves that they
// judge. This file tells apart the kinds of change that several subjects ask about.
part rules/access, rules/weaving, rules/designs, rules/warnings, rules/reports
part rules/history, rules/tally

import server/private_rows
import server/saved_state { Tx }
import ../share/design { Design }
import ../share/runs { Side }
import ./credit { Markers }
import ./event { Happening }
import ./roles { Role }
import ./rug { Place, Report, Rug }
import ./state { State }

// Whether a change looks like a withdrawal. `waits_for_both` then asks it to undo the saved report.
fn is_withdrawal(before: Rug, after: Rug) -> Bool {
  after.place.turn != before.place.turn and after.place.restored_from is not none
}

// A report of unpicking, even if no finished row came out.
fn is_unpicking(before: Rug, after: Rug) -> Bool {
  after.place.turn != before.place.turn
    and after.place.arrival is :unpicked
    and not is_withdrawal(before, after)
}

fn changes_only_place(before: Rug, after: Rug) -> Bool {
  after.title == before.title
    and (after.width, after.length) == (before.width, before.length)
    and after.loom == before.loom
    and after.is_paused == before.is_paused
    and after.next_split == before.next_split
}

// Setting a rug up neither loses nor gains any weaving, and doesn't touch a row that's in hand.
pub fn leaves_weaving_alone(before: Rug, after: Rug) -> Bool {
  (was, now) = (before.place, after.place)
  if now == Place { ..was, taken_over: now.taken_over } { return true }
  not before.has_row_in_hand()
    and now.turn > was.turn
    and now.woven == was.woven
    and now.finished is none
    and now.arrival is not :unpicked
    and not is_withdrawal(before, after)
}

// Tests each rug that was edited, as it was and as it is now.
fn all_edits(before: State, after: State, passes: fn(Rug, Rug) -> Bool) -> Bool {
  after.rugs.all_changes(before.rugs, (_, old_rug, new_rug) => {
    (some(was), some(now)) = (old_rug, new_rug) else return true
    passes(was, now)
  })
}
