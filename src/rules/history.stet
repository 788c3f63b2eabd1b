// A rug's history is true and whole, and is never rewritten.
part of rules

pub fn check_history(before: State, after: State, edit tx: Tx) {
  history_stays = after.events.all_changes(
    before.events,
    (key, old_event, _) => old_event is none or not after.rugs.has(key.0),
  )
  kept_history_stays = tx.keeps_rule("a rug's history is never rewritten", history_stays)
  proved require kept_history_stays

  is_signed = after.events.all_changes(before.events, (_, _, new_event) => {
    entry = new_event else return true
    entry.by_id == tx.user_id and entry.at == tx.now
  })

  kept_is_signed = tx.keeps_rule("an entry says who made the change, and when", is_signed)
  proved require kept_is_signed

  is_true = after.events.all_changes(before.events, ((id, _), _, new_event) => {
    entry = new_event else return true
    (some(was), some(now)) = (before.rugs.get(id), after.rugs.get(id)) else return false
    describes(entry.what, was, now)
      and (entry.what is :redrawn) == (after.designs.get(id) != before.designs.get(id))
  })

  kept_is_true = tx.keeps_rule("an entry says what really happened", is_true)
  proved require kept_is_true

  is_recorded = after.rugs.all_changes(before.rugs, (id, old_rug, new_rug) => {
    (some(was), some(now)) = (old_rug, new_rug) else return true
    not needs_entry(was, now) or has_new_entry(before, after, id)
  })
    and after.designs.all_changes(before.designs, (id, old_design, new_design) => {
      old_design is none or new_design is none or has_new_entry(before, after, id)
    })

  kept_is_recorded = tx.keeps_rule("a rug's history leaves nothing out", is_recorded)
  proved require kept_is_recorded
}

// Whether a new entry in the rug's history says what this change did to it. A change has only one,
// so something else that's true can't stand in for what happened.
fn describes(what: Happening, before: Rug, after: Rug) -> Bool {
  if after.loom != before.loom and what is not :assigned(_, _) { return false }
  if after.is_paused != before.is_paused and what is not :paused | :resumed { return false }
  if is_withdrawal(before, after) != (what is :withdrawn(_)) { return false }
  (was, now) = (before.place, after.place)
  match what {
    :woven(row) => now.woven > was.woven and row == now.woven
    :unpicked(rows, back_to, _) => is_unpicking(before, after)
      and rows == Int(was.woven) - now.woven
      and back_to == now.woven + 1
    :withdrawn(some(row)) => row == now.woven + 1 and row <= after.length
    :withdrawn(none) => now.woven == after.length
    _ if not leaves_weaving_alone(before, after) => false
    :assigned(left_id, right_id) =>
      after.loom?.left_id == left_id and after.loom?.right_id == right_id
    :paused => after.is_paused and not before.is_paused
    :resumed => before.is_paused and not after.is_paused
    :redrawn => true  // `check_history` compares the designs.
  }
}

// Whether the rug's history has to say what happened.
fn needs_entry(before: Rug, after: Rug) -> Bool {
  after.place.woven != before.place.woven
    or is_unpicking(before, after)
    or is_withdrawal(before, after)
    or after.loom != before.loom
    or after.is_paused != before.is_paused
}

fn has_new_entry(before: State, after: State, rug_id: Str) -> Bool {
  after.events.count_under(rug_id) == before.events.count_under(rug_id) + 1
}
