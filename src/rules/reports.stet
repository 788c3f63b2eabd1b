// What's kept of a report of unpicking: its warning, and the place that a withdrawal returns to.
part of rules

pub fn check_reports(before: State, after: State, edit tx: Tx) {
  stays_reported = all_edits(before, after, flags_reported_row)
  kept_stays_reported =
    tx.keeps_rule("a report is warned of until its row is finished", stays_reported)
  proved require kept_stays_reported

  is_current = all_edits(before, after, (was, now) => remembers_report(was, now, tx.user_id))
    and after.designs.all_changes(before.designs, (id, _, _) => after.rugs.get(id)?.report is none)

  kept_is_current =
    tx.keeps_rule("a saved report is true, and nothing has changed since it", is_current)
  proved require kept_is_current
}

// A row is flagged from when a report brings them back to it until both have finished it, and at no
// other time. A withdrawal brings back the flag as it was before that report.
fn flags_reported_row(before: Rug, after: Rug) -> Bool {
  if is_withdrawal(before, after) { return true }
  still_stands = before.place.is_reported() and after.place.woven == before.place.woven
  after.place.is_reported() == (is_unpicking(before, after) or still_stands)
}

// A report is saved with its weaver and the place that it left. It's only kept while the place, the
// weavers and the division stay as they are.
fn remembers_report(before: Rug, after: Rug, user_id: Str) -> Bool {
  if is_unpicking(before, after) {
    return after.report == Report { by_id: user_id, place: before.place }
  }

  if after.report is none { return true }
  after.report == before.report
    and after.place == before.place
    and (after.loom?.left_id, after.loom?.right_id) == (before.loom?.left_id, before.loom?.right_id)
    and after.next_split == before.next_split
}
