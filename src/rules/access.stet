// Who may add a rug, and who may set it up.
part of rules

pub fn check_access(before: State, after: State, edit tx: Tx) {
  starts_bare = after.rugs.all_changes(before.rugs, (_, old_rug, new_rug) => {
    added = new_rug else return true
    if old_rug is some(was) { return added.designer_id == was.designer_id }
    tx.role >= Role.designer.rank()
      and added.designer_id == tx.user_id
      and added.locked_rows() == 0
      and added.report is none
  })

  kept_starts_bare =
    tx.keeps_rule("a rug starts unwoven, and stays with the designer who added it", starts_bare)
  proved require kept_starts_bare

  by_designer = after.rugs.all_changes(before.rugs, (_, old_rug, new_rug) => {
    was = old_rug else return true
    was.is_managed_by(tx.user_id, tx.role)
      or (new_rug is some(now) and changes_only_place(was, now))
  })
    and after.designs.all_changes(before.designs, (id, _, _) => {
      was = before.rugs.get(id) else return true
      was.is_managed_by(tx.user_id, tx.role)
    })

  kept_by_designer = tx.keeps_rule("only its designer or an admin sets up a rug", by_designer)
  proved require kept_by_designer
}
