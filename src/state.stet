// What the server saves, and the rules that it follows. Rows are held in memory, and each change is
// synced to a log on disk before the reply is sent.
import time { Date }
import server/members
import server/private_rows { Private }
import server/saved_state
import server/store
import ../share/design { Design }
import ./credit { Markers }
import ./event { Event }
import ./figures { Figures }
import ./roles { Role }
import ./rug { Rug, Title }
import ./rules {
  changes_only_place, credits_marker, describes, flags_only_real_changes, flags_reported_row,
  flags_takeover, has_same_knots, is_weavers_work, keeps_others_work, leaves_weaving_alone,
  marked_side, moves_together, needs_entry, remembers_marker, remembers_report,
  tells_of_changed_row, waits_for_both,
}

// A form shows the message that follows each `where`.
pub type UserName = Text
  where not it.is_blank() and it.char_count() <= 100, "Enter a name of up to 100 characters."

pub type State {
  // By user id. Show these to others, and not email addresses.
  pub names: store.Table<Text, UserName> = store.Table(),
  pub rugs: store.Table<Text, Rug> = store.Table(),  // by id

  // By the rug's id, which is each row's owner too. These are the workshop's trade secrets.
  pub designs: store.Table<Text, Private<Design>> = store.Table(),

  // By the rug's id, and then in the order that they happened.
  pub events: store.Table<(Text, Text), Event> = store.Table(),

  // By the rug's id and the row's index. They outlast unpicking, since a report may be withdrawn.
  pub markers: store.Table<(Text, Int), Markers> = store.Table(),

  // By the day, the weaver's id and the rug's. They outlast the rug, as its last name does.
  pub figures: store.Table<(Date, Text, Text), Figures> = store.Table(),
  pub deleted_titles: store.Table<Text, Title> = store.Table(),

  // The latest day that has figures. Every day before it has ended.
  pub open_day: Date = Date { year: 1970, month: 1, day: 1 },
}

pub State is store.Tables

pub const database = saved_state.Database<State>.new()

// Users sign in with an email address that they've shown is theirs. Their session is in a cookie.
pub const store_options: saved_state.Options = saved_state.Options {
  members: members.Options {
    token_transport: :cookie,
    names: :confirmed_emails,
    // So that an admin who leaves can be removed by another.
    top_role: Role.admin.rank(),
  },
}

pub State is saved_state.Stored {
  keeps_members = true
  keeps_jobs = true
  staff_role = Role.designer.rank()  // The lowest rank for an export that takes `Staff`.

  // This runs after every change, whichever mutation, job or sign-up made it. If a rule is broken,
  // nothing is saved. state.tests breaks each one on purpose.
  fn rules(before: State, after: State, edit tx: saved_state.Tx) {
    State { names, rugs, designs, events, markers, figures, deleted_titles, open_day } = after

    only_own_name = names.all_changes(before.names, (member_id, _, _) => member_id == tx.user_id)
    kept_names = tx.keeps_rule(
      "only staff can set someone else's name",
      only_own_name or tx.role >= Role.designer.rank(),
    )
    proved require kept_names

    starts_bare = rugs.all_changes(before.rugs, (_, old_rug, new_rug) => {
      added = new_rug else return true
      if old_rug is some(was) { return added.designer_id == was.designer_id }
      tx.role >= Role.designer.rank()
        and added.designer_id == tx.user_id
        and added.locked_rows() == 0
        and added.report is none
    })

    kept_starts_bare =
      tx.keeps_rule("a rug starts unwoven, and stays with the designer who added it", starts_bare)
    proved require kept_starts_bare

    by_designer = rugs.all_changes(before.rugs, (_, old_rug, new_rug) => {
      was = old_rug else return true
      was.is_managed_by(tx.user_id, tx.role)
        or (new_rug is some(now) and changes_only_place(was, now))
    })
      and designs.all_changes(before.designs, (id, _, _) => {
        was = before.rugs.get(id) else return true
        was.is_managed_by(tx.user_id, tx.role)
      })

    kept_by_designer = tx.keeps_rule("only its designer or an admin sets up a rug", by_designer)
    proved require kept_by_designer

    after_both = all_edits(before, after, (was, now) => waits_for_both(was, now, tx.user_id))
    kept_after_both =
      tx.keeps_rule("the next row comes only when both have finished this one", after_both)
    proved require kept_after_both

    together = all_edits(before, after, moves_together)
    kept_together = tx.keeps_rule("both weavers start each row afresh, and together", together)
    proved require kept_together

    own_work = all_edits(before, after, (was, now) => {
      leaves_weaving_alone(was, now) or is_weavers_work(was, now, tx.user_id)
    })
      and designs.all_changes(before.designs, (id, _, _) => {
        (some(was), some(now)) = (before.rugs.get(id), rugs.get(id)) else return true
        leaves_weaving_alone(was, now)
      })

    kept_own_work =
      tx.keeps_rule("only its weavers move a rug, and each marks her own part", own_work)
    proved require kept_own_work

    same_marker = all_edits(before, after, remembers_marker)
    kept_same_marker =
      tx.keeps_rule("whoever marked one part can't be given the other", same_marker)
    proved require kept_same_marker

    stays_locked = all_edits(before, after, (was, now) => {
      not was.is_managed_by(tx.user_id, tx.role) or keeps_others_work(was, now, tx.user_id)
    })

    kept_stays_locked =
      tx.keeps_rule("whoever may change a rug can't unlock what's woven", stays_locked)
    proved require kept_stays_locked

    stays_woven = designs.all_changes(before.designs, (id, old_design, new_design) => {
      locked = before.rugs.get(id)?.locked_rows() else 0
      reader = private_rows.read_as(id)
      was = old_design?.read(reader) else return true
      now = new_design?.read(reader) else return locked == 0
      has_same_knots(was, now, locked)
    })

    kept_stays_woven = tx.keeps_rule("woven rows are never changed or removed", stays_woven)
    proved require kept_stays_woven

    are_told = designs.all_changes(before.designs, (id, old_design, new_design) => {
      (some(old_rug), some(new_rug)) = (before.rugs.get(id), rugs.get(id)) else return true
      reader = private_rows.read_as(id)
      was = old_design?.read(reader) else return true
      now = new_design?.read(reader) else return true
      tells_of_changed_row(old_rug, new_rug, was, now)
    }) and all_edits(before, after, flags_only_real_changes)

    kept_are_told = tx.keeps_rule("if the row on the loom changes, its weavers are told", are_told)
    proved require kept_are_told

    is_warned = all_edits(before, after, (was, now) => {
      flags_takeover(was, now, :left) and flags_takeover(was, now, :right)
    })

    kept_is_warned = tx.keeps_rule("just the weaver who takes over a part is warned", is_warned)
    proved require kept_is_warned

    stays_reported = all_edits(before, after, flags_reported_row)
    kept_stays_reported =
      tx.keeps_rule("a report is warned of until its row is finished", stays_reported)
    proved require kept_stays_reported

    history_stays = events.all_changes(
      before.events,
      (key, old_event, _) => old_event is none or not rugs.has(key.0),
    )
    kept_history_stays = tx.keeps_rule("a rug's history is never rewritten", history_stays)
    proved require kept_history_stays

    is_signed = events.all_changes(before.events, (_, _, new_event) => {
      entry = new_event else return true
      entry.by_id == tx.user_id and entry.at == tx.now
    })

    kept_is_signed = tx.keeps_rule("an entry says who made the change, and when", is_signed)
    proved require kept_is_signed

    is_true = events.all_changes(before.events, ((id, _), _, new_event) => {
      entry = new_event else return true
      (some(was), some(now)) = (before.rugs.get(id), rugs.get(id)) else return false
      describes(entry.what, was, now)
        and (entry.what is :redrawn) == (designs.get(id) != before.designs.get(id))
    })

    kept_is_true = tx.keeps_rule("an entry says what really happened", is_true)
    proved require kept_is_true

    is_recorded = rugs.all_changes(before.rugs, (id, old_rug, new_rug) => {
      (some(was), some(now)) = (old_rug, new_rug) else return true
      not needs_entry(was, now) or has_new_entry(before, after, id)
    })
      and designs.all_changes(before.designs, (id, old_design, new_design) => {
        old_design is none or new_design is none or has_new_entry(before, after, id)
      })

    kept_is_recorded = tx.keeps_rule("a rug's history leaves nothing out", is_recorded)
    proved require kept_is_recorded

    is_current = all_edits(before, after, (was, now) => remembers_report(was, now, tx.user_id))
      and designs.all_changes(before.designs, (id, _, _) => rugs.get(id)?.report is none)

    kept_is_current =
      tx.keeps_rule("a saved report is true, and nothing has changed since it", is_current)
    proved require kept_is_current

    is_credited = rugs.all_changes(before.rugs, (id, old_rug, new_rug) => {
      (some(was), some(now)) = (old_rug, new_rug) else return true
      side = marked_side(was, now) else return true
      key = (id, Int(was.place.woven))
      credits_marker(was.place, side, before.markers.get(key), markers.get(key), tx.user_id)
    })
      and markers.all_changes(before.markers, ((id, row), _, new_markers) => {
        (some(was), some(now)) = (before.rugs.get(id), rugs.get(id)) else return new_markers is none
        row == was.place.woven and marked_side(was, now) is not none
      })

    kept_is_credited =
      tx.keeps_rule("a part is credited to whoever marks it, and to nobody else", is_credited)
    proved require kept_is_credited

    past_stays = open_day >= before.open_day
      and figures.all_changes(
        before.figures,
        ((day, _, _), _, now) => day == open_day and now is not none,
      )

    kept_past_stays = tx.keeps_rule("the figures for a day that has ended never change", past_stays)
    proved require kept_past_stays

    by_weaving = figures.all_changes(before.figures, ((_, _, id), _, _) => {
      (some(was), some(now)) = (before.rugs.get(id), rugs.get(id)) else return false
      not leaves_weaving_alone(was, now)
    })

    kept_by_weaving = tx.keeps_rule("only weaving a rug changes its figures", by_weaving)
    proved require kept_by_weaving

    keeps_title = rugs.all_changes(before.rugs, (id, old_rug, new_rug) => {
      new_rug is not none or deleted_titles.get(id) == old_rug?.title
    }) and deleted_titles.all_changes(before.deleted_titles, (id, _, _) => before.rugs.has(id))

    kept_keeps_title = tx.keeps_rule("a deleted rug keeps its last name", keeps_title)
    proved require kept_keeps_title
  }

  // A new release also runs this on the rows that it starts with.
  fn invariants(before: State, after: State, edit checks: saved_state.Checks) {
    State { rugs, designs, .. } = after

    // A rug has a copy of its design's size, so that a press needn't read the design.
    is_paired = rugs.all_changes(before.rugs, (id, old_rug, new_rug) => {
      size = new_rug?.size()
      size == old_rug?.size() or size == designs.get(id)?.read(private_rows.read_as(id))?.size()
    })
      and designs.all_changes(before.designs, (id, _, new_design) => {
        new_design?.read(private_rows.read_as(id))?.size() == rugs.get(id)?.size()
      })

    kept_is_paired = checks.keeps_rule("a rug is the size of its design", is_paired)
    proved require kept_is_paired
    proved require if before.is_valid() and checks.have_passed() { after.is_valid() }
  }
}

// This is true of every State that the server can have, so claims about its replies may assume it.
pub spec fn State.is_valid(self) -> Bool {
  every id: Text { @design(id)?.size() == @rugs.row(id)?.size() }
}

pub proof fn new_state_is_valid() { claim State {}.is_valid() }

// Only claims can call this. Code gets a design from access.stet.
pub spec fn State.design(self, id: Str) -> Design? {
  @designs.row(id)?.read(private_rows.read_as(id))
}

// What each of a designer's mutations claims. The rules can't tell which mutation made a change, so
// they alone would let one of these unpick for a designer who has a seat.
pub spec fn State.has_weaving_of(self, before: State, id: Str) -> Bool {
  @rugs.differs_only_at(before.rugs, id)
    and before.rugs.row(id) is some(was)
    and @rugs.row(id) is some(now)
    and leaves_weaving_alone(was, now)
}

// Tests each rug that was edited, as it was and as it is now.
fn all_edits(before: State, after: State, passes: fn(Rug, Rug) -> Bool) -> Bool {
  after.rugs.all_changes(before.rugs, (_, old_rug, new_rug) => {
    (some(was), some(now)) = (old_rug, new_rug) else return true
    passes(was, now)
  })
}

fn has_new_entry(before: State, after: State, rug_id: Str) -> Bool {
  after.events.count_under(rug_id) == before.events.count_under(rug_id) + 1
}
