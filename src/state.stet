// What the server saves, and the rules that it follows. Rows are held in memory, and each change is
// synced to a log on disk before the reply is sent.
import time { Date }
import server/members
import server/private_rows { Private }
import server/saved_state
import server/store
import ../share/design { Design }
import ./credit { Markers }
import ./event { Event }
import ./figures { Figures }
import ./roles { Role }
import ./rug { Rug, Title }
import ./rules { leaves_weaving_alone }

// A form shows the message that follows each `where`.
pub type UserName = Text
  where not it.is_blank() and it.char_count() <= 100, "Enter a name of up to 100 characters."

pub type State {
  // By user id. Show these to others, and not email addresses.
  pub names: store.Table<Text, UserName> = store.Table(),
  pub rugs: store.Table<Text, Rug> = store.Table(),  // by id

  // By the rug's id, which is each row's owner too. These are the workshop's trade secrets.
  pub designs: store.Table<Text, Private<Design>> = store.Table(),

  // By the rug's id, and then in the order that they happened.
  pub events: store.Table<(Text, Text), Event> = store.Table(),

  // By the rug's id and the row's index. They outlast unpicking, since a report may be withdrawn.
  pub markers: store.Table<(Text, Int), Markers> = store.Table(),

  // By the day, the weaver's id and the rug's. They outlast the rug, as its last name does.
  pub figures: store.Table<(Date, Text, Text), Figures> = store.Table(),
  pub deleted_titles: store.Table<Text, Title> = store.Table(),

  // The latest day that has figures. Every day before it has ended.
  pub open_day: Date = Date { year: 1970, month: 1, day: 1 },
}

pub State is store.Tables

pub const database = saved_state.Database<State>.new()

// Users sign in with an email address that they've shown is theirs. Their session is in a cookie.
pub const store_options: saved_state.Options = saved_state.Options {
  members: members.Options {
    token_transport: :cookie,
    names: :confirmed_emails,
    // So that an admin who leaves can be removed by another.
    top_role: Role.admin.rank(),
  },
}

pub State is saved_state.Stored {
  keeps_members = true
  keeps_jobs = true
  staff_role = Role.designer.rank()  // The lowest rank for an export that takes `Staff`.

  // This runs after every change, whichever mutation, job or sign-up made it. If a rule is broken,
  // nothing is saved. state.tests breaks each one on purpose.
  fn rules(before: State, after: State, edit tx: saved_state.Tx) {
    // A new table won't compile until it's listed here, so that its rules aren't forgotten.
    State {
      names,
      rugs: _,
      designs: _,
      events: _,
      markers: _,
      figures: _,
      deleted_titles: _,
      open_day: _,
    } = after

    // This rule stays here. With a `proved require` of its own, this function hands those of the
    // checks below on to its callers, so that each is proved of every mutation.
    only_own_name = names.all_changes(before.names, (member_id, _, _) => member_id == tx.user_id)
    kept_names = tx.keeps_rule(
      "only staff can set someone else's name",
      only_own_name or tx.role >= Role.designer.rank(),
    )
    proved require kept_names

    rules.check_access(before, after, edit tx)
    rules.check_weaving(before, after, edit tx)
    rules.check_designs(before, after, edit tx)
    rules.check_warnings(before, after, edit tx)
    rules.check_reports(before, after, edit tx)
    rules.check_history(before, after, edit tx)
    rules.check_tally(before, after, edit tx)
  }

  // A new release also runs this on the rows that it starts with.
  fn invariants(before: State, after: State, edit checks: saved_state.Checks) {
    State { rugs, designs, .. } = after

    // A rug has a copy of its design's size, so that a press needn't read the design.
    is_paired = rugs.all_changes(before.rugs, (id, old_rug, new_rug) => {
      size = new_rug?.size()
      size == old_rug?.size() or size == designs.get(id)?.read(private_rows.read_as(id))?.size()
    })
      and designs.all_changes(before.designs, (id, _, new_design) => {
        new_design?.read(private_rows.read_as(id))?.size() == rugs.get(id)?.size()
      })

    kept_is_paired = checks.keeps_rule("a rug is the size of its design", is_paired)
    proved require kept_is_paired
    proved require if before.is_valid() and checks.have_passed() { after.is_valid() }
  }
}

// This is true of every State that the server can have, so claims about its replies may assume it.
pub spec fn State.is_valid(self) -> Bool {
  every id: Text { @design(id)?.size() == @rugs.row(id)?.size() }
}

pub proof fn new_state_is_valid() { claim State {}.is_valid() }

// Only claims can call this. Code gets a design from access.stet.
pub spec fn State.design(self, id: Str) -> Design? {
  @designs.row(id)?.read(private_rows.read_as(id))
}

// What each of a designer's mutations claims. The rules can't tell which mutation made a change, so
// they alone would let one of these unpick for a designer who has a seat.
pub spec fn State.has_weaving_of(self, before: State, id: Str) -> Bool {
  @rugs.differs_only_at(before.rugs, id)
    and before.rugs.row(id) is some(was)
    and @rugs.row(id) is some(now)
    and leaves_weaving_alone(was, now)
}
