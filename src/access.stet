// Who may see and do what. Queries and mutations get their rows from these functions, and don't
// test the user themselves.
import calls
import time { Date }
import server/backend { User }
import server/private_rows
import ../share/design { Design }
import ../share/period { Period }
import ../share/picture { Picture }
import ../share/runs { Side }
import ./event { Event }
import ./figures { DayFigures, counted_day }
import ./roles { Role }
import ./rug { Rug }
import ./state { State }

// A weaver gets the same answer for someone else's rug as for one that doesn't exist.
const no_such_rug = "That rug isn't one of yours, or it has been deleted."

pub fn is_designer(user: User) -> Bool { user.role >= Role.designer.rank() }

pub fn check_designer(user: User) {
  if not is_designer(user) { fail calls.forbidden("Only a designer can do that.") }
}

fn saved_design(db: State, id: Str) -> Design {
  db.designs.get(id)?.read(private_rows.read_as(id)) else fail calls.not_found(no_such_rug)
}

// ## Designers

// Every rug with its id, newest first. A weaver gets none.
pub fn workshop_rugs(db: State, user: User) -> List<(Text, Rug)> {
  if is_designer(user) { db.rugs.all().reversed().to_list() } else { [] }
}

pub fn rug_to_view(db: State, user: User, id: Str) -> Rug {
  check_designer(user)
  db.rugs.get(id) else fail calls.not_found(no_such_rug)
}

pub fn may_change(user: User, rug: Rug) -> Bool { rug.is_managed_by(user.id, user.role) }

pub fn rug_to_change(db: State, user: User, id: Str) -> Rug {
  rug = rug_to_view(db, user, id)
  if not may_change(user, rug) {
    fail calls.forbidden("Only this rug's designer or an admin can change it.")
  }

  rug
}

pub fn whole_design(db: State, user: User, id: Str) -> Design {
  claim succeeds == (user.role >= Role.designer.rank() and db.design(id) is not none)
  claim if succeeds { db.design(id) is some(saved) and identical(saved, result) }

  check_designer(user)
  saved_design(db, id)
}

// ## Weavers

// Newest first.
pub fn assigned_rug_ids(db: State, user: User) -> List<Text> {
  db.rugs.all().reversed().keys().filter(id => db.rugs.get(id)?.side_of(user.id) is not none)
}

// A rug that this person weaves, and her side of it.
pub fn seat(db: State, user: User, id: Str) -> (Rug, Side) {
  rug = db.rugs.get(id) else fail calls.not_found(no_such_rug)
  side = rug.side_of(user.id) else fail calls.not_found(no_such_rug)
  (rug, side)
}

// Whoever may change the pattern gets no seat, but keeps one that she already has.
pub fn may_sit(member_id: Str, rank: Int, rug: Rug, side: Side) -> Bool {
  not rug.is_managed_by(member_id, rank) or rug.side_of(member_id) == side
}

// She could otherwise unlock woven rows, and then change them.
pub fn may_unpick(user: User, rug: Rug) -> Bool { not may_change(user, rug) }

// A mark with no name may be that of a weaver whom she replaced.
pub fn may_take_back(user: User, rug: Rug) -> Bool {
  not may_change(user, rug) or rug.place.finished_by == user.id
}

// This unlocks nothing, so she may even if she has since been made an admin.
pub fn may_withdraw(user: User, rug: Rug) -> Bool { rug.report?.by_id == user.id }

// A weaver sees the rows that are woven and the one on the loom, and never the next.
pub fn rows_so_far(db: State, user: User, id: Str) -> Picture {
  claim if succeeds {
    db.rugs.row(id) is some(hers)
      and hers.side_of(user.id) is not none
      and db.design(id) is some(whole)
      and result.rows == whole.rows[..min(hers.place.woven + 1, whole.rows.size)]
      and result.yarns == whole.yarns
  }

  (rug, _) = seat(db, user, id)
  design = saved_design(db, id)
  Picture { rows: design.rows[..min(rug.place.woven + 1, design.rows.size)], yarns: design.yarns }
}

// ## Both

// A rug's history, newest first.
pub fn events(db: State, user: User, id: Str) -> List<Event> {
  claim succeeds
    == (user.role >= Role.designer.rank() or db.rugs.row(id)?.side_of(user.id) is not none)
  claim if succeeds {
    every event in result {
      any key: (Text, Text) { key.0 == id and db.events.row(key) == event }
    }
  }

  if not is_designer(user) { _ = seat(db, user, id) }
  db.events.all().under(id).reversed().values()
}

// The figures for each day of this period. A weaver gets only her own.
pub fn daily_figures(db: State, user: User, period: Period) -> List<DayFigures> {
  claim every it in result {
    db.figures.row((it.day, it.weaver_id, it.rug_id)) == it.figures
  }

  claim if user.role <= Role.weaver.rank() {
    every it in result { it.weaver_id == user.id }
  }

  rows = db.figures.all().from(period.first).through(period.last).to_list()
  days = rows.map((((day, weaver_id, rug_id), figures)) => DayFigures {
    day,
    weaver_id,
    rug_id,
    figures,
  })

  days.filter(it => is_designer(user) or it.weaver_id == user.id)
}

// The day that knots are being counted for, if it's still to come. A weaver isn't told, since it
// shows when someone else pressed.
pub fn later_day(db: State, user: User, today: Date) -> Date? {
  claim if user.role <= Role.weaver.rank() { result is none }
  claim if result is some(day) { day > today }
  claim if user.role >= Role.designer.rank() { (result else today) == counted_day(db, today) }

  if is_designer(user) and db.open_day > today { db.open_day } else { none }
}

// A weaver isn't told the name of a rug where she no longer has a seat.
pub fn tallied_title(db: State, user: User, id: Str) -> Text? {
  claim if user.role <= Role.weaver.rank() and db.rugs.row(id)?.side_of(user.id) is none {
    result is none
  }

  rug = db.rugs.get(id) else return if is_designer(user) { db.deleted_titles.get(id) } else { none }
  if is_designer(user) or rug.side_of(user.id) is not none { rug.title } else { none }
}
