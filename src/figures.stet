// What each weaver gained and lost on each day. The weavers' four presses each call one of these.
import time { Date }
import ../share/runs { Side, part }
import ./credit { Credits, credit_of, credits_at }
import ./rug { Rug }
import ./state { State }

// Tied is knots marked, less those taken back. Unpicked is knots lost to reports, less those that
// withdrawals gave back.
pub data Figures { tied: Int = 0, unpicked: Int = 0 }

fn Figures.plus(self, other: Figures) -> Figures {
  Figures { tied: @tied + other.tied, unpicked: @unpicked + other.unpicked }
}

// One row of the table, with its key.
pub data DayFigures { day: Date, weaver_id: Text, rug_id: Text, figures: Figures }

pub fn count_mark(edit db: State, today: Date, id: Str, rug: Rug, side: Side, weaver_id: Str) {
  add(edit db, today, id, weaver_id, Figures {
    tied: part(side, rug.place.split, rug.width).size(),
  })
}

pub fn count_take_back(edit db: State, today: Date, id: Str, rug: Rug) {
  lost = credits_at(db, id, rug.width, rug.place, first_row: rug.place.woven)
  add_each(edit db, today, id, lost, knots => Figures { tied: -knots })
}

pub fn count_unpicking(edit db: State, today: Date, id: Str, before: Rug, after: Rug) {
  lost = credits_at(db, id, before.width, before.place, first_row: after.place.woven)
  add_each(edit db, today, id, lost, knots => Figures { unpicked: knots })
}

pub fn count_withdrawal(edit db: State, today: Date, id: Str, before: Rug, after: Rug) {
  restored = credits_at(db, id, after.width, after.place, first_row: before.place.woven)
  add_each(edit db, today, id, restored, knots => Figures { unpicked: -knots })
}

// Knots from before the tally cost nobody.
fn add_each(
  edit db: State,
  today: Date,
  id: Str,
  credits: Credits,
  change: pure fn(Int) -> Figures,
) {
  spec start = old db
  spec day = if today > start.open_day { today } else { start.open_day }
  claim identical(db, State { ..start, figures: db.figures, open_day: db.open_day })
  claim db.open_day == start.open_day or db.open_day == day
  claim every key: (Date, Text, Text) {
    if key.0 == day and key.2 == id and credits.get(key.1) is some(knots) {
      db.open_day == day and db.figures.row(key) == figures_at(start, key).plus(change(knots))
    } else {
      identical(db.figures.row(key), start.figures.row(key))
    }
  }

  for weaver_id, knots in credits {
    invariant identical(db, State { ..start, figures: db.figures, open_day: db.open_day })
    invariant db.open_day == start.open_day or db.open_day == day
    invariant every key: (Date, Text, Text) {
      if key.0 == day
          and key.2 == id
          and credits.get(key.1) is some(hers)
          and not _rest.has(key.1) {
        db.open_day == day and db.figures.row(key) == figures_at(start, key).plus(change(hers))
      } else {
        identical(db.figures.row(key), start.figures.row(key))
      }
    }

    if weaver_id is some(her_id) { add(edit db, today, id, her_id, change(knots)) }
  }
}

fn add(edit db: State, today: Date, id: Str, weaver_id: Str, change: Figures) {
  // The clock or the zone may have been set back to a day that has ended.
  if today > db.open_day { db.open_day = today }
  key = (db.open_day, Text(weaver_id), Text(id))
  db.figures.put(key, (db.figures.get(key) else Figures {}).plus(change))
}

pub type Column = tied | unpicked

// Between these two States, each weaver's figures have changed by just what she has gained or lost
// of this rug's credits, in this column, and on no day but today.
pub spec fn follow_credits(
  before: State,
  after: State,
  today: Date,
  id: Str,
  column: Column,
) -> Bool {
  (some(was), some(now)) = (before.rugs.row(id), after.rugs.row(id)) else return false
  open_day = counted_day(before, today)
  every key: (Date, Text, Text) {
    gain = if key.0 == open_day and key.2 == id {
      credit_of(key.1, after, id, now.width, now.place, 0)
        - credit_of(key.1, before, id, was.width, was.place, 0)
    } else {
      0
    }

    (earlier, later) = (figures_at(before, key), figures_at(after, key))
    later.tied == earlier.tied + (if column is :tied { gain } else { 0 })
      and later.unpicked == earlier.unpicked - (if column is :unpicked { gain } else { 0 })
  }
}

// The day whose figures a press changes.
pub spec fn counted_day(db: State, today: Date) -> Date {
  if today > db.open_day { today } else { db.open_day }
}

spec fn figures_at(db: State, key: (Date, Text, Text)) -> Figures {
  db.figures.row(key) else Figures {}
}
