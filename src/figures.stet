// What each weaver gained and lost on each day. The weavers' four presses each call one of these.
import time { Date }
import ../share/runs { Side, part }
import ./credit { Credits, credits_at }
import ./rug { Rug }
import ./state { State }

// Tied is knots marked, less those taken back. Unpicked is knots lost to reports, less those that
// withdrawals gave back.
pub data Figures { tied: Int = 0, unpicked: Int = 0 }

pub fn Figures.plus(self, other: Figures) -> Figures {
  Figures { tied: @tied + other.tied, unpicked: @unpicked + other.unpicked }
}

pub fn count_mark(edit db: State, today: Date, id: Str, rug: Rug, side: Side, weaver_id: Str) {
  add(edit db, today, id, weaver_id, Figures {
    tied: part(side, rug.place.split, rug.width).size(),
  })
}

pub fn count_take_back(edit db: State, today: Date, id: Str, rug: Rug) {
  lost = credits_at(db, id, rug.width, rug.place, first_row: rug.place.woven)
  add_each(edit db, today, id, lost, knots => Figures { tied: -knots })
}

pub fn count_unpicking(edit db: State, today: Date, id: Str, before: Rug, after: Rug) {
  lost = credits_at(db, id, before.width, before.place, first_row: after.place.woven)
  add_each(edit db, today, id, lost, knots => Figures { unpicked: knots })
}

pub fn count_withdrawal(edit db: State, today: Date, id: Str, before: Rug, after: Rug) {
  restored = credits_at(db, id, after.width, after.place, first_row: before.place.woven)
  add_each(edit db, today, id, restored, knots => Figures { unpicked: -knots })
}

// Knots from before the tally cost nobody.
fn add_each(
  edit db: State,
  today: Date,
  id: Str,
  credits: Credits,
  change: pure fn(Int) -> Figures,
) {
  for weaver_id, knots in credits {
    if weaver_id is some(her_id) { add(edit db, today, id, her_id, change(knots)) }
  }
}

fn add(edit db: State, today: Date, id: Str, weaver_id: Str, change: Figures) {
  // The clock or the zone may have been set back to a day that has ended.
  if today > db.open_day { db.open_day = today }
  key = (db.open_day, Text(weaver_id), Text(id))
  db.figures.put(key, (db.figures.get(key) else Figures {}).plus(change))
}
