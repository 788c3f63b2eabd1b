// Each rug's history, for its weavers and the designers.
import server/backend { Tx, User }
import ./access
import ./account { name_of }
import ./event { Event, Happening }
import ./state { State }

pub fn record(edit db: State, edit tx: Tx, rug_id: Str, what: Happening) {
  db.events.insert((rug_id, tx.new_id()), Event { at: tx.now, by_id: tx.user_id, what })
}

pub data Entry { at: Moment, text: Text, reason: Text }

const most_entries = 12

// Newest first. Rows that were woven one after another share an entry, so that they don't crowd out
// the unpicking.
export query latest(user: User, db: State, id: Text) -> List<Entry> {
  var entries = List<Entry>()
  var streak_end: Int? = none
  for event in access.events(db, user, id) {
    if event.what is :woven(first)
        and streak_end is some(last)
        and edit entries.last() is some(entry) {
      entry.text = "Rows {first} to {last} were woven"
      continue
    }

    if entries.size == most_entries { break }
    streak_end = if event.what is :woven(row) { row } else { none }
    reason = if event.what is :unpicked(_, _, why) { Text(why) } else { "" }
    entries.push(Entry { at: event.at, text: describe(db, event), reason })
  }

  entries
}

fn describe(db: State, event: Event) -> Text {
  who = name_of(db, event.by_id)
  match event.what {
    :assigned(left, right) => "{who} assigned {name_of(db, left)} and {name_of(db, right)}"
    :woven(row) => "Row {row} was woven"
    :unpicked(0, row, _) => "{who} reported row {row} unpicked before it was finished"
    :unpicked(rows, row, _) =>
      "{who} reported {rows.with_noun("row", "rows")} unpicked, back to row {row}"
    :withdrawn(some(row)) => "{who} withdrew her report, and returned to row {row}"
    :withdrawn(none) => "{who} withdrew her report, and the rug was finished again"
    :redrawn => "{who} changed the pattern"
    :paused => "{who} paused the loom"
    :resumed => "{who} resumed the weaving"
  }
}
