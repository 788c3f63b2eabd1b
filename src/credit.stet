// Whom each tied knot of a rug is credited to. That's worked out from the weavers' place and from
// who last marked each part, so taking knots out, or putting them back, needn't edit a credit.
import ../share/runs { Side, part }
import ./rug { Place, Rug }
import ./state { State }

// Who last marked each part of a row, and where it was divided. A part that was marked before the
// tally was kept has no weaver.
pub data Markers { split: Size, left_id: Text?, right_id: Text? }

pub fn Markers.weaver_id(self, side: Side) -> Text? {
  if side is :left { @left_id } else { @right_id }
}

// Knots by the weaver's id, which is none for "Before the tally".
pub type Credits = Map<Text?, Int>

// The credits for what's tied at this place, leaving out the rows below `first_row`.
pub fn credits_at(db: State, id: Str, width: Size, place: Place, first_row: Size = 0) -> Credits {
  require 0 < place.split < width
  claim every who: Text? {
    (result.get(who) else 0) == credit_of(who, db, id, width, place, first_row)
  }

  claim result.values().sum()
    == max(0, place.woven - first_row) * width + marked_knots(width, place)

  untallied = Markers { split: place.split, left_id: none, right_id: none }
  var credits = Map<Text?, Int>()
  for row in first_row..place.woven {
    invariant credits.values().sum() == (row - first_row) * width
    invariant every who: Text? {
      (credits.get(who) else 0) == credit_in_rows(who, db, id, width, first_row, row)
    }

    markers = db.markers.get((id, row)) else untallied
    credits.get_or_insert(markers.left_id, 0) += markers.split
    credits.get_or_insert(markers.right_id, 0) += Int(width) - markers.split
  }

  if place.finished is some(side) {
    markers = db.markers.get((id, place.woven)) else untallied
    credits.get_or_insert(markers.weaver_id(side), 0) += part(side, place.split, width).size()
  }

  credits
}

pub spec fn credit_of(
  who: Text?,
  db: State,
  id: Str,
  width: Int,
  place: Place,
  first_row: Int,
) -> Int {
  in_rows = credit_in_rows(who, db, id, width, first_row, place.woven)
  side = place.finished else return in_rows
  is_hers = db.markers.row((id, place.woven))?.weaver_id(side) == who
  in_rows + (if is_hers { marked_knots(width, place) } else { 0 })
}

spec fn credit_in_rows(who: Text?, db: State, id: Str, width: Int, from: Int, to: Int) -> Int {
  range_list(from, to).sum(row => credit_in(who, db.markers.row((id, row)), width))
}

spec fn credit_in(who: Text?, row: Markers?, width: Int) -> Int {
  markers = row else return if who is none { width } else { 0 }
  (if markers.left_id == who { markers.split } else { 0 })
    + (if markers.right_id == who { width - markers.split } else { 0 })
}

pub spec fn marked_knots(width: Int, place: Place) -> Int {
  match place.finished {
    none => 0
    some(:left) => place.split
    some(:right) => width - place.split
  }
}

// Going back to the start of a row takes just the credits from that row on.
pub proof fn going_back(db: State, id: Str, width: Int, place: Place, back: Place) {
  require back.woven <= place.woven and back.finished is none
  claim every who: Text? {
    credit_of(who, db, id, width, place, 0)
      == credit_of(who, db, id, width, back, 0) + credit_of(who, db, id, width, place, back.woven)
  }

  range_list_join(0, back.woven, place.woven)
}

// Credits an unmarked part of the row on the loom to the weaver who is marking it.
pub fn mark(edit db: State, id: Str, rug: Rug, side: Side, weaver_id: Str) {
  Place { woven, split, finished, .. } = rug.place
  partner_id = if finished is none {
    none
  } else {
    db.markers.get((id, woven))?.weaver_id(side.other())
  }

  db.markers.put((id, woven), match side {
    :left => Markers { split, left_id: weaver_id, right_id: partner_id }
    :right => Markers { split, left_id: partner_id, right_id: weaver_id }
  })
}
