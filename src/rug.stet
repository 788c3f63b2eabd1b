// A rug, and the weavers' place in it. Its design is saved apart, since that's large and seldom
// changes.
import server/store
import ../share/design { Length, Width }
import ../share/progress { Progress }
import ../share/runs { Side }
import ./roles { Role }

pub type Title = Text
  where not it.is_blank() and it.char_count() <= 80, "Name the rug in up to 80 characters."

pub type LoomName = Text where it.char_count() <= 40, "Name the loom in up to 40 characters."

pub data Loom { name: LoomName, left_id: Text, right_id: Text } where left_id != right_id

// What began the turn that the weavers are in, which decides the warning on their screens.
pub type Arrival = in_order | unpicked | changed

pub data Place {
  woven: Size = 0,  // How many rows are finished, which is also the index of the current one.
  split: Size,  // How many of the current row's knots are the left weaver's.
  finished: Side? = none,  // When the second part is finished, the next row begins.
  finished_by: Text? = none,  // Who made that mark. The first release didn't save this.

  // This goes up whenever a row is begun, even the same row again. A press names its turn, so it
  // can't count for a later one.
  turn: Int = 0,
  arrival: Arrival = :in_order,

  // A report brought them back to this row, and the designer's change then replaced that `arrival`.
  // One flag can't stand for both, since earlier releases saved a report only as an arrival.
  is_changed_after_report: Bool = false,

  // How often the left and the right mark have been taken back in this turn. A press names its own
  // side's count too, so taking back voids her earlier presses and not her partner's.
  take_backs: (Int, Int) = (0, 0),

  // Whether the left and the right side have changed hands in this turn, since they were last
  // marked.
  taken_over: (Bool, Bool) = (false, false),

  // If a withdrawal brought them back here, this is the turn in which the row was begun.
  restored_from: Int? = none,
}

// Whether a report of unpicking brought them back to this row, in either way that it's saved.
pub fn Place.is_reported(self) -> Bool { @arrival is :unpicked or @is_changed_after_report }

pub fn Place.is_taken_over(self, side: Side) -> Bool {
  if side is :left { @taken_over.0 } else { @taken_over.1 }
}

pub fn Place.take_backs_on(self, side: Side) -> Int {
  if side is :left { @take_backs.0 } else { @take_backs.1 }
}

// The place once this side's part has been marked, while the other isn't.
pub fn Place.marked(self, side: Side, finished_by: Text?) -> Place {
  claim result == Place { ..self, finished: side, finished_by, taken_over: result.taken_over }
  claim not result.is_taken_over(side)
  claim result.is_taken_over(side.other()) == @is_taken_over(side.other())

  (left, right) = @taken_over
  taken_over = if side is :left { (false, right) } else { (left, false) }
  Place { ..self, finished: side, finished_by, taken_over }
}

// The place once this side's mark has been taken back.
pub fn Place.unmarked(self, side: Side) -> Place {
  claim result == Place { ..self, finished: none, finished_by: none, take_backs: result.take_backs }
  claim result.take_backs_on(side) == @take_backs_on(side) + 1
  claim result.take_backs_on(side.other()) == @take_backs_on(side.other())

  (left, right) = @take_backs
  take_backs = if side is :left { (left + 1, right) } else { (left, right + 1) }
  Place { ..self, finished: none, finished_by: none, take_backs }
}

// A report of unpicking: who made it, and where the weavers were just before.
pub data Report { by_id: Text, place: Place }

pub data Rug {
  title: Title,
  designer_id: Text,
  width: Width,
  length: Length,
  loom: Loom? = none,
  is_paused: Bool = false,
  place: Place,
  next_split: Size,        // Where rows will be divided from the next turn on.
  report: Report? = none,  // The latest one, for as long as it can be withdrawn.
}
  where fits(place, width, length, loom)
    and 0 < next_split < width
    and (report is none
      or (report is some(latest)
        and fits(latest.place, width, length, loom)
        and place.woven <= latest.place.woven
        and place.split == next_split
        and place.finished is none))

fn fits(place: Place, width: Int, length: Int, loom: Loom?) -> Bool {
  0 < place.split < width
    and (place.woven < length or (place.woven == length and place.finished is none))
    and (place.finished_by is none or awaits_someone_else(place, loom))
}

// Whoever marked one part of the row isn't seated at the other, so it takes two people to finish
// it.
fn awaits_someone_else(place: Place, loom: Loom?) -> Bool {
  (some(side), some(seats)) = (place.finished, loom) else return false
  place.finished_by != seats.weaver_id(side.other())
}

pub type Stage = weaving | paused | draft | finished

pub fn Rug.new(title: Title, designer_id: Str, width: Width, length: Length) -> Rug {
  split = middle(width)
  Rug { title, designer_id, width, length, place: Place { split }, next_split: split }
}

// The left weaver gets the odd knot.
pub fn middle(width: Width) -> Size { (width + 1) / 2 }

pub fn Rug.size(self) -> (Int, Int) { (@width, @length) }

pub fn Rug.is_managed_by(self, user_id: Str, rank: Int) -> Bool {
  // The rules and the mutations both ask this, so only these claims would notice a mistake in it.
  claim if rank <= Role.weaver.rank() { not result }
  claim if rank <= Role.designer.rank() and user_id != @designer_id { not result }
  claim if rank == Role.designer.rank() and user_id == @designer_id { result }
  claim if rank == Role.admin.rank() { result }

  rank >= Role.admin.rank() or (rank >= Role.designer.rank() and user_id == @designer_id)
}

pub fn Rug.stage(self) -> Stage {
  claim (result is :finished) == (@place.woven == @length)
  claim (result is :weaving) == (@loom is not none and not @is_paused and @place.woven < @length)

  if @place.woven == @length { return :finished }
  if @loom is none { return :draft }
  if @is_paused { :paused } else { :weaving }
}

pub fn Rug.progress(self) -> Progress {
  Progress { woven: @place.woven, split: @place.split, finished: @place.finished }
}

// Whether the current row is locked. A paused row with no mark isn't, though it may have knots in
// it.
pub fn Rug.has_row_in_hand(self) -> Bool {
  claim result
    == (@place.finished is not none
      or (@loom is not none and not @is_paused and @place.woven < @length))

  @stage() is :weaving or @place.finished is not none
}

// How many rows, counting from the first, the designer can't change.
pub fn Rug.locked_rows(self) -> Size {
  claim @place.woven <= result <= min(@place.woven + 1, @length)
  claim (result > @place.woven)
    == (@place.finished is not none
      or (@loom is not none and not @is_paused and @place.woven < @length))

  @place.woven + (if @has_row_in_hand() { 1 } else { 0 })
}

pub fn Loom.weaver_id(self, side: Side) -> Text {
  if side is :left { @left_id } else { @right_id }
}

// Where this person sits, if she's one of the rug's weavers.
pub fn Rug.side_of(self, user_id: Str) -> Side? {
  claim (result == some(:left)) == (@loom is some(seats) and seats.left_id == user_id)
  claim (result == some(:right)) == (@loom is some(seats) and seats.right_id == user_id)

  loom = try @loom
  if user_id == loom.left_id { :left } else if user_id == loom.right_id { :right } else { none }
}

// ## Beginning a row

// The place at the start of a new turn, with `woven` rows done. Its defaults clear the mark and all
// else that belonged to the last turn.
pub fn Rug.fresh_place(self, woven: Size, arrival: Arrival) -> Place {
  Place { woven, split: @next_split, turn: @place.turn + 1, arrival }
}

// The place once the designer has changed or added the current row, which is now divided at
// `split`. A rug that's finished, or has no weavers yet, has no row on the loom to warn them about.
pub fn Rug.changed_place(self, split: Size) -> Place {
  is_flagged = @stage() is :paused or @place.arrival is :changed
  fresh = @fresh_place(@place.woven, if is_flagged { :changed } else { :in_order })
  Place { ..fresh, split, is_changed_after_report: @place.is_reported() }
}

// An earlier place, just as it was, but in a new turn.
pub fn Rug.restored_place(self, earlier: Place) -> Place {
  Place { ..earlier, turn: @place.turn + 1, restored_from: earlier.restored_from else earlier.turn }
}

// ## Rugs that earlier releases saved

pub Rug is store.Row {
  version = 2

  // One release flagged a finished rug as changed when it was divided anew. A rug that has really
  // lost its row is still paused, since a finished one can't be resumed.
  fn upgrade(take old: RugV1) -> Rug {
    RugV1 { title, designer_id, width, length, loom, is_paused, place, next_split } = take old
    is_false_flag = place.arrival is :changed and place.woven == length and not is_paused
    mended = if is_false_flag { Place { ..place, arrival: :in_order } } else { place }
    Rug {
      title,
      designer_id,
      width,
      length,
      loom,
      is_paused,
      place: mended,
      next_split,
      report: none,
    }
  }
}

data RugV1 {
  title: Title,
  designer_id: Text,
  width: Width,
  length: Length,
  loom: Loom? = none,
  is_paused: Bool = false,
  place: Place,
  next_split: Size,
} where fits(place, width, length, loom) and 0 < next_split < width

pub RugV1 is store.Row
