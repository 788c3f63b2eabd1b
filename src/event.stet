// Something that happened to a rug, as it's saved in its history.

pub type Reason = Text where it.char_count() <= 200, "Keep the reason to 200 characters."

// Rows are numbered from 1.
pub type Happening =
  | assigned(left_id: Text, right_id: Text)
  | woven(row: Int)
  | unpicked(rows: Int, back_to: Int, reason: Reason)
  | redrawn
  | paused
  | resumed
  | withdrawn(back_to: Int?)  // There's no row if the rug is finished again.

pub data Event { at: Moment, by_id: Text, what: Happening }
