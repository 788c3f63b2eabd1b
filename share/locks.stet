// Explains why a design can't replace the one that's being woven. The editor asks as the designer
// types, and the server asks again when she saves.
import ./design { Design }
import ./yarns { Letter }

// The first `count` rows are locked. Of those, `woven` are finished, and any other is on the loom.
pub data Lock { count: Size, woven: Size }

pub fn Lock.objection(self, before: Design, after: Design) -> Text? {
  match try first_difference(before, after, @count) {
    :row(index) if index < @woven => "Row {index + 1} is already woven, so it can't be changed."
    :row(index) => "Row {index + 1} is on the loom. It can only be changed while the loom is paused and neither part is finished."
    :yarn(letter) => "The weavers have already used {before.yarn(letter).name}, so it can't be changed. Use another letter for a new color."
  }
}

pub type Difference = row(Size) | yarn(Letter)

// The first thing that differs in the first `count` rows.
pub fn first_difference(before: Design, after: Design, count: Size) -> Difference? {
  claim (result is none) == every index in 0..min(count, before.rows.size) {
    after.rows.get(index) == before.rows[index]
      and before.rows[index].bytes.all(letter => after.yarn(letter) == before.yarn(letter))
  }

  for index, row in before.rows[..min(count, before.rows.size)] {
    if after.rows.get(index) != row { return :row(index) }
    for letter in row.bytes {
      if after.yarn(letter) != before.yarn(letter) { return :yarn(letter) }
    }
  }

  none
}
