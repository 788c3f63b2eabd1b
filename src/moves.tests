import ./rug { seated_rug }

test "the next row comes only when both have finished, in either order" {
  first = each(Side.left, Side.right)
  waiting = finish(finish(seated_rug(), first, 0), first, 0)
  expect waiting.place.woven == 0
  expect finish(waiting, first.other(), 0).place.woven == 1
}

test "a late press doesn't count for the same row after it's been unpicked" {
  again = unpick(seated_rug(woven: 1, finished: :left), "ana", 0, 0)
  expect again.place.woven == 1 and again.place.finished is none
  expect finish(again, :right, 0) fails e and e.message.contains("both back at row 2")
}

test "a weaver takes back her own mark, and not her partner's" {
  rug = seated_rug(finished: :left)
  expect take_back(rug, :left, 0).place.finished is none
  expect take_back(rug, :right, 0) == rug
}

test "a finished rug has no row to finish, but can be unpicked" {
  rug = seated_rug(woven: 3)
  expect finish(rug, :left, 0) fails e and e.message == "There's no row on the loom to finish."
  expect unpick(rug, "ana", 0, 0) fails e and e.message == "Say how many rows were unpicked."
  expect unpick(rug, "ana", 4, 0) fails e and e.message == "This rug has only 3 finished rows."
  expect unpick(rug, "ana", 1, 0).stage() is :weaving
}

type Step = look(Side) | press(Side) | undo(Side) | report(Side, is_whole_row: Bool)

// The model counts each weaver's finished rows, and knows whose screen is behind.
test "the place matches a plain model, however far behind the screens are" (steps: List<Step>) {
  var rug = seated_rug(), shown = [0, 0], is_behind = [false, false], done = [0, 0]
  for step in steps {
    row = min(done[0], done[1])
    match step {
      :look(side) => (shown[Int(side)], is_behind[Int(side)]) = (rug.place.turn, false)
      :press(side) => {
        rug = finish(rug, side, shown[Int(side)]) catch _ { rug }
        if not is_behind[Int(side)] and row < 3 { done[Int(side)] = row + 1 }
        if min(done[0], done[1]) > row { is_behind = [true, true] }
      }
      :undo(side) => {
        rug = take_back(rug, side, shown[Int(side)]) catch _ { rug }
        if not is_behind[Int(side)] { done[Int(side)] = row }
      }
      :report(side, is_whole_row) => {
        rows = if is_whole_row { 1 } else { 0 }
        rug = unpick(rug, "ana", rows, shown[Int(side)]) catch _ { rug }
        if not is_behind[Int(side)] and 0 <= row - rows < 3 {
          (done, is_behind) = ([row - rows, row - rows], [true, true])
        }
      }
    }

    for side in Side.all {
      expect rug.place.woven + (if rug.place.finished == side { 1 } else { 0 }) == done[Int(side)]
    }
  }
}
