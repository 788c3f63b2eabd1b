// Dina's rug is five knots by three rows, with Ana on the left and Bea on the right.
pub fn seated_rug(woven: Size = 0, finished: Side? = none) -> Rug {
  Rug {
    ..Rug("Garden", "dina", 5, 3),
    loom: Loom { name: "", left_id: "ana", right_id: "bea" },
    place: Place { woven, split: 3, finished },
  }
}

test "a row is divided in the middle, and the left weaver gets the odd knot" {
  expect (middle(2), middle(5), middle(6)) == (1, 3, 3)
}
