// Gives a rug its weavers. This is apart from looms.stet because the page imports that file, and a
// release can't use claims to rule out a panic in one that the page imports.
must only panic explicitly

import ./rug { Loom, Rug }

// New weavers take over the row as it is, and nobody can then withdraw a report.
pub fn seated(rug: Rug, loom: Loom) -> Rug {
  proved require if rug.place.finished is some(side) {
    rug.place.finished_by != loom.weaver_id(side.other())
  }

  was = rug.loom else return Rug { ..rug, loom, report: none }
  if (loom.left_id, loom.right_id) == (was.left_id, was.right_id) { return Rug { ..rug, loom } }
  var place = rug.place
  if rug.stage() is not :finished {
    if loom.left_id != was.left_id { place.taken_over.0 = true }
    if loom.right_id != was.right_id { place.taken_over.1 = true }
  }

  Rug { ..rug, loom, place, report: none }
}
