// These tests break each rule in `State.rules` on purpose. The mutations never do, so nothing else
// would notice if a rule were weakened or removed.
import ../share/pattern_text
import ../share/runs { Side }
import ../share/yarns { position, usual_yarns }
import ./rug { Place, seated_rug }

table role_of(user_id: Str) -> Role {
  "admin"          => :admin
  "dina" or "dora" => :designer
  else             => :weaver
}

fn design_of(text: Str) -> Design {
  Design { rows: pattern_text.parse(text), yarns: usual_yarns }
}

const pause = Event { at: Moment.epoch(), by_id: "dina", what: :paused }
const stripes = "5R\n5B\n5C"

// Whether the rules let this person make this edit to a State that has one rug, whose id is "1".
fn is_allowed(user_id: Str, start: Rug, make_edit: fn(edit State)) -> Bool {
  var before = State {}
  before.rugs.insert("1", start)
  before.designs.insert("1", Private("1", design_of(stripes)))
  before.events.insert(("1", "a"), pause)
  var after = copy before
  var tx = saved_state.fake_tx(user_id, Moment.epoch(), role_of(user_id).rank())
  make_edit(edit after)
  saved_state.run_rules(before, after, edit tx)
  tx.broken_rule is none
}

// Whether this person may move the rug to `place`, from its second row.
fn may_move(user_id: Str, finished: Side?, place: Place) -> Bool {
  start = seated_rug(woven: 1, finished: finished)
  is_allowed(user_id, start, db => db.rugs.put("1", Rug { ..start, place }))
}

fn may_redraw(user_id: Str, start: Rug, design: Design) -> Bool {
  is_allowed(user_id, start, db => db.designs.put("1", Private("1", design)))
}

fn may_add(user_id: Str, rug: Rug) -> Bool {
  is_allowed(user_id, seated_rug(), db => {
    db.rugs.put("2", rug)
    db.designs.put("2", Private("2", design_of(stripes)))
  })
}

fn remove_rug(edit db: State) {
  db.rugs.remove("1")
  db.designs.remove("1")
  db.events.remove(("1", "a"))
}

test "only staff can set someone else's name" {
  expect is_allowed(each("ana", "dina"), seated_rug(), db => db.names.put("ana", "Ana"))
  expect not is_allowed("bea", seated_rug(), db => db.names.put("ana", "Ana"))
}

test "a rug starts unwoven, and stays with the designer who added it" {
  expect may_add("dina", Rug("Garden", "dina", 5, 3))
  expect not may_add("dora", Rug("Garden", "dina", 5, 3))
  expect not may_add("ana", Rug("Garden", "ana", 5, 3))
  expect not may_add("dina", seated_rug(woven: 1))
  doras = Rug { ..seated_rug(), designer_id: "dora" }
  expect not is_allowed("dina", seated_rug(), db => db.rugs.put("1", doras))
}

test "only its designer or an admin sets up a rug" {
  (who, paused) = (each("dina", "admin", "dora", "ana"), Rug { ..seated_rug(), is_paused: true })
  may = who is "dina" | "admin"
  expect is_allowed(who, seated_rug(), db => db.rugs.put("1", paused)) == may
  expect may_redraw(who, seated_rug(), design_of("5R\n5B\n5G")) == may
}

test "the next row comes only when both have finished this one" {
  next = Place { woven: 2, split: 3, turn: 1 }
  expect may_move("bea", :left, next)
  expect not may_move("bea", none, next)
  expect not may_move("ana", :left, next)
  expect not may_move("bea", :left, Place { ..next, woven: 3 })
}

test "both weavers start each row afresh, and together" {
  back = Place { woven: 0, split: 3, turn: 1 }
  expect may_move("ana", :right, back)
  expect not may_move("ana", :right, Place { ..back, finished: :right })
  expect not may_move("ana", none, Place { ..back, turn: each(0, -1) })
  expect not may_move("ana", none, Place { woven: 1, split: 2 })
}

test "only its weavers move a rug, and each marks her own part" {
  marked = Place { woven: 1, split: 3, finished: :left }
  expect may_move("ana", none, marked)
  expect not may_move(each("bea", "dina", "admin"), none, marked)
  expect not may_move("bea", :left, Place { ..marked, finished: none })
  expect not may_move("dina", none, Place { woven: 0, split: 3, turn: 1 })
  expect not may_move("dina", none, Place { woven: 1, split: 2, turn: 1 })
}

test "woven rows are never changed or removed" {
  paused = Rug { ..seated_rug(woven: 1), is_paused: true }
  half_done = Rug { ..seated_rug(woven: 1, finished: :right), is_paused: true }
  expect may_redraw("dina", paused, design_of("5R\n5G\n5C"))
  expect not may_redraw("dina", seated_rug(woven: 1), design_of("5R\n5G\n5C"))
  expect not may_redraw("dina", half_done, design_of("5R\n5G\n5C"))
  expect not may_redraw("admin", paused, design_of("4RG\n5B\n5C"))

  var dyed = design_of(stripes)
  dyed.yarns[position('B')].name = "woad"
  expect may_redraw("dina", paused, dyed)
  dyed.yarns[position('R')].color = usual_yarns[0].color
  expect not may_redraw("dina", paused, dyed)

  expect is_allowed("dina", Rug("Garden", "dina", 5, 3), remove_rug)
  expect not is_allowed("dina", paused, remove_rug)
}

test "a rug is the size of its design" {
  expect not may_redraw("dina", seated_rug(), design_of("5R\n5B"))
  expect not is_allowed("dina", seated_rug(), db => db.rugs.put("1", Rug {
    ..seated_rug(),
    width: 4,
  }))

  expect not is_allowed("dina", seated_rug(), db => db.rugs.remove("1"))
}

test "a rug's history is never rewritten" {
  resume = Event { ..pause, what: :resumed }
  expect is_allowed("dina", seated_rug(), db => db.events.put(("1", "b"), resume))
  expect not is_allowed("dina", seated_rug(), db => db.events.put(("1", "a"), resume))
  expect not is_allowed("dina", seated_rug(), db => db.events.remove(("1", "a")))
}
