// These tests break each rule in `State.rules` on purpose. The mutations never do, so nothing else
// would notice if a rule were weakened or removed.
import ../share/pattern_text
import ../share/runs { Side }
import ../share/yarns { position, usual_yarns }
import ./event { Happening }
import ./rug { Loom, Place, Report, seated_rug }
import ./rules { marked_side }

table role_of(user_id: Str) -> Role {
  "admin"          => :admin
  "dina" or "dora" => :designer
  else             => :weaver
}

fn design_of(text: Str) -> Design {
  Design { rows: pattern_text.parse(text), yarns: usual_yarns }
}

const pause = Event { at: Moment.epoch(), by_id: "dina", what: :paused }
const five_by_three = "5R\n5B\n5C"  // The size of `seated_rug`.

const allowed = "allowed"

fn one_rug(rug: Rug) -> State {
  var db = State {}
  db.rugs.insert("1", rug)
  db.designs.insert("1", Private("1", design_of(five_by_three)))
  db.events.insert(("1", "a"), pause)
  db
}

// The first rule that this person breaks by this edit to a State that has one rug, whose id is "1".
// The tests name the rule that they expect, so that one rule can't cover for another.
fn verdict(user_id: Str, start: Rug, make_edit: fn(edit State)) -> Text {
  verdict_on(one_rug(start), user_id, make_edit)
}

fn verdict_on(before: State, user_id: Str, make_edit: fn(edit State)) -> Text {
  var after = copy before
  var tx = saved_state.fake_tx(user_id, Moment.epoch(), role_of(user_id).rank())
  make_edit(edit after)
  saved_state.run_rules(before, after, edit tx)
  if tx.broken_rule is some(rule) { "{rule.text()}" } else { allowed }
}

fn record(edit db: State, by_id: Str, entry: Happening?, at: Moment = Moment.epoch()) {
  if entry is some(what) {
    db.events.put(("1", "b{db.events.size()}"), Event { at, by_id, what })
  }
}

fn saving(user_id: Str, start: Rug, rug: Rug, entry: Happening? = none) -> Text {
  verdict(user_id, start, db => {
    db.rugs.put("1", rug)
    if marked_side(start, rug) is some(side) { credit.mark(edit db, "1", start, side, user_id) }
    record(edit db, user_id, entry)
  })
}

// Moves the rug to `place`, from its second row.
fn moving(user_id: Str, finished: Side?, place: Place, entry: Happening? = none) -> Text {
  start = seated_rug(woven: 1, finished: finished)
  is_report = place.arrival is :unpicked and place.finished is none
  report: Report? = if is_report { Report { by_id: user_id, place: start.place } } else { none }
  saving(user_id, start, Rug { ..start, place, report }, entry: entry)
}

// The rug once all of it has been reported unpicked.
fn reported(start: Rug, by_id: Str) -> Rug {
  Rug {
    ..start,
    place: start.fresh_place(0, :unpicked),
    report: Report { by_id, place: start.place },
  }
}

fn redrawing(
  user_id: Str,
  start: Rug,
  design: Design,
  place: Place? = none,
  entry: Happening? = :redrawn,
) -> Text {
  verdict(user_id, start, db => {
    db.rugs.put("1", Rug { ..start, place: place else start.place })
    db.designs.put("1", Private("1", design))
    record(edit db, user_id, entry)
  })
}

fn adding(user_id: Str, rug: Rug) -> Text {
  verdict(user_id, seated_rug(), db => {
    db.rugs.put("2", rug)
    db.designs.put("2", Private("2", design_of(five_by_three)))
  })
}

fn remove_rug(edit db: State) {
  db.rugs.remove("1")
  db.designs.remove("1")
  db.deleted_titles.put("1", "Garden")
  db.events.remove(("1", "a"))
}

test "only staff can set someone else's name" {
  rule = "only staff can set someone else's name"
  expect verdict(each("ana", "dina"), seated_rug(), db => db.names.put("ana", "Ana")) == allowed
  expect verdict("bea", seated_rug(), db => db.names.put("ana", "Ana")) == rule
}

test "a rug starts unwoven, and stays with the designer who added it" {
  rule = "a rug starts unwoven, and stays with the designer who added it"
  expect adding("dina", Rug("Garden", "dina", 5, 3)) == allowed
  expect adding("dora", Rug("Garden", "dina", 5, 3)) == rule
  expect adding("ana", Rug("Garden", "ana", 5, 3)) == rule
  expect adding("dina", seated_rug(woven: 1)) == rule
  expect adding("dina", reported(Rug("Garden", "dina", 5, 3), "ana")) == rule
  expect saving("dina", seated_rug(), Rug { ..seated_rug(), designer_id: "dora" }) == rule
}

test "only its designer or an admin sets up a rug" {
  who = each("dina", "admin", "dora", "ana")
  expected = if who is "dina" | "admin" {
    allowed
  } else {
    "only its designer or an admin sets up a rug"
  }

  expect saving(who, seated_rug(), Rug { ..seated_rug(), is_paused: true }, entry: :paused)
    == expected
  expect redrawing(who, seated_rug(), design_of("5R\n5B\n5G")) == expected
}

test "the next row comes only when both have finished this one" {
  rule = "the next row comes only when both have finished this one"
  next = Place { woven: 2, split: 3, turn: 1 }
  expect moving("bea", :left, next, entry: :woven(2)) == allowed
  expect moving("bea", none, next) == rule
  expect moving("ana", :left, next) == rule
  expect moving("bea", :left, Place { ..next, woven: 3 }) == rule
}

test "both weavers start each row afresh, and together" {
  rule = "both weavers start each row afresh, and together"
  back = Place { woven: 0, split: 3, turn: 1, arrival: :unpicked }
  expect moving("ana", :right, back, entry: :unpicked(1, 1, "")) == allowed
  expect moving("ana", :right, Place { ..back, finished: :right }) == rule
  expect moving("ana", none, Place { ..back, turn: each(0, -1) }) == rule
  expect moving("ana", none, Place { woven: 1, split: 2 }) == rule
  expect saving("dina", seated_rug(woven: 3), Rug { ..seated_rug(woven: 3), length: 4 }) == rule
}

const own_work = "only its weavers move a rug, and each marks her own part"

test "only its weavers move a rug, and each marks her own part" {
  marked = Place { woven: 1, split: 3, finished: :left, finished_by: "ana" }
  expect moving("ana", none, marked) == allowed
  expect moving(each("bea", "dina", "admin"), none, marked) == own_work
  expect moving("bea", :left, Place { woven: 1, split: 3 }) == own_work
  expect moving("dina", none, Place { woven: 0, split: 3, turn: 1 }) == own_work
  expect moving("dina", none, Place { woven: 1, split: 2, turn: 1 }) == own_work
}

test "a mark is in its weaver's name, and is only made while the loom is running" {
  marked = Place { woven: 1, split: 3, finished: :left, finished_by: "ana" }
  expect moving("ana", none, Place { ..marked, finished_by: "cy" }) == own_work
  expect moving("ana", none, Place { ..marked, finished_by: none }) == own_work
  expect moving("ana", :right, marked) == own_work

  paused = Rug { ..seated_rug(woven: 1), is_paused: true }
  half_done = Rug { ..paused, place: marked }
  expect saving("ana", paused, half_done) == own_work
  taken_back = Place { woven: 1, split: 3, take_backs: (1, 0) }
  expect saving("ana", half_done, Rug { ..paused, place: taken_back }) == allowed
  expect saving("ana", half_done, paused) == own_work
  next = Place { woven: 2, split: 3, turn: 1 }
  expect saving("bea", half_done, Rug { ..paused, place: next }) == own_work
}

// Dina sits on the left of her own rug, and Bea has finished her part of its second row.
fn dinas_own() -> Rug {
  loom = Loom { name: "", left_id: "dina", right_id: "bea" }
  Rug { ..seated_rug(woven: 1, finished: :right), loom }
}

const stays_locked = "whoever may change a rug can't unlock what's woven"

test "whoever may change a rug can't unlock what's woven" {
  who = each("dina", "admin", "dora")
  expected = if who == "dora" { allowed } else { stays_locked }
  start = Rug { ..seated_rug(woven: 1), loom: Loom { name: "", left_id: who, right_id: "bea" } }
  expect saving(who, start, reported(start, who), entry: :unpicked(1, 1, "")) == expected

  finished_by: Text? = each(Text(who), "ana", none)
  marked = Rug { ..start, place: Place { ..start.place, finished: :left, finished_by } }
  expect saving(who, marked, Rug { ..marked, place: marked.place.unmarked(:left) })
    == if finished_by == who { allowed } else { expected }
}

test "a designer who has a seat can't move the rug while she sets it up" {
  (place, entry) = each(
    (Place { woven: 0, split: 3, turn: 1, arrival: :unpicked }, Happening.unpicked(1, 1, "")),
    (Place { woven: 1, split: 3, turn: 1, arrival: :unpicked }, Happening.unpicked(0, 2, "")),
    (Place { woven: 2, split: 3, turn: 1 }, Happening.woven(2)),
  )
  moved = Rug { ..dinas_own(), place }
  expect saving("dina", dinas_own(), moved, entry: entry)
    == if entry is :woven(_) { allowed } else { stays_locked }

  with_cy = Loom { name: "", left_id: "dina", right_id: "cy" }
  expect saving("dina", dinas_own(), Rug { ..moved, loom: with_cy }) == own_work
  expect saving("dina", dinas_own(), Rug { ..moved, next_split: 1 }) == own_work
  expect saving("dina", dinas_own(), Rug { ..moved, is_paused: true }) == own_work
  expect own_work == verdict("dina", dinas_own(), db => {
    db.rugs.put("1", moved)
    db.designs.put("1", Private("1", design_of("5R\n5B\n5G")))
  })
}

test "a designer who has a seat can't begin the row in hand again, or move its division" {
  begun_again = Rug { ..dinas_own(), place: dinas_own().fresh_place(1, :changed) }
  expect saving("dina", dinas_own(), begun_again) == own_work
  place = Place { woven: 1, split: 1, turn: 1, arrival: :unpicked }
  expect saving("dina", dinas_own(), Rug { ..dinas_own(), place }) == own_work
}

test "whoever marked one part can't be given the other" {
  rule = "whoever marked one part can't be given the other"
  nameless = seated_rug(finished: :left)
  signed = Rug { ..nameless, place: Place { ..nameless.place, finished_by: "ana" } }
  (loom, entry) =
    (Loom { name: "", left_id: "cy", right_id: "bea" }, Happening.assigned("cy", "bea"))
  place = Place { ..signed.place, taken_over: (true, false) }
  expect saving("dina", signed, Rug { ..signed, loom, place }, entry: entry) == allowed
  expect saving("dina", nameless, Rug { ..nameless, loom }, entry: entry) == rule
}

test "woven rows are never changed or removed" {
  rule = "woven rows are never changed or removed"
  paused = Rug { ..seated_rug(woven: 1), is_paused: true }
  half_done = Rug { ..seated_rug(woven: 1, finished: :right), is_paused: true }
  told = paused.fresh_place(1, :changed)
  expect redrawing("dina", paused, design_of("5R\n5G\n5C"), place: told) == allowed
  expect redrawing("dina", seated_rug(woven: 1), design_of("5R\n5G\n5C")) == rule
  expect redrawing("dina", half_done, design_of("5R\n5G\n5C")) == rule
  expect redrawing("admin", paused, design_of("4RG\n5B\n5C")) == rule

  var dyed = design_of(five_by_three)
  dyed.yarns[position('B')].name = "woad"
  expect redrawing("dina", paused, dyed, place: told) == allowed
  dyed.yarns[position('R')].color = usual_yarns[0].color
  expect redrawing("dina", paused, dyed) == rule

  expect verdict("dina", Rug("Garden", "dina", 5, 3), remove_rug) == allowed
  expect verdict("dina", paused, remove_rug) == rule
}

test "if the row on the loom changes, its weavers are told" {
  rule = "if the row on the loom changes, its weavers are told"
  paused = Rug { ..seated_rug(woven: 1), is_paused: true }
  var dyed = design_of(five_by_three)
  dyed.yarns[position('B')].name = "woad"
  design = each(design_of("5R\n5G\n5C"), dyed)
  expect redrawing("dina", paused, design, place: paused.fresh_place(1, :changed)) == allowed
  expect redrawing("dina", paused, design, place: paused.fresh_place(1, :in_order)) == rule
  expect redrawing("dina", paused, design, place: Place { ..paused.place, arrival: :changed })
    == own_work
  expect redrawing("dina", paused, design) == rule
  expect redrawing("dina", paused, design_of("5R\n5B\n5G")) == allowed
}

test "a new division is flagged if there's a row on the loom, and not otherwise" {
  rule = "if the row on the loom changes, its weavers are told"
  start = Rug { ..seated_rug(woven: each(1, 3)), is_paused: true, next_split: 1 }
  place = start.fresh_place(start.place.woven, each(:changed, :in_order))
  is_right = (place.arrival is :changed) == (place.woven == 1)
  expect saving("dina", start, Rug { ..start, place }) == if is_right { allowed } else { rule }
}

test "just the weaver who takes over a part is warned" {
  rule = "just the weaver who takes over a part is warned"
  (start, loom) = (seated_rug(woven: each(1, 3)), Loom { name: "", left_id: "cy", right_id: "bea" })
  place = Place { ..start.place, taken_over: (each(false, true), each(false, true)) }
  expect saving("dina", start, Rug { ..start, loom, place }, entry: :assigned("cy", "bea"))
    == if place.taken_over == (place.woven == 1, false) { allowed } else { rule }
}

test "a report is warned of until its row is finished" {
  rule = "a report is warned of until its row is finished"
  start = Rug { ..reported(seated_rug(woven: 1), "ana"), is_paused: true, report: none }
  design = design_of("5G\n5B\n5C")
  expect redrawing("dina", start, design, place: start.changed_place(3)) == allowed
  expect redrawing("dina", start, design, place: start.fresh_place(0, :changed)) == rule

  next = Place { woven: 2, split: 3, turn: 1, is_changed_after_report: true }
  expect moving("bea", :left, next, entry: :woven(2)) == rule
}

test "a rug is the size of its design" {
  rule = "a rug is the size of its design"
  expect redrawing("dina", seated_rug(), design_of("5R\n5B")) == rule
  expect saving("dina", seated_rug(), Rug { ..seated_rug(), width: 4 }) == rule
  expect rule == verdict("dina", seated_rug(), db => {
    db.rugs.remove("1")
    db.deleted_titles.put("1", "Garden")
  })
}

test "a rug's history is never rewritten" {
  rule = "a rug's history is never rewritten"
  resume = Event { ..pause, what: :resumed }
  expect verdict("dina", seated_rug(), db => record(edit db, "dina", :assigned("ana", "bea")))
    == allowed
  expect verdict("dina", seated_rug(), db => db.events.put(("1", "a"), resume)) == rule
  expect verdict("dina", seated_rug(), db => db.events.remove(("1", "a"))) == rule
}

test "an entry says who made the change, and when" {
  rule = "an entry says who made the change, and when"
  (seats, later) = (Happening.assigned("ana", "bea"), Moment.epoch() + 1s)
  expect verdict("admin", seated_rug(), db => record(edit db, "admin", seats)) == allowed
  expect verdict("admin", seated_rug(), db => record(edit db, "dina", seats)) == rule
  expect verdict("admin", seated_rug(), db => record(edit db, "admin", seats, at: later)) == rule
}

test "an entry says what really happened" {
  rule = "an entry says what really happened"
  entry: Happening = each(
    :woven(1),
    :unpicked(0, 1, ""),
    :unpicked(0, 2, ""),
    :unpicked(1, 2, ""),
    :assigned("ana", "cy"),
    :assigned("cy", "bea"),
    :redrawn,
    :paused,
    :resumed,
  )
  back = Place { woven: 0, split: 3, turn: 1, arrival: :unpicked }
  expect moving("ana", none, Place { woven: 1, split: 3 }, entry: entry) == rule
  expect moving("ana", :right, Place { woven: 2, split: 3, turn: 1 }, entry: entry) == rule
  expect moving("ana", none, back, entry: entry) == rule

  // This is true of the seats, but mustn't stand in for the unpicking.
  expect moving("ana", none, back, entry: :assigned("ana", "bea")) == rule
  expect verdict("dina", seated_rug(), db => db.events.put(("no such rug", "a"), pause)) == rule
}

test "an entry about one thing can't stand in for another" {
  rule = "an entry says what really happened"
  (rug, seats) = (seated_rug(), Happening.assigned("ana", "bea"))
  expect saving("dina", rug, Rug { ..rug, is_paused: true }, entry: seats) == rule
  expect redrawing("dina", rug, design_of("5R\n5B\n5G"), entry: seats) == rule
  loom = Loom { name: "", left_id: "cy", right_id: "bea" }
  place = Place { ..rug.place, taken_over: (true, false) }
  expect saving("dina", rug, Rug { ..rug, loom, place, is_paused: true }, entry: :paused) == rule
}

test "a rug's history leaves nothing out" {
  rule = "a rug's history leaves nothing out"
  back = Place { woven: each(0, 1), split: 3, turn: 1, arrival: :unpicked }
  expect moving("ana", none, back) == rule
  expect moving("ana", :right, Place { woven: 2, split: 3, turn: 1 }) == rule
  expect saving("dina", Rug("Garden", "dina", 5, 3), seated_rug()) == rule
  expect saving("dina", seated_rug(), Rug { ..seated_rug(), is_paused: true }) == rule
  expect redrawing("dina", seated_rug(), design_of("5R\n5B\n5G"), entry: none) == rule
}

test "a saved report is true, and nothing has changed since it" {
  rule = "a saved report is true, and nothing has changed since it"
  (start, entry) = (seated_rug(woven: 1), Happening.unpicked(1, 1, ""))
  rug = reported(start, "ana")
  untrue = each(
    Report { by_id: "bea", place: start.place },
    Report { by_id: "ana", place: Place { ..start.place, woven: 2 } },
  )
  expect saving("ana", start, rug, entry: entry) == allowed
  expect saving("ana", start, Rug { ..rug, report: none }, entry: entry) == rule
  expect saving("ana", start, Rug { ..rug, report: untrue }, entry: entry) == rule
  expect saving("ana", rug, Rug { ..rug, report: untrue }) == rule

  expect saving("dina", rug, Rug { ..rug, is_paused: true }, entry: :paused) == allowed
  expect redrawing("dina", rug, design_of("5R\n5B\n5G")) == rule
  loom = Loom { name: "", left_id: "ana", right_id: "cy" }
  place = Place { ..rug.place, taken_over: (false, true) }
  expect saving("dina", rug, Rug { ..rug, loom, place }, entry: :assigned("ana", "cy")) == rule
}

test "a withdrawal is by the report's weaver, to just where they were, and is recorded" {
  rule = "the next row comes only when both have finished this one"
  start = seated_rug(woven: 2, finished: :left)
  rug = reported(start, "bea")
  back = Rug { ..start, place: Place { ..start.place, turn: 2, restored_from: 0 } }
  entry = Happening.withdrawn(3)
  expect saving("bea", rug, back, entry: entry) == allowed
  expect saving("ana", rug, back, entry: entry) == rule
  expect saving("bea", Rug { ..rug, report: none }, back, entry: entry) == rule
  place = each(
    Place { ..back.place, woven: 1 },
    Place { ..back.place, split: 2 },
    Place { ..back.place, finished: :right },
  )
  expect saving("bea", rug, Rug { ..back, place }, entry: entry) == rule
  expect saving("bea", rug, Rug { ..back, place: Place { ..back.place, turn: 0 } }, entry: entry)
    == "both weavers start each row afresh, and together"

  expect saving("bea", rug, back) == "a rug's history leaves nothing out"
  for untrue in [Happening.woven(2), :withdrawn(2), :withdrawn(none)] {
    expect saving("bea", rug, back, entry: untrue) == "an entry says what really happened"
  }
}

const credits_marker_only = "a part is credited to whoever marks it, and to nobody else"

test "a part is credited to whoever marks it, as its row is divided" {
  start = seated_rug(woven: 1, finished: :right)
  hers = Markers { split: 3, left_id: "ana", right_id: none }
  (row, saved) = each(
    (1, hers),
    (0, hers),
    (1, Markers { ..hers, split: 2 }),
    (1, Markers { ..hers, left_id: "bea" }),
    (1, Markers { ..hers, right_id: "ana" }),
  )
  outcome = verdict("ana", start, db => {
    db.rugs.put("1", Rug { ..start, place: start.fresh_place(2, :in_order) })
    db.markers.put(("1", row), saved)
    record(edit db, "ana", :woven(2))
  })

  expect outcome == if (row, saved) == (1, hers) { allowed } else { credits_marker_only }
}

test "nothing but a mark changes whom a part is credited to" {
  (who, row) = (each("ana", "dina"), each(0, 1))
  saved = Markers { split: 3, left_id: who, right_id: who }
  expect verdict(who, seated_rug(woven: 1), db => db.markers.put(("1", row), saved))
    == credits_marker_only
}

fn march(day: Int) -> Date { Date.of(2027, 3, day) else panic("March has no such day") }

// Ana has figures for the 1st and the 2nd of March. This edit comes with her next mark, or alone.
fn tallying(is_marked: Bool, make_edit: fn(edit State)) -> Text {
  start = seated_rug()
  var before = one_rug(start)
  for day in [1, 2] {
    before.figures.put((march(day), "ana", "1"), Figures { tied: 3 })
  }

  before.open_day = march(2)
  verdict_on(before, "ana", db => {
    if is_marked {
      db.rugs.put("1", Rug { ..start, place: start.place.marked(:left, "ana") })
      credit.mark(edit db, "1", start, :left, "ana")
    }

    make_edit(edit db)
  })
}

test "the figures for a day that has ended never change" {
  rule = "the figures for a day that has ended never change"
  (day, open_day) = (march(each(1, 2, 3)), march(each(1, 2, 3)))
  outcome = tallying(true, db => {
    db.figures.put((day, "ana", "1"), Figures { tied: 6 })
    db.open_day = open_day
  })

  expect outcome == if day == open_day and day != march(1) { allowed } else { rule }
  expect tallying(true, db => db.figures.remove((march(1), "ana", "1"))) == rule
}

test "only weaving a rug changes its figures" {
  rule = "only weaving a rug changes its figures"
  expect tallying(false, db => db.figures.put((march(2), "ana", "1"), Figures {})) == rule
  expect tallying(true, db => db.figures.put((march(2), "ana", "2"), Figures {})) == rule
}

test "a deleted rug keeps its last name" {
  rule = "a deleted rug keeps its last name"
  expect rule == verdict("dina", Rug("Meadow", "dina", 5, 3), remove_rug)
  expect rule == verdict("dina", seated_rug(), db => db.deleted_titles.put("2", "Meadow"))
}
