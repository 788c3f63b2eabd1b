// Adding a rug from what its designer has typed, changing it, and deleting it.
import calls { Edit, Seen }
import unicode
import server/backend { Tx, User }
import server/private_rows { Private }
import ../share/design { Design, letters_in }
import ../share/locks { Lock, first_difference }
import ../share/pattern_text
import ../share/yarns { Yarns, usual_yarns }
import ./access
import ./history
import ./rug { Rug, Title, middle }
import ./rules { has_same_knots, leaves_weaving_alone, tells_of_changed_row }
import ./state { State }

// What the editor's form holds.
pub data Plan { title: Title, pattern: Text, yarns: Yarns }

// The new rug's screen waits for this, so a weaver is turned away before she types anything.
export query starting_yarns(user: User) -> Yarns {
  access.check_designer(user)
  usual_yarns
}

export mutation add(user: User, edit db: State, edit tx: Tx, plan: Plan) -> Text {
  claim if succeeds {
    db.rugs.row(result) is some(rug)
      and db.design(result) is some(added)
      and follows_plan(plan, rug, added)
  }

  access.check_designer(user)
  (id, design) = (tx.new_id(), design_from(plan))
  db.rugs.insert(id, Rug(plan.title, user.id, design.width(), design.length()))
  db.designs.insert(id, Private(id, design))
  id
}

pub data SavedPlan { plan: Plan, lock: Lock }

export query saved(user: User, db: State, id: Text) -> SavedPlan {
  rug = access.rug_to_change(db, user, id)
  SavedPlan { plan: plan_from(rug.title, access.whole_design(db, user, id)), lock: lock_on(rug) }
}

export mutation update(
  user: User,
  edit db: State,
  edit tx: Tx,
  id: Text,
  change: Edit<Plan>,
) -> Plan {
  claim if succeeds { db.has_weaving_of(old db, id) }
  claim if succeeds {
    db.designs.differs_only_at((old db).designs, id)
      and (old db).rugs.row(id) is some(old_rug)
      and db.rugs.row(id) is some(new_rug)
      and (old db).design(id) is some(was)
      and db.design(id) is some(now)
      and new_rug.size() == now.size()
      and has_same_knots(was, now, old_rug.locked_rows())
      and tells_of_changed_row(old_rug, new_rug, was, now)
      and (new_rug.place.split == old_rug.place.split
        or new_rug.width != old_rug.width
        or new_rug.stage() is :finished)
      and is_saved_as_sent(change, plan_from(old_rug.title, was), new_rug, now)
  }

  (rug, before) = (access.rug_to_change(db, user, id), access.whole_design(db, user, id))
  plan = change.over(plan_from(rug.title, before))
  after = design_from(plan)
  check_locks(rug, before, after)

  db.rugs.put(id, Rug { ..refitted(rug, before, after), title: plan.title })
  if after != before {
    db.designs.put(id, Private(id, after))
    history.record(edit db, edit tx, id, :redrawn)
  }

  plan_from(plan.title, after)
}

spec fn is_saved_as_sent(change: Edit<Plan>, was: Plan, rug: Rug, design: Design) -> Bool {
  sent = change.over(was) catch _ { return false }
  follows_plan(sent, rug, design)
}

spec fn follows_plan(plan: Plan, rug: Rug, design: Design) -> Bool {
  rows = pattern_text.parse(plan.pattern) catch _ { return false }
  rug.title == plan.title and design.rows == rows and design.yarns == plan.yarns
}

fn check_locks(rug: Rug, before: Design, after: Design) {
  claim succeeds == has_same_knots(before, after, rug.locked_rows())

  if lock_on(rug).objection(before, after) is some(reason) { fail calls.invalid(reason) }
}

// The rug at its new design's size. After any change, a report of unpicking can't be withdrawn.
fn refitted(rug: Rug, before: Design, after: Design) -> Rug {
  claim result.size() == after.size() and leaves_weaving_alone(rug, result)
  claim tells_of_changed_row(rug, result, before, after)
  claim result.place.split == rug.place.split
    or result.width != rug.width
    or result.stage() is :finished

  if after == before and rug.size() == after.size() { return rug }
  (width, length) = (after.width(), after.length())
  next_split = if width == rug.width { rug.next_split } else { middle(width) }

  // A division that's waiting goes on waiting, for as long as this row is on the loom.
  keeps_division = width == rug.width and rug.place.woven < length
  split = if keeps_division { rug.place.split } else { next_split }
  place = if changes_current_row(rug, before, after) { rug.changed_place(split) } else { rug.place }
  Rug { ..rug, width, length, place, next_split, report: none }
}

// Whether the row that the weavers have come to is changed, removed or added. One that's in hand
// never is, since `check_locks` refuses that.
fn changes_current_row(rug: Rug, before: Design, after: Design) -> Bool {
  if rug.has_row_in_hand() { return false }
  after.width() != rug.width
    or first_difference(before, after, rug.place.woven + 1) is not none
    or (rug.stage() is :finished and after.length() > rug.length)
}

export mutation delete(user: User, edit db: State, id: Text, seen: Seen<Plan>) {
  rug = access.rug_to_change(db, user, id)
  if rug.locked_rows() > 0 {
    fail calls.invalid("Weaving has begun, so this rug can't be deleted.")
  }

  seen.check_unchanged(plan_from(rug.title, access.whole_design(db, user, id)))
  db.rugs.remove(id)
  db.designs.remove(id)
  db.deleted_titles.put(id, rug.title)
  _ = db.markers.remove_range(:under(id))
  spec events = db.events
  for key in db.events.all().under(id).keys() {
    // No entry is added or changed, so the rules about new entries have nothing to judge.
    invariant every other: (Text, Text) {
      db.events.row(other) is none or identical(db.events.row(other), events.row(other))
    }

    db.events.remove(key)
  }
}

fn lock_on(rug: Rug) -> Lock { Lock { count: rug.locked_rows(), woven: rug.place.woven } }

fn plan_from(title: Title, design: Design) -> Plan {
  Plan { title, pattern: pattern_text.write(design.rows), yarns: design.yarns }
}

fn design_from(plan: Plan) -> Design {
  rows = pattern_text.parse(plan.pattern) catch mistake {
    fail calls.invalid(mistake.message, field: "pattern")
  }

  design = Design { rows, yarns: plan.yarns }
  check_names_differ(design)
  design
}

// A weaver who hears "five red, then three red" couldn't tell which yarn to use.
fn check_names_differ(design: Design) {
  var taken = Set<Text>()
  for letter in letters_in(design.rows) {
    name = design.yarn(letter).name
    if taken.has(unicode.name_key(name)) {
      fail calls.invalid("Two colors are called “{name}”. Give each its own name.")
    }

    taken.add(unicode.name_key(name))
  }
}
