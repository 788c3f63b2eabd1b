// A plain model of one loom, written from SPEC.md and NOTES.md, and a test that the server agrees
// with it. Dina is the rug's designer, and anyone may be made an admin.
import calls { Edit }
import server/scenarios { TestClient }
import ../share/runs { Side }
import ./account { signed_in }
import ./looms { Seating }
import ./main { play }
import ./people { id_of, invited }
import ./plans
import ./roles { Role }
import ./weaving { Turn }
import ./workshop { Workshop, open_workshop, plan_of }
import ./tally

pub type Person = ana | bea | cy | dina
pub type Few = Int where 0 <= it <= 2

pub type Step =
  | finish(Person)
  | take_back(Person)
  | unpick(Person, rows: Few)
  | withdraw(Person)
  | assign(left: Person, right: Person, extra_knots: Few)
  | set_paused(Bool)
  | set_admin(Person, Bool)
  | reverse_row(Few)
  | resize(extra_rows: Few)

const full_pattern: List<Text> = ["RRBC", "GBBB", "CYYR"]

// What a weaver last saw. It's behind once another row, or the same one again, has been begun, or
// once the mark on its side has been taken back.
data Screen { side: Side = :left, is_behind: Bool = false }

// What the weavers need to know about the row that they're on.
pub type News = unpicked | changed

// One tied knot, and whom it's credited to.
data Knot { row: Int, by: Person }

// A knot that someone gained or lost.
data Entry { who: Person, tied: Int = 0, unpicked: Int = 0 }

// Who made the latest report, and how things stood just before it.
data Undo {
  who: Person,
  woven: Int,
  split: Int,
  marks: List<Person?>,
  are_newcomers: List<Bool>,
  news: News?,
  reported_row: Int?,
  knots: List<Knot>,
}

pub data Model {
  rows: List<Text> = full_pattern,
  seats: List<Person> = [:ana, :bea],
  are_admins: List<Bool> = [false, false, false, false],
  marks: List<Person?> = [none, none],
  are_newcomers: List<Bool> = [false, false],
  woven: Int = 0,
  split: Int = 2,
  next_split: Int = 2,
  is_paused: Bool = false,
  rows_begun: Int = 0,
  news: News? = none,
  reported_row: Int? = none,  // Where the latest report sent them, until both have finished there.
  undo: Undo? = none,
  has_returned: Bool = false,
  knots: List<Knot> = [],
  entries: List<Entry> = [],
  screens: List<Screen> = [Screen {}, Screen { side: :right }, Screen {}, Screen {}],
}

// Returns whether the step is accepted.
pub fn Model.apply(edit self, step: Step) -> Bool {
  set_up = (copy @rows, copy @seats, @next_split)
  is_accepted = @carry_out(step)
  if set_up != (@rows, @seats, @next_split) or @marks.any(mark => mark is not none) { @undo = none }
  is_accepted
}

fn Model.carry_out(edit self, step: Step) -> Bool {
  match step {
    :finish(who) => {
      seat = @seat_as_seen(who) else return false
      if @is_paused or @woven == @rows.size { return false }
      if @marks[seat] is none {
        (@marks[seat], @are_newcomers[seat]) = (who, false)
        for _ in 0..@knots_for(seat).size {
          @knots.push(Knot { row: @woven, by: who })
          @entries.push(Entry { who, tied: 1 })
        }
      }

      if @marks.all(mark => mark is not none) {
        @reported_row = none
        @begin_row(@woven + 1, none)
      }
    }
    :take_back(who) => {
      seat = @seat_as_seen(who) else return false
      if @marks[seat] is none { return true }
      if @may_change_pattern(who) and @marks[seat] != who { return false }
      @marks[seat] = none
      for knot in @take_out(@woven) { @entries.push(Entry { who: knot.by, tied: -1 }) }
      for edit screen in @screens {
        if Int(screen.side) == seat { screen.is_behind = true }
      }
    }
    :unpick(who, rows) => {
      if @seat_as_seen(who) is none or not (0 <= @woven - rows < @rows.size) { return false }
      if @may_change_pattern(who) { return false }
      knots = @take_out(@woven - rows)
      for knot in knots { @entries.push(Entry { who: knot.by, unpicked: 1 }) }
      @undo = Undo {
        who,
        woven: @woven,
        split: @split,
        marks: @marks,
        are_newcomers: @are_newcomers,
        news: @news,
        reported_row: @reported_row,
        knots,
      }

      @begin_row(@woven - rows, :unpicked)
      @reported_row = @woven + 1
    }
    :withdraw(who) => {
      if @seat_as_seen(who) is none or @undo?.who != who { return false }
      undo = @undo.take() else return false
      @begin_row(undo.woven, undo.news)
      (@split, @marks, @are_newcomers) = (undo.split, undo.marks, undo.are_newcomers)
      (@has_returned, @reported_row) = (true, undo.reported_row)
      @knots += undo.knots
      for knot in undo.knots { @entries.push(Entry { who: knot.by, unpicked: -1 }) }
    }
    :assign(left, right, extra_knots) => {
      if left == right or @marks[0] == right or @marks[1] == left { return false }
      for seat, who in [left, right] {
        if @may_change_pattern(who) and @seats[seat] != who { return false }
      }

      is_different = @next_split != 1 + extra_knots
      @next_split = 1 + extra_knots
      if is_different and not @is_row_locked() and @split != @next_split {
        @begin_row(@woven, if @woven < @rows.size { some(:changed) } else { @news })
      }

      for seat, who in [left, right] {
        if @seats[seat] != who and @woven < @rows.size { @are_newcomers[seat] = true }
        @seats[seat] = who
      }
    }
    :set_paused(is_paused) => {
      if @woven == @rows.size { return false }
      @is_paused = is_paused
    }
    :set_admin(who, is_admin) => @are_admins[Int(who)] = is_admin
    :reverse_row(_) | :resize(_) => {
      rows = redrawn(@rows, step)
      locked = @woven + (if @is_row_locked() { 1 } else { 0 })
      if rows.size < locked or rows[..locked] != @rows[..locked] { return false }
      if @woven < @rows.size and rows.get(@woven) != @rows[@woven] {
        split = @split
        @begin_row(@woven, :changed)
        if @woven < rows.size { @split = split }
      } else if @woven == @rows.size and @woven < rows.size {
        @begin_row(@woven, @news)
      }

      @rows = rows
    }
  }

  true
}

fn Model.take_out(edit self, first_row: Int) -> List<Knot> {
  taken = @knots.filter(knot => knot.row >= first_row)
  @knots.retain(knot => knot.row < first_row)
  taken
}

// Tied, unpicked and net, if she has gained or lost anything.
fn Model.figures_of(self, who: Person) -> (Int, Int, Int)? {
  hers = @entries.filter(entry => entry.who == who)
  if hers.is_empty() { return none }
  (hers.sum(it => it.tied), hers.sum(it => it.unpicked), @knots.count(knot => knot.by == who))
}

pub fn Model.may_change_pattern(self, who: Person) -> Bool { who is :dina or @are_admins[Int(who)] }

fn Model.seat_as_seen(self, who: Person) -> Int? {
  Screen { side, is_behind } = @screens[Int(who)]
  if is_behind or @seats[Int(side)] != who { none } else { Int(side) }
}

fn Model.is_row_locked(self) -> Bool {
  @marks.any(mark => mark is not none) or (not @is_paused and @woven < @rows.size)
}

fn Model.begin_row(edit self, woven: Int, news: News?) {
  (@woven, @split, @news) = (woven, @next_split, news)
  @rows_begun += 1
  @has_returned = false
  @marks = [none, none]
  @are_newcomers = [false, false]
  for edit screen in @screens { screen.is_behind = true }
}

// The knots of one side's part of the current row.
fn Model.knots_for(self, seat: Int) -> Text {
  row = @rows.get(@woven) else return ""
  if seat == 0 { row[..@split] } else { row[@split..] }
}

fn Model.untied_knots(self) -> Text {
  parts = [0, 1].filter(seat => @marks[seat] is none).map(seat => @knots_for(seat))
  parts.join("") + @rows[min(@woven + 1, @rows.size)..].join("")
}

fn redrawn(rows: [Text], step: Step) -> List<Text> {
  var changed: List<Text> = rows + full_pattern[rows.size..]
  if step is :reverse_row(index) {
    changed[index] = changed[index].bytes.reversed().utf8_lossy()
  }

  changed.truncate(if step is :resize(extra_rows) { 1 + extra_rows } else { rows.size })
  changed
}

// The real loom, and the turn that's on each person's screen.
pub data RealLoom {
  shop: Workshop,
  admin: TestClient,
  clients: List<TestClient>,
  ids: List<Text>,
  turns: List<Turn>,
}

pub fn open_loom() -> RealLoom {
  shop = open_workshop(pattern: full_pattern.join("\n"))
  (left, right) = (shop.bench(shop.ana).turn, shop.bench(shop.bea).turn)
  (cy, cy_id) = invited("Cy")
  RealLoom {
    admin: signed_in("admin"),
    clients: [shop.ana, shop.bea, cy, shop.dina],
    ids: [shop.ana_id, shop.bea_id, cy_id, id_of(shop.dina, "Dina")],
    turns: [left, right, left, left],
    shop,
  }
}

// Returns whether the step is accepted. `model` has what's on the designer's screen.
pub fn RealLoom.send(self, step: Step, model: Model) -> Bool {
  (rug, dina) = (@shop.rug, @shop.dina)
  reply = match step {
    :finish(who) => @clients[Int(who)].post_call(Server.weaving.finish(rug, @turns[Int(who)]))
    :take_back(who) => @clients[Int(who)].post_call(Server.weaving.take_back(rug, @turns[Int(who)]))
    :unpick(who, rows) =>
      @clients[Int(who)].post_call(Server.weaving.unpick(rug, @turns[Int(who)], rows))
    :withdraw(who) => @clients[Int(who)].post_call(Server.weaving.withdraw(rug, @turns[Int(who)]))
    :assign(left, right, extra_knots) => {
      was = @seating(model.seats[0], model.seats[1], model.next_split)
      dina.post_call(Server.looms.assign(rug, Edit.of(was, @seating(left, right, 1 + extra_knots))))
    }
    :set_paused(is_paused) => dina.post_call(Server.looms.set_paused(rug, is_paused))
    :set_admin(who, is_admin) => {
      role: Role = if is_admin { :admin } else if who is :dina { :designer } else { :weaver }
      @admin.post_call(Server.people.set_role(@ids[Int(who)], role))
    }
    :reverse_row(_) | :resize(_) => {
      (was, now) = (model.rows.join("\n"), redrawn(model.rows, step).join("\n"))
      dina.post_call(Server.plans.update(rug, Edit.of(plan_of(was), plan_of(now))))
    }
  }

  may_be_forbidden = step is :withdraw(_)
    or (step is :take_back(who) | :unpick(who, _) and model.may_change_pattern(who))
  expect reply.status() is 200 | 400 | 404 or (may_be_forbidden and reply.status() == 403)
  reply.status() == 200
}

fn RealLoom.seating(self, left: Person, right: Person, split: Int) -> Seating {
  Seating { loom_name: "Window loom", left_id: @ids[Int(left)], right_id: @ids[Int(right)], split }
}

pub fn RealLoom.take_step(self, edit model: Model, step: Step) {
  is_accepted = @send(step, model)
  expect is_accepted == model.apply(step)
}

pub fn RealLoom.refresh_screens(edit self, edit model: Model) {
  for side in Side.all {
    who = Int(model.seats[Int(side)])
    @turns[who] = @shop.bench(@clients[who]).turn
    model.screens[who] = Screen { side }
  }
}

// What people rely on, from the designer's screen and the two weavers'.
pub data Sight {
  rows: Text,
  woven: Int,
  is_paused: Bool,
  seats: List<Person>,
  are_marked: List<Bool>,
  are_newcomers: List<Bool>,
  reported_rows: List<Int?>,
  returns_offered: List<Int?>,
  parts: List<Text>,
  needed: List<u8>,
  credits: List<(Text, Int)>,
  figures: List<(Int, Int, Int)?>,
}

pub fn Model.sight(self) -> Sight {
  Sight {
    rows: @rows.join(" "),
    woven: @woven,
    is_paused: @is_paused and @woven < @rows.size,
    seats: @seats,
    are_marked: @marks.map(mark => mark is not none),
    are_newcomers: @are_newcomers,
    reported_rows: [@reported_row, @reported_row],
    returns_offered: @seats.map(who => if @undo?.who == who { @undo?.woven } else { none }),
    parts: [@knots_for(0), @knots_for(1)],
    needed: @untied_knots().bytes.sorted(),
    credits: Person.all
      .map(who => (Text(who.name), Int(@knots.count(knot => knot.by == who))))
      .filter(credit => credit.1 > 0),
    figures: Person.all.map(who => @figures_of(who)),
  }
}

pub fn RealLoom.sight(self) -> Sight {
  rug = @shop.detail()
  seated = [rug.seating.left_id, rug.seating.right_id].filter_map(id => @ids.find(id))
  benches = seated.map(who => @shop.bench(@clients[who]))
  tally = @shop.dina.send(Server.tally.for_period())
  expect rug.credits.sum(credit => credit.knots) == rug.yarns.sum(yarn => yarn.tied)
  Sight {
    rows: rug.picture.rows.join(" "),
    woven: rug.progress.woven,
    is_paused: rug.stage is :paused,
    seats: seated.map(who => Person.all[who]),
    are_marked: Side.all.map(side => rug.progress.finished == side),
    are_newcomers: benches.map(bench => bench.is_taken_over),
    reported_rows: benches.map(bench => {
      if bench.is_reported { some(Int(bench.progress.woven) + 1) } else { none }
    }),
    returns_offered: benches.map(bench => bench.woven_before_report.map(rows => Int(rows))),
    parts: benches.map(bench => {
      bench.runs.map(run => "{Char(run.letter)}".repeat(run.span.size())).join("")
    }),
    needed: rug.yarns.flat_map(yarn => List.filled(yarn.needed, u8(yarn.letter))),
    credits: rug.credits.map(credit => (credit.name.lower_ascii(), credit.knots)),
    figures: @ids.map(id => {
      hers = try tally.weavers.first_where(weaver => weaver.id == id)
      some((hers.in_all.tied, hers.in_all.unpicked, hers.in_all.net))
    }),
  }
}

// Steps at random seldom get far into a rug, so `whole_row` has both weavers finish. In a
// `mistake`, one of them reports unpicking and then tries to withdraw it.
type Move =
  | prompt(Step)
  | from_old_screen(Step)
  | whole_row
  | mistake(Side, rows: Few, between: Step?)

type Moves = List<Move> where 10 <= it.size <= 30

test "the server agrees with a plain model of a loom" (moves: Moves) with scenarios {
  set_time_limit(2m)
  play(() => {
    var loom = open_loom(), model = Model {}
    for move in moves {
      if move is not :from_old_screen(_) { loom.refresh_screens(edit model) }
      match move {
        :prompt(step) | :from_old_screen(step) => loom.take_step(edit model, step)
        :whole_row => for who in copy model.seats { loom.take_step(edit model, :finish(who)) }
        :mistake(side, rows, between) => {
          who = model.seats[Int(side)]
          loom.take_step(edit model, :unpick(who, rows))
          loom.refresh_screens(edit model)
          if between is some(step) { loom.take_step(edit model, step) }
          loom.refresh_screens(edit model)
          loom.take_step(edit model, :withdraw(who))
        }
      }

      expect loom.sight() == model.sight()
    }
  })
}
