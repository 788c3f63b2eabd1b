// What the scenes share: patterns, a workshop and its people, and ways to read their tally and
// their screens.
import calls { Edit }
import test_tabs { BrowserTab, css }
import time { Date }
import server/scenarios { TestClient, anonymous, checkpoint, move_clock }
import ../share/yarns { usual_yarns }
import ../site/src/hands_free { Voice }
import ./account { mailed_code, signed_in }
import ./history
import ./looms { Seating }
import ./people { id_of, invited }
import ./plans { Plan }
import ./reset
import ./rugs { RugDetail }
import ./tally { Line }
import ./weaving { Bench }

// ## Patterns

// This is the default. It isn't symmetrical, so a side or a row that's mixed up gives a different
// answer.
pub const sampler = """
  RRRRRBBBBBCCCCR
  BBCCCCCCCRRRRRR
  CRRRRRRRRRRBBBB
  GGGGGGGGGGGGGRR
  """

// Each weaver has two runs in each row. The long rug begins with the same rows.
pub const garden = "3R 2B 3G 2Y\n2B 3R 2Y 3G"
pub const long_rug: List<Text> = garden.lines().map(row => Text(row)) + ["5R 5B", "5G 5Y", "10R"]

pub const stripes = "6R\n6B\n6G"

pub fn plan_of(pattern: Str, title: Str = "Garden") -> Plan {
  Plan { title, pattern, yarns: usual_yarns }
}

pub fn add_rug(designer: TestClient, pattern: Str = sampler, title: Str = "Garden") -> Text {
  designer.send(Server.plans.add(plan_of(pattern, title: title)))
}

// ## A workshop

pub data Workshop {
  dina: TestClient,
  ana: TestClient,
  bea: TestClient,
  ana_id: Text,
  bea_id: Text,
  rug: Text,
}

// Dina designs a rug, and seats Ana on its left and Bea on its right.
pub fn open_workshop(pattern: Str = sampler, split: Int? = none) -> Workshop {
  (dina, _) = invited("Dina", :designer)
  ((ana, ana_id), (bea, bea_id)) = (invited("Ana"), invited("Bea"))
  rug = add_rug(dina, pattern: pattern)
  shop = Workshop { dina, ana, bea, ana_id, bea_id, rug }
  shop.assign(shop.ana_id, shop.bea_id, split: split)
  shop
}

pub fn open_garden() -> Workshop { open_workshop(pattern: garden) }

// Ana has 4 knots of each row and Bea has 2, so that a mix-up shows in their figures.
pub fn open_uneven() -> Workshop { open_workshop(pattern: stripes, split: 4) }

// Her address sorts before the first Bea's.
pub fn second_bea(name: Str = "Bea") -> (TestClient, Text) {
  (admin, since) = (signed_in("admin"), checkpoint())
  admin.send(Server.people.invite(name, "b2@example.com", :weaver))
  anonymous().send(Server.reset.set_password(mailed_code("b2", since), "a-password"))
  (signed_in("b2"), id_of(admin, "b2"))
}

// Row 1 is woven. A second Bea has then replaced Ana, and marked her part of row 2.
pub fn with_two_beas() -> Workshop {
  (shop, (bea, bea_id)) = (open_uneven(), second_bea())
  shop.weave(1)
  shop.assign(bea_id, shop.bea_id)
  shop.finish(bea)
  shop
}

// Ana and Bea have woven row 1 of Garden and of three more rugs, and Cy has replaced Ana at two.
pub fn with_four_rugs() -> Workshop {
  (shop, (_, cy_id)) = (open_uneven(), invited("Cy"))
  shop.weave(1)
  for (title, split) in [("Runner", 1), ("Border", 2), ("Runner", 5)] {
    other = Workshop { ..shop, rug: add_rug(shop.dina, pattern: stripes, title: title) }
    other.assign(shop.ana_id, shop.bea_id, split: split)
    other.weave(1)
    if title == "Runner" { other.assign(cy_id, shop.bea_id) }
  }

  shop
}

// ## Calls to its server

pub fn Workshop.detail(self) -> RugDetail { @dina.send(Server.rugs.detail(@rug)) }

// The latest entry comes first.
pub fn Workshop.history(self) -> List<Text> {
  @dina.send(Server.history.latest(@rug)).map(entry => entry.text)
}

pub fn Workshop.save(self, plan: Plan) {
  was = @dina.send(Server.plans.saved(@rug)).plan
  _ = @dina.send(Server.plans.update(@rug, Edit.of(was, plan)))
}

pub fn Workshop.assign(self, left_id: Str, right_id: Str, split: Int? = none) {
  was = @detail().seating
  now = Seating { loom_name: "Window loom", left_id, right_id, split: split else was.split }
  _ = @dina.send(Server.looms.assign(@rug, Edit.of(was, now)))
}

pub fn Workshop.set_paused(self, is_paused: Bool) {
  @dina.send(Server.looms.set_paused(@rug, is_paused))
}

pub fn Workshop.bench(self, weaver: TestClient) -> Bench { weaver.send(Server.weaving.bench(@rug)) }

pub fn Workshop.finish(self, weaver: TestClient) {
  weaver.send(Server.weaving.finish(@rug, @bench(weaver).turn))
}

pub fn Workshop.take_back(self, weaver: TestClient) {
  weaver.send(Server.weaving.take_back(@rug, @bench(weaver).turn))
}

pub fn Workshop.unpick(self, weaver: TestClient, rows: Size) {
  weaver.send(Server.weaving.unpick(@rug, @bench(weaver).turn, rows))
}

pub fn Workshop.withdraw(self, weaver: TestClient) {
  weaver.send(Server.weaving.withdraw(@rug, @bench(weaver).turn))
}

pub fn Workshop.weave(self, rows: Int) {
  for _ in 0..rows {
    @finish(@ana)
    @finish(@bea)
  }
}

// Sets the server's clock. Everyone signs in again, since her session may have ended.
pub fn Workshop.at(self, moment: Str) -> Workshop {
  move_clock((time.parse(moment) else panic("that's no time")) - Moment.from_ms(checkpoint().at))
  Workshop { ..self, dina: signed_in("Dina"), ana: signed_in("Ana"), bea: signed_in("Bea") }
}

// ## The tally

// `day` is a month and a day of 2027, such as "03-31".
pub fn date(day: Str) -> Date { Date.parse("2027-{day}") else panic("that's no date") }

// Each weaver's figures in all.
pub fn totals(viewer: TestClient, first: Str = "03-01", last: Str = "03-31") -> List<Text> {
  sent = viewer.send(Server.tally.for_period(first: date(first), last: date(last)))
  sent.weavers.map(weaver => "{weaver.name} {figures_in(weaver.in_all)}")
}

pub fn by_rug(viewer: TestClient, first: Str = "03-01", last: Str = "03-31") -> List<Text> {
  sent = viewer.send(Server.tally.for_period(first: date(first), last: date(last)))
  sent.weavers.flat_map(weaver => {
    weaver.rugs.map(line => "{weaver.name}: {line.title} {figures_in(line)}")
  })
}

fn figures_in(line: Line) -> Text { "{line.tied}, {line.unpicked}, {line.net}" }

// ## A weaver's screen

pub fn Workshop.open_bench(self, weaver: TestClient) -> BrowserTab {
  weaver.open_tab("/weave/{@rug}")
}

// Ana's, and then Bea's.
pub fn Workshop.open_benches(self) -> (BrowserTab, BrowserTab) {
  (@open_bench(@ana), @open_bench(@bea))
}

// These read her screen as it is. A test waits first if someone else's change has to reach it.
pub fn runs_on(tab: BrowserTab) -> Text { tab.texts(css(".run .words")).join(", ") }
pub fn current_run(tab: BrowserTab) -> Text { tab.texts(css(".run[aria-current] .words")).join("") }
pub fn warnings_on(tab: BrowserTab) -> List<Text> { tab.texts(css(".alert.warning")) }

// Opens her dialog, and closes it again.
pub fn warnings_in_dialog(tab: BrowserTab) -> List<Text> {
  tab.click("Report unpicking")
  warnings = tab.texts(css("dialog .alert.warning"))
  tab.click("Close")
  warnings
}

// A test that says `with Voice = SilentVoice {}` can ask what has been `spoken`.
pub data SilentVoice {}

pub SilentVoice is Voice {
  fn say(self, _words: Str) {}
}

pub fn spoken() -> List<Text> { Voice.say.calls.map(call => Text(call.args.words)) }
