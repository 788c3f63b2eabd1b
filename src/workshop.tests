// The people and the rug that the scenes share.
import calls { Edit }
import time
import server/scenarios { TestClient, checkpoint, move_clock }
import ../share/yarns { usual_yarns }
import ./account { signed_in }
import ./looms { Seating }
import ./people { invited }
import ./plans { Plan }
import ./rugs { RugDetail }
import ./weaving { Bench }

// It isn't symmetrical, so a side or a row that's mixed up gives a different answer.
pub const garden = """
  RRRRRBBBBBCCCCR
  BBCCCCCCCRRRRRR
  CRRRRRRRRRRBBBB
  GGGGGGGGGGGGGRR
  """

pub const stripes = "6R\n6B\n6G"

pub fn plan_of(pattern: Str, title: Str = "Garden") -> Plan {
  Plan { title, pattern, yarns: usual_yarns }
}

pub fn add_rug(designer: TestClient, pattern: Str = garden, title: Str = "Garden") -> Text {
  designer.send(Server.plans.add(plan_of(pattern, title: title)))
}

pub data Workshop {
  dina: TestClient,
  ana: TestClient,
  bea: TestClient,
  ana_id: Text,
  bea_id: Text,
  rug: Text,
}

// Dina designs a rug, and seats Ana on its left and Bea on its right.
pub fn open_workshop(pattern: Str = garden, split: Int? = none) -> Workshop {
  (dina, _) = invited("Dina", :designer)
  ((ana, ana_id), (bea, bea_id)) = (invited("Ana"), invited("Bea"))
  rug = add_rug(dina, pattern: pattern)
  shop = Workshop { dina, ana, bea, ana_id, bea_id, rug }
  shop.assign(shop.ana_id, shop.bea_id, split: split)
  shop
}

// Ana has 4 knots of each row and Bea has 2, so that a mix-up shows in their figures.
pub fn open_uneven() -> Workshop { open_workshop(pattern: stripes, split: 4) }

pub fn Workshop.detail(self) -> RugDetail { @dina.send(Server.rugs.detail(@rug)) }

pub fn Workshop.assign(self, left_id: Str, right_id: Str, split: Int? = none) {
  was = @detail().seating
  now = Seating { loom_name: "Window loom", left_id, right_id, split: split else was.split }
  _ = @dina.send(Server.looms.assign(@rug, Edit.of(was, now)))
}

pub fn Workshop.set_paused(self, is_paused: Bool) {
  @dina.send(Server.looms.set_paused(@rug, is_paused))
}

pub fn Workshop.bench(self, weaver: TestClient) -> Bench { weaver.send(Server.weaving.bench(@rug)) }

pub fn Workshop.finish(self, weaver: TestClient) {
  weaver.send(Server.weaving.finish(@rug, @bench(weaver).turn))
}

pub fn Workshop.take_back(self, weaver: TestClient) {
  weaver.send(Server.weaving.take_back(@rug, @bench(weaver).turn))
}

pub fn Workshop.unpick(self, weaver: TestClient, rows: Size) {
  weaver.send(Server.weaving.unpick(@rug, @bench(weaver).turn, rows))
}

pub fn Workshop.withdraw(self, weaver: TestClient) {
  weaver.send(Server.weaving.withdraw(@rug, @bench(weaver).turn))
}

pub fn Workshop.weave(self, rows: Int) {
  for _ in 0..rows {
    @finish(@ana)
    @finish(@bea)
  }
}

// Sets the server's clock. Everyone signs in again, since her session may have ended.
pub fn Workshop.at(self, moment: Str) -> Workshop {
  move_clock((time.parse(moment) else panic("that's no time")) - Moment.from_ms(checkpoint().at))
  Workshop { ..self, dina: signed_in("Dina"), ana: signed_in("Ana"), bea: signed_in("Bea") }
}
