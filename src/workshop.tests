// The people and the rug that the scenes share.
import server/scenarios { TestClient }
import ../share/yarns { usual_yarns }
import ./plans { Plan }

// It isn't symmetrical, so a side or a row that's mixed up gives a different answer.
pub const garden = """
  RRRRRBBBBBCCCCR
  BBCCCCCCCRRRRRR
  CRRRRRRRRRRBBBB
  GGGGGGGGGGGGGRR
  """

pub fn plan_of(pattern: Str, title: Str = "Garden") -> Plan {
  Plan { title, pattern, yarns: usual_yarns }
}

pub fn add_rug(designer: TestClient, pattern: Str = garden, title: Str = "Garden") -> Text {
  designer.send(Server.plans.add(plan_of(pattern, title: title)))
}
