import server/scenarios { anonymous }
import ../share/yarns { position }
import ./account { joined }
import ./main { play }
import ./people { invited }
import ./rugs
import ./workshop { add_rug, garden, plan_of }

with scenarios

test "only a designer adds a rug, or sees its pattern" {
  play(() => {
    ((dina, _), stranger) = (invited("dina", :designer), joined("mal"))
    _ = add_rug(dina)
    expect dina.send(Server.rugs.list())[0].thumbnail.rows.join("\n") == garden
    expect stranger.send(Server.rugs.list()).is_empty()
    expect stranger.send(Server.plans.add(plan_of(garden))) fails e and e.kind is :forbidden
    expect anonymous().send(Server.rugs.list()) fails e and e.kind is :signed_out
  })
}

test "the server refuses a ragged pattern, or two colors with one name" {
  play(() => {
    (dina, _) = invited("dina", :designer)
    expect dina.send(Server.plans.add(plan_of("RRR\nBB"))) fails e
      and e.message == "Line 2 has 2 knots, but the first row has 3."

    var plan = plan_of(garden)
    plan.yarns[position('B')].name = "Red "
    expect dina.send(Server.plans.add(plan)) fails e
      and e.message == "Two colors are called “red”. Give each its own name."
  })
}
