// The weavers' figures. Each scene starts on 1 March 2027, with 4 knots for Ana and 2 for Bea.
import calls { Seen }
import server/scenarios { TestClient, anonymous, kill, start }
import ./main { play, play_in }
import ./people { invited }
import ./plans
import ./workshop {
  by_rug, date, open_uneven, plan_of, second_bea, stripes, totals, with_four_rugs, with_two_beas,
}

with scenarios

test "a mark counts once, as its row was divided, and outlasts a restart" {
  play(() => {
    shop = open_uneven()
    expect totals(shop.dina).is_empty()
    for _ in 0..2 { shop.finish(shop.ana) }
    expect totals(shop.dina) == ["Ana 4, 0, 4"]
    for _ in 0..2 { shop.take_back(shop.ana) }
    expect totals(shop.dina) == ["Ana 0, 0, 0"]
    shop.weave(1)
    shop.assign(shop.ana_id, shop.bea_id, split: 3)
    shop.weave(2)
    expect totals(shop.dina) == ["Ana 11, 0, 11", "Bea 7, 0, 7"]
    kill()
    start([])
    expect totals(shop.dina) == ["Ana 11, 0, 11", "Bea 7, 0, 7"]
  })
}

test "a report takes knots from whoever tied them, and a withdrawal gives them back" {
  play(() => {
    (shop, (cy, cy_id)) = (open_uneven(), invited("Cy"))
    shop.weave(1)
    shop.assign(shop.bea_id, shop.ana_id)
    shop.weave(1)
    shop.assign(shop.bea_id, cy_id)
    shop.finish(cy)
    shop.unpick(shop.bea, 1)
    expect totals(shop.dina) == ["Ana 6, 2, 4", "Bea 6, 4, 2", "Cy 2, 2, 0"]
    shop.withdraw(shop.bea)
    expect totals(shop.dina) == ["Ana 6, 0, 6", "Bea 6, 0, 6", "Cy 2, 0, 2"]
  })
}

test "each gain or loss belongs to its own day, in the server's zone" {
  play_in("Asia/Kathmandu", () => {
    var shop = open_uneven().at("2027-03-31T23:59:00+05:45")
    shop.weave(2)
    expect totals(shop.ana) == ["Ana 8, 0, 8"]
    shop = shop.at("2027-04-01T00:01:00+05:45")
    shop.unpick(shop.bea, 2)
    expect totals(shop.ana) == ["Ana 8, 0, 8"]
    expect shop.ana.send(Server.tally.for_period()).period == month_of(date("04-01"))
    shop = shop.at("2027-04-02T09:00:00+05:45")
    shop.withdraw(shop.bea)

    expect totals(shop.ana) == ["Ana 8, 0, 8"]
    expect totals(shop.ana, first: "04-01", last: "04-01") == ["Ana 0, 8, -8"]
    expect totals(shop.ana, first: "04-02", last: "04-02") == ["Ana 0, -8, 8"]
    expect totals(shop.ana, first: "04-01", last: "04-30") == ["Ana 0, 0, 0"]
    expect totals(shop.ana, first: "04-03", last: "04-30").is_empty()
    expect totals(shop.ana, first: "04-02", last: "04-01") fails e and e.kind is :invalid
  })
}

test "a day that has ended stays as it was, even if the clock is set back into it" {
  play(() => {
    var shop = open_uneven().at("2027-03-31T23:00:00Z")
    shop.weave(1)
    shop.finish(shop.ana)
    shop = shop.at("2027-04-01T00:10:00Z")
    shop.take_back(shop.ana)
    shop = shop.at("2027-03-31T23:50:00Z")
    shop.unpick(shop.ana, 1)
    expect totals(shop.dina) == ["Ana 8, 0, 8", "Bea 2, 0, 2"]
    expect totals(shop.dina, first: "04-01", last: "04-01") == ["Ana -4, 4, -8", "Bea 0, 2, -2"]
  })
}

test "a deleted rug stays in the tally, under its last name" {
  play(() => {
    var shop = open_uneven().at("2027-03-31T12:00:00Z")
    shop.weave(1)
    shop = shop.at("2027-04-01T12:00:00Z")
    shop.unpick(shop.ana, 1)
    shop.set_paused(true)
    title = each("Garden", "Meadow")
    shop.save(plan_of(stripes, title: title))
    shop.dina.send(
      Server.plans.delete(shop.rug, Seen.of(plan_of("RRRRRR\nBBBBBB\nGGGGGG", title: title)))
    )
    expect by_rug(shop.dina) == ["Ana: {title} 4, 0, 4", "Bea: {title} 2, 0, 2"]
    expect by_rug(shop.dina, first: "04-01", last: "04-30")
      == ["Ana: {title} 0, 4, -4", "Bea: {title} 0, 2, -2"]
    expect by_rug(shop.ana) == ["Ana: Other rugs 4, 0, 4"]
  })
}

test "a weaver is sent only her own figures, and a visitor nothing" {
  play(() => {
    shop = with_two_beas()
    expect by_rug(shop.ana) == ["Ana: Other rugs 4, 0, 4"]
    sent = shop.ana.post_call(Server.tally.for_period())
    expect not ["Garden", shop.rug, "Bea", shop.bea_id, "@"].any(secret => sent.contains(secret))
    expect by_rug(shop.bea) == ["Bea: Garden 2, 0, 2"]
    expect anonymous().send(Server.tally.for_period()) fails e and e.kind is :signed_out
  })
}

test "any designer sees every weaver, in order of name and then of address" {
  play(() => {
    (shop, (eve, _), (al, al_id)) = (with_two_beas(), invited("Eve", :designer), invited("al"))
    shop.assign(shop.ana_id, al_id)
    shop.finish(al)
    shop.dina.send(Server.people.set_disabled(shop.ana_id, true))
    expect totals(eve) == ["al 2, 0, 2", "Ana 4, 0, 4", "Bea 4, 0, 4", "Bea 2, 0, 2"]
    expect eve.send(Server.tally.for_period()).weavers.map(weaver => weaver.email)
      == ["al@example.com", "ana@example.com", "b2@example.com", "bea@example.com"]
  })
}

test "the rugs that she has left share a line, and a designer has a line for each" {
  play(() => {
    shop = with_four_rugs()
    expect by_rug(shop.ana)
      == ["Ana: Border 2, 0, 2", "Ana: Garden 4, 0, 4", "Ana: Other rugs 6, 0, 6"]
    expect by_rug(shop.dina)[2..4] == ["Ana: Runner 1, 0, 1", "Ana: Runner 5, 0, 5"]
    expect totals(shop.dina) == ["Ana 12, 0, 12", "Bea 12, 0, 12"]
  })
}

const march_sheet = "/tally.csv?first=2027-03-01&last=2027-03-31"

fn sheet_for(designer: TestClient) -> List<Text> {
  reply = designer.get(march_sheet)
  expect reply.header("content-disposition").contains("tally-2027-03-01-to-2027-03-31.csv")
  text = reply.body.strip_prefix("\u{feff}") else panic("Excel needs this mark")
  csv.rows(text, ',').map(cells => cells.join("|"))
}

test "a designer downloads a line for each weaver and rug, and nobody else can" {
  play(() => {
    (shop, (eve, _)) = (with_two_beas(), invited("Eve", :designer))
    expect shop.ana.get(march_sheet).status() == 403
    expect anonymous().get(march_sheet).status() == 401
    expect eve.get("/tally.csv?first=2027-04-02&last=2027-04-01").status() == 400
    shop.dina.send(Server.people.set_disabled(shop.ana_id, true))
    shop.save(plan_of(stripes, title: "=1+1"))
    expect sheet_for(eve) == [
      "Name|Email address|Rug|Tied|Unpicked|Net",
      "Ana|ana@example.com|'=1+1|4|0|4",
      "Bea|b2@example.com|'=1+1|4|0|4",
      "Bea|bea@example.com|'=1+1|2|0|2",
    ]
  })
}

test "a weaver's name doesn't run as a formula, and a negative figure is still a number" {
  play(() => {
    name = each("=A1", "+A1", "-A1", "@A1", `=HYPERLINK("x")`)
    var shop = open_uneven().at("2027-02-28T12:00:00Z")
    (bea, bea_id) = second_bea(name: name)
    shop.assign(shop.ana_id, bea_id)
    shop.finish(bea)
    shop = shop.at("2027-03-01T12:00:00Z")
    shop.unpick(shop.ana, 0)
    expect sheet_for(shop.dina)[1..] == ["'{name}|b2@example.com|Garden|0|2|-2"]
  })
}
