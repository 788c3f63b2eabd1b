import test_tabs { css }
import server/scenarios { wait }
import ./account { signed_in }
import ./main { play }
import ./people { invited }
import ./rug { seated_rug }
import ./workshop { Workshop, add_rug, open_workshop, plan_of, warnings_on }

with scenarios

test "a designer assigns two different weavers, and gives one a larger part" with test_tabs {
  play(() => {
    shop = open_workshop()
    tab = shop.dina.open_tab("/rugs/{add_rug(shop.dina)}")
    tab.click("Assign weavers")
    expect tab.is_visible("8 knots on the left, 7 on the right")
    tab.type("Left weaver", "Bea (bea@example.com)")
    tab.click("Assign")
    expect tab.is_visible("Choose a weaver.")
    tab.type("Right weaver", "Bea (bea@example.com)")
    tab.click("Assign")
    expect tab.is_visible("Choose two different weavers.")

    tab.type("Right weaver", "Ana (ana@example.com)")
    tab.type("Where their parts meet", "10")
    tab.click("Assign")
    expect tab.texts(css(".seats div"))
      == ["Bea On the left, knots 1 to 10", "Ana On the right, knots 11 to 15"]

    wait(1s)
    tab.click("Pause")
    expect tab.is_visible("Paused")
    wait(1s)
    tab.click("Resume")
    expect tab.is_visible("On the loom")
  })
}

test "a new division waits for the next row, unless the loom is paused" with test_tabs {
  play(() => {
    shop = open_workshop()
    shop.assign(shop.ana_id, shop.bea_id, split: 3)
    expect shop.detail().progress.split == 8 and shop.detail().seating.split == 3
    tab = shop.dina.open_tab("/rugs/{shop.rug}")
    expect tab.is_visible("On the left, knots 1 to 8")
    expect tab.is_visible("From the next row, the left weaver has 3 knots.")

    shop.set_paused(true)
    shop.assign(shop.ana_id, shop.bea_id, split: 4)
    expect shop.detail().progress.split == 4
    shop.set_paused(false)
    expect shop.open_bench(shop.bea).has_text(css(".alert"), "Check any knots")
  })
}

// Row 2 is divided 4 and 2, and the left weaver is to have 1 knot from the next row.
fn with_division_waiting() -> Workshop {
  shop = open_workshop(pattern: "6R\n5B C\n6G", split: 4)
  shop.weave(1)
  shop.assign(shop.ana_id, shop.bea_id, split: 1)
  shop
}

test "replacing a weaver or renaming the loom in a pause leaves a division waiting" with test_tabs {
  play(() => {
    (shop, (cy, cy_id)) = (with_division_waiting(), invited("Cy"))
    bea = shop.open_bench(shop.bea)
    bea.press("right")
    shop.set_paused(true)
    shop.assign(cy_id, shop.bea_id)
    was = shop.detail().seating
    renamed = Edit.of(was, Seating { ..was, loom_name: "Door loom" })
    _ = shop.dina.send(Server.looms.assign(shop.rug, renamed))
    shop.set_paused(false)
    expect shop.detail().seats.map(seat => seat.part.size()) == [4, 2]
    wait(3s)
    expect warnings_on(bea).is_empty() and bea.count(css(".run.tied")) == 1

    shop.finish(cy)
    shop.finish(shop.bea)
    expect shop.detail().seats.map(seat => seat.part.size()) == [1, 5]
  })
}

test "so does changing the row on the loom, unless it's removed" {
  play(() => {
    shop = with_division_waiting()
    shop.set_paused(true)
    shop.save(plan_of("6R\n6Y\n6G"))
    expect shop.detail().progress.split == 4 and shop.detail().seating.split == 1
    for pattern in ["6R", "6R\n6B"] { shop.save(plan_of(pattern)) }
    expect shop.detail().progress.split == 1
  })
}

const ana_stays =
  "Ana has finished her part of row 1, so she can't change sides until the next row."

test "a weaver who has finished her part can't swap sides until the next row" with test_tabs {
  play(() => {
    shop = open_workshop()
    shop.finish(shop.ana)
    tab = shop.dina.open_tab("/rugs/{shop.rug}")
    tab.click("Assign weavers")
    tab.type("Left weaver", "Bea (bea@example.com)")
    tab.type("Right weaver", "Ana (ana@example.com)")
    tab.click("Assign")
    expect tab.is_visible(ana_stays)

    shop.finish(shop.bea)
    wait(2s)
    tab.click("Assign")
    expect shop.bench(shop.ana).turn.side is :right
  })
}

test "a weaver who is replaced leaves her mark, and can't come back for the other part" {
  play(() => {
    (shop, (cy, cy_id)) = (open_workshop(), invited("Cy"))
    shop.finish(shop.ana)
    shop.assign(cy_id, shop.bea_id)
    shop.finish(cy)
    expect shop.assign(cy_id, shop.ana_id) fails e and e.message == ana_stays
    shop.finish(shop.bea)
    expect shop.bench(cy).progress.woven == 1
  })
}

test "a mark that was saved with no name counts as that of the weaver on its side" {
  swapped = Loom { name: "", left_id: "bea", right_id: "ana" }
  expect check_row_stays_shared(
    State {},
    seated_rug(finished: each(:left, :right)),
    swapped,
  ) fails _
  expect check_row_stays_shared(State {}, seated_rug(), swapped) succeeds
}

test "a weaver whose mark has no name keeps her seat, and her partner can still be replaced" {
  rug = seated_rug(finished: :left)
  stand_in = Loom { name: "", left_id: "cy", right_id: "bea" }
  expect check_row_stays_shared(State {}, rug, stand_in) fails e
    and e.message.contains("can't be replaced")
  new_partner = Loom { name: "", left_id: "ana", right_id: "cy" }
  expect check_row_stays_shared(State {}, rug, new_partner) succeeds
}

test "each weaver has to have a knot, and an account that works" {
  play(() => {
    shop = open_workshop()
    for split in [-1, 0, 15] {
      expect shop.assign(shop.ana_id, shop.bea_id, split: split) fails e
        and e.message == "Give the left weaver from 1 to 14 knots."
    }

    expect shop.assign("nobody", shop.bea_id) fails e and e.message == "Choose a weaver."
    shop.dina.send(Server.people.set_disabled(shop.bea_id, true))
    expect shop.assign(shop.ana_id, shop.bea_id) fails e and e.message.contains("disabled")
    expect shop.dina.send(Server.looms.candidates()).map(it => it.name) == ["Admin", "Ana", "Dina"]
  })
}

test "another designer can look but not change, and an admin can do both" with test_tabs {
  play(() => {
    (shop, (dora, _)) = (open_workshop(), invited("Dora", :designer))
    tab = dora.open_tab("/rugs/{shop.rug}")
    expect tab.is_visible("Knots by color")
    expect not tab.is_visible("Assign weavers") and not tab.is_visible("Pause")

    same = Edit.of(shop.detail().seating, shop.detail().seating)
    for other in [dora, copy shop.ana] {
      expect other.send(Server.looms.assign(shop.rug, same)) fails e and e.kind is :forbidden
      expect other.send(Server.looms.set_paused(shop.rug, true)) fails e and e.kind is :forbidden
    }

    expect shop.ana.send(Server.looms.candidates()) fails e and e.kind is :forbidden
    signed_in("admin").send(Server.looms.set_paused(shop.rug, true))
    expect shop.detail().stage is :paused
  })
}
