import test_tabs { css }
import server/scenarios
import ./main { play }
import ./people { invited }
import ./workshop { add_rug, open_workshop }

test "the history says who unpicked what and why, and joins rows woven in a streak"
    with scenarios, test_tabs {
  play(() => {
    shop = open_workshop()
    shop.weave(3)
    bea = shop.open_bench(shop.bea)
    bea.click("Report unpicking")
    bea.type("Finished rows taken out", "2")
    bea.type("Why (optional)", "Wrong blue")
    bea.click("Move us both back")
    shop.weave(1)
    shop.finish(shop.ana)
    shop.unpick(shop.ana, 0)
    for is_paused in [true, true, false] { shop.set_paused(is_paused) }

    expect shop.dina.open_tab("/rugs/{shop.rug}").texts(css(".history div")) == [
      "Dina resumed the weaving",
      "Dina paused the loom",
      "Ana reported row 3 unpicked before it was finished",
      "Row 2 was woven",
      "Bea reported 2 rows unpicked, back to row 2 “Wrong blue”",
      "Rows 1 to 3 were woven",
      "Dina assigned Ana and Bea",
    ]
    expect shop.dina.send(Server.history.latest(add_rug(shop.dina))).is_empty()
    expect invited("Cy").0.send(Server.history.latest(shop.rug)) fails e and e.kind is :not_found
  })
}

test "only the latest twelve entries are sent" with scenarios {
  play(() => {
    shop = open_workshop()
    for turn in 0..13 { shop.set_paused(turn % 2 == 0) }
    entries = shop.ana.send(Server.history.latest(shop.rug))
    expect entries.size == 12 and entries[0].text == "Dina paused the loom"
  })
}
