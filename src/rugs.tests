import test_tabs { BrowserTab, css, open_tab }
import server/scenarios { wait }
import ./account { join_by_form }
import ./main { play }
import ./people { invited }
import ./rug { seated_rug }
import ./workshop { add_rug, open_workshop }

test "someone who has just joined has no rugs" with scenarios, test_tabs {
  play(() => {
    tab = open_tab("/")
    join_by_form(tab, "Ana")
    expect tab.is_visible("No rugs yet")
  })
}

test "a rug is drawn in its colors, with its first row at the bottom" with scenarios, test_tabs {
  play(() => {
    (dina, _) = invited("Dina", :designer)
    _ = add_rug(dina, pattern: "RRB\nBRR")
    tab = dina.open_tab("/")
    expect tab.is_visible("Designed by Dina") and tab.is_visible("0 of 2 rows woven")
    expect tab.attribute(css(`path[fill="#ad2e27ff"]`), "d") == "M0 1h2v1h-2zM1 0h2v1h-2z"
    expect tab.attribute(css(`path[fill="#2f5d9bff"]`), "d") == "M2 1h1v1h-1zM0 0h1v1h-1z"
  })
}

test "each person's first screen lists her rugs, with those on the loom first"
    with scenarios, test_tabs {
  play(() => {
    shop = open_workshop()
    _ = add_rug(shop.dina, title: "Runner")
    shop.weave(1)
    shop.finish(shop.ana)
    expect shop.dina.open_tab("/").texts(css(".tile")) == [
      "Garden On the loom Designed by Dina 1 of 4 rows woven",
      "Runner Needs weavers Designed by Dina 0 of 4 rows woven",
    ]
    expect shop.ana.open_tab("/").texts(css(".tile"))
      == ["Garden On the loom Waiting for Bea 1 of 4 rows woven"]

    bea = shop.bea.open_tab("/")
    expect bea.is_visible("Ana is waiting for you") and not bea.is_visible("New rug")
    bea.click("Weave Garden")
    expect bea.is_visible("I've finished row 2")
    bea.visit(each("/rugs/new", "/rugs/{shop.rug}"))
    expect bea.is_visible("Only a designer can do that.")
  })
}

test "a new rug needs all of its knots" with scenarios, test_tabs {
  play(() => {
    (dina, _) = invited("Dina", :designer)
    tab = dina.open_tab("/rugs/{add_rug(dina)}")
    expect tab.is_visible("15 knots by 4 rows, designed by Dina")
    expect tab.texts(css(".stats dd")) == ["0 of 4", "0%", "60"]
    expect yarn_counts(tab) == ["red 24 0 24", "green 13 0 13", "cream 12 0 12", "blue 11 0 11"]
  })
}

test "the designer's figures and drawing follow the weavers" with scenarios, test_tabs {
  play(() => {
    shop = open_workshop()
    tab = shop.dina.open_tab("/rugs/{shop.rug}")
    shop.weave(1)
    shop.finish(shop.bea)
    wait(2s)
    expect tab.texts(css(".stats dd")) == ["1 of 4", "36%", "38"]
    expect yarn_counts(tab) == ["red 12 12 24", "green 13 0 13", "cream 7 5 12", "blue 6 5 11"]
    expect tab.texts(css(".seats .status")) == ["On row 2", "Finished row 2"]
    expect tab.attribute(css(".untied:not(.row-part)"), "height") == "2"
    faded = css(".row-part.untied")
    expect ["x", "y", "width"].map(name => tab.attribute(faded, name) else "") == ["0", "2", "8"]

    shop.unpick(shop.ana, 1)
    wait(2s)
    expect tab.texts(css(".stats dd")) == ["0 of 4", "0%", "60"]

    shop.weave(4)
    wait(2s)
    expect tab.texts(css(".stats dd")) == ["4 of 4", "100%", "0"]
    expect tab.is_visible("Finished") and tab.count(css(".untied")) == 0
  })
}

test "knots from before the tally are listed as that, after the weavers'" {
  var db = State {}
  db.names.put("cy", "Cy")
  db.markers.put(("1", 1), credit.Markers { split: 3, left_id: none, right_id: "cy" })
  credits = list_credits(db, "1", seated_rug(woven: 2, finished: :left))
  expect credits.map(it => "{it.name} {it.knots}") == ["Cy 2", "Before the tally 11"]
}

// Each color with its knots still needed, tied and in all.
fn yarn_counts(tab: BrowserTab) -> List<Text> {
  tab.texts(css(`[aria-label="Knots by color"] tbody td`))
    .filter(cell => not cell.is_empty())
    .chunks(4)
    .map(cells => cells.join(" "))
}
