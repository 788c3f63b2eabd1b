import test_tabs { BrowserTab, css, open_tab }
import server/scenarios
import ./account { join_by_form }
import ./main { play }
import ./people { invited }
import ./workshop { add_rug }

test "someone who has just joined has no rugs" with scenarios, test_tabs {
  play(() => {
    tab = open_tab("/")
    join_by_form(tab, "Ana")
    expect tab.is_visible("No rugs yet")
  })
}

test "a rug is drawn in its colors, with its first row at the bottom" with scenarios, test_tabs {
  play(() => {
    (dina, _) = invited("Dina", :designer)
    _ = add_rug(dina, pattern: "RRB\nBRR")
    tab = dina.open_tab("/")
    expect tab.is_visible("Designed by Dina") and tab.is_visible("0 of 2 rows woven")
    expect tab.attribute(css(`path[fill="#ad2e27ff"]`), "d") == "M0 1h2v1h-2zM1 0h2v1h-2z"
    expect tab.attribute(css(`path[fill="#2f5d9bff"]`), "d") == "M2 1h1v1h-1zM0 0h1v1h-1z"
  })
}

test "a new rug needs all of its knots" with scenarios, test_tabs {
  play(() => {
    (dina, _) = invited("Dina", :designer)
    tab = dina.open_tab("/rugs/{add_rug(dina)}")
    expect tab.is_visible("15 knots by 4 rows, designed by Dina")
    expect tab.texts(css(".stats dd")) == ["0 of 4", "0%", "60"]
    expect yarn_counts(tab) == ["red 24 0 24", "green 13 0 13", "cream 12 0 12", "blue 11 0 11"]
  })
}

// Each color with its knots still needed, tied and in all.
fn yarn_counts(tab: BrowserTab) -> List<Text> {
  tab.texts(css("tbody td"))
    .filter(cell => not cell.is_empty())
    .chunks(4)
    .map(cells => cells.join(" "))
}
