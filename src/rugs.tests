import test_tabs { css, open_tab }
import server/scenarios
import ./account { join_by_form }
import ./main { play }
import ./people { invited }
import ./workshop { add_rug }

test "someone who has just joined has no rugs" with scenarios, test_tabs {
  play(() => {
    tab = open_tab("/")
    join_by_form(tab, "Ana")
    expect tab.is_visible("No rugs yet")
  })
}

test "a rug is drawn in its colors, with its first row at the bottom" with scenarios, test_tabs {
  play(() => {
    (dina, _) = invited("Dina", :designer)
    _ = add_rug(dina, pattern: "RRB\nBRR")
    tab = dina.open_tab("/")
    expect tab.is_visible("Designed by Dina") and tab.is_visible("0 of 2 rows woven")
    expect tab.attribute(css(`path[fill="#ad2e27ff"]`), "d") == "M0 1h2v1h-2zM1 0h2v1h-2z"
    expect tab.attribute(css(`path[fill="#2f5d9bff"]`), "d") == "M2 1h1v1h-1zM0 0h1v1h-1z"
  })
}
