import test_tabs { open_tab }
import server/scenarios
import ./account { join_by_form }
import ./main { play }

test "someone who has just joined has no rugs" with scenarios, test_tabs {
  play(() => {
    tab = open_tab("/")
    join_by_form(tab, "Ana")
    expect tab.is_visible("No rugs yet")
  })
}
