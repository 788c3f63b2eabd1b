// The example in README.md, once its weavers have accounts.
import test_tabs { css }
import server/scenarios { wait }
import ./account { signed_in }
import ./main { play }
import ./people { invited }
import ./workshop { garden, runs_on, totals }

test "a first row is woven as README.md says" with scenarios, test_tabs {
  play(() => {
    (admin, weavers) = (signed_in("admin"), [invited("Ana").0, invited("Bea").0])
    you = admin.open_tab("/")
    you.click("New rug")
    you.type("Name of the rug", "Garden")
    you.type("Pattern", garden)
    you.click("Save the rug")
    you.click("Assign weavers")
    you.type("Left weaver", "Ana (ana@example.com)")
    you.type("Right weaver", "Bea (bea@example.com)")
    you.click("Assign")

    (ana, bea) = (weavers[0].open_tab("/"), weavers[1].open_tab("/"))
    for tab in [ana, bea] {
      tab.click("Weave Garden")
      expect tab.texts(css("h1")) == ["Row 1 of 2"]
    }

    expect runs_on(ana) == "3 red, 2 blue" and runs_on(bea) == "3 green, 2 yellow"
    ana.click("I've finished row 1")
    wait(3s)
    expect ana.is_visible("Waiting for Bea")
    expect bea.is_visible("Ana has finished, and is waiting for you.")

    bea.click("I've finished row 1")
    wait(3s)
    for tab in [ana, bea] { expect tab.texts(css("h1")) == ["Row 2 of 2"] }
    expect runs_on(ana) == "2 blue, 3 red" and runs_on(bea) == "2 yellow, 3 green"
    expect you.texts(css(".stats dd")) == ["1 of 2", "50%", "10"]
    expect totals(admin) == ["Ana 5, 0, 5", "Bea 5, 0, 5"]
  })
}
