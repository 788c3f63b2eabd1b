// Which of a weaver's presses are ignored after what. bounce.tests compares the keys with a model.
import test_tabs { css }
import server/scenarios { wait }
import ./main { play }
import ./workshop { current_run, open_garden }

with scenarios, test_tabs

test "after she taps to take her mark back, nothing marks or takes a tap, but Previous steps" {
  play(() => {
    shop = open_garden()
    ana = shop.open_bench(shop.ana)
    ana.press("pagedown")
    ana.click("I've finished row 1")
    wait(3s)
    ana.click("I pressed too soon")
    wait(500ms)
    expect ana.is_disabled("I've finished row 1") and ana.is_disabled("From the right")
    expect ana.is_disabled(css("#run-0")) and ana.is_disabled(css("#run-1"))
    ana.press("pagedown")
    expect current_run(ana) == "2 blue" and shop.detail().progress.finished is none
    ana.press("pageup")
    expect current_run(ana) == "3 red"
  })
}

test "Next is dropped just after she's moved to the other side" {
  play(() => {
    shop = open_garden()
    ana = shop.open_bench(shop.ana)
    wait(1s)  // Her page doesn't follow the loom until it has connected.
    shop.assign(shop.bea_id, shop.ana_id)
    wait(700ms)
    ana.press("pagedown")
    wait(3s)
    expect current_run(ana) == "3 green"
    ana.press("pagedown")
    expect current_run(ana) == "2 yellow"
  })
}
