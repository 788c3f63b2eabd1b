// A weaver is given a side that someone else had, partway through a row.
import test_tabs { BrowserTab, css }
import server/scenarios { wait }
import ../site/src/hands_free { Voice }
import ./main { play }
import ./people { invited }
import ./workshop { SilentVoice, open_workshop, spoken, stripes, warnings_on }

with scenarios, test_tabs

const left_warning = "You've taken over the left part of row 2. Some of it may already be tied."
const right_warning = "You've taken over the right part of row 2. Some of it may already be tied."

test "a newcomer is warned until she marks her part, and her partner stays on her run" {
  play(() => {
    (shop, (cy, cy_id)) = (open_workshop(), invited("Cy"))
    shop.weave(1)
    bea = shop.open_bench(shop.bea)
    bea.press("right")
    shop.assign(cy_id, shop.bea_id)
    shop.assign(cy_id, shop.bea_id, split: 2)
    tab = shop.open_bench(cy)
    wait(3s)
    expect warnings_on(tab) == [left_warning]
    expect warnings_on(bea).is_empty() and bea.count(css(".run.tied")) == 1

    shop.finish(cy)
    wait(3s)
    expect warnings_on(tab).is_empty()
    shop.take_back(cy)
    wait(3s)
    expect warnings_on(tab).is_empty()
  })
}

test "weavers who swap are both warned, but not when they first sit down or on the next row" {
  play(() => {
    shop = open_workshop(pattern: stripes)
    (ana, bea) = shop.open_benches()
    wait(3s)
    expect warnings_on(ana).is_empty() and warnings_on(bea).is_empty()
    shop.weave(1)
    shop.assign(shop.bea_id, shop.ana_id)
    wait(3s)
    expect warnings_on(ana) == [right_warning] and warnings_on(bea) == [left_warning]
    shop.finish(shop.bea)
    wait(3s)
    expect warnings_on(ana) == [right_warning]
    shop.finish(shop.ana)
    wait(3s)
    expect warnings_on(ana).is_empty() and warnings_on(bea).is_empty()
  })
}

test "her warning hides no other, on screen or aloud" with Voice = SilentVoice {} {
  play(() => {
    (shop, (cy, cy_id)) = (open_workshop(pattern: stripes), invited("Cy"))
    (split, other) = each(
      (3, "Unpicking was reported. You both start row 2 again."),
      (2, "The designer has changed row 2. Check any knots that you'd already tied in it."),
    )
    shop.weave(2)
    shop.unpick(shop.bea, 1)
    shop.set_paused(true)
    shop.assign(cy_id, shop.bea_id, split: split)
    shop.set_paused(false)
    tab = shop.open_bench(cy)
    tab.click("Read aloud")
    wait(3s)
    expect warnings_on(tab) == [other, left_warning]
    expect spoken()[0] == "{other} {left_warning} {split} blue."
  })
}

test "a weaver who comes back to her run hears the warning once" with Voice = SilentVoice {} {
  play(() => {
    (shop, (_, cy_id)) = (open_workshop(pattern: "6R\nRBG 3Y"), invited("Cy"))
    shop.weave(1)
    ana = shop.open_bench(shop.ana)
    ana.press("right")
    shop.assign(cy_id, shop.bea_id)
    shop.assign(shop.ana_id, shop.bea_id)
    ana.reload()
    ana.click("Read aloud")
    ana.press("right")
    expect spoken() == ["{left_warning} 1 blue.", "1 green. Last run."]
  })
}
