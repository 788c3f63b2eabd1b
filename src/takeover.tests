// A weaver is given a side that someone else had, partway through a row.
import test_tabs { BrowserTab, css }
import server/scenarios { wait }
import ../site/src/hands_free { Voice }
import ./bench { SilentVoice }
import ./main { play }
import ./people { invited }
import ./workshop { open_workshop, stripes }

with scenarios, test_tabs

const left_warning = "You've taken over the left part of row 2. Some of it may already be tied."
const right_warning = "You've taken over the right part of row 2. Some of it may already be tied."

pub fn warnings_on(tab: BrowserTab) -> List<Text> {
  wait(3s)
  tab.texts(css(".alert.warning"))
}

test "a newcomer is warned until she marks her part, and her partner stays on her run" {
  play(() => {
    (shop, (cy, cy_id)) = (open_workshop(), invited("Cy"))
    shop.weave(1)
    bea = shop.bea.open_tab("/weave/{shop.rug}")
    bea.press("right")
    shop.assign(cy_id, shop.bea_id)
    shop.assign(cy_id, shop.bea_id, split: 2)
    tab = cy.open_tab("/weave/{shop.rug}")
    expect warnings_on(tab) == [left_warning]
    expect warnings_on(bea).is_empty() and bea.count(css(".run.tied")) == 1

    shop.finish(cy)
    expect warnings_on(tab).is_empty()
    shop.take_back(cy)
    expect warnings_on(tab).is_empty()
  })
}

test "weavers who swap are both warned, but not when they first sit down or on the next row" {
  play(() => {
    shop = open_workshop(pattern: stripes)
    (ana, bea) = (shop.ana.open_tab("/weave/{shop.rug}"), shop.bea.open_tab("/weave/{shop.rug}"))
    expect warnings_on(ana).is_empty() and warnings_on(bea).is_empty()
    shop.weave(1)
    shop.assign(shop.bea_id, shop.ana_id)
    expect warnings_on(ana) == [right_warning] and warnings_on(bea) == [left_warning]
    shop.finish(shop.bea)
    expect warnings_on(ana) == [right_warning]
    shop.finish(shop.ana)
    expect warnings_on(ana).is_empty() and warnings_on(bea).is_empty()
  })
}

test "her warning hides no other, on screen or aloud" with Voice = SilentVoice {} {
  play(() => {
    (shop, (cy, cy_id)) = (open_workshop(pattern: stripes), invited("Cy"))
    (split, other) = each(
      (3, "Unpicking was reported. You both start row 2 again."),
      (2, "The designer has changed row 2. Check any knots that you'd already tied in it."),
    )
    shop.weave(2)
    shop.unpick(shop.bea, 1)
    shop.set_paused(true)
    shop.assign(cy_id, shop.bea_id, split: split)
    shop.set_paused(false)
    tab = cy.open_tab("/weave/{shop.rug}")
    tab.click("Read aloud")
    expect warnings_on(tab) == [other, left_warning]
    expect Voice.say.calls[0].args.words == "{other} {left_warning} {split} blue."
  })
}

test "a weaver who comes back to her run hears the warning once" with Voice = SilentVoice {} {
  play(() => {
    (shop, (_, cy_id)) = (open_workshop(pattern: "6R\nRBG 3Y"), invited("Cy"))
    shop.weave(1)
    ana = shop.ana.open_tab("/weave/{shop.rug}")
    ana.press("right")
    shop.assign(cy_id, shop.bea_id)
    shop.assign(shop.ana_id, shop.bea_id)
    ana.reload()
    ana.click("Read aloud")
    ana.press("right")
    expect Voice.say.calls.map(call => Text(call.args.words))
      == ["{left_warning} 1 blue.", "1 green. Last run."]
  })
}
