// What a weaver is told when her row is unpicked, changed or removed.
import calls { Edit }
import test_tabs { css }
import server/scenarios { wait }
import ../site/src/hands_free { Voice }
import ./bench { SilentVoice }
import ./main { play }
import ./workshop { Workshop, open_workshop, plan_of }
import ./plans

with scenarios, test_tabs

fn redraw(shop: Workshop, was: Str, now: Str) {
  _ = shop.dina.send(Server.plans.update(shop.rug, Edit.of(plan_of(was), plan_of(now))))
}

test "she's told of her partner's unpicking in a pause, and again if she goes to report it" {
  play(() => {
    shop = open_workshop()
    shop.weave(3)
    shop.set_paused(true)
    shop.unpick(shop.ana, 1)
    bea = shop.bea.open_tab("/weave/{shop.rug}")
    expect bea.is_visible("Unpicking was reported. You both start row 3 again.")
    bea.click("Report unpicking")
    expect bea.has_text(css("form"), "Unpicking back to row 3 has already been reported.")
  })
}

test "she's told if the row that she was tying is removed" {
  play(() => {
    shop = open_workshop(pattern: "4R\n4B")
    shop.weave(1)
    shop.set_paused(true)
    redraw(shop, "RRRR\nBBBB", "RRRR")
    bea = shop.bea.open_tab("/weave/{shop.rug}")
    expect bea.has_text(css("main"), "The designer has removed row 2.")
  })
}

test "a row that's added to a finished rug isn't said to have changed" {
  play(() => {
    shop = open_workshop(pattern: "4R")
    shop.weave(1)
    shop.assign(shop.ana_id, shop.bea_id, split: 1)
    redraw(shop, "RRRR", "RRRR\nBBBB")
    expect shop.bea.open_tab("/weave/{shop.rug}").count(css(".alert")) == 0
  })
}

test "she hears each unpicking of a row, and not just the first" with Voice = SilentVoice {} {
  play(() => {
    shop = open_workshop()
    shop.ana.open_tab("/weave/{shop.rug}").click("Read aloud")
    for _ in 0..2 {
      shop.unpick(shop.bea, 0)
      wait(3s)
    }

    expect Voice.say.calls.count(call => call.args.words.contains("again")) == 2
  })
}
