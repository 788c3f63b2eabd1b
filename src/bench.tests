// Two weavers at one loom, each with her own screen.
import test_tabs { BrowserTab, css }
import server/scenarios { wait }
import ../share/progress { Progress }
import ../site/src/hands_free { Voice }
import ./main { play }
import ./workshop { SilentVoice, current_run, open_workshop, runs_on, spoken }

with scenarios, test_tabs

test "each weaver reads her own runs, and neither gets the next row before both finish" {
  play(() => {
    (ana, bea) = open_workshop().open_benches()
    expect runs_on(ana) == "5 red, 3 blue" and runs_on(bea) == "2 blue, 4 cream, 1 red"
    expect bea.is_visible("Your part: knots 9 to 15, on the right")
    expect bea.texts(css(".run small")) == ["knots 9 to 10", "knots 11 to 14", "knot 15"]

    ana.click("I've finished row 1")
    wait(3s)
    expect ana.is_disabled("Waiting for Bea") and runs_on(ana) == "5 red, 3 blue"
    expect bea.is_visible("Ana has finished, and is waiting for you.")

    bea.click("I've finished row 1")
    wait(3s)
    expect runs_on(ana) == "2 blue, 6 cream" and runs_on(bea) == "1 cream, 6 red"
    expect ana.texts(css("h1")) == ["Row 2 of 4"]
  })
}

test "a double tap doesn't mark the row that the first tap brought" {
  play(() => {
    shop = open_workshop()
    shop.finish(shop.ana)
    (_, bea) = shop.open_benches()
    bea.double_click("I've finished row 1")
    wait(1s)
    expect bea.is_disabled("I've finished row 2")
    wait(2s)
    expect not bea.is_disabled("I've finished row 2")
    expect shop.detail().progress == Progress { woven: 1, split: 8, finished: none }
  })
}

test "a double tap doesn't strike out the runs that the first tap put under her finger" {
  play(() => {
    shop = open_workshop(pattern: "40R\n" + "RB".repeat(20))
    shop.finish(shop.ana)
    (_, bea) = shop.open_benches()
    bea.point_at("I've finished row 1", 300.0, 30.0)
    for _ in 0..2 {
      bea.pointer_down()
      bea.pointer_up()
      wait(300ms)
    }

    expect bea.count(css(".run")) == 20 and bea.count(css(".run.tied")) == 0
    expect bea.is_disabled("From the right")
  })
}

test "a press counts once, whatever the network does" {
  play(() => {
    shop = open_workshop()
    shop.finish(shop.ana)
    (_, bea) = shop.open_benches()
    bea.set_network(each(:lost_request(1), :lost_reply(1), :repeat(5s)))
    bea.click("I've finished row 1")
    wait(45s)
    expect shop.detail().progress == Progress { woven: 1, split: 8, finished: none }
    expect runs_on(bea) == "1 cream, 6 red"
  })
}

test "a press that's overtaken by unpicking isn't counted, and she's told why" {
  play(() => {
    shop = open_workshop()
    (ana, _) = shop.open_benches()
    ana.set_network(:late_request(1s))
    ana.click("I've finished row 1")
    shop.unpick(shop.bea, 0)
    wait(2s)
    expect ana.has_text(css("body"), "you're both back at row 1. Your press wasn't counted.")
    expect shop.detail().progress.finished is none
  })
}

test "a weaver who pressed too soon takes it back" {
  play(() => {
    shop = open_workshop()
    (ana, _) = shop.open_benches()
    ana.click("I've finished row 1")
    wait(1s)
    ana.click("I pressed too soon")
    shop.finish(shop.bea)
    expect shop.detail().progress == Progress { woven: 0, split: 8, finished: :right }
  })
}

test "she can take her mark back in a pause" {
  play(() => {
    shop = open_workshop()
    shop.finish(shop.ana)
    shop.set_paused(true)
    shop.open_benches().0.click("I pressed too soon")
    expect shop.detail().progress.finished is none
  })
}

test "a press that she has taken back doesn't bring the next row when it's repeated" {
  play(() => {
    shop = open_workshop()
    (tablet, _) = shop.open_benches()
    tablet.set_network(:offline)
    tablet.click("I've finished row 1")

    // The tablet keeps trying. She presses again on her phone, and then sees a missing knot.
    shop.finish(shop.ana)
    shop.take_back(shop.ana)
    shop.finish(shop.bea)
    tablet.set_network(:ok)
    wait(20s)
    expect shop.detail().progress == Progress { woven: 0, split: 8, finished: :right }

    tablet.click("I've finished row 1")
    expect shop.detail().progress == Progress { woven: 1, split: 8, finished: none }
  })
}

test "unpicking moves both back, and the other weaver can't report it again by mistake" {
  play(() => {
    shop = open_workshop()
    shop.weave(3)
    shop.finish(shop.bea)
    (ana, bea) = shop.open_benches()
    bea.click("Report unpicking")
    ana.click("Report unpicking")
    ana.type("Finished rows taken out", "2")
    expect ana.is_visible("You and Bea will both start row 2 again.")
    ana.click("Move us both back")
    wait(3s)
    expect bea.is_disabled("Move us both back")
    bea.click("Close")
    expect bea.is_visible("Unpicking was reported. You both start row 2 again.")
    expect runs_on(ana) == "2 blue, 6 cream" and runs_on(bea) == "1 cream, 6 red"
    expect not bea.is_disabled("I've finished row 2")
  })
}

test "a paused or finished rug has nothing to mark, but can be unpicked" {
  play(() => {
    shop = open_workshop()
    shop.set_paused(true)
    (ana, _) = shop.open_benches()
    expect ana.has_text(css("main"), "has paused this loom") and runs_on(ana) == ""
    shop.set_paused(false)
    shop.weave(4)
    wait(3s)
    expect ana.is_visible("The rug is finished") and runs_on(ana) == ""
    ana.click("Report unpicking")
    ana.click("Move us both back")
    expect runs_on(ana) == "8 green"
  })
}

test "a weaver's drawing has the current row on top of the eleven before it" {
  play(() => {
    shop = open_workshop(pattern: "4R\n".repeat(14) + "3B R\n4G")
    shop.weave(14)
    (ana, _) = shop.open_benches()
    expect ana.texts(css(".chart text")).join(" ") == "4 5 6 7 8 9 10 11 12 13 14 15"
    expect ana.texts(css(`text[transform^="translate(0 0.5)"]`)) == ["15"]
    expect ana.attribute(css(`path[fill="#2f5d9bff"]`), "d") == "M0 0h3v1h-3z"
    expect ana.count(css(`.row-part[y="0"]`)) == 2
  })
}

test "on a wide rug, her drawing follows the run that she's tying" {
  play(() => {
    (_, bea) = open_workshop(pattern: "104R 6B 88C 2G").open_benches()
    bea.press("right")
    expect bea.is_visible("The latest rows, knots 84 to 131")
    expect bea.attribute(css(`path[fill="#2f5d9bff"]`), "d") == "M21 0h6v1h-6z"
    expect bea.attribute(css(".bracket"), "d") == "M21 -0.15v-0.25h6v0.25"
    expect bea.count(css(`.row-part[x="17"][width="31"]`)) == 1
    bea.click(css("#run-3"))
    expect bea.is_visible("The latest rows, knots 153 to 200")
  })
}

test "a weaver's place in the row lasts through a reload, and not into the next turn" {
  play(() => {
    shop = open_workshop()
    (_, bea) = shop.open_benches()
    bea.click("From the right")
    expect runs_on(bea) == "1 red, 4 cream, 2 blue" and current_run(bea) == "1 red"
    bea.press(each("right", "pagedown"))
    expect current_run(bea) == "4 cream"
    bea.click(css("#run-2"))
    bea.reload()
    expect current_run(bea) == "2 blue" and bea.count(css(".run.tied")) == 2
    expect bea.attribute(css(".bracket"), "d") == "M8 -0.15v-0.25h2v0.25"

    shop.unpick(shop.ana, 0)
    wait(2s)
    expect current_run(bea) == "1 red"
  })
}

test "a bookmark that an earlier release left on her device still opens" {
  play(() => {
    shop = open_workshop()
    bea = shop.open_bench(shop.bea)
    bea.store(:local, "bookmark-{shop.rug}", `{"turn":0,"knot":10,"is_from_right":true}`)
    bea.reload()
    expect runs_on(bea) == "1 red, 4 cream, 2 blue" and current_run(bea) == "4 cream"
  })
}

test "paging down a paused screen doesn't move her place" {
  play(() => {
    shop = open_workshop()
    shop.set_paused(true)
    (_, bea) = shop.open_benches()
    bea.press("pagedown")
    shop.set_paused(false)
    wait(2s)
    expect current_run(bea) == "2 blue"
  })
}

test "a row is read aloud, and then each run that she steps to" with Voice = SilentVoice {} {
  play(() => {
    shop = open_workshop()
    (ana, _) = shop.open_benches()
    ana.click("Read aloud")
    ana.press("right")
    ana.click("I've finished row 1")
    shop.finish(shop.bea)
    wait(2s)
    shop.unpick(shop.bea, 1)
    wait(2s)
    ana.click("Read aloud")
    expect spoken() == [
      "Row 1. 5 red, then 3 blue.",
      "3 blue. Last run.",
      "Waiting for Bea.",
      "Row 2. 2 blue, then 6 cream.",
      "Unpicking was reported. You both start row 1 again. 5 red, then 3 blue.",
      "",
    ]
  })
}

test "her last run is the last in the direction that she reads from" with Voice = SilentVoice {} {
  play(() => {
    (_, bea) = open_workshop().open_benches()
    bea.click("From the right")
    bea.click("Read aloud")
    for key in ["right", "right", "left"] { bea.press(key) }
    expect spoken()[1..] == ["4 cream.", "2 blue. Last run.", "4 cream."]
  })
}
