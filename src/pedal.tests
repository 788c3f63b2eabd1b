// Weaving with a page turner's pedal. Ana and Bea each have two runs in each of two rows.
import test_tabs { BrowserTab, css }
import server/scenarios { becomes_true, wait }
import ../share/progress { Progress }
import ../share/runs { Side }
import ../site/src/hands_free { Voice }
import ./account { signed_in }
import ./main { play }
import ./people { invited }
import ./workshop {
  SilentVoice, Workshop, current_run, garden, open_garden, open_workshop, plan_of, spoken, totals,
  warnings_on,
}

with scenarios, test_tabs

// She takes a while over her knots, and then presses.
fn tie_and_press(tab: BrowserTab, key: Str = "pagedown") {
  wait(3s)
  tab.press(key)
}

fn weave_part(tab: BrowserTab, key: Str = "pagedown") {
  for _ in 0..2 { tie_and_press(tab, key: key) }
}

fn marked(shop: Workshop) -> Side? { shop.detail().progress.finished }

test "a whole rug is woven with the pedal alone" {
  play(() => {
    shop = open_garden()
    (ana, bea) = shop.open_benches()
    tie_and_press(ana)
    expect current_run(ana) == "2 blue" and marked(shop) is none
    tie_and_press(ana)
    expect ana.is_visible("Waiting for Bea") and totals(shop.dina) == ["Ana 5, 0, 5"]

    weave_part(bea, key: "right")
    wait(1s)
    for tab in [ana, bea] { expect tab.texts(css("h1")) == ["Row 2 of 2"] }
    expect current_run(ana) == "2 blue" and current_run(bea) == "2 yellow"
    expect shop.history()[0] == "Row 1 was woven"

    weave_part(ana)
    weave_part(bea, key: "right")
    wait(1s)
    for tab in [ana, bea] { expect tab.is_visible("The rug is finished") }
    expect totals(shop.dina) == ["Ana 10, 0, 10", "Bea 10, 0, 10"]
  })
}

test "from the right, her last run is the one on the left" {
  play(() => {
    shop = open_garden()
    (_, bea) = shop.open_benches()
    bea.click("From the right")
    expect current_run(bea) == "2 yellow"
    tie_and_press(bea)
    expect current_run(bea) == "3 green" and marked(shop) is none
    tie_and_press(bea)
    expect marked(shop) == Side.right
  })
}

test "if she changes direction she stays on her run, and the next row begins from that side" {
  play(() => {
    shop = open_workshop(pattern: "RBCGY 5N\n".repeat(2))
    ana = shop.open_bench(shop.ana)
    ana.press("pagedown")
    ana.click("From the right")
    expect current_run(ana) == "1 blue"
    expect ana.texts(css(".run.tied .words")) == ["1 yellow", "1 green", "1 cream"]
    ana.press("pagedown")
    expect current_run(ana) == "1 red"
    wait(1s)
    ana.press("pagedown")
    expect marked(shop) == Side.left

    shop.finish(shop.bea)
    wait(1s)
    expect ana.texts(css("h1")) == ["Row 2 of 2"] and current_run(ana) == "1 yellow"
  })
}

test "she hears that it's her last run, and then that she's waiting" with Voice = SilentVoice {} {
  play(() => {
    (ana, _) = open_garden().open_benches()
    ana.click("Read aloud")
    weave_part(ana)
    expect spoken() == ["Row 1. 3 red, then 2 blue.", "2 blue. Last run.", "Waiting for Bea."]
  })
}

test "neither a tap on her last run nor a key in a dialog marks her part" {
  play(() => {
    shop = open_garden()
    (ana, _) = shop.open_benches()
    for _ in 0..2 { ana.click(css("#run-1")) }
    expect current_run(ana) == "2 blue" and marked(shop) is none
    ana.click("Report unpicking")
    ana.type("Why (optional)", "a loose knot")
    ana.press_in("Why (optional)", "right")
    ana.press_in("Close", "pagedown")
    ana.click(css("dialog h2"))
    ana.press("pagedown")
    ana.click("Close")
    expect marked(shop) is none
    tie_and_press(ana)
    expect marked(shop) == Side.left
  })
}

test "Next does nothing while she waits, in a pause or on a finished rug" {
  play(() => {
    shop = open_garden()
    (ana, _) = shop.open_benches()
    ana.press("pagedown")
    match each("waiting", "paused", "finished") {
      "waiting" => shop.finish(shop.ana)
      "paused" => shop.set_paused(true)
      else => shop.weave(2)
    }

    wait(3s)
    (rug, screen) = (shop.detail(), ana.screen())
    weave_part(ana)
    expect shop.detail() == rug and ana.screen() == screen
  })
}

test "a double press doesn't mark or step in the row that the first press brought" {
  play(() => {
    (next_row, first_run) = each(("2R 2B", "2 blue"), ("2R B G", "1 blue"))
    shop = open_workshop(pattern: "4R\n{next_row}")
    shop.finish(shop.ana)
    (_, bea) = shop.open_benches()
    bea.set_network(each(:ok, :late_request(1s), :late_reply(1s)))
    for _ in 0..4 {
      bea.press("pagedown")
      wait(300ms)
    }

    wait(5s)
    expect shop.detail().progress == Progress { woven: 1, split: 2, finished: none }
    expect current_run(bea) == first_run
  })
}

test "a pedal that bounces as it brings her to her last run doesn't mark it" {
  play(() => {
    shop = open_garden()
    shop.finish(shop.ana)
    (_, bea) = shop.open_benches()
    bea.press("pagedown")
    wait(each(30ms, 450ms))
    bea.press("pagedown")
    wait(5s)
    expect current_run(bea) == "2 yellow"
    expect shop.detail().progress == Progress { woven: 0, split: 5, finished: :left }
    bea.press("pagedown")
    expect shop.detail().progress == Progress { woven: 1, split: 5, finished: none }
  })
}

test "Next marks half a second after it brought her to her last run, even if it has bounced" {
  play(() => {
    shop = open_garden()
    (ana, _) = shop.open_benches()
    for gap in [300ms, 250ms] {
      ana.press("pagedown")
      expect marked(shop) is none
      wait(gap)
    }

    ana.press("pagedown")
    expect marked(shop) == Side.left
  })
}

test "as her partner's press brings a row, Next does nothing for two seconds" {
  play(() => {
    shop = open_garden()
    (ana, _) = shop.open_benches()
    weave_part(ana)
    wait(3s)
    shop.finish(shop.bea)
    expect becomes_true(1s, () => ana.texts(css("h1")) == ["Row 2 of 2"])
    wait(each(200ms, 1800ms))
    ana.press("pagedown")
    wait(3s)
    expect current_run(ana) == "2 blue" and marked(shop) is none
    ana.press("pagedown")
    expect current_run(ana) == "3 red"
  })
}

test "a row that's added to a finished rug is new, and has no notice of an earlier withdrawal"
    with Voice = SilentVoice {} {
  play(() => {
    shop = open_garden()
    shop.weave(2)
    (ana, _) = shop.open_benches()
    ana.click("Read aloud")
    shop.unpick(shop.bea, 1)
    shop.withdraw(shop.bea)
    wait(5s)
    expect ana.has_text(css("main"), "was withdrawn")
    times_spoken = spoken().size

    shop.save(plan_of("{garden}\n10R\n5R 5B"))
    expect becomes_true(1s, () => current_run(ana) == "5 red")
    wait(500ms)
    ana.press("pagedown")
    wait(3s)
    expect marked(shop) is none and ana.count(css(".alert")) == 0
    expect spoken()[times_spoken..] == ["Row 3. 5 red."]
    ana.press("pagedown")
    expect marked(shop) == Side.left
  })
}

test "a row that's added after a withdrawal has finished the rug in a pause waits for Resume" {
  play(() => {
    shop = open_garden()
    shop.weave(2)
    shop.unpick(shop.ana, 1)
    ana = shop.open_bench(shop.ana)
    shop.set_paused(true)
    shop.withdraw(shop.ana)
    expect shop.detail().stage is :finished
    shop.save(plan_of("{garden}\n10R"))
    expect becomes_true(2s, () => ana.texts(css("h1")) == ["Row 3 of 3"])
    expect warnings_on(ana)
      == ["The designer has paused this loom. Your place is kept, but this row may change."]
    tie_and_press(ana)
    expect marked(shop) is none

    shop.set_paused(false)
    wait(1s)
    ana.press("pagedown")
    expect marked(shop) == Side.left
    expect totals(shop.dina) == ["Ana 15, 0, 15", "Bea 10, 0, 10"]
  })
}

fn keep_holding(tab: BrowserTab, key: Str) {
  for _ in 0..8 {
    wait(500ms)
    tab.key_repeat(key)
  }

  tab.key_up(key)
}

test "a pedal that's held down stops at her last run, and after a mark does no more" {
  play(() => {
    shop = open_workshop(pattern: "4R RBCG\n".repeat(2))
    shop.finish(shop.ana)
    (_, bea) = shop.open_benches()
    bea.key_down("pagedown")
    keep_holding(bea, "pagedown")
    expect current_run(bea) == "1 green" and shop.detail().progress.woven == 0

    bea.key_down("pagedown")
    keep_holding(bea, "pagedown")
    expect shop.detail().progress == Progress { woven: 1, split: 4, finished: none }
    expect current_run(bea) == "1 red"
  })
}

test "a pedal that's held down as a row arrives never steps in that row" {
  play(() => {
    (shop, is_already_down) = (open_garden(), each(false, true))
    (ana, _) = shop.open_benches()
    if is_already_down { ana.key_down("pagedown") }
    shop.unpick(shop.bea, 0)
    wait(500ms)
    if not is_already_down { ana.key_down("pagedown") }
    keep_holding(ana, "pagedown")
    expect current_run(ana) == "3 red"
  })
}

test "a mark from the pedal counts once, whatever the network does" {
  play(() => {
    shop = open_garden()
    shop.finish(shop.ana)
    (_, bea) = shop.open_benches()
    bea.set_network(each(:lost_request(1), :lost_reply(1), :repeat(5s)))
    weave_part(bea)
    wait(45s)
    expect shop.detail().progress == Progress { woven: 1, split: 5, finished: none }
    expect totals(shop.dina) == ["Ana 5, 0, 5", "Bea 5, 0, 5"]
  })
}

test "a mark from the pedal that's overtaken by unpicking isn't counted, and she's told why" {
  play(() => {
    shop = open_garden()
    (ana, _) = shop.open_benches()
    ana.set_network(:late_request(1s))
    weave_part(ana)
    shop.unpick(shop.bea, 0)
    wait(2s)
    expect ana.has_text(css("body"), "you're both back at row 1. Your press wasn't counted.")
    expect marked(shop) is none
  })
}

test "Previous takes her mark back, and she's on the run that she had reached" {
  play(() => {
    (shop, previous) = (open_garden(), each("pageup", "left"))
    (ana, _) = shop.open_benches()
    weave_part(ana)
    ana.press(previous)
    expect marked(shop) is none and current_run(ana) == "2 blue"
    expect totals(shop.dina) == ["Ana 0, 0, 0"]
    tie_and_press(ana)
    expect totals(shop.dina) == ["Ana 5, 0, 5"]

    for _ in 0..2 { tie_and_press(ana, key: previous) }
    expect marked(shop) is none and current_run(ana) == "3 red"
  })
}

test "a Previous that's doubled or held down only takes her mark back" {
  play(() => {
    shop = open_garden()
    (ana, _) = shop.open_benches()
    weave_part(ana)
    wait(3s)
    if each(false, true) {
      ana.key_down("pageup")
      keep_holding(ana, "pageup")
    } else {
      for _ in 0..2 { ana.press("pageup") }
    }

    expect marked(shop) is none and current_run(ana) == "2 blue"
  })
}

test "in a pause Previous takes a mark back, and Next marks only once the loom resumes" {
  play(() => {
    shop = open_garden()
    (ana, bea) = shop.open_benches()
    weave_part(bea)
    tie_and_press(ana)
    shop.set_paused(true)
    tie_and_press(ana)
    expect shop.detail().progress == Progress { woven: 0, split: 5, finished: :right }
    bea.press("pageup")
    expect marked(shop) is none
    shop.set_paused(false)
    expect becomes_true(1s, () => current_run(ana) == "2 blue")
    ana.press("pagedown")
    expect marked(shop) == Side.left
  })
}

test "Previous takes back a mark that she found, unless she isn't offered that" {
  play(() => {
    (shop, (cy, cy_id), is_admin) = (open_garden(), invited("Cy"), each(false, true))
    shop.finish(shop.ana)
    shop.assign(cy_id, shop.bea_id)
    if is_admin {
      signed_in("admin").send(Server.people.set_role(cy_id, :admin))
    }

    tab = shop.open_bench(cy)
    tab.press("pageup")
    expect (marked(shop) == Side.left) == is_admin and tab.count(css("[role=alert]")) == 0
  })
}

test "the history and the tally are the same from the pedal as from the buttons" {
  play(() => {
    (shop, has_pedal) = (open_garden(), each(false, true))
    (ana, bea) = shop.open_benches()
    for tab in [ana, bea] { tab.click(css("#run-1")) }
    for (tab, key, button) in [
      (ana, "pagedown", "I've finished row 1"),
      (ana, "pageup", "I pressed too soon"),
      (bea, "pagedown", "I've finished row 1"),
      (ana, "pagedown", "I've finished row 1"),
    ] {
      wait(3s)
      if has_pedal { tab.press(key) } else { tab.click(button) }
    }

    expect shop.history() == ["Row 1 was woven", "Dina assigned Ana and Bea"]
    expect totals(shop.dina) == ["Ana 5, 0, 5", "Bea 5, 0, 5"]
    expect shop.detail().credits.map(credit => credit.knots) == [5, 5]
  })
}

test "if Ana takes her mark back as Bea finishes, the first to arrive decides the row" {
  play(() => {
    (shop, is_ana_late) = (open_garden(), each(false, true))
    (ana, bea) = shop.open_benches()
    weave_part(ana)
    tie_and_press(bea)
    wait(3s)
    ana.set_network(:late_request(if is_ana_late { 1500ms } else { 1s }))
    bea.set_network(:late_request(if is_ana_late { 200ms } else { 1500ms }))
    ana.press("pageup")
    bea.press("pagedown")
    wait(5s)
    if is_ana_late {
      expect shop.detail().progress == Progress { woven: 1, split: 5, finished: none }
      expect totals(shop.dina) == ["Ana 5, 0, 5", "Bea 5, 0, 5"]
    } else {
      expect shop.detail().progress == Progress { woven: 0, split: 5, finished: :right }
      expect totals(shop.dina) == ["Ana 0, 0, 0", "Bea 5, 0, 5"]
    }
  })
}

test "the hint tells of both keys, even on a phone" {
  play(() => {
    (ana, _) = open_garden().open_benches()
    ana.resize(390, 800)
    for hint in [
      "Next (Page Down or right arrow) steps on, and on your last run marks your part finished.",
      "Previous (Page Up or left arrow) steps back, or takes back your mark.",
    ] {
      expect ana.is_visible(hint)
    }
  })
}

test "the pedal still works after she has tapped something that's then disabled or gone" {
  play(() => {
    shop = open_garden()
    ana = shop.ana.open_tab("/")
    ana.click("Weave Garden")
    tie_and_press(ana)
    ana.click(each(css("#run-1"), "From the left", "I've finished row 1"))
    tie_and_press(ana)
    if each(false, true) {
      ana.click("I pressed too soon")
      tie_and_press(ana)
    }

    shop.finish(shop.bea)
    weave_part(ana)
    expect shop.detail().progress == Progress { woven: 1, split: 5, finished: :left }
  })
}

test "a key doesn't reach the loom from a dialog whose button was disabled under the focus" {
  play(() => {
    shop = open_workshop(pattern: "4R\n4B")
    (ana, _) = shop.open_benches()
    ana.click("Report unpicking")
    ana.focus("Move us both back")
    shop.unpick(shop.bea, 0)
    tie_and_press(ana)
    expect ana.is_disabled("Move us both back") and marked(shop) is none
  })
}

test "a key doesn't move her from her last run while her mark is on its way" {
  play(() => {
    shop = open_garden()
    (ana, _) = shop.open_benches()
    ana.set_network(:late_request(1s))
    weave_part(ana)
    ana.press("pageup")
    expect marked(shop) is none
    tie_and_press(ana, key: "pageup")
    expect totals(shop.dina) == ["Ana 0, 0, 0"] and current_run(ana) == "2 blue"
  })
}

// An open menu's backdrop covers the page, and her avatar with it.
fn use_account_menu(tab: BrowserTab, way_out: Str) {
  avatar = tab.bounding_box("Your account")
  tab.click("Your account")
  expect tab.is_visible("Sign out")
  if way_out == "escape" {
    tab.press("escape")
  } else {
    (x, y) = if way_out == "avatar" { (avatar.x + 10.0, avatar.y + 10.0) } else { (20.0, 400.0) }
    tab.point_at(css(".floating-backdrop"), x, y)
    tab.pointer_down()
    tab.pointer_up()
  }

  expect not tab.is_visible("Sign out")
}

test "the pedal still works after she has opened and closed the account menu" {
  play(() => {
    (shop, way_out) = (open_garden(), each("escape", "avatar", "outside"))
    (ana, _) = shop.open_benches()
    use_account_menu(ana, way_out)
    ana.press("pagedown")
    expect current_run(ana) == "2 blue"
    tie_and_press(ana, key: "right")
    expect marked(shop) == Side.left
    wait(3s)
    use_account_menu(ana, way_out)
    ana.press("pageup")
    expect marked(shop) is none
  })
}

// Cy is a designer, so that her bar has links too. The lost press leaves a notice on her screen.
test "both keys work wherever the focus is" {
  play(() => {
    (shop, (cy, cy_id)) = (open_garden(), invited("Cy", :designer))
    shop.assign(cy_id, shop.bea_id)
    tab = shop.open_bench(cy)
    tab.set_network(:late_request(1s))
    tab.click("I've finished row 1")
    shop.unpick(shop.bea, 0)
    tab.set_network(:ok)
    wait(5s)
    expect tab.has_text(css("body"), "Your press wasn't counted.")

    for _ in 0..2 * tab.count(css("a, button, [tabindex]")) {
      tab.press("tab")
      tab.press("pagedown")
      expect current_run(tab) == "2 blue"
      tab.press("left")
      expect current_run(tab) == "3 red"
    }
  })
}

test "no key reaches the loom while the menu or a dialog is open, or from another screen" {
  play(() => {
    shop = open_workshop(pattern: "RBC 3G")
    (ana, _) = shop.open_benches()
    ana.press("pagedown")
    away = each("Your account", "Report unpicking", "Weaver's Place")
    ana.click(away)
    tie_and_press(ana, key: each("pagedown", "right", "pageup", "left"))
    if away == "Weaver's Place" { ana.back() } else { ana.press("escape") }
    expect current_run(ana) == "1 blue"
    tie_and_press(ana)
    expect current_run(ana) == "1 cream"
  })
}

test "an arrow with Alt, Ctrl, Command or Shift is left to the browser" {
  play(() => {
    (ana, _) = open_garden().open_benches()
    ana.press("{each("alt", "ctrl", "meta", "shift")}+right")
    expect current_run(ana) == "3 red"
  })
}
