// The run that a weaver steps to is all on her screen, with nothing over it.
import random
import test_tabs { BrowserTab, css }
import server/scenarios { wait }
import ./main { play }
import ./people { invited }
import ./workshop { Workshop, current_run, open_workshop }

with scenarios, test_tabs

fn open_long_rows() -> Workshop {
  shop = open_workshop(pattern: "{"3R2B4G1Y".repeat(40)}\n".repeat(20))
  shop.weave(14)
  shop
}

fn step_and_look(tab: BrowserTab, key: Str, screen_height: Int) {
  tab.press(key)
  run = tab.bounding_box(css(".run[aria-current]"))
  expect 0.0 <= run.y and run.y + run.height <= F64(screen_height)
  for cover in tab.bounding_boxes(css(".shell > header, .shell > header > nav, [role=alert]")) {
    expect not run.overlaps(cover)
  }

  wait(100ms)
}

test "her run is below the bar as she steps on and back, and after she has looked at the drawing" {
  set_time_limit(2m)
  play(() => {
    (shop, (width, height)) = (open_long_rows(), each((390, 664), (1024, 700)))
    ana = shop.open_bench(shop.ana)
    ana.resize(width, height)
    for _ in 0..60 { step_and_look(ana, "pagedown", height) }
    expect ana.count(css(".run.tied")) == 60
    for _ in 0..25 { step_and_look(ana, "pageup", height) }
    expect current_run(ana) == "1 yellow" and ana.has_text(css(".run[aria-current]"), "knot 90")

    ana.hover(css(".close-up"))
    expect ana.bounding_box(css(".run[aria-current]")).y < 0.0
    step_and_look(ana, "pagedown", height)
    expect current_run(ana) == "3 red" and ana.has_text(css(".run[aria-current]"), "knots 91 to 93")
  })
}

const screens = [
  (320, 568), (390, 664), (568, 260), (844, 330), (768, 950), (1366, 650), (1920, 1080),
]

// Cy is a designer, so on a phone she has a second bar at the bottom. A press that was refused
// leaves a notice there too, which the pedal can't dismiss.
test "on any screen, wherever she has scrolled to, nothing covers the run that she steps to" {
  set_time_limit(5m)
  has_notice = each(false, true)
  play(() => {
    (shop, (cy, cy_id)) = (open_long_rows(), invited("Cy", :designer))
    shop.assign(cy_id, shop.bea_id)
    tab = shop.open_bench(cy)
    if has_notice {
      tab.set_network(:late_request(1s))
      tab.click("I've finished row 15")
      shop.unpick(shop.bea, 0)
      tab.set_network(:ok)
      wait(5s)
      expect tab.has_text(css("[role=alert]"), "Your press wasn't counted.")
    }

    var rng = random.new(1)
    for (width, height) in screens {
      tab.resize(width, height)
      for _ in 0..3 {
        tab.scroll_by(css(".shell > header"), 0.0, F64(rng.below(6000) - 3000))
        for _ in 0..6 { step_and_look(tab, "pagedown", height) }
        for _ in 0..3 { step_and_look(tab, "pageup", height) }
      }
    }
  })
}
