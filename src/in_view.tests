// The run that a weaver steps to is all on her screen, with nothing over it.
import test_tabs { BrowserTab, css }
import server/scenarios { wait }
import ./bench { current_run }
import ./main { play }
import ./workshop { Workshop, open_workshop }

with scenarios, test_tabs

fn open_long_rows() -> Workshop {
  shop = open_workshop(pattern: "{"3R2B4G1Y".repeat(40)}\n".repeat(20))
  shop.weave(14)
  shop
}

fn step_and_look(tab: BrowserTab, key: Str, screen_height: Int) {
  tab.press(key)
  run = tab.bounding_box(css(".run[aria-current]"))
  expect 0.0 <= run.y and run.y + run.height <= F64(screen_height)
  for bar in tab.bounding_boxes(css(".shell > header, .shell > header > nav")) {
    expect not run.overlaps(bar)
  }

  wait(100ms)
}

test "her run is below the bar as she steps on and back, and after she has looked at the drawing" {
  set_time_limit(2m)
  play(() => {
    (shop, (width, height)) = (open_long_rows(), each((390, 664), (1024, 700)))
    ana = shop.ana.open_tab("/weave/{shop.rug}")
    ana.resize(width, height)
    for _ in 0..60 { step_and_look(ana, "pagedown", height) }
    expect ana.count(css(".run.tied")) == 60
    for _ in 0..25 { step_and_look(ana, "pageup", height) }
    expect current_run(ana) == "1 yellow" and ana.has_text(css(".run[aria-current]"), "knot 90")

    ana.hover(css(".close-up"))
    expect ana.bounding_box(css(".run[aria-current]")).y < 0.0
    step_and_look(ana, "pagedown", height)
    expect current_run(ana) == "3 red" and ana.has_text(css(".run[aria-current]"), "knots 91 to 93")
  })
}
