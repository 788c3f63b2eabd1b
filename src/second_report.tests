// A weaver who goes to report unpicking is warned if a report has already brought her to that row.
import test_tabs { BrowserTab, css }
import server/scenarios { kill, start, wait }
import ./main { play }
import ./workshop {
  Workshop, long_rug, open_workshop, plan_of, runs_on, totals, warnings_in_dialog, warnings_on,
}

with scenarios, test_tabs

const already_reported =
  "Unpicking back to row 3 has already been reported. Only go on if more has come out since."

fn with_three_woven() -> Workshop {
  shop = open_workshop(pattern: long_rug.join("\n"))
  shop.weave(3)
  shop
}

fn change_row(shop: Workshop, number: Size, row: Str) {
  var changed = long_rug
  changed[number - 1] = row
  shop.save(plan_of(changed.join("\n")))
}

test "she's warned of a report until its row is finished, though the designer has changed it" {
  play(() => {
    shop = with_three_woven()
    shop.unpick(shop.ana, 1)
    shop.set_paused(true)
    match each("changed", "divided", "removed and added") {
      "changed" => change_row(shop, 3, "4R 6B")
      "divided" => shop.assign(shop.ana_id, shop.bea_id, split: 4)
      else => for length in [2, 5] { shop.save(plan_of(long_rug[..length].join("\n"))) }
    }

    shop.set_paused(false)
    if each(false, true) {
      kill()
      start([])
    }

    bea = shop.open_bench(shop.bea)
    expect warnings_in_dialog(bea) == [already_reported]
    expect shop.detail().progress.woven == 2
    expect totals(shop.dina) == ["Ana 15, 5, 10", "Bea 15, 5, 10"]

    shop.finish(shop.ana)
    wait(3s)
    expect warnings_in_dialog(bea) == [already_reported]
    shop.finish(shop.bea)
    wait(3s)
    expect warnings_in_dialog(bea).is_empty()
  })
}

test "a row that has only been changed isn't said to have been reported" {
  play(() => {
    shop = with_three_woven()
    shop.set_paused(true)
    change_row(shop, 4, "4G 6Y")
    shop.set_paused(false)
    bea = shop.open_bench(shop.bea)
    expect bea.has_text(css("main"), "The designer has changed row 4.")
    expect warnings_in_dialog(bea).is_empty()
  })
}

test "only the row that the latest report brought them to warns" {
  play(() => {
    shop = with_three_woven()
    shop.unpick(shop.ana, 1)
    shop.unpick(shop.bea, 1)
    ana = shop.open_bench(shop.ana)
    expect warnings_in_dialog(ana) == [
      "Unpicking back to row 2 has already been reported. Only go on if more has come out since.",
    ]

    shop.weave(1)
    wait(3s)
    expect ana.texts(css("h1")) == ["Row 3 of 5"]
    expect warnings_on(ana).is_empty() and warnings_in_dialog(ana).is_empty()
    expect totals(shop.dina) == ["Ana 20, 10, 10", "Bea 20, 10, 10"]
  })
}

test "withdrawing a second report brings back a changed row, and the first report's warning" {
  play(() => {
    shop = with_three_woven()
    shop.unpick(shop.ana, 1)
    shop.set_paused(true)
    change_row(shop, 3, "4R 6B")
    shop.set_paused(false)
    shop.unpick(shop.bea, 1)
    shop.withdraw(shop.bea)
    ana = shop.open_bench(shop.ana)
    expect runs_on(ana) == "4 red, 1 blue"
    expect warnings_on(ana) == [
      "The latest report of unpicking was withdrawn. You're both on row 3.",
      "The designer has changed row 3. Check any knots that you'd already tied in it.",
    ]

    expect warnings_in_dialog(ana) == [already_reported]
    expect totals(shop.dina) == ["Ana 15, 5, 10", "Bea 15, 5, 10"]
  })
}
