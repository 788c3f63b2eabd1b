// A weaver withdraws a mistaken report of unpicking.
import calls { Edit }
import test_tabs { css }
import server/scenarios { kill, start, wait }
import ../share/progress { Progress }
import ../share/yarns { position }
import ../site/src/hands_free { Voice }
import ./account { signed_in }
import ./looms { Seating }
import ./main { play }
import ./people { invited }
import ./weaving
import ./workshop { SilentVoice, Workshop, open_workshop, plan_of, spoken, stripes, warnings_on }

with scenarios

fn knots_needed(shop: Workshop) -> Text {
  shop.detail().yarns.map(yarn => "{yarn.needed} {yarn.name}").join(", ")
}

test "both return to their row with its mark, and no press from before that counts" {
  play(() => {
    shop = open_workshop(pattern: stripes)
    shop.weave(2)
    shop.finish(shop.ana)
    before_report = shop.bench(shop.bea).turn
    shop.unpick(shop.bea, 2)
    after_report = shop.bench(shop.bea).turn
    expect knots_needed(shop) == "6 blue, 6 green, 6 red"
    expect shop.withdraw(shop.ana) fails e and e.kind is :forbidden

    shop.withdraw(shop.bea)
    expect shop.withdraw(shop.bea) fails e and e.message.contains("can no longer be withdrawn")
    expect shop.assign(shop.bea_id, shop.ana_id) fails e
      and e.message.starts_with("Ana has finished")
    for turn in [before_report, after_report] {
      expect shop.bea.send(Server.weaving.finish(shop.rug, turn)) fails e
        and e.message.starts_with("A report has just been withdrawn, and you're both on row 3.")
    }

    expect shop.detail().progress == Progress { woven: 2, split: 3, finished: :left }
    expect knots_needed(shop) == "0 blue, 3 green, 0 red"
    shop.finish(shop.bea)
    expect shop.detail().stage is :finished
    expect shop.history() == [
      "Row 3 was woven",
      "Bea withdrew her report, and returned to row 3",
      "Bea reported 2 rows unpicked, back to row 1",
      "Rows 1 to 2 were woven",
      "Dina assigned Ana and Bea",
    ]
  })
}

test "the row is divided as it was, and a new division still waits for the next" {
  play(() => {
    shop = open_workshop(pattern: stripes)
    shop.weave(1)
    shop.assign(shop.ana_id, shop.bea_id, split: 1)
    shop.unpick(shop.bea, 1)
    expect shop.detail().progress == Progress { woven: 0, split: 1, finished: none }
    shop.withdraw(shop.bea)
    expect shop.detail().progress == Progress { woven: 1, split: 3, finished: none }
    shop.weave(1)
    expect shop.detail().progress == Progress { woven: 2, split: 1, finished: none }
  })
}

test "a finished rug is finished again" {
  play(() => {
    shop = open_workshop(pattern: stripes)
    shop.weave(3)
    shop.unpick(shop.ana, 3)
    shop.set_paused(each(false, true))
    shop.withdraw(shop.ana)
    expect shop.detail().stage is :finished
    expect shop.history()[0] == "Ana withdrew her report, and the rug was finished again"
  })
}

// They were on row 3, and Ana has reported one row.
fn after_anas_report() -> Workshop {
  shop = open_workshop(pattern: stripes)
  shop.weave(2)
  shop.unpick(shop.ana, 1)
  shop
}

type Ending = mark | mark_taken_back | pattern | color | new_partner | swap | division

test "it's too late once a part is marked or the rug is changed, even if that's undone" {
  play(() => {
    shop = after_anas_report()
    match Ending.all[each(0..Ending.all.size)] {
      :mark => shop.finish(shop.bea)
      :mark_taken_back => {
        shop.finish(shop.bea)
        shop.take_back(shop.bea)
      }
      :pattern => for pattern in ["6R\n6B\n6Y", stripes] { shop.save(plan_of(pattern)) }
      :color => {
        var plan = plan_of(stripes)
        plan.yarns[position('G')].name = "moss"
        shop.save(plan)
      }
      :new_partner => shop.assign(shop.ana_id, invited("Cy").1)
      :swap => shop.assign(shop.bea_id, shop.ana_id)
      :division => for split in [2, 3] { shop.assign(shop.ana_id, shop.bea_id, split: split) }
    }

    expect shop.withdraw(shop.ana) fails e and e.message.contains("can no longer be withdrawn")
    expect shop.detail().progress.woven == 1
  })
}

test "a pause, a restart, new names and a new role don't end it, and a paused loom stays paused" {
  play(() => {
    shop = after_anas_report()
    for is_paused in [true, false, true] { shop.set_paused(is_paused) }
    shop.save(plan_of(stripes, title: "Orchard"))
    seating = shop.detail().seating
    renaming = Edit.of(seating, Seating { ..seating, loom_name: "Door loom" })
    _ = shop.dina.send(Server.looms.assign(shop.rug, renaming))
    signed_in("admin").send(Server.people.set_role(shop.ana_id, :admin))
    kill()
    start([])
    shop.withdraw(shop.ana)
    expect shop.detail().progress.woven == 2 and shop.detail().stage is :paused
  })
}

test "only the latest of two reports can be withdrawn" {
  play(() => {
    shop = after_anas_report()
    shop.unpick(shop.bea, 1)
    expect shop.withdraw(shop.ana) fails e and e.kind is :forbidden
    shop.withdraw(shop.bea)
    expect shop.withdraw(shop.ana) fails e and e.message.contains("can no longer be withdrawn")
    expect shop.detail().progress.woven == 1
  })
}

test "a repeated withdrawal doesn't undo her later report" {
  play(() => {
    shop = after_anas_report()
    press = Server.weaving.withdraw(shop.rug, shop.bench(shop.ana).turn)
    shop.ana.send(press)
    shop.unpick(shop.ana, 1)
    expect shop.ana.send(press) fails e and e.message.ends_with("Your press wasn't counted.")
    expect shop.detail().progress.woven == 1
  })
}

const withdrawn = "The latest report of unpicking was withdrawn."

test "only her screen offers it, and says where they'd return to" with test_tabs {
  play(() => {
    (woven, outcome, news) = each(
      (2, "you'll both return to row 3", Text("{withdrawn} You're both on row 3.")),
      (3, "the rug will be finished again", Text(withdrawn)),
    )
    shop = open_workshop(pattern: stripes)
    shop.weave(woven)
    (ana, bea) = shop.open_benches()
    bea.click("Report unpicking")
    bea.type("Finished rows taken out", "2")
    bea.click("Move us both back")
    expect bea.is_disabled("Withdraw my report")  // So a double tap doesn't undo the report.
    wait(3s)
    expect bea.is_visible("If your report was a mistake, withdraw it, and {outcome}.")
    expect not ana.is_visible("Withdraw my report")

    bea.set_network(each(:ok, :lost_reply(1), :repeat(5s)))
    bea.click("Withdraw my report")
    wait(45s)
    expect warnings_on(ana) == [news] and warnings_on(bea) == [news]
    expect not bea.is_visible("Withdraw my report") and shop.detail().progress.woven == woven
  })
}

test "a weaver whose mark comes back is told too, each time"
    with test_tabs, Voice = SilentVoice {} {
  play(() => {
    shop = open_workshop(pattern: stripes)
    shop.weave(2)
    shop.finish(shop.ana)
    (ana, _) = shop.open_benches()
    ana.click("Read aloud")
    news = "{withdrawn} You're both on row 3."
    for times in 1..=2 {
      // Her screen never sees the report.
      ana.set_network(:offline)
      shop.unpick(shop.bea, 2)
      shop.withdraw(shop.bea)
      ana.set_network(:ok)
      wait(45s)
      expect warnings_on(ana) == [news]
      expect spoken().count(words => words == "{news} Waiting for Bea.") == times
    }

    shop.finish(shop.bea)
    wait(3s)
    expect warnings_on(ana).is_empty()
  })
}

test "the row's other warnings come back with it" with test_tabs {
  play(() => {
    shop = open_workshop(pattern: stripes)
    shop.weave(1)
    shop.set_paused(true)
    shop.assign(shop.bea_id, shop.ana_id, split: 2)
    shop.unpick(shop.bea, 1)
    shop.withdraw(shop.bea)
    (ana, _) = shop.open_benches()
    for words in [
      withdrawn,
      "has paused",
      "has changed row 2",
      "taken over the right part of row 2",
    ] {
      expect ana.has_text(css("main"), words)
    }
  })
}

test "she's back on her run, and hears of it once" with test_tabs, Voice = SilentVoice {} {
  play(() => {
    shop = open_workshop(pattern: "6R\nRBG 3Y")
    shop.weave(1)
    (ana, _) = shop.open_benches()
    ana.press("right")
    ana.click("Read aloud")
    shop.unpick(shop.bea, 1)
    wait(3s)
    shop.withdraw(shop.bea)
    wait(3s)
    ana.press("right")
    expect spoken() == [
      "1 blue.",
      "Unpicking was reported. You both start row 1 again. 3 red.",
      "{withdrawn} You're both on row 2. 1 blue.",
      "1 green. Last run.",
    ]
  })
}
