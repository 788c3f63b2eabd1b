// What a weaver is told when her row is unpicked, changed or removed, and what she can do then.
import test_tabs { css }
import server/scenarios { wait }
import ../site/src/hands_free { Voice }
import ./main { play }
import ./model { Few, Model, Step, open_loom }
import ./workshop { SilentVoice, open_workshop, plan_of, spoken, warnings_in_dialog, warnings_on }

with scenarios, test_tabs

test "she's told of her partner's unpicking in a pause, and again if she goes to report it" {
  play(() => {
    shop = open_workshop()
    shop.weave(3)
    shop.set_paused(true)
    shop.unpick(shop.ana, 1)
    bea = shop.open_bench(shop.bea)
    expect bea.is_visible("Unpicking was reported. You both start row 3 again.")
    bea.click("Report unpicking")
    expect bea.has_text(css("form"), "Unpicking back to row 3 has already been reported.")
  })
}

test "she's told if the row that she was tying is removed" {
  play(() => {
    shop = open_workshop(pattern: "4R\n4B")
    shop.weave(1)
    shop.set_paused(true)
    shop.save(plan_of("4R"))
    bea = shop.open_bench(shop.bea)
    expect bea.has_text(css("main"), "The designer has removed row 2.")
  })
}

test "a row that's added to a finished rug isn't said to have changed" {
  play(() => {
    shop = open_workshop(pattern: "4R")
    shop.weave(1)
    shop.assign(shop.ana_id, shop.bea_id, split: 1)
    shop.save(plan_of("4R\n4B"))
    expect shop.open_bench(shop.bea).count(css(".alert")) == 0
  })
}

test "she hears each unpicking of a row, and not just the first" with Voice = SilentVoice {} {
  play(() => {
    shop = open_workshop()
    shop.open_bench(shop.ana).click("Read aloud")
    for _ in 0..2 {
      shop.unpick(shop.bea, 0)
      wait(3s)
    }

    expect spoken().count(words => words.contains("again")) == 2
  })
}

fn expected_news_of_withdrawal(model: Model) -> Text? {
  if not model.has_returned { return none }
  news = "The latest report of unpicking was withdrawn."
  if model.woven == model.rows.size { news } else { "{news} You're both on row {model.woven + 1}." }
}

fn expected_warning(model: Model) -> Text? {
  row = model.woven + 1
  if model.marks[0] is not none { return none }
  match try model.news {
    :unpicked if model.has_returned => "An earlier report, back to row {row}, still stands."
    :unpicked => "Unpicking was reported. You both start row {row} again."
    :changed if row > model.rows.size =>
      "The designer has removed row {row}. Take out any knots that you'd already tied in it."
    :changed => "The designer has changed row {row}. Check any knots that you'd already tied in it."
  }
}

fn expected_in_dialog(model: Model) -> Text {
  row = model.reported_row else return ""
  "Unpicking back to row {row} has already been reported. Only go on if more has come out since."
}

fn would_count(model: Model, step: Step) -> Bool {
  var after = copy model
  after.apply(step) and after != model
}

// Most changes to a row need a pause, which steps at random seldom have.
type Move = alone(Step) | in_pause(Step) | whole_row | mistake(rows: Few)
type Moves = List<Move> where 5 <= it.size <= 15

fn steps_of(move: Move) -> List<Step> {
  match move {
    :alone(step) => [step]
    :in_pause(step) => [:set_paused(true), step, :set_paused(false)]
    :whole_row => [:finish(:ana), :finish(:bea)]
    :mistake(rows) => [:unpick(:ana, rows), :withdraw(:ana)]
  }
}

test "Ana has just the warnings and the buttons that the model has for her" (moves: Moves)
    with Voice = SilentVoice {} {
  set_time_limit(5m)
  play(() => {
    var loom = open_loom(), model = Model {}
    ana = loom.shop.open_bench(loom.shop.ana)
    ana.click("Read aloud")
    for drawn in moves.flat_map(steps_of) {
      step: Step = if drawn is :assign(_, _, knots) { :assign(:ana, :bea, knots) } else { drawn }
      (rows_begun, times_spoken) = (model.rows_begun, spoken().size)
      loom.take_step(edit model, step)
      wait(3s)

      warning =
        [expected_news_of_withdrawal(model), expected_warning(model)].filter_map(it => it).join(" ")
      shown = warnings_on(ana).filter(text => not text.contains("has paused"))
      expect shown.join(" ") == warning
      if model.rows_begun > rows_begun {
        expect spoken()[times_spoken..].any(words => words.contains(warning))
      }

      loom.refresh_screens(edit model)
      expect ana.is_visible("I pressed too soon") == would_count(model, :take_back(:ana))
      expect ana.is_visible("I've finished row {model.woven + 1}")
        == would_count(model, :finish(:ana))
      expect ana.is_visible("Withdraw my report") == would_count(model, :withdraw(:ana))
      may_report = not model.may_change_pattern(:ana)
      expect ana.is_visible("Report unpicking") == may_report
      if may_report {
        expect warnings_in_dialog(ana).join(" ") == expected_in_dialog(model)
      }
    }
  })
}
