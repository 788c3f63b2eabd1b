// However a pedal bounces, and whatever has just happened at the loom, Ana is on the run that a
// plain model has for her. Each burst of presses is over within half a second.
import test_tabs { css }
import server/scenarios { checkpoint, wait }
import ../share/runs { Side }
import ./main { play }
import ./workshop { open_workshop }

type RunCount = Int where 1 <= it <= 3

// Next is the likelier, so that she gets to the end of her part.
type Key = pagedown | right | pageup
type Keys = List<Key> where 1 <= it.size <= 5
type News = nothing_new | partner_finishes | partner_unpicks | partner_withdraws

// A change takes up to 250 ms to reach her screen.
table Delay | time: Duration {
  at_once   | 300ms
  soon      | 1400ms
  later     | 2500ms
}

data Burst { news: News, delay: Delay, keys: Keys }

type Bursts = List<Burst> where 8 <= it.size <= 16

data Model {
  last_run: Int,
  woven: Int = 0,
  reached: Int = 0,
  is_marked: Bool = false,
  is_partner_marked: Bool = false,

  // What the rest of this burst may do.
  may_step: Bool = true,
  may_mark: Bool = true,
}

fn Model.rest(edit self) { (@may_step, @may_mark) = (false, false) }

fn Model.begin_row(edit self) {
  (@reached, @is_marked, @is_partner_marked) = (0, false, false)
  @rest()
}

fn Model.bring_row_if_finished(edit self) {
  if not @is_marked or not @is_partner_marked { return }
  @woven += 1
  @begin_row()
}

fn Model.press(edit self, is_next: Bool) {
  if @is_marked {
    if not is_next {
      @is_marked = false
      @rest()
    }
  } else if is_next and @reached == @last_run {
    @is_marked = @may_mark
    @bring_row_if_finished()
  } else if @may_step {
    was = @reached
    @reached = max(0, @reached + (if is_next { 1 } else { -1 }))
    if @reached == @last_run and @reached != was { @may_mark = false }
  }
}

test "no stray press moves her or marks her part" (runs: RunCount, bursts: Bursts)
    with scenarios, test_tabs {
  set_time_limit(5m)
  play(() => {
    part = ["3R", "2R B", "RBG"][runs - 1]
    shop = open_workshop(pattern: "{part} 3Y\n".repeat(17))
    ana = shop.open_bench(shop.ana)
    wait(1s)  // Her page doesn't follow the loom until it has connected.
    var model = Model { last_run: runs - 1 }
    for burst in bursts {
      match burst.news {
        :nothing_new => {}
        :partner_finishes => {
          shop.finish(shop.bea)
          model.is_partner_marked = true
          model.bring_row_if_finished()
        }
        :partner_unpicks => {
          shop.unpick(shop.bea, 0)
          model.begin_row()
        }
        :partner_withdraws => {
          shop.unpick(shop.bea, 0)
          shop.withdraw(shop.bea)
          model.rest()
        }
      }

      wait(burst.delay.time)
      if burst.delay is :later { (model.may_step, model.may_mark) = (true, true) }
      began = checkpoint().at
      for key in burst.keys {
        // A press in a scene may wait for the server, and the next would then be no bounce.
        if checkpoint().at - began > 400 { break }
        ana.press(key.name)
        model.press(key is not :pageup)
        wait(30ms)
      }

      wait(3s)
      (model.may_step, model.may_mark) = (true, true)
      progress = shop.detail().progress
      expect (progress.woven, progress.finished == Side.left) == (model.woven, model.is_marked)
      expect ana.count(css(".run.tied")) == if model.is_marked { Int(runs) } else { model.reached }
    }
  })
}
