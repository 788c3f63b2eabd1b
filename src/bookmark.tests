// Whatever happens at the loom, the runs that are struck out on Ana's screen are those that she has
// stepped past while she could see them, and her part is marked only when she has asked for that.
import test_tabs { css }
import server/scenarios { wait }
import ../share/runs { Side }
import ./main { play }
import ./workshop { open_workshop }

const runs_in_part = 4

type Index = Int where 0 <= it < runs_in_part

type Act =
  | pedal(is_forward: Bool)
  | pedal_to_the_end
  | tap(Index)
  | double_tap_finish(second_lands_on: Index)
  | take_back
  | reload
  | partner_finishes
  | partner_unpicks
  | partner_reports_by_mistake
  | pause_or_resume

type Acts = List<Act> where 10 <= it.size <= 30

test "her place in the row matches a plain model" (acts: Acts) with scenarios, test_tabs {
  set_time_limit(5m)
  play(() => {
    shop = open_workshop(pattern: "RBCG 4Y\n".repeat(16))
    ana = shop.open_bench(shop.ana)
    var reached = 0, is_marked = false, is_partner_marked = false, is_paused = false
    for act in acts {
      is_tying = not is_paused and not is_marked
      match act {
        :pedal(is_forward) => {
          ana.press(if is_forward { "pagedown" } else { "pageup" })
          step = if is_forward { 1 } else { -1 }
          if is_tying and reached + step == runs_in_part { is_marked = true }
          if not is_forward { is_marked = false }
          if is_tying { reached = (reached + step).clamp(0, runs_in_part - 1) }
        }
        :pedal_to_the_end if is_tying => {
          for _ in reached..runs_in_part - 1 { ana.press("right") }
          wait(600ms)
          ana.press("right")
          (reached, is_marked) = (runs_in_part - 1, true)
        }
        :tap(index) if not is_paused => {
          ana.click(css("#run-{index}"))
          if is_tying { reached = index }
        }
        :double_tap_finish(index) if is_tying => {
          ana.click(css(".finish"))
          if ana.is_enabled(css("#run-{index}")) { ana.click(css("#run-{index}")) }
          is_marked = true
        }
        :take_back => {
          shop.take_back(shop.ana)
          is_marked = false
        }
        :reload => ana.reload()
        :partner_finishes if not is_paused => {
          shop.finish(shop.bea)
          is_partner_marked = true
        }
        :partner_unpicks => shop.unpick(shop.bea, 0)
        :partner_reports_by_mistake => {
          shop.unpick(shop.bea, 0)
          wait(3s)
          shop.withdraw(shop.bea)
        }
        :pause_or_resume => {
          is_paused = not is_paused
          shop.set_paused(is_paused)
        }
        else => continue
      }

      if act is :partner_unpicks or (is_marked and is_partner_marked) {
        (reached, is_marked, is_partner_marked) = (0, false, false)
      }

      wait(5s)
      struck_out = if is_marked { runs_in_part } else { reached }
      expect is_paused or ana.count(css(".run.tied")) == struck_out
      expect (shop.detail().progress.finished == Side.left) == is_marked
    }
  })
}
