// Whatever order a designer works in, the editor keeps what she has entered, and saves it.
import random
import test_tabs { BrowserTab }
import server/scenarios { wait }
import ../share/pattern_text
import ./main { play }
import ./people { invited }
import ./rugs

// `earlier` has the pattern from before each tool, until she types in it again or reloads.
data Entered { pattern: Text = "RG\nBR", green: Text = "green", earlier: List<Text> = [] }

type Act =
  | type_with_green
  | type_without_green
  | type_half_a_row
  | rename
  | clear_name
  | flip
  | mirror
  | write_counts
  | undo
  | study_drawing
  | reload

fn Entered.type_pattern(edit self, tab: BrowserTab, pattern: Str) {
  tab.type("Pattern", pattern)
  (@pattern, @earlier) = (Text(pattern), [])
}

// pattern_tools.stet and pattern_text.tests check what each tool makes of a pattern.
fn Entered.use_tool(edit self, tab: BrowserTab, tool: Str) {
  if not tab.is_enabled(tool) { return }
  tab.click(tool)
  @earlier.push(replace(edit @pattern, tab.value("Pattern")))
}

fn Entered.name_green(edit self, tab: BrowserTab, name: Str) {
  if not tab.is_visible("Name of G") { return }
  tab.type("Name of G", name)
  @green = name
}

fn Entered.apply(edit self, tab: BrowserTab, act: Act) {
  match act {
    :type_with_green => @type_pattern(tab, "RG\nBR")
    :type_without_green => {
      @type_pattern(tab, "RR\nBR")
      if @green.is_empty() { @green = "green" }  // She can't fill in a field that has gone.
    }
    :type_half_a_row => @type_pattern(tab, "RG\nB")
    :rename => @name_green(tab, if @green == "moss" { "fern" } else { "moss" })
    :clear_name => @name_green(tab, "")
    :flip => if tab.is_enabled("Turn upside down") {
      flipped = pattern_text.parse(@pattern).reversed().join("\n")
      @use_tool(tab, "Turn upside down")
      expect @pattern == flipped
    }
    :mirror => @use_tool(tab, "Mirror across")
    :write_counts => @use_tool(tab, "Write with counts")
    :undo => if @earlier.pop() is some(before) {
      tab.click("Undo")
      @pattern = before
    }
    :study_drawing => wait(15s)
    :reload => {
      wait(3s)
      tab.reload()
      @earlier.clear()
    }
  }
}

// The editor needs Chromium, which is too slow for hundreds of runs. So these are a few long ones.
test "the editor holds and saves all that she has entered" with scenarios, test_tabs {
  set_time_limit(5m)
  seed = each(1, 2, 3, 4)
  play(() => {
    (dina, _) = invited("Dina", :designer)
    tab = dina.open_tab("/rugs/new")
    var entered = Entered {}, rng = random.new(seed)
    tab.type("Name of the rug", "Mat")
    entered.apply(tab, :type_with_green)
    for _ in 0..60 {
      entered.apply(tab, Act.all[rng.below(Act.all.size)])
      expect tab.value("Pattern") == entered.pattern
      expect tab.is_visible("Undo") == not entered.earlier.is_empty()
      is_whole = tab.is_enabled("Turn upside down")
      if is_whole and entered.pattern.has('G') { expect tab.value("Name of G") == entered.green }
    }

    entered.apply(tab, :type_with_green)
    if entered.green.is_empty() { entered.apply(tab, :rename) }
    tab.click("Save the rug")
    saved = copy dina.send(Server.rugs.list())[0]
    expect saved.title == "Mat" and saved.thumbnail.rows.join("\n") == entered.pattern
    expect saved.thumbnail.yarn('G').name == entered.green
  })
}
