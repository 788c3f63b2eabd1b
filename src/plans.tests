import test_tabs { BrowserTab, css }
import server/scenarios { anonymous, wait }
import ../share/yarns { position }
import ./account { joined, sign_in_by_form }
import ./main { play }
import ./people { invited }
import ./rugs
import ./workshop { add_rug, open_workshop, plan_of, sampler }

with scenarios

test "only a designer adds a rug, or sees its pattern" {
  play(() => {
    ((dina, _), stranger) = (invited("dina", :designer), joined("mal"))
    _ = add_rug(dina)
    expect dina.send(Server.rugs.list())[0].thumbnail.rows.join("\n") == sampler
    expect stranger.send(Server.rugs.list()).is_empty()
    expect stranger.send(Server.plans.add(plan_of(sampler))) fails e and e.kind is :forbidden
    expect anonymous().send(Server.rugs.list()) fails e and e.kind is :signed_out
  })
}

test "the server refuses a ragged pattern, or two colors with one name" {
  play(() => {
    (dina, _) = invited("dina", :designer)
    expect dina.send(Server.plans.add(plan_of("RRR\nBB"))) fails e
      and e.message == "Line 2 has 2 knots, but the first row has 3."

    var plan = plan_of(sampler)
    plan.yarns[position('B')].name = "Red "
    expect dina.send(Server.plans.add(plan)) fails e
      and e.message == "Two colors are called “red”. Give each its own name."
  })
}

test "a designer types a pattern, sees it drawn, mends a mistake and saves it" with test_tabs {
  play(() => {
    (dina, _) = invited("Dina", :designer)
    tab = dina.open_tab("/")
    tab.click("New rug")
    tab.type("Name of the rug", "Stripes")
    tab.type("Pattern", "3r b\nBBB")
    expect tab.texts(css(".preview")) == ["Line 2 has 3 knots, but the first row has 4."]
    tab.click("Save the rug")
    expect tab.texts(css(".field-error")) == ["Line 2 has 3 knots, but the first row has 4."]

    tab.type("Pattern", "3r b\nBBBB")
    tab.type("Name of R", "madder")
    tab.type("Shade of R", "#aa0011")
    expect tab.is_visible("4 knots by 2 rows. Row 1 is at the bottom, as on the loom.")
    expect tab.attribute(css(`path[fill="#aa0011ff"]`), "d") == "M0 1h3v1h-3z"
    expect tab.texts(css(`text[transform^="translate(0 1.5)"]`)) == ["1"]
    tab.click("Save the rug")

    saved = copy dina.send(Server.rugs.list())[0].thumbnail
    expect saved.rows == ["RRRB", "BBBB"] and saved.yarn('R').name == "madder"
  })
}

test "a designer mirrors a corner into a whole rug, and can undo that" with test_tabs {
  play(() => {
    tab = invited("Dina", :designer).0.open_tab("/rugs/new")
    tab.click("Use an example")
    expect tab.has_text(css("figcaption"), "35 knots by 47 rows")
    tab.type("Pattern", "RR\nRB")
    tab.click("Mirror across")
    tab.click("Mirror upward")
    expect tab.value("Pattern") == "RRR\nRBR\nRRR"
    tab.click("Undo")
    expect tab.value("Pattern") == "RRR\nRBR"
  })
}

fn begin_rug(pattern: Str) -> BrowserTab {
  tab = invited("Dina", :designer).0.open_tab("/rugs/new")
  tab.type("Name of the rug", "Mat")
  tab.type("Pattern", pattern)
  tab
}

test "mirrors can be undone a minute later, latest first, until she types" with test_tabs {
  play(() => {
    tab = begin_rug("RBC\nGGB")
    tab.click("Mirror across")
    tab.click("Mirror upward")
    wait(1m)
    for earlier in ["RBCBR\nGGBGG", "RBC\nGGB"] {
      expect tab.is_visible("Undo")
      tab.click("Undo")
      expect tab.value("Pattern") == earlier
    }

    expect not tab.is_visible("Undo")
    tab.click("Mirror across")
    tab.press_in("Pattern", "R")
    expect not tab.is_visible("Undo")
    tab.press_in("Pattern", "backspace")
    expect tab.value("Pattern") == "RBCBR\nGGBGG" and not tab.is_visible("Undo")
  })
}

test "an example and its counts are undone one at a time, back to no pattern" with test_tabs {
  play(() => {
    tab = invited("Dina", :designer).0.open_tab("/rugs/new")
    tab.click("Use an example")
    in_letters = tab.value("Pattern")
    expect in_letters.lines()[0] == "N".repeat(35) and not tab.is_visible("Use an example")
    tab.click("Write with counts")
    expect tab.value("Pattern").lines()[0] == "35N"
    tab.click("Undo")
    expect tab.value("Pattern") == in_letters and tab.is_visible("That has been undone.")
    tab.click("Undo")
    expect tab.value("Pattern") == ""
    expect not tab.is_visible("Undo") and tab.is_visible("Use an example")
  })
}

test "undoing a mirror doesn't throw away the rows that she has typed since" with test_tabs {
  play(() => {
    tab = begin_rug("RG")
    tab.click("Mirror across")
    tab.type("Pattern", "RGR\nBBB")
    expect not tab.is_visible("Undo") and tab.value("Pattern") == "RGR\nBBB"
  })
}

test "a mirror that's too wide, or that a locked row refuses, can be undone" with test_tabs {
  play(() => {
    row = each("RG", "RG".repeat(150))
    shop = open_workshop(pattern: row)
    tab = shop.dina.open_tab("/rugs/{shop.rug}/edit")
    tab.click("Mirror across")
    tab.click("Save changes")
    expect tab.count(css(".field-error, .form-error")) == 1
    tab.click("Undo")
    expect tab.value("Pattern") == row
  })
}

test "her colors are still hers after a reload" with test_tabs {
  play(() => {
    tab = begin_rug("RG")
    tab.type("Name of G", "moss")
    tab.type("Pattern", "RG\nGR")
    wait(3s)
    tab.reload()
    expect tab.value("Pattern") == "RG\nGR" and tab.value("Name of G") == "moss"
  })
}

test "a blank name doesn't stop the save once its color has left the pattern" with test_tabs {
  play(() => {
    tab = begin_rug("RG")
    tab.type("Name of G", "")
    tab.type("Pattern", "RB")
    tab.click("Save the rug")
    expect tab.is_visible("Knots by color")
  })
}

test "a new rug's draft goes when she saves, cancels or signs out" with test_tabs {
  ending = each("Save the rug", "Cancel", "Sign out")
  play(() => {
    tab = begin_rug("RG")
    wait(3s)
    if ending == "Sign out" { tab.click("Your account") }
    tab.click(ending)
    if ending == "Sign out" { sign_in_by_form(tab, "dina", "a-password") }
    tab.visit("/rugs/new")
    expect tab.value("Pattern") == "" and not tab.screen().contains("Mat")
  })
}

test "changes to a saved rug last through a reload, until she cancels" with test_tabs {
  play(() => {
    (dina, _) = invited("Dina", :designer)
    tab = dina.open_tab("/rugs/{add_rug(dina, pattern: "RG")}/edit")
    tab.type("Name of G", "moss")
    tab.click("Mirror across")
    wait(3s)
    tab.reload()
    expect tab.value("Pattern") == "RGR" and tab.value("Name of G") == "moss"
    tab.click("Cancel")
    tab.click("Edit the pattern")
    expect tab.value("Pattern") == "RG" and tab.value("Name of G") == "green"
  })
}
