// Changing a rug that's already on the loom.
import calls { Edit, Seen }
import test_tabs { css }
import server/scenarios { wait }
import ../share/progress { Progress }
import ../share/yarns { position }
import ./account { signed_in }
import ./looms { Seating }
import ./main { play }
import ./people { id_of, invited }
import ./plans { Plan }
import ./workshop { add_rug, open_workshop, plan_of, sampler }
import ./weaving
import ./history

with scenarios

test "woven rows and their colors can't be changed until they're unpicked" {
  play(() => {
    shop = open_workshop(pattern: "4R\n4B\n4C\n4G")
    shop.weave(2)
    for pattern in ["4R\n3BR\n4C\n4G", "4R", "4R\n4G\n4B\n4C"] {
      expect shop.save(plan_of(pattern)) fails e
        and e.message == "Row 2 is already woven, so it can't be changed."
    }

    var renamed = plan_of("4R\n4B\n4C\n4G")
    renamed.yarns[position('B')].name = "woad"
    expect shop.save(renamed) fails e and e.message.contains("already used blue")
    shop.unpick(shop.ana, 2)
    shop.save(renamed)
  })
}

test "the row on the loom changes only in a pause, and an earlier press is then void"
    with test_tabs {
  play(() => {
    shop = open_workshop(pattern: "4R\n4B")
    shop.weave(1)
    press = Server.weaving.finish(shop.rug, shop.bench(shop.ana).turn)
    expect shop.save(plan_of("4R\n4G")) fails e and e.message.starts_with("Row 2 is on the loom.")
    shop.set_paused(true)
    shop.save(plan_of("4R\n4G"))
    shop.set_paused(false)
    expect shop.ana.send(press) fails e and e.message.contains("has just changed row 2")
    expect shop.open_bench(shop.ana).has_text(css(".alert"), "has changed row 2")

    shop.finish(shop.ana)
    shop.set_paused(true)
    expect shop.save(plan_of("4R\n4B")) fails e and e.message.starts_with("Row 2 is on the loom.")
  })
}

test "a designer who weaves her own rug leaves the row in hand alone as she sets it up" {
  play(() => {
    shop = open_workshop(pattern: "4R\n4B\n4C")
    dina_id = id_of(shop.dina, "Dina")
    shop.weave(1)
    shop.finish(shop.bea)

    // She can only be given the seat while she isn't a designer.
    (admin, seating) = (signed_in("admin"), shop.detail().seating)
    admin.send(Server.people.set_role(dina_id, :weaver))
    _ = admin.send(Server.looms.assign(shop.rug, Edit.of(seating, Seating {
      ..seating,
      left_id: dina_id,
    })))

    admin.send(Server.people.set_role(dina_id, :designer))
    at_work = shop.bench(shop.dina)
    expect at_work.progress == Progress { woven: 1, split: 2, finished: :right }

    for is_paused in [true, false] {
      shop.set_paused(is_paused)
      shop.assign(dina_id, shop.bea_id, split: if is_paused { 1 } else { 3 })
      shop.save(plan_of(if is_paused { "4R\n4B\n4G" } else { "4R\n4B\n4Y" }))
      expect shop.save(plan_of("4R\n4G\n4G")) fails e and e.message.starts_with("Row 2 is on")
    }

    expect shop.bench(shop.dina) == at_work
    shop.finish(shop.dina)
    expect shop.detail().progress == Progress { woven: 2, split: 3, finished: none }
  })
}

test "a rug can be narrowed before it's begun, and lengthened after it's finished" {
  play(() => {
    shop = open_workshop()
    shop.set_paused(true)
    shop.save(plan_of("RRBB"))
    shop.set_paused(false)
    expect shop.bench(shop.bea).part.start == 2 and shop.bench(shop.bea).part.end == 4
    shop.weave(1)
    shop.save(plan_of("RRBB\n4G"))
    expect shop.bench(shop.bea).runs[0].letter == 'G'
  })
}

test "a save is refused if the weavers reach its row first, and the typing stays" with test_tabs {
  play(() => {
    shop = open_workshop(pattern: "4R\n4B\n4C\n4G")
    tab = shop.dina.open_tab("/rugs/{shop.rug}")
    tab.click("Edit the pattern")
    tab.type("Pattern", "4R\n4Y\n4C\n4Y")
    expect tab.count(css(".alert")) == 0
    shop.weave(2)
    wait(2s)
    expect tab.is_visible("Rows 1 to 3 are woven or on the loom, so they're locked.")
    expect tab.count(css(`.locked[y="1"][height="3"]`)) == 1
    expect tab.texts(css(".alert")) == ["Row 2 is already woven, so it can't be changed."]
    tab.click("Save changes")
    expect tab.texts(css(".form-error")) == ["Row 2 is already woven, so it can't be changed."]
    expect tab.value("Pattern") == "4R\n4Y\n4C\n4Y"

    at_work = shop.bench(shop.ana)
    tab.type("Pattern", "4R\n4B\n4C\n4Y")
    tab.click("Save changes")
    expect shop.detail().picture.rows[3] == "YYYY" and shop.bench(shop.ana) == at_work
  })
}

test "a rug can't be changed by someone else, or from a copy that's out of date" {
  play(() => {
    (shop, (dora, _)) = (open_workshop(), invited("Dora", :designer))
    rename =
      Server.plans.update(shop.rug, Edit.of(plan_of(sampler), plan_of(sampler, title: "Mine")))
    remove = Server.plans.delete(shop.rug, Seen.of(plan_of(sampler)))
    shop.set_paused(true)
    for other in [dora, copy shop.ana] {
      expect other.send(rename) fails e and e.kind is :forbidden
      expect other.send(remove) fails e and e.kind is :forbidden
    }

    shop.save(plan_of(sampler, title: "Orchard"))
    expect shop.dina.send(rename) fails e and e.code == "changed_elsewhere"
    expect shop.dina.send(remove) fails e and e.code == "changed_elsewhere"
  })
}

test "only a rug with nothing woven can be deleted" with test_tabs {
  play(() => {
    shop = open_workshop()
    expect shop.dina.send(Server.plans.delete(shop.rug, Seen.of(plan_of(sampler)))) fails e
      and e.message == "Weaving has begun, so this rug can't be deleted."

    tab = shop.dina.open_tab("/rugs/{add_rug(shop.dina, title: "Sketch")}/edit")
    tab.click("Delete this rug")
    tab.click("Delete")
    expect tab.texts(css(".tile h2")) == ["Garden"]
  })
}

test "a pattern that's rewritten with counts is the same pattern, even where it's locked"
    with test_tabs {
  play(() => {
    shop = open_workshop(pattern: "6R\n5R B\n6G")
    shop.weave(2)
    shop.unpick(shop.ana, 1)
    entries = shop.dina.send(Server.history.latest(shop.rug))
    tab = shop.dina.open_tab("/rugs/{shop.rug}/edit")
    tab.click("Write with counts")
    expect tab.is_visible("The same knots are now written with counts.")
    tab.click("Undo")
    expect tab.value("Pattern") == "RRRRRR\nRRRRRB\nGGGGGG"
    tab.click("Write with counts")
    expect tab.value("Pattern") == "6R\n5R B\n6G"

    tab.click("Save changes")
    expect tab.is_visible("Knots by color")
    expect shop.detail().picture.rows == ["RRRRRR", "RRRRRB", "GGGGGG"]
    expect shop.dina.send(Server.history.latest(shop.rug)) == entries
    expect shop.withdraw(shop.ana) succeeds
  })
}
