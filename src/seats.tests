// Whoever may change a rug's pattern isn't seated at it, and unlocks nothing if she has a seat.
import calls { Edit }
import test_tabs { css }
import server/scenarios { wait }
import ../share/progress { Progress }
import ./account { signed_in }
import ./looms { Seating }
import ./main { play }
import ./people { id_of, invited }
import ./workshop { open_workshop, stripes }

with scenarios

test "a rug's designer and any admin are refused a seat, and another designer isn't" {
  play(() => {
    (shop, admin) = (open_workshop(pattern: stripes), signed_in("admin"))
    shop.weave(each(0, 3))
    before = shop.detail()
    name = each("Dina", "Admin")
    (was, id) = (before.seating, id_of(admin, name))
    for asker in [copy shop.dina, copy admin] {
      for now in [Seating { ..was, left_id: id }, Seating { ..was, right_id: id, split: 1 }] {
        expect asker.send(Server.looms.assign(shop.rug, Edit.of(was, now))) fails e
          and e.message == "{name} may change this rug's pattern, so can't be given a seat at it."
      }
    }

    expect shop.detail() == before
    (eve, eve_id) = invited("Eve", :designer)
    shop.assign(eve_id, shop.bea_id)
    shop.unpick(eve, before.progress.woven)
  })
}

test "a weaver who is made an admin keeps her seat, and can only undo her own mark" {
  play(() => {
    (shop, (cy, cy_id)) = (open_workshop(pattern: stripes), invited("Cy"))
    shop.weave(1)
    shop.finish(shop.ana)
    shop.assign(cy_id, shop.bea_id)
    signed_in("admin").send(Server.people.set_role(cy_id, :admin))
    shop.finish(cy)  // This doesn't make the mark hers.
    expect shop.take_back(cy) fails e and e.kind is :forbidden
    expect shop.unpick(cy, each(0, 1)) fails e and e.kind is :forbidden
    shop.assign(cy_id, shop.bea_id, split: 2)
    expect shop.detail().progress == Progress { woven: 1, split: 3, finished: :left }

    shop.unpick(shop.bea, 1)
    shop.finish(cy)
    expect shop.detail().progress == Progress { woven: 0, split: 2, finished: :left }
    shop.take_back(cy)
    expect shop.detail().progress.finished is none
    expect shop.assign(shop.bea_id, cy_id) fails e and e.message.contains("can't be given a seat")
  })
}

test "her screen says what she can't do, and doesn't offer it" with test_tabs {
  play(() => {
    (shop, (cy, cy_id)) = (open_workshop(pattern: stripes), invited("Cy"))
    shop.finish(shop.ana)
    shop.assign(cy_id, shop.bea_id)
    shop.set_paused(each(false, true))
    tab = shop.open_bench(cy)
    expect tab.is_visible("I pressed too soon") and tab.is_visible("Report unpicking")
    signed_in("admin").send(Server.people.set_role(cy_id, :admin))
    wait(3s)
    expect not tab.is_visible("I pressed too soon") and not tab.is_visible("Report unpicking")
    expect tab.has_text(css("main"), "you can't report unpicking or take back someone else's mark.")

    shop.set_paused(false)
    shop.unpick(shop.bea, 0)
    shop.finish(cy)
    wait(3s)
    tab.click("I pressed too soon")
    expect shop.detail().progress.finished is none
  })
}
