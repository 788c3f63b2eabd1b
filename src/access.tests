import calls { Edit, Seen }
import json
import server/access_test { Customer }
import server/scenarios { TestClient, anonymous }
import server/two_worlds
import ./account { joined, signed_in }
import ./looms { Seating }
import ./main { play }
import ./people { id_of, invited }
import ./workshop { Workshop, add_rug, open_workshop, plan_of, sampler }
import ./plans
import ./rugs
import ./weaving

// This fails if a user can see or change what's another's, or use what's only for staff. It finds
// each export by itself.
//
// It notes that no plan worked with two yarns, and that rugs/list shows a weaver nothing. Both are
// as they should be, and have scenes below.
test "each route keeps users apart" with scenarios {
  set_time_limit(5m)
  access_test.run(play, set_up_users, [
    :shared("/_calls/account/join"),
    :shared("/_calls/reset/*"),
  ])
}

// The first test lets a `:shared` route send anything. This one plays a scene twice, changing only
// a secret, and fails if any route then sends an outsider something different.
test "only staff can tell what a member's email address is" with scenarios {
  set_time_limit(5m)
  two_worlds.run(play, worlds => {
    (admin, (bo, _)) = (signed_in("admin"), invited("bo"))
    _ = worlds.secretly_either(
      owner: admin,
      outsiders: [bo, anonymous()],
      () => admin.post_call(Server.people.invite("Ann", "ann@example.com", :weaver)),
      () => admin.post_call(Server.people.invite("Ann", "amy@example.com", :weaver)),
    )
    try_hard_calls(bo, add_rug(admin))
  }, except: plan_writes)
}

test "a weaver who has finished her part can't tell what the next row is" with scenarios {
  set_time_limit(5m)
  two_worlds.run(play, worlds => {
    shop = open_workshop(pattern: "RRBB\nCCCC")
    shop.finish(shop.ana)
    was = plan_of("RRBB\nCCCC")
    _ = worlds.secretly_either(
      owner: shop.dina,
      outsiders: [shop.ana],
      () => shop.dina.post_call(Server.plans.update(shop.rug, Edit.of(was, plan_of("RRBB\nGGGG")))),
      () => shop.dina.post_call(Server.plans.update(shop.rug, Edit.of(was, plan_of("RRBB\nRYRY")))),
    )
    shop.unpick(shop.ana, 0)
    shop.withdraw(shop.ana)
    try_hard_calls(shop.ana, shop.rug)
  }, except: plan_writes)
}

test "a weaver can't tell that another rug is being woven" with scenarios {
  set_time_limit(5m)
  two_worlds.run(play, worlds => {
    shop = open_workshop()
    (cy, cy_id) = invited("Cy")
    added = worlds.secretly(owner: shop.bea, outsiders: [shop.ana, anonymous()], () => {
      reply = shop.dina.post_call(Server.plans.add(plan_of("RRYY\nYYRR", title: "Runner")))
      other = Workshop { ..shop, rug: json.decode<Text>(reply.body) }
      other.assign(cy_id, shop.bea_id)
      other.finish(cy)
      other.finish(shop.bea)
      reply
    })

    try_hard_calls(shop.ana, json.decode<Text>(added.body))
  }, except: plan_writes)
}

test "a weaver can't tell what's been tied at a rug that she has left" with scenarios {
  set_time_limit(5m)
  two_worlds.run(play, worlds => {
    (shop, (cy, cy_id)) = (open_workshop(), invited("Cy"))
    shop.weave(1)
    shop.assign(cy_id, shop.bea_id)
    _ = worlds.secretly(owner: cy, outsiders: [shop.ana, anonymous()], () => {
      cy.post_call(Server.weaving.finish(shop.rug, shop.bench(cy).turn))
    })

    try_hard_calls(shop.ana, shop.rug)
  }, except: plan_writes)
}

test "a weaver's list of the workshop's rugs is empty, even if she was once their designer"
    with scenarios {
  play(() => {
    (shop, admin) = (open_workshop(), signed_in("admin"))
    expect shop.dina.send(Server.rugs.list()).size == 1
    admin.send(Server.people.set_role(id_of(admin, "Dina"), :weaver))
    for weaver in [copy shop.ana, copy shop.dina] {
      expect weaver.send(Server.rugs.list()).is_empty()
      expect weaver.send(Server.rugs.detail(shop.rug)) fails e and e.kind is :forbidden
      expect weaver.send(Server.plans.saved(shop.rug)) fails e and e.kind is :forbidden
    }
  })
}

test "a plan is refused unless it has a yarn for each letter" with scenarios {
  play(() => {
    (admin, count) = (signed_in("admin"), each(2, 25, 26))
    yarns = List.filled(count, json.fill_raw(`{"name": "red", "color": ?}`, "#ad2e27"))
    body = json.fill(`{"plan": {"title": "Mat", "pattern": "ZZ", "yarns": ?}}`, yarns)
    expect admin.post("/_calls/plans/add", body).status() == if count == 26 { 200 } else { 400 }
  })
}

// A plan has over 50 inputs. That's too many for `two_worlds` to vary one at a time, and it can't
// make up a valid one, so each scene has its outsider send these herself.
const plan_writes: [Str] = [
  "POST /_calls/plans/add",
  "POST /_calls/plans/update",
  "POST /_calls/plans/delete",
]

fn try_hard_calls(outsider: TestClient, rug: Str) {
  guess = plan_of(sampler)
  _ = outsider.post_call(Server.plans.add(guess))
  _ = outsider.post_call(Server.plans.update(rug, Edit.of(guess, guess)))
  _ = outsider.post_call(Server.plans.delete(rug, Seen.of(guess)))

  // It has too many pairs of days to try, and this period has everything.
  _ = outsider.get("/tally.csv?first=2027-01-01&last=2027-12-31")
}

// List what a lower role may use after `except`, so that a route that's added later is refused too.
const only_for_admins = """
  /_calls/people/* except /_calls/people/list /_calls/people/invite /_calls/people/withdraw
  /_calls/people/set_disabled
  """

// This is called for each of two users, on one server. If the test can't make an export work, it
// prints a line to add here, and a release waits for that.
fn set_up_users(name: Str) -> Customer {
  (user, signed_out, admin) = (joined(name), joined("old-{name}"), signed_in("admin"))
  expect signed_out.post("/_calls/sign_out", "").status() == 204
  ((clerk, clerk_id), (leaver, leaver_id)) =
    (invited("clerk-{name}", :designer), invited("left-{name}", :designer))

  // She sits on each side. The leaver's rug is second, since the test repeats the first one's
  // requests, and nobody can be assigned once they've left.
  user_id = id_of(admin, name)
  weave_a_rug(name, admin, user, clerk_id, user_id)
  weave_a_rug(name, admin, user, user_id, leaver_id)
  Customer {
    people: [user],
    staff: [copy admin, copy clerk],  // They may see every user's data.
    staff_only: ["/_calls/people/* /_calls/plans/* /_calls/looms/* /_calls/rugs/detail /tally.csv"],
    refused: [(signed_out, "/_calls/account/my_name"), (clerk, only_for_admins)],
    leavers: [(leaver, admin.new_call(Server.people.set_disabled(leaver_id, true)))],
  }
}

// Sends one request that works to each route that writes.
fn weave_a_rug(name: Str, designer: TestClient, weaver: TestClient, left_id: Str, right_id: Str) {
  plan = plan_of(sampler, title: name)
  designer.send(Server.plans.delete(add_rug(designer, title: name), Seen.of(plan)))
  rug = add_rug(designer, title: name)
  _ = designer.send(Server.plans.update(rug, Edit.of(plan, plan)))

  empty = designer.send(Server.rugs.detail(rug)).seating
  seated = Seating { ..empty, left_id, right_id }
  _ = designer.send(Server.looms.assign(rug, Edit.of(empty, seated)))
  _ = designer.send(Server.looms.assign(rug, Edit.of(seated, seated)))  // This one can be repeated.
  designer.send(Server.looms.set_paused(rug, false))

  weaver.send(Server.weaving.unpick(rug, weaver.send(Server.weaving.bench(rug)).turn, 0))
  weaver.send(Server.weaving.withdraw(rug, weaver.send(Server.weaving.bench(rug)).turn))
  turn = weaver.send(Server.weaving.bench(rug)).turn
  weaver.send(Server.weaving.finish(rug, turn))
  weaver.send(Server.weaving.take_back(rug, turn))
}
