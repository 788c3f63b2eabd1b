// Weavers who call the server directly, as anyone could.
import tasks
import server/scenarios { anonymous, kill, start, wait }
import ./account { signed_in }
import ./main { play }
import ./people { invited }
import ./workshop { open_workshop }

with scenarios

// A scene is long, so `simulate` tries few orders of it. Each set of delays is another simulation.
type Delay = Int where 0 <= it <= 5

test "many presses at once from both weavers finish just one row" (delays: [Delay; 8]) {
  set_time_limit(5m)
  play(() => {
    shop = open_workshop()
    weavers = [copy shop.ana, copy shop.bea]
    turns = weavers.map(weaver => shop.bench(weaver).turn)
    statuses = simulate(only: [], () => tasks.map_index(8, i => {
      wait(1ms * delays[i])
      weavers[i % 2].post_call(Server.weaving.finish(shop.rug, turns[i % 2])).status()
    }))

    expect statuses.all(status => status is 200 | 400)
    expect shop.detail().progress == Progress { woven: 1, split: 8, finished: none }
    expect shop.history()[0] == "Row 1 was woven"
  })
}

test "if both report the same unpicking at once, it counts once" {
  delays = [each(0..=3), each(0..=3)]
  play(() => {
    shop = open_workshop()
    shop.weave(3)
    weavers = [copy shop.ana, copy shop.bea]
    turns = weavers.map(weaver => shop.bench(weaver).turn)
    statuses = simulate(only: [], () => tasks.map_index(2, i => {
      wait(1ms * delays[i])
      weavers[i].post_call(Server.weaving.unpick(shop.rug, turns[i], 1)).status()
    }))

    expect statuses.sorted() == [200, 400]
    expect shop.detail().progress.woven == 2
  })
}

test "a press counts once, even if the server crashes or its disk fails" {
  play(() => {
    shop = open_workshop()
    shop.finish(shop.ana)
    press = Server.weaving.finish(shop.rug, shop.bench(shop.bea).turn)
    _ = simulate(() => shop.bea.post_call(press))
    _ = shop.bea.post_call(press)
    expect shop.detail().progress == Progress { woven: 1, split: 8, finished: none }
  })
}

test "a half-finished row is as it was after a restart" {
  play(() => {
    shop = open_workshop()
    shop.weave(1)
    shop.finish(shop.bea)
    before = shop.bench(shop.ana)
    kill()
    start([])
    expect shop.bench(shop.ana) == before and before.progress.finished == :right
  })
}

test "a half-finished row keeps its division, and the next row has the new one" {
  play(() => {
    shop = open_workshop()
    shop.finish(shop.ana)
    shop.set_paused(true)
    shop.assign(shop.ana_id, shop.bea_id, split: 12)
    expect shop.bench(shop.bea).part == Span { start: 8, end: 15 }
    expect shop.finish(shop.bea) fails e and e.message.contains("has paused this loom")
    shop.set_paused(false)
    shop.finish(shop.bea)
    expect shop.bench(shop.ana).part == Span { start: 0, end: 12 }
    expect shop.bench(shop.bea).part == Span { start: 12, end: 15 }
  })
}

test "a repeated press doesn't finish the other part after the weavers swap sides" {
  play(() => {
    shop = open_workshop()
    press = Server.weaving.finish(shop.rug, shop.bench(shop.ana).turn)
    shop.ana.send(press)
    shop.take_back(shop.ana)
    shop.assign(shop.bea_id, shop.ana_id)
    shop.finish(shop.bea)
    expect shop.ana.send(press) fails e and e.message.contains("moved to the right side")
    expect shop.detail().progress == Progress { woven: 0, split: 8, finished: :left }
  })
}

test "only a rug's two weavers can see its bench or move it" {
  play(() => {
    (shop, (cy, cy_id)) = (open_workshop(), invited("Cy"))
    (id, turn) = (copy shop.rug, shop.bench(shop.ana).turn)
    shop.assign(cy_id, shop.bea_id)
    for other in [copy shop.ana, copy shop.dina, signed_in("admin")] {
      expect other.send(Server.weaving.mine()).is_empty()
      expect other.send(Server.weaving.bench(id)) fails e and e.kind is :not_found
      expect other.send(Server.weaving.finish(id, turn)) fails e and e.kind is :not_found
      expect other.send(Server.weaving.take_back(id, turn)) fails e and e.kind is :not_found
      expect other.send(Server.weaving.unpick(id, turn, 0)) fails e and e.kind is :not_found
      expect other.send(Server.weaving.withdraw(id, turn)) fails e and e.kind is :not_found
    }

    expect anonymous().send(Server.weaving.finish(id, turn)) fails e and e.kind is :signed_out
    cy.send(Server.weaving.finish(id, turn))
  })
}
