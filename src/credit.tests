// Whom a rug's page says that its knots are credited to.
import test_tabs { BrowserTab, css }
import server/scenarios { TestClient, anonymous, checkpoint, wait }
import ./main { play }
import ./people { id_of, invited }
import ./workshop { Workshop, open_uneven, second_bea }

fn credits_of(shop: Workshop) -> List<Text> {
  shop.detail().credits.map(credit => "{credit.name} {credit.knots}")
}

fn credits_on(tab: BrowserTab) -> List<Text> {
  tab.texts(css(".credits tbody tr")).filter(line => not line.is_empty())
}

test "a mark stays with the weaver who made it, unless her replacement makes it again"
    with scenarios, test_tabs {
  play(() => {
    (shop, (cy, cy_id)) = (open_uneven(), invited("Cy"))
    tab = shop.dina.open_tab("/rugs/{shop.rug}")
    expect not tab.is_visible("Knots by weaver")
    shop.weave(1)
    shop.finish(shop.ana)
    shop.assign(cy_id, shop.bea_id)
    is_taken_back = each(false, true)
    if is_taken_back { shop.take_back(cy) }
    shop.finish(cy)
    shop.finish(shop.bea)
    wait(3s)
    expect credits_on(tab).join(", ")
      == if is_taken_back { "Ana 4, Bea 4, Cy 4" } else { "Ana 8, Bea 4" }
  })
}

test "unpicking takes each row's knots as it was divided, and tying them again is new work"
    with scenarios {
  play(() => {
    shop = open_uneven()
    shop.assign(shop.bea_id, shop.ana_id, split: 1)
    shop.weave(2)
    shop.finish(shop.ana)
    expect credits_of(shop) == ["Ana 12", "Bea 5"]
    shop.unpick(shop.bea, 1)
    expect credits_of(shop) == ["Ana 2", "Bea 4"]
    shop.withdraw(shop.bea)
    expect credits_of(shop) == ["Ana 12", "Bea 5"]

    shop.unpick(shop.bea, 2)
    expect credits_of(shop).is_empty()
    shop.assign(shop.ana_id, shop.bea_id)
    shop.finish(shop.bea)
    expect credits_of(shop) == ["Bea 5"]
    shop.finish(shop.ana)
    expect credits_of(shop) == ["Ana 1", "Bea 5"]
  })
}

test "namesakes are told apart on a rug's page" with scenarios, test_tabs {
  play(() => {
    (shop, (bea, bea_id)) = (open_uneven(), second_bea())
    shop.weave(1)
    shop.assign(bea_id, shop.bea_id)
    shop.finish(bea)
    tab = shop.dina.open_tab("/rugs/{shop.rug}")
    wait(3s)
    expect credits_on(tab) == ["Ana 4", "Bea (bea@example.com) 2", "Bea (b2@example.com) 4"]
  })
}
