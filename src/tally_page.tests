// What the Tally page shows.
import test_tabs { BrowserTab, css }
import server/scenarios { anonymous, wait }
import ./account { signed_in }
import ./main { play, play_in }
import ./workshop { open_garden, open_uneven, totals, with_four_rugs, with_two_beas }
import ./tally

with scenarios, test_tabs

fn lines_on(tab: BrowserTab) -> List<Text> {
  tab.texts(css(".weaver h2, .weaver tbody tr")).filter(line => not line.is_empty())
}

test "a designer sees each weaver by rug and in all, and namesakes by their addresses" {
  play(() => {
    shop = with_two_beas()
    tab = shop.dina.open_tab("/")
    tab.click("Tally")
    shop.unpick(shop.bea, 0)
    wait(3s)
    expect lines_on(tab) == [
      "Ana ana@example.com", "Garden 4 0 4", "In all 4 0 4",
      "Bea b2@example.com", "Garden 4 4 0", "In all 4 4 0",
      "Bea bea@example.com", "Garden 2 0 2", "In all 2 0 2",
    ]

    tab.click("Last month")
    expect tab.attribute("Download for a spreadsheet", "href")
      == "/tally.csv?first=2027-02-01&last=2027-02-28"
  })
}

test "a weaver sees just her own figures, and a visitor none" {
  play(() => {
    tab = with_four_rugs().ana.open_tab("/")
    tab.click("Your tally")
    expect lines_on(tab) == ["Border 2 0 2", "Garden 4 0 4", "Other rugs 6 0 6", "In all 12 0 12"]
    expect not tab.is_visible("Download for a spreadsheet")
    expect anonymous().open_tab("/tally").is_visible("Sign in")
  })
}

test "it opens on this month, with last month one tap away, even across a new year" {
  play(() => {
    var shop = open_uneven().at("2027-12-31T12:00:00Z")
    shop.weave(2)
    shop = shop.at("2028-01-31T12:00:00Z")
    shop.unpick(shop.bea, 1)
    tab = shop.ana.open_tab("/tally")
    expect (tab.value("First day"), tab.value("Last day")) == ("2028-01-01", "2028-01-31")
    expect lines_on(tab) == ["Garden 0 4 -4", "In all 0 4 -4"]
    tab.click("Last month")
    expect (tab.value("First day"), tab.value("Last day")) == ("2027-12-01", "2027-12-31")
    expect lines_on(tab) == ["Garden 8 0 8", "In all 8 0 8"]
  })
}

test "any other period can be chosen, unless it ends before it begins" {
  play(() => {
    shop = open_uneven()
    shop.weave(1)
    tab = shop.ana.open_tab("/tally")
    tab.type("First day", "2027-03-02")
    tab.type("Last day", "2027-03-01")
    tab.click("Show")
    expect tab.is_visible("The last day can't be before the first.")
    tab.type("Last day", "2027-03-02")
    tab.click("Show")
    expect tab.is_visible("No knots were gained or lost in this period.")
    tab.type("First day", "2027-03-01")
    tab.click("Show")
    expect lines_on(tab) == ["Garden 4 0 4", "In all 4 0 4"]

    tab.visit("/tally?first=2027-04-02&last=2027-04-01")
    expect tab.is_visible("The last day can't be before the first.")
  })
}

fn notices_on(tab: BrowserTab) -> List<Text> {
  tab.texts(css(".alert.warning")).map(notice => Text(notice.cut('.').0))
}

const counting_ahead = "Knots are being counted for Apr 5, 2027, and not for today"

test "while knots are counted for a later day, designers are told which, in any period" {
  play(() => {
    var shop = open_garden().at("2027-04-05T12:00:00Z")
    shop.finish(shop.ana)
    shop = shop.at("2027-04-02T12:00:00Z")
    shop.finish(shop.bea)
    expect totals(shop.dina, first: "04-05", last: "04-05") == ["Ana 5, 0, 5", "Bea 5, 0, 5"]
    expect totals(shop.dina, first: "04-02", last: "04-02").is_empty()

    tab = each(shop.dina, signed_in("admin")).open_tab("/tally")
    expect notices_on(tab) == [counting_ahead]
    tab.click("Last month")
    expect notices_on(tab) == [counting_ahead]
    tab.visit("/tally?first=2027-04-02&last=2027-04-02")
    expect notices_on(tab) == [counting_ahead]
    expect notices_on(shop.ana.open_tab("/tally")).is_empty()
    expect shop.ana.send(Server.tally.for_period()).later_day is none
  })
}

test "that notice goes as the day comes in the server's zone, even from an open page" {
  play_in("Asia/Kathmandu", () => {
    var shop = open_garden().at("2027-04-05T12:00:00+05:45")
    expect notices_on(shop.dina.open_tab("/tally")).is_empty()
    shop.finish(shop.ana)
    shop = shop.at("2027-04-04T23:59:30+05:45")
    tab = shop.dina.open_tab("/tally")
    expect notices_on(tab) == [counting_ahead]
    wait(35s)
    expect notices_on(tab).is_empty()
    expect notices_on(shop.at("2027-04-06T12:00:00+05:45").dina.open_tab("/tally")).is_empty()
  })
}
