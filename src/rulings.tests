import test_tabs { css }
import server/scenarios { move_clock }
import ./account { joined }
import ./main { play }
import ./market { charging_to, move_problem, open_market, retire, reviewing, ruling, unrated }
import ./people { invited }
import ./replies
import ./sales

with scenarios

test "a retired problem that any earlier ruling gave a review can come back, on just that review" {
  play(() => {
    (market, dewi) = (open_market(), joined("dewi"))
    (id, other) = (market.reviewed(dewi, 2), market.reviewed(dewi, 4))
    market.charge(id, [("Never arrived", :courier)])
    retire(market.admin, "Never arrived")
    for _ in 0..each(0, 2) { market.rule(id, :strike) }

    expect market.charge(other, [("Never arrived", :maker)]) fails e and e.kind is :invalid
    market.charge(id, [("Never arrived", :maker)])
    expect market.figures()
      == ["3.0 from 2, 0 kept off", "4.0 from 1, 1 kept off", "4.0 from 1, 1 kept off"]
  })
}

test "a ruling gives a problem to just one party, and is only made on a review" {
  play(() => {
    market = open_market()
    id = market.reviewed(joined("dewi"), 2)
    expect market.charge(id, [
      ("Arrived late", :courier), ("Arrived late", each(:courier, :maker)),
    ]) fails e and e.message == "Each problem goes to just one partner."
    unreviewed = Version {
      ..market.admin.send(Server.rulings.case(id)).version,
      review_id: market.sell("dewi"),
    }

    expect market.admin.send(Server.rulings.rule(Seen.of(unreviewed), :strike, "No.")) fails e
      and e.kind is :not_found
  })
}

test "a struck-out review stays so if it's let stand, takes no reply, and keeps its sale closed" {
  play(() => {
    (market, dewi) = (open_market(), joined("dewi"))
    id = market.reviewed(dewi, 5)
    for decision in [Decision.strike, :stand] {
      market.rule(id, decision)
      expect market.figures() == unrated
      expect market.sari.send(Server.replies.add(id, market.ids.reseller, "Thanks!")) fails e
        and e.kind is :forbidden
      expect dewi.send(reviewing(dewi, id, 5)) fails e and e.kind is :invalid
      for member in [dewi, market.sari, market.admin] {
        expect member.send(Server.sales.cancel(id)) fails e and e.kind is :invalid
      }
    }
  })
}

test "nobody rules on a review that they wrote, or unless they're staff" {
  play(() => {
    (market, (dewi, _)) = (open_market(), invited("dewi", :staff))
    call = ruling(market.admin, market.reviewed(dewi, 4), :strike)
    for member in [dewi, market.sari, joined("bo")] {
      expect member.send(call) fails e and e.kind is :forbidden
    }

    market.admin.send(call)
    expect market.admin.send(call) fails e and e.code == "changed_elsewhere"
  })
}

// ## Through the page

test "a card has the buyer's own ticks, and beside them the latest ruling" with test_tabs {
  play(() => {
    (market, dewi) = (open_market(), joined("dewi"))
    id = market.reviewed(dewi, 2, ["Parcel crushed or wet"], "Remuk")
    market.rule(id, :strike, "A first thought")
    move_clock(48h)
    market.charge(
      id,
      [("Parcel crushed or wet", :maker), ("Arrived late", :reseller)],
      "Bad packing",
    )
    move_problem(market.admin, "Parcel crushed or wet", :reseller)

    (member, path) = each(
      (dewi, Text("/purchases/{id}")),
      (market.sari, Text("/sales/{id}")),
      (joined("bo"), Text("/partners/{market.ids.maker}")),
    )
    tab = member.open_tab(path)
    expect tab.count(css(".review > header .lit")) == 2
    expect tab.texts(css(".ticks > *, .review > .words"))
      == ["The buyer ticked:", "Parcel crushed or wet", "Remuk"]
    expect tab.texts(css(".ruling strong, .ruling small, .ruling p"))
      == ["Staff charged it afresh", "Mar 3, 2027", "Bad packing"]
    expect tab.texts(css(".charges li"))
      == ["Parcel crushed or wet · Dapur Nenek", "Arrived late · Warung Sari"]
    expect tab.count(css(".trio .rated")) == 2
    expect tab.texts(css(".trio .kind-courier .outcome")) == ["Not counted"]
    expect not tab.received_text().contains("A first thought")
  })
}

test "a reseller's list of sales follows each ruling" with test_tabs {
  play(() => {
    market = open_market()
    id = market.reviewed(joined("dewi"), 2)
    tab = market.sari.open_tab("/sales")
    steps: [(Decision, Int, List<Text>)] = [
      (charging_to(market.admin, [("Arrived late", :courier)]), 0, ["Charged to others"]),
      (:strike, 0, ["Struck out"]),
      (charging_to(market.admin, [("Arrived late", :reseller)]), 2, []),
    ]

    for (decision, stars, badges) in steps {
      market.rule(id, decision)
      tab.reload()
      expect tab.count(css("tbody .lit")) == stars and tab.texts(css("tbody .badge")) == badges
    }
  })
}

test "a struck-out review is marked for its buyer, and what's hidden stays hidden" with test_tabs {
  play(() => {
    (market, dewi) = (open_market(), joined("dewi"))
    id = market.reviewed(dewi, 2, comment: "Her number is 0812 555.")
    market.admin.send(Server.reviews.set_hidden(id, true))
    market.rule(id, :strike)

    tab = dewi.open_tab("/purchases")
    expect tab.texts(css(".earlier .badge")) == ["Struck out"]
    tab.click("Sambal")
    expect tab.texts(css(".review > header .badge")) == ["Struck out"]
    expect tab.is_visible("It counts for nobody.") and tab.count(css(".trio .rated")) == 0
    expect tab.is_visible("Staff have hidden this comment.")
    expect not tab.received_text().contains("0812 555") and not tab.screen().contains("Thank you")
  })
}

test "a party's page lists what was ruled on, once, latest ruling first, ten at a time"
    with test_tabs {
  play(() => {
    (market, dewi) = (open_market(), joined("dewi"))
    ids = List.filled_by(13, i => market.reviewed(dewi, 5, item: "Jar {i}"))
    for i in reverse 1..13 {
      market.rule(ids[i], if i == 2 { :strike } else { :stand })
    }

    market.charge(ids[12], [("Arrived late", :courier)])

    (tab, items) =
      (joined("bo").open_tab("/partners/{market.ids.maker}?counted=false"), css(".review h3"))
    expect tab.texts(items) == ["Jar 12"]
    tab.click("Ruled on")
    expect tab.texts(items) == [Text("Jar 12")] + List.filled_by(9, i => Text("Jar {i + 1}"))
    tab.click("Older rulings")
    expect tab.texts(items) == ["Jar 10", "Jar 11"] and not tab.is_visible("Older rulings")
    tab.click("Counted")
    expect tab.texts(items) == [11, 10, 9, 8, 7, 6, 5, 4, 3, 1].map(i => Text("Jar {i}"))
  })
}
