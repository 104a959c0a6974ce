import test_tabs { BrowserTab, css }
import server/scenarios { move_clock, wait }
import ./account { joined }
import ./main { play }
import ./market {
  charging_to, invite_ani, move_problem, open_market, retire, reviewing, ruling, unrated,
}
import ./people { invited }
import ./replies
import ./sales
import ./screens { note_field, refusals }

with scenarios

test "a retired problem that any earlier ruling gave a review can come back, on just that review" {
  play(() => {
    (market, dewi) = (open_market(), joined("dewi"))
    (id, other) = (market.reviewed(dewi, 2), market.reviewed(dewi, 4))
    market.charge(id, [("Never arrived", :courier)])
    retire(market.admin, "Never arrived")
    for _ in 0..each(0, 2) { market.rule(id, :strike) }

    expect market.charge(other, [("Never arrived", :maker)]) fails e and e.kind is :invalid
    market.charge(id, [("Never arrived", :maker)])
    expect market.figures()
      == ["3.0 from 2, 0 kept off", "4.0 from 1, 1 kept off", "4.0 from 1, 1 kept off"]
  })
}

test "a ruling gives a problem to just one party, and is only made on a review" {
  play(() => {
    market = open_market()
    id = market.reviewed(joined("dewi"), 2)
    expect market.charge(id, [
      ("Arrived late", :courier), ("Arrived late", each(:courier, :maker)),
    ]) fails e and e.message == "Each problem goes to just one partner."
    unreviewed = Version {
      ..market.admin.send(Server.rulings.case(id)).version,
      review_id: market.sell("dewi"),
    }

    expect market.admin.send(Server.rulings.rule(Seen.of(unreviewed), :strike, "No.")) fails e
      and e.kind is :not_found
  })
}

test "a struck-out review stays so if it's let stand, takes no reply, and keeps its sale closed" {
  play(() => {
    (market, dewi) = (open_market(), joined("dewi"))
    id = market.reviewed(dewi, 5)
    for decision in [Decision.strike, :stand] {
      market.rule(id, decision)
      expect market.figures() == unrated
      expect market.sari.send(Server.replies.add(id, market.ids.reseller, "Thanks!")) fails e
        and e.kind is :forbidden
      expect dewi.send(reviewing(dewi, id, 5)) fails e and e.kind is :invalid
      for member in [dewi, market.sari, market.admin] {
        expect member.send(Server.sales.cancel(id)) fails e and e.kind is :invalid
      }
    }
  })
}

test "nobody rules on a review that they wrote, or unless they're staff" {
  play(() => {
    (market, (dewi, _)) = (open_market(), invited("dewi", :staff))
    call = ruling(market.admin, market.reviewed(dewi, 4), :strike)
    for member in [dewi, market.sari, joined("bo")] {
      expect member.send(call) fails e and e.kind is :forbidden
    }

    market.admin.send(call)
    expect market.admin.send(call) fails e and e.code == "changed_elsewhere"
  })
}

// ## Through the page

test "a card has the buyer's own ticks, and beside them the latest ruling" with test_tabs {
  play(() => {
    (market, dewi) = (open_market(), joined("dewi"))
    id = market.reviewed(dewi, 2, ["Parcel crushed or wet"], "Remuk")
    market.rule(id, :strike, "A first thought")
    move_clock(48h)
    market.charge(
      id,
      [("Parcel crushed or wet", :maker), ("Arrived late", :reseller)],
      "Bad packing",
    )
    move_problem(market.admin, "Parcel crushed or wet", :reseller)

    (member, path) = each(
      (dewi, Text("/purchases/{id}")),
      (market.sari, Text("/sales/{id}")),
      (joined("bo"), Text("/partners/{market.ids.maker}")),
    )
    tab = member.open_tab(path)
    expect tab.count(css(".review > header .lit")) == 2
    expect tab.texts(css(".ticks > *, .review > .words"))
      == ["The buyer ticked:", "Parcel crushed or wet", "Remuk"]
    expect tab.texts(css(".ruling strong, .ruling small, .ruling p"))
      == ["Staff charged it afresh", "Mar 3, 2027", "Bad packing"]
    expect tab.texts(css(".charges li"))
      == ["Parcel crushed or wet · Dapur Nenek", "Arrived late · Warung Sari"]
    expect tab.count(css(".trio .rated")) == 2
    expect tab.texts(css(".trio .kind-courier .outcome")) == ["Not counted"]
    expect not tab.received_text().contains("A first thought")
  })
}

test "a reseller's list of sales follows each ruling" with test_tabs {
  play(() => {
    market = open_market()
    id = market.reviewed(joined("dewi"), 2)
    tab = market.sari.open_tab("/sales")
    steps: [(Decision, Int, List<Text>)] = [
      (charging_to(market.admin, [("Arrived late", :courier)]), 0, ["Charged to others"]),
      (:strike, 0, ["Struck out"]),
      (charging_to(market.admin, [("Arrived late", :reseller)]), 2, []),
    ]

    for (decision, stars, badges) in steps {
      market.rule(id, decision)
      tab.reload()
      expect tab.count(css("tbody .lit")) == stars and tab.texts(css("tbody .badge")) == badges
    }
  })
}

test "a struck-out review is marked for its buyer, and what's hidden stays hidden" with test_tabs {
  play(() => {
    (market, dewi) = (open_market(), joined("dewi"))
    id = market.reviewed(dewi, 2, comment: "Her number is 0812 555.")
    market.admin.send(Server.reviews.set_hidden(id, true))
    market.rule(id, :strike)

    tab = dewi.open_tab("/purchases")
    expect tab.texts(css(".earlier .badge")) == ["Struck out"]
    tab.click("Sambal")
    expect tab.texts(css(".review > header .badge")) == ["Struck out"]
    expect tab.is_visible("It counts for nobody.") and tab.count(css(".trio .rated")) == 0
    expect tab.is_visible("Staff have hidden this comment.")
    expect not tab.received_text().contains("0812 555") and not tab.screen().contains("Thank you")
  })
}

test "a party's page lists what was ruled on, once, latest ruling first, ten at a time"
    with test_tabs {
  play(() => {
    (market, dewi) = (open_market(), joined("dewi"))
    ids = List.filled_by(13, i => market.reviewed(dewi, 5, item: "Jar {i}"))
    for i in reverse 1..13 {
      market.rule(ids[i], if i == 2 { :strike } else { :stand })
    }

    market.charge(ids[12], [("Arrived late", :courier)])

    (tab, items) =
      (joined("bo").open_tab("/partners/{market.ids.maker}?counted=false"), css(".review h3"))
    expect tab.texts(items) == ["Jar 12"]
    tab.click("Ruled on")
    expect tab.texts(items) == [Text("Jar 12")] + List.filled_by(9, i => Text("Jar {i + 1}"))
    tab.click("Older rulings")
    expect tab.texts(items) == ["Jar 10", "Jar 11"] and not tab.is_visible("Older rulings")
    tab.click("Counted")
    expect tab.texts(items) == [11, 10, 9, 8, 7, 6, 5, 4, 3, 1].map(i => Text("Jar {i}"))
  })
}

// ## The staff's form

// The kinds of party that the form says would receive the stars.
fn previewed(tab: BrowserTab) -> List<Text> { tab.texts(css(".preview li:has(.rated) small")) }

test "the form starts from the present charges, and shows who would receive the stars"
    with test_tabs {
  play(() => {
    (market, ani) = (open_market(), invite_ani())
    _ = market.reviewed(joined("dewi"), 2, ["Parcel crushed or wet"])
    expect not market.sari.open_tab("/partners/{market.ids.courier}")
      .is_visible("Rule on this review")
    tab = ani.open_tab("/partners/{market.ids.courier}")
    tab.click("Rule on this review")
    tab.type(note_field, "Bad packing")
    tab.click("Send the ruling")
    expect tab.count(css(".field-error")) == 1 and tab.count(css(".ruling")) == 0

    tab.click("Strike it out")
    expect previewed(tab) == []
    tab.click("Let it stand")
    expect previewed(tab) == ["Courier"]
    tab.click("Charge it afresh")
    expect tab.texts(css(".choice:has(:checked) label")) == ["Parcel crushed or wet"]
    tab.click("Parcel crushed or wet")
    expect previewed(tab) == ["Maker", "Reseller", "Courier"]
    for words in ["Parcel crushed or wet", "Messages went unanswered"] { tab.click(words) }
    tab.type("Who is charged with “Parcel crushed or wet”", "maker")
    expect previewed(tab) == ["Maker", "Reseller"]
    tab.click("Send the ruling")
    expect market.figures()
      == ["2.0 from 1, 0 kept off", "2.0 from 1, 0 kept off", "none from 0, 1 kept off"]
    expect tab.texts(css(".history .ruling > div small, .history p"))
      == ["ani · Mar 1, 2027", "Bad packing"]

    expect tab.value(note_field) == "" and tab.count(css(".news, .preview")) == 0
    tab.click("Charge it afresh")
    expect previewed(tab) == ["Maker", "Reseller"]
    tab.click("Strike it out")
    tab.type(note_field, "Not a real sale")
    tab.click("Send the ruling")
    expect tab.texts(css(".history p")) == ["Not a real sale", "Bad packing"]
  })
}

test "an open form follows the list, and keeps a retired problem that the buyer ticked"
    with test_tabs {
  play(() => {
    market = open_market()
    id = market.reviewed(joined("dewi"), 2, ["Arrived late"])
    tab = market.admin.open_tab("/reviews/{id}")
    tab.click("Charge it afresh")
    tab.click("Stale or expired")
    tab.type(note_field, "Stale too")
    for words in ["Arrived late", "Never arrived"] { retire(market.admin, words) }
    wait(3s)
    expect tab.is_checked("Arrived late (retired)") and not tab.screen().contains("Never arrived")
    tab.click("Send the ruling")
    expect tab.texts(css(".review .charges li"))
      == ["Stale or expired · Dapur Nenek", "Arrived late · Kilat"]
  })
}

test "a problem that's retired after it was ticked in the form is refused, and can be unticked"
    with test_tabs {
  play(() => {
    market = open_market()
    id = market.reviewed(joined("dewi"), 2, ["Arrived late"])
    tab = market.admin.open_tab("/reviews/{id}")
    for target in ["Charge it afresh", "Stale or expired"] { tab.click(target) }
    tab.type(note_field, "Stale too")
    retire(market.admin, "Stale or expired")
    wait(2s)
    tab.click("Send the ruling")
    expect refusals(tab) == ["That problem isn't on the list."]
    tab.click("Stale or expired (retired)")
    expect previewed(tab) == ["Courier"]
    tab.click("Send the ruling")
    expect tab.texts(css(".review .charges li")) == ["Arrived late · Kilat"]
  })
}

test "if another ruling has come, the form shows it and keeps the note" with test_tabs {
  play(() => {
    (market, ani) = (open_market(), invite_ani())
    id = market.reviewed(joined("dewi"), 2)
    market.rule(id, :stand, "An old one")
    tab = ani.open_tab("/reviews/{id}")
    tab.click("Charge it afresh")
    tab.click("Arrived late")
    tab.type(note_field, "Late")
    if each(true, false) {
      market.charge(id, [("Stale or expired", :maker)], "Stale")
      wait(2s)
      tab.click("Send the ruling")
    } else {
      tab.set_network(:late_request(1s))
      tab.click("Send the ruling")
      market.charge(id, [("Stale or expired", :maker)], "Stale")
      wait(3s)
      tab.set_network(:ok)
    }

    expect tab.count(css(".form-error")) == 1 and tab.value(note_field) == "Late"
    expect tab.texts(css(".news p")) == ["Stale"] and tab.count(css(".history .ruling")) == 2
    shown = previewed(tab)
    tab.click("Send the ruling")
    expect tab.texts(css(".history p")) == ["Late", "Stale", "An old one"]
    expect tab.texts(css(".review li:has(.rated) small")) == shown and shown.has("Courier")
  })
}

test "a form that she hasn't begun starts from the charges of a ruling that has come"
    with test_tabs {
  play(() => {
    market = open_market()
    id = market.reviewed(joined("dewi"), 2, ["Arrived late"])
    tab = market.admin.open_tab("/reviews/{id}")
    market.charge(id, [("Stale or expired", :reseller)])
    wait(3s)
    tab.click("Charge it afresh")
    expect tab.texts(css(".choice:has(:checked) label")) == ["Stale or expired"]
    expect previewed(tab) == ["Reseller"]
  })
}

test "a reload never brings back a ruling without its ticks" with test_tabs {
  play(() => {
    market = open_market()
    tab = market.admin.open_tab("/reviews/{market.reviewed(joined("dewi"), 2)}")
    for target in ["Charge it afresh", "Arrived late"] { tab.click(target) }
    tab.type("Who is charged with “Arrived late”", "maker")
    tab.type(note_field, "Sent late")
    wait(2s)
    tab.reload()
    wait(2s)
    expect previewed(tab) == ["Maker"] and tab.value(note_field) == "Sent late"
  })
}
