import test_tabs { css }
import server/scenarios { move_clock }
import ./account { joined }
import ./disputes
import ./lookups { first_reply, problem_named, whole_list }
import ./main { play }
import ./market {
  Market, charging_to, for_all_three, move_problem, open_market, retire, reviewing, ruling, unrated,
}
import ./people { invited }
import ./ratings
import ./replies
import ./sales

with scenarios

test "a ruling may keep a retired problem that the buyer ticked, and can't add another" {
  play(() => {
    market = open_market()
    id = market.reviewed(joined("dewi"), 2, ["Arrived late"])
    for words in ["Arrived late", "Never arrived"] { retire(market.admin, words) }
    expect market.charge(id, [("Arrived late", :courier), ("Never arrived", :courier)]) fails e
      and e.message == "That problem isn't on the list."
    expect market.admin.send(Server.rulings.case(id)).version.ruling_id is none

    market.charge(id, [("Arrived late", :courier), ("Stale or expired", :maker)])
    expect market.figures()
      == ["2.0 from 1, 0 kept off", "none from 0, 1 kept off", "2.0 from 1, 0 kept off"]
  })
}

test "a retired problem that any earlier ruling gave a review can come back, on just that review" {
  play(() => {
    (market, dewi) = (open_market(), joined("dewi"))
    (id, other) = (market.reviewed(dewi, 2), market.reviewed(dewi, 4))
    market.charge(id, [("Never arrived", :courier)])
    retire(market.admin, "Never arrived")
    for _ in 0..each(0, 2) { market.rule(id, :strike) }

    expect market.charge(other, [("Never arrived", :maker)]) fails e and e.kind is :invalid
    market.charge(id, [("Never arrived", :maker)])
    expect market.figures()
      == ["3.0 from 2, 0 kept off", "4.0 from 1, 1 kept off", "4.0 from 1, 1 kept off"]
  })
}

test "a ruling gives a problem to just one party, and is only made on a review" {
  play(() => {
    market = open_market()
    id = market.reviewed(joined("dewi"), 2)
    expect market.charge(id, [
      ("Arrived late", :courier), ("Arrived late", each(:courier, :maker)),
    ]) fails e and e.message == "Each problem goes to just one partner."
    unreviewed = Version {
      ..market.admin.send(Server.rulings.case(id)).version,
      review_id: market.sell("dewi"),
    }

    expect market.admin.send(Server.rulings.rule(Seen.of(unreviewed), :strike, "No.")) fails e
      and e.kind is :not_found
  })
}

test "a struck-out review stays so if it's let stand, takes no reply, and keeps its sale closed" {
  play(() => {
    (market, dewi) = (open_market(), joined("dewi"))
    id = market.reviewed(dewi, 5)
    for decision in [Decision.strike, :stand] {
      market.rule(id, decision)
      expect market.figures() == unrated
      expect market.sari.send(Server.replies.add(id, market.ids.reseller, "Thanks!")) fails e
        and e.kind is :forbidden
      expect dewi.send(reviewing(dewi, id, 5)) fails e and e.kind is :invalid
      for member in [dewi, market.sari, market.admin] {
        expect member.send(Server.sales.cancel(id)) fails e and e.kind is :invalid
      }
    }
  })
}

test "nobody rules on a review that they wrote, or unless they're staff" with test_tabs {
  play(() => {
    (market, (dewi, _)) = (open_market(), invited("dewi", :staff))
    id = market.reviewed(dewi, 4)
    call = ruling(market.admin, id, :strike)
    for member in [dewi, market.sari, joined("bo")] {
      expect member.send(call) fails e and e.kind is :forbidden
    }

    tab = dewi.open_tab("/reviews/{id}")
    expect tab.is_visible("You wrote this review, so you can't rule on it.")
    expect not tab.is_visible("Send the ruling")

    market.admin.send(call)
    expect market.admin.send(call) fails e and e.code == "changed_elsewhere"
  })
}

test "a note has 1 to 600 characters" {
  play(() => {
    market = open_market()
    id = market.reviewed(joined("dewi"), 4)
    market.sari.send(Server.disputes.add(id, market.ids.reseller, "Not mine."))

    // The page's own calls can't hold such a text, so these are written by hand.
    for (text, status) in [
      (Text(""), 400),
      (Text(" "), 400),
      ("é".repeat(601), 400),
      ("é".repeat(600), 200),
    ] {
      expect market.waiting() == 1
      body = `{"seen":{"review_id":"ID","dispute_count":1},"decision":"stand","note":"TEXT"}`
        .replace("ID", id)
        .replace("TEXT", text)
      expect market.admin.post("/_calls/rulings/rule", body).status() == status
    }

    expect market.waiting() == 0
  })
}

// ## Through the page

fn Market.to_work_on(self, kind: PartyKind) -> List<Text> {
  @open_party(kind).texts(css(".own-problems .name, .own-problems .number"))
}

const after_late_parcel: List<Text> = [
  "5.0 from 7, 1 kept off",
  "5.0 from 7, 1 kept off",
  "4.5 from 8, 0 kept off",
]

test "a late parcel that nobody ticked is charged to its courier, who disputes that once"
    with test_tabs {
  set_time_limit(2m)
  play(() => {
    (market, dewi) = (open_market(), joined("dewi"))
    budi = market.invite_budi()
    for _ in 0..7 { _ = market.reviewed(dewi, 5) }
    id = market.reviewed(dewi, 1, comment: "Kurir telat seminggu")
    expect market.figures() == for_all_three("4.5 from 8, 0 kept off")

    market.sari.send(Server.disputes.add(id, market.ids.reseller, "I sent it the same day."))
    expect market.figures() == for_all_three("4.5 from 8, 0 kept off") and market.waiting() == 1
    for tab in [budi.open_tab("/"), dewi.open_tab("/purchases/{id}")] {
      expect tab.is_visible("Kurir telat seminggu") and not tab.received_text().contains("same day")
    }

    market.charge(id, [("Arrived late", :courier)])
    expect market.figures() == after_late_parcel and market.waiting() == 0
    for kind in [PartyKind.maker, :reseller] {
      expect market.open_party(kind).is_visible("If every review counted, the rating would be 4.5.")
    }

    expect market.to_work_on(:courier) == ["Arrived late", "1"]
    sale = market.sari.open_tab("/sales/{id}")
    expect sale.count(css(".review > header .lit")) == 1
    for text in ["Kurir telat seminggu", "The buyer ticked nothing.", "Answered dispute"] {
      expect sale.is_visible(text)
    }

    board = dewi.send(Server.ratings.board())
    disputing = Server.disputes.add(id, market.ids.courier, "The road was flooded.")
    agus = market.invite_agus()
    for call in [disputing, Server.disputes.add(id, market.ids.maker, "Not ours.")] {
      expect agus.send(call) fails e and e.kind is :forbidden
    }

    budi.send(disputing)
    market.rule(id, :stand)
    expect dewi.send(Server.ratings.board()) == board
    expect market.to_work_on(:courier) == ["Arrived late", "1"]
    expect whole_list(dewi, market.ids.courier, :ruled_on).map(it => copy it.id) == [id]
    for worker in [budi, invited("joko", party_id: market.ids.courier).0] {
      expect worker.send(disputing) fails e
        and e.message == "You or a colleague have already disputed this review."
    }

    expect market.waiting() == 0
  })
}

test "a crushed parcel is charged to its maker, and the list stays as it was" with test_tabs {
  play(() => {
    (market, dewi, crushed) = (open_market(), joined("dewi"), "Parcel crushed or wet")
    (agus, budi) = (market.invite_agus(), market.invite_budi())
    id = market.reviewed(dewi, 2, [crushed])
    history = dewi.send(Server.problems.history(""))
    budi.send(Server.replies.add(id, market.ids.courier, "It came to us like that."))
    budi.send(Server.disputes.add(id, market.ids.courier, "Bad packing."))
    market.charge(id, [(crushed, :maker)])

    expect market.figures()
      == ["2.0 from 1, 0 kept off", "none from 0, 1 kept off", "none from 0, 1 kept off"]
    expect market.to_work_on(:maker) == [crushed, "1"]
    expect market.to_work_on(:courier) == []
    expect first_reply(dewi, id)?.text == "It came to us like that."
    agus.send(Server.replies.add(id, market.ids.maker, "Sorry."))
    agus.send(Server.disputes.add(id, market.ids.maker, "It was well packed."))
    expect problem_named(dewi, crushed).details.charged_to is :courier
    expect dewi.send(Server.problems.history("")) == history

    // Budi can still take his reply back, but can't write another.
    tab = budi.open_tab("/partners/{market.ids.maker}")
    for target in ["Remove this reply", "Remove"] { tab.click(target) }
    expect tab.texts(css(".reply p")) == ["Sorry."] and not tab.is_visible("Reply")
  })
}

test "a review is struck out with no dispute, and then brought back" with test_tabs {
  play(() => {
    (market, dewi) = (open_market(), joined("dewi"))
    (first, second) = (market.reviewed(dewi, 5), market.reviewed(dewi, 3))
    party_ids = [market.ids.maker, market.ids.reseller, market.ids.courier]
    expect market.figures() == for_all_three("4.0 from 2, 0 kept off")

    market.rule(first, :strike, "Not a real sale")
    expect market.figures() == for_all_three("3.0 from 1, 0 kept off")
    for party_id in party_ids {
      expect whole_list(dewi, party_id, :counted).map(it => copy it.id) == [second]
      expect whole_list(dewi, party_id, :kept_off) == []
      expect whole_list(dewi, party_id, :ruled_on).map(it => copy it.id) == [first]
    }

    expect dewi.send(reviewing(dewi, first, 5)) fails e and e.kind is :invalid
    for call in [
      Server.disputes.add(first, market.ids.reseller, "It was real."),
      Server.replies.add(first, market.ids.reseller, "Thanks!"),
    ] {
      expect market.sari.send(call) fails e and e.kind is :forbidden
    }

    market.charge(first, [], "Receipt found")
    expect market.figures() == for_all_three("4.0 from 2, 0 kept off")
    for party_id in party_ids {
      expect whole_list(dewi, party_id, :counted).map(it => it.stars) == [3, 5]
    }

    budi = market.invite_budi()
    tab = budi.open_tab("/")
    tab.click("Ruled on")
    expect tab.texts(css(".ruling p")) == ["Receipt found"]
    expect not tab.received_text().contains("Not a real sale")
    expect budi.send(Server.rulings.case(first)) fails e and e.kind is :forbidden
    expect market.admin.open_tab("/reviews/{first}").texts(css(".history p"))
      == ["Receipt found", "Not a real sale"]
  })
}

test "a card has the buyer's own ticks, and beside them the latest ruling" with test_tabs {
  play(() => {
    (market, dewi) = (open_market(), joined("dewi"))
    id = market.reviewed(dewi, 2, ["Parcel crushed or wet"], "Remuk")
    market.rule(id, :strike, "A first thought")
    move_clock(48h)
    market.charge(
      id,
      [("Parcel crushed or wet", :maker), ("Arrived late", :reseller)],
      "Bad packing",
    )
    move_problem(market.admin, "Parcel crushed or wet", :reseller)

    (member, path) = each(
      (dewi, Text("/purchases/{id}")),
      (market.sari, Text("/sales/{id}")),
      (joined("bo"), Text("/partners/{market.ids.maker}")),
    )
    tab = member.open_tab(path)
    expect tab.count(css(".review > header .lit")) == 2
    expect tab.texts(css(".ticks > *, .review > .words"))
      == ["The buyer ticked:", "Parcel crushed or wet", "Remuk"]
    expect tab.texts(css(".ruling strong, .ruling small, .ruling p"))
      == ["Staff charged it afresh", "Mar 3, 2027", "Bad packing"]
    expect tab.texts(css(".charges li"))
      == ["Parcel crushed or wet · Dapur Nenek", "Arrived late · Warung Sari"]
    expect tab.count(css(".trio .rated")) == 2
    expect tab.texts(css(".trio .kind-courier .outcome")) == ["Not counted"]
    expect not tab.received_text().contains("A first thought")
  })
}

test "a reseller's list of sales follows each ruling" with test_tabs {
  play(() => {
    market = open_market()
    id = market.reviewed(joined("dewi"), 2)
    tab = market.sari.open_tab("/sales")
    steps: [(Decision, Int, List<Text>)] = [
      (charging_to(market.admin, [("Arrived late", :courier)]), 0, ["Charged to others"]),
      (:strike, 0, ["Struck out"]),
      (charging_to(market.admin, [("Arrived late", :reseller)]), 2, []),
    ]

    for (decision, stars, badges) in steps {
      market.rule(id, decision)
      tab.reload()
      expect tab.count(css("tbody .lit")) == stars and tab.texts(css("tbody .badge")) == badges
    }
  })
}

test "a struck-out review is marked for its buyer, and what's hidden stays hidden" with test_tabs {
  play(() => {
    (market, dewi) = (open_market(), joined("dewi"))
    id = market.reviewed(dewi, 2, comment: "Her number is 0812 555.")
    market.admin.send(Server.reviews.set_hidden(id, true))
    market.rule(id, :strike)

    tab = dewi.open_tab("/purchases")
    expect tab.texts(css(".earlier .badge")) == ["Struck out"]
    tab.click("Sambal")
    expect tab.texts(css(".review > header .badge")) == ["Struck out"]
    expect tab.is_visible("It counts for nobody.") and tab.count(css(".trio .rated")) == 0
    expect tab.is_visible("Staff have hidden this comment.")
    expect not tab.received_text().contains("0812 555") and not tab.screen().contains("Thank you")
  })
}

test "a party's page lists what was ruled on, once, latest ruling first, ten at a time"
    with test_tabs {
  play(() => {
    (market, dewi) = (open_market(), joined("dewi"))
    ids = List.filled_by(13, i => market.reviewed(dewi, 5, item: "Jar {i}"))
    for i in reverse 1..13 {
      market.rule(ids[i], if i == 2 { :strike } else { :stand })
    }

    market.charge(ids[12], [("Arrived late", :courier)])

    (tab, items) =
      (joined("bo").open_tab("/partners/{market.ids.maker}?counted=false"), css(".review h3"))
    expect tab.texts(items) == ["Jar 12"]
    tab.click("Ruled on")
    expect tab.texts(items) == [Text("Jar 12")] + List.filled_by(9, i => Text("Jar {i + 1}"))
    tab.click("Older rulings")
    expect tab.texts(items) == ["Jar 10", "Jar 11"] and not tab.is_visible("Older rulings")
    expect tab.is_visible("Latest rulings")
    tab.click("Counted")
    expect tab.texts(items) == [11, 10, 9, 8, 7, 6, 5, 4, 3, 1].map(i => Text("Jar {i}"))
  })
}
