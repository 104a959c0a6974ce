// The owner's seven cases for disputes and rulings, each from start to finish.
import tasks
import test_tabs { BrowserTab, css }
import server/scenarios
import ./account { joined }
import ./disputes
import ./lookups { first_reply, problem_named, whole_list }
import ./main { play }
import ./market { Market, for_all_three, invite_ani, open_market, retire, reviewing, ruling }
import ./people { invited }
import ./problems
import ./ratings
import ./replies
import ./rulings

with scenarios

fn Market.page_of(self, party_id: Str) -> BrowserTab { @sari.open_tab("/partners/{party_id}") }

fn Market.to_work_on(self, party_id: Str) -> List<Text> {
  @page_of(party_id).texts(css(".own-problems .name, .own-problems .number"))
}

const after_late_parcel: List<Text> = [
  "5.0 from 7, 1 kept off",
  "5.0 from 7, 1 kept off",
  "4.5 from 8, 0 kept off",
]

test "a late parcel that nobody ticked is charged to its courier, who disputes that once"
    with test_tabs {
  set_time_limit(2m)
  play(() => {
    (market, dewi) = (open_market(), joined("dewi"))
    budi = market.invite_budi()
    for _ in 0..7 { _ = market.reviewed(dewi, 5) }
    id = market.reviewed(dewi, 1, comment: "Kurir telat seminggu")
    expect market.figures() == for_all_three("4.5 from 8, 0 kept off")

    market.sari.send(Server.disputes.add(id, market.ids.reseller, "I sent it the same day."))
    expect market.figures() == for_all_three("4.5 from 8, 0 kept off") and market.waiting() == 1
    for tab in [budi.open_tab("/"), dewi.open_tab("/purchases/{id}")] {
      expect tab.is_visible("Kurir telat seminggu") and not tab.received_text().contains("same day")
    }

    market.charge(id, [("Arrived late", :courier)])
    expect market.figures() == after_late_parcel and market.waiting() == 0
    for party_id in [market.ids.maker, market.ids.reseller] {
      expect market.page_of(party_id)
        .is_visible("If every review counted, the rating would be 4.5.")
    }

    expect market.to_work_on(market.ids.courier) == ["Arrived late", "1"]
    sale = market.sari.open_tab("/sales/{id}")
    expect sale.count(css(".review > header .lit")) == 1
    for text in ["Kurir telat seminggu", "The buyer ticked nothing.", "Answered dispute"] {
      expect sale.is_visible(text)
    }

    board = dewi.send(Server.ratings.board())
    disputing = Server.disputes.add(id, market.ids.courier, "The road was flooded.")
    agus = market.invite_agus()
    for call in [disputing, Server.disputes.add(id, market.ids.maker, "Not ours.")] {
      expect agus.send(call) fails e and e.kind is :forbidden
    }

    budi.send(disputing)
    market.rule(id, :stand)
    expect dewi.send(Server.ratings.board()) == board
    expect market.to_work_on(market.ids.courier) == ["Arrived late", "1"]
    expect whole_list(dewi, market.ids.courier, :ruled_on).map(it => copy it.id) == [id]
    for worker in [budi, invited("joko", party_id: market.ids.courier).0] {
      expect worker.send(disputing) fails e
        and e.message == "You or a colleague have already disputed this review."
    }

    expect market.waiting() == 0
  })
}

test "a crushed parcel is charged to its maker, and the list stays as it was" with test_tabs {
  play(() => {
    (market, dewi, crushed) = (open_market(), joined("dewi"), "Parcel crushed or wet")
    (agus, budi) = (market.invite_agus(), market.invite_budi())
    id = market.reviewed(dewi, 2, [crushed])
    history = dewi.send(Server.problems.history(""))
    budi.send(Server.replies.add(id, market.ids.courier, "It came to us like that."))
    budi.send(Server.disputes.add(id, market.ids.courier, "Bad packing."))
    market.charge(id, [(crushed, :maker)])

    expect market.figures()
      == ["2.0 from 1, 0 kept off", "none from 0, 1 kept off", "none from 0, 1 kept off"]
    expect market.to_work_on(market.ids.maker) == [crushed, "1"]
    expect market.to_work_on(market.ids.courier) == []
    expect first_reply(dewi, id)?.text == "It came to us like that."
    agus.send(Server.replies.add(id, market.ids.maker, "Sorry."))
    agus.send(Server.disputes.add(id, market.ids.maker, "It was well packed."))
    expect problem_named(dewi, crushed).details.charged_to is :courier
    expect dewi.send(Server.problems.history("")) == history

    // Budi can still take his reply back, but can't write another.
    tab = budi.open_tab("/partners/{market.ids.maker}")
    for target in ["Remove this reply", "Remove"] { tab.click(target) }
    expect tab.texts(css(".reply p")) == ["Sorry."] and not tab.is_visible("Reply")
  })
}

test "a review is struck out with no dispute, and then brought back" with test_tabs {
  play(() => {
    (market, dewi) = (open_market(), joined("dewi"))
    (first, second) = (market.reviewed(dewi, 5), market.reviewed(dewi, 3))
    party_ids = [market.ids.maker, market.ids.reseller, market.ids.courier]
    expect market.figures() == for_all_three("4.0 from 2, 0 kept off")

    market.rule(first, :strike, "Not a real sale")
    expect market.figures() == for_all_three("3.0 from 1, 0 kept off")
    for party_id in party_ids {
      expect whole_list(dewi, party_id, :counted).map(it => copy it.id) == [second]
      expect whole_list(dewi, party_id, :kept_off) == []
      expect whole_list(dewi, party_id, :ruled_on).map(it => copy it.id) == [first]
    }

    expect dewi.send(reviewing(dewi, first, 5)) fails e and e.kind is :invalid
    for call in [
      Server.disputes.add(first, market.ids.reseller, "It was real."),
      Server.replies.add(first, market.ids.reseller, "Thanks!"),
    ] {
      expect market.sari.send(call) fails e and e.kind is :forbidden
    }

    market.charge(first, [], "Receipt found")
    expect market.figures() == for_all_three("4.0 from 2, 0 kept off")
    for party_id in party_ids {
      expect whole_list(dewi, party_id, :counted).map(it => it.stars) == [3, 5]
    }

    budi = market.invite_budi()
    tab = budi.open_tab("/")
    tab.click("Ruled on")
    expect tab.texts(css(".ruling p")) == ["Receipt found"]
    expect not tab.received_text().contains("Not a real sale")
    expect budi.send(Server.rulings.case(first)) fails e and e.kind is :forbidden
    expect market.admin.open_tab("/reviews/{first}").texts(css(".history p"))
      == ["Receipt found", "Not a real sale"]
  })
}

test "of two rulings that are sent at the same moment, just one is saved" {
  set_time_limit(2m)
  play(() => {
    (market, ani) = (open_market(), invite_ani())
    id = market.reviewed(joined("dewi"), 1)
    market.rule(id, :stand, "first")
    rivals = [
      (ani, ruling(ani, id, :strike, "ani")),
      (market.admin, ruling(market.admin, id, :stand, "admin")),
    ]
    simulate(only: [], () => {
      won = tasks.map_index(2, i => rivals[i].0.post_call(rivals[i].1).status() == 200)
      case = ani.send(Server.rulings.case(id))
      expect won[0] != won[1] and case.review.is_struck_out == won[0]
      expect case.rulings.map(it => copy it.ruling.note)
        == [if won[0] { "ani" } else { "admin" }, "first"]
    })
  })
}

test "a ruling may keep a retired problem that the buyer ticked, and can't add another" {
  play(() => {
    market = open_market()
    id = market.reviewed(joined("dewi"), 2, ["Arrived late"])
    for words in ["Arrived late", "Never arrived"] { retire(market.admin, words) }
    expect market.charge(id, [("Arrived late", :courier), ("Never arrived", :courier)]) fails e
      and e.message == "That problem isn't on the list."
    expect market.admin.send(Server.rulings.case(id)).version.ruling_id is none

    market.charge(id, [("Arrived late", :courier), ("Stale or expired", :maker)])
    expect market.figures()
      == ["2.0 from 1, 0 kept off", "none from 0, 1 kept off", "2.0 from 1, 0 kept off"]
  })
}

test "staff who bought it can't rule, and a reason has 1 to 600 characters" with test_tabs {
  play(() => {
    (market, (dewi, _)) = (open_market(), invited("dewi", :staff))
    id = market.reviewed(dewi, 4)
    for member in [dewi, market.sari] {
      expect member.send(ruling(market.admin, id, :strike)) fails e and e.kind is :forbidden
    }

    tab = dewi.open_tab("/reviews/{id}")
    expect tab.is_visible("You wrote this review, so you can't rule on it.")
    expect not tab.is_visible("Send the ruling")

    // The page's own calls can't hold such a text, so these are written by hand.
    for (text, status) in [
      (Text(""), 400),
      (Text(" "), 400),
      ("é".repeat(601), 400),
      ("é".repeat(600), 200),
    ] {
      expect market.waiting() == 0
      body = `{"id":"ID","named_id":"SHOP","reason":"TEXT"}`
        .replace("ID", id)
        .replace("SHOP", market.ids.reseller)
        .replace("TEXT", text)
      expect market.sari.post("/_calls/disputes/add", body).status() == status
    }

    for (text, status) in [
      (Text(""), 400),
      (Text(" "), 400),
      ("é".repeat(601), 400),
      ("é".repeat(600), 200),
    ] {
      expect market.waiting() == 1
      body = `{"seen":{"review_id":"ID","dispute_count":1},"decision":"stand","note":"TEXT"}`
      expect market.admin.post("/_calls/rulings/rule", body.replace("ID", id).replace("TEXT", text))
          .status()
        == status
    }

    expect market.waiting() == 0
  })
}
