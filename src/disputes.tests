import test_tabs { css }
import server/scenarios { wait }
import ./account { joined }
import ./lookups { disputes_seen }
import ./main { play }
import ./market { open_market, placing, ruling }
import ./people { id_of, invited }

with scenarios

test "each party reads its own dispute, which is open until the next ruling" {
  play(() => {
    (market, dewi) = (open_market(), joined("dewi"))
    budi = market.invite_budi()
    (id, maker) = (market.reviewed(dewi, 1), market.ids.maker)
    figures = market.figures()
    market.sari.send(Server.disputes.add(id, market.ids.reseller, "Not mine."))
    market.rule(id, :stand)
    wait(1h)
    budi.send(Server.disputes.add(id, market.ids.courier, "Nor mine."))

    expect market.figures() == figures
    expect disputes_seen(market.admin, maker) == [("Not mine.", false), ("Nor mine.", true)]
    expect disputes_seen(invited("tini", party_id: market.ids.reseller).0, maker)
      == [("Not mine.", false)]
    expect disputes_seen(budi, maker) == [("Nor mine.", true)]
    for outsider in [dewi, market.invite_agus()] { expect disputes_seen(outsider, maker) == [] }

    for outsider in [dewi, market.admin] {
      expect outsider.send(Server.disputes.add(id, maker, "Unfair.")) fails e
        and e.kind is :forbidden
    }
  })
}

test "someone who disputed a review and then left stops reading that, and as staff can't rule on it" {
  play(() => {
    (market, dewi) = (open_market(), joined("dewi"))
    (other, id) = (market.reviewed(dewi, 1), market.reviewed(dewi, 1))
    market.sari.send(Server.disputes.add(id, market.ids.reseller, "Not mine."))
    market.rule(id, :stand)
    sari_id = id_of(market.admin, "sari")
    _ = market.admin.send(placing(sari_id, market.ids.reseller, none))
    expect disputes_seen(market.sari, market.ids.reseller) == []

    market.admin.send(Server.people.set_role(sari_id, :staff))
    expect market.sari.send(ruling(market.sari, id, :strike)) fails e
      and e.message == "You disputed this review, so you can't rule on it."
    market.sari.send(ruling(market.sari, other, :strike))
  })
}

test "a ruling that was begun before a dispute came is refused" {
  play(() => {
    market = open_market()
    id = market.reviewed(joined("dewi"), 1)
    call = ruling(market.admin, id, :strike)
    market.sari.send(Server.disputes.add(id, market.ids.reseller, "Not mine."))
    expect market.admin.send(call) fails e and e.code == "changed_elsewhere"
    expect disputes_seen(market.sari, market.ids.reseller) == [("Not mine.", true)]
  })
}

test "a reason has 1 to 600 characters" {
  play(() => {
    market = open_market()
    id = market.reviewed(joined("dewi"), 4)

    // The page's own calls can't hold such a text, so these are written by hand.
    for (text, status) in [
      (Text(""), 400),
      (Text(" "), 400),
      ("é".repeat(601), 400),
      ("é".repeat(600), 200),
    ] {
      expect market.waiting() == 0
      body = `{"id":"ID","named_id":"SHOP","reason":"TEXT"}`
        .replace("ID", id)
        .replace("SHOP", market.ids.reseller)
        .replace("TEXT", text)
      expect market.sari.post("/_calls/disputes/add", body).status() == status
    }

    expect market.waiting() == 1
  })
}

// ## Through the page

const reason_field = "Your reason, which only the staff and your colleagues can read"

test "a courier disputes a review from its card, and sees when that's answered" with test_tabs {
  play(() => {
    (market, dewi) = (open_market(), joined("dewi"))
    id = market.reviewed(dewi, 1, ["Arrived late"])
    expect not market.sari.open_tab("/sales/{id}").is_visible("Dispute")

    tab = market.invite_budi().open_tab("/")
    tab.click("Dispute")
    tab.type(reason_field, each(Text(" "), "é".repeat(601)))
    tab.click("Send the dispute")
    expect tab.count(css(".field-error")) == 1
      and disputes_seen(market.admin, market.ids.courier) == []

    tab.type(reason_field, "It was handed over late.")
    tab.click("Send the dispute")
    shown = css(".dispute .party-chip, .dispute .badge, .dispute p")
    expect tab.texts(shown) == ["Kilat", "Open dispute", "It was handed over late."]
    expect tab.texts(css(".review button")) == ["Reply"]

    market.rule(id, :stand)
    expect test_tabs.becomes_true(2s, () => tab.is_visible("Answered dispute"))
    expect tab.texts(css(".review button")) == ["Reply"]
  })
}

test "staff see each waiting review once, longest waiting first, ten at a time" with test_tabs {
  play(() => {
    (market, dewi) = (open_market(), joined("dewi"))
    budi = market.invite_budi()
    ids = List.filled_by(13, i => market.reviewed(dewi, 1, item: "Jar {i}"))
    (tab, items, count) = (market.admin.open_tab("/disputes"), css(".review h3"), css(".nav-count"))
    expect tab.is_visible("No review is waiting.") and tab.count(count) == 0

    for i in reverse 1..13 {
      market.sari.send(Server.disputes.add(ids[i], market.ids.reseller, "Not mine."))
      wait(1s)
    }

    // A second dispute leaves a review in its place, unless the first has been answered.
    market.rule(ids[11], :stand)
    for i in [12, 11] {
      budi.send(Server.disputes.add(ids[i], market.ids.courier, "Nor mine."))
    }

    expect test_tabs.becomes_true(
      2s,
      () => tab.count(css(".dispute")) == 11 and tab.texts(count) == ["12"],
    )
    expect tab.texts(items) == [12, 10, 9, 8, 7, 6, 5, 4, 3, 2].map(i => Text("Jar {i}"))
    tab.click("Later disputes")
    expect tab.texts(items) == ["Jar 1", "Jar 11"] and not tab.is_visible("Later disputes")
    expect tab.is_focused(css("h1"))

    for i in [1, 11] { market.rule(ids[i], :strike) }
    expect test_tabs.becomes_true(2s, () => tab.is_visible("No later review is waiting."))
    expect tab.texts(count) == ["10"]
    tab.click("Longest waiting")
    expect tab.count(items) == 10 and not tab.is_visible("Later disputes")
    expect not budi.open_tab("/").is_visible("Disputes")
  })
}
