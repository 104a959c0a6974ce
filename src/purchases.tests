import test_tabs { BrowserTab, css }
import server/scenarios { TestClient, anonymous, wait }
import ../share/party_kinds { PartyKind }
import ./account { joined }
import ./main { play }
import ./market { move_problem, open_market, retire, reviewing }

with scenarios

// What the maker, the reseller and the courier received, with 0 for nothing.
fn received(buyer: TestClient, id: Str) -> (Int, Int, Int)? {
  Trio { maker, reseller, courier } = try buyer.send(Server.purchases.one(id)).review?.received
  (Int(maker else 0), Int(reseller else 0), Int(courier else 0))
}

test "the stars go to whoever answers for a ticked problem, or else to all three" {
  play(() => {
    (market, dewi) = (open_market(), joined("dewi"))
    (fine, late, both) = (market.sell("dewi"), market.sell("dewi"), market.sell("dewi"))
    dewi.send(reviewing(dewi, fine, 4))
    dewi.send(reviewing(dewi, late, 2, ["Arrived late"]))
    dewi.send(reviewing(dewi, both, 1, ["Stale or expired", "Charged more than agreed"]))
    expect received(dewi, fine) == (4, 4, 4)
    expect received(dewi, late) == (0, 0, 2)
    expect received(dewi, both) == (1, 1, 0)
  })
}

test "only the named buyer reviews, once, even if she joins later and spells her address in capitals" {
  play(() => {
    market = open_market()
    id = market.sell("dewi")
    (dewi, rina) = (joined("DEWI"), joined("rina"))
    call = reviewing(dewi, id, 5)
    expect anonymous().send(call) fails e and e.kind is :signed_out
    for other in [rina, market.sari, market.admin] {
      expect other.send(call) fails e and e.message.starts_with("That purchase isn't in your name.")
      expect other.send(Server.purchases.mine()).is_empty()
    }

    dewi.send(call)
    expect dewi.send(reviewing(dewi, id, 1)) fails e
      and e.message == "You've already reviewed this purchase."
    expect received(dewi, id) == (5, 5, 5)
  })
}

test "a courier's own driver can't review a parcel that it delivered to him" {
  play(() => {
    market = open_market()
    budi = market.invite_budi()
    expect budi.send(reviewing(budi, market.sell("budi"), 5)) fails e
      and e.message.starts_with("You work for one")
  })
}

test "moving a problem leaves old reviews alone, and stops a form that showed the old list" {
  play(() => {
    (market, dewi) = (open_market(), joined("dewi"))
    (first, second) = (market.sell("dewi"), market.sell("dewi"))
    dewi.send(reviewing(dewi, first, 2, ["Parcel crushed or wet"]))
    stale = reviewing(dewi, second, 3, ["Parcel crushed or wet"])
    move_problem(market.admin, "Parcel crushed or wet", :maker)
    expect dewi.send(stale) fails e
      and e.message.starts_with("The list of problems has just changed.")
    dewi.send(reviewing(dewi, second, 3, ["Parcel crushed or wet"]))
    expect received(dewi, first) == (0, 0, 2) and received(dewi, second) == (3, 0, 0)
  })
}

test "a retired problem is refused, since dropping it would charge all three" {
  play(() => {
    (market, dewi) = (open_market(), joined("dewi"))
    retire(market.admin, "Arrived late")
    expect dewi.send(reviewing(dewi, market.sell("dewi"), 1, ["Arrived late"])) fails e
      and e.message == "That problem isn't on the list."
  })
}

// ## Through the page

// How many stars are lit under the maker, the reseller and the courier.
fn lit(tab: BrowserTab) -> List<Int> {
  PartyKind.all.map(kind => tab.count(css(".trio li.kind-{kind.name} .lit")))
}

test "the form shows where the stars will go, and that's where they go" with test_tabs {
  play(() => {
    market = open_market()
    _ = (market.sell("dewi", "Sambal"), market.sell("dewi", "Coffee"))
    tab = joined("dewi").open_tab("/purchases")
    expect tab.texts(css(".waiting h2")) == ["Coffee", "Sambal"]
    tab.click("Write a review of Sambal")
    tab.click("Send my review")
    expect tab.count(css("fieldset[name=stars] .field-error")) == 1

    tab.click("2 stars")
    expect lit(tab) == [2, 2, 2] and tab.has_text(css("form"), "this counts against all three")
    tab.click("Stale or expired")
    tab.click("Arrived late")
    expect lit(tab) == [2, 0, 2]
    tab.click("Stale or expired")
    expect lit(tab) == [0, 0, 2] and not tab.has_text(css("form"), "this counts against all three")

    tab.type("Anything to add?", "Four days late.")
    tab.click("Send my review")
    expect tab.is_visible("Thank you. This is where your stars went.") and lit(tab) == [0, 0, 2]
    expect tab.texts(css(".complaint")) == ["Arrived late"] and tab.is_visible("Four days late.")

    tab.click("Purchases")
    expect tab.texts(css(".waiting h2")) == ["Coffee"]
      and tab.texts(css(".earlier a")) == ["Sambal"]
    expect tab.count(css(".earlier .lit")) == 2
  })
}

test "a buyer is stopped if a problem that she has ticked is retired meanwhile" with test_tabs {
  play(() => {
    (market, dewi) = (open_market(), joined("dewi"))
    id = market.sell("dewi")
    tab = dewi.open_tab("/purchases/{id}")
    tab.click("1 star")
    tab.click("Arrived late")
    retire(market.admin, "Arrived late")
    wait(2s)
    tab.click("Send my review")
    expect tab.has_text(css("body"), "The list of problems has just changed.")
      and lit(tab) == [1, 1, 1]
    expect received(dewi, id) is none

    tab.click("Never arrived")
    tab.click("Send my review")
    expect received(dewi, id) == (0, 0, 1)
  })
}

test "a tick follows its problem if that's moved, and outlasts a comment that's too long"
    with test_tabs {
  play(() => {
    (market, dewi) = (open_market(), joined("dewi"))
    id = market.sell("dewi")
    tab = dewi.open_tab("/purchases/{id}")
    tab.click("1 star")
    tab.click("Arrived late")
    tab.type("Anything to add?", "x".repeat(601))
    tab.click("Send my review")
    expect tab.is_visible("Keep the comment to 600 characters.") and lit(tab) == [0, 0, 1]

    tab.type("Anything to add?", "Nine days.")
    move_problem(market.admin, "Arrived late", :maker)
    wait(2s)
    tab.click("Send my review")
    expect tab.is_checked("Arrived late") and lit(tab) == [1, 0, 0] and received(dewi, id) is none

    tab.click("Send my review")
    wait(2s)
    expect received(dewi, id) == (1, 0, 0) and not tab.screen().contains("may not have been saved")
  })
}

test "a buyer reviews in Indonesian, with the staff's own words for each problem" with test_tabs {
  play(() => {
    _ = open_market().sell("dewi")
    tab = joined("dewi").open_tab("/account")
    tab.click("Bahasa Indonesia")
    tab.click("Pembelian")
    tab.click("Tulis ulasan untuk Sambal")
    tab.click("2 bintang")
    tab.click("Datang terlambat")
    tab.click("Kirim ulasan")
    expect tab.texts(css(".complaint")) == ["Datang terlambat"] and lit(tab) == [0, 0, 2]
    tab.click("Kilat")
    expect tab.texts(css(".own-rating p")) == ["2,0", "Dari 1 ulasan"]
  })
}
