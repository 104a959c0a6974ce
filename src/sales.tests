import test_tabs { css }
import server/scenarios { TestClient, becomes_true, checkpoint, move_clock, wait }
import ./account { joined }
import ./main { play }
import ./market { add_party, new_sale, open_market, reviewing }
import ./people { invited }
import ./screens { type_sale }

with scenarios

test "only someone who works for a reseller records a sale" {
  play(() => {
    market = open_market()
    budi = market.invite_budi()
    for outsider in [joined("dewi"), budi, market.admin] {
      expect outsider.send(Server.sales.record(new_sale(market.ids, "rina"))) fails e
        and e.message.starts_with("You no longer work for the partner")
    }

    own_name = new_sale(Trio { ..market.ids, reseller: market.ids.courier }, "rina")
    expect budi.send(Server.sales.record(own_name)) fails e
      and e.message == "Only a reseller can record a sale."
  })
}

test "a sale needs a real maker and a real courier" {
  play(() => {
    market = open_market()
    ids = market.ids
    for wrong in [
      Trio { ..ids, maker: ids.courier },
      Trio { ..ids, courier: ids.reseller },
      Trio { ..ids, maker: "" },
    ] {
      expect market.sari.send(Server.sales.record(new_sale(wrong, "dewi"))) fails e
        and e.message == "That partner isn't taking new sales. Choose another."
    }
  })
}

test "a reseller can't sell to herself or to a colleague" {
  play(() => {
    market = open_market()
    _ = invited("tini", party_id: market.ids.reseller)

    // Yuni hasn't accepted yet.
    market.admin.send(
      Server.people.invite("Yuni", "yuni@example.com", :member, market.ids.reseller)
    )
    for buyer in ["sari", "SARI", "tini", "yuni"] {
      expect market.sell(buyer) fails e and e.message.starts_with("The buyer can't be you")
    }
  })
}

test "a sale's buyer is shown to its reseller and the staff, and not to its maker or a rival" {
  play(() => {
    market = open_market()
    id = market.sell("dewi")
    for insider in [market.sari, market.admin] {
      expect insider.send(Server.sales.one(id)).buyer_email == "dewi@example.com"
      expect insider.send(Server.sales.ledger(market.ids.reseller)).sales.size == 1
    }

    rival = add_party(market.admin, :reseller, "Toko Wati")
    for outsider in [invited("wati", party_id: rival).0, market.invite_agus()] {
      expect outsider.send(Server.sales.one(id)) fails e and e.kind is :not_found
      expect outsider.send(Server.sales.ledger(market.ids.reseller)) fails e
        and e.kind is :forbidden
    }
  })
}

test "a reseller can't cancel a reviewed sale, or one that's 15 minutes old, and a stranger never can" {
  play(() => {
    (market, dewi) = (open_market(), joined("dewi"))
    (reviewed, first, second) = (market.reviewed(dewi, 1), market.sell("dewi"), market.sell("dewi"))
    expect joined("rina").send(Server.sales.cancel(first)) fails e and e.kind is :not_found
    for anyone in [market.sari, market.admin, dewi] {
      expect anyone.send(Server.sales.cancel(reviewed)) fails e
        and e.message.starts_with("This sale has been reviewed")
    }

    wait(14m)
    market.sari.send(Server.sales.cancel(first))
    wait(1m)
    expect not market.sari.send(Server.sales.may_cancel(second))
    expect market.sari.send(Server.sales.cancel(second)) fails e
      and e.message.contains("first 15 minutes")
    market.admin.send(Server.sales.cancel(second))
    expect market.sari.send(Server.sales.one(second)).canceled_by == :staff
    expect dewi.send(reviewing(dewi, second, 5)) fails e
      and e.message.starts_with("This sale was canceled")
  })
}

test "the buyer and the staff can cancel a sale that's two days old" {
  play(() => {
    (market, dewi) = (open_market(), joined("dewi"))
    id = market.sell("dewi")
    move_clock(48h)
    (canceler, saved_as) = each((dewi, Canceler.buyer), (market.admin, Canceler.staff))
    expect canceler.send(Server.sales.may_cancel(id))
    canceler.send(Server.sales.cancel(id))
    expect market.sari.send(Server.sales.one(id)).canceled_by == saved_as
  })
}

// ## Through the page

const ask_the_staff = "A sale can only be canceled in its first 15 minutes. Ask the staff to do it."

// Sets the server's clock to when this sale is that old.
fn age_to(seller: TestClient, id: Str, age: Duration) {
  then = seller.send(Server.sales.one(id)).recorded_at + age
  move_clock(Duration.from_ms(then.ms() - checkpoint().at))
}

test "a reseller cancels at 14:59, and at 15:00 her screen tells her to ask the staff"
    with test_tabs {
  play(() => {
    (market, dewi) = (open_market(), joined("dewi"))
    (slip, real) = (market.sell("dewi"), market.sell("dewi"))
    tab = market.sari.open_tab("/sales/{real}")
    expect tab.is_visible("Cancel this sale") and not tab.is_visible(ask_the_staff)

    age_to(market.sari, slip, 14m + 59s)
    market.sari.send(Server.sales.cancel(slip))
    age_to(market.sari, real, 15m)
    expect market.sari.send(Server.sales.cancel(real)) fails e and e.message == ask_the_staff

    // The screen has been open all along, and nothing has been saved to this sale.
    expect becomes_true(5s, () => tab.is_visible(ask_the_staff))
    expect not tab.is_visible("Cancel this sale")
    office = market.admin.open_tab("/sales/{real}")
    expect office.is_visible("Cancel this sale") and not office.is_visible(ask_the_staff)

    // Staff can't cancel a sale that's reviewed or canceled, so she isn't sent to them.
    dewi.send(reviewing(dewi, real, 1))
    for id in [real, slip] {
      tab.visit("/sales/{id}")
      expect tab.is_visible("Sambal") and not tab.is_visible(ask_the_staff)
    }
  })
}

test "staff who are a sale's buyer cancel it as its buyer, even on the staff's screen"
    with test_tabs {
  play(() => {
    (market, (dewi, _)) = (open_market(), invited("dewi", :staff))
    tab = dewi.open_tab("/sales/{market.sell("dewi")}")
    for target in ["Cancel this sale", "Yes, cancel it"] { tab.click(target) }
    expect tab.is_visible("The buyer canceled this sale, saying that it wasn't theirs.")
  })
}

test "a reseller records a sale, and finds it first in her list" with test_tabs {
  play(() => {
    market = open_market()
    tab = market.sari.open_tab("/sales")
    expect tab.is_visible("No sales have been recorded yet.")
    _ = market.sell("rina", "Coffee")

    tab.click("Record a sale")
    type_sale(tab, buyer_email: "sari@example.com")
    tab.click("Record the sale")
    expect tab.is_visible("The buyer can't be you, or anyone else from your shop.")
    tab.type("Buyer's email", "Dewi@example.com")
    tab.click("Record the sale")
    expect tab.is_visible("Sold to Dewi (dewi@example.com) on Mar 1, 2027")
    expect tab.texts(css(".who > :last-child")) == ["Dapur Nenek", "Warung Sari", "Kilat"]

    tab.click("Sales")
    expect tab.texts(css("tbody a")) == ["Sambal", "Coffee"]
    expect tab.texts(css("tbody tr:first-child > *"))
      == ["Sambal", "Dewi", "Dapur Nenek", "Kilat", "Mar 1, 2027", "Waiting"]
  })
}

test "her list tells apart two couriers of one name" with test_tabs {
  play(() => {
    market = open_market()
    for town in ["Garut", "Bandung"] {
      courier = add_party(market.admin, :courier, "Merpati", town)
      _ = market.sari.send(Server.sales.record(new_sale(Trio { ..market.ids, courier }, "dewi")))
    }

    tab = market.sari.open_tab("/sales")
    expect tab.texts(css("tbody tr > :nth-child(4)")) == ["Merpati, Bandung", "Merpati, Garut"]
  })
}

test "a buyer is offered no sales, and is told why if she goes there" with test_tabs {
  play(() => {
    tab = joined("dewi").open_tab("/")
    expect not tab.is_visible("Sales")
    tab.visit("/sales/new")
    expect tab.is_visible("Only a reseller can record a sale.")
  })
}

test "the list says what became of each sale, whoever canceled or reviewed it" with test_tabs {
  play(() => {
    (market, dewi) = (open_market(), joined("dewi"))
    (slip, not_hers, _) = (market.sell("dewi"), market.sell("dewi"), market.sell("dewi"))
    _ = (
      market.reviewed(dewi, 1, ["Arrived late"]),
      market.reviewed(dewi, 4, ["Order taken down wrong"]),
    )

    phone = dewi.open_tab("/purchases/{not_hers}")
    phone.click("I didn't buy this")
    phone.click("Yes, cancel it")
    expect phone.is_visible("This sale was canceled, so it can't be reviewed.")

    tab = market.sari.open_tab("/sales/{slip}")
    tab.click("Cancel this sale")
    tab.click("Yes, cancel it")
    expect tab.is_visible("The reseller canceled this sale.")
      and not tab.is_visible("Cancel this sale")
    tab.visit("/sales/{not_hers}")
    expect tab.is_visible("The buyer canceled this sale, saying that it wasn't theirs.")

    tab.click("Sales")
    expect tab.texts(css("tbody .badge"))
      == ["Charged to others", "Waiting", "Canceled", "Canceled"]
    expect tab.count(css("tbody .lit")) == 4
  })
}
