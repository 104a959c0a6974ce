import test_tabs { open_tab }
import server/scenarios { checkpoint, last_as_reply, start, wait }
import ./account { join_by_form, joined }
import ./main { play }
import ./market { open_market }
import ./sales

with scenarios

test "a buyer with no account follows her mail, joins, and reviews" with test_tabs {
  play(() => {
    (market, since) = (open_market(), checkpoint())
    id = market.sell("dewi")
    wait(5s)
    mails = since.outgoing_calls("MAIL dewi@example.com")
    expect since.outgoing_calls("MAIL").size == 1
    expect last_as_reply(mails).contains("Warung Sari has recorded your order: Sambal.")
    expect last_as_reply(mails).contains("https://app.example/purchases/{id}")

    tab = open_tab("/purchases/{id}")
    join_by_form(tab, "dewi")
    tab.click("5 stars")
    tab.click("Send my review")
    expect tab.is_visible("Thank you. This is where your stars went.")
  })
}

test "mail that couldn't be sent goes later, unless its sale has been canceled" {
  play(() => {
    (market, since) = (open_market(), checkpoint())
    start(["MAIL_FROM=broken"])
    market.sari.send(Server.sales.cancel(market.sell("typo")))
    _ = market.sell("dewi")
    expect since.outgoing_calls("MAIL").is_empty()

    start(["MAIL_FROM=app@example.com"])
    wait(1m)
    expect since.outgoing_calls("MAIL").size == 1
    expect since.outgoing_calls("MAIL dewi@example.com").size == 1
  })
}

test "a buyer who reviews before her mail has gone isn't asked again" {
  play(() => {
    (market, dewi) = (open_market(), joined("dewi"))
    start(["MAIL_FROM=broken"])
    since = checkpoint()
    _ = (market.reviewed(dewi, 5), market.sell("rina"))

    start(["MAIL_FROM=app@example.com"])
    wait(1m)
    expect since.outgoing_calls("MAIL").size == 1
    expect since.outgoing_calls("MAIL rina@example.com").size == 1
  })
}

test "a reseller can pass the same link on herself" with test_tabs {
  play(() => {
    market = open_market()
    id = market.sell("dewi", "Salt & pepper")
    tab = market.sari.open_tab("/sales/{id}")
    tab.click("Copy the link")
    expect tab.copied()?.ends_with("/purchases/{id}") == true

    whatsapp = tab.attribute("Ask on WhatsApp", "href") else ""
    expect whatsapp.starts_with("https://wa.me/?text=")
      and whatsapp.ends_with(id)
      and not whatsapp.has('&')
  })
}
