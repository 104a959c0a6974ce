import test_tabs { css }
import server/scenarios
import ./account { joined }
import ./lookups { first_reply }
import ./main { play }
import ./market { open_market }

with scenarios

test "only a party that received the stars replies, and only once" {
  play(() => {
    (market, dewi) = (open_market(), joined("dewi"))
    budi = market.invite_budi()
    id = market.reviewed(dewi, 1, ["Arrived late"])
    expect market.sari.send(Server.replies.add(id, market.ids.reseller, "Sorry.")) fails e
      and e.kind is :forbidden
    replying = Server.replies.add(id, market.ids.courier, "Sorry.")
    for other in [market.sari, market.admin, dewi] {
      expect other.send(replying) fails e and e.kind is :forbidden
    }

    budi.send(replying)
    expect budi.send(replying) fails e and e.message == "You or a colleague have already replied."
  })
}

test "a reply is removed only by its party or by staff, and only as they saw it" {
  play(() => {
    (market, dewi) = (open_market(), joined("dewi"))
    id = market.reviewed(dewi, 3)
    market.sari.send(Server.replies.add(id, market.ids.reseller, "Nonsense!"))
    removing = Server.replies.remove(Seen.of(first_reply(dewi, id) else panic("it was added")))
    for other in [dewi, market.invite_budi()] {
      expect other.send(removing) fails e and e.kind is :forbidden
    }

    market.admin.send(removing)
    market.sari.send(Server.replies.add(id, market.ids.reseller, "Thank you."))
    expect market.admin.send(removing) fails e and e.code == "changed_elsewhere"
    expect first_reply(dewi, id)?.text == "Thank you."
  })
}

test "a courier answers a complaint, the buyer reads it, and he takes it back" with test_tabs {
  play(() => {
    (market, dewi) = (open_market(), joined("dewi"))
    id = market.reviewed(dewi, 1, ["Arrived late"])
    expect not market.sari.open_tab("/sales/{id}").is_visible("Reply")

    tab = market.invite_budi().open_tab("/")
    tab.click("Reply")
    tab.type("Your reply, which every member can read", "The road was flooded.")
    tab.click("Send the reply")
    expect not tab.is_visible("Reply")

    phone = dewi.open_tab("/purchases/{id}")
    expect phone.texts(css(".reply .party-chip, .reply p")) == ["Kilat", "The road was flooded."]
    expect not phone.is_visible("Remove this reply")

    tab.click("Remove this reply")
    tab.click("Remove")
    expect first_reply(dewi, id) is none and tab.is_visible("Reply")
  })
}
