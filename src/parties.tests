import test_tabs { css }
import server/scenarios { TestClient }
import ./account { joined, signed_in }
import ./main { play }
import ./market { add_party, new_sale, open_market, reviewing }
import ./people { invited }
import ./sales

test "staff add a partner, but not twice" with scenarios, test_tabs {
  play(() => {
    tab = signed_in("admin").open_tab("/")
    for name in ["Kilat Express", " kilat express"] {
      tab.click("Add a partner")
      tab.type("Kind", "courier")
      tab.type("Business name", name)
      tab.type(css("input[name=town]"), "Bandung")
      tab.click("Save")
    }

    expect tab.is_visible("That town already has a partner with this name.")
    tab.click("Cancel")
    expect tab.texts(css("tbody a")) == ["Kilat Express"]
  })
}

test "a doubled space, or a town that's typed in the name, doesn't make a twin" with scenarios {
  play(() => {
    admin = signed_in("admin")
    _ = admin.send(Server.parties.add(:maker, PartyDetails { name: "Dapur Nenek", town: "Garut" }))
    twin = each(
      PartyDetails { name: "Dapur  Nenek", town: "Garut" },
      PartyDetails { name: "Dapur Nenek, Garut", town: "" },
    )
    expect admin.send(Server.parties.add(:maker, twin)) fails e
      and e.message == "That town already has a partner with this name."
  })
}

test "a member can't add a partner" with scenarios, test_tabs {
  play(() => {
    bo = joined("bo")
    expect not bo.open_tab("/ratings").is_visible("Add a partner")
    adding = Server.parties.add(:maker, PartyDetails { name: "Bo's", town: "" })
    expect bo.send(adding) fails e and e.kind is :forbidden
  })
}

fn set_paused_by(member: TestClient, id: Str, is_paused: Bool) {
  everyone = member.send(Server.parties.list())
  party = everyone.first_where(it => it.id == id) else panic("not listed")
  member.send(Server.parties.set_paused(Seen.of(party), is_paused))
}

test "a paused party gets no new sales, but its old ones can still be reviewed" with scenarios {
  play(() => {
    (market, dewi) = (open_market(), joined("dewi"))
    (sold, paused) = (market.sell("dewi"), market.ids.of(each(:maker, :reseller, :courier)))
    set_paused_by(market.admin, paused, true)
    if paused == market.ids.reseller {
      expect market.sell("dewi") fails e and e.message.starts_with("Staff have paused your shop")
    } else {
      expect market.sell("dewi") fails e and e.message.starts_with("That partner isn't taking")
      expect market.sari.send(Server.sales.suppliers()).size == 1
    }

    dewi.send(reviewing(dewi, sold, 3))
    expect set_paused_by(market.sari, paused, false) fails e and e.kind is :forbidden
    set_paused_by(market.admin, paused, false)
    _ = market.sell("dewi")
  })
}

test "a name is only shared across kinds or towns, and an edit leaves a party paused"
    with scenarios {
  play(() => {
    market = open_market()
    (taken, elsewhere) =
      (PartyDetails { name: "Kilat", town: "" }, PartyDetails { name: "Kilat", town: "Garut" })
    _ = market.admin.send(Server.parties.add(:maker, taken))
    id = market.admin.send(Server.parties.add(:courier, elsewhere))
    expect market.admin.send(Server.parties.update(id, Edit.of(elsewhere, taken))) fails e
      and e.message == "That town already has a partner with this name."

    set_paused_by(market.admin, id, true)
    renaming = Edit.of(elsewhere, PartyDetails { ..elsewhere, name: "Merpati" })
    _ = market.admin.send(Server.parties.update(id, renaming))
    paused = market.admin.send(Server.parties.list()).filter(it => it.is_paused)
    expect paused.map(it => copy it.name) == ["Merpati"]
  })
}

test "staff rename and pause a reseller and read her sales, and she can't rename herself"
    with scenarios, test_tabs {
  play(() => {
    market = open_market()
    _ = market.sell("dewi")
    tab = market.admin.open_tab("/partners/{market.ids.reseller}")
    tab.click("Edit")
    tab.type("Business name", "Toko Sari")
    tab.click("Save")
    tab.click("Pause")
    expect tab.texts(css("h1")) == ["Toko Sari"] and tab.is_visible("Resume")
    tab.click("See the sales")
    expect tab.texts(css("tbody a")) == ["Sambal"]

    own = market.sari.open_tab("/")
    expect not own.is_visible("Edit") and not own.is_visible("Record a sale")
    change =
      Edit.of(PartyDetails { name: "Toko Sari", town: "" }, PartyDetails { name: "Best", town: "" })
    expect market.sari.send(Server.parties.update(market.ids.reseller, change)) fails e
      and e.kind is :forbidden
  })
}

test "each screen that says who took part, or who works where, gives the party's town"
    with scenarios, test_tabs {
  play(() => {
    (admin, dewi) = (signed_in("admin"), joined("dewi"))
    ids = Trio {
      maker: add_party(admin, :maker, "Jaya", "Bogor"),
      reseller: add_party(admin, :reseller, "Jaya", "Depok"),
      courier: add_party(admin, :courier, "Jaya", "Garut"),
    }

    (sari, _) = invited("sari", party_id: ids.reseller)
    id = sari.send(Server.sales.record(new_sale(ids, "dewi")))
    all_three = ["Jaya, Bogor", "Jaya, Depok", "Jaya, Garut"]

    form = dewi.open_tab("/purchases/{id}")
    form.click("1 star")
    expect all_three.all(name => form.screen().contains(name))
    form.click("Send my review")

    for path in ["/sales?reseller={ids.reseller}", "/sales/{id}", "/partners/{ids.maker}"] {
      screen = admin.open_tab(path).screen()
      expect all_three.all(name => screen.contains(name))
    }

    expect admin.open_tab("/people").has_text(css("tbody"), "Jaya, Depok")
  })
}
