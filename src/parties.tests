import test_tabs { css }
import server/scenarios
import ./account { joined, signed_in }
import ./main { play }

test "staff add a partner, but not twice" with scenarios, test_tabs {
  play(() => {
    tab = signed_in("admin").open_tab("/")
    for name in ["Kilat Express", " kilat express"] {
      tab.click("Add a partner")
      tab.type("Kind", "courier")
      tab.type("Business name", name)
      tab.type(css("input[name=town]"), "Bandung")
      tab.click("Save")
    }

    expect tab.is_visible("That town already has a partner with this name.")
    tab.click("Cancel")
    expect tab.texts(css("tbody a")) == ["Kilat Express"]
  })
}

test "a member can't add a partner" with scenarios, test_tabs {
  play(() => {
    ann = joined("ann")
    expect not ann.open_tab("/ratings").is_visible("Add a partner")
    adding = Server.parties.add(:maker, PartyDetails { name: "Ann's", town: "" })
    expect ann.send(adding) fails e and e.kind is :forbidden
  })
}
