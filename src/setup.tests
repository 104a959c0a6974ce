import test_tabs { css, open_tab }
import server/scenarios { checkpoint, wait }
import ./account { join_by_form, joined, mailed_code, sign_in_by_form, signed_in }
import ./main { play }
import ./market { add_party, open_market }
import ./people { invited }
import ./screens { type_sale }

with scenarios

test "staff are shown the steps to set up, until they're done" with test_tabs {
  play(() => {
    tab = signed_in("admin").open_tab("/")
    expect tab.count(css(".setup li")) == 3
    expect not joined("dewi").open_tab("/ratings").is_visible("Before the first sale")

    _ = invited("budi", party_id: add_party(signed_in("admin"), :courier, "Merpati"))
    tab.reload()
    expect tab.count(css(".setup li")) == 3
    _ = open_market()
    tab.reload()
    expect not tab.is_visible("Before the first sale")
  })
}

test "the example in README.md leads from an empty server to a late parcel that costs only the courier"
    with test_tabs {
  play(() => {
    (tab, since) = (open_tab("/"), checkpoint())
    sign_in_by_form(tab, "admin", "a-password")
    for target in ["Problems", "Start with the usual problems", "Ratings"] { tab.click(target) }
    for (kind, name) in [
      ("maker", "Dapur Nenek"), ("reseller", "Warung Sari"), ("courier", "Kilat"),
    ] {
      tab.click("Add a partner")
      tab.type("Kind", kind)
      tab.type("Business name", name)
      tab.click("Save")
    }

    for target in ["People", "Invite someone"] { tab.click(target) }
    tab.type("Their name", "Sari")
    tab.type("Their email", "sari@example.com")
    tab.type("The partner they work for, if any", "Warung Sari (Reseller)")
    tab.press("tab")
    tab.click("Send the invitation")
    tab.visit("/reset#{mailed_code("sari", since)}")
    tab.type("Password", "a-password")
    for target in ["Set password", "Sign in with it"] { tab.click(target) }
    sign_in_by_form(tab, "sari", "a-password")

    tab.click("Record a sale")
    type_sale(tab)
    for target in ["Record the sale", "Your account", "Sign out"] { tab.click(target) }
    wait(5s)  // Dewi is mailed about the sale first, so that her next mail has the code.
    join_by_form(tab, "dewi")
    for target in ["Write a review of Sambal", "2 stars", "Arrived late", "Send my review"] {
      tab.click(target)
    }

    expect tab.count(css(".trio .kind-courier .lit")) == 2
    expect tab.texts(css(".trio .spared")) == ["Not counted", "Not counted"]
    tab.click("Warung Sari")
    expect tab.texts(css(".own-rating p")) == ["–", "No review has counted yet"]
    expect tab.is_visible(
      "1 review was about another partner’s mistake, and didn’t count for Warung Sari."
    )
  })
}

test "a visitor is shown how a late parcel is charged" with test_tabs {
  play(() => {
    tab = open_tab("/")
    expect tab.is_visible("Sign in") and tab.count(css(".example .spared")) == 2
  })
}
