import test_tabs { css, open_tab }
import server/scenarios
import ./account { joined, signed_in }
import ./main { play }
import ./market { add_party, open_market }
import ./people { invited }

with scenarios

test "staff are shown the steps to set up, until they're done" with test_tabs {
  play(() => {
    tab = signed_in("admin").open_tab("/")
    expect tab.count(css(".setup li")) == 3
    expect not joined("dewi").open_tab("/ratings").is_visible("Before the first sale")

    _ = invited("budi", party_id: add_party(signed_in("admin"), :courier, "Merpati"))
    tab.reload()
    expect tab.count(css(".setup li")) == 3
    _ = open_market()
    tab.reload()
    expect not tab.is_visible("Before the first sale")
  })
}

test "a visitor is shown how a late parcel is charged" with test_tabs {
  play(() => {
    tab = open_tab("/")
    expect tab.is_visible("Sign in") and tab.count(css(".example .spared")) == 2
  })
}
