// The owner's cases for forms that stay open while things change, each from start to finish.
import test_tabs { BrowserTab, css }
import server/scenarios { wait }
import ./account { joined }
import ./main { play }
import ./market { open_market }
import ./problems { move_problem, retire }

with scenarios, test_tabs

const for_kilat_alone: List<Text> = [
  "none from 0, 1 kept off",
  "none from 0, 1 kept off",
  "1.0 from 1, 0 kept off",
]

pub fn is_quoted(tab: BrowserTab, text: Str) -> Bool {
  tab.count(css("#notices, main > .draft"), showing: text) > 0
}

// ## The buyer's form

test "if a ticked problem is changed and changed back, her review starts over" {
  set_time_limit(3m)
  play(() => {
    (market, dewi, is_moved) = (open_market(), joined("dewi"), each(true, false))
    tab = dewi.open_tab("/purchases/{market.sell("dewi")}")
    for target in ["1 star", "Arrived late"] { tab.click(target) }
    tab.type("Anything to add?", "Nine days.")

    // She stays and reloads, or leaves before one of the two changes and comes back.
    leaves_at = each(0..3)
    for step in 0..2 {
      if step == leaves_at { tab.click("Kilat") }
      if is_moved {
        move_problem(market.admin, "Arrived late", if step == 0 { :maker } else { :courier })
      } else {
        retire(market.admin, "Arrived late", step == 0)
      }

      wait(2s)
    }

    if leaves_at == 2 { tab.reload() } else { tab.back() }
    wait(2s)
    expect tab.count(css("form :checked")) == 0 and tab.value("Anything to add?") == ""
    expect is_quoted(tab, "Nine days.")
  })
}

test "a review returns whole after she has changed her mind, or her language" {
  play(() => {
    (market, dewi) = (open_market(), joined("dewi"))
    tab = dewi.open_tab("/purchases/{market.sell("dewi")}")
    for target in ["4 stars", "Arrived late"] { tab.click(target) }
    tab.type("Anything to add?", "Nine days.")
    tab.click("1 star")
    tab.click("Your account")
    if each(true, false) { tab.click("Bahasa Indonesia") }
    while not tab.address().starts_with("/purchases") { tab.back() }
    tab.click(css("form .primary"))
    expect market.figures() == for_kilat_alone and tab.is_visible("Nine days.")
    expect not is_quoted(tab, "Nine days.")
  })
}
