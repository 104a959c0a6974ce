// What happens when people act at once, replies are lost, or the server stops.
import tasks
import test_tabs { BrowserTab, css }
import server/scenarios { TestClient, wait }
import ../share/charging
import ./account { joined }
import ./disputes
import ./main { play }
import ./market {
  add_party, move_problem, new_sale, open_market, placing, retire, reviewing, ruling,
}
import ./people { id_of, invited }
import ./purchases
import ./ratings
import ./rulings
import ./sales

with scenarios

fn star_count(member: TestClient, party_id: Str) -> Int {
  member.send(Server.ratings.scorecard(party_id)).standing.rating.star_count()
}

test "of five reviews of one sale that are sent at once, exactly one counts" {
  set_time_limit(2m)
  play(() => {
    (market, dewi) = (open_market(), joined("dewi"))
    id = market.sell("dewi")
    attempts = charging.all_stars.map(stars => reviewing(dewi, id, stars))
    simulate(only: [], () => {
      statuses = tasks.map_index(attempts.size, i => dewi.post_call(attempts[i]).status())
      expect statuses.count(status => status == 200) == 1
      expect statuses[star_count(dewi, market.ids.reseller) - 1] == 200
    })
  })
}

test "if a reseller cancels just as her buyer reviews, only one of them succeeds" {
  set_time_limit(2m)
  play(() => {
    (market, dewi) = (open_market(), joined("dewi"))
    id = market.sell("dewi")
    rivals = [(dewi, reviewing(dewi, id, 1)), (market.sari, Server.sales.cancel(id))]
    simulate(only: [], () => {
      won = tasks.map_index(2, i => rivals[i].0.post_call(rivals[i].1).status() == 200)
      sale = market.sari.send(Server.sales.one(id))
      expect won[0] != won[1]
      expect won == [sale.review is not none, sale.canceled_by is not none]
    })
  })
}

test "if staff move a problem just as a buyer ticks it, no party that she wasn't shown is charged" {
  set_time_limit(2m)
  play(() => {
    (market, dewi) = (open_market(), joined("dewi"))
    call = reviewing(dewi, market.sell("dewi"), 2, ["Arrived late"])
    simulate(only: [], () => {
      won = tasks.map_index(2, i => {
        if i == 1 { move_problem(market.admin, "Arrived late", :reseller) }
        i == 0 and dewi.post_call(call).status() == 200
      })

      expect star_count(dewi, market.ids.reseller) == 0
      expect star_count(dewi, market.ids.courier) == if won[0] { 2 } else { 0 }
    })
  })
}

test "if two colleagues dispute just as staff rule, no dispute is doubled or answered unseen" {
  set_time_limit(2m)
  play(() => {
    (market, dewi) = (open_market(), joined("dewi"))
    id = market.reviewed(dewi, 1)
    rivals = [
      (market.admin, ruling(market.admin, id, :stand)),
      (market.sari, Server.disputes.add(id, market.ids.reseller, "Not mine.")),
      (
        invited("tini", party_id: market.ids.reseller).0,
        Server.disputes.add(id, market.ids.reseller, "Not ours."),
      ),
    ]
    simulate(only: [], () => {
      won = tasks.map_index(3, i => rivals[i].0.post_call(rivals[i].1).status() == 200)
      case = market.admin.send(Server.rulings.case(id))
      expect won[1] != won[2] and case.rulings.size == if won[0] { 1 } else { 0 }
      expect case.review.disputes.map(it => it.is_open) == [true]
      expect market.waiting() == 1
    })
  })
}

test "if staff move Sari just as she writes, nothing is saved in her new shop's name" {
  set_time_limit(2m)
  play(() => {
    market = open_market()
    (shop, other) = (market.ids.reseller, add_party(market.admin, :reseller, "Toko Wati"))
    moving = placing(id_of(market.admin, "sari"), shop, other)
    recording = Server.sales.record(new_sale(market.ids, "dewi"))
    simulate(only: [], () => {
      statuses = tasks.map_index(2, i => {
        reply = if i == 0 {
          market.sari.post_call(recording)
        } else {
          market.admin.post_call(moving)
        }

        reply.status()
      })

      counts = [shop, other].map(it => market.admin.send(Server.sales.ledger(it)).sales.size)
      expect statuses[1] == 200 and counts == [if statuses[0] == 200 { 1 } else { 0 }, 0]
    })
  })
}

test "a ruling is saved once and whole, even if the server crashes or its disk fails" {
  set_time_limit(5m)
  play(() => {
    (market, dewi) = (open_market(), joined("dewi"))
    id = market.reviewed(dewi, 2)
    market.rule(id, :stand)
    market.sari.send(Server.disputes.add(id, market.ids.reseller, "Not mine."))
    call = ruling(market.admin, id, :strike)
    retrying = market.admin.with_header("idempotency-key", "the-ruling")
    _ = simulate(() => retrying.post_call(call))
    retrying.send(call)
    expect market.admin.send(Server.rulings.case(id)).rulings.size == 2
    expect star_count(dewi, market.ids.reseller) == 0
    expect market.waiting() == 0
  })
}

test "a review counts once, even if the server crashes or its disk fails" {
  set_time_limit(5m)
  play(() => {
    (market, dewi) = (open_market(), joined("dewi"))
    call = reviewing(dewi, market.sell("dewi"), 2, ["Arrived late"])
    retrying = dewi.with_header("idempotency-key", "her-review")
    _ = simulate(() => retrying.post_call(call))
    retrying.send(call)
    expect star_count(dewi, market.ids.courier) == 2 and star_count(dewi, market.ids.reseller) == 0
  })
}

test "a buyer on a bad connection is thanked, and her review counts once" with test_tabs {
  play(() => {
    (market, dewi) = (open_market(), joined("dewi"))
    tab = dewi.open_tab("/purchases/{market.sell("dewi")}")
    tab.click("4 stars")
    tab.set_network(each(:lost_request(1), :lost_reply(1), :repeat(5s)))
    tab.click("Send my review")
    wait(45s)
    expect tab.is_visible("Thank you. This is where your stars went.")
    expect not tab.has_text(css("body"), "already reviewed")
    expect star_count(dewi, market.ids.maker) == 4
  })
}

test "a second device is told that the purchase has been reviewed" with test_tabs {
  play(() => {
    (market, dewi) = (open_market(), joined("dewi"))
    id = market.sell("dewi")
    tab = dewi.open_tab("/purchases/{id}")
    tab.click("1 star")
    tab.set_network(:late_request(1s))
    tab.click("Send my review")
    dewi.send(reviewing(dewi, id, 5))
    wait(3s)
    expect tab.has_text(css("body"), "You've already reviewed this purchase.")
    expect star_count(dewi, market.ids.maker) == 5
  })
}

test "a reload never brings back a buyer's stars without her ticks" with test_tabs {
  play(() => {
    (market, dewi) = (open_market(), joined("dewi"))
    tab = dewi.open_tab("/purchases/{market.sell("dewi")}")
    tab.click("1 star")
    tab.click("Arrived late")
    tab.type("Anything to add?", "Nine days.")
    wait(2s)
    tab.reload()
    expect tab.is_checked("1 star") == tab.is_checked("Arrived late")
  })
}

test "a buyer who looks at her courier's rating comes back to her review" with test_tabs {
  play(() => {
    (market, dewi) = (open_market(), joined("dewi"))
    tab = dewi.open_tab("/purchases/{market.sell("dewi")}")
    tab.click("1 star")
    tab.click("Arrived late")
    tab.type("Anything to add?", "Nine days.")
    tab.click("Kilat")
    tab.back()
    expect tab.is_checked("1 star") and tab.is_checked("Arrived late")
    expect tab.value("Anything to add?") == "Nine days."
  })
}

type Absence = reload | link_and_back | link_and_return

// Fills in the form, and leaves it for a while.
fn write_and_leave(buyer: TestClient, id: Str, absence: Absence, meanwhile: fn()) -> BrowserTab {
  tab = buyer.open_tab("/purchases/{id}")
  for target in ["2 stars", "Stale or expired", "Never arrived", "Arrived late", "Never arrived"] {
    tab.click(target)
  }

  tab.type("Anything to add?", "Nine days.")
  wait(2s)
  if absence is :reload { tab.set_network(:offline) } else { tab.click("Purchases") }
  meanwhile()
  match absence {
    :reload => {
      tab.set_network(:ok)
      tab.reload()
    }
    :link_and_back => tab.back()
    :link_and_return => tab.click("Write a review of Sambal")
  }

  wait(2s)
  tab
}

test "however a buyer leaves her form, she can send it as it was when she returns" with test_tabs {
  play(() => {
    (market, dewi) = (open_market(), joined("dewi"))
    id = market.sell("dewi")
    tab = write_and_leave(dewi, id, each(:reload, :link_and_back, :link_and_return), () => {})
    tab.click("Send my review")
    review = dewi.send(Server.purchases.one(id)).review
    expect review?.stars == 2 and review?.comment == "Nine days."
    expect tab.texts(css(".complaint")) == ["Stale or expired", "Arrived late"]
  })
}

test "if the list changed while she was away, one press doesn't charge a party that she hadn't"
    with test_tabs {
  set_time_limit(2m)
  play(() => {
    (market, dewi) = (open_market(), joined("dewi"))
    tab = write_and_leave(
      dewi,
      market.sell("dewi"),
      each(:reload, :link_and_back, :link_and_return),
      () => if each(true, false) {
        for words in ["Stale or expired", "Arrived late"] { retire(market.admin, words) }
      } else {
        move_problem(market.admin, "Arrived late", :reseller)
      },
    )

    expect tab.screen().contains("Nine days.")
    tab.click("Send my review")
    expect star_count(dewi, market.ids.reseller) == 0
  })
}
