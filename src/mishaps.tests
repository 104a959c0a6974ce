// What the server saves when people act at once, or it crashes, or its disk fails.
import tasks
import server/scenarios
import ../share/charging
import ./account { joined }
import ./disputes
import ./lookups { star_count }
import ./main { play }
import ./market {
  add_party, invite_ani, move_problem, new_sale, open_market, placing, reviewing, ruling,
}
import ./people { id_of, invited }
import ./rulings
import ./sales

with scenarios

test "of five reviews of one sale that are sent at once, exactly one counts" {
  set_time_limit(2m)
  play(() => {
    (market, dewi) = (open_market(), joined("dewi"))
    id = market.sell("dewi")
    attempts = charging.all_stars.map(stars => reviewing(dewi, id, stars))
    simulate(only: [], () => {
      statuses = tasks.map_index(attempts.size, i => dewi.post_call(attempts[i]).status())
      expect statuses.count(status => status == 200) == 1
      expect statuses[star_count(dewi, market.ids.reseller) - 1] == 200
    })
  })
}

test "if a reseller cancels just as her buyer reviews, only one of them succeeds" {
  set_time_limit(2m)
  play(() => {
    (market, dewi) = (open_market(), joined("dewi"))
    id = market.sell("dewi")
    rivals = [(dewi, reviewing(dewi, id, 1)), (market.sari, Server.sales.cancel(id))]
    simulate(only: [], () => {
      won = tasks.map_index(2, i => rivals[i].0.post_call(rivals[i].1).status() == 200)
      sale = market.sari.send(Server.sales.one(id))
      expect won[0] != won[1]
      expect won == [sale.review is not none, sale.canceled_by is not none]
    })
  })
}

test "if staff move a problem just as a buyer ticks it, no party that she wasn't shown is charged" {
  set_time_limit(2m)
  play(() => {
    (market, dewi) = (open_market(), joined("dewi"))
    call = reviewing(dewi, market.sell("dewi"), 2, ["Arrived late"])
    simulate(only: [], () => {
      won = tasks.map_index(2, i => {
        if i == 1 { move_problem(market.admin, "Arrived late", :reseller) }
        i == 0 and dewi.post_call(call).status() == 200
      })

      expect star_count(dewi, market.ids.reseller) == 0
      expect star_count(dewi, market.ids.courier) == if won[0] { 2 } else { 0 }
    })
  })
}

test "if two colleagues dispute just as staff rule, no dispute is doubled or answered unseen" {
  set_time_limit(2m)
  play(() => {
    (market, dewi) = (open_market(), joined("dewi"))
    id = market.reviewed(dewi, 1)
    rivals = [
      (market.admin, ruling(market.admin, id, :stand)),
      (market.sari, Server.disputes.add(id, market.ids.reseller, "Not mine.")),
      (
        invited("tini", party_id: market.ids.reseller).0,
        Server.disputes.add(id, market.ids.reseller, "Not ours."),
      ),
    ]
    simulate(only: [], () => {
      won = tasks.map_index(3, i => rivals[i].0.post_call(rivals[i].1).status() == 200)
      case = market.admin.send(Server.rulings.case(id))
      expect won[1] != won[2] and case.rulings.size == if won[0] { 1 } else { 0 }
      expect case.review.disputes.map(it => it.is_open) == [true]
      expect market.waiting() == 1
    })
  })
}

test "of two rulings that are sent at the same moment, just one is saved" {
  set_time_limit(2m)
  play(() => {
    (market, ani) = (open_market(), invite_ani())
    id = market.reviewed(joined("dewi"), 1)
    market.rule(id, :stand, "first")
    rivals = [
      (ani, ruling(ani, id, :strike, "ani")),
      (market.admin, ruling(market.admin, id, :stand, "admin")),
    ]
    simulate(only: [], () => {
      won = tasks.map_index(2, i => rivals[i].0.post_call(rivals[i].1).status() == 200)
      case = ani.send(Server.rulings.case(id))
      expect won[0] != won[1] and case.review.is_struck_out == won[0]
      expect case.rulings.map(it => copy it.ruling.note)
        == [if won[0] { "ani" } else { "admin" }, "first"]
    })
  })
}

test "if staff move Sari just as she writes, nothing is saved in her new shop's name" {
  set_time_limit(2m)
  play(() => {
    market = open_market()
    (shop, other) = (market.ids.reseller, add_party(market.admin, :reseller, "Toko Wati"))
    moving = placing(id_of(market.admin, "sari"), shop, other)
    recording = Server.sales.record(new_sale(market.ids, "dewi"))
    simulate(only: [], () => {
      statuses = tasks.map_index(2, i => {
        reply = if i == 0 {
          market.sari.post_call(recording)
        } else {
          market.admin.post_call(moving)
        }

        reply.status()
      })

      counts = [shop, other].map(it => market.admin.send(Server.sales.ledger(it)).sales.size)
      expect statuses[1] == 200 and counts == [if statuses[0] == 200 { 1 } else { 0 }, 0]
    })
  })
}

test "a ruling is saved once and whole, even if the server crashes or its disk fails" {
  set_time_limit(5m)
  play(() => {
    (market, dewi) = (open_market(), joined("dewi"))
    id = market.reviewed(dewi, 2)
    market.rule(id, :stand)
    market.sari.send(Server.disputes.add(id, market.ids.reseller, "Not mine."))
    call = ruling(market.admin, id, :strike)
    retrying = market.admin.with_header("idempotency-key", "the-ruling")
    _ = simulate(() => retrying.post_call(call))
    retrying.send(call)
    expect market.admin.send(Server.rulings.case(id)).rulings.size == 2
    expect star_count(dewi, market.ids.reseller) == 0
    expect market.waiting() == 0
  })
}

test "a review counts once, even if the server crashes or its disk fails" {
  set_time_limit(5m)
  play(() => {
    (market, dewi) = (open_market(), joined("dewi"))
    call = reviewing(dewi, market.sell("dewi"), 2, ["Arrived late"])
    retrying = dewi.with_header("idempotency-key", "her-review")
    _ = simulate(() => retrying.post_call(call))
    retrying.send(call)
    expect star_count(dewi, market.ids.courier) == 2 and star_count(dewi, market.ids.reseller) == 0
  })
}
