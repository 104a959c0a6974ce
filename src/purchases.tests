import server/scenarios { anonymous }
import ./account { joined }
import ./lookups { received }
import ./main { play }
import ./market { move_problem, open_market, retire, reviewing }

with scenarios

test "the stars go to whoever answers for a ticked problem, or else to all three" {
  play(() => {
    (market, dewi) = (open_market(), joined("dewi"))
    (fine, late, both) = (market.sell("dewi"), market.sell("dewi"), market.sell("dewi"))
    dewi.send(reviewing(dewi, fine, 4))
    dewi.send(reviewing(dewi, late, 2, ["Arrived late"]))
    dewi.send(reviewing(dewi, both, 1, ["Stale or expired", "Charged more than agreed"]))
    expect received(dewi, fine) == (4, 4, 4)
    expect received(dewi, late) == (0, 0, 2)
    expect received(dewi, both) == (1, 1, 0)
  })
}

test "only the named buyer reviews, once, even if she joins later and spells her address in capitals" {
  play(() => {
    market = open_market()
    id = market.sell("dewi")
    (dewi, rina) = (joined("DEWI"), joined("rina"))
    call = reviewing(dewi, id, 5)
    expect anonymous().send(call) fails e and e.kind is :signed_out
    for other in [rina, market.sari, market.admin] {
      expect other.send(call) fails e and e.message.starts_with("That purchase isn't in your name.")
      expect other.send(Server.purchases.mine()).is_empty()
    }

    dewi.send(call)
    expect dewi.send(reviewing(dewi, id, 1)) fails e
      and e.message == "You've already reviewed this purchase."
    expect received(dewi, id) == (5, 5, 5)
  })
}

test "a courier's own driver can't review a parcel that it delivered to him" {
  play(() => {
    market = open_market()
    budi = market.invite_budi()
    expect budi.send(reviewing(budi, market.sell("budi"), 5)) fails e
      and e.message.starts_with("You work for one")
  })
}

test "moving a problem leaves old reviews alone, and stops a form that showed the old list" {
  play(() => {
    (market, dewi) = (open_market(), joined("dewi"))
    (first, second) = (market.sell("dewi"), market.sell("dewi"))
    dewi.send(reviewing(dewi, first, 2, ["Parcel crushed or wet"]))
    stale = reviewing(dewi, second, 3, ["Parcel crushed or wet"])
    move_problem(market.admin, "Parcel crushed or wet", :maker)
    expect dewi.send(stale) fails e
      and e.message.starts_with("The list of problems has just changed.")
    dewi.send(reviewing(dewi, second, 3, ["Parcel crushed or wet"]))
    expect received(dewi, first) == (0, 0, 2) and received(dewi, second) == (3, 0, 0)
  })
}

test "a retired problem is refused, since dropping it would charge all three" {
  play(() => {
    (market, dewi) = (open_market(), joined("dewi"))
    retire(market.admin, "Arrived late")
    expect dewi.send(reviewing(dewi, market.sell("dewi"), 1, ["Arrived late"])) fails e
      and e.message == "That problem isn't on the list."
  })
}
