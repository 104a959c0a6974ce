import calls { Seen }
import server/access_test { Customer }
import server/scenarios { Reply, TestClient, anonymous }
import server/two_worlds
import ../share/wording { Wording }
import ./account { joined, signed_in }
import ./disputes
import ./lookups { first_reply, whole_list }
import ./main { play }
import ./market {
  Market, add_party, charging_to, invite_ani, new_sale, open_market, placing, reviewing, ruling,
}
import ./people { id_of, invited }
import ./problems { ProblemDetails }
import ./replies
import ./reviews { PartyList, Search }
import ./rulings { Decision, Note }
import ./sales
import ./state { Comment, Item }

// This fails if a user can see or change what's another's, or use what's only for staff. It finds
// each export by itself. What the app is meant to share is listed here.
test "each route keeps users apart" with scenarios {
  set_time_limit(5m)
  access_test.run(play_with_problems, set_up_users, [
    :shared("/_calls/account/join"),
    :shared("/_calls/reset/*"),
    :shared("/_calls/parties/list"),
    :shared("/_calls/problems/list"),
    :shared("/_calls/problems/history"),
    :shared("/_calls/problems/to_tick"),
    :shared("/_calls/ratings/*"),
    :shared("/_calls/reviews/of_party"),
    // Any reseller may work with any maker and any courier.
    :shared_reply("POST /_calls/sales/suppliers"),
    :shared_input("POST /_calls/sales/record", "maker_id"),
    :shared_input("POST /_calls/sales/record", "courier_id"),
  ])
}

// The test above lets a `:shared` route send anything. This one plays a scene twice, changing only
// a secret, and fails if any route then sends an outsider something different.
test "only staff can tell what a member's email address is" with scenarios {
  set_time_limit(5m)
  two_worlds.run(play, worlds => {
    (admin, (bo, _)) = (signed_in("admin"), invited("bo"))
    _ = worlds.secretly_either(
      owner: admin,
      outsiders: [bo, anonymous()],
      () => admin.post_call(Server.people.invite("Ann", "ann@example.com", :member)),
      () => admin.post_call(Server.people.invite("Ann", "amy@example.com", :member)),
    )
    try_staff_calls([bo, anonymous()])

    // two_worlds has too many values to try them all with each list.
    for list in PartyList.all { expect whole_list(bo, id_of(admin, "bo"), list) == [] }
  })
}

test "a sale's maker, its courier and other members can't tell who the buyer is" with scenarios {
  set_time_limit(5m)
  two_worlds.run(play, worlds => {
    (market, dewi, rina) = (open_market(), joined("dewi"), joined("rina"))
    outsiders = [
      market.invite_agus(),
      market.invite_budi(),
      joined("bo"),
    ]
    _ = worlds.secretly_either(
      owner: market.sari,
      outsiders: outsiders,
      () => dewi.post_call(reviewing(dewi, market.sell("dewi"), 2, ["Arrived late"])),
      () => rina.post_call(reviewing(rina, market.sell("rina"), 2, ["Arrived late"])),
    )
    try_staff_calls(outsiders)
    try_searches(outsiders, market.ids, ["dewi", "rina@example.com"])
    for outsider in outsiders {
      expect outsider.send(Server.reviews.of_party(market.ids.courier, :counted, "")).reviews.size
        == 1
    }
  })
}

test "only staff can tell what a hidden comment says" with scenarios {
  set_time_limit(5m)
  two_worlds.run(play, worlds => {
    (market, dewi) = (open_market(), joined("dewi"))
    id = market.sell("dewi")

    // Sari is sent the review with her sale, and Dewi with her purchase.
    outsiders = [copy market.sari, copy dewi]
    _ = worlds.secretly_either(
      owner: market.admin,
      outsiders: outsiders,
      () => write_and_hide(market.admin, dewi, id, "Her number is 0812 555."),
      () => write_and_hide(market.admin, dewi, id, ""),
    )
    try_staff_calls(outsiders)
    try_searches(outsiders, market.ids, ["0812", "sambal number"])

    // two_worlds doesn't know which lists have the review.
    for outsider in outsiders {
      for (party_id, list) in [
        (market.ids.reseller, PartyList.counted),
        (market.ids.maker, PartyList.kept_off),
      ] {
        expect whole_list(outsider, party_id, list).map(it => it.is_comment_hidden) == [true]
        expect whole_list(outsider, party_id, :ruled_on).map(it => it.is_comment_hidden) == [true]
      }
    }
  })
}

fn write_and_hide(staff: TestClient, buyer: TestClient, id: Str, comment: Comment) -> Reply {
  buyer.send(reviewing(buyer, id, 1, ["Messages went unanswered"], comment))
  staff.send(ruling(staff, id, :stand))
  staff.post_call(Server.reviews.set_hidden(id, true))
}

test "a sale's maker, its courier and other members can't tell what a hidden item is"
    with scenarios {
  set_time_limit(5m)
  two_worlds.run(play, worlds => {
    (market, dewi) = (open_market(), joined("dewi"))
    rival = add_party(market.admin, :reseller, "Toko Wati")
    outsiders = [market.invite_agus(), market.invite_budi(), invited("wati", party_id: rival).0]
    _ = worlds.secretly_either(
      owner: market.admin,
      outsiders: outsiders,
      () => sell_and_hide(market, dewi, "Keripik for Dewi Lestari, Jl. Melati 4"),
      () => sell_and_hide(market, dewi, "Keripik"),
    )
    try_staff_calls(outsiders)
    try_searches(outsiders, market.ids, ["melati", "keripik"])

    // two_worlds doesn't know which lists have the review.
    for outsider in outsiders {
      for (party_id, list) in [
        (market.ids.courier, PartyList.counted),
        (market.ids.maker, PartyList.kept_off),
      ] {
        expect whole_list(outsider, party_id, list).map(it => it.is_item_hidden) == [true]
        expect whole_list(outsider, party_id, :ruled_on).map(it => it.is_item_hidden) == [true]
      }
    }
  })
}

fn sell_and_hide(market: Market, dewi: TestClient, item: Item) -> Reply {
  id = market.reviewed(dewi, 2, ["Arrived late"], item: item)
  market.rule(id, :stand)
  market.admin.post_call(Server.reviews.set_item_hidden(id, true))
}

test "only staff and a party's own people can tell that it has disputed a review" with scenarios {
  set_time_limit(5m)
  two_worlds.run(play, worlds => {
    (market, dewi) = (open_market(), joined("dewi"))
    budi = market.invite_budi()
    id = market.reviewed(dewi, 1)

    // Sari is sent the review with her sale, and Dewi with her purchase.
    outsiders = [copy market.sari, copy dewi]
    _ = worlds.secretly(
      owner: budi,
      outsiders: outsiders,
      () => budi.post_call(Server.disputes.add(id, market.ids.courier, "It was handed over late.")),
    )
    market.rule(id, :stand)
    try_staff_calls(outsiders)
    try_searches(outsiders, market.ids, ["handed", "sambal late"])
    for outsider in outsiders {
      for list in [PartyList.counted, :ruled_on] {
        expect whole_list(outsider, market.ids.courier, list).size == 1
      }
    }
  })
}

test "only staff can tell what an earlier ruling was, or who made any" with scenarios {
  set_time_limit(5m)
  two_worlds.run(play, worlds => {
    (market, dewi, ani) = (open_market(), joined("dewi"), invite_ani())
    (id, lateness) = (market.reviewed(dewi, 1), charging_to(ani, [("Arrived late", :maker)]))
    outsiders = [copy market.sari, copy dewi]
    _ = worlds.secretly_either(
      owner: market.admin,
      outsiders: outsiders,
      () => rule_twice(market.admin, id, :strike, "Not a real sale"),
      () => rule_twice(ani, id, lateness, "Sent late"),
    )
    try_staff_calls(outsiders)
    try_searches(outsiders, market.ids, ["real", "receipt sent", "ani"])
    for outsider in outsiders {
      expect whole_list(outsider, market.ids.maker, :ruled_on).size == 1
    }
  })
}

fn rule_twice(staff: TestClient, id: Str, first: Decision, note: Note) -> Reply {
  staff.send(ruling(staff, id, first, note))
  staff.post_call(ruling(staff, id, :charge([]), "Receipt found"))
}

// two_worlds doesn't try a query's inputs in every combination once it has four. So this asks for
// each party's lists, whole and with each search.
fn try_searches(outsiders: [TestClient], ids: Trio<Text>, searches: List<Search>) {
  for outsider in outsiders {
    for kind in PartyKind.all {
      for list in PartyList.all {
        for typed in searches + [Search("")] {
          _ = outsider.send(Server.reviews.of_party(ids.of(kind), list, "", typed))
        }
      }
    }
  }
}

// two_worlds can't make these calls by itself.
fn try_staff_calls(outsiders: [TestClient]) {
  rude = ProblemDetails {
    wording: Wording { english: "Rude", indonesian: "Kasar" },
    charged_to: :courier,
  }

  for outsider in outsiders {
    expect outsider.send(Server.problems.add_usual()) fails _
    expect outsider.send(Server.problems.add(rude)) fails _
  }
}

// List what a lower role may use after `except`, so that a route that's added later is refused too.
const only_for_admins = """
  /_calls/people/* except /_calls/people/list /_calls/people/invite /_calls/people/withdraw
  /_calls/people/set_disabled /_calls/people/set_workplace
  """

fn play_with_problems(scene: fn()) {
  play(() => {
    signed_in("admin").send(Server.problems.add_usual())
    scene()
  })
}

// This is called twice on one server. Each customer is a reseller, with her buyer.
fn set_up_users(name: Str) -> Customer {
  (buyer, signed_out, admin) = (joined("buyer-{name}"), joined("old-{name}"), signed_in("admin"))
  expect signed_out.post("/_calls/sign_out", "").status() == 204

  // Every member may see a party's name, so these don't have the customer's in them.
  ids = Trio {
    maker: add_party(admin, :maker, "Maker {name.size}"),
    reseller: add_party(admin, :reseller, "Reseller {name.size}"),
    courier: add_party(admin, :courier, "Courier {name.size}"),
  }

  (seller, _) = invited(name, party_id: ids.reseller)

  // By itself, the test would try to make someone both staff and a party's worker, and be refused.
  admin.send(Server.people.invite("Boss", "boss-{name}@example.com", :admin))
  for role in Role.all {
    admin.send(Server.people.set_role(id_of(admin, "boss-{name}"), role))
  }

  (_, driver_id) = invited("driver-{name}", party_id: ids.courier)
  _ = admin.send(placing(driver_id, ids.courier, ids.courier))

  (clerk, _) = invited("clerk-{name}", :staff)
  (leaver, leaver_id) = invited("left-{name}", :staff)
  reviewed = seller.send(Server.sales.record(new_sale(ids, "buyer-{name}")))
  buyer.send(reviewing(buyer, reviewed, 4, ["Arrived late", "Messages went unanswered"]))
  seller.send(Server.replies.add(reviewed, ids.reseller, "Oops."))
  seller.send(
    Server.replies.remove(Seen.of(first_reply(buyer, reviewed) else panic("it was added")))
  )
  seller.send(Server.replies.add(reviewed, ids.reseller, "Sorry."))
  charges = charging_to(admin, [("Arrived late", :maker), ("Messages went unanswered", :reseller)])
  admin.send(ruling(admin, reviewed, charges))
  seller.send(Server.disputes.add(reviewed, ids.reseller, "Unfair to {name}."))
  _ = seller.send(Server.sales.record(new_sale(ids, "buyer-{name}", "Tea for {name}")))
  Customer {
    people: [buyer, seller],
    staff: [copy admin, copy clerk],  // They may see every user's data.
    staff_only: [
      "/_calls/people/*",
      "/_calls/parties/add",
      "/_calls/parties/update",
      "/_calls/parties/set_paused",
      "/_calls/problems/add",
      "/_calls/problems/add_usual",
      "/_calls/problems/update",
      "/_calls/problems/set_retired",
      "/_calls/reviews/set_hidden",
      "/_calls/reviews/set_item_hidden",
      "/_calls/rulings/*",
      "/_calls/setup/*",
    ],
    refused: [(signed_out, "/_calls/account/me"), (clerk, only_for_admins)],
    leavers: [(leaver, admin.new_call(Server.people.set_disabled(leaver_id, true)))],
  }
}
