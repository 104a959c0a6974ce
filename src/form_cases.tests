// The owner's cases for forms that stay open while things change, each from start to finish.
import test_tabs { BrowserTab, css }
import server/scenarios { checkpoint, wait }
import ./account { end_sessions, joined, sign_in_by_form }
import ./disputes
import ./lookups { disputes_seen, first_reply, problem_named }
import ./main { play }
import ./market {
  Market, add_party, for_kilat_alone, invite_ani, move_problem, open_market, ruling, unrated,
}
import ./people { invited }
import ./replies
import ./sales
import ./screens { is_quoted, note_field, refusals, type_sale }

with scenarios, test_tabs

// ## The form for a ruling

const has_moved_on = "Another ruling or dispute has come. Read it, and then send yours again."

test "a striking out that comes while the admin hides the comment stops her ruling once" {
  play(() => {
    (market, ani) = (open_market(), invite_ani())
    id = market.reviewed(joined("dewi"), 1, ["Arrived late"], "Nine days.")
    tab = market.admin.open_tab("/reviews/{id}")
    for target in ["Charge it afresh", "Stale or expired"] { tab.click(target) }
    tab.type(note_field, "Stale too")
    tab.set_network(:late_request(2s))
    tab.click("Hide this comment")
    ani.send(ruling(ani, id, :strike, "Not a real sale"))
    wait(10s)
    tab.set_network(:ok)
    tab.click("Send the ruling")
    expect refusals(tab) == [has_moved_on] and market.figures() == unrated
    expect tab.texts(css(".news p")) == ["Not a real sale"] and tab.value(note_field) == "Stale too"
    expect tab.is_checked("Arrived late") and tab.is_checked("Stale or expired")

    tab.click("Send the ruling")
    expect market.figures()
      == ["1.0 from 1, 0 kept off", "none from 0, 1 kept off", "1.0 from 1, 0 kept off"]
    expect tab.texts(css(".history p")) == ["Stale too", "Not a real sale"]
  })
}

test "a dispute stops a ruling once, though the admin has removed a reply since" {
  set_time_limit(2m)
  play(() => {
    market = open_market()
    budi = market.invite_budi()
    id = market.reviewed(joined("dewi"), 1, ["Arrived late"])
    budi.send(Server.replies.add(id, market.ids.courier, "Sorry."))
    tab = market.admin.open_tab("/reviews/{id}")
    tab.click("Let it stand")
    tab.type(note_field, "It was late.")
    budi.send(Server.disputes.add(id, market.ids.courier, "The road was flooded."))
    wait(11m)
    for target in ["Remove this reply", "Remove", "Send the ruling"] { tab.click(target) }
    expect refusals(tab) == [has_moved_on]
    expect disputes_seen(budi, market.ids.courier) == [("The road was flooded.", true)]

    tab.click("Send the ruling")
    expect disputes_seen(budi, market.ids.courier) == [("The road was flooded.", false)]
  })
}

test "a striking out that comes while Ani is signed out stops her ruling" {
  play(() => {
    (market, ani) = (open_market(), invite_ani())
    id = market.reviewed(joined("dewi"), 1)
    tab = ani.open_tab("/reviews/{id}")
    for target in ["Charge it afresh", "Arrived late"] { tab.click(target) }
    tab.type(note_field, "It was late.")
    end_sessions("ani")
    wait(5s)
    market.rule(id, :strike)
    sign_in_by_form(tab, "ani", "a-password")
    wait(2s)
    tab.click("Send the ruling")
    expect refusals(tab) == [has_moved_on] and market.figures() == unrated
  })
}

test "a ticked problem keeps its party when a colleague moves it on the list" {
  play(() => {
    (market, ani, crushed) = (open_market(), invite_ani(), "Parcel crushed or wet")
    tab = market.admin.open_tab("/reviews/{market.reviewed(joined("dewi"), 1)}")
    for target in ["Charge it afresh", crushed] { tab.click(target) }
    tab.type(note_field, "The courier crushed it.")
    move_problem(ani, crushed, :maker)
    wait(5s)
    expect tab.value("Who is charged with “{crushed}”") == "courier"
    tab.click("Send the ruling")
    expect market.figures() == for_kilat_alone
      and problem_named(ani, crushed).details.charged_to is :maker
  })
}

// Returns her tab, once she has given a late parcel to the maker.
fn Market.begin_ruling(self) -> BrowserTab {
  tab = @admin.open_tab("/reviews/{@reviewed(joined("dewi"), 1)}")
  for target in ["Charge it afresh", "Arrived late"] { tab.click(target) }
  tab.type("Who is charged with “Arrived late”", "maker")
  tab.type(note_field, "Sent late")
  tab
}

test "an unsent ruling returns whole in the other language" {
  play(() => {
    market = open_market()
    tab = market.begin_ruling()
    for target in ["Your account", "Bahasa Indonesia"] { tab.click(target) }
    while not tab.address().starts_with("/reviews") { tab.back() }
    expect tab.value(css(".choice select")) == "maker" and tab.value(css("textarea")) == "Sent late"
    tab.click(css("form .primary"))
    expect tab.texts(css(".review .charges li")) == ["Datang terlambat · Dapur Nenek"]
  })
}

test "an unsent ruling returns whole after she rewords its problem" {
  play(() => {
    market = open_market()
    tab = market.begin_ruling()
    for target in ["Problems", "Edit Arrived late"] { tab.click(target) }
    tab.type("In English", "Came late")
    tab.click("Save")
    tab.back()
    wait(3s)
    expect tab.value("Who is charged with “Came late”") == "maker"
    expect tab.value(note_field) == "Sent late"
    tab.click("Send the ruling")
    expect tab.texts(css(".review .charges li")) == ["Came late · Dapur Nenek"]
  })
}

// ## Writing in a party's name

const has_left = "You no longer work for the partner that this form names, so nothing was saved. You can still copy what you typed."

test "Budi's dispute or reply for Kilat isn't saved once he works for Dapur Nenek" {
  play(() => {
    (market, dewi, opener) = (open_market(), joined("dewi"), each("Dispute", "Reply"))
    budi = market.invite_budi()
    id = market.reviewed(dewi, 1)
    tab = budi.open_tab("/partners/{market.ids.courier}")
    tab.click(opener)
    tab.type(css("textarea"), "Dapur packs badly")
    market.move_worker("budi", market.ids.courier, market.ids.maker)
    for _ in 0..2 {
      wait(3s)
      tab.click(css(".review form .primary"))
      expect disputes_seen(market.admin, market.ids.maker) == [] and first_reply(dewi, id) is none
      expect refusals(tab) == [has_left] and tab.value(css("textarea")) == "Dapur packs badly"
      expect tab.texts(css("form .party-chip")) == ["Kilat"]
    }

    // Both parties still can.
    tab.click("Cancel")
    for writer in [tab, invited("joko", party_id: market.ids.courier).0.open_tab("/")] {
      writer.click(opener)
      writer.type(css("textarea"), "Not ours.")
      writer.click(css(".review form .primary"))
    }

    written = css(".reply .party-chip, .dispute .party-chip")
    expect market.admin.open_tab("/sales/{id}").texts(written) == ["Dapur Nenek", "Kilat"]
  })
}

test "Sari's sale isn't recorded once she works for another reseller, but her next is" {
  play(() => {
    market = open_market()
    (shop, other) = (market.ids.reseller, add_party(market.admin, :reseller, "Toko Wati", "Garut"))
    (tab, since) = (market.sari.open_tab("/sales/new"), checkpoint())
    type_sale(tab)
    market.move_worker("sari", shop, other)
    wait(3s)
    tab.click("Record the sale")
    wait(1m)
    expect [shop, other].all(it => market.admin.send(Server.sales.ledger(it)).sales.is_empty())
    expect since.outgoing_calls("MAIL dewi@example.com").is_empty()
    expect refusals(tab) == [has_left] and tab.value("Buyer's email") == "dewi@example.com"
    expect tab.texts(css("form .party-chip")) == ["Warung Sari"]

    for target in ["Cancel", "Record a sale"] { tab.click(target) }
    expect tab.texts(css("form .party-chip")) == ["Toko Wati, Garut"]
    type_sale(tab)
    tab.click("Record the sale")
    expect market.admin.send(Server.sales.ledger(other)).sales.size == 1
  })
}

test "if a move takes her form away, Sari is told why, and her words are quoted" {
  set_time_limit(2m)
  play(() => {
    market = open_market()
    (id, is_sale) = (market.reviewed(joined("dewi"), 1), each(true, false))
    tab = market.sari.open_tab(if is_sale { "/sales/new" } else { "/sales/{id}" })
    if is_sale { type_sale(tab) } else { tab.click("Dispute") }
    if not is_sale { tab.type(css("textarea"), "The Sambal was fine.") }
    workplace: Text? = each(none, some(market.ids.maker))
    market.move_worker("sari", market.ids.reseller, workplace)
    wait(1m)
    expect tab.count(css("form")) == 0 and is_quoted(tab, "Sambal")
    expect tab.is_visible(
      "You no longer work for Warung Sari, so you can't send anything in its name."
    )
  })
}

test "a sale that Sari typed for one reseller doesn't come back in another's form" {
  play(() => {
    market = open_market()
    other = add_party(market.admin, :reseller, "Toko Wati")
    tab = market.sari.open_tab("/sales/new")
    tab.type("What was sold", "Sambal")
    tab.click("Ratings")
    is_moved = each(true, false)
    if is_moved { market.move_worker("sari", market.ids.reseller, other) }

    wait(each(0s, 3s))
    tab.back()
    wait(3s)
    expect tab.texts(css("form .party-chip"))
      == [if is_moved { "Toko Wati" } else { "Warung Sari" }]
    expect tab.value("What was sold") == if is_moved { "" } else { "Sambal" }
    expect is_quoted(tab, "Sambal") == is_moved
  })
}
