// The forms for a reply, a dispute and a sale. Each keeps the party that it was opened for, even if
// staff move its writer.
import test_tabs { BrowserTab, css }
import server/scenarios { checkpoint, wait }
import ../share/party_kinds { PartyKind }
import ./account { joined }
import ./interruptions { Absence }
import ./lookups { disputes_seen, first_reply }
import ./main { play }
import ./market { add_party, open_market }
import ./people { invited }
import ./rulings
import ./sales
import ./screens { is_quoted, press_send, refusals, text_field, type_sale }

with scenarios, test_tabs

const has_left = "You no longer work for the partner that this form names, so nothing was saved. You can still copy what you typed."

test "Budi's dispute or reply for Kilat isn't saved once he works for Dapur Nenek" {
  play(() => {
    (market, dewi, opener) = (open_market(), joined("dewi"), each("Dispute", "Reply"))
    budi = market.invite_budi()
    id = market.reviewed(dewi, 1)
    tab = budi.open_tab("/partners/{market.ids.courier}")
    tab.click(opener)
    tab.type(css(text_field), "Dapur packs badly")
    market.move_worker("budi", market.ids.courier, market.ids.maker)
    for _ in 0..2 {
      wait(3s)
      tab.click(css(".review form .primary"))
      expect disputes_seen(market.admin, market.ids.maker) == [] and first_reply(dewi, id) is none
      expect refusals(tab) == [has_left] and tab.value(css(text_field)) == "Dapur packs badly"
      expect tab.texts(css("form .party-chip")) == ["Kilat"]
    }

    // Both parties still can.
    tab.click("Cancel")
    for writer in [tab, invited("joko", party_id: market.ids.courier).0.open_tab("/")] {
      writer.click(opener)
      writer.type(css(text_field), "Not ours.")
      writer.click(css(".review form .primary"))
    }

    written = css(".reply .party-chip, .dispute .party-chip")
    expect market.admin.open_tab("/sales/{id}").texts(written) == ["Dapur Nenek", "Kilat"]
  })
}

// What's said of a move, at the top of the screen.
fn news_of_moves(tab: BrowserTab) -> List<Text> { tab.texts(css(".moved p")) }

fn no_longer_with(name: Str) -> Text {
  "You no longer work for {name}, so you can't send anything in its name."
}

test "Budi is told of each move, and once he's moved back, his dispute is saved as Kilat's" {
  play(() => {
    market = open_market()
    (id, budi) = (market.reviewed(joined("dewi"), 1), market.invite_budi())
    tab = budi.open_tab("/partners/{market.ids.courier}")
    tab.click("Dispute")
    tab.type(css(text_field), "Not ours.")
    market.move_worker("budi", market.ids.courier, market.ids.maker)
    wait(3s)
    tab.click("Send the dispute")
    expect refusals(tab) == [has_left] and news_of_moves(tab) == [no_longer_with("Kilat")]
    tab.click("Dismiss")
    expect news_of_moves(tab) == []

    market.move_worker("budi", market.ids.maker, market.ids.courier)
    wait(3s)
    expect news_of_moves(tab) == [no_longer_with("Dapur Nenek")]
    tab.click("Send the dispute")
    disputes = market.admin.send(Server.rulings.case(id)).review.disputes
    expect disputes.map(it => (it.kind, copy it.reason)) == [(PartyKind.courier, "Not ours.")]
    expect market.waiting() == 1
  })
}

test "someone who had no party isn't told of a move when they're given one" {
  play(() => {
    (market, tab) = (open_market(), joined("joko").open_tab("/"))
    market.move_worker("joko", none, market.ids.courier)
    wait(3s)
    expect tab.is_visible("My rating") and news_of_moves(tab) == []
  })
}

test "a reply or a dispute is refused while the stars are another's, and its form keeps the text" {
  play(() => {
    (market, dewi) = (open_market(), joined("dewi"))
    id = market.reviewed(dewi, 1)
    (opener, language, refusal) = each(
      ("Reply", "en", "Only a partner who received these stars can reply."),
      ("Dispute", "en", "Only a partner who receives these stars can dispute them."),
      ("Balas", "id", "Hanya mitra yang menerima bintang ini yang bisa membalas."),
      ("Sanggah", "id", "Hanya mitra yang menerima bintang ini yang bisa menyanggahnya."),
    )
    tab = market.sari.open_tab("/sales/{id}?lang={language}")
    tab.click(opener)
    tab.type(css(text_field), "Not mine.")
    market.charge(id, [("Arrived late", :courier)])
    wait(3s)
    press_send(tab)
    expect refusals(tab) == [refusal] and tab.value(css(text_field)) == "Not mine."

    market.charge(id, [])
    wait(3s)
    press_send(tab)
    is_reply = opener is "Reply" | "Balas"
    expect (first_reply(dewi, id)?.text == "Not mine.") == is_reply
    expect disputes_seen(market.sari, market.ids.reseller)
      == if is_reply { [] } else { [("Not mine.", true)] }
  })
}

test "an unsent reply or dispute is quoted after a reload or Back, and never fills the other's form" {
  play(() => {
    market = open_market()
    tab = market.sari.open_tab("/sales/{market.reviewed(joined("dewi"), 1)}")
    (opener, other) = each(("Reply", "Dispute"), ("Dispute", "Reply"))
    tab.click(opener)
    tab.type(css(text_field), "Not mine.")
    each(Absence.reload, :back).take_place(tab, () => {})
    expect tab.count(css("form")) == 0 and is_quoted(tab, "Not mine.")
    tab.click(other)
    expect tab.value(css(text_field)) == ""
  })
}

test "Sari's sale isn't recorded once she works for another reseller, but her next is" {
  play(() => {
    market = open_market()
    (shop, other) = (market.ids.reseller, add_party(market.admin, :reseller, "Toko Wati", "Garut"))
    (tab, since) = (market.sari.open_tab("/sales/new"), checkpoint())
    type_sale(tab)
    market.move_worker("sari", shop, other)
    wait(3s)
    tab.click("Record the sale")
    wait(1m)
    expect [shop, other].all(it => market.admin.send(Server.sales.ledger(it)).sales.is_empty())
    expect since.outgoing_calls("MAIL dewi@example.com").is_empty()
    expect refusals(tab) == [has_left] and tab.value("Buyer's email") == "dewi@example.com"
    expect tab.texts(css("form .party-chip")) == ["Warung Sari"]

    for target in ["Cancel", "Record a sale"] { tab.click(target) }
    expect tab.texts(css("form .party-chip")) == ["Toko Wati, Garut"]
    type_sale(tab)
    tab.click("Record the sale")
    expect market.admin.send(Server.sales.ledger(other)).sales.size == 1
  })
}

test "if a move takes her form away, Sari is told why, and her words are quoted" {
  set_time_limit(2m)
  play(() => {
    market = open_market()
    (id, is_sale) = (market.reviewed(joined("dewi"), 1), each(true, false))
    tab = market.sari.open_tab(if is_sale { "/sales/new" } else { "/sales/{id}" })
    if is_sale { type_sale(tab) } else { tab.click("Dispute") }
    if not is_sale { tab.type(css(text_field), "The Sambal was fine.") }
    workplace: Text? = each(none, some(market.ids.maker))
    market.move_worker("sari", market.ids.reseller, workplace)
    wait(1m)
    expect tab.count(css("form")) == 0 and is_quoted(tab, "Sambal")
    expect news_of_moves(tab) == [no_longer_with("Warung Sari")]
  })
}

test "a sale that Sari typed for one reseller doesn't come back in another's form" {
  play(() => {
    market = open_market()
    other = add_party(market.admin, :reseller, "Toko Wati")
    tab = market.sari.open_tab("/sales/new")
    tab.type("What was sold", "Sambal")
    tab.click("Ratings")
    is_moved = each(true, false)
    if is_moved { market.move_worker("sari", market.ids.reseller, other) }

    wait(each(0s, 3s))
    tab.back()
    wait(3s)
    expect tab.texts(css("form .party-chip"))
      == [if is_moved { "Toko Wati" } else { "Warung Sari" }]
    expect tab.value("What was sold") == if is_moved { "" } else { "Sambal" }
    expect is_quoted(tab, "Sambal") == is_moved
  })
}
