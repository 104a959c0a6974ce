// Each screen fits a small phone. These tests need layout, so they run in Chromium.
import test_tabs { css }
import server/scenarios { TestClient, move_clock }
import ../share/party_kinds { Trio }
import ../share/wording { Label, Wording }
import ./account { joined, signed_in }
import ./disputes
import ./earlier_data { play_with_joko }
import ./main { play }
import ./market { Market, add_party, new_sale, open_market, reviewing, start_history }
import ./people { invited }
import ./problems { ProblemDetails }
import ./replies
import ./reviews
import ./sales { NewSale }

with scenarios, test_tabs

fn add_problem(staff: TestClient, words: Label) {
  wording = Wording { english: words, indonesian: words }
  staff.send(Server.problems.add(ProblemDetails { wording, charged_to: :courier }))
}

// Opens a market whose one problem and three parties are named with as much of `text` as they may
// have. Returns it with that problem's words.
fn longest_named_market(text: Str) -> (Market, Label) {
  admin = signed_in("admin")
  (label, name) = (text.first_bytes(60), text.first_bytes(100))
  add_problem(admin, label)
  ids = Trio {
    maker: add_party(admin, :maker, name, name),
    reseller: add_party(admin, :reseller, name, name),
    courier: add_party(admin, :courier, name, name),
  }

  (Market { admin, sari: invited("sari", party_id: ids.reseller).0, ids }, label)
}

// Returns those of the screens that have to be scrolled sideways.
fn too_wide(member: TestClient, paths: [Text]) -> List<Text> {
  tab = member.open_tab("/account")
  tab.resize(360, 740)
  paths.filter(path => {
    tab.visit(path)
    tab.overflows_horizontally(css("html"))
  })
}

test "a review fits a phone when its problem takes a whole sentence" {
  set_time_limit(2m)
  play(() => {
    (market, words) =
      (open_market(), "The parcel was left with a neighbor without anyone asking me")
    add_problem(market.admin, words)
    id = market.reviewed(joined("dewi"), 1, [words])
    expect too_wide(market.sari, ["/sales/{id}"]) == []
  })
}

test "every screen fits a phone when all that people type is as long as it may be" {
  set_time_limit(5m)
  play(() => {
    text = each("W", "Wide word ").repeat(600)
    ((market, label), dewi) = (longest_named_market(text), joined("dewi"))
    Market { admin, sari, ids } = market
    (name, words) = (text.first_bytes(100), text.first_bytes(600))
    sale = NewSale { ..new_sale(ids, "dewi", text.first_bytes(120)), buyer_name: name }
    (reviewed, waiting) =
      (sari.send(Server.sales.record(sale)), sari.send(Server.sales.record(sale)))
    dewi.send(reviewing(dewi, reviewed, 1, [label], words))
    market.invite_budi().send(Server.replies.add(reviewed, ids.courier, words))

    expect too_wide(dewi, ["/purchases", "/purchases/{reviewed}", "/purchases/{waiting}"])
        + too_wide(sari, ["/sales", "/sales/new", "/sales/{reviewed}", "/sales/{waiting}"])
        + too_wide(sari, ["/partners/{ids.reseller}", "/partners/{ids.courier}"])
        + too_wide(admin, ["/ratings", "/problems", "/people"])
      == []
  })
}

test "a hidden item, a sale that's too old to cancel and the history's buttons fit in both languages" {
  set_time_limit(5m)
  play(() => {
    (market, dewi, language) = (open_market(), joined("dewi"), each("en", "id"))
    (hidden, waiting) =
      (market.reviewed(dewi, 1, comment: "Remuk", item: "W".repeat(120)), market.sell("dewi"))
    market.admin.send(Server.reviews.set_item_hidden(hidden, true))
    start_history(market.admin, 50)
    middle = dewi.send(Server.problems.history("")).next else panic("there are three pages")
    move_clock(15m)

    expect too_wide(market.admin, ["/sales/{hidden}?lang={language}"])
        + too_wide(market.sari, [
          "/sales/{hidden}?lang={language}",
          "/sales/{waiting}?lang={language}",
        ])
        + too_wide(dewi, ["/problems?after={middle}&lang={language}"])
      == []
  })
}

test "the mark on staff who have a party fits in both languages" {
  set_time_limit(2m)
  play_with_joko(:staff, () => {
    expect too_wide(signed_in("admin"), ["/people?lang=en", "/people?lang=id"]) == []
  })
}

test "disputes and rulings fit in both languages, when all that people type is as long as it may be" {
  set_time_limit(5m)
  play(() => {
    (name, words, language) = ("W".repeat(100), "W".repeat(600), each("en", "id"))
    ((market, label), dewi) = (longest_named_market(words), joined("dewi"))
    (id, struck) = (market.reviewed(dewi, 1, [label], words), market.reviewed(dewi, 1, item: name))
    market.rule(struck, :strike, words)
    market.charge(id, [(label, :reseller)], words)
    market.sari.send(Server.disputes.add(id, market.ids.reseller, words))

    in_language = "lang={language}"
    expect too_wide(dewi, ["/purchases?{in_language}", "/purchases/{struck}?{in_language}"])
        + too_wide(market.sari, [
          "/sales?{in_language}",
          "/partners/{market.ids.maker}?ruled=true&{in_language}",
        ])
        + too_wide(market.admin, ["/disputes?{in_language}"])
      == []

    // The form, with its problems, its preview and what's new.
    tab = market.admin.open_tab("/reviews/{id}?{in_language}")
    tab.resize(360, 740)
    tab.click(css("input[value=charge]"))
    market.rule(id, :stand, words)
    expect test_tabs.becomes_true(5s, () => tab.count(css(".news, .preview, .choice select")) == 3)
    expect not tab.overflows_horizontally(css("html"))
  })
}

test "a form that names its party, the news of a move and a quoted draft fit in both languages" {
  set_time_limit(5m)
  play(() => {
    (market, dewi, language) = (open_market(), joined("dewi"), each("en", "id"))
    (name, words) = ("W".repeat(100), "W".repeat(600))
    shop = add_party(market.admin, :reseller, name, name)
    market.move_worker("sari", market.ids.reseller, shop)
    moved = Market { ..market, ids: Trio { ..market.ids, reseller: shop } }

    _ = moved.reviewed(dewi, 1)
    tab = moved.sari.open_tab("/partners/{shop}?lang={language}")
    tab.resize(360, 740)
    tab.click(css(".review button:last-child"))
    moved.move_worker("sari", shop, none)
    expect test_tabs.becomes_true(5s, () => tab.count(css(".moved")) == 1)
    expect not tab.overflows_horizontally(css("html"))
    expect not tab.overflows_horizontally(css(".moved"))

    moved.move_worker("sari", none, shop)
    phone = dewi.open_tab("/purchases/{moved.sell("dewi")}?lang={language}")
    phone.resize(360, 740)
    phone.type(css("textarea"), words)
    add_problem(moved.admin, "Too salty")
    phone.reload()
    expect test_tabs.becomes_true(5s, () => phone.count(css("main > .draft")) == 1)
    expect not phone.overflows_horizontally(css("html"))
  })
}

test "the staff's navigation fits a phone that's held sideways" {
  set_time_limit(2m)
  play(() => {
    market = open_market()
    id = market.reviewed(joined("dewi"), 1)
    market.sari.send(Server.disputes.add(id, market.ids.reseller, "Not mine."))
    tab = market.admin.open_tab("/disputes?lang={each("en", "id")}")
    for width in [640, 700, 740, 780, 844, 932, 1090] {
      tab.resize(width, 360)
      expect not tab.overflows_horizontally(css("html"))
    }
  })
}

test "the search box fits in both languages, with matches, with none and when it's refused" {
  set_time_limit(2m)
  play(() => {
    market = open_market()
    _ = market.reviewed(joined("dewi"), 1, comment: "W".repeat(600))
    tab = market.sari.open_tab("/partners/{market.ids.courier}?lang={each("en", "id")}")
    tab.resize(360, 740)
    for (typed, shown) in [
      ("W".repeat(100), css(".review")),
      ("M".repeat(100), css("[role=status].empty")),
      ("W".repeat(101), css(".field-error")),
    ] {
      tab.type(css("[role=search] input"), typed)
      tab.click(css("[role=search] button"))
      expect tab.count(shown) == 1 and not tab.overflows_horizontally(css("html"))
    }
  })
}
