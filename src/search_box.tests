// The search box on a party's page, and the search that it keeps in the address.
import test_tabs { css }
import server/scenarios { becomes_true }
import ./account { joined }
import ./main { play }
import ./market { Market, open_market }
import ./reviews
import ./screens { no_matches, one_match, search_box, search_for, search_results }

with scenarios, test_tabs

fn three_reviews() -> Market {
  (market, dewi) = (open_market(), joined("dewi"))
  _ = market.reviewed(dewi, 5, comment: "Enak sekali", item: "Sambal")
  _ = market.reviewed(dewi, 2, comment: "Kurir TERLAMBAT", item: "Keripik tempe")
  _ = market.reviewed(dewi, 2, comment: "Terlambat dua hari", item: "Sambal ijo")
  market
}

fn twenty_five_reviews() -> Market {
  (market, dewi) = (open_market(), joined("dewi"))
  for number in 1..=25 {
    comment = if number % 2 == 1 { "Telat" } else { "Enak" }
    _ = market.reviewed(dewi, 3, comment: comment, item: "Sambal {number}")
  }

  market
}

fn page_of(count: Int, numbers: [Int]) -> List<Text> {
  [Text("{count} reviews match your search.")] + numbers.map(it => Text("Sambal {it}"))
}

// ## What it shows

test "part of a word is enough, the words may be anywhere, and the figures stay" {
  play(() => {
    tab = three_reviews().open_party(:courier)
    figures = css(".own-rating p, .spread .number")
    expect tab.texts(figures) == ["3.0", "From 3 reviews", "1", "0", "0", "2", "0"]
    search_for(tab, "lambat")
    expect search_results(tab) == ["2 reviews match your search.", "Sambal ijo", "Keripik tempe"]
    expect tab.texts(figures) == ["3.0", "From 3 reviews", "1", "0", "0", "2", "0"]
    search_for(tab, "terlambat sambal")
    expect search_results(tab) == [one_match, "Sambal ijo"]
    expect tab.texts(figures) == ["3.0", "From 3 reviews", "1", "0", "0", "2", "0"]
  })
}

test "a name or a pattern finds nothing, a blank finds all, and 101 letters are refused" {
  play(() => {
    tab = three_reviews().open_party(:courier)
    for typed in ["Kilat", "s.mbal", "%", "a".repeat(100)] {
      search_for(tab, typed)
      expect search_results(tab) == [no_matches]
      search_for(tab, "   ")
      expect search_results(tab) == ["Sambal ijo", "Keripik tempe", "Sambal"]
    }

    search_for(tab, "a".repeat(101))
    expect tab.is_visible("Keep the search to 100 characters.")
    expect tab.value(search_box) == "a".repeat(101) and search_results(tab).size == 3
    search_for(tab, "enak")
    expect search_results(tab) == [one_match, "Sambal"] and tab.count(css(".field-error")) == 0
  })
}

test "an open search follows a new review, and a comment that's hidden" {
  play(() => {
    (market, dewi) = (open_market(), joined("dewi"))
    tab = market.open_party(:courier)
    search_for(tab, "telat")
    id = market.reviewed(dewi, 2, comment: "Telat")
    expect becomes_true(2s, () => search_results(tab) == [one_match, "Sambal"])
    market.admin.send(Server.reviews.set_hidden(id, true))
    expect becomes_true(2s, () => search_results(tab) == [no_matches])
  })
}

test "the box, its count and its refusal are in Indonesian too" {
  play(() => {
    market = three_reviews()
    tab = market.sari.open_tab("/partners/{market.ids.courier}?lang=id")
    for (typed, said) in [
      (Text("lambat"), "2 ulasan cocok dengan pencarian Anda."),
      ("kilat", "Tidak ada ulasan di daftar ini yang cocok dengan pencarian Anda."),
      ("a".repeat(101), "Pencarian paling banyak 100 karakter."),
    ] {
      tab.type("Cari ulasan", typed)
      tab.click("Cari")
      expect tab.is_visible(said)
    }
  })
}

// ## How a search stays

test "matches come ten at a time, a reload keeps the page, and a new search starts at the first" {
  play(() => {
    tab = twenty_five_reviews().open_party(:courier)
    search_for(tab, "telat")
    expect search_results(tab) == page_of(13, [25, 23, 21, 19, 17, 15, 13, 11, 9, 7])
    tab.click("Older reviews")
    expect search_results(tab) == page_of(13, [5, 3, 1]) and not tab.is_visible("Older reviews")
    tab.reload()
    expect search_results(tab) == page_of(13, [5, 3, 1]) and tab.value(search_box) == "telat"
    search_for(tab, "enak")
    expect search_results(tab) == page_of(12, [24, 22, 20, 18, 16, 14, 12, 10, 8, 6])
  })
}

test "a search stays in each of the three lists, and doesn't look at a problem's words" {
  play(() => {
    (market, dewi) = (open_market(), joined("dewi"))
    _ = market.reviewed(dewi, 2, ["Arrived late"], "Telat", "First")
    _ = market.reviewed(dewi, 2, [], "Telat", "Second")
    tab = market.sari.open_tab("/partners/{market.ids.reseller}")
    search_for(tab, "telat")
    expect search_results(tab) == [one_match, "Second"]
    tab.click("Charged to others")
    expect search_results(tab) == [one_match, "First"] and tab.value(search_box) == "telat"
    tab.click("Ruled on")
    expect search_results(tab) == [no_matches]

    search_for(tab, "arrived")
    for list in ["Counted", "Charged to others", "Ruled on"] {
      tab.click(list)
      expect search_results(tab) == [no_matches]
    }
  })
}

test "Back returns to a search and its page, and a link to the party's page starts with none" {
  play(() => {
    tab = twenty_five_reviews().sari.open_tab("/")
    tab.type(search_box, "telat")
    tab.press_in(search_box, "enter")
    expect tab.is_focused(search_box)
    tab.click("Older reviews")
    for link in ["Ratings", "My rating"] {
      tab.click(link)
      if link == "My rating" {
        expect tab.value(search_box) == "" and search_results(tab)[0] == "Sambal 25"
      }

      tab.back()
      expect search_results(tab) == page_of(13, [5, 3, 1]) and tab.value(search_box) == "telat"
    }

    tab.click("Newest reviews")
    expect search_results(tab) == page_of(13, [25, 23, 21, 19, 17, 15, 13, 11, 9, 7])
  })
}

test "a search survives the address, whatever its characters" {
  play(() => {
    (market, typed) = (open_market(), "a+b &ruled=true #1 %41 ?é/😋")
    _ = market.reviewed(joined("dewi"), 5, comment: typed)
    tab = market.open_party(:courier)
    search_for(tab, typed)
    tab.reload()
    expect search_results(tab) == [one_match, "Sambal"] and tab.value(search_box) == typed
  })
}

test "a search that's too long is refused in an address too" {
  play(() => {
    market = three_reviews()
    tab = market.sari.open_tab("/partners/{market.ids.courier}?search={"a".repeat(101)}")
    expect tab.is_visible("Keep the search to 100 characters.") and search_results(tab).size == 3
    search_for(tab, "enak")
    expect search_results(tab) == [one_match, "Sambal"] and tab.count(css(".alert")) == 0
  })
}
