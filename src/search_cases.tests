// The owner's five cases for searching, through the page, and how a search stays.
import test_tabs { BrowserTab, css }
import server/scenarios { becomes_true }
import ./account { joined }
import ./disputes
import ./main { play }
import ./market { Market, open_market }
import ./replies
import ./reviews

with scenarios, test_tabs

const box = "Search the reviews"
const no_matches = "No review in this list matches your search."
const one_match = "1 review matches your search."

fn search(tab: BrowserTab, typed: Str) {
  tab.type(box, typed)
  tab.click("Search")
}

// What the open list says of its matches, and then its items.
fn results(tab: BrowserTab) -> List<Text> {
  tab.texts(css("[role=tabpanel] > p, .review h3")).filter(text => text != "")
}

fn Market.kilat(self) -> BrowserTab { @sari.open_tab("/partners/{@ids.courier}") }

fn three_reviews() -> Market {
  (market, dewi) = (open_market(), joined("dewi"))
  _ = market.reviewed(dewi, 5, comment: "Enak sekali", item: "Sambal")
  _ = market.reviewed(dewi, 2, comment: "Kurir TERLAMBAT", item: "Keripik tempe")
  _ = market.reviewed(dewi, 2, comment: "Terlambat dua hari", item: "Sambal ijo")
  market
}

test "part of a word is enough, the words may be anywhere, and the figures stay" {
  play(() => {
    tab = three_reviews().kilat()
    figures = css(".own-rating p, .spread .number")
    expect tab.texts(figures) == ["3.0", "From 3 reviews", "1", "0", "0", "2", "0"]
    search(tab, "lambat")
    expect results(tab) == ["2 reviews match your search.", "Sambal ijo", "Keripik tempe"]
    expect tab.texts(figures) == ["3.0", "From 3 reviews", "1", "0", "0", "2", "0"]
    search(tab, "terlambat sambal")
    expect results(tab) == [one_match, "Sambal ijo"]
    expect tab.texts(figures) == ["3.0", "From 3 reviews", "1", "0", "0", "2", "0"]
  })
}

test "a name or a pattern finds nothing, a blank finds all, and 101 letters are refused" {
  play(() => {
    tab = three_reviews().kilat()
    for typed in ["Kilat", "s.mbal", "%", "a".repeat(100)] {
      search(tab, typed)
      expect results(tab) == [no_matches]
      search(tab, "   ")
      expect results(tab) == ["Sambal ijo", "Keripik tempe", "Sambal"]
    }

    search(tab, "a".repeat(101))
    expect tab.is_visible("Keep the search to 100 characters.")
    expect tab.value(box) == "a".repeat(101) and results(tab).size == 3
    search(tab, "enak")
    expect results(tab) == [one_match, "Sambal"] and tab.count(css(".field-error")) == 0
  })
}

fn twenty_five_reviews() -> Market {
  (market, dewi) = (open_market(), joined("dewi"))
  for number in 1..=25 {
    comment = if number % 2 == 1 { "Telat" } else { "Enak" }
    _ = market.reviewed(dewi, 3, comment: comment, item: "Sambal {number}")
  }

  market
}

fn page_of(count: Int, numbers: [Int]) -> List<Text> {
  [Text("{count} reviews match your search.")] + numbers.map(it => Text("Sambal {it}"))
}

test "matches come ten at a time, a reload keeps the page, and a new search starts at the first" {
  play(() => {
    tab = twenty_five_reviews().kilat()
    search(tab, "telat")
    expect results(tab) == page_of(13, [25, 23, 21, 19, 17, 15, 13, 11, 9, 7])
    tab.click("Older reviews")
    expect results(tab) == page_of(13, [5, 3, 1]) and not tab.is_visible("Older reviews")
    tab.reload()
    expect results(tab) == page_of(13, [5, 3, 1]) and tab.value(box) == "telat"
    search(tab, "enak")
    expect results(tab) == page_of(12, [24, 22, 20, 18, 16, 14, 12, 10, 8, 6])
  })
}

test "a search stays in each of the three lists, and doesn't look at a problem's words" {
  play(() => {
    (market, dewi) = (open_market(), joined("dewi"))
    _ = market.reviewed(dewi, 2, ["Arrived late"], "Telat", "First")
    _ = market.reviewed(dewi, 2, [], "Telat", "Second")
    tab = market.sari.open_tab("/partners/{market.ids.reseller}")
    search(tab, "telat")
    expect results(tab) == [one_match, "Second"]
    tab.click("Charged to others")
    expect results(tab) == [one_match, "First"] and tab.value(box) == "telat"
    tab.click("Ruled on")
    expect results(tab) == [no_matches]

    search(tab, "arrived")
    for list in ["Counted", "Charged to others", "Ruled on"] {
      tab.click(list)
      expect results(tab) == [no_matches]
    }
  })
}

test "a reply, a dispute's reason and a ruling's note are searched" {
  play(() => {
    market = open_market()
    budi = market.invite_budi()
    id = market.reviewed(joined("dewi"), 1)
    budi.send(Server.replies.add(id, market.ids.courier, "Maaf, jalan banjir"))
    budi.send(Server.disputes.add(id, market.ids.courier, "Jembatan putus"))
    depot = budi.open_tab("/")
    for typed in ["banjir", "jembatan sambal"] {
      search(depot, typed)
      expect results(depot) == [one_match, "Sambal"]
    }

    market.rule(id, :strike, "Pesanan ganda")
    tab = market.kilat()
    search(tab, "ganda")
    expect results(tab) == [no_matches]
    tab.click("Ruled on")
    expect results(tab) == [one_match, "Sambal"]
  })
}

// ## Beyond the owner's cases

test "Back returns to a search and its page, and a link to the party's page starts with none" {
  play(() => {
    tab = twenty_five_reviews().sari.open_tab("/")
    tab.type(box, "telat")
    tab.press_in(box, "enter")
    expect tab.is_focused(box)
    tab.click("Older reviews")
    for link in ["Ratings", "My rating"] {
      tab.click(link)
      if link == "My rating" {
        expect tab.value(box) == "" and results(tab)[0] == "Sambal 25"
      }

      tab.back()
      expect results(tab) == page_of(13, [5, 3, 1]) and tab.value(box) == "telat"
    }

    tab.click("Newest reviews")
    expect results(tab) == page_of(13, [25, 23, 21, 19, 17, 15, 13, 11, 9, 7])
  })
}

test "a search survives the address, whatever its characters" {
  play(() => {
    (market, typed) = (open_market(), "a+b &ruled=true #1 %41 ?é/😋")
    _ = market.reviewed(joined("dewi"), 5, comment: typed)
    tab = market.kilat()
    search(tab, typed)
    tab.reload()
    expect results(tab) == [one_match, "Sambal"] and tab.value(box) == typed
  })
}

test "a search that's too long is refused in an address too" {
  play(() => {
    market = three_reviews()
    tab = market.sari.open_tab("/partners/{market.ids.courier}?search={"a".repeat(101)}")
    expect tab.is_visible("Keep the search to 100 characters.") and results(tab).size == 3
    search(tab, "enak")
    expect results(tab) == [one_match, "Sambal"] and tab.count(css(".alert")) == 0
  })
}

test "an open search follows a new review, and a comment that's hidden" {
  play(() => {
    (market, dewi) = (open_market(), joined("dewi"))
    tab = market.kilat()
    search(tab, "telat")
    id = market.reviewed(dewi, 2, comment: "Telat")
    expect becomes_true(2s, () => results(tab) == [one_match, "Sambal"])
    market.admin.send(Server.reviews.set_hidden(id, true))
    expect becomes_true(2s, () => results(tab) == [no_matches])
  })
}

test "the box, its count and its refusal are in Indonesian too" {
  play(() => {
    market = three_reviews()
    tab = market.sari.open_tab("/partners/{market.ids.courier}?lang=id")
    for (typed, said) in [
      (Text("lambat"), "2 ulasan cocok dengan pencarian Anda."),
      ("kilat", "Tidak ada ulasan di daftar ini yang cocok dengan pencarian Anda."),
      ("a".repeat(101), "Pencarian paling banyak 100 karakter."),
    ] {
      tab.type("Cari ulasan", typed)
      tab.click("Cari")
      expect tab.is_visible(said)
    }
  })
}

// ## Words that look alike

test "a word is found however its accent or apostrophe was typed, and through a soft hyphen" {
  play(() => {
    (market, dewi) = (open_market(), joined("dewi"))
    _ = market.reviewed(dewi, 5, comment: "Enak cafe\u{301}", item: "Kopi")
    friday = market.reviewed(dewi, 5, comment: "Hari Jum\u{2019}at", item: "Tempe")
    _ = market.reviewed(dewi, 5, comment: "ter\u{ad}lambat", item: "Sambal")
    path = "/partners/{market.ids.maker}"
    tab = market.sari.open_tab(path)
    for (typed, item) in [
      ("caf\u{e9}", "Kopi"),
      ("CAF\u{c9}", "Kopi"),
      ("jum'at", "Tempe"),
      ("jum\u{2019}at", "Tempe"),
      ("terlambat", "Sambal"),
    ] {
      search(tab, typed)
      expect results(tab) == [one_match, item]
    }

    for typed in ["cafe", "jumat"] {
      search(tab, typed)
      expect results(tab) == [no_matches]
    }

    search(tab, "\u{ad}")
    expect results(tab) == ["Sambal", "Tempe", "Kopi"]
    expect tab.texts(css(".review > .words"))
      == ["ter\u{ad}lambat", "Hari Jum\u{2019}at", "Enak cafe\u{301}"]

    market.admin.send(Server.reviews.set_hidden(friday, true))
    for (member, is_staff) in [(market.admin, true), (market.sari, false), (dewi, false)] {
      theirs = member.open_tab(path)
      search(theirs, "jum'at")
      expect results(theirs)[0] == if is_staff { one_match } else { no_matches }
    }
  })
}
