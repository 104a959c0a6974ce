import calls { Edit }
import tasks
import test_tabs { css }
import server/scenarios
import ./account { joined }
import ./lookups { problem_named, whole_list }
import ./main { play }
import ./market { open_market, reviewing }
import ./problems { ProblemDetails }
import ./ratings

with scenarios

test "each person starts on their own screen" with test_tabs {
  play(() => {
    market = open_market()
    expect market.sari.open_tab("/").address() == "/partners/{market.ids.reseller}"
    expect market.admin.open_tab("/").address() == "/ratings"
    expect joined("dewi").open_tab("/").address() == "/purchases"
  })
}

test "a party's reviews come ten at a time, apart from those charged to others" with test_tabs {
  play(() => {
    (market, dewi) = (open_market(), joined("dewi"))
    for number in 1..=12 { _ = market.reviewed(dewi, 5, item: "Jar {number}") }
    _ = market.reviewed(dewi, 1, ["Arrived late"], item: "Late jar")

    tab = market.sari.open_tab("/")
    items = css(".review h3")
    expect tab.texts(items) == List.filled_by(10, i => Text("Jar {12 - i}"))
    tab.click("Older reviews")
    expect tab.texts(items) == ["Jar 2", "Jar 1"] and not tab.is_visible("Older reviews")
    expect tab.is_focused(css("h2", text: "Reviews"))
    tab.click("Charged to others")
    expect tab.texts(items) == ["Late jar"]
    expect tab.texts(css(".trio .kind-reseller .outcome")) == ["Not counted"]
  })
}

test "the address's two flags choose a party's list, and its tabs set them" with test_tabs {
  play(() => {
    (market, dewi) = (open_market(), joined("dewi"))
    _ = market.reviewed(dewi, 5, item: "Kopi")
    _ = market.reviewed(dewi, 2, ["Arrived late"], item: "Tempe")
    market.rule(market.reviewed(dewi, 4, item: "Sambal"), :strike)
    path = "/partners/{market.ids.maker}"
    (tab, shown) = (dewi.open_tab(path), css("[role=tab][aria-selected=true], .review h3"))
    for (query, list, item) in [
      ("?counted=true", "Counted", "Kopi"),
      ("?counted=false", "Charged to others", "Tempe"),
      ("?ruled=true", "Ruled on", "Sambal"),
      ("?counted=false&ruled=true", "Ruled on", "Sambal"),
    ] {
      tab.visit("{path}{query}")
      expect tab.texts(shown) == [list, item]
    }

    for (list, query) in [
      ("Counted", ""),
      ("Charged to others", "?counted=false"),
      ("Ruled on", "?ruled=true"),
    ] {
      tab.click(list)
      expect tab.address() == "{path}{query}"
    }
  })
}

test "reviews that were written in the same millisecond are each on just one page" {
  play(() => {
    (market, dewi) = (open_market(), joined("dewi"))
    ids = List.filled_by(12, _ => market.sell("dewi"))
    sending = ids.map(id => reviewing(dewi, id, 5))
    _ = tasks.map_index(ids.size, i => dewi.post_call(sending[i]).status())
    shown = whole_list(dewi, market.ids.maker, :counted)
    expect shown.map(it => copy it.id).sorted() == ids
    expect shown[page_size - 1].written_at == shown[page_size].written_at
  })
}

test "a review keeps the words and the party that were ticked, and a scorecard has today's words" {
  play(() => {
    (market, dewi) = (open_market(), joined("dewi"))
    _ = market.reviewed(dewi, 2, ["Arrived late"])
    late = problem_named(dewi, "Arrived late")
    slow = ProblemDetails {
      wording: Wording { english: "Sent late", indonesian: "Telat dikirim" },
      charged_to: :maker,
    }

    _ = market.admin.send(Server.problems.update(late.id, Edit.of(late.details, slow)))

    shown = whole_list(dewi, market.ids.courier, :counted)
    expect shown[0].complaints
      == [Complaint { problem_id: late.id, wording: late.details.wording, charged_to: :courier }]
    card = dewi.send(Server.ratings.scorecard(market.ids.courier))
    expect card.problems.map(it => "{it.wording.english}: {it.charged_to.name}")
      == ["Sent late: courier"]
  })
}

test "staff hide a comment's words, and its stars stay" with test_tabs {
  play(() => {
    market = open_market()
    id = market.reviewed(joined("dewi"), 1, comment: "Her number is 0812 555.")
    expect market.sari.send(Server.reviews.set_hidden(id, true)) fails e and e.kind is :forbidden
    office = market.admin.open_tab("/partners/{market.ids.maker}")
    office.click("Hide this comment")
    expect office.is_visible("Her number is 0812 555.")

    tab = market.sari.open_tab("/")
    expect tab.is_visible("Staff have hidden this comment. Its stars still count.")
    expect not tab.received_text().contains("0812 555") and not tab.is_visible("Show it again")
    expect tab.texts(css(".figure")) == ["1.0"]

    office.click("Show it again")
    expect test_tabs.becomes_true(2s, () => tab.is_visible("Her number is 0812 555."))
  })
}

const keripik = "Keripik for Dewi Lestari, Jl. Melati 4"
const item_is_hidden = "Staff have hidden this item."

test "staff hide a review's item from the courier, and then show it again" with test_tabs {
  play(() => {
    (market, dewi) = (open_market(), joined("dewi"))
    budi = market.invite_budi()
    id = market.reviewed(dewi, 2, comment: "Remuk", item: keripik)
    board = budi.send(Server.ratings.board())
    office = market.admin.open_tab("/partners/{market.ids.maker}")
    expect not office.is_visible(item_is_hidden)
    office.click("Hide this item")
    expect office.is_visible(keripik) and office.is_visible(item_is_hidden)

    tab = budi.open_tab("/")
    expect tab.texts(css(".review h3, .review .words")) == [item_is_hidden, "Remuk"]
    expect tab.count(css(".review > header .lit")) == 2
    expect not tab.received_text().contains("Melati")
    expect budi.send(Server.ratings.board()) == board
    expect tab.texts(css(".review button")) == ["Reply", "Dispute"]
    for member in [budi, dewi, market.sari] {
      for is_hidden in [true, false] {
        expect member.send(Server.reviews.set_item_hidden(id, is_hidden)) fails e
          and e.kind is :forbidden
      }
    }

    office.click("Show the item again")
    expect test_tabs.becomes_true(2s, () => tab.is_visible(keripik))
    expect not tab.is_visible(item_is_hidden)
  })
}

test "the buyer and the reseller see a hidden item in their own sale, and not on its review"
    with test_tabs {
  play(() => {
    (market, dewi) = (open_market(), joined("dewi"))
    id = market.reviewed(dewi, 2, item: keripik)
    market.admin.send(Server.reviews.set_item_hidden(id, true))
    (member, list) = each((dewi, "/purchases"), (market.sari, "/sales"))
    tab = member.open_tab(list)
    tab.click(keripik)
    expect tab.texts(css("h1, .review h3")) == [keripik, item_is_hidden]
  })
}

test "an item and a comment are hidden apart, each on just its own review" {
  play(() => {
    (market, dewi) = (open_market(), joined("dewi"))
    [id, _] =
      List.filled_by(2, _ => market.reviewed(dewi, 2, comment: "Remuk")) else panic("there are two")
    (hides_item, hides_comment) = (each(true, false), each(true, false))
    for (item, comment) in [(true, true), (hides_item, hides_comment)] {
      market.admin.send(Server.reviews.set_item_hidden(id, item))
      market.admin.send(Server.reviews.set_hidden(id, comment))
    }

    shown = whole_list(dewi, market.ids.maker, :counted)
    expect shown.map(it => copy it.item) == ["Sambal", if hides_item { "" } else { "Sambal" }]
    expect shown.map(it => copy it.comment) == ["Remuk", if hides_comment { "" } else { "Remuk" }]
    expect market.admin.send(Server.reviews.set_item_hidden(market.sell("dewi"), true)) fails e
      and e.kind is :not_found
  })
}
