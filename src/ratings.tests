import test_tabs { css }
import server/scenarios { TestClient, becomes_true, kill, start }
import ../share/party_kinds { Trio }
import ./account { joined }
import ./lookups { whole_list }
import ./main { play }
import ./market { Market, add_party, move_problem, new_sale, open_market, retire, reviewing }
import ./reviews { PartyList }
import ./sales

with scenarios

table Trouble | words: Str                 | usually: PartyKind {
  stale       | "Stale or expired"         | :maker
  rude        | "Messages went unanswered" | :reseller
  late        | "Arrived late"             | :courier
  crushed     | "Parcel crushed or wet"    | :courier
}

type Step =
  | review(stars: Stars, ticked: List<Trouble>, by_rival: Bool)
  | move(trouble: Trouble, to: PartyKind)
  | rule(which: u8, fate: Fate)

// If a problem is there twice, the last one counts.
type Fate = stand | charge(List<(Trouble, PartyKind)>) | strike

type Steps = List<Step> where it.size <= 12

test "every figure and list matches a tally kept by hand, even after a restart" (steps: Steps) {
  set_time_limit(5m)
  check_against_tally(steps)
}

test "the tally also matches when both of a party's lists run to several pages" {
  set_time_limit(5m)
  ticks: [List<Trouble>] = [[], [:late], [:rude, :late], [:stale, :crushed]]
  check_against_tally(List.filled_by(41, i => Step.review(1 + i % 5, ticks[i % 4], i % 7 == 0)))
}

test "the tally also matches when reviews on several pages are ruled on, and ruled on again" {
  set_time_limit(5m)
  fates: [Fate] = [
    :strike,
    :charge([(:late, :maker)]),
    :stand,
    :charge([]),
    :charge([(:stale, :courier), (:late, :reseller)]),
  ]
  reviews = List.filled_by(
    24,
    i => Step.review(1 + i % 5, if i % 3 == 0 { [:late] } else { [] }, i % 7 == 0),
  )
  check_against_tally(reviews + List.filled_by(36, i => Step.rule(u8(i * 7 % 24), fates[i % 5])))
}

// What one review meant for one party. `charges` has who is charged with each problem.
data Mark {
  party_id: Text,
  kind: PartyKind,
  sale_id: Text,
  stars: Stars,
  is_counted: Bool,
  is_struck: Bool = false,
  charges: List<(Text, PartyKind?)>,
}

// The model keeps a plain list of marks, and shares no code with the server. A problem may be
// ticked twice.
fn check_against_tally(steps: [Step]) {
  play(() => {
    (market, dewi) = (open_market(), joined("dewi"))
    rival = add_party(market.admin, :courier, "Merpati")
    var answers = Map.of(Trouble.all, trouble => (trouble, trouble.usually))
    var marks = List<Mark>()
    var ruled = List<Text>()  // the sales' ids, with the latest ruling first
    for step in steps {
      match step {
        :move(trouble, to) => {
          move_problem(market.admin, trouble.words, to)
          answers[trouble] = to
        }
        :rule(which, fate) => {
          if marks.is_empty() { continue }
          id = copy marks[Int(which) % (marks.size / 3) * 3].sale_id
          ruled.retain(other => other != id)
          ruled.insert(0, id)
          match fate {
            :stand => market.rule(id, :stand)
            :strike => {
              market.rule(id, :strike)
              for edit mark in marks {
                if mark.sale_id == id { mark.is_struck = true }
              }
            }
            :charge(chosen) => {
              charged = Map.of(chosen, it => it)
              market.charge(id, charged.map((trouble, kind) => (trouble.words, kind)))
              for edit mark in marks {
                if mark.sale_id != id { continue }
                mark.is_struck = false
                mark.is_counted = charged.size == 0 or charged.values().has(mark.kind)
                mark.charges = charged.map((trouble, kind) => (Text(trouble.words), some(kind)))
              }
            }
          }
        }
        :review(stars, ticked, by_rival) => {
          ids = if by_rival { Trio { ..market.ids, courier: rival } } else { market.ids }
          id = market.sari.send(Server.sales.record(new_sale(ids, "dewi")))
          dewi.send(reviewing(dewi, id, stars, ticked.map(trouble => trouble.words)))
          for (kind, party_id) in [
            (PartyKind.maker, ids.maker),
            (PartyKind.reseller, ids.reseller),
            (PartyKind.courier, ids.courier),
          ] {
            is_blameless = ticked.size > 0 and ticked.all(trouble => answers.get(trouble) != kind)
            charges = ticked.map(trouble => (Text(trouble.words), copy answers.get(trouble)))
            marks.push(Mark {
              party_id,
              kind,
              sale_id: id,
              stars,
              is_counted: not is_blameless,
              charges,
            })
          }
        }
      }
    }

    retire(market.admin, "Arrived late")  // Its counts have to stay.
    kill()
    start([])
    board = dewi.send(Server.ratings.board())
    expect board.size == 4
    for standing in board {
      expect whole_list(dewi, standing.party.id, :ruled_on).map(it => copy it.id) == ruled.filter(
        id => marks.any(it => it.sale_id == id and it.party_id == standing.party.id)
      )
      check_party(
        dewi,
        standing,
        marks.filter(it => it.party_id == standing.party.id and not it.is_struck),
      )
    }
  })
}

fn check_party(member: TestClient, standing: Standing, marks: [Mark]) {
  for (list, figures) in [
    (PartyList.counted, standing.rating),
    (PartyList.kept_off, standing.spared),
  ] {
    expected = marks.filter(it => it.is_counted == (list is :counted))
    expect whole_list(member, standing.party.id, list).map(it => copy it.id)
      == expected.reversed().map(it => copy it.sale_id)
    for stars in 1..=5 {
      expect figures.counts[stars - 1] == expected.count(it => it.stars == stars)
    }
  }

  card = member.send(Server.ratings.scorecard(standing.party.id))
  expect card.standing == standing
  for trouble in Trouble.all {
    for kind in PartyKind.all {
      shown =
        card.problems.filter(it => it.wording.english == trouble.words and it.charged_to == kind)
      expect shown.sum(it => it.count) == marks.count(it => it.charges.has((trouble.words, kind)))
    }
  }
}

test "a problem counts once in each review, under whoever answered for it at the time" {
  play(() => {
    (market, dewi) = (open_market(), joined("dewi"))
    _ = market.reviewed(dewi, 1, ["Arrived late"])
    move_problem(market.admin, "Arrived late", :maker)
    for _ in 0..2 {
      _ = market.reviewed(dewi, 1, ["Arrived late", "Arrived late"])
    }

    card = dewi.send(Server.ratings.scorecard(market.ids.courier))
    expect card.problems.map(it => "{it.charged_to.name} {it.count}") == ["maker 2", "courier 1"]
    page = dewi.send(Server.reviews.of_party(market.ids.maker, :counted, ""))
    expect page.reviews.map(review => review.complaints.size) == [1, 1]
  })
}

// ## Through the page

// The maker gets 5, 5 and 2, the reseller 5, 5 and 4, and the courier 5, 5, 1, 2 and 2.
fn busy_market() -> Market {
  (market, dewi) = (open_market(), joined("dewi"))
  for _ in 0..2 { _ = market.reviewed(dewi, 5) }
  _ = market.reviewed(dewi, 4, ["Messages went unanswered"])
  _ = market.reviewed(dewi, 1, ["Arrived late", "Parcel crushed or wet"])
  _ = market.reviewed(dewi, 2, ["Arrived late"])
  _ = market.reviewed(dewi, 2, ["Arrived late", "Stale or expired"])
  _ = market.sell("dewi")
  market
}

test "a reseller sees that late parcels haven't spoiled her name" with test_tabs {
  play(() => {
    market = busy_market()
    tab = market.sari.open_tab("/partners/{market.ids.reseller}")
    expect tab.texts(css(".own-rating p")) == ["4.7", "From 3 reviews"]
    expect tab.texts(css(".spread .number")) == ["2", "1", "0", "0", "0"]
    expect tab.attribute(css(".spread li:first-child .fill"), "style")?.contains("66%") == true
    expect tab.texts(css(".shield p")) == [
      "3 reviews were about other partners’ mistakes, and didn’t count for Warung Sari.",
      "If every review counted, the rating would be 3.2.",
    ]

    expect tab.texts(css(".own-problems .name, .own-problems .number"))
      == ["Messages went unanswered", "1"]
    expect tab.texts(css(".other-problems .name"))
      == ["Arrived late", "Stale or expired", "Parcel crushed or wet"]
    expect tab.texts(css(".other-problems .number")) == ["3", "1", "1"]
    expect tab.attribute(css(".own-problems .fill"), "style")?.contains("33%") == true
  })
}

test "the board has each kind's ratings, with the unrated last, and adds up the lost stars"
    with test_tabs {
  play(() => {
    market = busy_market()
    _ = add_party(market.admin, :courier, "Andalan")
    tab = joined("bo").open_tab("/ratings")
    expect tab.texts(css(".legend strong")) == ["3 stars", "1 star", "10 stars"]
    expect tab.attribute(css(".band .kind-courier"), "style")?.contains("71%") == true
    cells = css("tbody th, tbody td")
    expect tab.texts(cells) == ["Warung Sari", "", "4.7", "3", "1", "3"]
    tab.click(test_tabs.role(:tab, "Makers"))
    expect tab.texts(cells) == ["Dapur Nenek", "", "4.0", "3", "3", "3"]
    tab.click(test_tabs.role(:tab, "Couriers"))
    expect tab.texts(cells)
      == ["Kilat", "", "3.0", "5", "10", "1", "Andalan", "", "–", "0", "0", "0"]
  })
}

test "an open scorecard follows new reviews, and a party with none has no rating" with test_tabs {
  play(() => {
    (market, dewi) = (open_market(), joined("dewi"))
    tab = market.sari.open_tab("/partners/{market.ids.reseller}")
    _ = market.reviewed(dewi, 1, ["Never arrived"])
    expect becomes_true(
      2s,
      () => tab.is_visible("If every review counted, the rating would be 1.0."),
    )
    expect tab.texts(css(".own-rating p")) == ["–", "No review has counted yet"]
  })
}
