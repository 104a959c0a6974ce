// Which reviews a search finds, and for whom.
import calls { Seen }
import tasks
import test_tabs
import server/scenarios { TestClient }
import ./account { joined }
import ./disputes
import ./lookups { all_matches, first_reply, whole_list }
import ./main { play }
import ./market { Market, invite_ani, open_market, reviewing }
import ./people { invited }
import ./replies
import ./reviews { PartyList, Search }
import ./rulings { Note }
import ./screens { no_matches, one_match, search_for, search_results }

with scenarios

test "a blank search is the whole list, with no count" {
  play(() => {
    (market, dewi) = (open_market(), joined("dewi"))
    _ = market.reviewed(dewi, 5)
    typed: Search = each("", "   ", "\t\u{a0}\n")
    page = dewi.send(Server.reviews.of_party(market.ids.courier, :counted, "", typed))
    expect page.reviews == whole_list(dewi, market.ids.courier, :counted)
    expect page.reviews.size == 1 and page.match_count is none
  })
}

test "the server takes 100 characters of any size, and refuses 101" {
  play(() => {
    (market, letter) = (open_market(), each("a", "😋", " "))
    for (size, status) in [(100, 200), (101, 400)] {
      arguments = "\"party_id\":\"{market.ids.courier}\",\"list\":\"counted\",\"after\":\"\""
      body = "\{{arguments},\"typed\":\"{letter.repeat(size)}\"}"
      expect market.sari.post("/_calls/reviews/of_party", body).status() == status
    }
  })
}

test "the last page is full when the matches come out even, though older reviews follow" {
  play(() => {
    (market, dewi) = (open_market(), joined("dewi"))
    _ = market.reviewed(dewi, 5, comment: "Enak")
    ids = List.filled_by(10, _ => market.reviewed(dewi, 2, comment: "Telat"))
    expect market.found(dewi, "telat") == ids.reversed()
  })
}

test "matches that were written in the same millisecond are each on just one page" {
  play(() => {
    (market, dewi) = (open_market(), joined("dewi"))
    ids = List.filled_by(14, i => market.sell("dewi", if i % 7 == 3 { "Tempe" } else { "Sambal" }))
    sending = ids.map(id => reviewing(dewi, id, 5))
    _ = tasks.map_index(ids.size, i => dewi.post_call(sending[i]).status())
    shown = all_matches(dewi, market.ids.maker, :counted, "sambal")
    expect shown == whole_list(dewi, market.ids.maker, :counted).filter(it => it.item == "Sambal")
    expect shown.size == 12 and shown[9].written_at == shown[10].written_at
  })
}

test "no match is repeated or missed while others write, hide and rule between its pages" {
  play(() => {
    (market, dewi) = (open_market(), joined("dewi"))
    ids = List.filled_by(13, _ => market.reviewed(dewi, 2, comment: "Telat"))
    first = dewi.send(Server.reviews.of_party(market.ids.courier, :counted, "", "telat"))
    cursor = first.next else panic("there are two pages")

    // The first page ended at ids[3].
    _ = tasks.map_index(3, i => match i {
      0 => { _ = market.reviewed(dewi, 2, comment: "Telat") }
      1 => market.admin.send(Server.reviews.set_hidden(ids[3], true))
      else => market.rule(ids[8], :strike)
    })

    second = dewi.send(Server.reviews.of_party(market.ids.courier, :counted, cursor, "telat"))
    expect (first.reviews + second.reviews).map(it => copy it.id) == ids.reversed()
    expect first.match_count == 13 and second.match_count == 12
  })
}

// ## Who finds what

test "a reply, a dispute's reason and a ruling's note are searched" with test_tabs {
  play(() => {
    market = open_market()
    budi = market.invite_budi()
    id = market.reviewed(joined("dewi"), 1)
    budi.send(Server.replies.add(id, market.ids.courier, "Maaf, jalan banjir"))
    budi.send(Server.disputes.add(id, market.ids.courier, "Jembatan putus"))
    depot = budi.open_tab("/")
    for typed in ["banjir", "jembatan sambal"] {
      search_for(depot, typed)
      expect search_results(depot) == [one_match, "Sambal"]
    }

    market.rule(id, :strike, "Pesanan ganda")
    tab = market.open_party(:courier)
    search_for(tab, "ganda")
    expect search_results(tab) == [no_matches]
    tab.click("Ruled on")
    expect search_results(tab) == [one_match, "Sambal"]
  })
}

test "each person finds just the words that they may read" {
  play(() => {
    (market, dewi) = (open_market(), joined("dewi"))
    budi = market.invite_budi()
    id = market.reviewed(dewi, 1, comment: "Kasar", item: "Melati")
    budi.send(Server.replies.add(id, market.ids.courier, "Maaf"))
    budi.send(Server.disputes.add(id, market.ids.courier, "Banjir"))
    market.sari.send(Server.disputes.add(id, market.ids.reseller, "Fitnah"))
    for note in [Note("Pertama"), "Kedua", "Ketiga"] { market.rule(id, :stand, note) }
    market.admin.send(Server.reviews.set_hidden(id, true))
    market.admin.send(Server.reviews.set_item_hidden(id, true))

    words: [Search] = ["melati", "kasar", "maaf", "banjir", "fitnah", "pertama", "kedua", "ketiga"]
    for (member, readable) in [
      (invite_ani(), "melati kasar maaf banjir fitnah pertama kedua ketiga"),
      (copy market.sari, "melati maaf fitnah ketiga"),
      (copy dewi, "melati maaf ketiga"),
      (copy budi, "maaf banjir ketiga"),
      (market.invite_agus(), "maaf ketiga"),
      (joined("bo"), "maaf ketiga"),
    ] {
      expect words.filter(word => market.found(member, word) == [id]).join(" ") == readable
    }

    // Nor is the sentence that stands in for hidden words searched.
    expect market.found(budi, "hidden") == []
  })
}

test "a search follows what's shown again, a removed reply and a change of workplace" {
  play(() => {
    (market, dewi) = (open_market(), joined("dewi"))
    budi = market.invite_budi()
    id = market.reviewed(dewi, 1, comment: "Kasar")
    budi.send(Server.replies.add(id, market.ids.courier, "Maaf"))
    budi.send(Server.disputes.add(id, market.ids.courier, "Banjir"))
    for is_hidden in [true, false] {
      market.admin.send(Server.reviews.set_hidden(id, is_hidden))
      market.admin.send(Server.reviews.set_item_hidden(id, is_hidden))
    }

    expect market.found(budi, "sambal kasar maaf banjir") == [id]
    budi.send(Server.replies.remove(Seen.of(first_reply(dewi, id) else panic("it was added"))))
    market.move_worker("budi", market.ids.courier, market.ids.maker)
    expect market.found(budi, "maaf") == [] and market.found(budi, "banjir") == []
  })
}

// ## Against a plain model

table Word | written: Str | typed: Str {
  late     | "Terlambat"  | "LAMBAT"
  flood    | "BANJIR"     | "banjir"
  sorry    | "maaf,"      | "Af,"
}

type Act =
  | reply(PartyKind, Word)
  | dispute(PartyKind, Word)
  | rule(note: Word, strikes: Bool)
  | hide_item
  | hide_comment

// A review, and what's then done to it.
data Story { item: Word, comment: Word, is_late: Bool, acts: Acts }

type Acts = List<Act> where it.size <= 5
type Stories = List<Story> where it.size <= 5

// Something that was written on a review, and who may read it.
data Scrap { sale_id: Text, word: Word, readers: List<Reader> }

type Reader = staff | buyer | worker(PartyKind) | stranger

const everyone: List<Reader> = [
  :staff, :buyer, :worker(:maker), :worker(:reseller), :worker(:courier), :stranger,
]

test "each person's search of each list matches a plain model" (stories: Stories) {
  set_time_limit(5m)
  check_against_scraps(stories)
}

test "the model also matches when the matches run to several pages" {
  set_time_limit(5m)
  acts: [Acts] = [
    [:rule(:flood, false), :rule(:late, false)],
    [:reply(:courier, :late), :hide_comment, :rule(:sorry, false)],
    [:dispute(:courier, :late), :hide_item],
    [:dispute(:maker, :flood), :rule(:late, true)],
    [],
  ]

  check_against_scraps(List.filled_by(36, i => Story {
    item: Word.all[i % 3],
    comment: Word.all[i / 3 % 3],
    is_late: i % 2 == 0,
    acts: acts[i % 5],
  }))
}

// It takes each whole list from the server, since ratings.tests has a model of those.
fn check_against_scraps(stories: [Story]) {
  play(() => {
    market = open_market()
    clients: Map<Reader, TestClient> = Map.of(
      everyone,
      reader => (
        reader,
        match reader {
          :staff => copy market.admin
          :buyer => joined("dewi")
          :worker(:reseller) => copy market.sari
          :worker(kind) => invited(kind.name, party_id: market.ids.of(kind)).0
          :stranger => joined("bo")
        },
      ),
    )

    scraps = stories.flat_map(story => act_out(market, clients, story))
    searches: [List<Word>] = [[:late], [:flood], [:sorry, :late], [:flood, :sorry, :late]]
    for reader, client in clients {
      for list in PartyList.all {
        whole = whole_list(client, market.ids.maker, list)
        for words in searches {
          typed = Search.of(words.map(it => it.typed).join(" ")) else panic("it's short")
          expect all_matches(client, market.ids.maker, list, typed) == whole.filter(review => {
            words.all(
              word => scraps.any(
                it => it.sale_id == review.id and it.word == word and it.readers.has(reader)
              )
            )
          })
        }
      }
    }
  })
}

fn act_out(market: Market, clients: Map<Reader, TestClient>, story: Story) -> List<Scrap> {
  ticked: List<Str> = if story.is_late { ["Arrived late"] } else { [] }
  sale_id = market.reviewed(clients[:buyer], 2, ticked, story.comment.written, story.item.written)
  var scraps = [story.item, story.comment].map(word => Scrap { sale_id, word, readers: everyone })
  var latest_note: Int? = none
  for act in story.acts {
    match act {
      :hide_item => {
        market.admin.send(Server.reviews.set_item_hidden(sale_id, true))
        scraps[0].readers = [:staff, :buyer, :worker(:reseller)]
      }
      :hide_comment => {
        market.admin.send(Server.reviews.set_hidden(sale_id, true))
        scraps[1].readers = [:staff]
      }
      // A party is refused a second one, and one on a review that doesn't count for it.
      :reply(kind, word) => {
        reply = clients[:worker(kind)].post_call(
          Server.replies.add(sale_id, market.ids.of(kind), word.written)
        )
        if reply.status() == 200 { scraps.push(Scrap { sale_id, word, readers: everyone }) }
      }
      :dispute(kind, word) => {
        reply = clients[:worker(kind)].post_call(
          Server.disputes.add(sale_id, market.ids.of(kind), word.written)
        )
        if reply.status() == 200 {
          scraps.push(Scrap { sale_id, word, readers: [:staff, :worker(kind)] })
        }
      }
      :rule(word, strikes) => {
        market.rule(sale_id, if strikes { :strike } else { :stand }, word.written)
        if latest_note is some(at) { scraps[at].readers = [:staff] }
        latest_note = scraps.size
        scraps.push(Scrap { sale_id, word, readers: everyone })
      }
    }
  }

  scraps
}
