import calls { Seen }
import tasks
import server/scenarios { TestClient }
import ./account { joined }
import ./disputes
import ./lookups { all_matches, first_reply, whole_list }
import ./main { play }
import ./market { Market, invite_ani, open_market, reviewing }
import ./people { invited }
import ./replies
import ./reviews { PartyList, Search }
import ./rulings { Note }

with scenarios

// The ids of the matches among the reviews that count for the courier.
fn Market.found(self, member: TestClient, typed: Search) -> List<Text> {
  all_matches(member, @ids.courier, :counted, typed).map(it => copy it.id)
}

test "capitals make no difference in any alphabet, and any white space splits the words" {
  play(() => {
    (market, dewi) = (open_market(), joined("dewi"))
    id = market.reviewed(dewi, 5, comment: "ΟΔΟΣ Straße, 100% (a+b)*\nenak 😋", item: "CAFÉ Susu")
    for typed in ["café", "οδος", "STRASSE", "0%", "(a+b)*", "😋", "enak\tsusu\u{a0}é\u{3000}\n"] {
      expect market.found(dewi, Search.of(typed) else panic("it's short")) == [id]
    }

    // Nor does a word run on from the item into the comment.
    for typed in ["cafe", "susuοδος", "\"enak\"", "-enak", "en*", "e_ak", "\\", "enak|susu"] {
      expect market.found(dewi, Search.of(typed) else panic("it's short")) == []
    }
  })
}

test "a blank search is the whole list, with no count" {
  play(() => {
    (market, dewi) = (open_market(), joined("dewi"))
    _ = market.reviewed(dewi, 5)
    typed: Search = each("", "   ", "\t\u{a0}\n")
    page = dewi.send(Server.reviews.of_party(market.ids.courier, :counted, "", typed))
    expect page.reviews == whole_list(dewi, market.ids.courier, :counted)
    expect page.reviews.size == 1 and page.match_count is none
  })
}

test "the server takes 100 characters of any size, and refuses 101" {
  play(() => {
    (market, letter) = (open_market(), each("a", "😋", " "))
    for (size, status) in [(100, 200), (101, 400)] {
      arguments = "\"party_id\":\"{market.ids.courier}\",\"list\":\"counted\",\"after\":\"\""
      body = "\{{arguments},\"typed\":\"{letter.repeat(size)}\"}"
      expect market.sari.post("/_calls/reviews/of_party", body).status() == status
    }
  })
}

test "the last page is full when the matches come out even, though older reviews follow" {
  play(() => {
    (market, dewi) = (open_market(), joined("dewi"))
    _ = market.reviewed(dewi, 5, comment: "Enak")
    ids = List.filled_by(10, _ => market.reviewed(dewi, 2, comment: "Telat"))
    expect market.found(dewi, "telat") == ids.reversed()
  })
}

test "matches that were written in the same millisecond are each on just one page" {
  play(() => {
    (market, dewi) = (open_market(), joined("dewi"))
    ids = List.filled_by(14, i => market.sell("dewi", if i % 7 == 3 { "Tempe" } else { "Sambal" }))
    sending = ids.map(id => reviewing(dewi, id, 5))
    _ = tasks.map_index(ids.size, i => dewi.post_call(sending[i]).status())
    shown = all_matches(dewi, market.ids.maker, :counted, "sambal")
    expect shown == whole_list(dewi, market.ids.maker, :counted).filter(it => it.item == "Sambal")
    expect shown.size == 12 and shown[9].written_at == shown[10].written_at
  })
}

test "no match is repeated or missed while others write, hide and rule between its pages" {
  play(() => {
    (market, dewi) = (open_market(), joined("dewi"))
    ids = List.filled_by(13, _ => market.reviewed(dewi, 2, comment: "Telat"))
    first = dewi.send(Server.reviews.of_party(market.ids.courier, :counted, "", "telat"))
    cursor = first.next else panic("there are two pages")

    // The first page ended at ids[3].
    _ = tasks.map_index(3, i => match i {
      0 => { _ = market.reviewed(dewi, 2, comment: "Telat") }
      1 => market.admin.send(Server.reviews.set_hidden(ids[3], true))
      else => market.rule(ids[8], :strike)
    })

    second = dewi.send(Server.reviews.of_party(market.ids.courier, :counted, cursor, "telat"))
    expect (first.reviews + second.reviews).map(it => copy it.id) == ids.reversed()
    expect first.match_count == 13 and second.match_count == 12
  })
}

// ## However it was typed

// Each row reads differently from the rest, and has the ways to write it. There's no single
// character for `q_acute` or `e_dot_acute`.
table Letter  | spellings: [Str] {
  e           | ["e", "E"]
  e_acute     | ["\u{e9}", "e\u{301}", "\u{c9}", "E\u{200d}\u{301}"]
  e_grave     | ["\u{e8}", "E\u{300}"]
  e_two_marks | ["\u{1ec7}", "e\u{323}\u{302}", "E\u{302}\u{323}", "\u{ea}\u{323}"]
  alpha_iota  | ["\u{1fb4}", "\u{3b1}\u{345}\u{301}", "\u{1fb3}\u{301}", "\u{386}\u{345}"]
  hangul      | ["\u{ac00}", "\u{1100}\u{1161}"]
  apostrophe  | ["'", "\u{2018}", "\u{2019}"]
  backtick    | ["`"]
  heart       | ["\u{2764}", "\u{2764}\u{fe0f}"]
  q           | ["q", "Q"]
  q_acute     | ["q\u{301}", "Q\u{341}"]
  e_dot       | ["\u{1eb9}", "e\u{323}"]
  e_dot_acute | ["\u{1eb9}\u{301}", "\u{e9}\u{323}"]
}

const invisibles: [Str] = ["", "", "\u{ad}", "\u{200b}", "\u{200e}", "\u{feff}"]

data Stroke { letter: Letter, spelling: u8, invisible: u8 }

fn Stroke.written(self) -> Text {
  spellings = @letter.spellings
  "{spellings[@spelling % spellings.size]}{invisibles[@invisible % invisibles.size]}"
}

type Strokes = List<Stroke> where it.size <= 4

test "a letter finds just itself, however either was typed" {
  set_time_limit(2m)
  play(() => {
    (market, dewi) = (open_market(), joined("dewi"))
    strokes = Letter.all.flat_map(letter => List.filled_by(letter.spellings.size, i => Stroke {
      letter,
      spelling: u8(i),
      invisible: 0,
    }))

    ids = strokes.map(it => market.reviewed(dewi, 5, comment: it.written(), item: "Kopi"))
    for typed in strokes {
      found = market.found(dewi, Search.of(typed.written()) else panic("it's short"))
      for i, written in strokes { expect found.has(ids[i]) == (written.letter == typed.letter) }
    }
  })
}

test "any part of a word is found, however either was typed" (
  before: Strokes,
  part: Strokes,
  after: Strokes,
  shift: u8,
) {
  set_time_limit(2m)
  play(() => {
    (market, dewi) = (open_market(), joined("dewi"))
    id = market.reviewed(dewi, 5, comment: (before + part + after).map(it => it.written()).join(""))
    retyped = part.map(it => Stroke { ..it, spelling: it.spelling +% shift, invisible: shift })
    typed = Search.of("sambal {retyped.map(it => it.written()).join("")}") else panic("it's short")
    expect market.found(dewi, typed) == [id]
  })
}

// ## Who finds what

test "each person finds just the words that they may read" {
  play(() => {
    (market, dewi) = (open_market(), joined("dewi"))
    budi = market.invite_budi()
    id = market.reviewed(dewi, 1, comment: "Kasar", item: "Melati")
    budi.send(Server.replies.add(id, market.ids.courier, "Maaf"))
    budi.send(Server.disputes.add(id, market.ids.courier, "Banjir"))
    market.sari.send(Server.disputes.add(id, market.ids.reseller, "Fitnah"))
    for note in [Note("Pertama"), "Kedua", "Ketiga"] { market.rule(id, :stand, note) }
    market.admin.send(Server.reviews.set_hidden(id, true))
    market.admin.send(Server.reviews.set_item_hidden(id, true))

    words: [Search] = ["melati", "kasar", "maaf", "banjir", "fitnah", "pertama", "kedua", "ketiga"]
    for (member, readable) in [
      (invite_ani(), "melati kasar maaf banjir fitnah pertama kedua ketiga"),
      (copy market.sari, "melati maaf fitnah ketiga"),
      (copy dewi, "melati maaf ketiga"),
      (copy budi, "maaf banjir ketiga"),
      (market.invite_agus(), "maaf ketiga"),
      (joined("bo"), "maaf ketiga"),
    ] {
      expect words.filter(word => market.found(member, word) == [id]).join(" ") == readable
    }

    // Nor is the sentence that stands in for hidden words searched.
    expect market.found(budi, "hidden") == []
  })
}

test "a search follows what's shown again, a removed reply and a change of workplace" {
  play(() => {
    (market, dewi) = (open_market(), joined("dewi"))
    budi = market.invite_budi()
    id = market.reviewed(dewi, 1, comment: "Kasar")
    budi.send(Server.replies.add(id, market.ids.courier, "Maaf"))
    budi.send(Server.disputes.add(id, market.ids.courier, "Banjir"))
    for is_hidden in [true, false] {
      market.admin.send(Server.reviews.set_hidden(id, is_hidden))
      market.admin.send(Server.reviews.set_item_hidden(id, is_hidden))
    }

    expect market.found(budi, "sambal kasar maaf banjir") == [id]
    budi.send(Server.replies.remove(Seen.of(first_reply(dewi, id) else panic("it was added"))))
    market.move_worker("budi", market.ids.courier, market.ids.maker)
    expect market.found(budi, "maaf") == [] and market.found(budi, "banjir") == []
  })
}

// ## Against a plain model

table Word | written: Str | typed: Str {
  late     | "Terlambat"  | "LAMBAT"
  flood    | "BANJIR"     | "banjir"
  sorry    | "maaf,"      | "Af,"
}

type Act =
  | reply(PartyKind, Word)
  | dispute(PartyKind, Word)
  | rule(note: Word, strikes: Bool)
  | hide_item
  | hide_comment

// A review, and what's then done to it.
data Story { item: Word, comment: Word, is_late: Bool, acts: Acts }

type Acts = List<Act> where it.size <= 5
type Stories = List<Story> where it.size <= 5

// Something that was written on a review, and who may read it.
data Scrap { sale_id: Text, word: Word, readers: List<Reader> }

type Reader = staff | buyer | worker(PartyKind) | stranger

const everyone: List<Reader> = [
  :staff, :buyer, :worker(:maker), :worker(:reseller), :worker(:courier), :stranger,
]

test "each person's search of each list matches a plain model" (stories: Stories) {
  set_time_limit(5m)
  check_against_scraps(stories)
}

test "the model also matches when the matches run to several pages" {
  set_time_limit(5m)
  acts: [Acts] = [
    [:rule(:flood, false), :rule(:late, false)],
    [:reply(:courier, :late), :hide_comment, :rule(:sorry, false)],
    [:dispute(:courier, :late), :hide_item],
    [:dispute(:maker, :flood), :rule(:late, true)],
    [],
  ]

  check_against_scraps(List.filled_by(36, i => Story {
    item: Word.all[i % 3],
    comment: Word.all[i / 3 % 3],
    is_late: i % 2 == 0,
    acts: acts[i % 5],
  }))
}

// It takes each whole list from the server, since ratings.tests has a model of those.
fn check_against_scraps(stories: [Story]) {
  play(() => {
    market = open_market()
    clients: Map<Reader, TestClient> = Map.of(
      everyone,
      reader => (
        reader,
        match reader {
          :staff => copy market.admin
          :buyer => joined("dewi")
          :worker(:reseller) => copy market.sari
          :worker(kind) => invited(kind.name, party_id: market.ids.of(kind)).0
          :stranger => joined("bo")
        },
      ),
    )

    scraps = stories.flat_map(story => act_out(market, clients, story))
    searches: [List<Word>] = [[:late], [:flood], [:sorry, :late], [:flood, :sorry, :late]]
    for reader, client in clients {
      for list in PartyList.all {
        whole = whole_list(client, market.ids.maker, list)
        for words in searches {
          typed = Search.of(words.map(it => it.typed).join(" ")) else panic("it's short")
          expect all_matches(client, market.ids.maker, list, typed) == whole.filter(review => {
            words.all(
              word => scraps.any(
                it => it.sale_id == review.id and it.word == word and it.readers.has(reader)
              )
            )
          })
        }
      }
    }
  })
}

fn act_out(market: Market, clients: Map<Reader, TestClient>, story: Story) -> List<Scrap> {
  ticked: List<Str> = if story.is_late { ["Arrived late"] } else { [] }
  sale_id = market.reviewed(clients[:buyer], 2, ticked, story.comment.written, story.item.written)
  var scraps = [story.item, story.comment].map(word => Scrap { sale_id, word, readers: everyone })
  var latest_note: Int? = none
  for act in story.acts {
    match act {
      :hide_item => {
        market.admin.send(Server.reviews.set_item_hidden(sale_id, true))
        scraps[0].readers = [:staff, :buyer, :worker(:reseller)]
      }
      :hide_comment => {
        market.admin.send(Server.reviews.set_hidden(sale_id, true))
        scraps[1].readers = [:staff]
      }
      // A party is refused a second one, and one on a review that doesn't count for it.
      :reply(kind, word) => {
        reply = clients[:worker(kind)].post_call(
          Server.replies.add(sale_id, market.ids.of(kind), word.written)
        )
        if reply.status() == 200 { scraps.push(Scrap { sale_id, word, readers: everyone }) }
      }
      :dispute(kind, word) => {
        reply = clients[:worker(kind)].post_call(
          Server.disputes.add(sale_id, market.ids.of(kind), word.written)
        )
        if reply.status() == 200 {
          scraps.push(Scrap { sale_id, word, readers: [:staff, :worker(kind)] })
        }
      }
      :rule(word, strikes) => {
        market.rule(sale_id, if strikes { :strike } else { :stand }, word.written)
        if latest_note is some(at) { scraps[at].readers = [:staff] }
        latest_note = scraps.size
        scraps.push(Scrap { sale_id, word, readers: everyone })
      }
    }
  }

  scraps
}
