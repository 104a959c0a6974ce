import calls { Seen }
import tasks
import server/scenarios { TestClient }
import ./account { joined }
import ./main { play }
import ./market { Market, open_market, reviewing }
import ./disputes
import ./people { invited, placing }
import ./replies { first_reply }
import ./reviews { PartyList, Review, Search, whole_list }
import ./rulings { Note }

with scenarios

// Reads every page of a search that isn't blank. Each but the last has to be full, and each has to
// give the count of them all.
pub fn all_matches(
  member: TestClient,
  party_id: Str,
  list: PartyList,
  typed: Search,
) -> List<Review> {
  var found = List<Review>(), counts = List<Int?>(), cursor: Text = ""
  loop {
    page = member.send(Server.reviews.of_party(party_id, list, cursor, typed))
    expect cursor == "" or page.reviews.size > 0
    found.extend(page.reviews)
    counts.push(page.match_count)
    cursor = page.next else break
    expect page.reviews.size == 10
  }

  expect counts.all(count => count == found.size)
  found
}

// The ids of the matches among the reviews that count for the courier.
fn Market.found(self, member: TestClient, typed: Search) -> List<Text> {
  all_matches(member, @ids.courier, :counted, typed).map(it => copy it.id)
}

test "capitals make no difference in any alphabet, and any white space splits the words" {
  play(() => {
    (market, dewi) = (open_market(), joined("dewi"))
    id = market.reviewed(dewi, 5, comment: "ΟΔΟΣ Straße, 100% (a+b)*\nenak 😋", item: "CAFÉ Susu")
    for typed in ["café", "οδος", "STRASSE", "0%", "(a+b)*", "😋", "enak\tsusu\u{a0}é\u{3000}\n"] {
      expect market.found(dewi, Search.of(typed) else panic("it's short")) == [id]
    }

    // Nor does a word run on from the item into the comment.
    for typed in ["cafe", "susuοδος", "\"enak\"", "-enak", "en*", "e_ak", "\\", "enak|susu"] {
      expect market.found(dewi, Search.of(typed) else panic("it's short")) == []
    }
  })
}

test "a blank search is the whole list, with no count" {
  play(() => {
    (market, dewi) = (open_market(), joined("dewi"))
    _ = market.reviewed(dewi, 5)
    typed: Search = each("", "   ", "\t\u{a0}\n")
    page = dewi.send(Server.reviews.of_party(market.ids.courier, :counted, "", typed))
    expect page.reviews == whole_list(dewi, market.ids.courier, :counted)
    expect page.reviews.size == 1 and page.match_count is none
  })
}

test "the server takes 100 characters of any size, and refuses 101" {
  play(() => {
    (market, letter) = (open_market(), each("a", "😋", " "))
    for (size, status) in [(100, 200), (101, 400)] {
      arguments = "\"party_id\":\"{market.ids.courier}\",\"list\":\"counted\",\"after\":\"\""
      body = "\{{arguments},\"typed\":\"{letter.repeat(size)}\"}"
      expect market.sari.post("/_calls/reviews/of_party", body).status() == status
    }
  })
}

test "the last page is full when the matches come out even, though older reviews follow" {
  play(() => {
    (market, dewi) = (open_market(), joined("dewi"))
    _ = market.reviewed(dewi, 5, comment: "Enak")
    ids = List.filled_by(10, _ => market.reviewed(dewi, 2, comment: "Telat"))
    expect market.found(dewi, "telat") == ids.reversed()
  })
}

test "matches that were written in the same millisecond are each on just one page" {
  play(() => {
    (market, dewi) = (open_market(), joined("dewi"))
    ids = List.filled_by(14, i => market.sell("dewi", if i % 7 == 3 { "Tempe" } else { "Sambal" }))
    sending = ids.map(id => reviewing(dewi, id, 5))
    _ = tasks.map_index(ids.size, i => dewi.post_call(sending[i]).status())
    shown = all_matches(dewi, market.ids.maker, :counted, "sambal")
    expect shown == whole_list(dewi, market.ids.maker, :counted).filter(it => it.item == "Sambal")
    expect shown.size == 12 and shown[9].written_at == shown[10].written_at
  })
}

// ## Who finds what

test "each person finds just the words that they may read" {
  play(() => {
    (market, dewi) = (open_market(), joined("dewi"))
    (budi, _) = invited("budi", party_id: market.ids.courier)
    id = market.reviewed(dewi, 1, comment: "Kasar", item: "Melati")
    budi.send(Server.replies.add(id, "Maaf"))
    budi.send(Server.disputes.add(id, "Banjir"))
    market.sari.send(Server.disputes.add(id, "Fitnah"))
    for note in [Note("Pertama"), "Kedua", "Ketiga"] { market.rule(id, :stand, note) }
    market.admin.send(Server.reviews.set_hidden(id, true))
    market.admin.send(Server.reviews.set_item_hidden(id, true))

    words: [Search] = ["melati", "kasar", "maaf", "banjir", "fitnah", "pertama", "kedua", "ketiga"]
    for (member, readable) in [
      (invited("ani", :staff).0, "melati kasar maaf banjir fitnah pertama kedua ketiga"),
      (copy market.sari, "melati maaf fitnah ketiga"),
      (copy dewi, "melati maaf ketiga"),
      (copy budi, "maaf banjir ketiga"),
      (invited("agus", party_id: market.ids.maker).0, "maaf ketiga"),
      (joined("bo"), "maaf ketiga"),
    ] {
      expect words.filter(word => market.found(member, word) == [id]).join(" ") == readable
    }

    // Nor is the sentence that stands in for hidden words searched.
    expect market.found(budi, "hidden") == []
  })
}

test "a search follows what's shown again, a removed reply and a change of workplace" {
  play(() => {
    (market, dewi) = (open_market(), joined("dewi"))
    (budi, budi_id) = invited("budi", party_id: market.ids.courier)
    id = market.reviewed(dewi, 1, comment: "Kasar")
    budi.send(Server.replies.add(id, "Maaf"))
    budi.send(Server.disputes.add(id, "Banjir"))
    for is_hidden in [true, false] {
      market.admin.send(Server.reviews.set_hidden(id, is_hidden))
      market.admin.send(Server.reviews.set_item_hidden(id, is_hidden))
    }

    expect market.found(budi, "sambal kasar maaf banjir") == [id]
    budi.send(Server.replies.remove(Seen.of(first_reply(dewi, id) else panic("it was added"))))
    _ = market.admin.send(placing(budi_id, market.ids.courier, market.ids.maker))
    expect market.found(budi, "maaf") == [] and market.found(budi, "banjir") == []
  })
}
