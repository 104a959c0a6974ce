import server/scenarios { kill, start }
import ../share/party_kinds { Trio }
import ./account { joined }
import ./main { play }
import ./market { add_party, new_sale, open_market, reviewing }
import ./problems { move_problem }
import ./sales

with scenarios

table Trouble | words: Str                 | usually: PartyKind {
  stale       | "Stale or expired"         | :maker
  rude        | "Messages went unanswered" | :reseller
  late        | "Arrived late"             | :courier
  crushed     | "Parcel crushed or wet"    | :courier
}

type Step =
  | review(stars: Stars, ticked: List<Trouble>, by_rival: Bool)
  | move(trouble: Trouble, to: PartyKind)

type Steps = List<Step> where it.size <= 12

// The model keeps a plain list of the stars that each party is given, and shares no code with the
// server. A problem may be ticked twice.
test "every rating matches a tally kept by hand, even after a restart" (steps: Steps) {
  set_time_limit(5m)
  play(() => {
    (market, dewi) = (open_market(), joined("dewi"))
    rival = add_party(market.admin, :courier, "Merpati")
    var answers = Map.of(Trouble.all, trouble => (trouble, trouble.usually))
    var given = List<(Text, Int)>(), withheld = List<(Text, Int)>()
    for step in steps {
      match step {
        :move(trouble, to) => {
          move_problem(market.admin, trouble.words, to)
          answers[trouble] = to
        }
        :review(stars, ticked, by_rival) => {
          ids = if by_rival { Trio { ..market.ids, courier: rival } } else { market.ids }
          id = market.sari.send(Server.sales.record(new_sale(ids, "dewi")))
          dewi.send(reviewing(dewi, id, stars, ticked.map(trouble => trouble.words)))
          for (kind, party_id) in [
            (PartyKind.maker, ids.maker),
            (PartyKind.reseller, ids.reseller),
            (PartyKind.courier, ids.courier),
          ] {
            is_blameless = ticked.size > 0 and ticked.all(trouble => answers.get(trouble) != kind)
            if is_blameless {
              withheld.push((party_id, stars))
            } else {
              given.push((party_id, stars))
            }
          }
        }
      }
    }

    kill()
    start([])
    for standing in dewi.send(Server.ratings.board()) {
      for stars in 1..=5 {
        expect standing.rating.counts[stars - 1]
          == given.count(it => it == (standing.party.id, stars))
        expect standing.spared.counts[stars - 1]
          == withheld.count(it => it == (standing.party.id, stars))
      }
    }
  })
}
