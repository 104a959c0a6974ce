// What scenes read back from the server.
import server/scenarios { TestClient }
import ../share/party_kinds { Trio }
import ./people
import ./problems { Problem }
import ./purchases
import ./ratings
import ./replies { Reply }
import ./reviews { PartyList, Review, Search }
import ./roles { Role }

// Returns someone's role, and the id of the party that they work for.
pub fn standing(staff: TestClient, name: Str) -> (Role, Text?) {
  everyone = staff.send(Server.people.list())
  person = everyone.first_where(it => it.email == "{name}@example.com") else panic("not listed")
  (person.role, person.workplace?.id)
}

// Returns the problem with these English words, as it's listed now.
pub fn problem_named(member: TestClient, english: Str) -> Problem {
  problems = member.send(Server.problems.list())
  copy (problems.first_where(it => it.details.wording.english == english) else panic("not listed"))
}

// What the maker, the reseller and the courier received, with 0 for nothing.
pub fn received(buyer: TestClient, id: Str) -> (Int, Int, Int)? {
  Trio { maker, reseller, courier } = try buyer.send(Server.purchases.one(id)).review?.received
  (Int(maker else 0), Int(reseller else 0), Int(courier else 0))
}

// The sum of the stars that a party has received.
pub fn star_count(member: TestClient, party_id: Str) -> Int {
  member.send(Server.ratings.scorecard(party_id)).standing.rating.star_count()
}

// Reads every page of one of a party's lists.
pub fn whole_list(member: TestClient, party_id: Str, list: PartyList) -> List<Review> {
  var found = List<Review>(), cursor: Text = ""
  loop {
    page = member.send(Server.reviews.of_party(party_id, list, cursor))
    found.extend(page.reviews)
    cursor = page.next else return found
  }
}

// Reads every page of a search that isn't blank. Each but the last has to be full, and each has to
// give the count of them all.
pub fn all_matches(
  member: TestClient,
  party_id: Str,
  list: PartyList,
  typed: Search,
) -> List<Review> {
  var found = List<Review>(), counts = List<Int?>(), cursor: Text = ""
  loop {
    page = member.send(Server.reviews.of_party(party_id, list, cursor, typed))
    expect cursor == "" or page.reviews.size > 0
    found.extend(page.reviews)
    counts.push(page.match_count)
    cursor = page.next else break
    expect page.reviews.size == 10
  }

  expect counts.all(count => count == found.size)
  found
}

pub fn first_reply(buyer: TestClient, id: Str) -> Reply? {
  review = try buyer.send(Server.purchases.one(id)).review
  review.replies.first()?.reply
}

// The disputes that this member is sent with the newest review that counts for a party.
pub fn disputes_seen(member: TestClient, party_id: Str) -> List<(Text, Bool)> {
  whole_list(member, party_id, :counted)[0].disputes.map(it => (copy it.reason, it.is_open))
}
