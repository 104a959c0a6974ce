// Which reviews a search finds. A match gives words away, so each user searches just those that
// they may read.
import unicode
import server/backend { User }
import ../share/party_kinds { PartyKind }
import ./access
import ./roles { Role }
import ./state { State }
import ./word_matching

// Gives the words to look for, in the form that `matches_among` takes. A blank search has none.
pub fn words_of(typed: Str) -> List<Text> {
  unicode.words(word_matching.searched(typed)).map(word => Text(word))
}

// Gives the ids of those reviews that have every word.
pub fn matches_among(db: State, user: User, ids: [Text], words: [Text]) -> List<Text> {
  claim result == ids.filter(id => should_match(db, user, id, words))

  var found = List<Text>()
  for id in ids {
    if is_match(db, user, id, words) { found.push(id) }
  }

  found
}

fn is_match(db: State, user: User, id: Str, words: [Text]) -> Bool {
  claim result == should_match(db, user, id, words)

  texts = readable_texts(db, user, id).map(text => word_matching.searched(text))
  words.all(word => texts.any(text => word_matching.has_part(text, word)))
}

fn readable_texts(db: State, user: User, id: Str) -> List<Text> {
  claim every text: Text { result.has(text) == may_read(db, user, id, text) }

  review = db.reviews.get(id) else return []
  var texts = access.earlier_notes(db, user, id)
  if db.sales.get(id) is some(sale) and access.may_search_item(db, user, id, sale) {
    texts.push(sale.item)
  }

  if access.may_read_comment(db, user, id) { texts.push(review.comment) }
  if review.ruling is some(latest) { texts.push(latest.note) }
  for kind in PartyKind.all {
    party_id = review.parties.of(kind)
    if db.replies.get((id, party_id)) is some(reply) { texts.push(reply.text) }
    if access.dispute(db, user, id, party_id) is some((reason, _)) { texts.push(reason) }
  }

  texts
}

// For proofs: a review matches if each word is part of some text of it that the user may read.
pub spec fn should_match(db: State, user: User, id: Text, words: [Text]) -> Bool {
  require id.size <= Size.max_items()

  every word in words {
    any text: Text {
      may_read(db, user, id, text) and word_matching.has_part(word_matching.searched(text), word)
    }
  }
}

// Whether this is one of the review's texts, and the user may read it. It tests for staff by
// itself, so that a mistake in access.stet can't change the rule along with the code.
pub spec fn may_read(db: State, user: User, id: Text, text: Text) -> Bool {
  review = db.reviews.row(id) else return false
  is_staff = user.role >= Role.staff.rank()
  (db.sales.row(id) is some(sale)
      and text == sale.item
      and (db.hidden_items.row(id) is none
        or is_staff
        or db.workplaces.row(user.id) == sale.parties.reseller
        or db.mailboxes.row(user.id) == sale.buyer))
    or (text == review.comment and (is_staff or db.hidden_comments.row(id) is none))
    or review.ruling?.note == text
    or (is_staff
      and any key: (Text, Text) { key.0 == id and db.earlier_rulings.row(key)?.note == text })
    or is_answer(db, user, id, review.parties.maker, text)
    or is_answer(db, user, id, review.parties.reseller, text)
    or is_answer(db, user, id, review.parties.courier, text)
}

// It's this party's reply, or its dispute's reason. `access.dispute` has claims of its own.
spec fn is_answer(db: State, user: User, id: Text, party_id: Text, text: Text) -> Bool {
  db.replies.row((id, party_id))?.text == text
    or (access.dispute(db, user, id, party_id) is some((reason, _)) and reason == text)
}
