// A review as every member may see it, which says nothing of who wrote it.
import server/backend { Staff, Tx, User }
import server/store
import ../share/charging { Stars }
import ../share/party_kinds { PartyKind, Trio }
import ../share/wording { Wording }
import ./access
import ./disputes { Dispute }
import ./parties { Party }
import ./replies { ListedReply }
import ./roles { Role }
import ./search
import ./state { State }

pub data Complaint { key problem_id: Text, wording: Wording, charged_to: PartyKind }

pub type Verdict = state.Verdict

// It doesn't say who made it. `charges` is how it left the review, and is none if that's struck
// out.
pub data Ruling { verdict: Verdict, charges: List<Complaint>?, note: Text, at: Moment }

// Its id is its sale's. A hidden item or comment is sent here only to staff. `complaints` has what
// the buyer ticked, and `ruling` is the latest. `own_kind` is the party that the reader works for.
pub data Review {
  key id: Text,
  item: Text,
  is_item_hidden: Bool,
  may_hide_item: Bool,
  parties: Trio<Party>,
  own_kind: PartyKind?,
  stars: Stars,
  complaints: List<Complaint>,
  received: Trio<Stars?>,
  ruling: Ruling?,
  is_struck_out: Bool,
  may_see_rulings: Bool,
  comment: Text,
  is_comment_hidden: Bool,
  may_hide_comment: Bool,
  written_at: Moment,
  replies: List<ListedReply>,
  may_reply: Bool,
  disputes: List<Dispute>,
  may_dispute: Bool,
}

// `next` is what to pass as `after` for the following page, if there is one. `match_count` is for
// all the pages together, and is none unless there's a search.
pub data ReviewPage { reviews: List<Review>, next: Text?, match_count: Int? = none }

pub const page_size = 10

pub type PartyList = counted | kept_off | ruled_on

pub type Search = Text where it.char_count() <= 100, "Keep the search to 100 characters."

// Gives the reviews of a party's sales that count for it, or those that are charged to others,
// newest first. Or it gives those that have a ruling, with the latest ruling first. A search that
// isn't blank leaves only its matches.
export query of_party(
  user: User,
  db: State,
  party_id: Text,
  list: PartyList,
  after: Text,
  typed: Search = "",
) -> ReviewPage {
  claim if succeeds {
    result.reviews.size <= 10 and every shown in result.reviews {
      search.should_match(db, user, shown.id, search.words_of(typed))
    }
  }

  words = search.words_of(typed)
  if list is :ruled_on {
    latest_first = db.reviews.all_by(it => it.ruled).under(party_id).reversed()
    page_of(db, user, latest_first, after, words)
  } else {
    newest_first =
      db.reviews.all_by(it => it.timeline).under((party_id, list is :counted)).reversed()
    page_of(db, user, newest_first, after, words)
  }
}

type Listing<Key: store.SavedKey> =
  store.Iter<Text, state.Review, store.InMemory, store.ByIndex<Key>>

fn page_of<Key: store.SavedKey>(
  db: State,
  user: User,
  take listing: Listing<Key>,
  after: Str,
  words: [Text],
) -> ReviewPage {
  claim if succeeds {
    result.reviews.size <= 10
      and every shown in result.reviews { search.should_match(db, user, shown.id, words) }
  }

  claim if succeeds and not words.is_empty() {
    result.match_count == (old listing).keys().count(id => search.should_match(db, user, id, words))
  }

  // Only a search has to read the whole list.
  if words.is_empty() {
    page = listing.page(after, page_size, (id, _) => of_sale(db, user, id))
    return ReviewPage { reviews: page.items, next: page.next }
  }

  found = search.matches_among(db, user, (copy listing).keys(), words)
  matches = Set.of(found)
  page =
    listing.page(after, page_size, (id, _) => if matches.has(id) { some(copy id) } else { none })
  ReviewPage {
    reviews: page.items.map(id => of_sale(db, user, id) else panic("it's in the list")),
    next: page.next,
    match_count: found.size,
  }
}

pub fn of_sale(db: State, user: User, id: Str) -> Review? {
  // Its card shows each party the stars that it was given.
  claim if succeeds and result is some(shown) {
    db.reviews.row(id) is some(row) and shown.stars == row.stars and every kind: PartyKind {
      shown.parties.of(kind).id == row.parties.of(kind)
        and shown.received.of(kind) == row.stars_for(kind)
    }
  }

  // No review is held back, even if its comment is hidden, and each tick is shown as it was made.
  claim if succeeds { (result is none) == (db.reviews.row(id) is none) }
  claim if succeeds and result is some(shown) and db.reviews.row(id) is some(row) {
    shown.complaints.size == row.complaints.size and every i in 0..row.complaints.size {
      shown.complaints[i].wording == row.complaints[i].wording
        and shown.complaints[i].charged_to == row.complaints[i].charged_to
    }
  }

  // It has the latest ruling, with the charges as that left them, and says if it's struck out.
  claim if succeeds and result is some(shown) and db.reviews.row(id) is some(row) {
    shown.is_struck_out == row.is_struck_out()
      and shown.ruling == row.ruling.map(it => shown_ruling(it))
  }

  // Its item is the sale's, unless that's hidden from this user.
  claim if succeeds and result is some(shown) {
    shown.id == id
      and shown.is_item_hidden == (db.hidden_items.row(id) is not none)
      and if shown.is_item_hidden and user.role < Role.staff.rank() {
        shown.item == ""
      } else {
        shown.item == db.sales.row(id)?.item
      }
  }

  saved = try db.reviews.get(id)
  sale = db.sales.get(id) else panic("a sale is never removed")
  is_staff = access.is_staff(user)
  Review {
    id,
    item: if access.may_read_item_on_card(db, user, id) { sale.item } else { "" },
    is_item_hidden: db.hidden_items.has(id),
    may_hide_item: is_staff,
    parties: parties.find_all(db, saved.parties),
    own_kind: access.own_kind(db, user, saved.parties),
    stars: saved.stars,
    complaints: shown_complaints(saved.complaints),
    received: Trio {
      maker: saved.stars_for(:maker),
      reseller: saved.stars_for(:reseller),
      courier: saved.stars_for(:courier),
    },
    ruling: saved.ruling.map(it => shown_ruling(it)),
    is_struck_out: saved.charges() is none,
    may_see_rulings: is_staff,
    comment: if access.may_read_comment(db, user, id) { saved.comment } else { "" },
    is_comment_hidden: db.hidden_comments.has(id),
    may_hide_comment: is_staff and not saved.comment.is_blank(),
    written_at: saved.written_at,
    replies: replies.to_review(db, user, id, saved),
    may_reply: access.may_answer(db, user, :reply, id),
    disputes: disputes.of_review(db, user, id, saved.parties),
    may_dispute: access.may_answer(db, user, :dispute, id),
  }
}

pub fn shown_ruling(saved: state.Ruling) -> Ruling {
  claim result.verdict == saved.verdict and result.note == saved.note and result.at == saved.at
  claim result.charges?.size == saved.charges?.size
  claim if result.charges is some(shown) and saved.charges is some(given) {
    every i in 0..given.size {
      shown[i].wording == given[i].wording and shown[i].charged_to == given[i].charged_to
    }
  }

  charges = saved.charges.map(it => shown_complaints(it))
  Ruling { verdict: saved.verdict, charges, note: saved.note, at: saved.at }
}

fn shown_complaints(saved: [state.Complaint]) -> List<Complaint> {
  saved.map(it => Complaint {
    problem_id: it.problem_id,
    wording: it.wording,
    charged_to: it.charged_to,
  })
}

// For words that are abusive or private. It changes no figure.
export mutation set_hidden(_staff: Staff, edit db: State, edit tx: Tx, id: Text, is_hidden: Bool) {
  // privacy.stet starts from this row.
  claim succeeds == (db.reviews.row(id) is not none)
  claim if succeeds { (db.hidden_comments.row(id) is not none) == is_hidden }

  _ = access.review(db, id)
  if is_hidden { db.hidden_comments.put(id, tx.user_id) } else { db.hidden_comments.remove(id) }
}

// The same for what was sold. The sale keeps its item, which its buyer and its reseller still see.
export mutation set_item_hidden(
  _staff: Staff,
  edit db: State,
  edit tx: Tx,
  id: Text,
  is_hidden: Bool,
) {
  claim succeeds == (db.reviews.row(id) is not none)
  claim if succeeds { (db.hidden_items.row(id) is not none) == is_hidden }

  _ = access.review(db, id)
  if is_hidden { db.hidden_items.put(id, tx.user_id) } else { db.hidden_items.remove(id) }
}
