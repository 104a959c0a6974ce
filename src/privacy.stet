// Proofs about what a member isn't sent. Nothing calls this code.
import calls
import server/backend { User }
import ../share/party_kinds { PartyKind }
import ./access
import ./disputes
import ./purchases
import ./reviews
import ./roles { Role }
import ./sales
import ./search
import ./state { Comment, Dispute, Item, Review, Ruling, Sale, State, Waiting }

// ## Someone else's sale

// As claims on the queries themselves, these slow the proofs below.
pub proof fn sales_stay_private(db: State, user: User, id: Text) {
  claim if sales.one(user, db, id) returns shown {
    shown.id == id
      and db.sales.row(id) is some(sale)
      and (user.role >= Role.staff.rank() or db.workplaces.row(user.id) == sale.parties.reseller)
  }

  claim if purchases.one(user, db, id) returns shown {
    shown.id == id and db.sales.row(id) is some(sale) and db.mailboxes.row(user.id) == sale.buyer
  }
}

// ## The words of a hidden comment

// Other words for the comment in the review that has this id.
pub data Rewording { id: Text, comment: Comment }

type Outcome<T, E> = replied(T) | refused(E)

fn outcome<T, E>(db: State, ask: fn(State) -> T fails E) -> Outcome<T, E> {
  :replied(ask(db) catch refusal { return :refused(refusal) })
}

// Returns false, and changes nothing, unless that comment is hidden from this user. It tests for
// staff by itself, so that a mistake in access.stet can't change the rule along with the code.
fn reword_if_hidden(edit db: State, user: User, rewording: Rewording) -> Bool {
  Rewording { id, comment } = rewording
  saved = db.reviews.get(id) else return false
  if user.role >= Role.staff.rank() or not db.hidden_comments.has(id) { return false }
  db.reviews.put(id, Review { ..saved, comment })
  true
}

// Asks before and after the rewording. A refusal has to be the same both times too.
inline fn cannot_tell<T: Owned, E>(
  edit db: State,
  user: User,
  rewording: Rewording,
  ask: fn(State) -> T fails E,
) -> ProofOnly<Bool> fails nothing {
  original = copy db
  if not reword_if_hidden(edit db, user, rewording) { return proof_only(true) }
  (before, after) = (outcome(original, ask), outcome(db, ask))
  proof_only(identical(before, after))
}

// `reviews.of_party` sends a page of these. A proof doesn't know which rows are on a page, so that
// query is left to the test in access.tests, which also tries every other.
pub fn comment_in_a_review(
  edit db: State,
  user: User,
  rewording: Rewording,
  id: Text,
) -> ProofOnly<Bool> {
  claim result

  cannot_tell(edit db, user, rewording, it => reviews.of_sale(it, user, id))
}

// A search's matches and its count both come from this.
pub fn comment_in_a_match(
  edit db: State,
  user: User,
  rewording: Rewording,
  id: Text,
  words: List<Text>,
) -> ProofOnly<Bool> {
  claim result

  original = copy db
  if not reword_if_hidden(edit db, user, rewording) { return proof_only(true) }

  proof_only(
    search.should_match(original, user, id, words) == search.should_match(db, user, id, words)
  )
}

pub fn comment_in_a_sale(
  edit db: State,
  user: User,
  rewording: Rewording,
  id: Text,
) -> ProofOnly<Bool> {
  claim result

  cannot_tell(edit db, user, rewording, it => sales.one(user, it, id))
}

pub fn comment_in_a_ledger(
  edit db: State,
  user: User,
  rewording: Rewording,
  id: Text?,
) -> ProofOnly<Bool> {
  claim result

  original = copy db
  if not reword_if_hidden(edit db, user, rewording) { return proof_only(true) }

  // The ledgers agree because each of their rows does.
  prove every sale: Text { identical(row(original, user, sale), row(db, user, sale)) }

  before = outcome(original, it => sales.ledger(user, it, id))
  after = outcome(db, it => sales.ledger(user, it, id))
  proof_only(identical(before, after))
}

pub fn comment_in_a_purchase(
  edit db: State,
  user: User,
  rewording: Rewording,
  id: Text,
) -> ProofOnly<Bool> {
  claim result

  cannot_tell(edit db, user, rewording, it => purchases.one(user, it, id))
}

pub fn comment_in_purchases(edit db: State, user: User, rewording: Rewording) -> ProofOnly<Bool> {
  claim result

  original = copy db
  if not reword_if_hidden(edit db, user, rewording) { return proof_only(true) }

  // The lists agree because each of their items does.
  prove every id: Text { identical(review(original, user, id), review(db, user, id)) }
  prove every id: Text {
    identical(purchase(original, user, id), purchase(db, user, id))
  }

  before = outcome(original, it => purchases.mine(user, it))
  after = outcome(db, it => purchases.mine(user, it))
  proof_only(identical(before, after))
}

fn review(db: State, user: User, id: Text) -> Outcome<reviews.Review?, calls.CallError>? {
  outcome(db, it => reviews.of_sale(it, user, id))
}

fn purchase(db: State, user: User, id: Text) -> purchases.Purchase? {
  purchases.one(user, db, id) catch _ { return none }
}

fn row(db: State, user: User, id: Text) -> Outcome<sales.LedgerRow, calls.CallError>? {
  outcome(db, it => sales.ledger_row(it, user, id))
}

// ## A hidden item

// A sale goes only to its buyer, its reseller's people and the staff, as is proved above and on the
// two lists. So anyone else could only get its item from its review.
pub fn item_in_a_review(
  edit db: State,
  user: User,
  sale_id: Text,
  item: Item,
  id: Text,
) -> ProofOnly<Bool> {
  claim result

  saved = db.sales.get(sale_id) else return proof_only(true)
  if user.role >= Role.staff.rank() or not db.hidden_items.has(sale_id) { return proof_only(true) }
  before = review(db, user, id)
  db.sales.put(sale_id, Sale { ..saved, item })
  proof_only(identical(before, review(db, user, id)))
}

// ## Another party's dispute

// Whether a party has disputed a review, why, and whether that's open, make no difference to the
// review that anyone but its people and the staff is sent.
pub fn dispute_in_a_review(
  edit db: State,
  user: User,
  key: (Text, Text),
  dispute: Dispute,
  waiting: Waiting,
  id: Text,
) -> ProofOnly<Bool> {
  claim result

  own = db.workplaces.get(user.id)
  if user.role >= Role.staff.rank() or own == key.1 { return proof_only(true) }

  // Their own party's dispute stays as open as it was.
  if own is some(party_id)
      and waiting.party_ids.has(party_id)
        != (db.waiting.get(key.0)?.party_ids.has(party_id) == true) {
    return proof_only(true)
  }

  original = copy db
  db.disputes.put(key, dispute)
  db.waiting.put(key.0, waiting)

  // The reviews agree because each of their parts does.
  prove every party_id: Text {
    every kind: PartyKind {
      identical(
        disputes.find(original, user, id, party_id, kind),
        disputes.find(db, user, id, party_id, kind),
      )
    }
  }

  prove access.may_answer(original, user, :dispute, id) == access.may_answer(db, user, :dispute, id)
  (before, after) = (review(original, user, id), review(db, user, id))
  proof_only(identical(before, after))
}

// ## Earlier rulings, and who made the latest

// Neither makes a difference to the review that anyone is sent. Staff read them in `rulings.case`.
pub fn rulings_in_a_review(
  edit db: State,
  user: User,
  key: (Text, Text),
  earlier: Ruling,
  staff_id: Text,
  id: Text,
) -> ProofOnly<Bool> {
  claim result

  saved = db.reviews.get(key.0) else return proof_only(true)
  latest = saved.ruling else return proof_only(true)
  original = copy db
  resigned = Ruling { ..latest, staff_id }
  prove identical(reviews.shown_ruling(latest), reviews.shown_ruling(resigned))
  db.earlier_rulings.put(key, earlier)
  db.reviews.put(key.0, Review { ..saved, ruling: resigned })
  prove every kind: PartyKind {
    db.reviews.row(id)?.stars_for(kind) == original.reviews.row(id)?.stars_for(kind)
  }

  prove access.may_answer(original, user, :dispute, id) == access.may_answer(db, user, :dispute, id)
  prove access.may_answer(original, user, :reply, id) == access.may_answer(db, user, :reply, id)
  (before, after) = (review(original, user, id), review(db, user, id))
  proof_only(identical(before, after))
}
