// Who may see and do what. Queries and mutations ask here, and don't test the user themselves.
import calls { CallError }
import server/backend { User }
import server/private_rows { Private }
import ../share/answers { Answer }
import ../share/party_kinds { PartyKind, Trio }
import ./roles { Role }
import ./state { Canceler, Contact, Party, Reason, Review, Sale, State }

pub fn is_staff(user: User) -> Bool { user.role >= Role.staff.rank() }
pub fn is_admin(user: User) -> Bool { user.role >= Role.admin.rank() }

pub fn works_for(db: State, user: User, party_id: Str) -> Bool {
  db.workplaces.get(user.id) == party_id
}

// What's typed in a form belongs to the party that it named, even if its writer has been moved.
fn check_still_works_for(db: State, user: User, party_id: Str) {
  if not works_for(db, user, party_id) {
    fail calls.forbidden(
      "You no longer work for the partner that this form names, so nothing was saved. You can still copy what you typed."
    )
  }
}

// ## A reseller's sales

const no_such_sale = "There's no such sale among yours."

// Fails unless this user may record a sale in that shop's name.
pub fn check_may_record(db: State, user: User, shop_id: Str) {
  check_still_works_for(db, user, shop_id)
  check_can_sell(db.parties.get(shop_id))
}

// The same, for whichever party they now work for.
pub fn check_has_shop(db: State, user: User) {
  check_can_sell(if db.workplaces.get(user.id) is some(id) { db.parties.get(id) } else { none })
}

fn check_can_sell(party: Party?) {
  if party?.kind != :reseller { fail calls.forbidden("Only a reseller can record a sale.") }
  if party?.is_paused == true {
    fail calls.forbidden("Staff have paused your shop, so it can't record sales.")
  }
}

fn sees_sales_of(db: State, user: User, reseller_id: Str) -> Bool {
  is_staff(user) or works_for(db, user, reseller_id)
}

// Gives the newest first.
pub fn sale_ids(db: State, user: User, reseller_id: Str) -> List<Text> {
  if not sees_sales_of(db, user, reseller_id) or db.parties.get(reseller_id)?.kind != :reseller {
    fail calls.forbidden("Only a reseller and the staff can see that reseller's sales.")
  }

  db.sales.all_with_key(it => it.reseller, reseller_id).reversed().keys()
}

pub fn sale(db: State, user: User, id: Str) -> Sale {
  if db.sales.get(id) is some(saved) and sees_sales_of(db, user, saved.parties.reseller) {
    return saved
  }

  fail calls.not_found(no_such_sale)
}

pub fn buyer_contact(db: State, user: User, sale_id: Str) -> Contact {
  claim if succeeds {
    db.contacts.row(sale_id) is some(row)
      and (user.role >= Role.staff.rank() or db.workplaces.row(user.id) == row.owner)
  }

  if db.contacts.get(sale_id) is some(stored) and sees_sales_of(db, user, stored.owner) {
    return stored.read(private_rows.read_as(stored.owner)) else panic("its owner can read it")
  }

  fail calls.not_found(no_such_sale)
}

// ## A buyer's purchases

// Gives the newest first.
pub fn purchase_ids(db: State, user: User) -> List<Text> {
  claim every id in result {
    db.sales.row(id) is some(row) and db.mailboxes.row(user.id) == row.buyer
  }

  own_mailbox = db.mailboxes.get(user.id) else return []
  db.sales.all_with_key(it => it.buyer, own_mailbox).reversed().keys()
}

pub fn purchase(db: State, user: User, id: Str) -> Sale {
  claim succeeds == (db.sales.row(id) is some(row) and db.mailboxes.row(user.id) == row.buyer)

  if db.sales.get(id) is some(saved) and db.mailboxes.get(user.id) == saved.buyer { return saved }
  fail calls.not_found(
    "That purchase isn't in your name. Sign in with the email address that you gave the reseller."
  )
}

// Returns why its buyer may not review this sale, or none if they may.
pub fn review_refusal(db: State, user: User, id: Str, bought: Sale) -> CallError? {
  // The store's rules would all hold if every review were refused, so this says when one isn't.
  spec own = db.workplaces.row(user.id)
  spec is_outsider =
    own != bought.parties.maker and own != bought.parties.reseller and own != bought.parties.courier
  claim (result is none)
    == (db.reviews.row(id) is none and db.cancellations.row(id) is none and is_outsider)

  if db.reviews.has(id) {
    return calls.invalid("You've already reviewed this purchase.")
  }

  if db.cancellations.has(id) {
    return calls.invalid("This sale was canceled, so it can't be reviewed.")
  }

  if db.workplaces.get(user.id) is some(party_id) and bought.parties.has(party_id) {
    return calls.forbidden("You work for one of this sale's partners, so you can't review it.")
  }

  none
}

// ## Canceling a sale

// This is to mend a slip in typing. With longer, a reseller could head off a bad review.
const reseller_cancel_time = 15m

// Returns the capacity in which this user may cancel the sale now, or fails with why they may not.
pub fn canceler(db: State, user: User, id: Str, now: Moment) -> Canceler {
  saved = db.sales.get(id) else fail calls.not_found(no_such_sale)
  is_buyer = db.mailboxes.get(user.id) == saved.buyer
  if not is_buyer and not sees_sales_of(db, user, saved.parties.reseller) {
    fail calls.not_found(no_such_sale)
  }

  if db.reviews.has(id) {
    fail calls.invalid("This sale has been reviewed, so it can't be canceled.")
  }

  if db.cancellations.has(id) { fail calls.invalid("This sale has already been canceled.") }

  if is_buyer { return :buyer }
  if is_staff(user) { return :staff }
  if now < saved.recorded_at + reseller_cancel_time { return :reseller }
  fail calls.forbidden(
    "A sale can only be canceled in its first 15 minutes. Ask the staff to do it."
  )
}

// ## Reviews

// Every member may read every review.
pub fn review(db: State, id: Str) -> Review {
  db.reviews.get(id) else fail calls.not_found("There's no such review.")
}

// Returns which of a sale's parties this user works for, if any.
pub fn own_kind(db: State, user: User, ids: Trio<Text>) -> PartyKind? {
  for kind in PartyKind.all {
    if works_for(db, user, ids.of(kind)) { return kind }
  }

  none
}

// ## What staff have hidden

// Once a comment is hidden, not even its author may read it.
pub fn may_read_comment(db: State, user: User, review_id: Str) -> Bool {
  is_staff(user) or not db.hidden_comments.has(review_id)
}

// An item has two rules, and they differ on purpose. On a review's card, a hidden item is for staff
// alone, so that its buyer and its reseller see that card as other members do.
pub fn may_read_item_on_card(db: State, user: User, review_id: Str) -> Bool {
  is_staff(user) or not db.hidden_items.has(review_id)
}

// The buyer and the reseller's people still read it in their own sale, so their searches find it.
pub fn may_search_item(db: State, user: User, review_id: Str, sold: Sale) -> Bool {
  may_read_item_on_card(db, user, review_id)
    or db.mailboxes.get(user.id) == sold.buyer
    or works_for(db, user, sold.parties.reseller)
}

// ## Replying and disputing

// Fails unless this user may answer the review that way, in that party's name.
pub fn check_may_answer(db: State, user: User, answer: Answer, review_id: Str, party_id: Str) {
  check_still_works_for(db, user, party_id)
  saved = review(db, review_id)
  receives_stars = PartyKind.all.any(kind => {
    saved.parties.of(kind) == party_id and saved.stars_for(kind) is not none
  })

  if not receives_stars {
    fail match answer {
      :reply => calls.forbidden("Only a partner who received these stars can reply.")
      :dispute => calls.forbidden("Only a partner who receives these stars can dispute them.")
    }
  }

  match answer {
    :reply => if db.replies.has((review_id, party_id)) {
      fail calls.invalid("You or a colleague have already replied.")
    }
    :dispute => if db.disputes.has((review_id, party_id)) {
      fail calls.invalid("You or a colleague have already disputed this review.")
    }
  }
}

// Whether they may do so for the party that they now work for.
pub fn may_answer(db: State, user: User, answer: Answer, review_id: Str) -> Bool {
  party_id = db.workplaces.get(user.id) else return false
  check_may_answer(db, user, answer, review_id, party_id) catch _ { return false }
  true
}

pub fn may_remove_reply(db: State, user: User, party_id: Str) -> Bool {
  is_staff(user) or works_for(db, user, party_id)
}

// ## Reading disputes, and ruling

// Returns the reason and the time of a party's dispute, or none if there's none that this user may
// know of.
pub fn dispute(db: State, user: User, review_id: Str, party_id: Str) -> (Reason, Moment)? {
  claim (result is not none)
    == (db.disputes.row((review_id, party_id)) is not none
      and (user.role >= Role.staff.rank() or db.workplaces.row(user.id) == party_id))
  claim if result is some((given, _)) and db.disputes.row((review_id, party_id)) is some(row) {
    row.reason == Private(row.reason.owner, given)
  }

  if not is_staff(user) and not works_for(db, user, party_id) { return none }
  saved = try db.disputes.get((review_id, party_id))
  reader = private_rows.read_as(saved.reason.owner)
  reason = saved.reason.read(reader) else panic("its owner can read it")
  (reason, saved.written_at)
}

// Gives the notes of the rulings that a later one has replaced, which only staff may read.
pub fn earlier_notes(db: State, user: User, review_id: Str) -> List<Text> {
  claim every note: Text {
    result.has(note)
      == (user.role >= Role.staff.rank() and any key: (Text, Text) {
        key.0 == review_id and db.earlier_rulings.row(key)?.note == note
      })
  }

  if not is_staff(user) { return [] }
  db.earlier_rulings.all().under(review_id).values().map(it => Text(it.note))
}

// Returns why this member of staff may not rule on the review, or none if they may.
pub fn ruling_refusal(db: State, staff_id: Str, review_id: Str) -> CallError? {
  claim if succeeds { (result is none) == is_impartial(db, staff_id, review_id) }

  reviewed = db.sales.get(review_id) else panic("a sale is never removed")
  if db.mailboxes.get(staff_id) == reviewed.buyer {
    return calls.forbidden("You wrote this review, so you can't rule on it.")
  }

  ids = review(db, review_id).parties
  if db.workplaces.get(staff_id) is some(party_id) and ids.has(party_id) {
    return calls.forbidden("You work for one of this sale's partners, so you can't rule on it.")
  }

  if PartyKind.all.any(kind => db.disputes.get((review_id, ids.of(kind)))?.user_id == staff_id) {
    return calls.forbidden("You disputed this review, so you can't rule on it.")
  }

  none
}

// The user didn't write or dispute the review, and works for none of its parties.
pub spec fn is_impartial(db: State, user_id: Text, review_id: Text) -> Bool {
  db.sales.row(review_id) is some(bought)
    and db.reviews.row(review_id) is some(saved)
    and db.mailboxes.row(user_id) != bought.buyer
    and every kind: PartyKind {
      db.workplaces.row(user_id) != saved.parties.of(kind)
        and db.disputes.row((review_id, saved.parties.of(kind)))?.user_id != user_id
    }
}
