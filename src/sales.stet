// A reseller's sales, as she and the staff see them.
import calls
import email { Email }
import fields
import server/backend { Now, Tx, User }
import server/jobs { Queue }
import server/private_rows { Private }
import ../share/charging { Stars }
import ../share/party_kinds { PartyKind, Trio }
import ./access
import ./mailbox
import ./parties { Party }
import ./review_mail { ReviewRequests }
import ./reviews { Review }
import ./roles { Role }
import ./state { Contact, Item, Name, State }

pub type Canceler = state.Canceler
pub type Status = waiting | reviewed | struck_out | canceled

// `reseller_id` is the shop that the form named.
pub data NewSale {
  buyer_name: Name,
  buyer_email: Email,
  item: Item,
  maker_id: Text,
  reseller_id: Text,
  courier_id: Text,
}

pub data Sale {
  key id: Text,
  item: Text,
  parties: Trio<Party>,
  buyer_name: Text,
  buyer_email: Text,
  recorded_at: Moment,
  status: Status,
  review: Review?,
  canceled_by: Canceler?,
}

// A ledger has every sale, so that the page can search them, and its rows are kept small.
// `own_stars` is what the reseller received.
pub data LedgerRow {
  key id: Text,
  item: Text,
  buyer_name: Text,
  buyer_email: Text,
  maker: Text,
  courier: Text,
  recorded_at: Moment,
  status: Status,
  own_stars: Stars?,
}

pub LedgerRow is fields.Fields

pub data Ledger { reseller: Party, may_record: Bool, sales: List<LedgerRow> }

fn shown(db: State, user: User, id: Str) -> Sale {
  buyer = access.buyer_contact(db, user, id)
  saved = access.sale(db, user, id)
  Sale {
    id,
    item: saved.item,
    parties: parties.find_all(db, saved.parties),
    buyer_name: buyer.name,
    buyer_email: buyer.email,
    recorded_at: saved.recorded_at,
    status: status_of(db, id),
    review: reviews.of_sale(db, user, id),
    canceled_by: db.cancellations.get(id),
  }
}

pub fn ledger_row(db: State, user: User, id: Str) -> LedgerRow {
  claim if succeeds { result.id == id }

  // Here a reseller sees whether a late parcel counted against her.
  claim if succeeds { result.own_stars == db.reviews.row(id)?.stars_for(:reseller) }
  claim if succeeds {
    (result.status is :struck_out)
      == (db.reviews.row(id) is some(review) and review.is_struck_out())
  }

  (saved, buyer) = (access.sale(db, user, id), access.buyer_contact(db, user, id))
  LedgerRow {
    id,
    item: saved.item,
    buyer_name: buyer.name,
    buyer_email: buyer.email,
    maker: parties.find(db, saved.parties.maker).full_name(),
    courier: parties.find(db, saved.parties.courier).full_name(),
    recorded_at: saved.recorded_at,
    status: status_of(db, id),
    own_stars: db.reviews.get(id)?.stars_for(:reseller),
  }
}

fn status_of(db: State, id: Str) -> Status {
  if db.reviews.get(id) is some(review) {
    if review.charges() is none { :struck_out } else { :reviewed }
  } else if db.cancellations.has(id) {
    :canceled
  } else {
    :waiting
  }
}

// Gives a reseller's sales, newest first. With no id, that's the reseller whom the user works for.
export query ledger(user: User, db: State, wanted_id: Text?) -> Ledger {
  // It has just one reseller's sales, and goes only to her people and the staff.
  claim if succeeds {
    (user.role >= Role.staff.rank() or db.workplaces.row(user.id) == result.reseller.id)
      and every id: Text {
        (any row in result.sales { row.id == id })
          == (db.sales.row(id)?.parties.reseller == result.reseller.id)
      }
  }

  reseller_id = wanted_id else db.workplaces.get(user.id) else ""
  sales = access.sale_ids(db, user, reseller_id).map(id => ledger_row(db, user, id))
  reseller = parties.find(db, reseller_id)
  Ledger {
    reseller,
    may_record: access.works_for(db, user, reseller_id) and not reseller.is_paused,
    sales,
  }
}

export query one(user: User, db: State, id: Text) -> Sale { shown(db, user, id) }

// The makers and couriers that this reseller can put on a new sale.
export query suppliers(user: User, db: State) -> List<Party> {
  access.check_has_shop(db, user)
  parties.all(db).filter(party => party.kind is not :reseller and not party.is_paused)
}

export mutation record(user: User, edit db: State, edit tx: Tx, sale: NewSale) -> Text {
  // It's accepted just when the user works for the shop that it names, all three parties are
  // active, and the buyer isn't from that shop.
  spec shop = sale.reseller_id
  spec buyer_account = (old tx).members.by_name("{sale.buyer_email}")
  claim succeeds
    == (db.workplaces.row(user.id) == shop
      and db.is_active(shop, :reseller)
      and db.is_active(sale.maker_id, :maker)
      and db.is_active(sale.courier_id, :courier)
      and not (buyer_account is some(account) and db.workplaces.row(account.id) == shop))

  // What's saved is what was typed, and the buyer's details belong to that shop.
  claim if succeeds {
    db.sales.row(result) is some(saved)
      and saved.item == sale.item
      and saved.parties == Trio { maker: sale.maker_id, reseller: shop, courier: sale.courier_id }
      and saved.buyer == mailbox.of("{sale.buyer_email}")
      and db.contacts.row(result)
        == Private(shop, Contact { name: sale.buyer_name, email: "{sale.buyer_email}" })
  }

  // No other shop gets the sale, or the buyer's details.
  claim if succeeds {
    db.sales.differs_only_at((old db).sales, result)
      and db.contacts.differs_only_at((old db).contacts, result)
  }

  reseller_id = sale.reseller_id
  access.check_may_record(db, user, reseller_id)
  check_available(db, sale.maker_id, :maker)
  check_available(db, sale.courier_id, :courier)

  address: Text = "{sale.buyer_email}"
  if tx.members.by_name(address) is some(buyer) and db.workplaces.get(buyer.id) == reseller_id {
    fail calls.invalid(
      "The buyer can't be you, or anyone else from your shop.",
      field: "buyer_email",
    )
  }

  id = tx.new_id()
  db.sales.insert(id, state.Sale {
    item: sale.item,
    parties: Trio { maker: sale.maker_id, reseller: reseller_id, courier: sale.courier_id },
    buyer: mailbox.of(address),
    recorded_at: tx.now,
  })

  db.contacts.insert(id, Private(reseller_id, Contact { name: sale.buyer_name, email: address }))
  ReviewRequests {}.add(edit tx, reseller_id, id)
  id
}

fn check_available(db: State, id: Str, kind: PartyKind) {
  if not db.is_active(id, kind) {
    fail calls.invalid(
      "That partner isn't taking new sales. Choose another.",
      field: "{kind.name}_id",
    )
  }
}

export query may_cancel(user: User, now: Now, db: State, id: Text) -> Bool {
  _ = access.canceler(db, user, id, now) catch _ { return false }
  true
}

// The buyer calls this too, for a sale that isn't theirs.
export mutation cancel(user: User, edit db: State, edit tx: Tx, id: Text) {
  // The store's rules say who may not cancel, and this says that everyone else can.
  spec is_open = (old db).reviews.row(id) is none and (old db).cancellations.row(id) is none
  claim succeeds
    == (is_open
      and db.sales.row(id) is some(sale)
      and (db.mailboxes.row(user.id) == sale.buyer
        or user.role >= Role.staff.rank()
        or (db.workplaces.row(user.id) == sale.parties.reseller
          and tx.now < sale.recorded_at + 15m)))
  claim if succeeds { db.cancellations.row(id) is not none }

  db.cancellations.insert(id, access.canceler(db, user, id, tx.now))
}
