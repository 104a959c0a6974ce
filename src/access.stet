// Who may see and do what. Queries and mutations ask here, and don't test the user themselves.
import calls
import server/backend { User }
import server/private_rows
import ./roles { Role }
import ./state { Contact, Sale, State }

pub fn is_staff(user: User) -> Bool { user.role >= Role.staff.rank() }
pub fn is_admin(user: User) -> Bool { user.role >= Role.admin.rank() }

pub fn works_for(db: State, user: User, party_id: Str) -> Bool {
  db.workplaces.get(user.id) == party_id
}

// ## A reseller's sales

const no_such_sale = "There's no such sale among yours."

// Returns the id of the reseller in whose name this user may record a sale.
pub fn own_shop(db: State, user: User) -> Text {
  if db.workplaces.get(user.id) is some(id)
      and db.parties.get(id) is some(party)
      and party.kind is :reseller {
    if party.is_paused {
      fail calls.forbidden("Staff have paused your shop, so it can't record sales.")
    }

    return id
  }

  fail calls.forbidden("Only a reseller can record a sale.")
}

fn sees_sales_of(db: State, user: User, reseller_id: Str) -> Bool {
  is_staff(user) or works_for(db, user, reseller_id)
}

// Gives the newest first.
pub fn sale_ids(db: State, user: User, reseller_id: Str) -> List<Text> {
  if not sees_sales_of(db, user, reseller_id) or db.parties.get(reseller_id)?.kind != :reseller {
    fail calls.forbidden("Only a reseller and the staff can see that reseller's sales.")
  }

  db.sales.all_with_key(it => it.reseller, reseller_id).reversed().keys()
}

pub fn sale(db: State, user: User, id: Str) -> Sale {
  if db.sales.get(id) is some(saved) and sees_sales_of(db, user, saved.parties.reseller) {
    return saved
  }

  fail calls.not_found(no_such_sale)
}

pub fn buyer_contact(db: State, user: User, sale_id: Str) -> Contact {
  claim if succeeds {
    db.contacts.row(sale_id) is some(row)
      and (user.role >= Role.staff.rank() or db.workplaces.row(user.id) == row.owner)
  }

  if db.contacts.get(sale_id) is some(stored) and sees_sales_of(db, user, stored.owner) {
    return stored.read(private_rows.read_as(stored.owner)) else panic("its owner can read it")
  }

  fail calls.not_found(no_such_sale)
}
