// What staff and admins do to other people's accounts. Each can change those of a lower rank, and
// admins can also demote or disable each other. Nobody can change their own, so an admin is always
// left. Rank doesn't limit `set_workplace`, but only a member can be given a party.
//
// Nothing here sets a password or an address, since whoever can do that can sign in as anyone, and
// read what's private to them. People choose their own passwords, by a link that's mailed to them.
import calls { Edit }
import fields
import server/backend { After, Staff, Tx }
import server/members
import server/password_reset
import ./account { Name }
import ./account_mail
import ./mailbox
import ./parties { Party }
import ./roles { Role }
import ./state { database, State }

// If the role went to whoever joined first, a stranger could take over a new server. If no admin
// can sign in, a new ADMIN_EMAIL adds another, who can then disable the old ones.
pub fn add_first_admin() {
  members.add_admin_from_env_with(
    "ADMIN_EMAIL",
    "ADMIN_PASSWORD",
    database,
    Role.admin.rank(),
    (draft, admin) => {
      draft.state.names.insert(admin.id, "Admin")
      draft.state.mailboxes.insert(admin.id, mailbox.of(admin.name))
    },
  )
}

pub data Person {
  key id: Text,
  name: Text,
  email: Text,
  role: Role,
  workplace: Party?,
  is_invited: Bool,
  is_disabled: Bool,
  may_change: Bool,
}

pub Person is fields.Fields

export query list(staff: Staff) -> List<Person> {
  database.members().list().items.map(member => Person {
    id: member.id,
    name: account.name_of(database.state(), member.id),
    email: member.name,
    role: roles.with_rank(member.role),
    workplace: parties.workplace_of(database.state(), member.id),
    is_invited: member.invited,
    is_disabled: member.disabled,
    may_change: member.role < staff.role
      or (member.role == staff.role and staff.role >= Role.admin.rank() and member.id != staff.id),
  })
}

// Adds a member, and mails them a link. Until they've used it, inviting them again sends a new one.
// Checking the mail settings needs a port, which a transaction can't use. So this returns `After`,
// and Invitation's `save` is the transaction.
export mutation invite(
  _: Staff,
  name: Name,
  email: Text,
  role: Role,
  party_id: Text? = none,
) -> After<Invitation, ()> {
  account_mail.check_can_send()
  account_mail.check_address(email)
  After(Invitation { name, email, role, party_id })
}

data Invitation { name: Name, email: Text, role: Role, party_id: Text? }

Invitation is backend.Change {
  fn save(self, staff: Staff, edit db: State, edit tx: Tx) {
    claim if succeeds { @role is :member or @party_id is none }

    if @role is not :member {
      roles.check_at_least(staff.role, :admin)
      if @party_id is not none {
        fail calls.invalid(
          "Staff and admins can't work for a partner. Clear the partner first, or invite them as a member."
        )
      }
    }

    member = password_reset.invite(edit tx, @email, members.as_staff(staff), database)
    members.set_role(edit tx, member.id, @role.rank(), members.as_staff(staff), database)
    db.names.put(member.id, @name)
    db.mailboxes.put(member.id, mailbox.of(member.name))
    save_workplace(edit db, tx, member.id, @party_id)
  }
}

// Says which party someone works for, if any.
export mutation set_workplace(
  _staff: Staff,
  edit db: State,
  edit tx: Tx,
  id: Text,
  change: Edit<Text?>,
) -> Text? {
  // Anyone's party can be cleared, even if they're staff, and a member can be given any party.
  claim succeeds
    == ((old tx).members.get(id) is some(member)
      and change.over((old db).workplaces.row(id)) returns typed
      and if typed is some(party) {
        member.role < Role.staff.rank() and db.parties.row(party) is not none
      })

  claim if succeeds {
    change.over((old db).workplaces.row(id)) returns typed and db.workplaces.row(id) == typed
  }

  if tx.members.get(id) is none {
    fail calls.not_found("That person no longer has an account.")
  }

  party_id = change.over(db.workplaces.get(id))
  save_workplace(edit db, tx, id, party_id)
  party_id
}

fn save_workplace(edit db: State, tx: Tx, user_id: Str, party_id: Text?) {
  if party_id is some(id) {
    if tx.members.get(user_id) is some(member) and member.role >= Role.staff.rank() {
      fail calls.invalid(
        "Staff and admins can't work for a partner. An admin has to clear their role first, by making them a member."
      )
    }

    db.workplaces.put(user_id, parties.find(db, id).id)
  } else {
    db.workplaces.remove(user_id)
  }
}

// Removes someone who hasn't accepted, which ends their link and frees their address.
export mutation withdraw(staff: Staff, edit db: State, edit tx: Tx, id: Text) {
  members.withdraw_invitation(edit tx, id, members.as_staff(staff), database)
  db.names.remove(id)
  db.mailboxes.remove(id)
  db.workplaces.remove(id)
}

export mutation set_role(staff: Staff, edit db: State, edit tx: Tx, id: Text, role: Role) {
  claim if succeeds and role is not :member { db.workplaces.row(id) is none }

  roles.check_at_least(staff.role, :admin)
  if role is not :member and db.workplaces.has(id) {
    fail calls.invalid("Staff and admins can't work for a partner. Clear their partner first.")
  }

  members.set_role(edit tx, id, role.rank(), members.as_staff(staff), database)
}

// For someone who has left. They're signed out and can't sign in, and their rows stay.
export mutation set_disabled(
  staff: Staff,
  edit _db: State,
  edit tx: Tx,
  id: Text,
  is_disabled: Bool,
) {
  if is_disabled {
    members.disable(edit tx, id, members.as_staff(staff), database)
  } else {
    members.enable(edit tx, id, members.as_staff(staff), database)
  }
}
