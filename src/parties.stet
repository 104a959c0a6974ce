// The makers, resellers and couriers. Staff keep them, and every member may see them.
import calls { Edit, Seen }
import fields
import unicode
import server/backend { Staff, Tx, User }
import ../share/party_kinds { PartyKind, Trio }
import ../share/party_names
import ./likeness
import ./state { Name, State, Town }

pub data PartyDetails { name: Name, town: Town }
pub data Party { key id: Text, kind: PartyKind, name: Name, town: Town, is_paused: Bool }

pub Party is fields.Fields

pub fn Party.full_name(self) -> Text { party_names.in_full(@name, @town) }

fn shown(id: Str, saved: state.Party) -> Party {
  Party { id, kind: saved.kind, name: saved.name, town: saved.town, is_paused: saved.is_paused }
}

fn stored(db: State, id: Str) -> state.Party {
  db.parties.get(id) else fail calls.not_found("There's no such partner.")
}

pub fn find(db: State, id: Str) -> Party { shown(id, stored(db, id)) }

pub fn find_all(db: State, ids: Trio<Text>) -> Trio<Party> {
  Trio {
    maker: find(db, ids.maker),
    reseller: find(db, ids.reseller),
    courier: find(db, ids.courier),
  }
}

pub fn workplace_of(db: State, user_id: Str) -> Party? { find(db, try db.workplaces.get(user_id)) }

// Gives them in the order of their names.
pub fn all(db: State) -> List<Party> {
  db.parties.all()
    .map(row => shown(row.key(), row.value()))
    .sorted_by(party => unicode.name_key(party.name))
}

export query list(_user: User, db: State) -> List<Party> { all(db) }

export mutation add(
  _staff: Staff,
  edit db: State,
  edit tx: Tx,
  kind: PartyKind,
  details: PartyDetails,
) -> Text {
  id = tx.new_id()
  party = state.Party { kind, name: details.name, town: details.town }
  check_no_twin(db, id, party)
  db.parties.insert(id, party)
  id
}

export mutation update(
  _staff: Staff,
  edit db: State,
  id: Text,
  change: Edit<PartyDetails>,
) -> PartyDetails {
  saved = stored(db, id)
  details = change.over(PartyDetails { name: saved.name, town: saved.town })
  party = state.Party { ..saved, name: details.name, town: details.town }
  check_no_twin(db, id, party)
  db.parties.put(id, party)
  details
}

export mutation set_paused(_staff: Staff, edit db: State, seen: Seen<Party>, is_paused: Bool) {
  id = seen.value.id
  saved = stored(db, id)
  seen.check_unchanged(shown(id, saved))
  db.parties.put(id, state.Party { ..saved, is_paused })
}

// A reseller picks a party by its name and town, so a twin would be sent the other's reviews.
fn check_no_twin(db: State, id: Str, party: state.Party) {
  wanted = identity(party)
  for row in db.parties.all() {
    if row.key() != id and identity(row.value()) == wanted {
      fail calls.invalid("That town already has a partner with this name.", field: "name")
    }
  }
}

fn identity(party: state.Party) -> (PartyKind, Text) {
  (party.kind, party_names.in_full(likeness.key(party.name), likeness.key(party.town)))
}
