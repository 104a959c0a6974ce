// What each kind of party is called, and how it looks. Its color is in style.css.
import icons { Icon }
import messages { translate }
import ../../share/party_kinds { PartyKind }
import ../../share/party_names
import ../../src/parties { Party }

pub fn label(kind: PartyKind) -> Text {
  match kind {
    :maker => translate("Maker")
    :reseller => translate("Reseller")
    :courier => translate("Courier")
  }
}

pub fn plural(kind: PartyKind) -> Text {
  match kind {
    :maker => translate("Makers")
    :reseller => translate("Resellers")
    :courier => translate("Couriers")
  }
}

pub view KindIcon(kind: PartyKind) {
  match kind {
    :maker => <Icon name={icons.factory}/>
    :reseller => <Icon name={icons.store}/>
    :courier => <Icon name={icons.truck}/>
  }
}

// The icon on a tile of the kind's color.
pub view KindTile(kind: PartyKind) {
  <span class="tile kind-{kind.name}"><KindIcon kind={kind}/></span>
}

pub view KindOptions() {
  for kind in PartyKind.all { <option value={kind.name}>{label(kind)}</option> }
}

// A party's name, in its kind's color.
pub view PartyChip(party: Party) {
  <span class="party-chip kind-{party.kind.name}">
    <KindIcon kind={party.kind}/>{full_name(party)}
  </span>
}

// Says on a form whose it is.
pub view InNameOf(party: Party) {
  <div class="row">
    <small class="muted">{translate("In the name of")}</small>
    <PartyChip party={party}/>
  </div>
}

pub fn full_name(party: Party) -> Text { party_names.in_full(party.name, party.town) }
