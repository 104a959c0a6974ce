// What each kind of party is called, and how it looks. Its color is in style.css.
import icons { Icon }
import messages { translate }
import ../../share/party_kinds { PartyKind }

pub fn label(kind: PartyKind) -> Text {
  match kind {
    :maker => translate("Maker")
    :reseller => translate("Reseller")
    :courier => translate("Courier")
  }
}

pub fn plural(kind: PartyKind) -> Text {
  match kind {
    :maker => translate("Makers")
    :reseller => translate("Resellers")
    :courier => translate("Couriers")
  }
}

pub view KindIcon(kind: PartyKind) {
  match kind {
    :maker => <Icon name={icons.factory}/>
    :reseller => <Icon name={icons.store}/>
    :courier => <Icon name={icons.truck}/>
  }
}

// The icon on a tile of the kind's color.
pub view KindTile(kind: PartyKind) {
  <span class="tile kind-{kind.name}"><KindIcon kind={kind}/></span>
}

pub view KindOptions() {
  for kind in PartyKind.all { <option value={kind.name}>{label(kind)}</option> }
}
