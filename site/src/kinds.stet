// What each kind of party is called.
import messages { translate }
import ../../share/party_kinds { PartyKind }

pub fn label(kind: PartyKind) -> Text {
  match kind {
    :maker => translate("Maker")
    :reseller => translate("Reseller")
    :courier => translate("Courier")
  }
}

pub fn plural(kind: PartyKind) -> Text {
  match kind {
    :maker => translate("Makers")
    :reseller => translate("Resellers")
    :courier => translate("Couriers")
  }
}
