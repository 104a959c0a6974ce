// How one party is named on the page.
import messages { translate }
import ../../share/party_names
import ../../src/parties { Party }
import ./kinds { KindIcon }

pub fn full_name(party: Party) -> Text { party_names.in_full(party.name, party.town) }

// A party's name, in its kind's color.
pub view PartyChip(party: Party) {
  <span class="party-chip kind-{party.kind.name}">
    <KindIcon kind={party.kind}/>{full_name(party)}
  </span>
}

// Says on a form whose it is.
pub view InNameOf(party: Party) {
  <div class="row">
    <small class="muted">{translate("In the name of")}</small>
    <PartyChip party={party}/>
  </div>
}
