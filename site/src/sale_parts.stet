// A sale's three parties, side by side.
import icons { Icon }
import messages { translate }
import ../../share/charging { Stars }
import ../../share/party_kinds { PartyKind, Trio }
import ../../src/parties { Party }
import ./kinds { KindTile }
import ./stars { StarRow }

// `outcome` draws what goes under each name.
pub view SaleParties(parties: Trio<Party>, outcome: view(PartyKind)) {
  <ul class="trio">
    for kind in PartyKind.all {
      <li class="kind-{kind.name}">
        <KindTile kind={kind}/>
        <div class="who">
          <small>{kinds.label(kind)}</small>
          <a href="/partners/{parties.of(kind).id}">{parties.of(kind).name}</a>
        </div>
        outcome(kind)
      </li>
    }
  </ul>
}

// What one party gets from a review.
pub view Received(stars: Stars?) {
  if stars is some(count) {
    <span class="outcome rated"><StarRow stars={count}/></span>
  } else {
    <span class="outcome spared"><Icon name={icons.shield_check}/>{translate("Not counted")}</span>
  }
}
