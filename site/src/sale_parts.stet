// A sale's three parties, side by side.
import ../../share/party_kinds { PartyKind, Trio }
import ../../src/parties { Party }
import ./kinds { KindTile }

// `outcome` draws what goes under each name.
pub view SaleParties(parties: Trio<Party>, outcome: view(PartyKind)) {
  <ul class="trio">
    for kind in PartyKind.all {
      <li class="kind-{kind.name}">
        <KindTile kind={kind}/>
        <div class="who">
          <small>{kinds.label(kind)}</small><span>{parties.of(kind).name}</span>
        </div>
        outcome(kind)
      </li>
    }
  </ul>
}
