// The parts of a sale that its reseller and its buyer both see.
import icons { Icon }
import messages { translate }
import widgets/dialog
import ../../share/charging { Stars }
import ../../share/party_kinds { PartyKind, Trio }
import ../../src/parties { Party }
import ../../src/sales
import ./kinds { KindTile }
import ./party_parts { full_name }
import ./stars { StarRow }

// `outcome` draws what goes under each name.
pub view SaleParties(parties: Trio<Party>, outcome: view(PartyKind)) {
  <ul class="trio">
    for kind in PartyKind.all {
      <li class="kind-{kind.name}">
        <KindTile kind={kind}/>
        <div class="who">
          <small>{kinds.label(kind)}</small>
          <a href="/partners/{parties.of(kind).id}">{full_name(parties.of(kind))}</a>
        </div>
        outcome(kind)
      </li>
    }
  </ul>
}

// What one party gets from a review.
pub view Received(stars: Stars?) {
  if stars is some(count) {
    <span class="outcome rated"><StarRow stars={count}/></span>
  } else {
    <span class="outcome spared"><Icon name={icons.shield_check}/>{translate("Not counted")}</span>
  }
}

pub view CancelButton(sale_id: Str, label: Str) {
  action cancel() {
    skip if running

    is_sure = await dialog.confirm(
      translate("Cancel this sale?"),
      detail: translate("Nobody will be able to review it. This can't be undone."),
      accept: translate("Yes, cancel it"),
      decline: translate("Keep it"),
      is_destructive: true,
    )
    if is_sure { await Server.sales.cancel(sale_id) }
  }

  <button class="end" on.click={cancel()}>{label}</button>
}
