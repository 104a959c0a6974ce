// A dispute under a review.
import locale
import messages { translate }
import ../../src/disputes { Dispute }
import ../../src/parties { Party }
import ./party_parts { PartyChip }

pub view DisputeView(dispute: Dispute, party: Party) {
  <div class="dispute kind-{party.kind.name}">
    <div class="row">
      <PartyChip party={party}/>
      <span class="badge" class.warning={dispute.is_open}>
        {if dispute.is_open { translate("Open dispute") } else { translate("Answered dispute") }}
      </span>
      <small class="muted">{locale.moment_date(dispute.written_at)}</small>
    </div>
    <p class="words">{dispute.reason}</p>
  </div>
}
