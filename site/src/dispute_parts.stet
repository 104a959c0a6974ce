// The disputes under a review, and the form for adding one.
import locale
import messages { translate }
import ../../src/disputes { Dispute }
import ../../src/parties { Party }
import ./kinds { InNameOf, PartyChip }

pub view DisputeView(dispute: Dispute, party: Party) {
  <div class="dispute kind-{party.kind.name}">
    <div class="row">
      <PartyChip party={party}/>
      <span class="badge" class.warning={dispute.is_open}>
        {if dispute.is_open { translate("Open dispute") } else { translate("Answered dispute") }}
      </span>
      <small class="muted">{locale.moment_date(dispute.written_at)}</small>
    </div>
    <p class="words">{dispute.reason}</p>
  </div>
}

pub view DisputeForm(review_id: Str, party: Party, on.close) {
  <form
    key={(review_id, party.id)}
    on.submit={
      // allow(unchecked-edit): This form starts blank, and only names its party.
      await Server.disputes.add(review_id, party.id, form)
      on.close()
    }
  >
    <InNameOf party={party}/>
    <div>
      <label>
        {translate("Your reason, which only the staff and your colleagues can read")}
        <textarea name="reason" rows="2" required autofocus></textarea>
      </label>
    </div>
    <small class="muted">
      {translate(
        "Your business can dispute this review once. It counts as before unless staff rule otherwise."
      )}
    </small>
    <div class="row">
      <button class="primary">{translate("Send the dispute")}</button>
      <button type="button" on.click={on.close()}>{translate("Cancel")}</button>
    </div>
  </form>
}
