// The staff's forms for a party.
import messages { translate }
import widgets/dialog
import ../../share/party_kinds { PartyKind }
import ../../src/parties { PartyDetails }
import ./kinds { KindOptions }
import ./layout { Field, FormButtons }

pub view NewPartyDialog(suggested: PartyKind, on.add: PartyKind, on.close) {
  action add(kind: PartyKind, details: PartyDetails) {
    skip if running

    _ = await Server.parties.add(kind, details)
    await on.add(kind)
    await on.close()
  }

  <dialog.Dialog aria-label={translate("New partner")} on.close={on.close()}>
    <form on.submit={add(form)}>
      <h2>{translate("New partner")}</h2>
      <label>
        {translate("Kind")}
        <select name="kind" value={suggested.name}>
          <KindOptions/>
        </select>
      </label>
      <Field label={translate("Business name")} name="name" required autocomplete="off" autofocus/>
      <Field label={translate("Town")} name="town" autocomplete="off"/>
      <FormButtons on.cancel={on.close()}/>
    </form>
  </dialog.Dialog>
}
