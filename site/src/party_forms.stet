// The staff's forms for a party.
import messages { translate }
import widgets/dialog
import ../../share/party_kinds { PartyKind }
import ../../src/parties { PartyDetails }
import ./kinds
import ./layout { Field }

pub view NewPartyDialog(suggested: PartyKind, on.add: PartyKind, on.close) {
  action add(kind: PartyKind, details: PartyDetails) {
    skip if running

    _ = await Server.parties.add(kind, details)
    await on.add(kind)
    await on.close()
  }

  <dialog.Dialog aria-label={translate("New partner")} on.close={on.close()}>
    <form on.submit={add(form)}>
      <h2>{translate("New partner")}</h2>
      <label>
        {translate("Kind")}
        <select name="kind" value={suggested.name}>
          for kind in PartyKind.all { <option value={kind.name}>{kinds.label(kind)}</option> }
        </select>
      </label>
      <Field label={translate("Business name")} name="name" required autocomplete="off" autofocus/>
      <Field label={translate("Town")} name="town" autocomplete="off"/>
      <footer>
        <button type="button" on.click={on.close()}>{translate("Cancel")}</button>
        <button class="primary">{translate("Add")}</button>
      </footer>
    </form>
  </dialog.Dialog>
}
