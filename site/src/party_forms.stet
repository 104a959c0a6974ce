// The staff's forms and buttons for a party.
import calls
import editing { Draft }
import messages { translate }
import widgets/dialog
import ../../share/party_kinds { PartyKind }
import ../../src/parties { Party, PartyDetails }
import ./form_parts { Field, FormButtons }
import ./kinds { KindOptions }

pub view NewPartyDialog(suggested: PartyKind, on.add: PartyKind, on.close) {
  action add(kind: PartyKind, details: PartyDetails) {
    skip if running

    _ = await Server.parties.add(kind, details)
    await on.add(kind)
    await on.close()
  }

  <dialog.Dialog aria-label={translate("New partner")} on.close={on.close()}>
    <form on.submit={add(form)}>
      <h2>{translate("New partner")}</h2>
      <label>
        {translate("Kind")}
        <select name="kind" value={suggested.name}>
          <KindOptions/>
        </select>
      </label>
      <Field label={translate("Business name")} name="name" required autocomplete="off" autofocus/>
      <Field label={translate("Town")} name="town" autocomplete="off"/>
      <FormButtons on.cancel={on.close()}/>
    </form>
  </dialog.Dialog>
}

pub view StaffButtons(party: Party) {
  live decision = calls.deciding_on(party)
  var is_editing = false

  if party.kind is :reseller {
    <a class="button" href="/sales?reseller={party.id}">{translate("See the sales")}</a>
  }
  <button on.click={@is_editing = true}>{translate("Edit")}</button>
  <button on.click={await Server.parties.set_paused(@decision.seen, not party.is_paused)}>
    {if party.is_paused { translate("Resume") } else { translate("Pause") }}
  </button>
  if @is_editing {
    <EditPartyDialog party={party} on.close={@is_editing = false}/>
  }
}

view EditPartyDialog(party: Party, on.close) {
  var draft = Draft.of(PartyDetails { name: party.name, town: party.town })

  <dialog.Dialog aria-label={translate("Edit this partner")} on.close={on.close()}>
    <form
      edits={edit @draft}
      key={party.id}
      on.submit={
        await Server.parties.update(party.id, form)
        on.close()
      }
    >
      <h2>{translate("Edit this partner")}</h2>
      <Field label={translate("Business name")} value={edit @draft.name} required autofocus/>
      <Field label={translate("Town")} value={edit @draft.town}/>
      <FormButtons on.cancel={on.close()}/>
    </form>
  </dialog.Dialog>
}
