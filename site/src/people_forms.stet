// The staff's forms for inviting someone, and for saying whom they work for.
import editing { Draft }
import messages { translate }
import text_search
import widgets/combobox
import widgets/dialog
import ../../src/parties { Party }
import ../../src/people { Person }
import ../../src/roles { Role }
import ./form_parts { Field, FormButtons }
import ./kinds
import ./party_parts { full_name }

pub fn role_label(role: Role) -> Text {
  match role {
    :member => translate("Member")
    :staff => translate("Staff")
    :admin => translate("Admin")
  }
}

pub view InviteDialog(is_admin: Bool, on.close) {
  live everyone = Server.parties.list()
  var search = ""

  <dialog.Dialog aria-label={translate("New invitation")} on.close={on.close()}>
    <form
      on.submit={
        // allow(unchecked-edit): This form starts blank, and only its options come from the server.
        await Server.people.invite(form)
        on.close()
      }
    >
      <h2>{translate("New invitation")}</h2>
      <Field label={translate("Their name")} name="name" required autocomplete="off"/>
      <Field
        label={translate("Their email")}
        name="email"
        type="email"
        required
        autocomplete="off"
      />
      <label>
        {translate("The partner they work for, if any")}
        <combobox.SearchableSelect
          name="party_id"
          options={@everyone.map(all => matching(all, @search))}
          on.search={@search = value}
        />
      </label>
      <label>
        {translate("Their role")}
        <select name="role">
          for role in Role.all if is_admin or role is :member {
            <option value={role}>{role_label(role)}</option>
          }
        </select>
      </label>
      if is_admin {
        <small class="muted">
          {translate("An admin can demote or disable any other admin, including you.")}
        </small>
      }
      <footer>
        <button type="button" on.click={on.close()}>{translate("Cancel")}</button>
        <button class="primary">{translate("Send the invitation")}</button>
      </footer>
    </form>
  </dialog.Dialog>
}

pub view WorkplaceDialog(person: Person, on.close) {
  live everyone = Server.parties.list()
  var draft = Draft.of(person.workplace?.id)
  var search = ""

  <dialog.Dialog aria-label={person.name} on.close={on.close()}>
    <form
      edits={edit @draft}
      key={person.id}
      on.submit={
        await Server.people.set_workplace(person.id, form)
        on.close()
      }
    >
      <h2>{person.name}</h2>
      <label>
        {translate("The partner they work for, if any")}
        <combobox.SelectField
          value={edit @draft}
          saved={person.workplace.map(option_for)}
          options={@everyone.map(all => matching(all, @search))}
          on.search={@search = value}
        />
      </label>
      <FormButtons on.cancel={on.close()}/>
    </form>
  </dialog.Dialog>
}

fn matching(everyone: [Party], search: Str) -> List<combobox.Option> {
  everyone.map(option_for).filter(option => text_search.contains(option.label, search))
}

fn option_for(party: Party) -> combobox.Option {
  combobox.Option { value: party.id, label: "{full_name(party)} ({kinds.label(party.kind)})" }
}
