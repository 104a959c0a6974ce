// The staff's list of accounts. For anyone else the query is refused, and they get the error page.
import icons { Icon }
import messages { translate }
import extra/data_table
import widgets/menus
import ../../src/account
import ../../src/people { Person }
import ../../src/roles { Role }
import ./layout { Shell }
import ./party_parts { PartyChip }
import ./people_forms { InviteDialog, WorkplaceDialog, role_label }

table Say              | text: Literal? {
  actions(email: Text) | `Actions for {email}`
}

Say is translated

view PeopleScreen() at "/people" in Shell {
  live everyone = await Server.people.list()
  live me = await Server.account.me()
  live columns = [
    data_table.column("name", translate("Name")),
    data_table.column("email", translate("Email")),
    data_table.column("workplace.name", translate("Works for")),
    data_table.column("role", translate("Role")),
    data_table.actions_column(translate("Actions")),
  ]
  live table = data_table.table(@everyone, person => person.id, @columns, default_sort: "name")
  var is_inviting = false

  <title>{translate("People")}</title>
  <header>
    <hgroup>
      <h1>{translate("People")}</h1>
      <p>
        {translate(
          "Anyone can join as a buyer. To record sales or reply to reviews, they have to work for a partner."
        )}
      </p>
    </hgroup>
    <button class="primary" on.click={@is_inviting = true}>
      <Icon name={icons.plus}/>{translate("Invite someone")}
    </button>
  </header>
  <data_table.Search table={@table}/>
  <data_table.Table table={@table} label={translate("Accounts")}>
    view cell(person, field) {
      match field {
        "workplace.name" => if person.workplace is some(party) { <PartyChip party={party}/> }
        "role" => <Standing person={person}/>
        "actions" => <PersonMenu person={person} is_admin={@me.is_admin}/>
        else => "{@table.cell_text(person, field)}"
      }
    }
  </data_table.Table>
  <data_table.Footer table={@table}/>
  if @is_inviting {
    <InviteDialog is_admin={@me.is_admin} on.close={@is_inviting = false}/>
  }
}

view Standing(person: Person) {
  <span>"{role_label(person.role)} "</span>
  if person.is_invited { <span class="badge warning">{translate("Invited")}</span> }
  if person.is_disabled { <span class="badge danger">{translate("Disabled")}</span> }

  // Only an earlier release could save someone as both.
  if person.role is not :member and person.workplace is not none {
    <span class="badge danger">{translate("Staff with a partner")}</span>
  }
}

view PersonMenu(person: Person, is_admin: Bool) {
  var is_placing = false

  <menus.Menu class="ghost icon small" aria-label={say(:actions(person.email))}>
    view label() { <Icon name={icons.ellipsis}/> }
    <menus.MenuItem on.click={@is_placing = true}>
      {translate("Choose their partner")}
    </menus.MenuItem>
    if person.may_change {
      for role in Role.all if is_admin {
        <menus.RadioItem
          checked={role == person.role}
          on.click={await Server.people.set_role(person.id, role)}
        >
          {role_label(role)}
        </menus.RadioItem>
      }
      <menus.MenuItem
        on.click={await Server.people.set_disabled(person.id, not person.is_disabled)}
      >
        {if person.is_disabled { translate("Enable") } else { translate("Disable") }}
      </menus.MenuItem>
      if person.is_invited {
        <menus.MenuItem on.click={await Server.people.withdraw(person.id)}>
          {translate("Withdraw the invitation")}
        </menus.MenuItem>
      }
    }
  </menus.Menu>
  if @is_placing {
    <WorkplaceDialog person={person} on.close={@is_placing = false}/>
  }
}
