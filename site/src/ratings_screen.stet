// Every maker, reseller and courier.
import icons { Icon }
import messages { translate }
import extra/data_table
import widgets/tabs
import ../../share/party_kinds { PartyKind }
import ../../src/account
import ../../src/parties { Party }
import ./kinds
import ./layout { Shell }
import ./party_forms { NewPartyDialog }

view RatingsScreen(edit kind: PartyKind = :reseller) at "/" in Shell {
  live me = await Server.account.me()
  live everyone = await Server.parties.list()
  var is_adding = false

  <title>{translate("Ratings")}</title>
  <header>
    <hgroup>
      <h1>{translate("Ratings")}</h1>
      <p>{translate("Each partner is rated only on what they answer for.")}</p>
    </hgroup>
    if @me.is_staff {
      <button class="primary" on.click={@is_adding = true}>
        <Icon name={icons.plus}/>{translate("Add a partner")}
      </button>
    }
  </header>
  <tabs.Tabs
    id="kinds"
    aria-label={translate("Kinds of partner")}
    items={PartyKind.all}
    selected={@kind}
    on.select={@kind = value}
  >
    view label(tab) { {kinds.plural(tab)} }
  </tabs.Tabs>
  <tabs.Panel id="kinds" class="stack">
    <RatingsTable key={@kind} kind={@kind} rows={@everyone.filter(party => party.kind == @kind)}/>
  </tabs.Panel>
  if @is_adding {
    <NewPartyDialog suggested={@kind} on.add={@kind = value} on.close={@is_adding = false}/>
  }
}

view RatingsTable(kind: PartyKind, rows: List<Party>) {
  live columns = [
    data_table.column("name", kinds.label(kind)),
    data_table.column("town", translate("Town")),
  ]
  live table = data_table.table(rows, row => row.id, @columns)

  <data_table.Search table={@table}/>
  <data_table.Table
    table={@table}
    label={kinds.plural(kind)}
    empty={translate("Staff haven't added any yet.")}
  >
    view cell(row, field) {
      match field {
        "name" => <a class="row-link" href="/">{row.name}</a>
        else => "{@table.cell_text(row, field)}"
      }
    }
  </data_table.Table>
  <data_table.Footer table={@table}/>
}
