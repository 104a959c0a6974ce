// The ratings of every maker, reseller and courier.
import fields
import icons { Icon }
import messages { translate }
import extra/data_table
import widgets/tabs
import ../../share/party_kinds { PartyKind }
import ../../share/rating { Rating }
import ../../src/account
import ../../src/parties { Party }
import ../../src/ratings { Standing }
import ./kinds { KindTile }
import ./layout { Shell }
import ./party_forms { NewPartyDialog }
import ./setup_steps { SetupSteps }
import ./stars { Average }

// A table sorts by fields, so each figure has one.
data Row { party: Party, rating: Rating, tenths: Int?, counted: Int, spared: Int, lost: Int }

Row is fields.Fields

fn row_for(standing: Standing) -> Row {
  Standing { party, rating: own, spared } = standing
  Row {
    party,
    rating: own,
    tenths: own.tenths(),
    counted: own.review_count(),
    spared: spared.review_count(),
    lost: own.stars_lost(),
  }
}

view RatingsScreen(edit kind: PartyKind = :reseller) at "/ratings" in Shell {
  live me = await Server.account.me()
  live board = await Server.ratings.board()
  var is_adding = false

  <title>{translate("Ratings")}</title>
  <header>
    <hgroup>
      <h1>{translate("Ratings")}</h1>
      <p>{translate("Each partner is rated only on what they answer for.")}</p>
    </hgroup>
    if @me.is_staff {
      <button class="primary" on.click={@is_adding = true}>
        <Icon name={icons.plus}/>{translate("Add a partner")}
      </button>
    }
  </header>
  if @me.is_staff { <SetupSteps/> }
  <Losses board={@board}/>
  <tabs.Tabs
    id="kinds"
    aria-label={translate("Kinds of partner")}
    items={PartyKind.all}
    selected={@kind}
    on.select={@kind = value}
  >
    view label(tab) { {kinds.plural(tab)} }
  </tabs.Tabs>
  <tabs.Panel id="kinds" class="stack">
    <RatingsTable
      key={@kind}
      kind={@kind}
      rows={@board.filter(it => it.party.kind == @kind).map(row_for)}
    />
  </tabs.Panel>
  if @is_adding {
    <NewPartyDialog suggested={@kind} on.add={@kind = value} on.close={@is_adding = false}/>
  }
}

fn stars_lost(board: [Standing], kind: PartyKind) -> Int {
  board.filter(it => it.party.kind == kind).sum(it => it.rating.stars_lost())
}

view Losses(board: [Standing]) {
  live total = board.sum(it => it.rating.stars_lost())

  if @total > 0 {
    <section class="card stack losses">
      <hgroup>
        <h2>{translate("Whose stars were lost")}</h2>
        <p>{translate("Every star short of five, under each partner that it was charged to.")}</p>
      </hgroup>
      <div class="band">
        for kind in PartyKind.all if stars_lost(board, kind) > 0 {
          <span
            class="kind-{kind.name}"
            style.width="{100 * stars_lost(board, kind) / @total}%"
          ></span>
        }
      </div>
      <ul class="row legend">
        for kind in PartyKind.all {
          <li>
            <KindTile kind={kind}/>
            <p>
              <small class="muted">{kinds.plural(kind)}</small>
              <strong>{stars.in_words(stars_lost(board, kind))}</strong>
            </p>
          </li>
        }
      </ul>
    </section>
  }
}

view RatingsTable(kind: PartyKind, rows: List<Row>) {
  live columns = [
    data_table.column("party.name", kinds.label(kind)),
    data_table.column("party.town", translate("Town")),
    data_table.column("tenths", translate("Rating"), cell_class: "card-top", searchable: false),
    data_table.column("counted", translate("Reviews counted"), searchable: false),
    data_table.column("lost", translate("Stars lost"), cell_class: "wide-only", searchable: false),
    data_table.column(
      "spared",
      translate("Charged to others"),
      cell_class: "wide-only",
      searchable: false,
    ),
  ]
  live table = data_table.table(rows, row => row.party.id, @columns, default_sort: "-tenths")

  <div><data_table.Search table={@table}/></div>
  <data_table.Table
    table={@table}
    label={kinds.plural(kind)}
    empty={translate("Staff haven't added any yet.")}
  >
    view cell(row, field) {
      match field {
        "party.name" => {
          <a class="row-link" href="/partners/{row.party.id}">{row.party.name}</a>
          if row.party.is_paused {
            " " <span class="badge warning">{translate("Paused")}</span>
          }
        }
        "tenths" => <Average rating={row.rating}/>
        else => "{@table.cell_text(row, field)}"
      }
    }
  </data_table.Table>
  <data_table.Footer table={@table}/>
}
