// A reseller's list of sales. Staff open anyone's, by naming the reseller in the address.
import icons { Icon }
import locale
import messages { translate }
import extra/data_table
import ../../src/sales { LedgerRow, Status }
import ./layout { Shell }
import ./party_parts { full_name }
import ./ruling_parts { StruckOutBadge }
import ./stars { StarRow }

view SalesScreen(reseller: Text? = none) at "/sales" in Shell {
  live ledger = await Server.sales.ledger(reseller)
  live columns = [
    data_table.column("item", translate("Item"), cell_class: "wrap"),
    data_table.column("buyer_name", translate("Buyer"), also_shows: ["buyer_email"]),
    data_table.column("maker", translate("Maker"), filter: true, cell_class: "wide-only"),
    data_table.column("courier", translate("Courier"), filter: true, cell_class: "wide-only"),
    data_table.column("recorded_at", translate("Recorded")),
    data_table.column("status", translate("Review"), options: Status.all.map(filter_option)),
  ]
  live table = data_table.table(@ledger.sales, sale => sale.id, @columns)

  <title>{translate("Sales")}</title>
  <header>
    <hgroup><h1>{translate("Sales")}</h1><p>{full_name(@ledger.reseller)}</p></hgroup>
    if @ledger.may_record {
      <a class="button primary" href="/sales/new">
        <Icon name={icons.plus}/>{translate("Record a sale")}
      </a>
    }
  </header>
  if @ledger.reseller.is_paused {
    <p class="alert warning">
      {translate("Staff have paused this partner, so it can't be on a new sale.")}
    </p>
  }
  <data_table.DataTable
    table={@table}
    label={translate("Recorded sales")}
    empty={translate("No sales have been recorded yet.")}
  >
    view cell(sale, field) {
      match field {
        "item" => <a class="row-link" href="/sales/{sale.id}">{sale.item}</a>
        "recorded_at" => "{locale.moment_date(sale.recorded_at)}"
        "status" => <Outcome sale={sale}/>
        else => "{@table.cell_text(sale, field)}"
      }
    }
  </data_table.DataTable>
}

fn status_label(status: Status) -> Text {
  match status {
    :waiting => translate("Waiting")
    :reviewed => translate("Reviewed")
    :struck_out => translate("Struck out")
    :canceled => translate("Canceled")
  }
}

fn filter_option(status: Status) -> data_table.FilterOption {
  data_table.FilterOption { value: status.name, label: status_label(status) }
}

// What the sale did to the reseller's own rating.
view Outcome(sale: LedgerRow) {
  if sale.own_stars is some(given) {
    <StarRow stars={given}/>
  } else if sale.status is :reviewed {
    <span class="badge success">
      <Icon name={icons.shield_check}/>{translate("Charged to others")}
    </span>
  } else if sale.status is :struck_out {
    <StruckOutBadge/>
  } else {
    <span class="badge" class.warning={sale.status is :waiting}>{status_label(sale.status)}</span>
  }
}
