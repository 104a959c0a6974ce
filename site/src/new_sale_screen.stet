// The form on which a reseller records a sale.
import messages { translate }
import router
import text_search
import widgets/combobox
import ../../share/party_kinds { PartyKind }
import ../../src/account
import ../../src/parties { Party }
import ../../src/sales
import ./form_parts { Field }
import ./kinds
import ./layout { Shell }
import ./party_parts { InNameOf, full_name }

view NewSaleScreen() at "/sales/new" in Shell {
  live suppliers = await Server.sales.suppliers()
  live me = await Server.account.me()

  // The form keeps the shop that she worked for when she opened it.
  var shop = @me.workplace

  <title>{translate("New sale")}</title>
  <div class="stack sheet">
    <hgroup>
      <h1>{translate("New sale")}</h1>
      <p>
        {translate(
          "Only the buyer can review it. Their review shows other members what was sold, but not to whom."
        )}
      </p>
    </hgroup>
    <form
      class="card"
      key={@shop?.id}
      on.submit={
        // allow(unchecked-edit): This form starts blank, and only its options come from the server.
        id = await Server.sales.record(form)
        router.replace("/sales/{id}")
      }
    >
      if @shop is some(party) {
        <InNameOf party={party}/>
        <input type="hidden" name="reseller_id" value={party.id}/>
      }
      <Field label={translate("What was sold")} name="item" required autofocus/>
      <div class="halves">
        <Field label={translate("Buyer's name")} name="buyer_name" required autocomplete="off"/>
        <Field
          label={translate("Buyer's email")}
          name="buyer_email"
          type="email"
          required
          autocomplete="off"
        />
        <SupplierField name="maker_id" kind={:maker} suppliers={@suppliers}/>
        <SupplierField name="courier_id" kind={:courier} suppliers={@suppliers}/>
      </div>
      <footer>
        <button type="button" on.click={router.push("/sales")}>{translate("Cancel")}</button>
        <button class="primary">{translate("Record the sale")}</button>
      </footer>
    </form>
  </div>
}

view SupplierField(name: HtmlName, kind: PartyKind, suppliers: [Party]) {
  var search = ""
  live options = suppliers
    .filter(party => party.kind == kind and text_search.contains(full_name(party), @search))
    .map(party => combobox.Option { value: party.id, label: full_name(party) })

  <div>
    <label>
      {kinds.label(kind)}
      <combobox.SearchableSelect
        name={name}
        options={@options}
        mode={:auto_highlight}
        required
        placeholder={translate("Choose…")}
        no_options={translate("None found. Ask the staff to add them.")}
        on.search={@search = value}
      />
    </label>
  </div>
}
