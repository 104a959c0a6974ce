// The buyer's form, which shows where their stars will go as they fill it in.
import calls
import messages { translate }
import ../../share/charging { Stars }
import ../../share/party_kinds { PartyKind }
import ../../src/problems { Problem }
import ../../src/purchases { Comment, NewReview, Purchase }
import ./kinds { KindIcon }
import ./language { words }
import ./sale_parts { Received, SaleParties }
import ./stars { StarPicker }

pub view ReviewForm(purchase: Purchase, listed: List<Problem>) {
  var chosen: Stars? = none
  var ticked_ids = Set<Text>()
  live ticked = listed.filter(problem => @ticked_ids.has(problem.id))
  live at_fault = @ticked.map(problem => problem.details.charged_to)
  live decision = calls.deciding_on(listed)

  fn tick(id: Str, is_ticked: Bool) {
    if is_ticked { _ = @ticked_ids.add(id) } else { _ = @ticked_ids.swap_remove(id) }
  }

  action send(stars: Stars, comment: Comment) {
    skip if running

    written = NewReview { stars, ticked: @ticked.map(problem => problem.id), comment }
    await Server.purchases.review(purchase.id, @decision.seen, written)
  }

  <form class="card" key={purchase.id} on.submit={send(form)}>
    <StarPicker stars={edit @chosen}/>
    <fieldset>
      <legend>{translate("Did anything go wrong?")}</legend>
      <div class="groups">
        for kind in PartyKind.all {
          <div class="group kind-{kind.name}">
            <span class="party-chip"><KindIcon kind={kind}/>{kinds.label(kind)}</span>
            for problem in listed if problem.details.charged_to == kind {
              <label>
                <input
                  type="checkbox"
                  checked={@ticked_ids.has(problem.id)}
                  on.change={tick(problem.id, checked)}
                />
                {words(problem.details.wording)}
              </label>
            }
          </div>
        }
      </div>
    </fieldset>
    <div>
      <label>
        {translate("Anything to add?")}
        <textarea
          name="comment"
          rows="2"
          placeholder={translate("Other members will read this, without your name.")}
        ></textarea>
      </label>
    </div>
    if @chosen is some(given) {
      <Preview purchase={purchase} given={given} at_fault={@at_fault}/>
    }
    <footer>
      <small class="muted">
        {translate(
          "You can review this once, and can't change it afterwards. Your reseller can tell that it's yours."
        )}
      </small>
      <button class="primary">{translate("Send my review")}</button>
    </footer>
  </form>
}

view Preview(purchase: Purchase, given: Stars, at_fault: [PartyKind]) {
  <div class="stack preview" aria-live="polite">
    <h2>{translate("Where your stars will go")}</h2>
    <SaleParties parties={purchase.parties}>
      view outcome(kind) {
        <Received stars={charging.stars_for(kind, given, at_fault)}/>
      }
    </SaleParties>
    if at_fault.is_empty() and given <= 3 {
      <p class="alert warning">
        {translate(
          "Nothing is ticked, so this counts against all three. If you know what went wrong, tick it above."
        )}
      </p>
    }
  </div>
}
