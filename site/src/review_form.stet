// The buyer's form, which shows where their stars will go as they fill it in.
import drafts
import editing { Draft }
import messages { translate }
import ../../share/charging { Stars }
import ../../share/party_kinds { PartyKind }
import ../../src/problems { Checklist }
import ../../src/purchases { NewReview, Purchase }
import ./kinds { KindIcon }
import ./language { words }
import ./sale_parts { Received, SaleParties }
import ./stars { StarPicker }
import ./stopping

pub view ReviewForm(purchase: Purchase, listed: Checklist) {
  var draft = Draft<NewReview>.blank()

  // This is in the draft's name, so once the list has changed, the draft is only quoted.
  var first_revision = listed.revision
  live ticked = listed.problems.filter(problem => @draft.ticked.value()?.has(problem.id) == true)
  live at_fault = @ticked.map(problem => problem.details.charged_to)
  live stop = stopping.once_on_change(listed)

  <form
    class="card"
    edits={edit @draft}
    key={purchase.id}
    on.submit={
      // The draft still has a ticked problem that has since been retired.
      @draft.ticked.set(@ticked.map(problem => problem.id))
      await Server.purchases.review(purchase.id, @stop.seen, form) catch error {
        @stop.note_refusal(error)
        fail error
      }
    }
  >
    <StarPicker stars={edit @draft.stars}/>
    <fieldset>
      <legend>{translate("Did anything go wrong?")}</legend>
      <div class="groups">
        for kind in PartyKind.all {
          <div class="group kind-{kind.name}">
            <span class="party-chip"><KindIcon kind={kind}/>{kinds.label(kind)}</span>
            for problem in listed.problems if problem.details.charged_to == kind {
              <label>
                <input type="checkbox" value={problem.id} checked={edit @draft.ticked}/>
                {words(problem.details.wording)}
              </label>
            }
          </div>
        }
      </div>
    </fieldset>
    <div>
      <label>
        {translate("Anything to add?")}
        <textarea
          value={edit @draft.comment}
          rows="2"
          placeholder={translate("Other members will read this, without your name.")}
        ></textarea>
      </label>
    </div>
    if @draft.stars.value() is some(given) {
      <Preview purchase={purchase} given={given} at_fault={@at_fault}/>
    }
    <drafts.Autosave name="review {@first_revision}"/>
    <footer>
      <small class="muted">
        {translate(
          "You can review this once, and can't change it afterwards. Your reseller can tell that it's yours."
        )}
      </small>
      <button class="primary">{translate("Send my review")}</button>
    </footer>
  </form>
}

view Preview(purchase: Purchase, given: Stars, at_fault: [PartyKind]) {
  <div class="stack preview" aria-live="polite">
    <h2>{translate("Where your stars will go")}</h2>
    <SaleParties parties={purchase.parties}>
      view outcome(kind) {
        <Received stars={charging.stars_for(kind, given, at_fault)}/>
      }
    </SaleParties>
    if at_fault.is_empty() and given <= 3 {
      <p class="alert warning">
        {translate(
          "Nothing is ticked, so this counts against all three. If you know what went wrong, tick it above."
        )}
      </p>
    }
  </div>
}
