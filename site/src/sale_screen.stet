// One sale, as its reseller and the staff see it.
import locale
import messages { translate }
import ../../src/sales { Canceler }
import ./layout { Shell }
import ./review_card { ReviewCard }
import ./sale_parts { CancelButton, SaleParties }

table Say                                  | text: Literal? {
  sold(name: Text, email: Text, day: Text) | `Sold to {name} ({email}) on {day}`
}

Say is translated

view SaleScreen(id: Text) at "/sales/{id}" in Shell {
  live sale = await Server.sales.one(id)
  live may_cancel = await Server.sales.may_cancel(id)

  <title>{@sale.item}</title>
  <div class="stack sheet">
    <hgroup>
      <h1>{@sale.item}</h1>
      <p>
        {say(:sold(@sale.buyer_name, @sale.buyer_email, locale.moment_date(@sale.recorded_at)))}
      </p>
    </hgroup>
    if @sale.review is some(review) {
      <ReviewCard review={review}/>
    } else {
      <SaleParties parties={@sale.parties}/>
    }
    if @sale.canceled_by is some(canceler) { <p class="alert">{cancellation(canceler)}</p> }
    if @may_cancel {
      <div class="row">
        <p class="muted">
          {translate("Is something wrong here? Cancel it, and it can be recorded afresh.")}
        </p>
        <CancelButton sale_id={id} label={translate("Cancel this sale")}/>
      </div>
    }
  </div>
}

fn cancellation(canceler: Canceler) -> Text {
  match canceler {
    :buyer => translate("The buyer canceled this sale, saying that it wasn't theirs.")
    :reseller => translate("The reseller canceled this sale.")
    :staff => translate("Staff canceled this sale.")
  }
}
