// One sale, as its reseller and the staff see it.
import browser { window }
import icons { Icon }
import locale
import messages { translate }
import widgets/toasts
import ../../src/sales { Canceler, Sale }
import ./layout { Shell }
import ./review_card { ReviewCard }
import ./sale_parts { CancelButton, SaleParties }

table Say                                     | text: Literal? {
  sold(name: Text, email: Text, day: Text)    | `Sold to {name} ({email}) on {day}`
  request(name: Text, item: Text, link: Text) | `Hello {name}, how was your order ({item})? You can review it here: {link}`
}

Say is translated

view SaleScreen(id: Text) at "/sales/{id}" in Shell {
  live sale = await Server.sales.one(id)
  live may_cancel = await Server.sales.may_cancel(id)

  <title>{@sale.item}</title>
  <div class="stack sheet">
    <hgroup>
      <h1>{@sale.item}</h1>
      <p>
        {say(:sold(@sale.buyer_name, @sale.buyer_email, locale.moment_date(@sale.recorded_at)))}
      </p>
    </hgroup>
    if @sale.review is some(review) {
      <ReviewCard review={review}/>
    } else {
      <SaleParties parties={@sale.parties}/>
    }
    if @sale.status is :waiting { <AskForReview sale={@sale}/> }
    if @sale.canceled_by is some(canceler) { <p class="alert">{cancellation(canceler)}</p> }
    if @may_cancel {
      <div class="row">
        <p class="muted">
          {translate("Is something wrong here? Cancel it, and it can be recorded afresh.")}
        </p>
        <CancelButton sale_id={id} label={translate("Cancel this sale")}/>
      </div>
    } else if @sale.status is :waiting {
      <p class="muted">
        {translate("A sale can only be canceled in its first 15 minutes. Ask the staff to do it.")}
      </p>
    }
  </div>
}

// The link is no secret, since it only works for the buyer.
view AskForReview(sale: Sale) {
  var origin = ""
  live link = "{@origin}/purchases/{sale.id}"
  live request = say(:request(sale.buyer_name, sale.item, @link))

  task find_origin { @origin = window.origin }

  action copy_link() {
    skip if running

    if await Clipboard.write(@link) {
      toasts.show(translate("The link has been copied."), kind: :success)
    } else {
      toasts.show(translate("Your browser wouldn't copy the link."), kind: :error)
    }
  }

  <section class="card stack">
    <hgroup>
      <h2>{translate("Waiting for the buyer's review")}</h2>
      <p>
        {translate("We email them a link. A word from you once the parcel has come helps too.")}
      </p>
    </hgroup>
    <div class="row">
      <a class="button primary" href="https://wa.me/?text={@request}" target="_blank">
        <Icon name={icons.message_circle}/>{translate("Ask on WhatsApp")}
      </a>
      <button on.click={copy_link()}><Icon name={icons.link}/>{translate("Copy the link")}</button>
    </div>
  </section>
}

fn cancellation(canceler: Canceler) -> Text {
  match canceler {
    :buyer => translate("The buyer canceled this sale, saying that it wasn't theirs.")
    :reseller => translate("The reseller canceled this sale.")
    :staff => translate("Staff canceled this sale.")
  }
}
