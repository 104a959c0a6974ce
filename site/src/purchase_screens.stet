// A buyer's purchases, and the screen on which they review one.
import icons { Icon }
import locale
import messages { translate }
import ../../src/problems
import ../../src/purchases { Purchase }
import ./layout { Shell }
import ./review_card { ReviewCard }
import ./review_form { ReviewForm }
import ./ruling_parts { StruckOutBadge }
import ./sale_parts { CancelButton, SaleParties }
import ./stars { StarRow }

table Say                           | text: Literal? {
  bought(reseller: Text, day: Text) | `From {reseller}, {day}`
  review(item: Text)                | `Write a review of {item}`
}

Say is translated

fn origin(purchase: Purchase) -> Text {
  say(:bought(purchase.parties.reseller.name, locale.moment_date(purchase.recorded_at)))
}

view PurchasesScreen() at "/purchases" in Shell {
  live bought = await Server.purchases.mine()
  live waiting = @bought.filter(purchase => purchase.refusal is none)
  live earlier = @bought.filter(purchase => purchase.refusal is not none)

  <title>{translate("Your purchases")}</title>
  <div class="stack sheet">
    <hgroup>
      <h1>{translate("Your purchases")}</h1>
      <p>{translate("Be honest. Your neighbor won't lose a star for someone else's mistake.")}</p>
    </hgroup>
    if @waiting.is_empty() {
      <div class="empty">
        <Icon name={icons.package_check}/>
        <p>
          {translate(
            "There's nothing to review. When a reseller records a sale under your email address, it appears here."
          )}
        </p>
      </div>
    }
    for purchase in @waiting {
      <div class="card row waiting">
        <hgroup><h2>{purchase.item}</h2><p>{origin(purchase)}</p></hgroup>
        <a
          class="button primary end"
          href="/purchases/{purchase.id}"
          aria-label={say(:review(purchase.item))}
        >
          <Icon name={icons.star}/>{translate("Write a review")}
        </a>
      </div>
    }
    if not @earlier.is_empty() {
      <h2>{translate("Earlier purchases")}</h2>
      <ul class="list earlier">
        for purchase in @earlier {
          <li>
            <div>
              <a href="/purchases/{purchase.id}">{purchase.item}</a>
              <small>{origin(purchase)}</small>
            </div>
            if purchase.review is some(review) {
              if review.is_struck_out { <StruckOutBadge/> }
              <StarRow stars={review.stars}/>
            } else {
              <span class="badge">{translate("Can't be reviewed")}</span>
            }
          </li>
        }
      </ul>
    }
  </div>
}

view PurchaseScreen(id: Text) at "/purchases/{id}" in Shell {
  live purchase = await Server.purchases.one(id)
  live listed = await Server.problems.to_tick()

  <title>{@purchase.item}</title>
  <div class="stack sheet">
    <hgroup><h1>{@purchase.item}</h1><p>{origin(@purchase)}</p></hgroup>
    if @purchase.review is some(review) {
      if not review.is_struck_out {
        <p class="alert success" role="status">
          {translate("Thank you. This is where your stars went.")}
        </p>
      }
      <ReviewCard review={review}/>
    } else if @purchase.refusal is some(reason) {
      <p class="alert">{translate(reason)}</p>
      <SaleParties parties={@purchase.parties}/>
    } else {
      <ReviewForm purchase={@purchase} listed={@listed}/>
      <div class="row"><CancelButton sale_id={id} label={translate("I didn't buy this")}/></div>
    }
  </div>
}
