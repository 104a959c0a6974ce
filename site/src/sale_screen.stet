// One sale, as its reseller and the staff see it.
import locale
import messages
import ../../src/sales
import ./layout { Shell }
import ./review_card { ReviewCard }
import ./sale_parts { SaleParties }

table Say                                  | text: Literal? {
  sold(name: Text, email: Text, day: Text) | `Sold to {name} ({email}) on {day}`
}

Say is translated

view SaleScreen(id: Text) at "/sales/{id}" in Shell {
  live sale = await Server.sales.one(id)

  <title>{@sale.item}</title>
  <div class="stack sheet">
    <hgroup>
      <h1>{@sale.item}</h1>
      <p>
        {say(:sold(@sale.buyer_name, @sale.buyer_email, locale.moment_date(@sale.recorded_at)))}
      </p>
    </hgroup>
    if @sale.review is some(review) {
      <ReviewCard review={review}/>
    } else {
      <SaleParties parties={@sale.parties}/>
    }
  </div>
}
