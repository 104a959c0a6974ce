// The reviews that are waiting for a ruling.
import icons { Icon }
import messages { translate }
import ../../src/rulings
import ./layout { Shell }
import ./paging { PageButtons }
import ./review_card { ReviewCard }

view DisputesScreen(edit after: Text = "") at "/disputes" in Shell {
  live page = await Server.rulings.waiting(@after)

  <title>{translate("Disputes")}</title>
  <div class="stack sheet">
    <hgroup>
      <h1 id="disputes-heading" tabindex="-1">{translate("Disputes")}</h1>
      <p>{translate("Reviews with open disputes, longest waiting first.")}</p>
    </hgroup>
    if @page.reviews.is_empty() {
      <div class="empty">
        <Icon name={icons.scale}/>
        <p>
          {
            if @after == "" {
              translate("No review is waiting.")
            } else {
              translate("No later review is waiting.")
            }
          }
        </p>
      </div>
    }
    for review in @page.reviews { <ReviewCard review={review}/> }
    <PageButtons
      after={edit @after}
      next={@page.next}
      heading_id="disputes-heading"
      first_label={translate("Longest waiting")}
      next_label={translate("Later disputes")}
    />
  </div>
}
