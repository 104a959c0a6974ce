// The reviews that are waiting for a ruling.
import icons { Icon }
import messages { translate }
import ../../src/rulings
import ./layout { Shell }
import ./review_card { ReviewCard }

view DisputesScreen(edit after: Text = "") at "/disputes" in Shell {
  live page = await Server.rulings.waiting(@after)

  fn turn_to(cursor: Str) {
    @after = cursor
    Window.focus("disputes-heading")
  }

  <title>{translate("Disputes")}</title>
  <div class="stack sheet">
    <hgroup>
      <h1 id="disputes-heading" tabindex="-1">{translate("Disputes")}</h1>
      <p>{translate("Reviews with open disputes, longest waiting first.")}</p>
    </hgroup>
    if @page.reviews.is_empty() {
      <div class="empty">
        <Icon name={icons.scale}/>
        <p>
          {
            if @after == "" {
              translate("No review is waiting.")
            } else {
              translate("No later review is waiting.")
            }
          }
        </p>
      </div>
    }
    for review in @page.reviews { <ReviewCard review={review}/> }
    <div class="row">
      if @after != "" {
        <button on.click={turn_to("")}>{translate("Longest waiting")}</button>
      }
      if @page.next is some(next) {
        <button class="end" on.click={turn_to(next)}>{translate("Later disputes")}</button>
      }
    </div>
  </div>
}
