// One party's own page.
import icons { Icon }
import messages { translate }
import widgets/tabs
import ../../src/account
import ../../src/ratings
import ../../src/reviews { PartyList }
import ./kinds { KindTile }
import ./layout { Shell }
import ./party_forms { StaffButtons }
import ./review_card { ReviewCard }
import ./scorecard { ScorecardView }

view PartyScreen(
  id: Text,
  edit counted: Bool = true,
  edit ruled: Bool = false,
  edit after: Text = "",
) at "/partners/{id}" in Shell {
  live me = await Server.account.me()
  live card = await Server.ratings.scorecard(id)
  live page = await Server.reviews.of_party(id, list_for(@counted, @ruled), @after)
  live party = @card.standing.party

  fn turn_to(cursor: Str) {
    @after = cursor
    Window.focus("reviews-heading")
  }

  <title>{@party.name}</title>
  <header>
    <div class="row party-title">
      <KindTile kind={@party.kind}/>
      <hgroup>
        <h1>{@party.name}</h1>
        <p>
          {kinds.label(@party.kind)} if not @party.town.is_blank() { " · {@party.town}" }
        </p>
      </hgroup>
    </div>
    if @me.is_staff { <StaffButtons party={@party}/> }
    if @me.workplace?.id == id and @party.kind is :reseller and not @party.is_paused {
      <a class="button primary" href="/sales/new">
        <Icon name={icons.plus}/>{translate("Record a sale")}
      </a>
    }
  </header>
  if @party.is_paused {
    <p class="alert warning">
      {translate("Staff have paused this partner, so it can't be on a new sale.")}
    </p>
  }
  <div class="sidebar-first">
    <ScorecardView card={@card}/>
    <section class="stack">
      <h2 id="reviews-heading" tabindex="-1">{translate("Reviews")}</h2>
      <tabs.Tabs
        id="reviews"
        aria-label={translate("Reviews")}
        items={PartyList.all}
        selected={list_for(@counted, @ruled)}
        on.select={(@counted, @ruled, @after) = (value != :kept_off, value == :ruled_on, "")}
      >
        view label(list) { {title_of(list)} }
      </tabs.Tabs>
      <tabs.Panel id="reviews" class="stack">
        if @page.reviews.is_empty() {
          <p class="empty">{translate("There are no such reviews yet.")}</p>
        }
        for review in @page.reviews { <ReviewCard review={review}/> }
        <div class="row">
          if @after != "" {
            <button on.click={turn_to("")}>
              {if @ruled { translate("Latest rulings") } else { translate("Newest reviews") }}
            </button>
          }
          if @page.next is some(next) {
            <button class="end" on.click={turn_to(next)}>
              {if @ruled { translate("Older rulings") } else { translate("Older reviews") }}
            </button>
          }
        </div>
      </tabs.Panel>
    </section>
  </div>
}

// The address has two flags, so that links from before there was a third list still work.
fn list_for(counted: Bool, ruled: Bool) -> PartyList {
  if ruled { :ruled_on } else if counted { :counted } else { :kept_off }
}

fn title_of(list: PartyList) -> Text {
  match list {
    :counted => translate("Counted")
    :kept_off => translate("Charged to others")
    :ruled_on => translate("Ruled on")
  }
}
