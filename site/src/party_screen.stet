// One party's own page.
import icons { Icon }
import messages { translate }
import widgets/tabs
import ../../src/account
import ../../src/ratings
import ../../src/reviews { PartyList, Search }
import ./kinds { KindTile }
import ./layout { Shell }
import ./party_forms { StaffButtons }
import ./review_card { ReviewCard }
import ./scorecard { ScorecardView }

table Say             | text: Literal? {
  matches(count: Int) | `{count, plural, =0 {No review in this list matches your search.} one {# review matches your search.} other {# reviews match your search.}}`
}

Say is translated

view PartyScreen(
  id: Text,
  edit counted: Bool = true,
  edit ruled: Bool = false,
  edit after: Text = "",
  edit search: Text = "",
) at "/partners/{id}" in Shell {
  live me = await Server.account.me()
  live card = await Server.ratings.scorecard(id)
  live page = await Server.reviews.of_party(
    id,
    list_for(@counted, @ruled),
    @after,
    Search.of(@search) else "",
  )
  live party = @card.standing.party

  fn turn_to(cursor: Str) {
    @after = cursor
    Window.focus("reviews-heading")
  }

  <title>{@party.name}</title>
  <header>
    <div class="row party-title">
      <KindTile kind={@party.kind}/>
      <hgroup>
        <h1>{@party.name}</h1>
        <p>
          {kinds.label(@party.kind)} if not @party.town.is_blank() { " · {@party.town}" }
        </p>
      </hgroup>
    </div>
    if @me.is_staff { <StaffButtons party={@party}/> }
    if @me.workplace?.id == id and @party.kind is :reseller and not @party.is_paused {
      <a class="button primary" href="/sales/new">
        <Icon name={icons.plus}/>{translate("Record a sale")}
      </a>
    }
  </header>
  if @party.is_paused {
    <p class="alert warning">
      {translate("Staff have paused this partner, so it can't be on a new sale.")}
    </p>
  }
  <div class="sidebar-first">
    <ScorecardView card={@card}/>
    <section class="stack">
      <h2 id="reviews-heading" tabindex="-1">{translate("Reviews")}</h2>
      <SearchBox search={@search} on.search={(@search, @after) = (value, "")}/>
      // The box refuses a long search by itself, but an address can have one too.
      if Search.of(@search) is none {
        <p class="alert danger">{translate("Keep the search to 100 characters.")}</p>
      }
      <tabs.Tabs
        id="reviews"
        aria-label={translate("Reviews")}
        items={PartyList.all}
        selected={list_for(@counted, @ruled)}
        on.select={(@counted, @ruled, @after) = (value != :kept_off, value == :ruled_on, "")}
      >
        view label(list) { {title_of(list)} }
      </tabs.Tabs>
      <tabs.Panel id="reviews" class="stack">
        <p
          role="status"
          class.sr-only={@page.match_count is none}
          class.empty={@page.match_count == 0}
        >
          if @page.match_count is some(count) { {say(:matches(count))} }
        </p>
        if @page.reviews.is_empty() and @page.match_count is none {
          <p class="empty">{translate("There are no such reviews yet.")}</p>
        }
        for review in @page.reviews { <ReviewCard review={review}/> }
        <div class="row">
          if @after != "" {
            <button on.click={turn_to("")}>
              {if @ruled { translate("Latest rulings") } else { translate("Newest reviews") }}
            </button>
          }
          if @page.next is some(next) {
            <button class="end" on.click={turn_to(next)}>
              {if @ruled { translate("Older rulings") } else { translate("Older reviews") }}
            </button>
          }
        </div>
      </tabs.Panel>
    </section>
  </div>
}

view SearchBox(search: Str, on.search: Search) {
  fn send(typed: Search) { on.search(typed) }

  // After a reset, the field shows the address's search again, even when a link changes that.
  // allow(unchecked-edit): a search saves nothing
  <form
    role="search"
    on.submit={
      send(form)
      form.reset()
    }
  >
    <div class="search">
      <input
        type="search"
        name="typed"
        value={search}
        aria-label={translate("Search the reviews")}
        placeholder={translate("Search the reviews")}
      />
      <button>{translate("Search")}</button>
    </div>
  </form>
}

// The address has two flags, so that links from before there was a third list still work.
fn list_for(counted: Bool, ruled: Bool) -> PartyList {
  if ruled { :ruled_on } else if counted { :counted } else { :kept_off }
}

fn title_of(list: PartyList) -> Text {
  match list {
    :counted => translate("Counted")
    :kept_off => translate("Charged to others")
    :ruled_on => translate("Ruled on")
  }
}
