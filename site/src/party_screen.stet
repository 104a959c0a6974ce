// One party's own page.
import icons { Icon }
import messages { translate }
import widgets/tabs
import ../../src/account
import ../../src/ratings
import ../../src/reviews { PartyList, ReviewPage, Search }
import ./kinds { KindTile }
import ./layout { Shell }
import ./paging { PageButtons }
import ./party_forms { StaffButtons }
import ./review_card { ReviewCard }
import ./scorecard { ScorecardView }

table Say             | text: Literal? {
  matches(count: Int) | `{count, plural, =0 {No review in this list matches your search.} one {# review matches your search.} other {# reviews match your search.}}`
}

Say is translated

// The address gives the list as two flags, so that links from before there was a third list still
// work. Everything else goes by a PartyList.
view PartyScreen(
  id: Text,
  edit counted: Bool = true,
  edit ruled: Bool = false,
  edit after: Text = "",
  edit search: Text = "",
) at "/partners/{id}" in Shell {
  live me = await Server.account.me()
  live card = await Server.ratings.scorecard(id)
  live page = await Server.reviews.of_party(
    id,
    list_for(@counted, @ruled),
    @after,
    Search.of(@search) else "",
  )
  live party = @card.standing.party

  fn open_list(wanted: PartyList) {
    (@counted, @ruled) = flags_for(wanted)
    @after = ""
  }

  <title>{@party.name}</title>
  <header>
    <div class="row party-title">
      <KindTile kind={@party.kind}/>
      <hgroup>
        <h1>{@party.name}</h1>
        <p>
          {kinds.label(@party.kind)} if not @party.town.is_blank() { " · {@party.town}" }
        </p>
      </hgroup>
    </div>
    if @me.is_staff { <StaffButtons party={@party}/> }
    if @me.workplace?.id == id and @party.kind is :reseller and not @party.is_paused {
      <a class="button primary" href="/sales/new">
        <Icon name={icons.plus}/>{translate("Record a sale")}
      </a>
    }
  </header>
  if @party.is_paused {
    <p class="alert warning">
      {translate("Staff have paused this partner, so it can't be on a new sale.")}
    </p>
  }
  <div class="sidebar-first">
    <ScorecardView card={@card}/>
    <ReviewLists
      list={list_for(@counted, @ruled)}
      page={@page}
      after={edit @after}
      search={edit @search}
      on.select={open_list(value)}
    />
  </div>
}

fn list_for(counted: Bool, ruled: Bool) -> PartyList {
  if ruled { :ruled_on } else if counted { :counted } else { :kept_off }
}

table flags_for(list: PartyList) -> (Bool, Bool) {
  :counted  => (true, false)
  :kept_off => (false, false)
  :ruled_on => (true, true)
}

view ReviewLists(
  list: PartyList,
  page: ReviewPage,
  edit after: Text,
  edit search: Text,
  on.select: PartyList,
) {
  <section class="stack">
    <h2 id="reviews-heading" tabindex="-1">{translate("Reviews")}</h2>
    <SearchBox search={@search} on.search={(@search, @after) = (value, "")}/>
    // The box refuses a long search by itself, but an address can have one too.
    if Search.of(@search) is none {
      <p class="alert danger">{translate("Keep the search to 100 characters.")}</p>
    }
    <tabs.Tabs
      id="reviews"
      aria-label={translate("Reviews")}
      items={PartyList.all}
      selected={list}
      on.select={on.select(value)}
    >
      view label(tab) { {title_of(tab)} }
    </tabs.Tabs>
    <tabs.Panel id="reviews" class="stack">
      <p role="status" class.sr-only={page.match_count is none} class.empty={page.match_count == 0}>
        if page.match_count is some(count) { {say(:matches(count))} }
      </p>
      if page.reviews.is_empty() and page.match_count is none {
        <p class="empty">{translate("There are no such reviews yet.")}</p>
      }
      for review in page.reviews { <ReviewCard review={review}/> }
      <PageButtons
        after={edit @after}
        next={page.next}
        heading_id="reviews-heading"
        first_label={first_page_label(list)}
        next_label={next_page_label(list)}
      />
    </tabs.Panel>
  </section>
}

view SearchBox(search: Str, on.search: Search) {
  fn send(typed: Search) { on.search(typed) }

  // After a reset, the field shows the address's search again, even when a link changes that.
  // allow(unchecked-edit): a search saves nothing
  <form
    role="search"
    on.submit={
      send(form)
      form.reset()
    }
  >
    <div class="search">
      <input
        type="search"
        name="typed"
        value={search}
        aria-label={translate("Search the reviews")}
        placeholder={translate("Search the reviews")}
      />
      <button>{translate("Search")}</button>
    </div>
  </form>
}

fn title_of(list: PartyList) -> Text {
  match list {
    :counted => translate("Counted")
    :kept_off => translate("Charged to others")
    :ruled_on => translate("Ruled on")
  }
}

fn first_page_label(list: PartyList) -> Text {
  if list is :ruled_on { translate("Latest rulings") } else { translate("Newest reviews") }
}

fn next_page_label(list: PartyList) -> Text {
  if list is :ruled_on { translate("Older rulings") } else { translate("Older reviews") }
}
