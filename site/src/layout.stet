// What goes around the screens.
import avatar { Avatar }
import drafts
import icons { Icon }
import locale
import messages { translate }
import router
import widgets/dialog
import widgets/toasts
import widgets/tooltips
import ../../src/account { Me }
import ../../src/rulings
import ./move_notice { MoveNotice }
import ./sign_in { SignInAgain }

// Goes around every screen.
pub view Layout(children: view()) {
  <title>"Whose Star Was Lost"</title>
  if Server.session_ended { <SignInAgain/> }

  // An invisible screen keeps its typing and its scroll position.
  <div class.signed-out={Server.session_ended}>children()</div>

  // The last title wins, and the screen's may be private.
  if Server.session_ended { <title>{translate("Sign in again")}</title> }
}

// Goes around the screens that need no account.
pub view Lobby(children: view()) in Layout {
  <main class="flow narrow"><Brand/>children()</main>
}

// Goes around the screens that need an account.
pub view Shell(children: view()) in Layout {
  live me = await Server.account.me()

  task live { await Server.follow_changes() }

  <div class="shell">
    <header>
      <Brand/>
      <Navigation me={@me}/>
      <a class="row account" href="/account" aria-label={translate("Your account")}>
        <Avatar name={@me.name}/>
        <span class="wide-only">{@me.name}</span>
      </a>
    </header>
    <main class="flow">
      <MoveNotice key={1} workplace={@me.workplace}/><drafts.UnsavedDrafts/>children()
    </main>
  </div>
  <dialog.ConfirmDialog/>
  <toasts.ToastList/>
  <tooltips.Tooltips/>
}

pub view Brand() {
  <a class="brand" href="/" aria-label="Whose Star Was Lost">
    <Icon name={icons.star}/><span>"Whose Star Was Lost"</span>
  </a>
}

view Navigation(me: Me) {
  <nav>
    if me.workplace is some(party) {
      <NavLink to="/partners/{party.id}" icon={icons.star} label={translate("My rating")}/>
      if party.kind is :reseller {
        <NavLink to="/sales" icon={icons.notebook_pen} label={translate("Sales")}/>
      }
    }
    <NavLink to="/purchases" icon={icons.shopping_bag} label={translate("Purchases")}/>
    <NavLink to="/ratings" icon={icons.trophy} label={translate("Ratings")}/>
    <NavLink to="/problems" icon={icons.list_checks} label={translate("Problems")}/>
    if me.is_staff {
      <DisputesLink/>
      <NavLink to="/people" icon={icons.users} label={translate("People")}/>
    }
  </nav>
}

view DisputesLink() {
  live waiting = Server.rulings.waiting_count()

  <NavLink to="/disputes" icon={icons.scale} label={translate("Disputes")} count={@waiting else 0}/>
}

view NavLink(to: Href, icon: icons.Drawing, label: Str, count: Int = 0) {
  <a href={to} aria-current={if router.url.starts_with("{to}") { "page" }}>
    <Icon name={icon}/>
    {label}
    if count > 0 {
      <span class="badge nav-count">{locale.number(count)}</span>
    }
  </a>
}
