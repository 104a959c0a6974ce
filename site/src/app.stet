// The page. Each screen is a view with an address. To add one, write it in a file of its own and
// import that file here.
import calls { CallError }
import messages { translate }
import site
import ./layout { Brand, Layout }
import ./account_screen
import ./disputes_screen
import ./ratings_screen
import ./home_screen
import ./new_sale_screen
import ./party_screen
import ./people_screen
import ./problems_screen
import ./purchase_screens
import ./reset_screens
import ./ruling_screen
import ./sale_screen
import ./sales_screen
import ./welcome { Welcome }

// The page has Stet's default settings, by which an unsent review or ruling outlasts a sign-out.
const config = site.Config {}

// This takes a screen's place if there's no such address, or if a query that the screen awaits is
// refused.
view ErrorPage(error: CallError) at else in Layout {
  // If a session has just ended, the layout is already offering a sign-in.
  if error.kind is :signed_out and not Server.session_ended {
    <Welcome/>
  } else {
    <main class="flow narrow">
      <Brand/>
      <h1>{error.message}</h1>
      <p><a class="button" href="/">{translate("Go to the home page")}</a></p>
    </main>
  }
}
