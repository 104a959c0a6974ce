// The server's routes.
import server/backend
import server/http
import ./account
import ./account_mail
import ./disputes
import ./parties
import ./people
import ./problems
import ./purchases
import ./ratings
import ./replies
import ./reset
import ./review_mail
import ./reviews
import ./rulings
import ./sales
import ./setup
import ./state { database }

pub fn config() -> http.Config {
  http.Config {
    logged_params: ["id"],  // The log shows each mutation's id, so it mustn't be a secret.
  }
}

// A file's add_routes serves its queries and mutations.
pub fn add(edit router: backend.Router) {
  account.add_routes(edit router)
  disputes.add_routes(edit router)
  parties.add_routes(edit router)
  people.add_routes(edit router)
  problems.add_routes(edit router)
  purchases.add_routes(edit router)
  ratings.add_routes(edit router)
  replies.add_routes(edit router)
  reset.add_routes(edit router)
  reviews.add_routes(edit router)
  rulings.add_routes(edit router)
  sales.add_routes(edit router)
  setup.add_routes(edit router)
  backend.add_sign_out(edit router, database)
  router.background(() => account_mail.send_codes(database))
  router.background(() => account_mail.send_links(database))
  router.background(() => review_mail.send_requests())
}

// Says who sent each request.
pub fn identify(request: backend.Credentials) -> backend.Identity {
  backend.identify(request, database.members())
}
