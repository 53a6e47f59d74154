// The server's routes.
import server/backend
import server/http
import ./account
import ./account_mail
import ./businesses
import ./calendar
import ./customers
import ./dates
import ./history
import ./linking
import ./listing
import ./moves
import ./notices
import ./people
import ./plan
import ./reset
import ./reviews
import ./state { database }

// To keep one user from filling the server, add `calls_per_tenant` (`stet doc OVERLOAD`).
pub fn config() -> http.Config {
  http.Config {
    logged_params: ["id"],  // The log shows each mutation's id, so it mustn't be a secret.
  }
}

// A decision sends back the numbers that it's about. With every text at its limit, each can take
// 8.4 KB of JSON.
const largest_decision = plan.max_numbers * 9_000

// A file's add_routes serves its queries and mutations.
pub fn add(edit router: backend.Router) {
  account.add_routes(edit router)
  businesses.add_routes(edit router)
  calendar.add_routes(edit router)
  customers.add_routes(edit router)
  dates.add_routes(edit router)
  history.add_routes(edit router)
  linking.add_routes(edit router)
  moves.add_routes(edit router)
  people.add_routes(edit router)
  reset.add_routes(edit router)
  router.with(http.Options { max_body: largest_decision }, group => {
    listing.add_routes(edit group)
    reviews.add_routes(edit group)
  })

  backend.add_sign_out(edit router, database)
  router.background(() => account_mail.send_codes(database))
  router.background(() => account_mail.send_links(database))
  router.background(() => notices.send_queued())
}

// Says who sent each request.
pub fn identify(request: backend.Credentials) -> backend.Identity {
  backend.identify(request, database.members())
}
