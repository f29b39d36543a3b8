// The server's routes.
import server/backend
import server/http
import ./account
import ./account_mail
import ./ranches
import ./notices
import ./people
import ./reset
import ./state { database }
import ./bulls
import ./herd_book
import ./herds
import ./sires
import ./bull_page
import ./keeping
import ./matches
import ./offers
import ./trading
import ./handover
import ./trades
import ./messages
import ./disputes
import ./rulings
import ./requests
import ./health

// To keep one user from filling the server, add `calls_per_tenant` (`stet doc OVERLOAD`).
pub fn config() -> http.Config {
  http.Config {
    logged_params: ["id"],  // The log shows each mutation's id, so it mustn't be a secret.
  }
}

// A file's add_routes serves its queries and mutations.
pub fn add(edit router: backend.Router) {
  account.add_routes(edit router)
  ranches.add_routes(edit router)
  people.add_routes(edit router)
  reset.add_routes(edit router)
  bulls.add_routes(edit router)
  herd_book.add_routes(edit router)
  herds.add_routes(edit router)
  sires.add_routes(edit router)
  bull_page.add_routes(edit router)
  keeping.add_routes(edit router)
  matches.add_routes(edit router)
  offers.add_routes(edit router)
  trading.add_routes(edit router)
  handover.add_routes(edit router)
  trades.add_routes(edit router)
  messages.add_routes(edit router)
  disputes.add_routes(edit router)
  rulings.add_routes(edit router)
  requests.add_routes(edit router)
  health.add_routes(edit router)
  backend.add_sign_out(edit router, database)
  router.background(() => account_mail.send_codes(database))
  router.background(() => account_mail.send_links(database))
  router.background(() => notices.send_notices())
  router.background(() => notices.send_warnings())
}

// Says who sent each request.
pub fn identify(request: backend.Credentials) -> backend.Identity {
  backend.identify(request, database.members())
}
