// The server's routes.
import server/backend
import server/http
import ./account
import ./account_mail
import ./costs
import ./history
import ./joining
import ./leaving
import ./moving
import ./organizing
import ./payments
import ./requests
import ./reset
import ./settling
import ./shares
import ./state { database }
import ./suppliers
import ./trips

// To keep one user from filling the server, add `calls_per_tenant` (`stet doc OVERLOAD`).
pub fn config() -> http.Config {
  http.Config {
    logged_params: ["id"],  // The log shows each mutation's id, so it mustn't be a secret.
  }
}

// A file's add_routes serves its queries and mutations.
pub fn add(edit router: backend.Router) {
  account.add_routes(edit router)
  costs.add_routes(edit router)
  history.add_routes(edit router)
  joining.add_routes(edit router)
  leaving.add_routes(edit router)
  moving.add_routes(edit router)
  organizing.add_routes(edit router)
  payments.add_routes(edit router)
  requests.add_routes(edit router)
  reset.add_routes(edit router)
  settling.add_routes(edit router)
  shares.add_routes(edit router)
  suppliers.add_routes(edit router)
  trips.add_routes(edit router)
  backend.add_sign_out(edit router, database)
  router.background(() => account_mail.send_codes(database))
  router.background(() => account_mail.send_links(database))
}

// Says who sent each request.
pub fn identify(request: backend.Credentials) -> backend.Identity {
  backend.identify(request, database.members())
}
