// The server's routes.
import server/backend
import server/http
import server/verbs { Verbs }
import ./account
import ./account_mail
import ./history
import ./looms
import ./people
import ./plans
import ./reset
import ./rugs
import ./state { database }
import ./tally
import ./weaving

// To keep one user from filling the server, add `calls_per_tenant` (`stet doc OVERLOAD`).
pub fn config() -> http.Config {
  http.Config {
    logged_params: ["id"],  // The log shows each mutation's id, so it mustn't be a secret.
  }
}

// A file's add_routes serves its queries and mutations.
pub fn add(edit router: backend.Router) {
  account.add_routes(edit router)
  history.add_routes(edit router)
  looms.add_routes(edit router)
  people.add_routes(edit router)
  plans.add_routes(edit router)
  reset.add_routes(edit router)
  rugs.add_routes(edit router)
  tally.add_routes(edit router)
  weaving.add_routes(edit router)
  router.read("GET /tally.csv", tally.download)
  backend.add_sign_out(edit router, database)
  router.background(() => account_mail.send_codes(database))
  router.background(() => account_mail.send_links(database))
}

// Says who sent each request.
pub fn identify(request: backend.Credentials) -> backend.Identity {
  backend.identify(request, database.members())
}
