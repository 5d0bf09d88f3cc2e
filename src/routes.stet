// The server's routes.
import server/backend
import server/http
import ./account
import ./account_mail
import ./arranging
import ./people
import ./ratings
import ./reset
import ./standings
import ./state { database }
import ./tunes

pub fn config() -> http.Config {
  http.Config {
    calls_per_tenant_per_second: account.calls_per_second,  // A tenant is one account.
    logged_params: ["id"],  // The log shows each mutation's id, so it mustn't be a secret.
  }
}

// A file's add_routes serves its queries and mutations.
pub fn add(edit router: backend.Router) {
  account.add_routes(edit router)
  arranging.add_routes(edit router)
  people.add_routes(edit router)
  ratings.add_routes(edit router)
  reset.add_routes(edit router)
  standings.add_routes(edit router)
  tunes.add_routes(edit router)
  backend.add_sign_out(edit router, database)
  router.background(() => account_mail.send_codes(database))
  router.background(() => account_mail.send_links(database))
}

// Says who sent each request.
pub fn identify(request: backend.Credentials) -> backend.Identity {
  backend.identify(request, database.members())
}
