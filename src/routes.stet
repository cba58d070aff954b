// The server's routes.
import server/backend
import server/http
import ./account
import ./account_mail
import ./board
import ./climbs
import ./people
import ./promises
import ./reset
import ./sample_sheet
import ./state { database }
import ./station
import ./trees
import ./verdicts
import ./wants

// One user's calls have no limit. `calls_per_tenant` would set one (`stet doc OVERLOAD`).
pub fn config() -> http.Config {
  http.Config {
    logged_params: ["id"],  // The log shows each mutation's id, so it mustn't be a secret.
  }
}

// A file's add_routes serves its queries and mutations.
pub fn add(edit router: backend.Router) {
  account.add_routes(edit router)
  board.add_routes(edit router)
  climbs.add_routes(edit router)
  people.add_routes(edit router)
  promises.add_routes(edit router)
  reset.add_routes(edit router)
  sample_sheet.add_routes(edit router)
  station.add_routes(edit router)
  trees.add_routes(edit router)
  verdicts.add_routes(edit router)
  wants.add_routes(edit router)
  backend.add_sign_out(edit router, database)
  router.background(() => account_mail.send_links(database))
}

// Says who sent each request.
pub fn identify(request: backend.Credentials) -> backend.Identity {
  backend.identify(request, database.members())
}
