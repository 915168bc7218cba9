// The server's routes.
import server/backend
import server/http
import ./account
import ./account_mail
import ./blends
import ./clients
import ./colorists
import ./pantry
import ./premixes
import ./repeats
import ./reset
import ./search
import ./sharing
import ./shelf
import ./state { database }
import ./visits

pub fn config() -> http.Config {
  http.Config {
    logged_params: ["id"],  // The log shows each mutation's id, so it mustn't be a secret.
  }
}

// A file's add_routes serves its queries and mutations.
pub fn add(edit router: backend.Router) {
  account.add_routes(edit router)
  blends.add_routes(edit router)
  clients.add_routes(edit router)
  colorists.add_routes(edit router)
  pantry.add_routes(edit router)
  premixes.add_routes(edit router)
  repeats.add_routes(edit router)
  reset.add_routes(edit router)
  search.add_routes(edit router)
  sharing.add_routes(edit router)
  shelf.add_routes(edit router)
  visits.add_routes(edit router)
  backend.add_sign_out(edit router, database)
  router.background(() => account_mail.send_codes(database))
  router.background(() => account_mail.send_links(database))
}

// Says who sent each request.
pub fn identify(request: backend.Credentials) -> backend.Identity {
  backend.identify(request, database.members())
}
