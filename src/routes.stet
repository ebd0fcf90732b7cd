// The server's routes.
import server/backend
import server/http
import ./account
import ./account_mail
import ./comparison
import ./days
import ./favourites
import ./history
import ./household
import ./kitchen
import ./notes
import ./offers
import ./people
import ./reset
import ./skips
import ./state { database }
import ./tastes
import ./ticks

pub fn config() -> http.Config {
  http.Config {
    logged_params: ["id"],  // The log shows each mutation's id, so it mustn't be a secret.
  }
}

// A file's add_routes serves its queries and mutations.
pub fn add(edit router: backend.Router) {
  account.add_routes(edit router)
  comparison.add_routes(edit router)
  days.add_routes(edit router)
  favourites.add_routes(edit router)
  history.add_routes(edit router)
  household.add_routes(edit router)
  kitchen.add_routes(edit router)
  notes.add_routes(edit router)
  offers.add_routes(edit router)
  people.add_routes(edit router)
  reset.add_routes(edit router)
  skips.add_routes(edit router)
  tastes.add_routes(edit router)
  ticks.add_routes(edit router)
  backend.add_sign_out(edit router, database)
  router.background(() => account_mail.send_links(database))
}

// Says who sent each request.
pub fn identify(request: backend.Credentials) -> backend.Identity {
  backend.identify(request, database.members())
}
