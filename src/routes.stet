// The server's routes.
import server/backend
import server/http
import ./account
import ./account_mail
import ./booth
import ./corrections
import ./extras
import ./fronts
import ./grain_sets
import ./kitchens
import ./log
import ./people
import ./reports
import ./reset
import ./samples
import ./saw
import ./setup
import ./state { database }

pub fn config() -> http.Config {
  http.Config {
    logged_params: ["id"],  // The log shows each mutation's id, so it mustn't be a secret.
  }
}

// A file's add_routes serves its queries and mutations.
pub fn add(edit router: backend.Router) {
  account.add_routes(edit router)
  booth.add_routes(edit router)
  corrections.add_routes(edit router)
  extras.add_routes(edit router)
  fronts.add_routes(edit router)
  grain_sets.add_routes(edit router)
  kitchens.add_routes(edit router)
  log.add_routes(edit router)
  people.add_routes(edit router)
  reports.add_routes(edit router)
  reset.add_routes(edit router)
  samples.add_routes(edit router)
  saw.add_routes(edit router)
  setup.add_routes(edit router)
  backend.add_sign_out(edit router, database)
  router.background(() => account_mail.send_links(database))
}

// Says who sent each request.
pub fn identify(request: backend.Credentials) -> backend.Identity {
  backend.identify(request, database.members())
}
