// The server's routes.
import server/backend
import server/http
import ./account
import ./account_mail
import ./board
import ./deliveries
import ./faults
import ./holds
import ./load_corrections
import ./load_file
import ./loads
import ./people
import ./ready
import ./recalls
import ./reset
import ./rewashing
import ./sample
import ./sending
import ./server_clock
import ./shifts
import ./state { database }
import ./tracing

pub fn config() -> http.Config {
  http.Config {
    logged_params: ["id"],  // The log shows each mutation's id, so it mustn't be a secret.
  }
}

// A file's add_routes serves its queries and mutations.
pub fn add(edit router: backend.Router) {
  account.add_routes(edit router)
  board.add_routes(edit router)
  deliveries.add_routes(edit router)
  faults.add_routes(edit router)
  holds.add_routes(edit router)
  load_corrections.add_routes(edit router)
  load_file.add_routes(edit router)
  loads.add_routes(edit router)
  people.add_routes(edit router)
  ready.add_routes(edit router)
  recalls.add_routes(edit router)
  reset.add_routes(edit router)
  rewashing.add_routes(edit router)
  sample.add_routes(edit router)
  sending.add_routes(edit router)
  server_clock.add_routes(edit router)
  shifts.add_routes(edit router)
  tracing.add_routes(edit router)
  backend.add_sign_out(edit router, database)
  router.background(() => account_mail.send_links(database))
}

// Says who sent each request.
pub fn identify(request: backend.Credentials) -> backend.Identity {
  backend.identify(request, database.members())
}
