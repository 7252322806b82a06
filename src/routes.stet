// The server's routes.
import server/backend
import server/http
import ./account
import ./account_mail
import ./activity
import ./advice
import ./better_order
import ./closures
import ./crews
import ./festival
import ./gates
import ./people
import ./reset
import ./sample
import ./several_gates
import ./state { database }
import ./take_backs
import ./wristbands
import ./zones

// To keep one user from filling the server, add `calls_per_tenant` (`stet doc OVERLOAD`).
pub fn config() -> http.Config {
  http.Config {
    logged_params: ["id"],  // The log shows each mutation's id, so it mustn't be a secret.
  }
}

// A file's add_routes serves its queries and mutations.
pub fn add(edit router: backend.Router) {
  account.add_routes(edit router)
  activity.add_routes(edit router)
  advice.add_routes(edit router)
  better_order.add_routes(edit router)
  closures.add_routes(edit router)
  crews.add_routes(edit router)
  festival.add_routes(edit router)
  gates.add_routes(edit router)
  people.add_routes(edit router)
  reset.add_routes(edit router)
  sample.add_routes(edit router)
  several_gates.add_routes(edit router)
  take_backs.add_routes(edit router)
  wristbands.add_routes(edit router)
  zones.add_routes(edit router)
  backend.add_sign_out(edit router, database)
  router.background(() => account_mail.send_codes(database))
  router.background(() => account_mail.send_links(database))
}

// Says who sent each request.
pub fn identify(request: backend.Credentials) -> backend.Identity {
  backend.identify(request, database.members())
}
