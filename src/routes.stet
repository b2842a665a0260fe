// The server's routes.
import server/backend
import server/http
import ./account
import ./account_mail
import ./cue_sheet
import ./duties
import ./entries
import ./halls
import ./instruments
import ./packing
import ./people
import ./pieces
import ./programs
import ./reset
import ./running_order
import ./sections
import ./standard_orchestra
import ./state { database }
import ./tours

// To keep one user from filling the server, add `calls_per_tenant` (`stet doc OVERLOAD`).
pub fn config() -> http.Config {
  http.Config {
    logged_params: ["id"],  // The log shows each mutation's id, so it mustn't be a secret.
  }
}

// A file's add_routes serves its queries and mutations.
pub fn add(edit router: backend.Router) {
  account.add_routes(edit router)
  cue_sheet.add_routes(edit router)
  duties.add_routes(edit router)
  entries.add_routes(edit router)
  halls.add_routes(edit router)
  instruments.add_routes(edit router)
  packing.add_routes(edit router)
  people.add_routes(edit router)
  pieces.add_routes(edit router)
  programs.add_routes(edit router)
  reset.add_routes(edit router)
  running_order.add_routes(edit router)
  sections.add_routes(edit router)
  standard_orchestra.add_routes(edit router)
  tours.add_routes(edit router)
  backend.add_sign_out(edit router, database)
  router.background(() => account_mail.send_links(database))
}

// Says who sent each request.
pub fn identify(request: backend.Credentials) -> backend.Identity {
  backend.identify(request, database.members())
}
