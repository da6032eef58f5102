// The server's routes.
import server/backend
import server/http
import server/verbs { Verbs }
import ./account
import ./account_mail
import ./batch
import ./box_import
import ./box_page
import ./boxes
import ./excavations
import ./find_import
import ./groups
import ./people
import ./proposals
import ./reset
import ./state { database }
import ./timeline
import ./timeline_sheet
import ./waiting

// To keep one user from filling the server, add `calls_per_tenant` (`stet doc OVERLOAD`).
pub fn config() -> http.Config {
  http.Config {
    logged_params: ["id"],  // The log shows each mutation's id, so it mustn't be a secret.
  }
}

// A file's add_routes serves its queries and mutations.
pub fn add(edit router: backend.Router) {
  account.add_routes(edit router)
  batch.add_routes(edit router)
  box_import.add_routes(edit router)
  box_page.add_routes(edit router)
  boxes.add_routes(edit router)
  excavations.add_routes(edit router)
  find_import.add_routes(edit router)
  groups.add_routes(edit router)
  people.add_routes(edit router)
  proposals.add_routes(edit router)
  reset.add_routes(edit router)
  timeline.add_routes(edit router)
  waiting.add_routes(edit router)
  router.read("GET /timeline.csv", timeline_sheet.download)
  backend.add_sign_out(edit router, database)
  router.background(() => account_mail.send_links(database))
}

// Says who sent each request.
pub fn identify(request: backend.Credentials) -> backend.Identity {
  backend.identify(request, database.members())
}
