// The server's routes.
import server/backend
import server/http
import ./account
import ./account_mail
import ./agents
import ./desk
import ./outreach
import ./people
import ./plans
import ./reminder_mail
import ./report
import ./reset
import ./seller_report
import ./spreadsheet
import ./state { database }
import ./subject_report
import ./trips
import ./unlisted

// To keep one user from filling the server, add `calls_per_tenant` (`stet doc OVERLOAD`).
pub fn config() -> http.Config {
  http.Config {
    logged_params: ["id"],  // The log shows each mutation's id, so it mustn't be a secret.
  }
}

// A file's add_routes serves its queries and mutations.
pub fn add(edit router: backend.Router) {
  account.add_routes(edit router)
  agents.add_routes(edit router)
  desk.add_routes(edit router)
  outreach.add_routes(edit router)
  people.add_routes(edit router)
  plans.add_routes(edit router)
  report.add_routes(edit router)
  reset.add_routes(edit router)
  seller_report.add_routes(edit router)
  subject_report.add_routes(edit router)
  trips.add_routes(edit router)
  unlisted.add_routes(edit router)
  spreadsheet.add_download(edit router)
  backend.add_sign_out(edit router, database)
  router.background(() => account_mail.send_codes(database))
  router.background(() => account_mail.send_links(database))
  router.background(() => reminder_mail.send_queued())
}

// Says who sent each request.
pub fn identify(request: backend.Credentials) -> backend.Identity {
  backend.identify(request, database.members())
}
