// The server's routes.
import server/backend
import server/http
import ./account
import ./account_mail
import ./appeals
import ./away
import ./board
import ./brigade
import ./forgetting
import ./marks
import ./notices
import ./people
import ./privacy
import ./reminders
import ./requests
import ./reset
import ./state { database }
import ./truck
import ./usual

// To keep one user from filling the server, add `calls_per_tenant` (`stet doc OVERLOAD`).
pub fn config() -> http.Config {
  // An audit line names the caller and the route, so it would show who has marked or declined.
  http.Config { audit_before_write: false }
}

// A file's add_routes serves its queries and mutations.
pub fn add(edit router: backend.Router) {
  account.add_routes(edit router)
  appeals.add_routes(edit router)
  away.add_routes(edit router)
  board.add_routes(edit router)
  brigade.add_routes(edit router)
  marks.add_routes(edit router)
  notices.add_routes(edit router)
  people.add_routes(edit router)
  privacy.add_routes(edit router)
  reminders.add_routes(edit router)
  requests.add_routes(edit router)
  reset.add_routes(edit router)
  truck.add_routes(edit router)
  usual.add_routes(edit router)
  backend.add_sign_out(edit router, database)
  reminders.add_jobs(edit router)
  router.background(() => forgetting.keep_forgetting())
  router.background(() => account_mail.send_links(database))
}

// Says who sent each request.
pub fn identify(request: backend.Credentials) -> backend.Identity {
  backend.identify(request, database.members())
}
