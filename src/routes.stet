// The server's routes.
import server/backend
import server/http
import ./account
import ./account_mail
import ./contests
import ./counts
import ./final_emails
import ./finals
import ./ideas
import ./invitations
import ./organizing
import ./overview
import ./people
import ./preparing
import ./reminders
import ./reset
import ./rulings
import ./state { database }
import ./voting

// To keep one user from filling the server, add `calls_per_tenant`.
pub fn config() -> http.Config {
  http.Config {
    logged_params: ["id"],  // The log shows each mutation's id, so it mustn't be a secret.
  }
}

// A file's add_routes serves its queries and mutations.
pub fn add(edit router: backend.Router) {
  account.add_routes(edit router)
  contests.add_routes(edit router)
  finals.add_routes(edit router)
  ideas.add_routes(edit router)
  invitations.add_routes(edit router)
  organizing.add_routes(edit router)
  overview.add_routes(edit router)
  people.add_routes(edit router)
  preparing.add_routes(edit router)
  reset.add_routes(edit router)
  rulings.add_routes(edit router)
  voting.add_routes(edit router)
  backend.add_sign_out(edit router, database)
  router.background(() => account_mail.send_codes(database))
  router.background(() => account_mail.send_links(database))
  router.background(() => counts.keep_when_closed())
  router.background(() => final_emails.queue_when_ended())
  router.background(() => final_emails.send_queued())
  router.background(() => finals.end_when_due())
  router.background(() => organizing.close_when_due())
  router.background(() => reminders.queue_when_due())
  router.background(() => reminders.send_queued())
}

// Says who sent each request.
pub fn identify(request: backend.Credentials) -> backend.Identity {
  backend.identify(request, database.members())
}
