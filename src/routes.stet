// The server's routes.
import server/backend
import server/http
import ./account
import ./account_mail
import ./circles
import ./invitation_mail
import ./invitations
import ./leaving
import ./matches
import ./morning_letter
import ./morning_mail
import ./notices
import ./outbox
import ./puzzles
import ./quiet
import ./record
import ./remarks
import ./reset
import ./state { database }
import ./subscriptions
import ./waiting

// To keep one user from filling the server, add `calls_per_tenant` (`stet doc OVERLOAD`).
pub fn config() -> http.Config {
  http.Config {
    logged_params: ["id"],  // The log shows each mutation's id, so it mustn't be a secret.
  }
}

// A file's add_routes serves its queries and mutations.
pub fn add(edit router: backend.Router) {
  account.add_routes(edit router)
  circles.add_routes(edit router)
  invitations.add_routes(edit router)
  leaving.add_routes(edit router)
  matches.add_routes(edit router)
  morning_letter.add_routes(edit router)
  notices.add_routes(edit router)
  puzzles.add_routes(edit router)
  quiet.add_routes(edit router)
  record.add_routes(edit router)
  remarks.add_routes(edit router)
  reset.add_routes(edit router)
  subscriptions.add_routes(edit router)
  waiting.add_routes(edit router)
  backend.add_sign_out(edit router, database)
  router.background(() => outbox.warn_if_shut())
  router.background(() => account_mail.send_codes(database))
  router.background(() => account_mail.send_links(database))
  router.background(() => invitation_mail.send_letters())
  router.background(() => morning_mail.queue_letters())
  router.background(() => morning_mail.send_letters())
}

// Says who sent each request.
pub fn identify(request: backend.Credentials) -> backend.Identity {
  backend.identify(request, database.members())
}
