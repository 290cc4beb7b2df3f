// The server's routes.
import server/backend
import server/http
import ./account
import ./account_mail
import ./concerns
import ./conversations
import ./inbox
import ./pairs
import ./people
import ./private_messages
import ./reminders
import ./reset
import ./reviews
import ./state { database }

pub fn config() -> http.Config {
  http.Config {
    logged_params: ["id"],  // The log shows each mutation's id, so it mustn't be a secret.
  }
}

// A file's add_routes serves its queries and mutations.
pub fn add(edit router: backend.Router) {
  account.add_routes(edit router)
  concerns.add_routes(edit router)
  conversations.add_routes(edit router)
  inbox.add_routes(edit router)
  pairs.add_routes(edit router)
  people.add_routes(edit router)
  private_messages.add_routes(edit router)
  reset.add_routes(edit router)
  reviews.add_routes(edit router)
  backend.add_sign_out(edit router, database)
  reminders.add_jobs(edit router)
  router.background(() => account_mail.send_links(database))
}

// Says who sent each request.
pub fn identify(request: backend.Credentials) -> backend.Identity {
  backend.identify(request, database.members())
}
