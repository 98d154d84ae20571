// The server's routes.
import server/backend
import server/http
import server/verbs { Verbs }
import ./account
import ./account_mail
import ./albums
import ./answers
import ./history
import ./paintings
import ./people
import ./pictures
import ./reminders
import ./reset
import ./state { database }

// To keep one user from filling the server, add `calls_per_tenant` (`stet doc OVERLOAD`).
pub fn config() -> http.Config {
  http.Config {
    logged_params: ["id"],  // The log shows each mutation's id, so it mustn't be a secret.
  }
}

// A file's add_routes serves its queries and mutations.
pub fn add(edit router: backend.Router) {
  account.add_routes(edit router)
  albums.add_routes(edit router)
  answers.add_routes(edit router)
  history.add_routes(edit router)
  paintings.add_routes(edit router)
  people.add_routes(edit router)
  pictures.add_routes(edit router)
  router.stream("GET /pictures/:album_id/:id", pictures.send)
  reminders.add_routes(edit router)
  reset.add_routes(edit router)
  backend.add_sign_out(edit router, database)
  router.background(() => account_mail.send_links(database))
  router.background(() => reminders.deliver_queued())
}

// Says who sent each request.
pub fn identify(request: backend.Credentials) -> backend.Identity {
  backend.identify(request, database.members())
}
