// The server's routes.
import server/backend
import server/http
import server/verbs { Verbs }
import ./account
import ./account_mail
import ./catalog
import ./editor
import ./kitchen
import ./moderation
import ./people
import ./photos
import ./recipes
import ./reset
import ./reviewing
import ./reviews
import ./state { database }

pub fn config() -> http.Config {
  http.Config {
    logged_params: ["id"],  // The log shows each mutation's id, so it mustn't be a secret.
  }
}

// A file's add_routes serves its queries and mutations.
pub fn add(edit router: backend.Router) {
  account.add_routes(edit router)
  catalog.add_routes(edit router)
  editor.add_routes(edit router)
  kitchen.add_routes(edit router)
  moderation.add_routes(edit router)
  people.add_routes(edit router)
  photos.add_routes(edit router)
  recipes.add_routes(edit router)
  reset.add_routes(edit router)
  reviewing.add_routes(edit router)
  reviews.add_routes(edit router)
  router.stream("GET /photos/:id", photos.send)
  backend.add_sign_out(edit router, database)
  router.background(() => account_mail.send_codes(database))
  router.background(() => account_mail.send_links(database))
}

// Says who sent each request.
pub fn identify(request: backend.Credentials) -> backend.Identity {
  backend.identify(request, database.members())
}
