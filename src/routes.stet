// The server's routes.
import server/backend
import server/http
import server/verbs { Verbs }
import ./account
import ./account_mail
import ./bench
import ./board
import ./challenges
import ./entries
import ./judging
import ./loading
import ./loads
import ./lobby
import ./moving
import ./people
import ./photos
import ./recipes
import ./reports
import ./reset
import ./state { database }
import ./tiles
import ./unloading

// To keep one user from filling the server, add `calls_per_tenant` (`stet doc OVERLOAD`).
pub fn config() -> http.Config {
  http.Config {
    logged_params: ["id"],  // The log shows each mutation's id, so it mustn't be a secret.
  }
}

// A file's add_routes serves its queries and mutations.
pub fn add(edit router: backend.Router) {
  account.add_routes(edit router)
  bench.add_routes(edit router)
  board.add_routes(edit router)
  challenges.add_routes(edit router)
  entries.add_routes(edit router)
  judging.add_routes(edit router)
  loading.add_routes(edit router)
  loads.add_routes(edit router)
  lobby.add_routes(edit router)
  moving.add_routes(edit router)
  people.add_routes(edit router)
  photos.add_routes(edit router)
  recipes.add_routes(edit router)
  reports.add_routes(edit router)
  reset.add_routes(edit router)
  tiles.add_routes(edit router)
  unloading.add_routes(edit router)
  router.stream("GET /photos/:id", photos.send)
  backend.add_sign_out(edit router, database)
  router.background(() => account_mail.send_codes(database))
  router.background(() => account_mail.send_links(database))
}

// Says who sent each request.
pub fn identify(request: backend.Credentials) -> backend.Identity {
  backend.identify(request, database.members())
}
