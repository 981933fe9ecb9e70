// The server's routes.
import server/backend
import server/http
import server/verbs { Verbs }
import ./account
import ./account_mail
import ./board
import ./guessing
import ./handover
import ./help
import ./help_desk
import ./hunts
import ./news
import ./notes
import ./people
import ./pictures
import ./repair
import ./reset
import ./review
import ./sample
import ./schedule
import ./standings
import ./state { database }
import ./teams
import ./writing

// To keep one user from filling the server, add `calls_per_tenant` (`stet doc OVERLOAD`).
pub fn config() -> http.Config {
  http.Config {
    logged_params: ["id"],  // The log shows each mutation's id, so it mustn't be a secret.
  }
}

// A file's add_routes serves its queries and mutations.
pub fn add(edit router: backend.Router) {
  account.add_routes(edit router)
  board.add_routes(edit router)
  guessing.add_routes(edit router)
  handover.add_routes(edit router)
  help.add_routes(edit router)
  help_desk.add_routes(edit router)
  hunts.add_routes(edit router)
  news.add_routes(edit router)
  notes.add_routes(edit router)
  people.add_routes(edit router)
  pictures.add_routes(edit router)
  repair.add_routes(edit router)
  reset.add_routes(edit router)
  review.add_routes(edit router)
  sample.add_routes(edit router)
  schedule.add_routes(edit router)
  standings.add_routes(edit router)
  teams.add_routes(edit router)
  writing.add_routes(edit router)
  router.stream("GET /pictures/:hunt_id/:clue_id", pictures.send)
  backend.add_sign_out(edit router, database)
  router.background(() => schedule.begin_when_due())
  router.background(() => account_mail.send_codes(database))
  router.background(() => account_mail.send_links(database))
}

// Says who sent each request.
pub fn identify(request: backend.Credentials) -> backend.Identity {
  backend.identify(request, database.members())
}
