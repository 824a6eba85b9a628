// The server's routes.
import server/backend
import server/http
import server/verbs { Verbs }
import ./account
import ./account_mail
import ./answering
import ./closing
import ./decisions
import ./excerpts
import ./lineup
import ./own_history
import ./people
import ./planning
import ./playlist
import ./reminders
import ./reset
import ./results
import ./song_history
import ./songs
import ./state { database }
import ./weeks

pub fn config() -> http.Config {
  http.Config {
    logged_params: ["id"],  // The log shows each mutation's id, so it mustn't be a secret.
  }
}

// A file's add_routes serves its queries and mutations.
pub fn add(edit router: backend.Router) {
  account.add_routes(edit router)
  answering.add_routes(edit router)
  decisions.add_routes(edit router)
  excerpts.add_routes(edit router)
  lineup.add_routes(edit router)
  own_history.add_routes(edit router)
  people.add_routes(edit router)
  planning.add_routes(edit router)
  playlist.add_routes(edit router)
  reminders.add_routes(edit router)
  reset.add_routes(edit router)
  results.add_routes(edit router)
  song_history.add_routes(edit router)
  songs.add_routes(edit router)
  weeks.add_routes(edit router)
  router.stream("GET /excerpts/:id", excerpts.send)
  backend.add_sign_out(edit router, database)
  router.background(() => account_mail.send_codes(database))
  router.background(() => account_mail.send_links(database))
  router.background(() => closing.close_weeks_when_due())
  router.background(() => reminders.send_queued())
}

// Says who sent each request.
pub fn identify(request: backend.Credentials) -> backend.Identity {
  backend.identify(request, database.members())
}
