// The server's routes.
import server/backend
import server/http
import server/jobs
import ./account
import ./account_mail
import ./hiding
import ./library_cards
import ./people
import ./replies
import ./reset
import ./results
import ./review
import ./rounds
import ./similar
import ./slips
import ./standings
import ./state { database }
import ./suggestions
import ./voting

pub fn config() -> http.Config {
  http.Config {
    logged_params: ["id"],  // The log shows each mutation's id, so it mustn't be a secret.
  }
}

// A file's add_routes serves its queries and mutations.
pub fn add(edit router: backend.Router) {
  account.add_routes(edit router)
  hiding.add_routes(edit router)
  library_cards.add_routes(edit router)
  people.add_routes(edit router)
  replies.add_routes(edit router)
  reset.add_routes(edit router)
  results.add_routes(edit router)
  review.add_routes(edit router)
  rounds.add_routes(edit router)
  similar.add_routes(edit router)
  slips.add_routes(edit router)
  standings.add_routes(edit router)
  suggestions.add_routes(edit router)
  voting.add_routes(edit router)
  backend.add_sign_out(edit router, database)
  router.background(() => account_mail.send_codes(database))
  router.background(() => account_mail.send_links(database))
  router.background(
    () => jobs.when_due(database, db => db.rounds.times(it => it.closing), rounds.save_ending)
  )
}

// Says who sent each request.
pub fn identify(request: backend.Credentials) -> backend.Identity {
  backend.identify(request, database.members())
}
