// The server's routes.
import server/backend
import server/http
import server/jobs
import ./account
import ./account_mail
import ./closing
import ./drafts
import ./news
import ./people
import ./proposals
import ./reset
import ./rounds
import ./schedule
import ./state { database }

pub fn config() -> http.Config {
  http.Config {
    logged_params: ["id"],  // The log shows each mutation's id, so it mustn't be a secret.
  }
}

// A file's add_routes serves its queries and mutations.
pub fn add(edit router: backend.Router) {
  account.add_routes(edit router)
  drafts.add_routes(edit router)
  people.add_routes(edit router)
  proposals.add_routes(edit router)
  reset.add_routes(edit router)
  rounds.add_routes(edit router)
  schedule.add_routes(edit router)
  backend.add_sign_out(edit router, database)
  router.background(() => account_mail.send_codes(database))
  router.background(() => account_mail.send_links(database))
  router.background(() => news.send_letters())
  router.background(() => news.retry_given_up())
  router.background(
    () => jobs.when_due(database, db => db.rounds.times(it => it.closing), closing.close_on_time)
  )
}

// Says who sent each request.
pub fn identify(request: backend.Credentials) -> backend.Identity {
  backend.identify(request, database.members())
}
