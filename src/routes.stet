// The server's routes.
import server/backend
import server/http
import ./account
import ./account_mail
import ./answering
import ./asking
import ./captain_mail
import ./closing
import ./drafting
import ./entries
import ./new_start
import ./notice_board
import ./people
import ./publishing
import ./reset
import ./results
import ./running_late
import ./state { database }

pub fn config() -> http.Config {
  http.Config {
    logged_params: ["id"],  // The log shows each mutation's id, so it mustn't be a secret.
  }
}

// A file's add_routes serves its queries and mutations.
pub fn add(edit router: backend.Router) {
  account.add_routes(edit router)
  answering.add_routes(edit router)
  asking.add_routes(edit router)
  closing.add_routes(edit router)
  drafting.add_routes(edit router)
  entries.add_routes(edit router)
  new_start.add_routes(edit router)
  notice_board.add_routes(edit router)
  people.add_routes(edit router)
  publishing.add_routes(edit router)
  reset.add_routes(edit router)
  results.add_routes(edit router)
  running_late.add_routes(edit router)
  backend.add_sign_out(edit router, database)
  router.background(() => account_mail.send_codes(database))
  router.background(() => account_mail.send_links(database))
  router.background(() => captain_mail.deliver())
}

// Says who sent each request.
pub fn identify(request: backend.Credentials) -> backend.Identity {
  backend.identify(request, database.members())
}
