// The server's routes.
import server/backend
import server/http
import ./account
import ./account_mail
import ./desk
import ./entries
import ./exchanges
import ./first_round
import ./gifts
import ./letters
import ./people
import ./reset
import ./state { database }
import ./volunteers
import ./writing

pub fn config() -> http.Config {
  http.Config {
    logged_params: ["id"],  // The log shows each mutation's id, so it mustn't be a secret.
  }
}

// A file's add_routes serves its queries and mutations.
pub fn add(edit router: backend.Router) {
  account.add_routes(edit router)
  desk.add_routes(edit router)
  entries.add_routes(edit router)
  exchanges.add_routes(edit router)
  first_round.add_routes(edit router)
  gifts.add_routes(edit router)
  people.add_routes(edit router)
  reset.add_routes(edit router)
  volunteers.add_routes(edit router)
  writing.add_routes(edit router)
  backend.add_sign_out(edit router, database)
  router.background(() => account_mail.send_codes(database))
  router.background(() => account_mail.send_links(database))
  router.background(() => letters.send_assignment_letters())
  router.background(() => letters.send_call_letters())
}

// Says who sent each request.
pub fn identify(request: backend.Credentials) -> backend.Identity {
  backend.identify(request, database.members())
}
