// What the server answers, and the work that it does in the background.
import server/backend
import server/http
import ./account
import ./account_mail
import ./calling_off
import ./classes
import ./closing
import ./contacts
import ./letters
import ./meetings
import ./pairings
import ./people
import ./pupils
import ./reset
import ./schedule
import ./sending
import ./state { database }
import ./suggestions
import ./tour

// To keep one user from filling the server, add `calls_per_tenant` (`stet doc OVERLOAD`).
pub fn config() -> http.Config {
  http.Config {
    logged_params: ["id"],  // The log shows each mutation's id, so it mustn't be a secret.
  }
}

// A file's add_routes serves its queries and mutations.
pub fn add(edit router: backend.Router) {
  account.add_routes(edit router)
  pupils.add_routes(edit router)
  people.add_routes(edit router)
  reset.add_routes(edit router)
  tour.add_routes(edit router)
  classes.add_routes(edit router)
  pairings.add_routes(edit router)
  closing.add_routes(edit router)
  contacts.add_routes(edit router)
  suggestions.add_routes(edit router)
  letters.add_routes(edit router)
  meetings.add_routes(edit router)
  calling_off.add_routes(edit router)
  schedule.add_routes(edit router)
  backend.add_sign_out(edit router, database)
  router.background(() => account_mail.send_codes(database))
  router.background(() => account_mail.send_links(database))
  router.background(() => sending.send_all())
  router.background(() => closing.keep_erasing_notes())
}

// Says who sent each request.
pub fn identify(request: backend.Credentials) -> backend.Identity {
  backend.identify(request, database.members())
}
