// The server's routes.
import server/backend
import server/http
import ./account
import ./account_mail
import ./charity
import ./contacts
import ./donors
import ./gift_import
import ./gifts
import ./giving
import ./mailing_entries
import ./mailing_lists
import ./mailings
import ./people
import ./requests
import ./reset
import ./timeline
import ./state { database }

// To keep one user from filling the server, add `calls_per_tenant` (`stet doc OVERLOAD`).
pub fn config() -> http.Config {
  http.Config {
    logged_params: ["id"],  // The log shows each mutation's id, so it mustn't be a secret.
  }
}

// A file's add_routes serves its queries and mutations.
pub fn add(edit router: backend.Router) {
  account.add_routes(edit router)
  charity.add_routes(edit router)
  contacts.add_routes(edit router)
  donors.add_routes(edit router)
  gift_import.add_routes(edit router)
  gifts.add_routes(edit router)
  giving.add_routes(edit router)
  mailing_entries.add_routes(edit router)
  mailing_lists.add_routes(edit router)
  mailings.add_routes(edit router)
  people.add_routes(edit router)
  requests.add_routes(edit router)
  reset.add_routes(edit router)
  timeline.add_routes(edit router)
  backend.add_sign_out(edit router, database)
  router.background(() => account_mail.send_links(database))
}

// Says who sent each request.
pub fn identify(request: backend.Credentials) -> backend.Identity {
  backend.identify(request, database.members())
}
