// The server's routes.
import server/backend
import server/http
import ./account
import ./account_mail
import ./hostels
import ./moderation
import ./my_reviews
import ./people
import ./periods
import ./plans
import ./reset
import ./rest_days
import ./reviews
import ./state { database }
import ./walks
import ./whole_way

// To keep one user from filling the server, add `calls_per_tenant` (`stet doc OVERLOAD`).
pub fn config() -> http.Config {
  http.Config {
    logged_params: ["id"],  // The log shows each mutation's id, so it mustn't be a secret.
  }
}

// A file's add_routes serves its queries and mutations.
pub fn add(edit router: backend.Router) {
  account.add_routes(edit router)
  hostels.add_routes(edit router)
  moderation.add_routes(edit router)
  my_reviews.add_routes(edit router)
  people.add_routes(edit router)
  periods.add_routes(edit router)
  plans.add_routes(edit router)
  reset.add_routes(edit router)
  rest_days.add_routes(edit router)
  reviews.add_routes(edit router)
  walks.add_routes(edit router)
  whole_way.add_routes(edit router)
  backend.add_sign_out(edit router, database)
  router.background(() => account_mail.send_codes(database))
  router.background(() => account_mail.send_links(database))
}

// Says who sent each request.
pub fn identify(request: backend.Credentials) -> backend.Identity {
  backend.identify(request, database.members())
}
