// The server's routes.
import server/backend
import server/http
import ./account
import ./account_mail
import ./bench
import ./customer
import ./history
import ./job_mail_sender
import ./jobs
import ./people
import ./prices
import ./reset
import ./shop
import ./state { database }

// daily_limit.stet limits what a customer can store. To limit their calls, add `calls_per_tenant`.
pub fn config() -> http.Config {
  http.Config {
    logged_params: ["id"],  // The log shows each mutation's id, so it mustn't be a secret.
  }
}

// A file's add_routes serves its queries and mutations.
pub fn add(edit router: backend.Router) {
  account.add_routes(edit router)
  bench.add_routes(edit router)
  customer.add_routes(edit router)
  history.add_routes(edit router)
  jobs.add_routes(edit router)
  people.add_routes(edit router)
  prices.add_routes(edit router)
  reset.add_routes(edit router)
  shop.add_routes(edit router)
  backend.add_sign_out(edit router, database)
  router.background(() => account_mail.send_codes(database))
  router.background(() => account_mail.send_links(database))
  router.background(() => job_mail_sender.send_queued())
}

// Says who sent each request.
pub fn identify(request: backend.Credentials) -> backend.Identity {
  backend.identify(request, database.members())
}
