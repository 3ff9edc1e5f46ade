// The server's routes.
import server/backend
import server/http
import ./account
import ./account_mail
import ./activity
import ./countries
import ./job_lists
import ./languages
import ./launches
import ./outlook
import ./people
import ./reset
import ./roadmap
import ./state { database }
import ./task_list
import ./waivers
import ./work

// To keep one user from filling the server, add `calls_per_tenant` (`stet doc OVERLOAD`).
pub fn config() -> http.Config {
  http.Config {
    logged_params: ["id"],  // The log shows each mutation's id, so it mustn't be a secret.
  }
}

// A file's add_routes serves its queries and mutations.
pub fn add(edit router: backend.Router) {
  account.add_routes(edit router)
  activity.add_routes(edit router)
  countries.add_routes(edit router)
  job_lists.add_routes(edit router)
  languages.add_routes(edit router)
  launches.add_routes(edit router)
  outlook.add_routes(edit router)
  people.add_routes(edit router)
  reset.add_routes(edit router)
  roadmap.add_routes(edit router)
  task_list.add_routes(edit router)
  waivers.add_routes(edit router)
  work.add_routes(edit router)
  backend.add_sign_out(edit router, database)
  router.background(() => account_mail.send_links(database))
}

// Says who sent each request.
pub fn identify(request: backend.Credentials) -> backend.Identity {
  backend.identify(request, database.members())
}
