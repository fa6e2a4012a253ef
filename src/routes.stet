// The server's routes.
import server/backend
import server/http
import server/verbs { Verbs }
import ./account
import ./account_mail
import ./asking
import ./bonds
import ./care
import ./chores
import ./enquiries
import ./featured
import ./gallery
import ./history
import ./inbox
import ./notes
import ./outlook
import ./past_lists
import ./photos
import ./profiles
import ./people
import ./records
import ./reservations
import ./reset
import ./releases
import ./roster
import ./samples
import ./settings
import ./shares
import ./state { database }
import ./today

// To keep one user from filling the server, add `calls_per_tenant` (`stet doc OVERLOAD`).
pub fn config() -> http.Config {
  http.Config {
    logged_params: ["id"],  // The log shows each mutation's id, so it mustn't be a secret.
  }
}

// A file's add_routes serves its queries and mutations.
pub fn add(edit router: backend.Router) {
  account.add_routes(edit router)
  asking.add_routes(edit router)
  bonds.add_routes(edit router)
  care.add_routes(edit router)
  chores.add_routes(edit router)
  enquiries.add_routes(edit router)
  featured.add_routes(edit router)
  gallery.add_routes(edit router)
  history.add_routes(edit router)
  inbox.add_routes(edit router)
  notes.add_routes(edit router)
  outlook.add_routes(edit router)
  past_lists.add_routes(edit router)
  photos.add_routes(edit router)
  profiles.add_routes(edit router)
  people.add_routes(edit router)
  records.add_routes(edit router)
  reservations.add_routes(edit router)
  reset.add_routes(edit router)
  releases.add_routes(edit router)
  roster.add_routes(edit router)
  samples.add_routes(edit router)
  settings.add_routes(edit router)
  shares.add_routes(edit router)
  today.add_routes(edit router)
  router.stream("GET /photos/:id", photos.send_released)
  router.stream("GET /team/photos/:id", photos.send_to_team)
  backend.add_sign_out(edit router, database)
  router.background(() => account_mail.send_links(database))
}

// Says who sent each request.
pub fn identify(request: backend.Credentials) -> backend.Identity {
  backend.identify(request, database.members())
}
