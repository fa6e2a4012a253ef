// Starts the server, which embeds the built page. Its settings are HOST, PORT, HOSTS, DATA,
// STET_BEHIND_PROXY, ADMIN_EMAIL, ADMIN_PASSWORD and those in mail_settings.stet.

import cores
import settings
import system
import server/backend
import server/built_page
import server/compression
import server/config
import server/earlier_pages
import server/http
import server/private_rows
import server/saved_state
import ./access
import ./care
import ./enquiries
import ./history
import ./people
import ./releases
import ./routes
import ./samples
import ./state { database }

// Only these functions can look inside a saved note, or what someone wrote in an enquiry.
claim never uses private_rows.read_as except [access.private_note, access.letter]

// By `State.rules`, a hold only ends, and a profile is only released, with an event that says so.
// Only End hold and Release can add those, apart from the samples, which go in an empty shelter.
claim never uses state.State.add_event except [
  history.add_for_all,
  history.add_end_of_hold,
  history.add_release,
]

claim never uses history.add_end_of_hold except [care.end_hold]
claim never uses history.add_release except [releases.release, samples.load]

// Only Close can close an enquiry.
claim never uses state.State.close_enquiry except [enquiries.close]

// Nor can another file's mutation call one of those for itself.
claim never uses care.end_hold except [care.add_routes]
claim never uses enquiries.close except [enquiries.add_routes]
claim never uses releases.release except [releases.add_routes]
claim never uses samples.load except [samples.add_routes]

fn main() {
  system.private_file_modes()  // so that this machine's other users can't read what it saves
  host = settings.host("HOST") else "127.0.0.1"
  port = settings.port("PORT") else 8080
  routes.config().validate(host)  // so that a bad setting stops it before it upgrades the data
  var page = built_page.load()
  with saved_state.Store = database.open(state.store_options) {
    // After a deploy, a returning visitor then downloads only what has changed in the scripts.
    earlier_pages.remember(edit page, database.upload_folder().path)
    people.add_first_admin()

    // Up to four cores serve requests. They share what's provided above, and each has its own
    // copy of anything that's created inside this call (stet doc SERVICE.cores).
    cores.each(config.core_count(port), _ => {
      http.serve(
        host,
        port,
        routes.config(),
        routes.identify,
        backend.error_response,
        store: database.upkeep(),
        router => {
          routes.add(edit router)

          router.public_page("GET /*", page)
          router.health("/healthz", () => true)
        },
        order: compression.Gzipped(),
      )
    })
  }
}
