// Starts the server, which embeds the built page. Its settings are HOST, PORT, HOSTS, DATA,
// STET_BEHIND_PROXY, ADMIN_EMAIL, ADMIN_PASSWORD and those in mail_settings.stet.

import cores
import settings
import system
import server/backend
import server/built_page
import server/compression
import server/config
import server/earlier_pages
import server/http
import server/private_rows
import server/saved_state
import ./access
import ./changes
import ./dates
import ./linking
import ./listing
import ./moves
import ./people
import ./plan
import ./privacy
import ./routes
import ./state { database }

// Only a Viewer from `access.viewer` can look inside a business's rows, apart from the rules.
claim never uses private_rows.read_as except [access.viewer, state.State.rules]

// A day's load comes from other businesses, and these tell a customer only whether there's room.
claim never uses state.State.load_on except [
  dates.choices,
  dates.pick,
  linking.load_to_join,
  moves.day_load,
  state.State.rules,
]

// `State.rules` can't tell which mutation made a change, so these say which may remove or replace
// anything.
claim never uses plan.Plan.without_link except [linking.remove]
claim never uses plan.Plan.without_number except [listing.remove]
claim never uses plan.Plan.with_correction except [listing.correct]

// Saving a plan this way also writes its history.
claim never uses access.Viewer.put_plan except [changes.save]

fn main() {
  system.private_file_modes()  // so that this machine's other users can't read what it saves
  host = settings.host("HOST") else "127.0.0.1"
  port = settings.port("PORT") else 8080
  routes.config().validate(host)  // so that a bad setting stops it before it upgrades the data
  var page = built_page.load()
  with saved_state.Store = database.open(state.store_options) {
    // After a deploy, a returning visitor then downloads only what has changed in the scripts.
    earlier_pages.remember(edit page, database.upload_folder().path)
    people.add_first_admin()

    // Up to four cores serve requests. They share what's provided above, and each has its own
    // copy of anything that's created inside this call (stet doc SERVICE.cores).
    cores.each(config.core_count(port), _ => {
      http.serve(
        host,
        port,
        routes.config(),
        routes.identify,
        backend.error_response,
        store: database.upkeep(),
        router => {
          routes.add(edit router)

          router.public_page("GET /*", page)
          router.health("/healthz", () => true)
        },
        order: compression.Gzipped(),
      )
    })
  }
}
