// Camera Kit Returns checks returned kits piece by piece, and untangles the pieces that went back
// to the wrong lender. Any number of copies can share the database. NOTES.md has the rules that
// must always hold.

import cores
import keys
import settings
import system
import server/config
import server/db { Db }
import server/http
import ./access { Role }
import ./accounts
import ./bookings
import ./charges
import ./corrections
import ./database
import ./handovers
import ./kits
import ./models
import ./overview
import ./returns
import ./sheets
import ./shortages
import ./surpluses
import ./transfers

fn add_routes(edit router: http.Router<Text>) {
  accounts.add_routes(edit router)
  models.add_routes(edit router)
  kits.add_routes(edit router)
  bookings.add_routes(edit router)
  sheets.add_routes(edit router)
  handovers.add_routes(edit router)
  returns.add_routes(edit router)
  corrections.add_routes(edit router)
  shortages.add_routes(edit router)
  surpluses.add_routes(edit router)
  transfers.add_routes(edit router)
  charges.add_routes(edit router)
  overview.add_routes(edit router)
  router.health("/healthz", () => true)
}

// HOSTS lists the names that the server answers to, and DATABASE_URL names the database.
pub fn main() {
  system.private_file_modes()  // so that this machine's other users can't read what it saves
  host = settings.host("HOST") else "127.0.0.1"
  port = settings.port("PORT") else 8080
  admin_token = Keys.get("ADMIN_TOKEN") else fail config.invalid("ADMIN_TOKEN", "it isn't set")
  if not keys.has_min_size(admin_token, 16) {
    fail config.invalid("ADMIN_TOKEN", "it's under 16 bytes, so it could be guessed")
  }

  http_config = http.Config { max_body: 256 << 10, staff_role: Int(Role.support) }

  // Check the settings first, since a migration can't be undone.
  http_config.validate(host)

  // Transactions behave as if they ran one at a time, across all copies of the server. So what a
  // handler has checked is still true when it commits.
  var opened = db.open_from_settings(db.all_serializable())

  // A full kit's sheet or correction conflicts with most other writes, so they wait while it's
  // tried alone. One that took longer than this would lose to them every time.
  opened.max_write_pause = 10s
  opened.migrate<database.Migrations>()

  // Up to four cores serve requests. They share what's created above, and the database's
  // connections. Each has its own copy of anything that's created inside this call
  // (`stet doc SERVICE.cores`).
  cores.each(config.core_count(port), _ => {
    with Db = opened {
      http.serve(
        host,
        port,
        http_config,
        request => access.sign_in(request, admin_token),
        http.json_errors,
        add_routes,
      )
    }
  })
}
