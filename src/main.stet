// An API on Postgres that stores a plant's units and master recipes, and works out which equipment
// trains can run a recipe. Any number of copies can share the database. NOTES.md has the rules that
// must always hold.

import cores
import keys
import settings
import system
import server/config
import server/db { Db, Tx }
import server/http
import server/owned
import server/tables
import ./access { Bearer }
import ./accounts
import ./database
import ./outages
import ./recipes
import ./trains
import ./units

// Only these hand out rows to write. Each needs an Editor or an Admin, and the one that has units
// and pipes drops the kept answers.
claim never uses tables.OfTenant.writable except [
  access.accounts,
  access.equipment_to_edit,
  access.outages_to_edit,
  access.recipe_to_edit,
]

// This would give a handler any table to write, without going through those functions.
claim never uses owned.Whole.for_staff

fn add_routes(edit router: http.Router<Bearer>) {
  accounts.add_routes(edit router)
  units.add_routes(edit router)
  outages.add_routes(edit router)
  recipes.add_routes(edit router)
  trains.add_routes(edit router)
  router.health("/healthz", () => true)
}

// HOSTS lists the names that the server answers to, and DATABASE_URL names the database.
fn main() {
  system.private_file_modes()  // so that this machine's other users can't read what it saves
  host = settings.host("HOST") else "127.0.0.1"
  port = settings.port("PORT") else 8080
  admin_token = Keys.get("ADMIN_TOKEN") else fail config.invalid("ADMIN_TOKEN", "it isn't set")
  if not keys.has_min_size(admin_token, 16) {
    fail config.invalid("ADMIN_TOKEN", "it's under 16 bytes, so it could be guessed")
  }

  // The largest recipe is about 300 KB of JSON, and the largest narrowing about 40 KB of a URL.
  http_config = http.Config { max_body: 1 << 20, max_header_bytes: 1 << 16 }

  // Check the settings first, since a migration can't be undone.
  http_config.validate(host)

  // Admitting a caller to a change locks the plant, so changes take turns across all copies of the
  // server, and what a handler has checked is still true when it commits.
  var opened = db.open_from_settings(db.all_read_committed())
  opened.track_changes()  // The cache of answers needs this.
  opened.migrate<database.Migrations>()

  // Up to four cores serve requests. They share what's created above, and the database's
  // connections. Each has its own copy of anything that's created inside this call
  // (`stet doc SERVICE.cores`).
  cores.each(config.core_count(port), _ => {
    with Db = opened {
      http.serve(
        host,
        port,
        http_config,
        request => access.sign_in(request, admin_token),
        http.json_errors,
        add_routes,
      )
    }
  })
}
