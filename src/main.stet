// A type foundry's kerning service, on Postgres. Any number of copies can share the database.
// NOTES.md lists the rules that must always hold, and README.md says what keeps each of them.

import cores
import keys
import settings
import system
import server/config
import server/db { Db, Tx }
import server/http
import ./access { Role }
import ./accounts
import ./classes
import ./database
import ./fonts
import ./glyphs
import ./plans
import ./records
import ./refusals
import ./reports
import ./turns

const longest_computation = 60s

fn add_routes(edit router: http.Router<access.Bearer>) {
  accounts.add_routes(edit router)
  fonts.add_routes(edit router)

  // One request can import a whole font, or rework every pair in one.
  whole_font = http.Options {
    max_body: 48 << 20,
    memory: 1 << 30,
    cpu: longest_computation,
    time_limit: turns.time_limit,
  }

  router.with(whole_font, group => {
    glyphs.add_routes(edit group)
    records.add_routes(edit group)
    classes.add_routes(edit group)
    plans.add_routes(edit group)
  })

  router.health("/healthz", () => true)
}

// HOSTS lists the names that the server answers to, and DATABASE_URL names the database.
fn main() {
  system.private_file_modes()  // so that this machine's other users can't read what it saves
  host = settings.host("HOST") else "127.0.0.1"
  port = settings.port("PORT") else 8080
  admin_token = Keys.get("ADMIN_TOKEN") else fail config.invalid("ADMIN_TOKEN", "it isn't set")
  if not keys.has_min_size(admin_token, 16) {
    fail config.invalid("ADMIN_TOKEN", "it's under 16 bytes, so it could be guessed")
  }

  http_config = http.Config {
    max_body: 65_536,
    body_timeout: 3m,
    max_kept_response: reports.max_bytes,
    staff_role: Int(Role.admin),
  }

  places = turns.Places.from_settings()

  // Check the settings first, since a migration can't be undone.
  http_config.validate(host)

  // A font's changes take turns by its lock (access.LockedFont), so they need no stricter level.
  var opened = db.open_from_settings(db.all_read_committed())

  // A transaction sends nothing while it works out a large class's records.
  opened.idle_transaction_timeout = longest_computation + 10s
  opened.migrate<database.Migrations>()

  // Up to four cores serve requests. They share what's created above, and the database's
  // connections. Each has its own copy of anything that's created inside this call.
  cores.each(config.core_count(port), _ => {
    with Db = opened, settings.Given = settings.give(places) {
      http.serve(
        host,
        port,
        http_config,
        request => access.sign_in(request, admin_token),
        refusals.respond,
        add_routes,
      )
    }
  })
}
