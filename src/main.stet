// Starts the server, which embeds the built page. Its settings are HOST, PORT, HOSTS, DATA,
// STET_BEHIND_PROXY, ADMIN_EMAIL, ADMIN_PASSWORD and those in limits.stet and mail_settings.stet.

import cores
import settings
import system
import server/backend
import server/built_page
import server/compression
import server/config
import server/earlier_pages
import server/http
import server/rules as callers
import server/saved_state
import ./judging
import ./limits
import ./people
import ./privacy
import ./routes
import ./rules
import ./state { database }

// No change saves an entry that's the same glaze as an earlier recipe in its challenge. Finding
// that out takes a pass over the whole challenge, so it's proved, and isn't checked at each save.
claim before state.State.rules(was, now, _) { rules.glazes_are_new(was, now) }

fn main() {
  system.private_file_modes()  // so that this machine's other users can't read what it saves
  host = settings.host("HOST") else "127.0.0.1"
  port = settings.port("PORT") else 8080
  routes.config().validate(host)  // so that a bad setting stops it before it upgrades the data
  daily_limits = limits.from_settings()
  var page = built_page.load()
  with saved_state.Store = database.open(state.store_options) {
    // After a deploy, a returning visitor then downloads only what has changed in the scripts.
    earlier_pages.remember(edit page, database.upload_folder().path)
    people.add_first_admin()
    database.change(callers.no_caller(), (db, tx) => {
      tx.allow_when_full()  // A flooded server has to start too.
      db.limits = daily_limits
      judging.bar_for_saved_rulings(edit db)
    })

    // Up to four cores serve requests. They share what's provided above, and each has its own
    // copy of anything that's created inside this call (stet doc SERVICE.cores).
    cores.each(config.core_count(port), _ => {
      http.serve(
        host,
        port,
        routes.config(),
        routes.identify,
        backend.error_response,
        store: database.upkeep(),
        router => {
          routes.add(edit router)

          router.public_page("GET /*", page)
          router.health("/healthz", () => true)
        },
        order: compression.Gzipped(),
      )
    })
  }
}
