// The Role Swap Arbitration Lab's server. Any number of copies can share the database. NOTES.md
// lists the rules that must always hold, and README.md says what checks each of them.

import cores
import settings
import system
import server/config
import server/db { Db }
import server/http
import server/kept_replies
import server/members_sql
import server/session
import server/session_sql
import ./accounts
import ./batches
import ./database
import ./exports
import ./older_copies
import ./parameters
import ./results
import ./runs
import ./scripts

const queries = scripts.queries + runs.queries + results.queries + exports.queries

fn add_routes(edit router: http.Router<Text>) {
  accounts.add_routes(edit router)
  scripts.add_routes(edit router)
  runs.add_routes(edit router)
  results.add_routes(edit router)
  exports.add_routes(edit router)
  router.background(batches.work)
  router.background(older_copies.work_on_their_batches)
  kept_replies.delete_when_expired(edit router)
  router.health("/healthz", () => true)
}

// HOSTS lists the names that the server answers to, and DATABASE_URL names the database.
fn main() {
  system.private_file_modes()  // so that this machine's other users can't read what it saves
  host = settings.host("HOST") else "127.0.0.1"
  port = settings.port("PORT") else 8080
  http_config = http.Config { max_body: 65_536 }

  // Check the settings first, since a migration can't be undone.
  http_config.validate(host)

  // An engineer's writes take turns by a lock (`access.Locked`), across all copies of the server.
  // At this level, each one sees what was saved while it waited.
  var opened = db.open_from_settings(db.all_read_committed())
  opened.migrate<database.Migrations>()

  cores.each(config.core_count(port), _ => {
    with Db = opened, session.Sessions = session_sql.in_db() {
      http.serve(
        host,
        port,
        http_config,
        request => members_sql.identify_caller(request, database.accounts),
        http.coded_errors,
        add_routes,
        order: parameters.OnlyKnown { taken: queries },
      )
    }
  })
}
