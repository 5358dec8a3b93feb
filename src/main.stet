// A register of who holds which radio spectrum. Any number of copies can share the database.
// NOTES.md lists the rules that every change to this program has to keep.

import cores
import settings
import server/config
import server/db { Db }
import server/http
import server/members
import server/session
import server/session_sql
import server/slots
import ./access
import ./account_routes
import ./database
import ./failures
import ./free_routes
import ./intake
import ./key_routes
import ./licence_routes
import ./plan_routes
import ./register
import ./search_routes
import ./staff_routes

// Only these send writes of their own to the database. Licences and blocks are left to the first,
// where their rules are proved.
claim never uses Db.write except [
  register.update,
  plan_routes.replace_plan,
  staff_routes.add_operator,
  staff_routes.add_account,
]

fn add_routes(edit router: http.Router<Text>) {
  account_routes.add_routes(edit router)
  key_routes.add_routes(edit router)
  plan_routes.add_routes(edit router)
  staff_routes.add_routes(edit router)

  // A look for clashes or free spans may read the whole register.
  router.with(http.Options { ..access.accepts_keys, cpu: 10s }, group => {
    licence_routes.add_routes(edit group)
    search_routes.add_routes(edit group)
    free_routes.add_routes(edit group)
  })

  router.health("/healthz", () => true)
}

const special_paths: List<intake.SpecialPath> = account_routes.special_paths
  + key_routes.special_paths
  + search_routes.special_paths
  + free_routes.special_paths

// HOSTS lists the names that the server answers to, and DATABASE_URL names the database. Each
// admin comes from ADMIN_NAME and ADMIN_PASSWORD.
fn main() {
  host = settings.host("HOST") else "127.0.0.1"
  port = settings.port("PORT") else 8080
  http_config = http.Config { max_body: intake.max_body, staff_role: access.staff_rank }

  // Check the settings first, since a migration can't be undone.
  http_config.validate(host)

  var opened =
    db.open_from_settings(db.all_read_committed(), plain: db.plain_of<database.Migrations>)
  opened.migrate<database.Migrations>()
  with Db = opened {
    rank = access.next_admin_rank()
    members.add_admin_from_env("ADMIN_NAME", "ADMIN_PASSWORD", database.accounts, rank)
  }

  with slots.Slots = slots.SlotTable.new() {
    cores.each(config.core_count(port), _ => {
      with Db = opened, session.Sessions = session_sql.in_db() {
        http.serve(
          host,
          port,
          http_config,
          access.sign_in,
          failures.reply_to,
          add_routes,
          order: intake.ByPath { special_paths },
        )
      }
    })
  }
}
