// A service that records where each of a gallery's pieces is, and has been. Any number of copies
// can share the database. NOTES.md lists the rules that must always hold.
import cores
import settings
import system
import server/account
import server/config
import server/db { Db }
import server/db_group
import server/http
import server/members
import server/members_sql
import server/session
import server/session_sql
import ./access { Role }
import ./accounts
import ./corrections
import ./database
import ./forms
import ./moves
import ./pieces
import ./places
import ./request_checks
import ./search
import ./stays
import ./trips
import ./whereabouts

// A history is written only by these four handlers, each through the functions whose claims cover
// it. So a new route can't change a stay without keeping what it replaced.
claim never uses db_group.update except [stays.update]
claim never uses stays.update except [stays.record_move, stays.correct]
claim never uses stays.record_move except [moves.record_move, trips.record_arrival]
claim never uses stays.correct except [corrections.correct]
claim never uses db_group.update_each except [stays.enter_form]
claim never uses stays.enter_form except [forms.enter]
claim never uses corrections.keep_record except [corrections.correct, forms.enter]

// Nothing else writes to the database, apart from these, which each have tables of their own.
claim never uses Db.write except [
  stays.update,
  stays.enter_form,
  stays.new_id,
  corrections.keep_record,
  pieces.add_piece,
  places.add_place,
  trips.add_trip,
  trips.cancel_trip,
]

// Every route that isn't listed is for registrars alone.
spec fn may_have_entry(route: Str, entry: http.Entry) -> Bool {
  match route {
    "POST /login" | "POST /join" | "GET /healthz" => true
    "POST /logout" | "POST /password" | "GET /trips/:id/location" | "POST /trips/:id/arrival" =>
      entry is :credential
    "GET /trips" | "GET /places/:id/contents" => entry is :maybe_staff
    else => entry is :staff
  }
}

fn add_routes(edit router: http.Router<Text>) {
  claim before http.Router.adds(_, route, _) { may_have_entry(route.text, route.entry) }

  accounts.add_routes(edit router)
  places.add_routes(edit router)
  pieces.add_routes(edit router)
  moves.add_routes(edit router)
  whereabouts.add_routes(edit router)
  corrections.add_routes(edit router)
  forms.add_routes(edit router)
  search.add_routes(edit router)
  trips.add_routes(edit router)
  router.health("/healthz", () => true)
}

const max_body = 65_536

fn main() {
  system.private_file_modes()
  host = settings.host("HOST") else "127.0.0.1"
  port = settings.port("PORT") else 8080
  http_config = http.Config { max_body, staff_role: Int(Role.registrar) }

  // Check the settings first, since a migration can't be undone.
  http_config.validate(host)
  account.reserve_hash_memory()
  session.bearer_only()

  // Transactions behave as if they ran one at a time, across all copies of the server. So what a
  // handler has checked is still true when it commits.
  var opened = db.open_from_settings(db.all_serializable())
  opened.migrate<database.Migrations>()
  with Db = opened {
    members.add_admin_from_env("ADMIN_NAME", "ADMIN_PASSWORD", database.accounts, Int(Role.admin))
  }

  cores.each(config.core_count(port), _ => {
    with Db = opened, session.Sessions = session_sql.in_db() {
      http.serve(
        host,
        port,
        http_config,
        request => members_sql.identify_caller(request, database.accounts),
        http.json_errors,
        add_routes,
        order: request_checks.KnownFieldsOnly { max_body },
      )
    }
  })
}
