// Gear Train Checker: an HTTP service for a robotics club. Any number of copies can share the
// database. NOTES.md lists the rules that must always hold, and README.md says what checks each.

import cores
import keys
import settings
import system
import server/config
import server/db { Db }
import server/http
import ./access { Login, Role }
import ./accounts
import ./cupboard
import ./cupboard_gears
import ./database
import ./designs
import ./search
import ./suggestions
import ./wish_route

// No other route takes gears from the cupboard, or makes a decision, so the claims on `approve` and
// `decide` cover every request.
claim never uses cupboard.hand_out except [suggestions.approve]
claim never uses suggestions.decide except [suggestions.approve, suggestions.reject]

// The same goes for recording a cupboard gear, for overwriting a count, and for issuing a token.
claim never uses cupboard_gears.record except [suggestions.approve]
claim never uses cupboard.overwrite except [cupboard.set_count]
claim never uses accounts.issue_token except [accounts.replace_token]

// Deleting a design is the only way in which a student changes the cupboard.
claim never uses access.bins_for_returns except [cupboard.put_back]
claim never uses cupboard.put_back except [designs.delete_design]

// No other route stops a gear from going back, so the student is always told.
claim never uses cupboard_gears.forget_missing except [designs.replace_design]

// A search can be slow, so it only runs on a helper thread, between a request's transactions.
claim never uses search.nearest_gearbox except [wish_route.run_search]

// Only these functions write to the database.
claim never uses Db.write except [
  accounts.add_account,
  accounts.issue_token,
  cupboard.hand_out,
  cupboard.overwrite,
  cupboard.put_back,
  cupboard_gears.forget_missing,
  cupboard_gears.record,
  designs.add_design,
  designs.delete_design,
  designs.replace_design,
  suggestions.approve,
  suggestions.decide,
  suggestions.suggest,
]

fn add_routes(edit router: http.Router<Login>) {
  accounts.add_routes(edit router)
  cupboard.add_routes(edit router)
  designs.add_routes(edit router)
  suggestions.add_routes(edit router)
  router.health("/healthz", can_reach_database)
}

fn can_reach_database() -> Bool {
  _ = db.one<Int>("select 1") catch _ { return false }
  true
}

// HOSTS lists the names that the server answers to, and DATABASE_URL names the database.
fn main() {
  system.private_file_modes()  // so that this machine's other users can't read what it saves
  host = settings.host("HOST") else "127.0.0.1"
  port = settings.port("PORT") else 8080
  admin_token = Keys.get("ADMIN_TOKEN") else fail config.invalid("ADMIN_TOKEN", "it isn't set")
  if not keys.has_min_size(admin_token, 16) {
    fail config.invalid("ADMIN_TOKEN", "it's under 16 bytes, so it could be guessed")
  }

  http_config = http.Config { max_body: 65_536, staff_role: Int(Role.mentor) }

  // Check the settings first, since a migration can't be undone.
  http_config.validate(host)

  // Transactions behave as if they ran one at a time, across all copies of the server. So what a
  // handler has checked is still true when it commits.
  var opened = db.open_from_settings(db.all_serializable())
  opened.migrate<database.Migrations>()

  // Up to four cores serve requests. They share what's created above, and the database's
  // connections. Each has its own copy of anything that's created inside this call.
  cores.each(config.core_count(port), _ => {
    with Db = opened {
      http.serve(
        host,
        port,
        http_config,
        request => access.sign_in(request, admin_token),
        http.json_errors,
        add_routes,
      )
    }
  })
}
