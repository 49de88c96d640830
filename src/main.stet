// A newspaper's circulation service. Any number of copies of it can share the database.
//
// database.stet has the tables, and access.stet says who may reach which rows. Each module with an
// `add_routes` serves one part of the API, cutoff.stet has the locks that dispatches and orders
// share, and the rest are pure rules.

import cores
import keys
import settings
import system
import server/config
import server/db { Db, Tx }
import server/http
import ./access { Role }
import ./accounts
import ./bills
import ./bundles
import ./database
import ./deliveries
import ./dispatches
import ./issues
import ./ledger
import ./orders
import ./plans
import ./recommendations
import ./shops
import ./shut_days

fn add_routes(edit router: http.Router<Text>) {
  accounts.add_routes(edit router)
  shops.add_routes(edit router)
  shut_days.add_routes(edit router)
  orders.add_routes(edit router)
  issues.add_routes(edit router)
  ledger.add_routes(edit router)
  deliveries.add_routes(edit router)
  bundles.add_routes(edit router)
  bills.add_routes(edit router)
  recommendations.add_routes(edit router)
  plans.add_routes(edit router)
  dispatches.add_routes(edit router)
  router.health("/healthz", () => true)
}

// HOSTS lists the names that the server answers to, and DATABASE_URL names the database.
pub fn main() {
  system.private_file_modes()  // so that this machine's other users can't read what it saves
  host = settings.host("HOST") else "127.0.0.1"
  port = settings.port("PORT") else 8080
  admin_token = Keys.get("ADMIN_TOKEN") else fail config.invalid("ADMIN_TOKEN", "it isn't set")
  if not keys.has_min_size(admin_token, 16) {
    fail config.invalid("ADMIN_TOKEN", "it's under 16 bytes, so it could be guessed")
  }

  http_config = http.Config {
    max_body: 65_536,
    staff_role: Int(Role.office),
    calls_per_tenant: access.seller_requests_at_once,  // `sign_in` lifts this for other roles.
  }

  // Check the settings first, since a migration can't be undone.
  http_config.validate(host)

  // Writes take turns by locks, across all copies of the server: a shop's for its stock, bundles
  // and bills, and an issue's for its dispatch. Serializable would instead make one start again,
  // and a large paper's dispatch reads so much that it could lose every time.
  var opened = db.open_from_settings(db.all_read_committed())
  opened.migrate<database.Migrations>()

  // Up to four cores serve requests. They share what's created above, and the database's
  // connections. Each has its own copy of anything that's created inside this call.
  cores.each(config.core_count(port), _ => {
    with Db = opened {
      http.serve(
        host,
        port,
        http_config,
        request => access.sign_in(request, admin_token),
        http.json_errors,
        add_routes,
      )
    }
  })
}
