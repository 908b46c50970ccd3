// Water In, Sewage Out: tank estimates and truck lists for a town on permafrost. Any number of
// copies can share the database. database.stet has the tables, and access.stet says who may do
// what.

import cores
import keys
import settings
import system
import server/config
import server/db { Db, Tx }
import server/http
import ./access { Role }
import ./accounts
import ./blizzards
import ./database
import ./dispatches
import ./estimates { Estimate }
import ./home_routes
import ./homes
import ./lists
import ./logbook
import ./outlook
import ./schedules
import ./shortfall
import ./trucks
import ./visits

// The database ties a truck's books to the logbook, and these tie the logbook to the homes, for
// every route. A visit is only logged once that home's estimate has taken those liters, in the same
// transaction. And an estimate only takes a visit in visits.record, which goes on to log it.
claim before logbook.add(_, _, report) inside db.change {
  if report.event is :delivery | :pump_out {
    last homes.update(_, _, home_id, _) returned _
      and last Estimate.record_visit(_, visit) returned _
      and report.home_id == some(home_id)
      and report.liters == some(visit.liters)
      and (report.event == :delivery) == (visit.kind == :water)
  }
}

claim never uses Estimate.record_visit except [visits.record]

fn add_routes(edit router: http.Router<Text>) {
  accounts.add_routes(edit router)
  home_routes.add_routes(edit router)
  trucks.add_routes(edit router)
  schedules.add_routes(edit router)
  visits.add_routes(edit router)
  logbook.add_routes(edit router)
  blizzards.add_routes(edit router)

  // These work through every home in the town.
  router.with(http.Options { cpu: 5s }, group => {
    outlook.add_routes(edit group)
    lists.add_routes(edit group)
    dispatches.add_routes(edit group)
    shortfall.add_routes(edit group)
  })

  router.health("/healthz", () => true)
}

// HOSTS lists the names that the server answers to, and DATABASE_URL names the database.
fn main() {
  system.private_file_modes()  // so that this machine's other users can't read what it saves
  host = settings.host("HOST") else "127.0.0.1"
  port = settings.port("PORT") else 8080
  admin_token = Keys.get("ADMIN_TOKEN") else fail config.invalid("ADMIN_TOKEN", "it isn't set")
  if not keys.has_min_size(admin_token, 16) {
    fail config.invalid("ADMIN_TOKEN", "it's under 16 bytes, so it could be guessed")
  }

  http_config = http.Config { max_body: 65_536, staff_role: Int(Role.dispatcher) }

  // Check the settings first, since a migration can't be undone.
  http_config.validate(host)

  // Transactions behave as if they ran one at a time, across all copies of the server. So what a
  // handler has checked is still true when it commits.
  var opened = db.open_from_settings(db.all_serializable())
  opened.migrate<database.Migrations>()

  cores.each(config.core_count(port), _ => {
    with Db = opened {
      http.serve(
        host,
        port,
        http_config,
        request => access.sign_in(request, admin_token),
        http.json_errors,
        add_routes,
      )
    }
  })
}
