// A service that keeps a city's shared bicycles where the morning needs them. NOTES.md has the
// rules that must always hold. Any number of copies can share the database.

import cores
import keys
import settings
import system
import tzdata
import server/config
import server/db { Db, Tx }
import server/http
import server/slots
import ./access { Bearer, Role }
import ./accounts
import ./advice
import ./bicycles
import ./calendar
import ./database
import ./history
import ./plans
import ./rides
import ./stations
import ./surveys
import ./targets
import ./turns
import ./van_moves
import ./van_routes
import ./vans

// No route reads a station's history until it has one of a limited number of turns.
claim before history.visits(_, _, _) inside turns.in_turn { true }

// Nor unless its caller's token still works in the snapshot that it reads.
claim before history.visits(_, _, _) inside db.snapshot { access.check_token returned _ }

fn add_routes(edit router: http.Router<Bearer>) {
  accounts.add_routes(edit router)
  stations.add_routes(edit router)
  rides.add_routes(edit router)
  bicycles.add_routes(edit router)
  vans.add_routes(edit router)
  van_moves.add_routes(edit router)
  surveys.add_routes(edit router)
  calendar.add_routes(edit router)
  targets.add_routes(edit router)
  van_routes.add_routes(edit router)
  plans.add_routes(edit router)
  advice.add_routes(edit router)
  router.health("/healthz", () => true)
}

// HOSTS lists the names that the server answers to, and DATABASE_URL names the database.
pub fn main() {
  system.private_file_modes()  // so that this machine's other users can't read what it saves
  host = settings.host("HOST") else "127.0.0.1"
  port = settings.port("PORT") else 8080
  admin_token = Keys.get("ADMIN_TOKEN") else fail config.invalid("ADMIN_TOKEN", "it isn't set")
  if not keys.has_min_size(admin_token, 16) {
    fail config.invalid("ADMIN_TOKEN", "it's under 16 bytes, so it could be guessed")
  }

  zone_name =
    settings.text("CITY_TIME_ZONE") else fail config.invalid("CITY_TIME_ZONE", "it isn't set")
  city_zone = tzdata.load(zone_name)
    else fail config.invalid("CITY_TIME_ZONE", "it isn't a name like Europe/Paris")

  http_config = http.Config { max_body: 65_536, staff_role: Int(Role.planner) }

  // Check the settings first, since a migration can't be undone.
  http_config.validate(host)

  // Transactions behave as if they ran one at a time, across all copies of the server. So what a
  // handler has checked is still true when it commits.
  var opened = db.open_from_settings(db.all_serializable())
  opened.migrate<database.Migrations>()

  // Up to four cores serve requests. They share what's created above, the database's connections,
  // and the turns for replays.
  with slots.Slots = slots.SlotTable.new() {
    cores.each(config.core_count(port), _ => {
      with Db = opened, settings.Given = settings.give(city_zone) {
        http.serve(
          host,
          port,
          http_config,
          request => access.sign_in(request, admin_token),
          http.json_errors,
          add_routes,
          order: access.EndedFirst {},
        )
      }
    })
  }
}
