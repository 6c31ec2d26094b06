// Who may call each route.
import keys
import server/access_test { Customer }
import server/request_search
import server/scenarios { anonymous, fill_in_path, served_routes }
import server/test_db
import ./routes { every_route }
import ./scenes {
  assign_route, count_turned_away, hire, mark, move_van, new_station, new_van, planner,
  report_rides, ride, with_server,
}
import ./town { with_town }

with scenarios, Keys, keys.KeyChecks = scenes.server_keys()

test "each route is open to the roles whose job it is, and to nobody else" {
  with_town(() => {
    _ = hire(:dock)  // Account 2 sends nothing.
    clients = Role.all.map(role => hire(role))
    for case in every_route() {
      (method, rest) = case.route.cut(' ')
      path = rest else panic("each route has a path")
      expect anonymous().call(method, path, case.body).status() == 401
      for i, role in Role.all {
        status = clients[i].call(method, path, case.body).status()
        if role is :planner or case.allowed.has(role) {
          expect 200 <= status <= 204
        } else {
          expect status == 403
        }
      }
    }
  })
}

// So the tests that go through those cases can't miss a new route.
test "every route has a case" {
  with_server(() => {
    listed = every_route().map(case => case.route)
    for (method, pattern) in served_routes() {
      paths = fill_in_path(pattern, ["1", "2", "2027-03-02"])
      expect pattern == "/healthz" or paths.any(path => listed.has("{method} {path}"))
    }
  })
}

// ## Other jobs

// What everyone who works here may read.
const open_reads: List<Text> = [
  "/bicycles", "/bicycles/:number", "/calendar/:date", "/stations", "/stations/:id",
  "/stations/:id/target", "/stations/:id/turned-away", "/targets", "/vans", "/vans/:id",
  "/vans/:id/plan", "/vans/:id/route",
]

fn set_up(name: Str) -> Customer {
  (dock, mechanic, surveyor, driver) =
    (hire(:dock), hire(:mechanic), hire(:surveyor), hire(:driver))
  (station_id, van_id) = (new_station("{name} quay", 2), new_van("{name} van", 2))
  _ = report_rides(dock, [ride(station_id, 1, "return", "2027-02-24T06:00")])
  _ = move_van(driver, van_id, station_id, "2027-02-24T07:00", picked_up: [2], dropped_off: [3])
  _ = mark(mechanic, 3, true)
  _ = count_turned_away(surveyor, station_id, "2027-02-24T08:00", "dock", 1)
  _ = assign_route(van_id, [station_id])
  _ = planner().put("/calendar/2027-03-02", `{"kind":"working"}`)

  others = [dock, mechanic, surveyor, driver]
  writes = "POST PUT PATCH DELETE /*"
  Customer {
    people: [hire(:planner)] + others,
    refused: others.map(client => (client, "GET /* except {open_reads.join(" ")}")) + [
      (dock, "{writes} except /rides"),
      (mechanic, "{writes} except /bicycles/:number/condition /vans/:id/moves"),
      (surveyor, "{writes} except /stations/:id/turned-away"),
      (driver, "{writes} except /vans/:id/moves"),
    ],
    never_changes: [
      ([mechanic, surveyor, driver], "select * from movement where van_id is null"),
      ([dock, surveyor], "select * from movement where van_id is not null"),
      ([dock, surveyor, driver], "select number from bicycle where is_broken"),
      ([dock, mechanic, driver], "select * from turned_away"),
      (others, "select id, name, role, token_hash::text from account"),
      (others, "select * from station"),
      (others, "select * from van"),
      (others, "select * from stop"),
      (others, "select * from calendar"),
    ],
  }
}

// This takes its routes from the server, so it tries one that's added later. That has to refuse
// everyone but planners until it's listed above, and even then can't do another role's job.
test "no route lets a role do more than its job" {
  set_time_limit(5m)
  access_test.run(with_server, set_up, [:shared("/*")], read_rows: test_db.rows)
}

// A route that broke one of the database's rules would get a 500.
test "no request breaks a rule, panics or gets a 500" (seed: request_search.Seed) {
  set_time_limit(5m)
  request_search.run(with_server, seed, set_up, requests: 250)
}
