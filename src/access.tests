// Who may call each route.
import keys
import tasks
import server/access_test { Customer }
import server/request_search
import server/scenarios {
  Reply, TestClient, anonymous, fill_in_path, served_routes, set_peer, wait,
}
import server/test_db
import ./routes { Case, every_route }
import ./scenes {
  assign_route, count_turned_away, hire, hold, mark, move_van, new_station, new_token, new_van,
  planner, report_rides, ride, with_server, with_token,
}
import ./town { quay, with_town }

with scenarios, Keys, keys.KeyChecks = scenes.server_keys()

test "each route is open to the roles whose job it is, and to nobody else" {
  with_town(() => {
    _ = hire(:dock)  // Account 2 sends nothing.
    clients = Role.all.map(role => hire(role))
    for case in every_route() {
      (method, rest) = case.route.cut(' ')
      path = rest else panic("each route has a path")
      expect anonymous().call(method, path, case.body).status() == 401
      for i, role in Role.all {
        status = clients[i].call(method, path, case.body).status()
        if role is :planner or case.allowed.has(role) {
          expect 200 <= status <= 204
        } else {
          expect status == 403
        }
      }
    }
  })
}

// So the tests that go through those cases can't miss a new route.
test "every route has a case" {
  with_server(() => {
    listed = every_route().map(case => case.route)
    for (method, pattern) in served_routes() {
      paths = fill_in_path(pattern, ["1", "2", "2027-03-02"])
      expect pattern == "/healthz" or paths.any(path => listed.has("{method} {path}"))
    }
  })
}

// ## Ended tokens

fn every_write() -> List<Case> {
  every_route().filter(case => not case.route.starts_with("GET"))
}

// Account 2 sends nothing, and account 3 is about to lose its token.
fn with_leaver(role: Role, scene: fn()) {
  with_town(() => {
    _ = (hire(:dock), hire(role))
    scene()
  })
}

fn take_token_away(is_replacing: Bool) {
  if is_replacing {
    _ = new_token(3)
  } else {
    expect planner().delete("/accounts/3/token").status() == 204
  }
}

// The library signs a caller in again if a request has waited for 3 s.
test "no route takes a token that was ended or replaced after the request began" {
  (is_replacing, pause) = (each(false, true), each(1s, 5s))
  role = each(Role.all)
  with_leaver(role, () => {
    for case in every_route().filter(case => role is :planner or case.allowed.has(role)) {
      var rows = test_db.read_rows()
      held = hold(new_token(3), case.route, "{case.body} ", () => {
        take_token_away(is_replacing)
        rows = test_db.read_rows()
        wait(pause)
      })

      expect (case.route, held.status()) == (case.route, 401)
      expect test_db.read_rows() == rows
    }
  })
}

test "a request that's sent again under its key gets no reply once its token is ended" {
  with_leaver(:planner, () => {
    for i, case in every_write() {
      (token, body, key) = (new_token(3), "{case.body} ", "idempotency-key: the-key-of-case-{i}")
      first = hold(token, case.route, body, [key], () => {})
      expect first.status() <= 204
      expect hold(token, case.route, body, [key], () => take_token_away(false)).status() == 401
    }
  })
}

// Unlike `test_db.read_rows`, this can be called while a request is under way.
fn all_tables() -> List<List<Text?>> {
  test_db.rows("""
    select query_to_xml(format('select t::text from %I t order by 1', tablename), true, true, '')::text
    from pg_tables where schemaname = 'public' and tablename !~ '^st_' order by tablename
    """)
}

// Each call to the database takes 10 ms, so that the token can end at any point in the write.
fn race_with_end(
  write_at: Duration,
  end_at: Duration,
  is_replacing: Bool,
  write: fn(TestClient) -> Reply,
) {
  leaver = with_token("leaver", new_token(3))
  set_peer("sql", :slow(10ms))
  (reply, rows_when_told) = tasks.all(
    () => {
      wait(write_at)
      write(leaver)
    },
    () => {
      wait(end_at)
      take_token_away(is_replacing)
      set_peer("sql", :ok)  // so that reading the rows takes no time
      all_tables()
    },
  )

  expect reply.status() <= 204 or reply.status() == 401
  expect all_tables() == rows_when_told
}

type Milliseconds = Int where 0 <= it <= 150

test "a write is saved before a planner is told that its token has ended, or not at all" (
  write_at: Milliseconds,
  end_at: Milliseconds,
  is_replacing: Bool,
  choice: u8,
) {
  set_time_limit(5m)
  writes = every_write()
  case = writes[Int(choice) % writes.size]
  (method, path) = case.route.cut(' ')
  with_leaver(:planner, () => {
    race_with_end(Duration.from_ms(write_at), Duration.from_ms(end_at), is_replacing, leaver => {
      leaver.call(method, path else panic("each route has a path"), case.body)
    })
  })
}

test "no ride is saved after its token has ended, at whichever of its steps that happens" {
  is_replacing = each(false, true)
  with_leaver(:dock, () => {
    for step in 1..=30 {
      race_with_end(50ms, 5ms * step, is_replacing, dock => {
        report_rides(dock, [ride(quay, step, "return", "2027-03-01T08:00")])
      })
    }

    expect 0 < test_db.rows("select bicycle from movement").size < 30
  })
}

// ## Other jobs

// What everyone who works here may read.
const open_reads: List<Text> = [
  "/bicycles", "/bicycles/:number", "/calendar/:date", "/stations", "/stations/:id",
  "/stations/:id/target", "/stations/:id/turned-away", "/targets", "/vans", "/vans/:id",
  "/vans/:id/plan", "/vans/:id/route",
]

fn set_up(name: Str) -> Customer {
  (dock, mechanic, surveyor, driver) =
    (hire(:dock), hire(:mechanic), hire(:surveyor), hire(:driver))
  (station_id, van_id) = (new_station("{name} quay", 2), new_van("{name} van", 2))
  _ = report_rides(dock, [ride(station_id, 1, "return", "2027-02-24T06:00")])
  _ = move_van(driver, van_id, station_id, "2027-02-24T07:00", picked_up: [2], dropped_off: [3])
  _ = mark(mechanic, 3, true)
  _ = count_turned_away(surveyor, station_id, "2027-02-24T08:00", "dock", 1)
  _ = assign_route(van_id, [station_id])
  _ = planner().put("/calendar/2027-03-02", `{"kind":"working"}`)

  others = [dock, mechanic, surveyor, driver]
  writes = "POST PUT PATCH DELETE /*"
  Customer {
    people: [hire(:planner)] + others,
    refused: others.map(client => (client, "GET /* except {open_reads.join(" ")}")) + [
      (dock, "{writes} except /rides"),
      (mechanic, "{writes} except /bicycles/:number/condition /vans/:id/moves"),
      (surveyor, "{writes} except /stations/:id/turned-away"),
      (driver, "{writes} except /vans/:id/moves"),
    ],
    never_changes: [
      ([mechanic, surveyor, driver], "select * from movement where van_id is null"),
      ([dock, surveyor], "select * from movement where van_id is not null"),
      ([dock, surveyor, driver], "select number from bicycle where is_broken"),
      ([dock, mechanic, driver], "select * from turned_away"),
      (others, "select id, name, role, token_hash::text from account"),
      (others, "select * from station"),
      (others, "select * from van"),
      (others, "select * from stop"),
      (others, "select * from calendar"),
    ],
  }
}

// This takes its routes from the server, so it tries one that's added later. That has to refuse
// everyone but planners until it's listed above, and even then can't do another role's job.
test "no route lets a role do more than its job" {
  set_time_limit(5m)
  access_test.run(with_server, set_up, [:shared("/*")], read_rows: test_db.rows)
}

// A route that broke one of the database's rules would get a 500.
test "no request breaks a rule, panics or gets a 500" (seed: request_search.Seed) {
  set_time_limit(5m)
  request_search.run(with_server, seed, set_up, requests: 250)
}
