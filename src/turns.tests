// What happens to other callers while replays are running. A statement takes none of a test's time,
// so these slow the database down, until a replay takes as long as it would in a large city.
import keys
import tasks
import server/scenarios { set_peer, wait }
import ./routes { replays }
import ./scenes { count_turned_away, hire, mark, move_van, planner, report_rides, ride }
import ./town { with_city }

with scenarios, Keys, keys.KeyChecks = scenes.server_keys()

test "a ride is recorded while planners wait for the dock advice" {
  with_city(() => {
    dock = hire(:dock)
    set_peer("sql", :slow(1s))
    (_, reply) = tasks.all(
      () => tasks.map_index(16, _ => planner().get("/dock-advice")),
      () => {
        wait(10s)
        report_rides(dock, [ride(1, 1, "return", "2027-03-01T08:00")])
      },
    )

    expect reply.status() == 200
  })
}

test "however many replays one account asks for, everyone else can do their job" {
  (path, has_stored_token) = (each(replays), each(false, true))
  with_city(() => {
    asker = if has_stored_token { hire(:planner) } else { planner() }
    (dock, mechanic, surveyor, driver) =
      (hire(:dock), hire(:mechanic), hire(:surveyor), hire(:driver))
    set_peer("sql", :slow(1s))

    at = "2027-03-01T08:00"
    (_, replies) = tasks.all(
      () => tasks.map_index(100, _ => asker.get(path)),
      () => {
        wait(10s)
        tasks.map_index(6, job => match job {
          0 => report_rides(dock, [ride(1, 1, "return", at)])
          1 => mark(mechanic, 2, true)
          2 => count_turned_away(surveyor, 1, at, "dock", 1)
          3 => move_van(driver, 1, 1, at, picked_up: [3])
          4 => driver.get("/stations/1")
          else => driver.with_timeout(30s).get("/vans/1/plan?from=38")  // It takes 13 s alone.
        })
      },
    )

    expect replies.map(reply => reply.end) == List.filled(6, :status(200))
  })
}

test "a replay that waits a minute for its turn is refused, and can be asked for again" {
  with_city(() => {
    client = planner().with_timeout(3m)
    set_peer("sql", :slow(1s))

    // An account's replays run two at a time, and each of these takes about 45 s.
    replies = tasks.map_index(5, _ => client.get("/dock-advice"))
    expect replies.map(reply => reply.status()).sorted() == [200, 200, 200, 200, 503]
    expect replies.any(reply => reply.contains(`"code":"busy"`))
    expect client.get("/dock-advice").status() == 200
  })
}

test "a ride is recorded while every driver asks for a plan" {
  with_city(() => {
    (dock, drivers) = (hire(:dock), List.filled_by(16, _ => hire(:driver)))
    set_peer("sql", :slow(1s))
    (_, reply) = tasks.all(
      () => tasks.map(drivers, driver => driver.get("/vans/1/plan")),
      () => {
        wait(10s)
        report_rides(dock, [ride(1, 1, "return", "2027-03-01T08:00")])
      },
    )

    expect reply.status() == 200
  })
}
