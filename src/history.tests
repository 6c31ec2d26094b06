// A dock at Quay sticks. Quay and Hill have six docks each, and four people found Hill empty. The
// van has four bicycles aboard, and visits Quay and then Hill.
import keys
import sql
import server/db { Schema }
import server/scenarios { Reply }
import server/test_db
import ./database
import ./main
import ./scenes { assign_route, count_turned_away, move_van, new_van, planner }

with scenarios, Keys, keys.KeyChecks = scenes.server_keys()

const quay = 1
const hill = 2
const van = 1

// A Monday. Each day begins at 04:00 UTC.
const day_a: Str = "2027-02-22"

// `reports` are saved before the migrations that add the database's rules, which are slow to check
// so many one at a time.
fn with_town(reports: [Sql] = [], scene: fn()) {
  var rows: List<Sql> = [
    "insert into station (name, docks) values ('Quay', 6), ('Hill', 6)",
    "insert into bicycle (number) values (100)",
  ]
  rows.extend(reports)

  test_db.run(
    main.main,
    database.Migrations.steps[..11],
    settings: ["CITY_TIME_ZONE=Europe/Paris"],
    inserts: rows,
    () => {
      expect assign_route(new_van("Blue", 10), [quay, hill]).status() == 200
      expect move_van(planner(), van, none, "2027-03-01T08:00", [1, 2, 3, 4]).status() == 200
      found_empty(hill, "{day_a}T07:00", 4)
      scene()
    },
  )
}

fn found_empty(station_id: Int, at: Str, people: Int) {
  expect count_turned_away(planner(), station_id, at, "bicycle", people).status() == 200
}

fn target(station_id: Int) -> Reply { planner().get("/stations/{station_id}/target") }
fn plan() -> Reply { planner().get("/vans/{van}/plan") }

fn drop_offs() -> List<Int> {
  reply = plan()
  [0, 1].map(i => reply.int_at("stops.{i}.drop_off"))
}

test "five days of a stuck dock's departures don't draw the van away from real riders" {
  set_time_limit(5m)
  stuck: Sql = """
    insert into movement (bicycle, at, kind, station_id)
    select 100, '2027-02-22T04:00Z'::timestamptz + n * interval '1 second', 'departure', 1
    from generate_series(0, 5 * 86400 - 1) n
    """

  with_town([stuck], () => {
    expect drop_offs() == [0, 4]
    expect target(quay).int_at("station.riders") == 0
  })
}

test "every replay answers after a dock has been stuck for 18 days" {
  set_time_limit(5m)
  stuck: Sql = """
    insert into movement (bicycle, at, kind, station_id)
    select 100, '2027-02-11T04:00Z'::timestamptz + n * interval '1 second', 'departure', 1
    from generate_series(0, 18 * 86400 - 1) n
    """

  with_town([stuck], () => {
    replies = [target(quay), planner().get("/targets"), plan(), planner().get("/dock-advice")]
    expect replies.map(reply => reply.status()) == [200, 200, 200, 200]
    expect replies[0].int_at("station.riders") == 0 and replies[0].int_at("station.target") == 0
    expect drop_offs() == [0, 4]
  })
}
