// Whole nights, as a driver sees them. Unless a test says otherwise, Quay and Hill have ten docks
// each and are empty, and the van holds ten, is empty, and visits Quay and then Hill.
import json
import keys
import server/scenarios { Reply }
import ./scenes {
  assign_route, count_turned_away, move_van, new_station, new_van, planner, with_server,
}

with scenarios, Keys, keys.KeyChecks = scenes.server_keys()

const quay = 1
const hill = 2
const van = 1

// Two comparable days.
const day_a: Str = "2027-02-22"
const day_b: Str = "2027-02-24"

fn with_town(capacity: Int = 10, quay_docks: Int = 10, scene: fn()) {
  with_server(() => {
    stations: List<Int> = [new_station("Quay", quay_docks), new_station("Hill", 10)]
    expect assign_route(new_van("Blue", capacity), stations).status() == 200
    scene()
  })
}

fn numbered(first: Int, count: Size) -> List<Int> { List.filled_by(count, i => first + i) }

fn put_at(station_id: Int, bicycles: List<Int>) {
  reply = move_van(planner(), van, station_id, "2027-03-01T07:00", dropped_off: bicycles)
  expect reply.status() == 200
}

fn put_aboard(bicycles: List<Int>) {
  expect move_van(planner(), van, none, "2027-03-01T07:00", picked_up: bicycles).status() == 200
}

fn found_empty(station_id: Int, people: Int, days: [Str] = [day_a]) {
  for day in days {
    expect count_turned_away(planner(), station_id, "{day}T07:00", "bicycle", people).status()
      == 200
  }
}

fn found_full(station_id: Int, people: Int) {
  expect count_turned_away(planner(), station_id, "{day_a}T07:00", "dock", people).status() == 200
}

fn plan(query: Str = "") -> Reply { planner().get("/vans/{van}/plan{query}") }

data Stop { pick_up: Int = 0, drop_off: Int = 0, load: Int = 0, failures_saved: Int = 0 }
Stop is json.Json

fn stops(query: Str = "") -> List<Stop> { json.decode<List<Stop>>(plan(query).json_at("stops")) }

// ## Lending

test "a station lends the bicycles that nobody needs there" {
  with_town(() => {
    put_at(quay, numbered(1, 10))
    found_empty(quay, 1)
    found_empty(hill, 8)

    expect stops() == [Stop { pick_up: 8, load: 8 }, Stop { drop_off: 8, failures_saved: 8 }]
    expect plan().int_at("stops.0.target") == 10
  })
}

test "a station keeps the bicycles that it needs, even if they'd save more elsewhere" {
  with_town(() => {
    put_at(quay, numbered(1, 6))
    found_empty(quay, 4)
    found_empty(hill, 8, [day_a, day_b])

    expect stops() == [Stop { pick_up: 2, load: 2 }, Stop { drop_off: 2, failures_saved: 4 }]
  })
}

test "a station lends its docks, so that a full van has space for the next" {
  with_town(capacity: 4, () => {
    put_aboard(numbered(21, 4))
    put_at(hill, numbered(1, 10))
    found_full(hill, 3)

    expect stops()
      == [Stop { drop_off: 3, load: 1 }, Stop { pick_up: 3, load: 4, failures_saved: 3 }]
    expect plan().int_at("stops.0.target") == 0
    expect stops("?from={hill}") == [Stop { load: 4 }]
  })
}
