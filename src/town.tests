// The town that the tests share. Unless a test says otherwise, Quay and Hill have ten docks each
// and are empty, and the van, Blue, holds ten, is empty, and visits Quay and then Hill.
import json
import sql
import server/scenarios { Reply }
import ./scenes { assign_route, count_turned_away, mark, move_van, new_van, planner, with_saved }

pub const quay = 1
pub const hill = 2
pub const van = 1

// `reports` are saved before the database has its rules, so that their triggers don't run for each
// of a million rows.
pub fn with_town(
  capacity: Int = 10,
  quay_docks: Int = 10,
  hill_docks: Int = 10,
  reports: [Sql] = [],
  scene: fn(),
) {
  var rows: List<Sql> = [
    "insert into station (name, docks) values ('Quay', {quay_docks}), ('Hill', {hill_docks})",
  ]
  rows.extend(reports)

  with_saved(rows, if reports.is_empty() { :current } else { :before_rules }, () => {
    expect assign_route(new_van("Blue", capacity), [quay, hill]).status() == 200
    scene()
  })
}

// For a replay that takes a while. There are 40 stations, and the van visits them all.
pub fn with_city(scene: fn()) {
  rows: [Sql] = [
    "insert into station (name, docks) select 'Station ' || n, 5 from generate_series(1, 40) n",
    "insert into van (name, capacity) values ('Blue', 5)",
    "insert into stop (station_id, van_id, position) select id, 1, id - 1 from station",
  ]

  with_saved(rows, scene)
}

// ## Bicycles

pub fn numbered(first: Int, count: Size) -> List<Int> { List.filled_by(count, i => first + i) }

pub fn put_at(station_id: Int, bicycles: List<Int>) {
  reply = move_van(planner(), van, station_id, "2027-03-01T07:00", dropped_off: bicycles)
  expect reply.status() == 200
}

pub fn put_aboard(bicycles: List<Int>) {
  expect move_van(planner(), van, none, "2027-03-01T07:00", picked_up: bicycles).status() == 200
}

pub fn mark_broken(bicycles: [Int]) {
  for bicycle in bicycles { expect mark(planner(), bicycle, true).status() == 200 }
}

// ## Demand

// A Monday and a Wednesday, so both are replayed for tomorrow. Each day begins at 04:00 UTC.
pub const day_a: Str = "2027-02-22"
pub const day_b: Str = "2027-02-24"

pub fn found_empty(station_id: Int, people: Int, at: Str = "{day_a}T07:00") {
  expect count_turned_away(planner(), station_id, at, "bicycle", people).status() == 200
}

pub fn found_full(station_id: Int, people: Int, at: Str = "{day_a}T07:00") {
  expect count_turned_away(planner(), station_id, at, "dock", people).status() == 200
}

// ## Targets and plans

pub fn target(station_id: Int, query: Str = "") -> Reply {
  planner().get("/stations/{station_id}/target{query}")
}

pub fn failures_now(station_id: Int) -> Int {
  target(station_id).int_at("station.failures_if_left")
}

pub fn plan(query: Str = "") -> Reply { planner().get("/vans/{van}/plan{query}") }

// What a plan has the driver do at a stop.
pub data Planned is json.Json {
  pick_up: Int = 0,
  drop_off: Int = 0,
  collect: List<Int> = [],
  load: Int = 0,
  failures_saved: Int = 0,
}

pub fn stops(query: Str = "") -> List<Planned> {
  json.decode<List<Planned>>(plan(query).json_at("stops"))
}

pub data Depot is json.Json {
  unload: List<Int> = [],
  pick_up: Int = 0,
  drop_off: Int = 0,
  load: Int = 0,
}

pub fn depot(query: Str) -> Depot { json.decode<Depot>(plan(query).json_at("depot")) }
