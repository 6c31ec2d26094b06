// Helpers for the tests that run the real server beside an empty database, on a simulated network.
// The clock starts on Monday 2027-03-01, just after 09:00 UTC, and the city is an hour ahead.
import json
import keys { FakeKeys }
import sql
import server/db { Schema }
import server/scenarios { Reply, TestClient, as_user }
import server/test_db
import ./access { Role }
import ./database
import ./main

pub const admin_token: Str = "the admin's token for tests"

// The test database accepts any client, so its password is empty.
pub fn server_keys() -> FakeKeys {
  FakeKeys.with_keys([("DATABASE_URL", "".bytes), ("ADMIN_TOKEN", admin_token.bytes)])
}

// The databases that older builds left, by how many migrations they had run. The server runs the
// rest as it starts.
pub table DatabaseAge      | migrations: Size {
  before_rules             | 11  // It has every table, and none of the rules about reports.
  before_admin_token_ended | 14
  before_senders           | 15
  current                  | database.Migrations.steps.size
}

// Starts the server on a database that already has these rows.
pub fn with_saved(rows: [Sql], age: DatabaseAge = :current, scene: fn()) {
  test_db.run(
    main.main,
    database.Migrations.steps[..age.migrations],
    settings: ["CITY_TIME_ZONE=Europe/Paris"],
    inserts: rows,
    scene,
  )
}

pub fn with_server(scene: fn()) { with_saved([], scene) }

pub fn with_token(name: Str, token: Str) -> TestClient {
  as_user(name).with_header("authorization", "Bearer {token}")
}

pub fn planner() -> TestClient { with_token("admin", admin_token) }

pub fn hire(role: Role) -> TestClient { hire_named(role.name, role) }

pub fn hire_named(name: Str, role: Role) -> TestClient {
  body = json.object().put("name", name).put("role", role.name).finish()
  with_token(name, new_token(planner().post("/accounts", body).int_at("id")))
}

pub fn new_token(account: Int) -> Text {
  planner().post("/accounts/{account}/token", "").text_at("token")
}

pub fn new_station(name: Str, docks: Int) -> Int {
  body = json.object().put("name", name).put("docks", docks).finish()
  planner().post("/stations", body).int_at("id")
}

// `at` is in UTC, as in "2027-03-01T08:00".
pub fn ride(station_id: Int, bicycle: Int, kind: Str, at: Str) -> Text {
  json.object()
    .put("station_id", station_id)
    .put("bicycle", bicycle)
    .put("kind", kind)
    .put("at", "{at}:00Z")
    .finish()
}

pub fn report_rides(dock: TestClient, reports: [Text]) -> Reply {
  dock.post("/rides", `{"reports":[` + reports.join(",") + "]}")
}

// A station's available bicycles, broken bicycles and free docks.
pub fn stock_of(station_id: Int) -> (Int, Int, Int) {
  station = planner().get("/stations/{station_id}")
  (station.int_at("available"), station.int_at("broken"), station.int_at("free_docks"))
}

// The station and the van that a bicycle is on record at.
pub fn place_of(bicycle: Int) -> (Int?, Int?) {
  found = planner().get("/bicycles/{bicycle}")
  (found.json_at("station_id").to_int(), found.json_at("van_id").to_int())
}

pub fn mark(mechanic: TestClient, bicycle: Int, is_broken: Bool) -> Reply {
  mechanic.put("/bicycles/{bicycle}/condition", json.object().put("is_broken", is_broken).finish())
}

pub fn new_van(name: Str, capacity: Int) -> Int {
  body = json.object().put("name", name).put("capacity", capacity).finish()
  planner().post("/vans", body).int_at("id")
}

// With no station, the move is at the depot.
pub fn move_van(
  driver: TestClient,
  van_id: Int,
  station_id: Int?,
  at: Str,
  picked_up: List<Int> = [],
  dropped_off: List<Int> = [],
) -> Reply {
  body = json.object()
    .put("station_id", station_id)
    .put("at", "{at}:00Z")
    .put("picked_up", picked_up)
    .put("dropped_off", dropped_off)
  driver.post("/vans/{van_id}/moves", body.finish())
}

pub fn count_turned_away(
  surveyor: TestClient,
  station_id: Int,
  at: Str,
  wanted: Str,
  people: Int,
) -> Reply {
  body = json.object().put("at", "{at}:00Z").put("wanted", wanted).put("people", people)
  surveyor.post("/stations/{station_id}/turned-away", body.finish())
}

pub fn assign_route(van_id: Int, station_ids: List<Int>) -> Reply {
  planner().put("/vans/{van_id}/route", json.object().put("station_ids", station_ids).finish())
}
