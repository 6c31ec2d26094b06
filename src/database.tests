// Sends the database the writes that no route should, to see that it refuses them itself.
import keys
import sql
import server/scenarios
import server/test_db
import ./scenes {
  assign_route, move_van, new_van, planner, report_rides, ride, stock_of, with_saved,
}
import ./town { put_aboard, quay, van, with_town }

with scenarios, Keys, keys.KeyChecks = scenes.server_keys()

// Bicycle 1 is at Quay, and bicycle 2 is on the van, which only visits Quay. Van 2 has no route.
fn with_two_bicycles(scene: fn()) {
  with_town(() => {
    expect report_rides(planner(), [ride(quay, 1, "return", "2027-03-01T08:00")]).status() == 200
    put_aboard([2])
    expect assign_route(van, [quay]).status() == 200 and new_van("Red", 10) == 2
    scene()
  })
}

// The name of the constraint or rule that refused the statement, or "saved".
fn outcome(statement: sql.Statement) -> Text {
  with db.Pool = db.new_pool(), db.Db = test_db.of_scene() {
    _ = db.execute(statement) catch e {
      detail = "{e.detail()}"
      if detail.cut_text("(violates ").1 is some(name) { return name.trim_suffix(")") }
      return detail.trim_prefix("it broke the rule ")
    }
  }

  "saved"
}

test "the database refuses a bicycle in two places" {
  with_two_bicycles(() => {
    expect outcome("update bicycle set van_id = 1 where number = 1") == "in_one_place"
    expect outcome("update bicycle set station_id = 1 where number = 2") == "in_one_place"
    expect outcome("insert into bicycle (number, station_id) values (1, 2)") == "bicycle_pkey"
  })
}

test "the database refuses a station on two routes, or twice on one" {
  with_two_bicycles(() => {
    expect outcome("insert into stop (station_id, van_id, position) values (1, 2, 0)")
      == "stop_pkey"
    expect outcome("insert into stop (station_id, van_id, position) values (1, 1, 1)")
      == "stop_pkey"
    expect outcome("insert into stop (station_id, van_id, position) values (2, 1, 0)")
      == "stop_van_id_position_key"
    expect outcome("insert into stop (station_id, van_id, position) values (2, 2, 0)") == "saved"
  })
}

// A ride has no van, and a move at the depot has no station. A plain unique key would let those
// nulls through.
test "the database refuses a report that's stored twice" {
  with_two_bicycles(() => {
    for bicycle in [1, 2] {
      expect outcome("""
        insert into movement (bicycle, at, kind, station_id, van_id)
        select bicycle, at, kind, station_id, van_id from movement where bicycle = {bicycle}
        """)
        == "reported_once"
    }
  })
}

// The replay takes every report without a van for a ride.
test "the database refuses a ride with a van, and a van move without one" {
  with_two_bicycles(() => {
    cases: List<(Str, Int?, Int?)> = [
      ("return", 1, 1),
      ("departure", none, none),
      ("pickup", 1, none),
      ("theft", 1, none),
    ]
    for (kind, station_id, van_id) in cases {
      expect outcome("""
        insert into movement (bicycle, at, kind, station_id, van_id)
        values (1, '2027-03-01T07:00Z', {kind}, {station_id}, {van_id})
        """)
        == "ride_or_van_move"
    }
  })
}

const misplaced: Str = "bicycle_is_where_reports_leave_it"

test "the database refuses a place that no report gives" {
  with_two_bicycles(() => {
    expect outcome("update bicycle set station_id = 2 where number = 1") == misplaced
    expect outcome("update bicycle set station_id = null where number = 1") == misplaced
    expect outcome("update bicycle set van_id = 2 where number = 2") == misplaced
    expect outcome("update bicycle set station_id = 1, van_id = null where number = 2") == misplaced
    expect outcome("insert into bicycle (number, station_id) values (3, 1)") == misplaced
    expect outcome("insert into bicycle (number, is_broken) values (3, true)") == "saved"
  })
}

// Adds a report of bicycle 1, and leaves its place as it is.
fn add_report(time: Str, kind: Str, station_id: Int?, van_id: Int? = none) -> Text {
  outcome("""
    insert into movement (bicycle, at, kind, station_id, van_id)
    values (1, ('2027-03-01T' || {time} || 'Z')::timestamptz, {kind}, {station_id}, {van_id})
    """)
}

test "the database refuses a latest report that leaves its bicycle's place behind" {
  with_two_bicycles(() => {
    expect add_report("08:01", "departure", 1) == misplaced
    expect add_report("08:01", "return", 2) == misplaced
    expect add_report("08:01", "pickup", 1, van_id: 1) == misplaced
    expect add_report("08:01", "drop_off", none, van_id: 1) == misplaced
    expect add_report("08:00", "return", 2) == misplaced  // The higher id wins a tie.

    // These are earlier, or lose the tie.
    expect add_report("07:59", "return", 2) == "saved"
    expect add_report("08:00", "departure", 2) == "saved"
    expect add_report("08:00", "pickup", 1, van_id: 2) == "saved"
    expect stock_of(quay) == (1, 0, 9)
  })
}

test "the database refuses a report that wins a tie by its kind, and leaves the place behind" {
  with_two_bicycles(() => {
    expect move_van(planner(), 2, 1, "2027-03-01T08:30", picked_up: [1]).status() == 200
    expect add_report("08:30", "drop_off", none, van_id: 1) == misplaced
    expect add_report("08:30", "pickup", none, van_id: 1) == misplaced
    expect add_report("08:30", "pickup", 2, van_id: 1) == "saved"
    expect add_report("08:30", "departure", 2) == "saved"
  })
}

test "the database keeps a report for good, even one that no longer places its bicycle" {
  with_two_bicycles(() => {
    expect add_report("07:00", "departure", 2) == "saved"
    expect outcome("update movement set station_id = 1 where kind = 'departure'")
      == "report_is_never_changed"
    expect outcome("delete from movement where kind = 'departure'") == "report_is_never_withdrawn"
  })
}

test "a database that's already in use takes on the rules" {
  rows: [Sql] = [
    "insert into station (name, docks) values ('Quay', 5), ('Hill', 5)",
    "insert into bicycle (number, is_broken, station_id) values (1, false, 2), (2, true, null)",
    """
      insert into movement (bicycle, at, kind, station_id) values
        (1, '2027-03-01T07:00Z', 'return', 1),
        (1, '2027-03-01T08:00Z', 'departure', 1),
        (1, '2027-03-01T08:00Z', 'return', 2)
      """,
  ]

  with_saved(rows, :before_rules, () => {
    expect stock_of(2) == (1, 0, 4)
    expect outcome("update bicycle set station_id = 1 where number = 1") == misplaced
  })
}

test "a token that was stored for the admin is ended, and everyone else's is kept" {
  rows: [Sql] = [
    "update account set token_hash = 'first'",
    "insert into account (name, role, token_hash) values ('Ann', 'planner', 'second')",
  ]

  with_saved(rows, :before_admin_token_ended, () => {
    expect test_db.rows("select name from account where token_hash is not null") == [["Ann"]]
    expect outcome("update account set token_hash = 'third' where id = 1")
      == "admin_has_no_stored_token"
  })
}
