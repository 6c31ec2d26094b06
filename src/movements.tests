// Where a bicycle's reports leave it, when they tie, come late or come twice.
import json
import keys
import sql
import server/scenarios
import server/test_db
import ./scenes {
  mark, move_van, new_van, place_of, planner, report_rides, ride, stock_of, with_saved,
}
import ./town {
  Planned, failures_now, found_empty, found_full, hill, mark_broken, numbered, plan, put_at, quay,
  stops, van, with_town,
}

with scenarios, Keys, keys.KeyChecks = scenes.server_keys()

// ## Reports that disagree

const one_time: Str = "2027-03-01T08:00"

test "a bicycle that's picked up and left at the depot at one time is at the depot" {
  is_pickup_first = each(true, false)
  with_town(() => {
    put_at(quay, [31])
    mark_broken([31])
    found_empty(hill, 3)

    for is_pickup in [is_pickup_first, not is_pickup_first] {
      reply = if is_pickup {
        move_van(planner(), van, quay, one_time, picked_up: [31])
      } else {
        move_van(planner(), van, none, one_time, dropped_off: [31])
      }

      expect reply.int_at("recorded") == 1
      expect reply.json_at("outranked")
        == if is_pickup and not is_pickup_first { "[31]" } else { "[]" }
    }

    expect place_of(31) == (none, none) and plan().int_at("starting_load") == 0
    _ = mark(planner(), 31, false)
    expect stops() == [Planned {}, Planned {}]
  })
}

test "reports at one time leave a bicycle where the later step of its journey does" {
  with_town(() => {
    _ = move_van(planner(), van, quay, one_time, picked_up: [1])
    _ = move_van(planner(), van, hill, one_time, dropped_off: [1])
    expect place_of(1) == (hill, none)

    _ = move_van(planner(), van, none, one_time, picked_up: [2])
    expect move_van(planner(), van, none, one_time, dropped_off: [2]).json_at("outranked") == "[2]"
    expect place_of(2) == (none, van)

    _ = report_rides(planner(), [ride(quay, 3, "departure", one_time)])
    _ = move_van(planner(), van, quay, one_time, picked_up: [3])
    expect place_of(3) == (none, van)

    _ = move_van(planner(), new_van("Red", 10), none, one_time, dropped_off: [4])
    _ = move_van(planner(), van, none, one_time, picked_up: [4])
    expect place_of(4) == (none, van)
  })
}

test "a driver is told that a dock's fast clock has undone a pickup, and can correct it" {
  with_town(() => {
    returns = numbered(1, 10).map(bicycle => ride(quay, bicycle, "return", "2027-03-01T09:04"))
    _ = report_rides(planner(), returns)
    found_full(quay, 3)
    expect stops()[0] == Planned { pick_up: 3, load: 3, failures_saved: 3 }

    expect move_van(planner(), van, quay, "2027-03-01T09:00", picked_up: [3, 1, 2]).body
      == `{"recorded":3,"repeats":0,"outranked":[1,2,3]}`
    expect move_van(planner(), van, quay, "2027-03-01T09:00", picked_up: [3, 1, 2]).body
      == `{"recorded":0,"repeats":3,"outranked":[1,2,3]}`
    expect plan().int_at("starting_load") == 0 and failures_now(quay) == 3

    later = `{"station_id":1,"at":"2027-03-01T09:04:01Z","picked_up":[3,1,2]}`
    expect planner().post("/vans/{van}/moves", later).body
      == `{"recorded":3,"repeats":0,"outranked":[]}`
    expect plan().int_at("starting_load") == 3 and failures_now(quay) == 0
  })
}

test "a later departure outranks a drop-off at a station, and not one at the depot" {
  with_town(() => {
    _ = report_rides(planner(), [1, 2].map(n => ride(quay, n, "departure", "2027-03-01T08:50")))
    expect move_van(planner(), van, none, "2027-03-01T08:40", dropped_off: [1]).body
      == `{"recorded":1,"repeats":0,"outranked":[]}`
    expect move_van(planner(), van, quay, "2027-03-01T08:40", dropped_off: [2]).body
      == `{"recorded":1,"repeats":0,"outranked":[2]}`
    expect place_of(1) == (none, none) and place_of(2) == (none, none)
  })
}

test "a move that's retried under its key gets its first reply, though it's now outranked" {
  with_town(() => {
    (retrier, at) =
      (planner().with_header("idempotency-key", "the-same-each-time"), "2027-03-01T08:40")
    first = move_van(retrier, van, quay, at, picked_up: [1]).body
    expect first == `{"recorded":1,"repeats":0,"outranked":[]}`

    _ = report_rides(planner(), [ride(hill, 1, "return", "2027-03-01T08:50")])
    expect move_van(retrier, van, quay, at, picked_up: [1]).body == first
    expect move_van(planner(), van, quay, at, picked_up: [1]).body
      == `{"recorded":0,"repeats":1,"outranked":[1]}`
    expect place_of(1) == (hill, none)
  })
}

test "a bicycle that a move lists twice is recorded once" {
  with_town(() => {
    expect move_van(planner(), van, quay, one_time, picked_up: [7, 7]).body
      == `{"recorded":1,"repeats":1,"outranked":[]}`
  })
}

test "a batch or a move of over 1,000 records nothing" {
  with_town(() => {
    bicycles = numbered(1, 1001)
    returns = bicycles.map(bicycle => ride(quay, bicycle, "return", one_time))
    expect report_rides(planner(), returns).status() == 400
    expect move_van(planner(), van, quay, one_time, picked_up: bicycles).status() == 400
    expect planner().get("/bicycles").json_at("items") == "[]"
  })
}

// ## A plain model
// These compare the server with it, for reports in any order. There are few bicycles, places and
// times, so that repeats and ties are common.

fn with_two_vans(scene: fn()) {
  with_town(capacity: 2, quay_docks: 2, hill_docks: 2, () => {
    _ = new_van("Red", 2)
    scene()
  })
}

type Few = Int where 1 <= it <= 2
type Hour = Int where 1 <= it <= 3

type Happening =
  | leaves(station: Few)
  | arrives(station: Few)
  | loaded(van_id: Few, station: Few?)
  | unloaded(van_id: Few, station: Few?)

data Told { bicycle: Int, hour: Hour, what: Happening }
type Action = tell(Few, Hour, Happening) | set_broken(Few, Bool)
type Actions = List<Action> where it.size <= 10

// The station and the van where a report leaves its bicycle, with 0 for neither.
fn Told.place(self) -> (Int, Int) {
  match @what {
    :leaves(_) => (0, 0)
    :arrives(station) => (station, 0)
    :loaded(van_id, _) => (0, van_id)
    :unloaded(_, station) => (station else 0, 0)
  }
}

// At one instant, the first of these wins.
fn Happening.precedence(self) -> Int {
  match self {
    :arrives(_) | :unloaded(_, some(_)) => 1
    :loaded(_, none) => 2
    :unloaded(_, none) => 3
    :loaded(_, some(_)) => 4
    :leaves(_) => 5
  }
}

// Any other tie goes to the higher id.
fn place_on_record(told: [Told], bicycle: Int) -> (Int, Int) {
  latest = told
    .filter(each => each.bicycle == bicycle)
    .max_by(each => (each.hour, -each.what.precedence(), each.place().0, each.place().1))
  latest?.place() else (0, 0)
}

fn Told.send(self) -> Int {
  at = "2027-03-01T0{@hour}:00"
  reply = match @what {
    :leaves(station) => report_rides(planner(), [ride(station, @bicycle, "departure", at)])
    :arrives(station) => report_rides(planner(), [ride(station, @bicycle, "return", at)])
    :loaded(van_id, station) => move_van(planner(), van_id, station, at, picked_up: [@bicycle])
    :unloaded(van_id, station) => move_van(planner(), van_id, station, at, dropped_off: [@bicycle])
  }

  reply.int_at("recorded")
}

test "each bicycle is where its latest report leaves it" (actions: Actions) {
  set_time_limit(5m)
  with_two_vans(() => {
    var told = List<Told>(), is_broken = [false; 3]
    for action in actions {
      match action {
        :tell(bicycle, hour, what) => {
          report = Told { bicycle, hour, what }
          expect report.send() == if told.has(report) { 0 } else { 1 }
          told.push(report)
        }
        :set_broken(bicycle, to) => {
          _ = mark(planner(), bicycle, to)
          is_broken[bicycle] = to
        }
      }
    }

    places = List.filled_by(3, bicycle => place_on_record(told, bicycle))
    for id in 1..=2 {
      docked = [1, 2].filter(bicycle => places[bicycle].0 == id)
      broken = docked.count(bicycle => is_broken[bicycle])
      expect stock_of(id) == (docked.size - broken, broken, 2 - docked.size)

      (aboard, shown) =
        ([1, 2].filter(bicycle => places[bicycle].1 == id), planner().get("/vans/{id}"))
      expect shown.int_at("working") == aboard.count(bicycle => not is_broken[bicycle])
      expect shown.int_at("broken") == aboard.count(bicycle => is_broken[bicycle])
    }
  })
}

type Listed = List<Few> where it.size <= 4  // in any order, and perhaps twice
type Earlier = List<(Few, Hour, Happening)> where it.size <= 4

test "a van move's reply names just its bicycles that aren't on record where it leaves them" (
  earlier: Earlier,
  van_id: Few,
  station: Few?,
  hour: Hour,
  listed: Listed,
  is_loaded: [Bool; 2],
) {
  set_time_limit(5m)
  with_two_vans(() => {
    for (bicycle, when, what) in earlier { _ = Told { bicycle, hour: when, what }.send() }

    bicycles = listed.map(bicycle => Int(bicycle))
    picked_up = bicycles.filter(bicycle => is_loaded[bicycle - 1])
    dropped_off = bicycles.filter(bicycle => not is_loaded[bicycle - 1])

    // The second time, they're all repeats.
    for _ in 0..2 {
      reply = move_van(planner(), van_id, station, "2027-03-01T0{hour}:00", picked_up, dropped_off)
      elsewhere = [1, 2].filter(bicycle => {
        picked_up.has(bicycle) and place_of(bicycle) != (none, Int(van_id))
          or dropped_off.has(bicycle) and place_of(bicycle) != (station.map(id => Int(id)), none)
      })

      expect reply.json_at("outranked") == json.encode(elsewhere)
    }
  })
}

// Each bicycle has two reports at one instant, and there's a bicycle for every such pair.
fn every_tie() -> List<Told> {
  var kinds = List<Happening>()
  for id in 1..=2 {
    kinds.extend([:leaves(id), :arrives(id)])
    places: List<Few?> = [none, 1, 2]
    for station in places { kinds.extend([:loaded(id, station), :unloaded(id, station)]) }
  }

  var told = List<Told>()
  for first in kinds {
    for second in kinds.filter(kind => kind != first) {
      bicycle = told.size / 2 + 1
      told.extend([Told { bicycle, hour: 1, what: first }, Told { bicycle, hour: 1, what: second }])
    }
  }

  told
}

fn check_places(told: [Told]) {
  stored = test_db.rows("select number, station_id, van_id from bicycle order by number")
    .map(row => row.map(value => value?.to_int() else 0))
  expect stored.size == told.size / 2
  for row in stored {
    reports = told.filter(each => each.bicycle == row[0])
    expect (reports, (row[1], row[2])) == (reports, place_on_record(told, row[0]))
  }
}

test "every tie between two reports is settled by their kinds, whichever comes first" {
  set_time_limit(5m)
  with_two_vans(() => {
    for report in every_tie() { expect report.send() == 1 }
    check_places(every_tie())
  })
}

fn Told.insert(self) -> Sql {
  (kind, station, van_id): (Str, Int?, Int?) = match @what {
    :leaves(station) => ("departure", station, none)
    :arrives(station) => ("return", station, none)
    :loaded(van_id, station) => ("pickup", station, van_id)
    :unloaded(van_id, station) => ("drop_off", station, van_id)
  }

  """
    insert into movement (bicycle, at, kind, station_id, van_id)
    values ({@bicycle}, '2027-03-01T01:00Z', {kind}, {station}, {van_id})
    """
}

// The database's rules would refuse these reports one at a time, so they're saved before those.
test "every tie that an older build saved is settled in the same way" {
  set_time_limit(5m)
  told = every_tie()
  var rows: List<Sql> = [
    "insert into station (name, docks) values ('Quay', 2), ('Hill', 2)",
    "insert into van (name, capacity) values ('Blue', 2), ('Red', 2)",
    "insert into bicycle (number) select generate_series(1, {told.size / 2}::int)",
  ]

  for report in told { rows.push(report.insert()) }
  rows.push("""
    update bicycle set (station_id, van_id) = (
      select docked_at, loaded_on from movement where movement.bicycle = bicycle.number
      order by docked_at desc nulls last, loaded_on desc nulls last limit 1)
    """)

  with_saved(rows, :before_rules, () => check_places(told))
}
