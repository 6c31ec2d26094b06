// Whole nights in the town, as a driver sees them.
import keys
import server/scenarios
import ./scenes { assign_route, hire, move_van, new_van, planner, report_rides, ride, stock_of }
import ./town {
  Depot, Planned, day_b, depot, failures_now, found_empty, found_full, hill, mark_broken, numbered,
  plan, put_aboard, put_at, quay, stops, van, with_town,
}

with scenarios, Keys, keys.KeyChecks = scenes.server_keys()

// ## Following a plan

// Each stop's station, pickup, drop-off and load.
fn quantities(query: Str = "") -> List<List<Int>> {
  reply = plan(query)
  List.filled_by(reply.int_at("stops.size"), i => {
    ["station_id", "pick_up", "drop_off", "load"].map(field => reply.int_at("stops.{i}.{field}"))
  })
}

// Commuters ride from Quay, which is empty, to Hill, which has bicycles 1 to 6. So the van visits
// Hill first.
fn with_commuters(capacity: Int = 9, scene: fn()) {
  with_town(capacity, quay_docks: 6, hill_docks: 6, () => {
    _ = report_rides(
      planner(),
      numbered(1, 6).map(n => ride(hill, n, "return", "2027-03-01T08:00")),
    )
    found_empty(quay, 3)
    found_full(hill, 4)
    _ = assign_route(van, [hill, quay])
    scene()
  })
}

test "a driver who follows the plan leaves each station at its target" {
  with_commuters(() => {
    driver = hire(:driver)
    expect quantities() == [[hill, 4, 0, 4], [quay, 0, 3, 1]]
    expect driver.get("/vans/{van}/plan").json_at("stops.0")
      == `{"station_id":2,"name":"Hill","available":6,"excess":0,"target":2,"pick_up":4,"drop_off":0,"collect":[],"load":4,"failures_saved":4,"days_left_out":[]}`
    expect quantities("?date=2027-03-06") == [[hill, 0, 0, 0], [quay, 0, 0, 0]]

    _ = move_van(driver, van, hill, "2027-03-01T08:30", picked_up: [1, 2, 3, 4])
    expect quantities("?from={quay}") == [[quay, 0, 3, 1]]

    _ = move_van(driver, van, quay, "2027-03-01T08:45", dropped_off: [1, 2, 3])
    expect stock_of(hill) == (2, 0, 4) and stock_of(quay) == (3, 0, 3)
    expect quantities() == [[hill, 0, 0, 1], [quay, 0, 0, 1]]
  })
}

test "a broken bicycle isn't planned for, whether it's in a dock or on the van" {
  with_commuters(capacity: 3, () => {
    put_aboard([50])
    mark_broken([50])
    expect plan().int_at("starting_load") == 1
    expect quantities() == [[hill, 2, 0, 3], [quay, 0, 2, 1]]

    mark_broken(numbered(1, 5))
    expect quantities() == [[hill, 1, 0, 2], [quay, 0, 1, 1]]
  })
}

test "a driver who's still out after five in the morning gets today's plan by its date" {
  with_commuters(() => {
    _ = planner().put("/calendar/2027-03-02", `{"kind":"rest"}`)
    expect quantities() == [[hill, 0, 0, 0], [quay, 0, 0, 0]]
    expect quantities("?date=2027-03-01") == [[hill, 4, 0, 4], [quay, 0, 3, 1]]
  })
}

test "a bicycle that isn't there is planned for until it's dropped off at the depot" {
  with_commuters(() => {
    _ = assign_route(van, [hill])
    expect quantities() == [[hill, 4, 0, 4]]

    _ = move_van(planner(), van, none, "2027-03-01T08:30", dropped_off: [6])
    expect quantities() == [[hill, 3, 0, 3]]
  })
}

// ## Lending

test "a station lends the bicycles that nobody needs there" {
  with_town(() => {
    put_at(quay, numbered(1, 10))
    found_empty(quay, 1)
    found_empty(hill, 8)

    expect stops() == [Planned { pick_up: 8, load: 8 }, Planned { drop_off: 8, failures_saved: 8 }]
    expect plan().int_at("stops.0.target") == 10
    expect plan().json_at("depot") == "null"

    // Loading at the depot would be as much moving.
    expect stops("?depot=20") == stops()
    expect plan("?depot=20").json_at("depot") == `{"unload":[],"pick_up":0,"drop_off":0,"load":0}`
  })
}

test "a station keeps the bicycles that it needs, even if they'd save more elsewhere" {
  with_town(() => {
    put_at(quay, numbered(1, 6))
    found_empty(quay, 4)
    found_empty(hill, 8)
    found_empty(hill, 8, "{day_b}T07:00")

    expect stops() == [Planned { pick_up: 2, load: 2 }, Planned { drop_off: 2, failures_saved: 4 }]
  })
}

test "a station lends its docks once it has a rider, so that a full van has space for the next" {
  with_town(capacity: 4, () => {
    put_aboard(numbered(21, 4))
    put_at(hill, numbered(1, 10))
    found_full(hill, 3)
    expect stops() == [Planned { load: 4 }, Planned { load: 4 }]

    found_full(quay, 1)
    expect stops()
      == [Planned { drop_off: 3, load: 1 }, Planned { pick_up: 3, load: 4, failures_saved: 3 }]
    expect plan().int_at("stops.0.target") == 0
    expect stops("?from={hill}") == [Planned { load: 4 }]

    expect depot("?from={hill}&depot=0") == Depot { drop_off: 3, load: 1 }
    expect stops("?from={hill}&depot=0") == [Planned { pick_up: 3, load: 4, failures_saved: 3 }]
  })
}

// ## Stations with no riders

test "a new station keeps its bicycles until it has a rider, and a count of nobody isn't one" {
  with_town(() => {
    put_at(quay, numbered(1, 6))
    found_empty(hill, 8)
    expect stops() == [Planned {}, Planned {}]
    expect depot("?depot=20") == Depot { pick_up: 8, load: 8 }
    expect stops("?depot=20") == [Planned { load: 8 }, Planned { drop_off: 8, failures_saved: 8 }]

    before = (plan().body, plan("?depot=20").body)
    found_empty(quay, 0)
    expect (plan().body, plan("?depot=20").body) == before

    found_empty(quay, 1)
    expect stops() == [Planned { pick_up: 5, load: 5 }, Planned { drop_off: 5, failures_saved: 5 }]
  })
}

test "one rider lets a plan empty a station, even when the depot has spares" {
  with_town(() => {
    put_at(quay, numbered(1, 6))
    found_full(quay, 1)
    found_empty(hill, 8)
    expect depot("?depot=20") == Depot { pick_up: 2, load: 2 }
    expect stops("?depot=20")
      == [Planned { pick_up: 6, load: 8 }, Planned { drop_off: 8, failures_saved: 8 }]
  })
}

test "only a rider on a day like the plan's lets a station lend" {
  with_town(() => {
    put_at(quay, numbered(1, 6))
    found_empty(hill, 8)
    found_empty(hill, 8, "2027-02-27T07:00")
    found_empty(quay, 1, "2027-02-27T07:00")  // a Saturday
    found_empty(quay, 1, "2027-01-29T07:00")  // a Friday too long ago

    expect stops() == [Planned {}, Planned {}]
    expect stops("?date=2027-03-06")
      == [Planned { pick_up: 5, load: 5 }, Planned { drop_off: 5, failures_saved: 5 }]
  })
}

test "a station with no riders still has its broken bicycles collected" {
  with_town(() => {
    put_at(quay, numbered(1, 6) + [31])
    mark_broken([31])
    found_empty(hill, 8)
    expect stops("?collect=1") == [Planned { collect: [31], load: 1 }, Planned { load: 1 }]
  })
}

test "a full van doesn't swap a working bicycle for a broken one where there are no riders" {
  with_town(capacity: 2, () => {
    put_aboard([1, 2])
    put_at(quay, [31])
    mark_broken([31])
    expect stops("?collect=1") == [Planned { load: 2 }, Planned { load: 2 }]

    expect depot("?collect=1&depot=0") == Depot { drop_off: 1, load: 1 }
    expect stops("?collect=1&depot=0") == [Planned { collect: [31], load: 2 }, Planned { load: 2 }]
  })
}

// ## Broken bicycles

test "a full van swaps working bicycles for broken ones, and saves what it said it would" {
  with_town(capacity: 2, quay_docks: 2, () => {
    put_aboard([1, 2])
    put_at(quay, [7, 5])
    mark_broken([7, 5])
    found_empty(quay, 2)

    expect plan("?collect=2").int_at("stops.0.target") == 0
    expect stops("?collect=2")
      == [Planned { collect: [5, 7], drop_off: 2, load: 2, failures_saved: 2 }, Planned { load: 2 }]
    expect stops("?collect=1")
      == [Planned { collect: [5], drop_off: 1, load: 2, failures_saved: 1 }, Planned { load: 2 }]
    expect stops() == [Planned { load: 2 }, Planned { load: 2 }]
    expect stock_of(quay) == (0, 2, 0) and failures_now(quay) == 2

    _ = move_van(planner(), van, quay, "2027-03-01T08:00", picked_up: [5, 7], dropped_off: [1, 2])
    expect stock_of(quay) == (2, 0, 0) and failures_now(quay) == 0
  })
}

test "broken bicycles are collected with the space that riders don't need" {
  with_town(capacity: 3, () => {
    put_at(quay, [11, 12])
    mark_broken([11, 12])
    put_at(hill, numbered(1, 10))
    found_full(hill, 2)

    expect stops("?collect=5")
      == [Planned { collect: [11], load: 1 }, Planned { pick_up: 2, load: 3, failures_saved: 2 }]

    _ = planner().patch("/vans/{van}", `{"capacity":10}`)
    expect stops("?collect=5") == [
      Planned { collect: [11, 12], load: 2 },
      Planned { pick_up: 2, load: 4, failures_saved: 2 },
    ]
  })
}

test "nothing is collected where there's excess, and those aboard don't count toward the limit" {
  with_town(quay_docks: 2, () => {
    put_at(quay, [5, 7, 1])
    put_at(hill, [8, 9])
    put_aboard([31])
    mark_broken([5, 7, 8, 9, 31])
    expect planner().get("/stations/{quay}").int_at("excess") == 1

    expect stops("?collect=1") == [Planned { load: 1 }, Planned { collect: [8], load: 2 }]
    expect depot("?collect=20&depot=5") == Depot { unload: [31] }
    expect stops("?collect=20&depot=5") == [Planned {}, Planned { collect: [8, 9], load: 2 }]
  })
}

test "a collected bicycle's dock is free for riders, on the days like the one that's asked for" {
  with_town(quay_docks: 2, () => {
    put_at(quay, [5, 7])
    mark_broken([5, 7])
    found_full(quay, 1)

    expect stops("?collect=1")[0] == Planned { collect: [5], load: 1, failures_saved: 1 }
    expect stops("?collect=1&date=2027-03-06")[0] == Planned { collect: [5], load: 1 }
    expect stops("?collect=1&from={hill}") == [Planned {}]
  })
}

// ## The depot

test "the depot takes the broken bicycles, and gives what it can spare" {
  with_town(capacity: 8, () => {
    put_aboard([32, 31])
    mark_broken([32, 31])
    found_empty(quay, 3)
    found_empty(hill, 5)
    found_empty(hill, 5, "{day_b}T07:00")

    expect plan("?depot=20").int_at("starting_load") == 2
    expect depot("?depot=20") == Depot { unload: [31, 32], pick_up: 8, load: 8 }
    expect stops("?depot=20") == [
      Planned { drop_off: 3, load: 5, failures_saved: 3 },
      Planned { drop_off: 5, failures_saved: 10 },
    ]
    expect plan("?depot={Int.max_value()}").body == plan("?depot=20").body

    expect depot("?depot=6") == Depot { unload: [31, 32], pick_up: 6, load: 6 }
    expect stops("?depot=6") == [
      Planned { drop_off: 1, load: 5, failures_saved: 1 },
      Planned { drop_off: 5, failures_saved: 10 },
    ]
    expect stops() == [Planned { load: 2 }, Planned { load: 2 }]
  })
}

test "a van with no stops only unloads its own broken bicycles" {
  with_town(() => {
    _ = assign_route(van, [])
    put_aboard([1, 100, 20])
    _ = move_van(planner(), new_van("Red", 5), none, "2027-03-01T07:00", picked_up: [3])
    mark_broken([100, 20, 3, 4])
    expect depot("?depot=5") == Depot { unload: [20, 100], load: 1 }
  })
}

// ## Records that are in doubt

fn excess_by_stop(query: Str = "") -> List<Int> {
  [0, 1].map(i => plan(query).int_at("stops.{i}.excess"))
}

test "a stop shows that its station has more bicycles on record than docks" {
  with_town(() => {
    put_at(quay, numbered(1, 14))
    found_full(quay, 3)
    expect stops() == [Planned { pick_up: 3, load: 3, failures_saved: 3 }, Planned { load: 3 }]
    expect excess_by_stop() == [4, 0]

    _ = planner().patch("/stations/{quay}", `{"docks":0}`)
    expect stops() == [Planned {}, Planned {}] and excess_by_stop() == [14, 0]
  })
}

test "a stop shows why nothing is collected, until the false bicycle is taken off the record" {
  with_town(() => {
    put_at(quay, numbered(11, 10) + [1])
    mark_broken(numbered(11, 10))
    found_empty(quay, 5)

    query = "?depot=20&collect=20"
    expect depot(query) == Depot {} and stops(query) == [Planned {}, Planned {}]
    expect excess_by_stop(query) == [1, 0]

    _ = move_van(planner(), van, none, "2027-03-01T08:00", dropped_off: [1])
    expect depot(query) == Depot { pick_up: 5, load: 5 } and excess_by_stop(query) == [0, 0]
    expect stops(query)[0]
      == Planned { collect: numbered(11, 10), drop_off: 5, load: 10, failures_saved: 5 }
  })
}

type Few = Int where 0 <= it <= 4

test "a stop has its station's excess, and with none it saves what it said" (
  docks: Few,
  working: Few,
  broken: Few,
  people: Few,
  quota: Few,
) {
  set_time_limit(5m)
  with_town(quay_docks: docks, () => {
    put_at(quay, numbered(1, working) + numbered(11, broken))
    mark_broken(numbered(11, broken))
    found_full(quay, people)

    (stop, excess) = (stops("?collect={quota}")[0], excess_by_stop("?collect={quota}")[0])
    expect excess == planner().get("/stations/{quay}").int_at("excess")

    before = failures_now(quay)
    _ = move_van(
      planner(),
      van,
      quay,
      "2027-03-01T08:00",
      picked_up: numbered(1, stop.pick_up) + stop.collect,
    )
    expect excess > 0 or before - failures_now(quay) == stop.failures_saved
  })
}

// ## Refusals

test "an option that's out of range or isn't a whole number is refused" {
  with_town(() => {
    for value in ["-1", "1.5", "many", ""] {
      expect plan("?depot={value}").status() == 400 and plan("?collect={value}").status() == 400
    }

    expect plan("?collect=21").status() == 400
    expect plan("?depot=9223372036854775808").status() == 400
  })
}

test "there's no plan for a van with more on record than it holds" {
  with_town(capacity: 2, () => {
    _ = assign_route(van, [])
    put_aboard([1, 2, 3])
    expect plan().text_at("code") == "van_overloaded"

    _ = move_van(planner(), van, none, "2027-03-01T08:30", dropped_off: [3])
    expect quantities() == []
    expect plan("?from={quay}").status() == 400
    expect planner().get("/vans/99/plan").status() == 404
  })
}

test "an overloaded van gets no plan, even at the depot" {
  with_town(capacity: 2, () => {
    put_aboard([1, 2, 3])
    expect plan().status() == 409 and plan("?depot=0").status() == 409

    mark_broken([3])
    expect plan("?depot=0").status() == 409
  })
}
