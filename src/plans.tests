import keys
import server/scenarios
import ./scenes {
  assign_route, count_turned_away, hire, mark, move_van, new_station, new_van, planner,
  report_rides, ride, stock_of, with_server,
}

with scenarios, Keys, keys.KeyChecks = scenes.server_keys()

// Each stop's station, pickup, drop-off and load.
fn quantities(van_id: Int, query: Str = "") -> List<List<Int>> {
  plan = planner().get("/vans/{van_id}/plan{query}")
  List.filled_by(plan.int_at("stops.size"), i => {
    ["station_id", "pick_up", "drop_off", "load"].map(field => plan.int_at("stops.{i}.{field}"))
  })
}

// Commuters ride down from the hill, which is empty, to the quay, which has bicycles 1 to 6.
fn commuter_town() -> (Int, Int) {
  (hill, quay) = (new_station("Hill", 6), new_station("Quay", 6))
  _ = report_rides(
    planner(),
    List.filled_by(6, i => ride(quay, i + 1, "return", "2027-03-01T08:00")),
  )
  _ = count_turned_away(planner(), hill, "2027-02-24T07:00", "bicycle", 3)
  _ = count_turned_away(planner(), quay, "2027-02-24T07:20", "dock", 4)
  (hill, quay)
}

test "a driver who follows the plan leaves each station at its target" {
  with_server(() => {
    ((hill, quay), van, driver) = (commuter_town(), new_van("Blue", 9), hire(:driver))
    _ = assign_route(van, [quay, hill])
    expect quantities(van) == [[quay, 4, 0, 4], [hill, 0, 3, 1]]
    expect driver.get("/vans/{van}/plan").json_at("stops.0")
      == `{"station_id":2,"name":"Quay","available":6,"excess":0,"target":2,"pick_up":4,"drop_off":0,"collect":[],"load":4,"failures_saved":4,"days_left_out":[]}`
    expect quantities(van, "?date=2027-03-06") == [[quay, 0, 0, 0], [hill, 0, 0, 0]]

    _ = move_van(driver, van, quay, "2027-03-01T08:30", picked_up: [1, 2, 3, 4])
    expect quantities(van, "?from={hill}") == [[hill, 0, 3, 1]]

    _ = move_van(driver, van, hill, "2027-03-01T08:45", dropped_off: [1, 2, 3])
    expect stock_of(quay) == (2, 0, 4) and stock_of(hill) == (3, 0, 3)
    expect quantities(van) == [[quay, 0, 0, 1], [hill, 0, 0, 1]]
  })
}

test "a broken bicycle isn't planned for, whether it's in a dock or on the van" {
  with_server(() => {
    ((hill, quay), van) = (commuter_town(), new_van("Blue", 3))
    _ = assign_route(van, [quay, hill])
    _ = move_van(planner(), van, none, "2027-03-01T08:30", picked_up: [50])
    _ = mark(planner(), 50, true)
    expect planner().get("/vans/{van}/plan").int_at("starting_load") == 1
    expect quantities(van) == [[quay, 2, 0, 3], [hill, 0, 2, 1]]

    for bicycle in 1..=5 { _ = mark(planner(), bicycle, true) }
    expect quantities(van) == [[quay, 1, 0, 2], [hill, 0, 1, 1]]
  })
}

test "there's no plan for a van with more on record than it holds" {
  with_server(() => {
    van = new_van("Blue", 2)
    _ = move_van(planner(), van, none, "2027-03-01T08:00", picked_up: [1, 2, 3])
    expect planner().get("/vans/{van}/plan").text_at("code") == "van_overloaded"

    _ = move_van(planner(), van, none, "2027-03-01T08:30", dropped_off: [3])
    expect quantities(van) == []
    expect planner().get("/vans/{van}/plan?from=1").status() == 400
    expect planner().get("/vans/99/plan").status() == 404
  })
}

test "a driver who's still out after five in the morning gets today's plan by its date" {
  with_server(() => {
    ((hill, quay), van) = (commuter_town(), new_van("Blue", 9))
    _ = assign_route(van, [quay, hill])
    _ = planner().put("/calendar/2027-03-02", `{"kind":"rest"}`)
    expect quantities(van) == [[quay, 0, 0, 0], [hill, 0, 0, 0]]
    expect quantities(van, "?date=2027-03-01") == [[quay, 4, 0, 4], [hill, 0, 3, 1]]
  })
}

test "a bicycle that isn't there is planned for until it's dropped off at the depot" {
  with_server(() => {
    ((_, quay), van) = (commuter_town(), new_van("Blue", 9))
    _ = assign_route(van, [quay])
    expect quantities(van) == [[quay, 4, 0, 4]]

    _ = move_van(planner(), van, none, "2027-03-01T08:30", dropped_off: [6])
    expect quantities(van) == [[quay, 3, 0, 3]]
  })
}
