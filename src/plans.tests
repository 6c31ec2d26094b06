import keys
import server/scenarios
import ./scenes { assign_route, hire, move_van, planner, report_rides, ride, stock_of }
import ./town {
  found_empty, found_full, hill, mark_broken, numbered, plan, put_aboard, quay, van, with_town,
}

with scenarios, Keys, keys.KeyChecks = scenes.server_keys()

// Each stop's station, pickup, drop-off and load.
fn quantities(query: Str = "") -> List<List<Int>> {
  reply = plan(query)
  List.filled_by(reply.int_at("stops.size"), i => {
    ["station_id", "pick_up", "drop_off", "load"].map(field => reply.int_at("stops.{i}.{field}"))
  })
}

// Commuters ride from Quay, which is empty, to Hill, which has bicycles 1 to 6. So the van visits
// Hill first.
fn with_commuters(capacity: Int = 9, scene: fn()) {
  with_town(capacity, quay_docks: 6, hill_docks: 6, () => {
    _ = report_rides(
      planner(),
      numbered(1, 6).map(n => ride(hill, n, "return", "2027-03-01T08:00")),
    )
    found_empty(quay, 3)
    found_full(hill, 4)
    _ = assign_route(van, [hill, quay])
    scene()
  })
}

test "a driver who follows the plan leaves each station at its target" {
  with_commuters(() => {
    driver = hire(:driver)
    expect quantities() == [[hill, 4, 0, 4], [quay, 0, 3, 1]]
    expect driver.get("/vans/{van}/plan").json_at("stops.0")
      == `{"station_id":2,"name":"Hill","available":6,"excess":0,"target":2,"pick_up":4,"drop_off":0,"collect":[],"load":4,"failures_saved":4,"days_left_out":[]}`
    expect quantities("?date=2027-03-06") == [[hill, 0, 0, 0], [quay, 0, 0, 0]]

    _ = move_van(driver, van, hill, "2027-03-01T08:30", picked_up: [1, 2, 3, 4])
    expect quantities("?from={quay}") == [[quay, 0, 3, 1]]

    _ = move_van(driver, van, quay, "2027-03-01T08:45", dropped_off: [1, 2, 3])
    expect stock_of(hill) == (2, 0, 4) and stock_of(quay) == (3, 0, 3)
    expect quantities() == [[hill, 0, 0, 1], [quay, 0, 0, 1]]
  })
}

test "a broken bicycle isn't planned for, whether it's in a dock or on the van" {
  with_commuters(capacity: 3, () => {
    put_aboard([50])
    mark_broken([50])
    expect plan().int_at("starting_load") == 1
    expect quantities() == [[hill, 2, 0, 3], [quay, 0, 2, 1]]

    mark_broken(numbered(1, 5))
    expect quantities() == [[hill, 1, 0, 2], [quay, 0, 1, 1]]
  })
}

test "there's no plan for a van with more on record than it holds" {
  with_town(capacity: 2, () => {
    _ = assign_route(van, [])
    put_aboard([1, 2, 3])
    expect plan().text_at("code") == "van_overloaded"

    _ = move_van(planner(), van, none, "2027-03-01T08:30", dropped_off: [3])
    expect quantities() == []
    expect plan("?from={quay}").status() == 400
    expect planner().get("/vans/99/plan").status() == 404
  })
}

test "a driver who's still out after five in the morning gets today's plan by its date" {
  with_commuters(() => {
    _ = planner().put("/calendar/2027-03-02", `{"kind":"rest"}`)
    expect quantities() == [[hill, 0, 0, 0], [quay, 0, 0, 0]]
    expect quantities("?date=2027-03-01") == [[hill, 4, 0, 4], [quay, 0, 3, 1]]
  })
}

test "a bicycle that isn't there is planned for until it's dropped off at the depot" {
  with_commuters(() => {
    _ = assign_route(van, [hill])
    expect quantities() == [[hill, 4, 0, 4]]

    _ = move_van(planner(), van, none, "2027-03-01T08:30", dropped_off: [6])
    expect quantities() == [[hill, 3, 0, 3]]
  })
}
