import keys
import tasks
import server/scenarios
import ./scenes { assign_route, new_station, new_van, planner, with_server }

with scenarios, Keys, keys.KeyChecks = scenes.server_keys()

fn route_of(van_id: Int) -> Text { planner().get("/vans/{van_id}/route").json_at("station_ids") }

test "a route keeps its order, and a bad one leaves the last in place" {
  with_server(() => {
    (quay, hill, van) = (new_station("Quay", 5), new_station("Hill", 5), new_van("Blue", 9))
    expect route_of(van) == "[]"
    expect assign_route(van, [quay, hill]).status() == 200
    expect assign_route(van, [hill, quay]).status() == 200

    expect assign_route(van, [quay, quay]).status() == 400
    expect assign_route(van, [quay, 99]).text_at("code") == "unknown_station"
    expect assign_route(99, [quay]).status() == 404
    expect route_of(van) == "[{hill},{quay}]"
  })
}

test "a station joins another route only once it has left its own" {
  with_server(() => {
    (quay, blue, red) = (new_station("Quay", 5), new_van("Blue", 9), new_van("Red", 9))
    _ = assign_route(blue, [quay])
    expect assign_route(red, [quay]).text_at("code") == "station_taken"
    _ = assign_route(blue, [])
    expect assign_route(red, [quay]).status() == 200
  })
}

test "when two vans are given a station at once, only one gets it" {
  with_server(() => {
    (quay, van_ids) = (new_station("Quay", 5), [new_van("Blue", 9), new_van("Red", 9)])
    statuses = tasks.map_index(2, i => assign_route(van_ids[i], [quay]).status())
    expect statuses.sorted() == [200, 409]
    expect van_ids.map(id => route_of(id)).sorted() == ["[{quay}]", "[]"]
  })
}
