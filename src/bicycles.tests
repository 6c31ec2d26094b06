import keys
import tasks
import server/scenarios
import ./scenes { hire, mark, new_station, report_rides, ride, stock_of, with_server }

with scenarios, Keys, keys.KeyChecks = scenes.server_keys()

test "a broken bicycle keeps its dock, and isn't available until it's repaired" {
  with_server(() => {
    (quay, dock, mechanic) = (new_station("Quay", 5), hire(:dock), hire(:mechanic))
    _ = report_rides(dock, [1, 2].map(number => ride(quay, number, "return", "2027-03-01T07:00")))
    expect mark(mechanic, 2, true).int_at("station_id") == quay
    expect stock_of(quay) == (1, 1, 3)

    broken = mechanic.get("/bicycles?is_broken=true&station_id={quay}")
    expect broken.int_at("items.size") == 1 and broken.int_at("items.0.number") == 2
    expect mechanic.get("/bicycles?station_id=99").int_at("items.size") == 0

    _ = mark(mechanic, 2, false)
    expect stock_of(quay) == (2, 0, 3)
  })
}

test "a broken bicycle that's ridden away is still broken where it ends up" {
  with_server(() => {
    (quay, hill, dock) = (new_station("Quay", 5), new_station("Hill", 5), hire(:dock))
    _ = report_rides(dock, [ride(quay, 1, "return", "2027-03-01T07:00")])
    _ = mark(hire(:mechanic), 1, true)
    _ = report_rides(dock, [ride(quay, 1, "departure", "2027-03-01T08:00")])
    expect dock.get("/bicycles/1").json_at("station_id") == "null"

    _ = report_rides(dock, [ride(hill, 1, "return", "2027-03-01T08:10")])
    expect stock_of(quay) == (0, 0, 5) and stock_of(hill) == (0, 1, 4)
  })
}

test "a mark holds, even if it races with the bicycle's first report" {
  with_server(() => {
    (quay, dock, mechanic) = (new_station("Quay", 5), hire(:dock), hire(:mechanic))
    expect dock.get("/bicycles/1").status() == 404
    statuses = tasks.map_index(2, i => {
      if i == 0 { return mark(mechanic, 1, true).status() }
      report_rides(dock, [ride(quay, 1, "return", "2027-03-01T07:00")]).status()
    })

    expect statuses == [200, 200] and stock_of(quay) == (0, 1, 4)
  })
}
