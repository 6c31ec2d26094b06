import keys
import tasks
import server/scenarios
import server/test_db
import ./scenes { hire, new_station, planner, report_rides, ride, stock_of, with_server }

with scenarios, Keys, keys.KeyChecks = scenes.server_keys()

test "a ride moves a bicycle, and a report that's sent again counts once" {
  with_server(() => {
    (quay, hill, dock) = (new_station("Quay", 4), new_station("Hill", 4), hire(:dock))
    arrives = ride(quay, 7, "return", "2027-03-01T07:00")
    expect report_rides(dock, [arrives, arrives]).body == `{"recorded":1,"repeats":1}`
    expect stock_of(quay) == (1, 0, 3)

    _ = report_rides(dock, [ride(quay, 7, "departure", "2027-03-01T08:00")])
    expect stock_of(quay) == (0, 0, 4) and stock_of(hill) == (0, 0, 4)

    _ = report_rides(dock, [ride(hill, 7, "return", "2027-03-01T08:20")])
    expect report_rides(dock, [arrives]).body == `{"recorded":0,"repeats":1}`
    expect stock_of(quay) == (0, 0, 4) and stock_of(hill) == (1, 0, 3)
  })
}

test "a station whose departure is reported late is full, with a bicycle in excess" {
  with_server(() => {
    (quay, dock) = (new_station("Quay", 1), hire(:dock))
    _ = report_rides(dock, [ride(quay, 1, "return", "2027-03-01T07:00")])
    _ = report_rides(dock, [ride(quay, 2, "return", "2027-03-01T08:00")])
    expect stock_of(quay) == (1, 0, 0) and dock.get("/stations/{quay}").int_at("excess") == 1

    _ = report_rides(dock, [ride(quay, 1, "departure", "2027-03-01T07:30")])
    expect stock_of(quay) == (1, 0, 0) and dock.get("/stations/{quay}").int_at("excess") == 0
  })
}

test "a batch with a bad report records nothing" {
  with_server(() => {
    (quay, dock) = (new_station("Quay", 4), hire(:dock))
    good = ride(quay, 1, "return", "2027-03-01T09:04")
    early = ride(quay, 2, "return", "2027-03-01T09:06")
    expect report_rides(dock, [good, early]).text_at("code") == "in_the_future"
    expect report_rides(dock, [good, ride(99, 2, "return", "2027-03-01T08:00")]).text_at("code")
      == "unknown_station"
    expect report_rides(dock, [good, ride(quay, 2, "drop_off", "2027-03-01T08:00")]).status() == 400
    expect report_rides(dock, [good, ride(quay, 0, "return", "2027-03-01T08:00")]).status() == 400
    expect stock_of(quay) == (0, 0, 4)
    expect report_rides(dock, [good]).int_at("recorded") == 1
  })
}

test "an empty batch and a very old report are accepted" {
  with_server(() => {
    quay = new_station("Quay", 4)
    expect report_rides(planner(), []).body == `{"recorded":0,"repeats":0}`
    expect report_rides(planner(), [ride(quay, 1, "return", "0000-01-01T00:00")]).status() == 200
  })
}

test "docks that report the same bicycle at once leave it where it was last" {
  with_server(() => {
    (ids, dock) = (["A", "B", "C", "D"].map(name => new_station(name, 4)), hire(:dock))
    hours = [5, 8, 6, 7]
    statuses = tasks.map_index(4, i => {
      report_rides(dock, [ride(ids[i], 1, "return", "2027-03-01T0{hours[i]}:00")]).status()
    })

    expect statuses.all(status => status == 200)
    expect ids.map(id => stock_of(id).0) == [0, 1, 0, 0]
  })
}

test "a report counts once, even if its reply is lost and it's sent again" {
  with_server(() => {
    (quay, dock) = (new_station("Quay", 4), hire(:dock))
    reports = [ride(quay, 1, "return", "2027-03-01T08:00")]
    _ = simulate(only: [:lost_reply], () => report_rides(dock, reports))
    expect report_rides(dock, reports).status() == 200
    expect stock_of(quay) == (1, 0, 3)
    expect test_db.rows("select bicycle from movement").size == 1
  })
}
