import keys
import server/scenarios
import ./scenes { mark, new_station, planner, report_rides, ride, with_server }
import ./town {
  Planned, found_empty, found_full, hill, mark_broken, numbered, plan, put_at, quay, stops,
  with_town,
}

with scenarios, Keys, keys.KeyChecks = scenes.server_keys()

// Each station, with its failures and those that the docks would save.
fn ranking(query: Str = "") -> List<List<Int>> {
  advice = planner().get("/dock-advice{query}")
  List.filled_by(advice.int_at("stations.size"), i => {
    ["station_id", "failures_now", "failures_saved"].map(
      field => advice.int_at("stations.{i}.{field}")
    )
  })
}

test "stations are ranked by the riders that the docks would save, not by their failures" {
  with_server(() => {
    expect ranking() == []
    (calm, stadium, school) =
      (new_station("Calm", 4), new_station("Stadium", 4), new_station("School", 4))
    found_empty(calm, 4, "2027-02-24T07:00")
    found_full(stadium, 100, "2027-02-27T07:00")
    for date in ["2027-02-23", "2027-02-24", "2027-02-25"] {
      found_empty(school, 6, "{date}T07:00")
    }

    expect ranking() == [[school, 6, 6], [stadium, 96, 5], [calm, 0, 0]]
    expect ranking("?extra_docks=10") == [[stadium, 96, 10], [school, 6, 6], [calm, 0, 0]]
    expect planner().get("/dock-advice?extra_docks=0").status() == 400
  })
}

test "a station that a van can prepare for each kind of day needs no docks, until one is blocked" {
  with_server(() => {
    park = new_station("Park", 4)
    found_empty(park, 4, "2027-02-24T07:00")
    found_full(park, 4, "2027-02-27T07:00")
    expect ranking() == [[park, 0, 0]]

    _ = report_rides(planner(), [ride(park, 1, "return", "2027-03-01T08:00")])
    _ = mark(planner(), 1, true)
    expect ranking() == [[park, 2, 2]]
    expect planner().get("/dock-advice").int_at("stations.0.broken") == 1
  })
}

test "new docks save nobody if the station's broken bicycles would take them all" {
  with_town(quay_docks: 4, () => {
    for bicycle in 1..=4 {
      _ = report_rides(planner(), [ride(quay, bicycle, "return", "2027-03-01T08:00")])
      _ = mark(planner(), bicycle, true)
    }

    found_empty(quay, 10, "2027-02-24T07:00")
    _ = planner().patch("/stations/{quay}", `{"docks":1}`)
    expect ranking("?extra_docks=3") == [[quay, 10, 0], [hill, 0, 0]]
    expect ranking("?extra_docks=5") == [[quay, 10, 2], [hill, 0, 0]]

    _ = planner().patch("/stations/{quay}", `{"docks":6}`)
    expect ranking()[0][1] == 10 - 2
  })
}

test "a station with no docks keeps its bicycles, and stays in the advice" {
  with_town(() => {
    put_at(quay, numbered(1, 7))
    mark_broken([7])
    found_empty(quay, 3)
    found_empty(hill, 13)
    _ = planner().patch("/stations/{quay}", `{"docks":0}`)

    expect stops("?collect=5") == [Planned {}, Planned {}]
    expect plan("?collect=5").int_at("stops.0.excess") == 7
    expect ranking() == [[quay, 3, 3], [hill, 3, 3]]
    expect ranking("?extra_docks=3") == [[hill, 3, 3], [quay, 3, 2]]
  })
}
