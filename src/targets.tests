import keys
import time
import server/scenarios { day, kill, start, wait }
import ./scenes { mark, move_van, new_station, new_van, planner, report_rides, ride, with_server }
import ./town { found_empty, found_full, target }

with scenarios, Keys, keys.KeyChecks = scenes.server_keys()

test "rides and people who were turned away are replayed in order, and van moves aren't" {
  with_server(() => {
    (quay, van) = (new_station("Quay", 5), new_van("Blue", 9))
    found_full(quay, 4, "2027-02-24T17:00")
    _ = report_rides(planner(), [ride(quay, 1, "return", "2027-02-24T16:00")])
    found_empty(quay, 2, "2027-02-24T07:30")
    _ = report_rides(planner(), [ride(quay, 2, "departure", "2027-02-24T07:00")])
    _ = move_van(planner(), van, quay, "2027-02-24T12:00", picked_up: [7, 8, 9])

    found = target(quay)
    expect found.json_at("station.failures_by_level") == "[3,2,1,0,1,2]"
    expect found.int_at("station.target") == 3 and found.int_at("station.riders") == 8
    expect found.int_at("station.available") == 1 and found.int_at("station.failures_if_left") == 2
    expect found.int_at("station.failures_at_target") == 0

    // The broken bicycle is no use in the morning, and takes a dock that the evening needs.
    _ = mark(planner(), 1, true)
    expect target(quay).json_at("station.failures_by_level") == "[4,3,2,1,2]"
    expect target(quay).int_at("station.available") == 0
  })
}

test "only days of the same kind are replayed, and a holiday is a rest day" {
  with_server(() => {
    quay = new_station("Quay", 9)
    found_empty(quay, 7, "2027-02-24T07:00")  // a Wednesday
    found_empty(quay, 5, "2027-02-25T07:00")
    found_empty(quay, 2, "2027-02-27T12:00")  // a Saturday
    expect target(quay).text_at("morning.date") == "2027-03-02"
    expect target(quay).int_at("morning.days_replayed.size") == 20
    expect target(quay).int_at("station.target") == 7
    expect target(quay, "?date=2027-03-07").int_at("station.target") == 2

    _ = planner().put("/calendar/2027-03-02", `{"kind":"rest"}`)
    expect target(quay).int_at("station.target") == 2

    _ = planner().put("/calendar/2027-02-24", `{"kind":"rest"}`)
    expect target(quay).int_at("station.target") == 7
    expect target(quay, "?date=2027-03-03").int_at("station.target") == 5
  })
}

// Five in the morning is 04:00 UTC. Each count is a power of two, so the sum says which were read.
test "the replay covers the last 28 whole days, each from five in the morning" {
  with_server(() => {
    quay = new_station("Quay", 9)
    found_empty(quay, 1, "2027-02-01T03:59")  // the Sunday before the first day
    found_empty(quay, 2, "2027-02-01T04:00")
    found_empty(quay, 4, "2027-02-27T03:59")  // still Friday
    found_empty(quay, 8, "2027-02-27T04:00")
    found_empty(quay, 16, "2027-03-01T03:59")  // still Sunday
    found_empty(quay, 32, "2027-03-01T04:00")  // today
    expect target(quay).int_at("station.riders") == 2 + 4
    expect target(quay, "?date=2027-03-06").int_at("station.riders") == 8 + 16

    skip_days(1)
    expect target(quay).text_at("morning.date") == "2027-03-03"
    expect target(quay).int_at("station.riders") == 4 + 32
  })
}

fn skip_days(count: Int) {
  kill()
  wait(day * count)
  start([])
}

// In each of these the clocks change early on a Sunday, so Saturday has 23 or 25 hours. Each
// station has one dock, and riders on both sides of one morning, so its failures say where that was
// put.
test "days are parted at five in the morning on both sides of a change of the clocks" {
  (days_later, saturday, sunday, monday) = each(
    (29, "2027-03-27T04:00", "2027-03-28T03:00", "2027-03-29T03:00"),
    (246, "2027-10-30T03:00", "2027-10-31T04:00", "2027-11-01T04:00"),
  )

  with_server(() => {
    skip_days(days_later)  // to the Tuesday after
    for number, morning in [saturday, sunday, monday] {
      quay = new_station("Quay {number}", 1)
      found_empty(quay, 1, minute_before(morning))
      found_empty(quay, 2, morning)
    }

    working = planner().get("/targets")
    rest = planner().get("/targets?date=2027-12-25")
    expect [0, 1, 2].map(i => working.json_at("items.{i}.failures_by_level"))
      == ["[1,0]", "[0,0]", "[2,1]"]
    expect [0, 1, 2].map(i => rest.json_at("items.{i}.failures_by_level"))
      == ["[2,1]", "[3,1]", "[1,0]"]
  })
}

fn minute_before(at: Str) -> Text {
  moment = time.parse("{at}:00Z") else panic("it's a time")
  time.format(moment - 1m).first_bytes(at.size)
}

test "a return and a departure at the same instant serve each other at an empty station" {
  with_server(() => {
    (quay, at) = (new_station("Quay", 1), "2027-02-24T07:00")
    _ = report_rides(planner(), [ride(quay, 1, "departure", at), ride(quay, 2, "return", at)])
    expect target(quay).json_at("station.failures_by_level") == "[0,1]"
  })
}

test "people who wanted a dock go ahead of a departure at the same instant" {
  with_server(() => {
    (quay, at) = (new_station("Quay", 10), "2027-02-24T07:00")
    _ = report_rides(planner(), [ride(quay, 1, "departure", at)])
    found_full(quay, 2, at)

    found = target(quay)
    expect found.int_at("station.riders") == 3 and found.int_at("station.target") == 0
    expect found.json_at("station.failures_by_level") == "[0,0,0,0,0,0,0,0,0,1,2]"
  })
}

test "every station has a target, and one with no history stays as it is" {
  with_server(() => {
    (quay, hill, van) = (new_station("Quay", 9), new_station("Hill", 9), new_van("Blue", 9))
    found_empty(quay, 4, "2027-02-24T07:00")
    _ = move_van(planner(), van, hill, "2027-03-01T02:00", dropped_off: [1, 2])

    first = planner().get("/targets?limit=1")
    expect first.int_at("items.size") == 1 and first.int_at("items.0.target") == 4
    second = planner().get("/targets?after={first.text_at("next")}")
    expect second.int_at("items.0.target") == 2 and second.int_at("items.0.riders") == 0
  })
}

test "a target is for today or later, even if no day is comparable" {
  with_server(() => {
    quay = new_station("Quay", 9)
    expect target(99).status() == 404
    expect target(quay, "?date=2027-02-28").text_at("code") == "day_is_over"
    expect target(quay, "?date=2027-03-01").status() == 200
    expect target(quay, "?date=9999-12-31").status() == 200

    for date in ["06", "07", "13", "14", "20", "21", "27", "28"] {
      _ = planner().put("/calendar/2027-02-{date}", `{"kind":"working"}`)
    }

    expect target(quay, "?date=2027-03-06").json_at("morning.days_replayed") == "[]"
  })
}
