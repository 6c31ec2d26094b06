// A dock at Quay sticks, and some of its days are left out of the replay.
import json
import keys
import sql
import time
import server/scenarios { Reply }
import ./scenes { move_van, planner, report_rides, ride, stock_of }
import ./town {
  day_a, day_b, found_empty, hill, mark_broken, numbered, plan, put_aboard, put_at, quay, stops,
  target, van, with_town,
}

with scenarios, Keys, keys.KeyChecks = scenes.server_keys()

// Quay and Hill have six docks each, four people found Hill empty, and the van has four aboard.
fn with_riders_at_hill(reports: [Sql] = [], scene: fn()) {
  with_town(quay_docks: 6, hill_docks: 6, reports: reports, () => {
    put_aboard([1, 2, 3, 4])
    found_empty(hill, 4)
    scene()
  })
}

fn advice() -> Reply { planner().get("/dock-advice") }

// Where a station comes in the dock advice.
fn place_in(reply: Reply, station_id: Int) -> Text {
  if reply.int_at("stations.0.station_id") == station_id { "stations.0" } else { "stations.1" }
}

// A station's riders, its target and the days that were left out.
fn replayed(station_id: Int) -> (Int, Int, Text) {
  reply = target(station_id)
  (
    reply.int_at("station.riders"),
    reply.int_at("station.target"),
    reply.json_at("station.days_left_out"),
  )
}

fn february(dates: [Int]) -> Text { json.encode(dates.map(date => "2027-02-{date}")) }

// Reports departures of bicycle 100 from Quay, and returns how many were new.
fn depart(times: [Text]) -> Int {
  var recorded = 0
  for batch in times.chunks(1000) {
    reports = batch.map(at => {
      json.object()
        .put("station_id", quay)
        .put("bicycle", 100)
        .put("kind", "departure")
        .put("at", at)
        .finish()
    })

    recorded += report_rides(planner(), reports).int_at("recorded")
  }

  recorded
}

// One a second, from the start of the day.
fn seconds_of(date: Str, count: Size) -> List<Text> {
  start = time.parse("{date}T04:00:00Z") else panic("it's a date")
  List.filled_by(count, n => time.format(start + 1s * n))
}

fn drop_offs() -> List<Int> { stops().map(stop => stop.drop_off) }

// A departure from Quay each second, on each of those days of February. A test's statement is
// canceled after 20 s, so each day has its own.
fn stuck_dock(first: Int, days: Size) -> List<Sql> {
  bicycle: List<Sql> = ["insert into bicycle (number) values (100)"]
  departures: List<Sql> = List.filled_by(days, i => """
    insert into movement (bicycle, at, kind, station_id)
    select 100, make_timestamptz(2027, 2, {first + i}::int, 4, 0, 0, 'UTC') + n * interval '1 second',
      'departure', 1
    from generate_series(0, 86400 - 1) n
    """)
  bicycle + departures
}

test "five days of a stuck dock's departures don't draw the van away from real riders" {
  set_time_limit(5m)
  with_riders_at_hill(stuck_dock(first: 22, days: 5), () => {
    expect drop_offs() == [0, 4]
    expect target(quay).int_at("station.riders") == 0
  })
}

test "every replay answers after a dock has been stuck for 18 days" {
  set_time_limit(5m)
  with_riders_at_hill(stuck_dock(first: 11, days: 18), () => {
    replies = [target(quay), planner().get("/targets"), plan(), advice()]
    expect replies.map(reply => reply.status()) == [200, 200, 200, 200]
    [one, all, night, ranking] = replies else panic("there are four")

    working_days = february([11, 12, 15, 16, 17, 18, 19, 22, 23, 24, 25, 26])
    expect one.int_at("station.riders") == 0 and one.int_at("station.target") == 0
    expect one.json_at("station.days_left_out") == working_days
    expect one.int_at("morning.days_replayed.size") == 20
    expect all.json_at("items.0") == one.json_at("station")
    expect all.json_at("items.1.days_left_out") == "[]"
    expect replayed(hill) == (4, 4, "[]")

    expect [0, 1].map(i => night.int_at("stops.{i}.drop_off")) == [0, 4]
    expect [0, 1].map(i => night.json_at("stops.{i}.days_left_out")) == [working_days, "[]"]

    expect ranking.int_at("days_replayed.size") == 28
    expect ranking.int_at("{place_in(ranking, quay)}.failures_now") == 0
    expect ranking.json_at("{place_in(ranking, quay)}.days_left_out")
      == february(List.filled_by(18, i => 11 + i))
    expect ranking.json_at("{place_in(ranking, hill)}.days_left_out") == "[]"
  })
}

test "exactly 10,000 entries are replayed, and a repeat or a van move isn't one more" {
  with_riders_at_hill(() => {
    expect depart(seconds_of(day_b, 10_000)) == 10_000
    expect replayed(quay) == (10_000, 6, "[]")
    before = target(quay)
    expect before.int_at("station.failures_at_target") == 9994

    expect depart(seconds_of(day_b, 10_000)) == 0
    expect target(quay).body == before.body
    expect move_van(planner(), van, quay, "{day_b}T12:00", picked_up: [9]).int_at("recorded") == 1
    expect target(quay).body == before.body

    found_empty(quay, 1, "{day_b}T13:00")
    expect replayed(quay) == (0, 0, february([24]))
  })
}

test "an entry counts toward the day that ends at five in the morning" {
  with_riders_at_hill(() => {
    _ = depart(seconds_of(day_b, 10_000) + ["2027-02-25T05:00:00+01:00"])
    expect replayed(quay) == (10_001, 6, "[]")

    _ = depart(["2027-02-25T04:59:59+01:00"])
    expect replayed(quay) == (1, 1, february([24]))
  })
}

test "the station's other days, and other stations on that day, are still replayed" {
  with_riders_at_hill(() => {
    _ = depart(seconds_of(day_b, 10_001))
    found_empty(quay, 2)
    found_empty(hill, 3, "{day_b}T07:00")

    expect replayed(quay) == (2, 2, february([24]))
    expect target(quay).json_at("station.failures_by_level") == "[2,1,0,0,0,0,0]"
    expect replayed(hill) == (7, 4, "[]")
    expect target(hill).json_at("station.failures_by_level") == "[7,5,3,1,0,0,0]"
  })
}

test "a count is one entry, however many people it has" {
  with_riders_at_hill(() => {
    found_empty(quay, 10_000, "{day_b}T07:00")
    found_empty(quay, 10_000, "{day_b}T08:00")
    expect replayed(quay) == (20_000, 6, "[]")
  })
}

test "counts alone can leave a day out, even those of nobody, and a replaced one is still one" {
  counts: Sql = """
    insert into turned_away (station_id, at, wanted, people)
    select 1, '2027-02-24T04:00Z'::timestamptz + n * interval '1 second', 'bicycle', 0
    from generate_series(0, 10000 - 1) n
    """

  with_riders_at_hill([counts], () => {
    found_empty(quay, 3, "{day_b}T04:00")
    expect replayed(quay) == (3, 3, "[]")

    found_empty(quay, 0, "{day_b}T12:00")
    expect replayed(quay) == (0, 0, february([24]))
  })
}

test "a report on a day that's left out still moves its bicycle" {
  with_riders_at_hill(() => {
    _ = depart(seconds_of(day_b, 10_001))
    reply = report_rides(planner(), [ride(quay, 7, "return", "{day_b}T18:00")])
    expect reply.int_at("recorded") == 1

    expect replayed(quay) == (0, 1, february([24]))
    expect target(quay).int_at("station.available") == 1 and stock_of(quay) == (1, 0, 5)
  })
}

test "a rest day that's left out is listed in the dock advice, and not for a working day" {
  with_riders_at_hill(() => {
    _ = depart(seconds_of("2027-02-27", 10_001))
    expect replayed(quay) == (0, 0, "[]")
    expect plan().json_at("stops.0.days_left_out") == "[]"

    ranking = advice()
    place = place_in(ranking, quay)
    expect ranking.json_at("{place}.days_left_out") == february([27])
    expect ranking.int_at("{place}.failures_now") == 0
    expect ranking.int_at("{place}.failures_saved") == 0
  })
}

test "a day that's left out doesn't count toward what collecting saves" {
  with_riders_at_hill(() => {
    put_at(quay, numbered(11, 6))
    mark_broken(numbered(11, 6))
    _ = depart(seconds_of(day_b, 10_001))
    found_empty(quay, 2)

    reply = plan("?depot=20&collect=3")
    expect reply.int_at("depot.pick_up") == 2 and reply.json_at("stops.0.collect") == "[11,12,13]"
    expect reply.int_at("stops.0.drop_off") == 2 and reply.int_at("stops.0.failures_saved") == 2
    expect reply.json_at("stops.0.days_left_out") == february([24])
  })
}

test "a station whose days are all left out lends nothing" {
  with_riders_at_hill(() => {
    _ = move_van(planner(), van, quay, "2027-03-01T08:30", dropped_off: [1, 2, 3, 4])
    _ = depart(seconds_of(day_b, 10_001))
    expect plan().int_at("stops.0.pick_up") == 0 and drop_offs() == [0, 0]

    _ = depart(["{day_a}T07:00:00Z"])
    expect plan().int_at("stops.0.pick_up") == 3 and drop_offs() == [0, 3]
  })
}
