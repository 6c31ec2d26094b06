// A dock at Quay sticks. Quay and Hill have six docks each, and four people found Hill empty. The
// van has four bicycles aboard, and visits Quay and then Hill.
import json
import keys
import sql
import time
import server/scenarios { Reply }
import ./scenes {
  assign_route, count_turned_away, mark, move_van, new_van, planner, report_rides, ride, stock_of,
  with_saved,
}

with scenarios, Keys, keys.KeyChecks = scenes.server_keys()

const quay = 1
const hill = 2
const van = 1

// A Monday and a Wednesday. Each day begins at 04:00 UTC.
const day_a: Str = "2027-02-22"
const day_b: Str = "2027-02-24"

// `reports` are saved before the migrations that add the database's rules, so that its triggers
// don't run for each of a million rows.
fn with_town(reports: [Sql] = [], scene: fn()) {
  var rows: List<Sql> = [
    "insert into station (name, docks) values ('Quay', 6), ('Hill', 6)",
    "insert into bicycle (number) values (100)",
  ]
  rows.extend(reports)

  with_saved(rows, :before_rules, () => {
    expect assign_route(new_van("Blue", 10), [quay, hill]).status() == 200
    expect move_van(planner(), van, none, "2027-03-01T08:00", [1, 2, 3, 4]).status() == 200
    found_empty(hill, "{day_a}T07:00", 4)
    scene()
  })
}

fn found_empty(station_id: Int, at: Str, people: Int) {
  expect count_turned_away(planner(), station_id, at, "bicycle", people).status() == 200
}

fn target(station_id: Int) -> Reply { planner().get("/stations/{station_id}/target") }
fn plan() -> Reply { planner().get("/vans/{van}/plan") }

fn advice() -> Reply { planner().get("/dock-advice") }

// Where a station comes in the dock advice.
fn place_in(reply: Reply, station_id: Int) -> Text {
  if reply.int_at("stations.0.station_id") == station_id { "stations.0" } else { "stations.1" }
}

// A station's riders, its target and the days that were left out.
fn replayed(station_id: Int) -> (Int, Int, Text) {
  reply = target(station_id)
  (
    reply.int_at("station.riders"),
    reply.int_at("station.target"),
    reply.json_at("station.days_left_out"),
  )
}

fn february(dates: [Int]) -> Text { json.encode(dates.map(date => "2027-02-{date}")) }

// Reports departures of bicycle 100 from Quay, and returns how many were new.
fn depart(times: [Text]) -> Int {
  var recorded = 0
  for batch in times.chunks(1000) {
    reports = batch.map(at => {
      json.object()
        .put("station_id", quay)
        .put("bicycle", 100)
        .put("kind", "departure")
        .put("at", at)
        .finish()
    })

    recorded += report_rides(planner(), reports).int_at("recorded")
  }

  recorded
}

// One a second, from the start of the day.
fn seconds_of(date: Str, count: Size) -> List<Text> {
  start = time.parse("{date}T04:00:00Z") else panic("it's a date")
  List.filled_by(count, n => time.format(start + 1s * n))
}

fn drop_offs() -> List<Int> {
  reply = plan()
  [0, 1].map(i => reply.int_at("stops.{i}.drop_off"))
}

// A departure from Quay each second, on each of those days of February. A test's statement is
// canceled after 20 s, so each day has its own.
fn stuck_dock(first: Int, days: Size) -> List<Sql> {
  List.filled_by(days, i => """
    insert into movement (bicycle, at, kind, station_id)
    select 100, make_timestamptz(2027, 2, {first + i}::int, 4, 0, 0, 'UTC') + n * interval '1 second',
      'departure', 1
    from generate_series(0, 86400 - 1) n
    """)
}

test "five days of a stuck dock's departures don't draw the van away from real riders" {
  set_time_limit(5m)
  with_town(stuck_dock(first: 22, days: 5), () => {
    expect drop_offs() == [0, 4]
    expect target(quay).int_at("station.riders") == 0
  })
}

test "every replay answers after a dock has been stuck for 18 days" {
  set_time_limit(5m)
  with_town(stuck_dock(first: 11, days: 18), () => {
    replies = [target(quay), planner().get("/targets"), plan(), advice()]
    expect replies.map(reply => reply.status()) == [200, 200, 200, 200]
    [one, all, stops, ranking] = replies else panic("there are four")

    working_days = february([11, 12, 15, 16, 17, 18, 19, 22, 23, 24, 25, 26])
    expect one.int_at("station.riders") == 0 and one.int_at("station.target") == 0
    expect one.json_at("station.days_left_out") == working_days
    expect one.int_at("morning.days_replayed.size") == 20
    expect all.json_at("items.0") == one.json_at("station")
    expect all.json_at("items.1.days_left_out") == "[]"
    expect replayed(hill) == (4, 4, "[]")

    expect [0, 1].map(i => stops.int_at("stops.{i}.drop_off")) == [0, 4]
    expect [0, 1].map(i => stops.json_at("stops.{i}.days_left_out")) == [working_days, "[]"]

    expect ranking.int_at("days_replayed.size") == 28
    expect ranking.int_at("{place_in(ranking, quay)}.failures_now") == 0
    expect ranking.json_at("{place_in(ranking, quay)}.days_left_out")
      == february(List.filled_by(18, i => 11 + i))
    expect ranking.json_at("{place_in(ranking, hill)}.days_left_out") == "[]"
  })
}

test "exactly 10,000 entries are replayed, and a repeat or a van move isn't one more" {
  with_town(() => {
    expect depart(seconds_of(day_b, 10_000)) == 10_000
    expect replayed(quay) == (10_000, 6, "[]")
    before = target(quay)
    expect before.int_at("station.failures_at_target") == 9994

    expect depart(seconds_of(day_b, 10_000)) == 0
    expect target(quay).body == before.body
    expect move_van(planner(), van, quay, "{day_b}T12:00", picked_up: [9]).int_at("recorded") == 1
    expect target(quay).body == before.body

    found_empty(quay, "{day_b}T13:00", 1)
    expect replayed(quay) == (0, 0, february([24]))
  })
}

test "an entry counts toward the day that ends at five in the morning" {
  with_town(() => {
    _ = depart(seconds_of(day_b, 10_000) + ["2027-02-25T05:00:00+01:00"])
    expect replayed(quay) == (10_001, 6, "[]")

    _ = depart(["2027-02-25T04:59:59+01:00"])
    expect replayed(quay) == (1, 1, february([24]))
  })
}

test "the station's other days, and other stations on that day, are still replayed" {
  with_town(() => {
    _ = depart(seconds_of(day_b, 10_001))
    found_empty(quay, "{day_a}T07:00", 2)
    found_empty(hill, "{day_b}T07:00", 3)

    expect replayed(quay) == (2, 2, february([24]))
    expect target(quay).json_at("station.failures_by_level") == "[2,1,0,0,0,0,0]"
    expect replayed(hill) == (7, 4, "[]")
    expect target(hill).json_at("station.failures_by_level") == "[7,5,3,1,0,0,0]"
  })
}

test "a count is one entry, however many people it has" {
  with_town(() => {
    found_empty(quay, "{day_b}T07:00", 10_000)
    found_empty(quay, "{day_b}T08:00", 10_000)
    expect replayed(quay) == (20_000, 6, "[]")
  })
}

test "counts alone can leave a day out, even those of nobody, and a replaced one is still one" {
  counts: Sql = """
    insert into turned_away (station_id, at, wanted, people)
    select 1, '2027-02-24T04:00Z'::timestamptz + n * interval '1 second', 'bicycle', 0
    from generate_series(0, 10000 - 1) n
    """

  with_town([counts], () => {
    found_empty(quay, "{day_b}T04:00", 3)
    expect replayed(quay) == (3, 3, "[]")

    found_empty(quay, "{day_b}T12:00", 0)
    expect replayed(quay) == (0, 0, february([24]))
  })
}

test "a report on a day that's left out still moves its bicycle" {
  with_town(() => {
    _ = depart(seconds_of(day_b, 10_001))
    reply = report_rides(planner(), [ride(quay, 7, "return", "{day_b}T18:00")])
    expect reply.int_at("recorded") == 1

    expect replayed(quay) == (0, 1, february([24]))
    expect target(quay).int_at("station.available") == 1 and stock_of(quay) == (1, 0, 5)
  })
}

test "a rest day that's left out is listed in the dock advice, and not for a working day" {
  with_town(() => {
    _ = depart(seconds_of("2027-02-27", 10_001))
    expect replayed(quay) == (0, 0, "[]")
    expect plan().json_at("stops.0.days_left_out") == "[]"

    ranking = advice()
    place = place_in(ranking, quay)
    expect ranking.json_at("{place}.days_left_out") == february([27])
    expect ranking.int_at("{place}.failures_now") == 0
    expect ranking.int_at("{place}.failures_saved") == 0
  })
}

test "a day that's left out doesn't count toward what collecting saves" {
  with_town(() => {
    _ = move_van(planner(), van, quay, "2027-03-01T07:00", dropped_off: [11, 12, 13, 14, 15, 16])
    for bicycle in 11..=16 { _ = mark(planner(), bicycle, true) }
    _ = depart(seconds_of(day_b, 10_001))
    found_empty(quay, "{day_a}T07:00", 2)

    reply = planner().get("/vans/{van}/plan?depot=20&collect=3")
    expect reply.int_at("depot.pick_up") == 2 and reply.json_at("stops.0.collect") == "[11,12,13]"
    expect reply.int_at("stops.0.drop_off") == 2 and reply.int_at("stops.0.failures_saved") == 2
    expect reply.json_at("stops.0.days_left_out") == february([24])
  })
}

test "a station whose days are all left out lends nothing" {
  with_town(() => {
    _ = move_van(planner(), van, quay, "2027-03-01T08:30", dropped_off: [1, 2, 3, 4])
    _ = depart(seconds_of(day_b, 10_001))
    expect plan().int_at("stops.0.pick_up") == 0 and drop_offs() == [0, 0]

    _ = depart(["{day_a}T07:00:00Z"])
    expect plan().int_at("stops.0.pick_up") == 3 and drop_offs() == [0, 3]
  })
}
