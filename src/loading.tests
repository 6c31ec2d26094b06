import ./demand { Day, People, Visit, Wanted }
import ./replay

// A station of ten docks, where the same crowd comes on each of some days.
fn station(available: Size, wanted: Wanted, people: People, days: Size = 1) -> Stop {
  day: Day = [Visit { wanted, people }]
  failures = replay.failures_by_level(10, List.filled(days, day))
  Stop { available, has_riders: people > 0, failures: [failures] }
}

// Each stop's pickup, drop-off and load.
fn quantities(
  capacity: Capacity,
  working: Size,
  broken: Size,
  stops: [Stop],
) -> List<(Int, Int, Int)> {
  plan(Cargo { capacity, working, broken }, Allowance {}, stops).steps
    .map(step => (Int(step.pick_up), Int(step.drop_off), step.load))
}

test "a van that's large enough brings every station to its target" {
  stops = [station(9, :dock, 7), station(1, :bicycle, 5), station(4, :bicycle, 2)]
  expect quantities(20, 0, 0, stops) == [(6, 0, 6), (0, 4, 2), (0, 0, 2)]
}

test "a van can't drop off what it has yet to pick up" {
  expect quantities(20, 0, 0, [station(1, :bicycle, 5), station(9, :dock, 7)])
    == [(0, 0, 0), (6, 0, 6)]
}

test "broken bicycles take up a van's space, and are never dropped off" {
  expect quantities(5, 0, 2, [station(9, :dock, 7), station(0, :bicycle, 8)])
    == [(3, 0, 5), (0, 3, 2)]
  expect quantities(2, 0, 2, [station(9, :dock, 7), station(0, :bicycle, 8)])
    == [(0, 0, 2), (0, 0, 2)]
}

test "scarce bicycles and scarce space are kept for the stop where they save the most riders" {
  expect quantities(9, 4, 0, [station(0, :bicycle, 4), station(0, :bicycle, 3, days: 5)])
    == [(0, 1, 3), (0, 3, 0)]
  expect quantities(4, 0, 0, [station(10, :dock, 4), station(10, :dock, 3, days: 5)])
    == [(1, 0, 1), (3, 0, 4)]
}

expect quantities(5, 1, 1, []) == []

type Small = Int where 0 <= it <= 4
type Few = Int where 0 <= it <= 2
data Drawn { available: Small, free: Small, broken: Few, days: List<List<(Wanted, Small)>> }
type Route = List<Drawn> where it.size <= 4

fn Drawn.stop(self) -> Stop {
  days: List<Day> = @days.map(day => day.map(((wanted, people)) => Visit { wanted, people }))
  failures =
    List.filled_by(@broken + 1, n => replay.failures_by_level(@available + @free + n, days))
  has_riders = days.any(day => day.any(visit => visit.people > 0))
  Stop { available: @available, has_riders, failures }
}

// Tries every way to drive the route. Returns the fewest failures, then the least of the quota
// that's unused, and then the least moving.
fn try_everything(
  stops: [Stop],
  working: Int,
  load: Int,
  capacity: Int,
  quota: Int,
) -> (Int, Int, Int) {
  stop = stops.first() else return (0, quota, 0)
  var outcomes = List<(Int, Int, Int)>()
  for collect, by_level in stop.failures {
    for level, left in by_level {
      taken = stop.available - level
      leaving = load + taken + collect
      if left > stop.failures[0][stop.available] { continue }
      if taken != 0 and not stop.has_riders { continue }
      if collect > quota or working + taken < 0 or leaving > capacity { continue }
      (failures, unused, moving) =
        try_everything(stops[1..], working + taken, leaving, capacity, quota - collect)
      outcomes.push((failures + left, unused, moving + taken.abs()))
    }
  }

  outcomes.sorted()[0]
}

test "the plan is as good as trying everything" (
  route: Route,
  working: Small,
  broken: Small,
  spare: Small,
  depot: Small?,
  collect: Small,
) {
  stops = route.map(drawn => drawn.stop())
  capacity = max(working + broken + spare, 1)
  allowance = Allowance { depot: depot.map(n => Spare(n)), collect }
  night = plan(Cargo { capacity, working, broken }, allowance, stops)

  var failures = 0, unused: Int = collect, moving = night.depot.pick_up + night.depot.drop_off
  for i, step in night.steps {
    (stop, now) = (stops[i], stops[i].available)
    left = stop.failures[step.collect][now - step.pick_up + step.drop_off]
    expect left <= stop.failures[0][now]  // No station is worse off for the van's visit.
    expect stop.has_riders or (step.pick_up, step.drop_off) == (0, 0)
    failures += left
    unused -= step.collect
    moving += step.pick_up + step.drop_off
  }

  kept = if depot is none { broken } else { 0 }
  (least, most) = if depot is some(n) { (-working, min(n, capacity - working)) } else { (0, 0) }
  var outcomes = List<(Int, Int, Int, Int)>()
  for taken in least..=most {
    aboard = working + taken
    (left, not_collected, moved) = try_everything(stops, aboard, aboard + kept, capacity, collect)
    outcomes.push((left, not_collected, moved + taken.abs(), max(taken, 0)))
  }

  expect (failures, unused, moving, Int(night.depot.pick_up)) == outcomes.sorted()[0]
}
