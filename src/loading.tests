import ./demand { Day, People, Visit, Wanted }
import ./stock

// A station of ten docks, where the same crowd comes on each of some days.
fn station(available: Size, wanted: Wanted, people: People, days: Size = 1) -> Outlook {
  day: Day = [Visit { wanted, people }]
  replay.outlook(stock.fill(10, available, 0), List.filled(days, day))
}

// Each stop's pickup, drop-off and load.
fn quantities(
  capacity: Capacity,
  working: Size,
  broken: Size,
  stops: [Outlook],
) -> List<(Int, Int, Int)> {
  plan(Cargo { capacity, working, broken }, Options {}, stops).steps
    .map(step => (Int(step.pick_up), Int(step.drop_off), step.load))
}

test "a van that's large enough brings every station to its target" {
  stops = [station(9, :dock, 7), station(1, :bicycle, 5), station(4, :bicycle, 2)]
  expect quantities(20, 0, 0, stops) == [(6, 0, 6), (0, 4, 2), (0, 0, 2)]
}

test "a van can't drop off what it has yet to pick up" {
  expect quantities(20, 0, 0, [station(1, :bicycle, 5), station(9, :dock, 7)])
    == [(0, 0, 0), (6, 0, 6)]
}

test "broken bicycles take up a van's space, and are never dropped off" {
  expect quantities(5, 0, 2, [station(9, :dock, 7), station(0, :bicycle, 8)])
    == [(3, 0, 5), (0, 3, 2)]
  expect quantities(2, 0, 2, [station(9, :dock, 7), station(0, :bicycle, 8)])
    == [(0, 0, 2), (0, 0, 2)]
}

test "scarce bicycles and scarce space are kept for the stop where they save the most riders" {
  expect quantities(9, 4, 0, [station(0, :bicycle, 4), station(0, :bicycle, 3, days: 5)])
    == [(0, 1, 3), (0, 3, 0)]
  expect quantities(4, 0, 0, [station(10, :dock, 4), station(10, :dock, 3, days: 5)])
    == [(1, 0, 1), (3, 0, 4)]
}

expect quantities(5, 1, 1, []) == []

type Small = Int where 0 <= it <= 4
data Drawn { available: Small, free: Small, days: List<List<(Wanted, Small)>> }
type Route = List<Drawn> where it.size <= 4

// Tries every way to drive the route, and returns the least failures and then the least moving.
fn try_everything(stops: [Outlook], aboard: Int, space: Int) -> (Int, Int) {
  stop = stops.first() else return (0, 0)
  var outcomes = List<(Int, Int)>()
  for level, left in stop.failures {
    if left > stop.failures[stop.stock.available] { continue }
    taken = stop.stock.available - level
    if not (0 <= aboard + taken <= space) { continue }
    (failures, moving) = try_everything(stops[1..], aboard + taken, space)
    outcomes.push((failures + left, moving + taken.abs()))
  }

  outcomes.sorted()[0]
}

test "the plan is as good as trying everything" (
  route: Route,
  working: Small,
  broken: Small,
  spare: Small,
  depot: Small?,
) {
  stops = route.map(
    drawn => replay.outlook(
      stock.fill(drawn.available + drawn.free, drawn.available, 0),
      drawn.days.map(day => day.map(((wanted, people)) => Visit { wanted, people })),
    )
  )
  capacity = max(working + broken + spare, 1)

  night =
    plan(Cargo { capacity, working, broken }, Options { depot: depot.map(n => Spare(n)) }, stops)

  var failures = 0, moving = night.depot.pick_up + night.depot.drop_off
  for i, step in night.steps {
    (stop, now) = (stops[i], stops[i].stock.available)
    left = stop.failures[now - step.pick_up + step.drop_off]
    expect left <= stop.failures[now]  // No station is worse off for the van's visit.
    failures += left
    moving += step.pick_up + step.drop_off
  }

  space = if depot is none { capacity - broken } else { capacity }
  (fewest, most) = if depot is some(n) {
    (0, min(working + n, capacity))
  } else {
    (Int(working), Int(working))
  }

  var outcomes = List<(Int, Int, Int)>()
  for aboard in fewest..=most {
    (left, moved) = try_everything(stops, aboard, space)
    outcomes.push((left, moved + (aboard - working).abs(), max(aboard - working, 0)))
  }

  expect (failures, moving, Int(night.depot.pick_up)) == outcomes.sorted()[0]
}
