// A night driver's quantities. A plan isn't stored. It starts from the stock and the load as they
// are now, so a driver can ask again after any stop.
import error
import json { Json }
import time { Date }
import server/db { Tx }
import server/http { SignedIn }
import ./access { Bearer }
import ./bicycles
import ./demand { Day }
import ./history { Morning, MorningView }
import ./loading { Allowance, Cargo, Choice, Quota, Spare, Stop }
import ./options { Only }
import ./replay
import ./stations { Station }
import ./turns
import ./van_routes
import ./vans { Van }

pub fn add_routes(edit router: http.Router<Bearer>) {
  turns.add_read(edit router, "GET /vans/:id/plan", show_plan)
}

// `from` is the station that the van comes to next, if it has already been to those before it.
data PlanQuery is http.Query {
  date: Date? = none,
  from: Int? = none,
  depot: Spare? = none,
  collect: Quota = 0,
}

data DepotView { unload: List<Int>, pick_up: Int, drop_off: Int, load: Int }

data StopView {
  station_id: Int,
  name: Text,
  available: Int,
  excess: Int,
  target: Int,
  pick_up: Int,
  drop_off: Int,
  collect: List<Int>,
  load: Int,
  failures_saved: Int,
  days_left_out: List<Date>,
}

data PlanView {
  morning: MorningView,
  capacity: Int,
  starting_load: Int,
  depot: DepotView?,
  stops: List<StopView>,
}

PlanView is Json { writes_null = true }

fn cargo_of(van: Van) -> Cargo {
  claim fails == (van.working + van.broken > van.capacity)
  claim if succeeds {
    result.capacity == van.capacity
      and result.working == van.working
      and result.broken == van.broken
  }

  load = van.working + van.broken
  if load > van.capacity {
    fail error.conflict(
      "the van holds {van.capacity} but {load} are on record, so report the missing drop-offs",
      code: "van_overloaded",
    )
  }

  Cargo { capacity: van.capacity, working: van.working, broken: van.broken }
}

fn rest_of_route(route: [Int], from: Int?) -> [Int] {
  claim fails == (from is some(id) and not route.has(id))
  claim if succeeds {
    result.size <= route.size and result == route[route.size - result.size..]
  }

  claim if succeeds {
    if from is some(id) { result.first() == id } else { result == route }
  }

  next = from else return route
  position = route.find(next) else fail error.bad_request("station {next} isn't on the van's route")
  route[position..]
}

spec fn level_left(stop: StopView) -> Int { stop.available - stop.pick_up + stop.drop_off }

// A station that the van has yet to visit, with its replay.
type Ahead {
  station: Station,
  target: Int,
  stop: Stop,
  collectable: List<Int>,
  left_out: List<Date>,
}
  claim @stop.available == @station.available()
  claim @stop.failures.size <= may_collect(@station) + 1
  claim every n, failures in @stop.failures { failures.size == @station.unblocked_docks() + n + 1 }

// Nothing is collected at a station with excess, since its record is in doubt.
spec fn may_collect(station: Station) -> Int {
  if station.working + station.broken > station.docks { 0 } else { station.broken }
}

spec fn failures_if_left(station: Station, days: [Day]) -> Int {
  replay.failures_over(days, station.unblocked_docks(), station.available())
}

// Once a stop that shows no excess is carried out, the same days have just as many fewer failures
// as the stop said.
spec fn keeps_its_promise(stop: StopView, ahead: Ahead, quota: Int) -> Bool {
  was = ahead.station
  every days: List<Day>, now: Station {
    if is_replay_of(ahead, days, quota)
        and stop.excess == 0
        and now.docks == was.docks
        and now.working == was.working - stop.pick_up + stop.drop_off
        and now.broken == was.broken - stop.collect.size {
      failures_if_left(was, days) - failures_if_left(now, days) == stop.failures_saved
    }
  }
}

// All that a plan needs from the database.
data Records { morning: Morning, cargo: Cargo, unload: List<Int>, ahead: List<Ahead> }

// What the driver reads for the depot, and for each of the stations ahead.
fn plan_view(records: Records, allowance: Allowance) -> PlanView {
  spec cargo = records.cargo
  spec ahead = records.ahead
  claim result.capacity == cargo.capacity and result.starting_load == cargo.working + cargo.broken
  claim result.stops.size == ahead.size

  claim every i, stop in result.stops {
    stop.station_id == ahead[i].station.id
      and stop.name == ahead[i].station.name
      and stop.available == ahead[i].station.available()
      and stop.target == ahead[i].target
      and stop.days_left_out == ahead[i].left_out
  }

  // A stop shows how many of its station's bicycles have no dock.
  claim every i, stop in result.stops {
    station = ahead[i].station
    stop.excess == max(station.working + station.broken - station.docks, 0)
  }

  // At the depot, the broken bicycles come off, and it gives no more than it can spare.
  claim (result.depot is none) == (allowance.depot is none)
  claim if result.depot is some(depot) and allowance.depot is some(spare) {
    depot.unload == records.unload
      and 0 <= depot.pick_up <= spare
      and 0 <= depot.drop_off <= cargo.working
      and (depot.pick_up == 0 or depot.drop_off == 0)
      and depot.load == cargo.working + depot.pick_up - depot.drop_off
      and 0 <= depot.load <= cargo.capacity
  }

  // The load follows from the quantities, and stays between zero and the van's capacity. It never
  // falls below the broken bicycles, so none of those is dropped off.
  spec first_load = if result.depot is some(depot) { depot.load } else { result.starting_load }
  spec kept = if result.depot is none { cargo.broken } else { 0 }
  claim every i, stop in result.stops {
    arriving = if i == 0 { first_load } else { result.stops[i - 1].load }
    stop.load == arriving + stop.pick_up - stop.drop_off + stop.collect.size
  }

  claim every i, stop in result.stops {
    0 <= kept + result.stops[..i + 1].sum(each => each.collect.size) <= stop.load <= cargo.capacity
  }

  // It collects the first of a station's broken bicycles, and no more in all than was asked for.
  claim result.stops.sum(stop => stop.collect.size) <= allowance.collect
  claim every i, stop in result.stops {
    stop.collect.is_prefix_of(ahead[i].collectable)
      and stop.collect.size <= may_collect(ahead[i].station)
  }

  // The driver finds a working bicycle for each pickup, and an empty dock for each drop-off.
  claim every i, stop in result.stops {
    station = ahead[i].station
    free = max(station.docks - station.working - station.broken + stop.collect.size, 0)
    0 <= stop.pick_up <= station.available()
      and 0 <= stop.drop_off <= free
      and (stop.pick_up == 0 or stop.drop_off == 0)
  }

  // A station with no riders in its replay keeps the working bicycles that it has.
  claim every i, stop in result.stops {
    ahead[i].stop.has_riders or (stop.pick_up == 0 and stop.drop_off == 0)
  }

  // No station is worse off, each saves what its stop says, and no other plan does better.
  claim every i, stop in result.stops {
    failures = ahead[i].stop.failures
    saved = failures[0][stop.available] - failures[stop.collect.size][level_left(stop)]
    stop.failures_saved == saved and saved >= 0
  }

  claim every i, stop in result.stops { keeps_its_promise(stop, ahead[i], allowance.collect) }

  claim any made: List<Choice> {
    made.size == ahead.size
      and (every i, stop in result.stops {
        made[i].collect == stop.collect.size and made[i].level == level_left(stop)
      })
      and loading.is_best_plan(
        cargo,
        allowance,
        ahead.map(each => each.stop),
        first_load - kept,
        made,
      )
  }

  route = records.ahead.map(each => each.stop)
  loading.Night { depot, steps } = loading.plan(records.cargo, allowance, route)
  stops = List.filled_by(steps.size, i => stop_view(records.ahead[i], steps[i]))
  PlanView {
    morning: records.morning.view(),
    capacity: records.cargo.capacity,
    starting_load: records.cargo.working + records.cargo.broken,
    depot: if allowance.depot is none { none } else { depot_view(records.unload, depot) },
    stops,
  }
}

fn depot_view(unload: [Int], step: loading.Step) -> DepotView {
  DepotView { unload, pick_up: step.pick_up, drop_off: step.drop_off, load: step.load }
}

fn stop_view(ahead: Ahead, step: loading.Step) -> StopView {
  Stop { available, failures, .. } = ahead.stop
  left = available - step.pick_up + step.drop_off
  StopView {
    station_id: ahead.station.id,
    name: ahead.station.name,
    available,
    excess: ahead.station.excess(),
    target: ahead.target,
    pick_up: step.pick_up,
    drop_off: step.drop_off,
    collect: ahead.collectable[..step.collect],
    load: step.load,
    failures_saved: failures[0][available] - failures[step.collect][left],
    days_left_out: ahead.left_out,
  }
}

// A count of 0 people isn't one.
spec fn has_a_rider(days: [Day]) -> Bool {
  any day in days {
    any visit in day { visit.people > 0 }
  }
}

// The target is that of the station as it is. Its days are replayed with each number of broken
// bicycles that may be collected, whose docks are then free.
spec fn is_replay_of(ahead: Ahead, days: [Day], quota: Int) -> Bool {
  room = ahead.station.unblocked_docks()
  replay.is_target(ahead.target, days, room, ahead.station.available())
    and ahead.stop.has_riders == has_a_rider(days)
    and ahead.stop.failures.size == min(may_collect(ahead.station), quota) + 1
    and every n, by_level in ahead.stop.failures {
      every level, failures in by_level { failures == replay.failures_over(days, room + n, level) }
    }
}

// It's that for the visits that were read for this station, on the comparable days, and it lists
// the days that were left out of those.
spec fn is_replayed_for(ahead: Ahead, morning: Morning, quota: Int) -> Bool {
  any history.visits(_, station_id, days) returned past {
    station_id == ahead.station.id
      and days == morning.comparable
      and is_replay_of(ahead, past.days, quota)
      and ahead.left_out == past.left_out
  }
}

// If anything may be collected there, it's from this station's broken bicycles, lowest first.
spec fn lists_its_broken(ahead: Ahead) -> Bool {
  ahead.stop.failures.size == 1 or any bicycles.broken_at(_, station_id) returned numbers {
    station_id == ahead.station.id and ahead.collectable == numbers.sorted()
  }
}

fn look_ahead(edit tx: Tx, station: Station, morning: Morning, quota: Quota) -> Ahead {
  claim if succeeds {
    result.station == station
      and is_replayed_for(result, morning, quota)
      and lists_its_broken(result)
  }

  (stock, past) = (station.stock(), history.visits(edit tx, station.id, morning.comparable))
  most = if station.excess() > 0 { 0 } else { min(station.broken, quota) }
  failures = List.filled_by(most + 1, n => replay.failures_by_level(stock.room() + n, past.days))
  Ahead {
    station,
    target: replay.outlook(stock, past.days).target,
    stop: Stop { available: stock.available, has_riders: past.riders() > 0, failures },
    collectable: if most == 0 { [] } else { bicycles.broken_at(edit tx, station.id).sorted() },
    left_out: past.left_out,
  }
}

fn read_records(edit tx: Tx, id: Int, query: PlanQuery) -> Records {
  // They're of this van as it was read, and of the rest of its route in order.
  claim if succeeds {
    any vans.find(_, asked) returned van {
      cargo = result.cargo
      asked == id
        and (cargo.capacity, cargo.working, cargo.broken) == (van.capacity, van.working, van.broken)
    }
  }

  claim if succeeds {
    any van_routes.station_ids(_, van_id) returned route {
      van_id == id
        and rest_of_route(route, query.from) returns rest
        and rest.size == result.ahead.size
        and every i, each in result.ahead {
          any stations.find(_, asked) returned found { asked == rest[i] and found == each.station }
        }
    }
  }

  claim if succeeds {
    any history.morning(_, date) returned morning {
      date == query.date
        and every each in result.ahead { is_replayed_for(each, morning, query.collect) }
    }
  }

  // The bicycles that they name are the broken ones that were read for that station or van.
  claim if succeeds {
    every each in result.ahead { lists_its_broken(each) }
  }

  claim if succeeds and query.depot is not none {
    any bicycles.broken_aboard(_, van_id) returned numbers {
      van_id == id and result.unload == numbers.sorted()
    }
  }

  cargo = cargo_of(vans.find(edit tx, id))
  morning = history.morning(edit tx, query.date)
  route = van_routes.station_ids(edit tx, id)
  rest = rest_of_route(route, query.from)

  var ahead = List<Ahead>()
  for station_id in rest {
    invariant every i, each in ahead {
      any stations.find(_, asked) returned found { asked == rest[i] and found == each.station }
    }

    station = stations.find(edit tx, station_id)
    ahead.push(look_ahead(edit tx, station, morning, query.collect))
  }

  unload: List<Int> = if query.depot is none {
    []
  } else {
    bicycles.broken_aboard(edit tx, id).sorted()
  }

  Records { morning, cargo, unload, ahead }
}

fn show_plan(
  by: SignedIn<Bearer>,
  request: http.Request,
  id: Int,
  _: Only<PlanQuery>,
  query: PlanQuery,
) -> PlanView {
  // The driver gets the plan for what was read, with the options that were asked for.
  claim if succeeds {
    any read_records(_, van_id, asked) returned records {
      (van_id, asked) == (id, query) and any plan_view(planned, used) returned view {
        planned == records
          and (used.depot, used.collect) == (query.depot, query.collect)
          and result == view
      }
    }
  }

  // The search can take seconds, so it holds neither a connection nor this core.
  records = db.snapshot(tx => {
    access.check_token(edit tx, by)
    read_records(edit tx, id, query)
  })

  allowance = Allowance { depot: query.depot, collect: query.collect }
  request.compute(() => plan_view(records, allowance))
}
