// Plans what a van picks up and drops off along its route.
//
// A van can't always bring every station to its target, since it may run out of bicycles or of
// space. Serving the stops as they come would spend the last bicycles where they matter little, so
// this searches for the plan that leaves the fewest failures on the whole route. On the way it may
// borrow a station's bicycles or docks, so long as the station doesn't miss them.
import server/http
import ./replay { Outlook }

pub type Capacity = Int where 1 <= it <= 200

// Broken bicycles take up space, and stay aboard until the van is at the depot.
pub data Cargo { capacity: Capacity, working: Size, broken: Size }
  where working + broken <= capacity

pub type Spare = Int where it >= 0

// With `depot`, the van begins at the depot, which can spare that many working bicycles.
pub data Options { depot: Spare? = none }
pub Options is http.Query { null_is_none = false }

// `load` is all that's aboard as the van leaves the stop.
pub data Step { pick_up: Size, drop_off: Size, load: Int }

// A van that isn't at the depot moves nothing there.
pub data Night { depot: Step, steps: List<Step> }

// ## What a plan means
// Here a plan is the level that the van leaves at each stop. `aboard` is the working bicycles that
// it sets out with, and `space` is the most of those that it can hold.

// The level fits, and has no more failures than if the van had passed by.
spec fn is_allowed(stop: Outlook, level: Int) -> Bool {
  0 <= level <= stop.stock.available + stop.stock.free
    and stop.failures[level] <= stop.failures[stop.stock.available]
}

spec fn is_possible(stops: [Outlook], levels: [Int], aboard: Int, space: Int) -> Bool {
  claim if result { levels.size == stops.size }

  if stops.size == 0 or levels.size == 0 { return stops.size == levels.size }
  after = aboard + stops[0].stock.available - levels[0]
  is_allowed(stops[0], levels[0])
    and 0 <= after <= space
    and is_possible(stops[1..], levels[1..], after, space)
}

spec fn failures_of(stops: [Outlook], levels: [Int]) -> Int {
  if stops.size == 0 or levels.size == 0 { return 0 }
  (stops[0].failures.get(levels[0]) else 0) + failures_of(stops[1..], levels[1..])
}

spec fn moving_of(stops: [Outlook], levels: [Int]) -> Int {
  if stops.size == 0 or levels.size == 0 { return 0 }
  (levels[0] - stops[0].stock.available).abs() + moving_of(stops[1..], levels[1..])
}

pub spec fn broken_kept(cargo: Cargo, options: Options) -> Int {
  if options.depot is none { cargo.broken } else { 0 }
}

spec fn can_set_out(cargo: Cargo, options: Options, aboard: Int) -> Bool {
  spare = options.depot else return aboard == cargo.working
  0 <= aboard <= cargo.capacity and aboard - cargo.working <= spare
}

spec fn can_be_driven(
  cargo: Cargo,
  options: Options,
  stops: [Outlook],
  aboard: Int,
  levels: [Int],
) -> Bool {
  can_set_out(cargo, options, aboard)
    and is_possible(stops, levels, aboard, cargo.capacity - broken_kept(cargo, options))
}

// Plans are compared by their failures, then their moving, and then their pickup at the depot.
spec fn rank(cargo: Cargo, stops: [Outlook], aboard: Int, levels: [Int]) -> (Int, Int, Int) {
  taken = aboard - cargo.working
  (failures_of(stops, levels), taken.abs() + moving_of(stops, levels), max(taken, 0))
}

// It can be driven, and no other that can be ranks before it.
pub spec fn is_best_plan(
  cargo: Cargo,
  options: Options,
  stops: [Outlook],
  aboard: Int,
  levels: [Int],
) -> Bool {
  can_be_driven(cargo, options, stops, aboard, levels)
    and every other_aboard: Int, other: List<Int> {
      if can_be_driven(cargo, options, stops, other_aboard, other) {
        rank(cargo, stops, aboard, levels) <= rank(cargo, stops, other_aboard, other)
      }
    }
}

// ## The search

data Cost { failures: Int, moving: Int }
data Plan { levels: List<Int>, cost: Cost }

spec fn is_at_most(cost: Cost, failures: Int, moving: Int) -> Bool {
  cost.failures < failures or (cost.failures == failures and cost.moving <= moving)
}

spec fn is_best(plan: Plan, stops: [Outlook], aboard: Int, space: Int) -> Bool {
  is_possible(stops, plan.levels, aboard, space)
    and plan.cost.failures == failures_of(stops, plan.levels)
    and plan.cost.moving == moving_of(stops, plan.levels)
    and every other: List<Int> {
      if is_possible(stops, other, aboard, space) {
        is_at_most(plan.cost, failures_of(stops, other), moving_of(stops, other))
      }
    }
}

// The best plan for each number of bicycles that the van might arrive with.
fn best_plans(stops: [Outlook], space: Size) -> List<Plan> {
  claim terminates
  claim result.size == space + 1
  claim every aboard in 0..=space { is_best(result[aboard], stops, aboard, space) }

  if stops.is_empty() {
    return List.filled(space + 1, Plan { levels: [], cost: Cost { failures: 0, moving: 0 } })
  }

  // allow(deep-input): it goes one level deeper for each stop, and a route has at most 200.
  later = best_plans(stops[1..], space)
  List.filled_by(space + 1, aboard => best_plan(stops, aboard, space, later))
}

// Tries each level at the first stop, followed by the best plan for the rest.
fn best_plan(stops: [Outlook], aboard: Size, space: Size, later: [Plan]) -> Plan {
  require stops.size > 0 and aboard <= space and later.size == space + 1
  proved require every after in 0..=space { is_best(later[after], stops[1..], after, space) }
  claim is_best(result, stops, aboard, space)

  stop = stops[0]
  now = stop.stock.available
  lowest = max(0, now - (space - aboard))
  highest = min(stop.stock.room(), now + aboard)

  var best: Int = now, best_cost = cost_with(stop, now, aboard, later)
  for level in lowest..highest + 1 {
    invariant every tried in lowest..level {
      rest = later[aboard + now - tried].cost
      not is_allowed(stop, tried)
        or is_at_most(
          best_cost,
          stop.failures[tried] + rest.failures,
          (tried - now).abs() + rest.moving,
        )
    }

    if stop.failures[level] > stop.failures[now] { continue }
    cost = cost_with(stop, level, aboard, later)
    if is_cheaper(cost, best_cost) {
      best = level
      best_cost = cost
    }
  }

  Plan { levels: [best] + later[aboard + now - best].levels, cost: best_cost }
}

// The cost of the whole route, if its first stop is left at `level`.
fn cost_with(stop: Outlook, level: Int, aboard: Int, later: [Plan]) -> Cost {
  taken = stop.stock.available - level
  rest = later[aboard + taken].cost
  Cost { failures: stop.failures[level] + rest.failures, moving: taken.abs() + rest.moving }
}

fn is_cheaper(a: Cost, b: Cost) -> Bool { (a.failures, a.moving) < (b.failures, b.moving) }

// How many working bicycles to leave the depot with, given the best plan for each number.
fn best_start(working: Size, spare: Spare, plans: [Plan]) -> Size {
  require working < plans.size

  most = working + min(spare, plans.size - 1 - working)
  var best = working
  for aboard in 0..most + 1 {
    if cost_from(working, aboard, plans) < cost_from(working, best, plans) { best = aboard }
  }

  best
}

fn cost_from(working: Size, aboard: Size, plans: [Plan]) -> (Int, Int, Int) {
  (cost, taken) = (plans[aboard].cost, aboard - working)
  (cost.failures, cost.moving + taken.abs(), max(taken, 0))
}

// ## The driver's steps

fn step_taking(taken: Int, load: Int) -> Step {
  Step { pick_up: max(taken, 0), drop_off: max(-taken, 0), load }
}

pub spec fn levels_left(stops: [Outlook], steps: [Step]) -> [Int] {
  require steps.size == stops.size

  range_list(0, stops.size)
    .map(i => stops[i].stock.available - steps[i].pick_up + steps[i].drop_off)
}

pub fn plan(cargo: Cargo, options: Options, stops: [Outlook]) -> Night {
  claim result.steps.size == stops.size

  // At the depot, the broken bicycles come off, and it gives no more than it can spare.
  spec kept = broken_kept(cargo, options)
  spec setting_out = cargo.working + result.depot.pick_up - result.depot.drop_off
  claim result.depot.load == setting_out + kept and kept <= result.depot.load <= cargo.capacity
  claim result.depot.pick_up <= (options.depot else 0)
  claim result.depot.pick_up == 0 or result.depot.drop_off == 0

  // The load follows from the quantities, and stays between zero and the van's capacity. It never
  // falls below the broken bicycles, so none of those is dropped off.
  claim every i, step in result.steps {
    arriving = if i == 0 { result.depot.load } else { result.steps[i - 1].load }
    step.load == arriving + step.pick_up - step.drop_off
  }

  claim every step in result.steps { 0 <= kept <= step.load <= cargo.capacity }

  // The driver finds the bicycles and the docks that the plan needs.
  claim every i, step in result.steps {
    step.pick_up <= stops[i].stock.available and step.drop_off <= stops[i].stock.free
  }

  claim every step in result.steps { step.pick_up == 0 or step.drop_off == 0 }

  // No station is worse off for the visit.
  claim every i, step in result.steps {
    (failures, now) = (stops[i].failures, stops[i].stock.available)
    failures[now - step.pick_up + step.drop_off] <= failures[now]
  }

  // No other plan that harms no station leaves fewer failures.
  claim is_best_plan(cargo, options, stops, setting_out, levels_left(stops, result.steps))

  // The moving that plans are ranked by is what the driver lifts.
  claim result.steps.sum(step => step.pick_up + step.drop_off)
    == moving_of(stops, levels_left(stops, result.steps))

  broken = if options.depot is none { cargo.broken } else { 0 }
  space = cargo.capacity - broken
  plans = best_plans(stops, space)
  aboard = if options.depot is some(spare) {
    best_start(cargo.working, spare, plans)
  } else {
    cargo.working
  }

  levels = plans[aboard].levels

  var steps = List<Step>(), load = aboard + broken
  depot = step_taking(aboard - cargo.working, load)
  for i, stop in stops {
    invariant is_possible(stops[i..], levels[i..], load - broken, space)
    invariant load == if i == 0 { depot.load } else { steps[i - 1].load }
    invariant steps.sum(step => step.pick_up + step.drop_off) + moving_of(stops[i..], levels[i..])
      == moving_of(stops, levels)
    invariant every j, step in steps {
      levels[j] == stops[j].stock.available - step.pick_up + step.drop_off
    }

    taken = stop.stock.available - levels[i]
    load += taken
    steps.push(step_taking(taken, load))
  }

  prove levels_left(stops, steps) == levels
  Night { depot, steps }
}
