// Plans what a van picks up and drops off along its route.
//
// A van can't always bring every station to its target, since it may run out of bicycles or of
// space. Serving the stops as they come would spend the last bicycles where they matter little, so
// this searches for the plan that leaves the fewest failures on the whole route. On the way it may
// borrow a station's bicycles or docks, so long as the station doesn't miss them.
import ./replay { Outlook }

pub type Capacity = Int where 1 <= it <= 200

// Broken bicycles take up space, and stay aboard.
pub data Cargo { capacity: Capacity, working: Size, broken: Size }
  where working + broken <= capacity

// `load` is all that's aboard as the van leaves the stop.
pub data Step { pick_up: Size, drop_off: Size, load: Int }

// ## What a plan means
// Here a plan is the level that the van leaves at each stop. `aboard` is the working bicycles that
// it sets out with, and `space` is the most of those that it can hold.

// The level fits, and has no more failures than if the van had passed by.
spec fn is_allowed(stop: Outlook, level: Int) -> Bool {
  0 <= level <= stop.stock.available + stop.stock.free
    and stop.failures[level] <= stop.failures[stop.stock.available]
}

spec fn is_possible(stops: [Outlook], levels: [Int], aboard: Int, space: Int) -> Bool {
  claim if result { levels.size == stops.size }

  if stops.size == 0 or levels.size == 0 { return stops.size == levels.size }
  after = aboard + stops[0].stock.available - levels[0]
  is_allowed(stops[0], levels[0])
    and 0 <= after <= space
    and is_possible(stops[1..], levels[1..], after, space)
}

spec fn failures_of(stops: [Outlook], levels: [Int]) -> Int {
  if stops.size == 0 or levels.size == 0 { return 0 }
  (stops[0].failures.get(levels[0]) else 0) + failures_of(stops[1..], levels[1..])
}

spec fn moving_of(stops: [Outlook], levels: [Int]) -> Int {
  if stops.size == 0 or levels.size == 0 { return 0 }
  (levels[0] - stops[0].stock.available).abs() + moving_of(stops[1..], levels[1..])
}

// It can be driven, and any other that can leaves more failures, or as many with no less moving.
pub spec fn is_best_plan(stops: [Outlook], levels: [Int], aboard: Int, space: Int) -> Bool {
  is_possible(stops, levels, aboard, space) and every other: List<Int> {
    if is_possible(stops, other, aboard, space) {
      failures_of(stops, levels) < failures_of(stops, other)
        or (failures_of(stops, levels) == failures_of(stops, other)
          and moving_of(stops, levels) <= moving_of(stops, other))
    }
  }
}

// ## The search

data Cost { failures: Int, moving: Int }
data Plan { levels: List<Int>, cost: Cost }

spec fn is_at_most(cost: Cost, failures: Int, moving: Int) -> Bool {
  cost.failures < failures or (cost.failures == failures and cost.moving <= moving)
}

spec fn is_best(plan: Plan, stops: [Outlook], aboard: Int, space: Int) -> Bool {
  is_possible(stops, plan.levels, aboard, space)
    and plan.cost.failures == failures_of(stops, plan.levels)
    and plan.cost.moving == moving_of(stops, plan.levels)
    and every other: List<Int> {
      if is_possible(stops, other, aboard, space) {
        is_at_most(plan.cost, failures_of(stops, other), moving_of(stops, other))
      }
    }
}

// The best plan for each number of bicycles that the van might arrive with.
fn best_plans(stops: [Outlook], space: Size) -> List<Plan> {
  claim terminates
  claim result.size == space + 1
  claim every aboard in 0..=space { is_best(result[aboard], stops, aboard, space) }

  if stops.is_empty() {
    return List.filled(space + 1, Plan { levels: [], cost: Cost { failures: 0, moving: 0 } })
  }

  // allow(deep-input): it goes one level deeper for each stop, and a route has at most 200.
  later = best_plans(stops[1..], space)
  List.filled_by(space + 1, aboard => best_plan(stops, aboard, space, later))
}

// Tries each level at the first stop, followed by the best plan for the rest.
fn best_plan(stops: [Outlook], aboard: Size, space: Size, later: [Plan]) -> Plan {
  require stops.size > 0 and aboard <= space and later.size == space + 1
  proved require every after in 0..=space { is_best(later[after], stops[1..], after, space) }
  claim is_best(result, stops, aboard, space)

  stop = stops[0]
  now = stop.stock.available
  lowest = max(0, now - (space - aboard))
  highest = min(stop.stock.room(), now + aboard)

  var best: Int = now, best_cost = cost_with(stop, now, aboard, later)
  for level in lowest..highest + 1 {
    invariant every tried in lowest..level {
      rest = later[aboard + now - tried].cost
      not is_allowed(stop, tried)
        or is_at_most(
          best_cost,
          stop.failures[tried] + rest.failures,
          (tried - now).abs() + rest.moving,
        )
    }

    if stop.failures[level] > stop.failures[now] { continue }
    cost = cost_with(stop, level, aboard, later)
    if is_cheaper(cost, best_cost) {
      best = level
      best_cost = cost
    }
  }

  Plan { levels: [best] + later[aboard + now - best].levels, cost: best_cost }
}

// The cost of the whole route, if its first stop is left at `level`.
fn cost_with(stop: Outlook, level: Int, aboard: Int, later: [Plan]) -> Cost {
  taken = stop.stock.available - level
  rest = later[aboard + taken].cost
  Cost { failures: stop.failures[level] + rest.failures, moving: taken.abs() + rest.moving }
}

fn is_cheaper(a: Cost, b: Cost) -> Bool { (a.failures, a.moving) < (b.failures, b.moving) }

// ## The driver's steps

pub spec fn levels_left(stops: [Outlook], steps: [Step]) -> [Int] {
  require steps.size == stops.size

  range_list(0, stops.size)
    .map(i => stops[i].stock.available - steps[i].pick_up + steps[i].drop_off)
}

pub fn plan(cargo: Cargo, stops: [Outlook]) -> List<Step> {
  claim result.size == stops.size

  // The load follows from the quantities, and stays between zero and the van's capacity. It never
  // falls below the broken bicycles, so none of those is dropped off.
  claim every i, step in result {
    arriving = if i == 0 { cargo.working + cargo.broken } else { result[i - 1].load }
    step.load == arriving + step.pick_up - step.drop_off
  }

  claim every step in result { 0 <= cargo.broken <= step.load <= cargo.capacity }

  // The driver finds the bicycles and the docks that the plan needs.
  claim every i, step in result {
    step.pick_up <= stops[i].stock.available and step.drop_off <= stops[i].stock.free
  }

  claim every step in result { step.pick_up == 0 or step.drop_off == 0 }

  // No station is worse off for the visit.
  claim every i, step in result {
    (failures, now) = (stops[i].failures, stops[i].stock.available)
    failures[now - step.pick_up + step.drop_off] <= failures[now]
  }

  // No other plan that harms no station leaves fewer failures.
  spec space = cargo.capacity - cargo.broken
  claim is_best_plan(stops, levels_left(stops, result), cargo.working, space)

  // None that leaves as few has the driver lift fewer bicycles.
  claim every other: List<Int> {
    if is_possible(stops, other, cargo.working, space)
        and failures_of(stops, other) == failures_of(stops, levels_left(stops, result)) {
      result.sum(step => step.pick_up + step.drop_off) <= moving_of(stops, other)
    }
  }

  plans = best_plans(stops, cargo.capacity - cargo.broken)
  levels = plans[cargo.working].levels

  var steps = List<Step>(), load = cargo.working + cargo.broken
  for i, stop in stops {
    invariant is_possible(stops[i..], levels[i..], load - cargo.broken, space)
    invariant load == if i == 0 { cargo.working + cargo.broken } else { steps[i - 1].load }
    invariant steps.sum(step => step.pick_up + step.drop_off) + moving_of(stops[i..], levels[i..])
      == moving_of(stops, levels)
    invariant every j, step in steps {
      levels[j] == stops[j].stock.available - step.pick_up + step.drop_off
    }

    taken = stop.stock.available - levels[i]
    load += taken
    steps.push(Step { pick_up: max(taken, 0), drop_off: max(-taken, 0), load })
  }

  prove levels_left(stops, steps) == levels
  steps
}
