// Plans what a van picks up, drops off and collects along its route.
//
// A van can't always bring every station to its target, since it may run out of bicycles or of
// space. Serving the stops as they come would spend the last bicycles where they matter little, so
// this searches for the plan that leaves the fewest failures on the whole route. On the way it may
// borrow a station's bicycles or docks, so long as its replay shows that it doesn't miss them.

const max_capacity = 200
const max_quota = 20
pub const max_stops = 200

pub type Capacity = Int where 1 <= it <= max_capacity

// Broken bicycles take up space, and stay aboard until the van is at the depot.
pub data Cargo { capacity: Capacity, working: Size, broken: Size }
  where working + broken <= capacity

pub type Spare = Int where it >= 0
pub type Quota = Int where 0 <= it <= max_quota

// What the van may do besides moving bicycles between stations. With `depot`, it begins at the
// depot, which can spare that many working bicycles. It may `collect` that many broken ones over
// all its stops.
pub data Allowance { depot: Spare? = none, collect: Quota = 0 }

// `failures[n]` has a station's failures at each level that fits once `n` of its broken bicycles
// are gone. There's one for each number that may be collected there. With no riders in the replay
// they're all zero, which says nothing of what the station needs.
pub data Stop { available: Size, has_riders: Bool, failures: List<List<Int>> }
  where failures.size > 0 and available < failures[0].size

// `load` is all that's aboard as the van leaves the stop.
pub data Step { pick_up: Size, drop_off: Size, collect: Size, load: Int }

// A van that isn't at the depot moves nothing there.
pub data Night { depot: Step, steps: List<Step> }

// ## What a plan means
// Here a plan is a choice for each stop. `aboard` is the working bicycles that the van sets out
// with, and `space` is the most that it can hold beside the broken ones that it has then.

// How many broken bicycles the van collects at a stop, and how many working ones it leaves there.
pub data Choice { collect: Int, level: Int }

spec fn fits(stop: Stop, choice: Choice) -> Bool {
  0 <= choice.collect < stop.failures.size
    and 0 <= choice.level < stop.failures[choice.collect].size
}

spec fn failures_at(stop: Stop, choice: Choice) -> Int {
  if fits(stop, choice) { stop.failures[choice.collect][choice.level] } else { 0 }
}

// It leaves no more failures than if the van had passed by, and moves no working bicycle at a
// station with no riders.
spec fn is_allowed(stop: Stop, choice: Choice) -> Bool {
  fits(stop, choice)
    and failures_at(stop, choice) <= stop.failures[0][stop.available]
    and (stop.has_riders or choice.level == stop.available)
}

spec fn is_possible(stops: [Stop], choices: [Choice], aboard: Int, space: Int, quota: Int) -> Bool {
  claim if result { choices.size == stops.size }

  if stops.size == 0 or choices.size == 0 { return stops.size == choices.size }
  (after, collect) = (aboard + stops[0].available - choices[0].level, choices[0].collect)
  is_allowed(stops[0], choices[0])
    and collect <= quota
    and 0 <= after <= space - collect
    and is_possible(stops[1..], choices[1..], after, space - collect, quota - collect)
}

spec fn failures_of(stops: [Stop], choices: [Choice]) -> Int {
  if stops.size == 0 or choices.size == 0 { return 0 }
  failures_at(stops[0], choices[0]) + failures_of(stops[1..], choices[1..])
}

spec fn collected_by(choices: [Choice]) -> Int {
  if choices.size == 0 { return 0 }
  choices[0].collect + collected_by(choices[1..])
}

spec fn moving_of(stops: [Stop], choices: [Choice]) -> Int {
  if stops.size == 0 or choices.size == 0 { return 0 }
  (choices[0].level - stops[0].available).abs() + moving_of(stops[1..], choices[1..])
}

spec fn broken_kept(cargo: Cargo, allowance: Allowance) -> Int {
  if allowance.depot is none { cargo.broken } else { 0 }
}

spec fn can_set_out(cargo: Cargo, allowance: Allowance, aboard: Int) -> Bool {
  spare = allowance.depot else return aboard == cargo.working
  0 <= aboard <= cargo.capacity and aboard - cargo.working <= spare
}

spec fn can_be_driven(
  cargo: Cargo,
  allowance: Allowance,
  stops: [Stop],
  aboard: Int,
  choices: [Choice],
) -> Bool {
  space = cargo.capacity - broken_kept(cargo, allowance)
  can_set_out(cargo, allowance, aboard)
    and is_possible(stops, choices, aboard, space, allowance.collect)
}

// The fewest failures come first, then the most collected, then the least moving, and then the
// smallest pickup at the depot.
spec fn rank(cargo: Cargo, stops: [Stop], aboard: Int, choices: [Choice]) -> (Int, Int, Int, Int) {
  taken = aboard - cargo.working
  moving = taken.abs() + moving_of(stops, choices)
  (failures_of(stops, choices), -collected_by(choices), moving, max(taken, 0))
}

// It can be driven, and no other that can be ranks before it.
pub spec fn is_best_plan(
  cargo: Cargo,
  allowance: Allowance,
  stops: [Stop],
  aboard: Int,
  choices: [Choice],
) -> Bool {
  can_be_driven(cargo, allowance, stops, aboard, choices)
    and every other_aboard: Int, other: List<Choice> {
      if can_be_driven(cargo, allowance, stops, other_aboard, other) {
        rank(cargo, stops, aboard, choices) <= rank(cargo, stops, other_aboard, other)
      }
    }
}

// ## The search

// The largest search compares 1.6 billion costs, so each is one number, in which moving a bicycle
// adds 1. A route moves at most a full load at the depot and another at each stop. A collected
// bicycle outweighs all of that, and a failure outweighs that and a whole quota of those.
const most_moving = (1 + max_stops) * max_capacity
const collected_weight = most_moving + 1
const failure_weight = (max_quota + 1) * collected_weight

spec fn cost_of(stops: [Stop], choices: [Choice]) -> Int {
  failures_of(stops, choices) * failure_weight
    - collected_by(choices) * collected_weight
    + moving_of(stops, choices)
}

proof fn totals_are_bounded(stops: [Stop], choices: [Choice], aboard: Int, space: Int, quota: Int) {
  require is_possible(stops, choices, aboard, space, quota)
    and 0 <= aboard <= space <= max_capacity
    and quota >= 0
  claim 0 <= collected_by(choices) <= quota
  claim 0 <= moving_of(stops, choices) <= max_capacity * stops.size

  if stops.size > 0 {
    (after, collect) = (aboard + stops[0].available - choices[0].level, choices[0].collect)
    totals_are_bounded(stops[1..], choices[1..], after, space - collect, quota - collect)
  }
}

data Plan { choices: List<Choice>, cost: Int }

spec fn is_best(plan: Plan, stops: [Stop], aboard: Int, space: Int, quota: Int) -> Bool {
  is_possible(stops, plan.choices, aboard, space, quota)
    and plan.cost == cost_of(stops, plan.choices)
    and every other: List<Choice> {
      if is_possible(stops, other, aboard, space, quota) { plan.cost <= cost_of(stops, other) }
    }
}

// `plans[n][aboard]` is the best plan for a van that has collected `n` broken bicycles so far, and
// arrives with `aboard` working ones.
spec fn are_best(plans: [List<Plan>], stops: [Stop], space: Int, quota: Int) -> Bool {
  plans.size == min(space, quota) + 1 and every n in 0..plans.size {
    plans[n].size == space - n + 1 and every aboard in 0..=space - n {
      is_best(plans[n][aboard], stops, aboard, space - n, quota - n)
    }
  }
}

fn best_plans(stops: [Stop], space: Size, quota: Size) -> List<List<Plan>> {
  claim terminates
  claim are_best(result, stops, space, quota)

  if stops.is_empty() {
    done = Plan { choices: [], cost: 0 }
    return List.filled_by(min(space, quota) + 1, n => List.filled(space - n + 1, done))
  }

  // allow(deep-input): it goes one level deeper for each stop, and a route has at most 200.
  later = best_plans(stops[1..], space, quota)
  prices = prices_at(stops[0])
  List.filled_by(later.size, n => {
    List.filled_by(
      space - n + 1,
      aboard => best_plan(stops, prices, aboard, space - n, quota - n, later[n..]),
    )
  })
}

// `prices[collect][level]` is what that choice adds to the cost, or none if it isn't allowed.
spec fn are_prices(prices: [List<Int?>], stop: Stop) -> Bool {
  prices.size == stop.failures.size and every collect in 0..prices.size {
    prices[collect].size == stop.failures[collect].size and every level in 0..prices[collect].size {
      failures = stop.failures[collect][level]
      match prices[collect][level] {
        none => not is_allowed(stop, Choice { collect, level })
        some(cost) => is_allowed(stop, Choice { collect, level })
          and cost
            == failures * failure_weight
              - collect * collected_weight
              + (level - stop.available).abs()
      }
    }
  }
}

fn prices_at(stop: Stop) -> List<List<Int?>> {
  claim are_prices(result, stop)

  List.filled_by(stop.failures.size, collect => {
    List.filled_by(stop.failures[collect].size, level => price(stop, collect, level))
  })
}

fn price(stop: Stop, collect: Size, level: Size) -> Int? {
  if not stop.has_riders and level != stop.available { return none }
  failures = stop.failures[collect][level]
  if failures > stop.failures[0][stop.available] { return none }
  failures * failure_weight - collect * collected_weight + (level - stop.available).abs()
}

// Tries each choice at the first stop, followed by the best plan for the rest.
fn best_plan(
  stops: [Stop],
  prices: [List<Int?>],
  aboard: Size,
  space: Size,
  quota: Size,
  later: [List<Plan>],
) -> Plan {
  require stops.size > 0 and aboard <= space
  proved require are_prices(prices, stops[0]) and are_best(later, stops[1..], space, quota)
  claim is_best(result, stops, aboard, space, quota)

  now = stops[0].available
  var best = Choice { collect: 0, level: now }
  var best_cost = stops[0].failures[0][now] * failure_weight + later[0][aboard].cost
  for collect in 0..min(prices.size, later.size) {
    invariant 0 <= best.collect < min(prices.size, later.size)
    invariant costs(prices[best.collect], now + aboard, later[best.collect], best.level, best_cost)
    invariant every tried in 0..collect {
      none_cheaper(prices[tried], now + aboard, later[tried], best_cost)
    }

    if cheaper_level(prices[collect], now + aboard, later[collect], best_cost)
        is some((level, cost)) {
      best = Choice { collect, level }
      best_cost = cost
    }
  }

  // Any other plan begins with a choice that was tried, and can't beat the best that follows it.
  prove every other: List<Choice> {
    if is_possible(stops, other, aboard, space, quota) { best_cost <= cost_of(stops, other) }
  } by {
    spec first = other[0]
    spec after = aboard + now - first.level
    prove is_best(
      later[first.collect][after],
      stops[1..],
      after,
      space - first.collect,
      quota - first.collect,
    )
  }

  Plan { choices: [best] + later[best.collect][aboard + now - best.level].choices, cost: best_cost }
}

// The level is allowed, and the route then has that cost.
spec fn costs(prices: [Int?], working: Int, rest: [Plan], level: Int, cost: Int) -> Bool {
  0 <= level < prices.size
    and 0 <= working - level < rest.size
    and prices[level] is some(here)
    and cost == here + rest[working - level].cost
}

spec fn none_cheaper(prices: [Int?], working: Int, rest: [Plan], cost: Int) -> Bool {
  every level in 0..prices.size {
    if 0 <= working - level < rest.size and prices[level] is some(here) {
      cost <= here + rest[working - level].cost
    }
  }
}

// The cheapest level and its cost, if that's below `to_beat`. `working` is the bicycles that the
// station and the van have between them.
fn cheaper_level(prices: [Int?], working: Size, rest: [Plan], to_beat: Int) -> (Int, Int)? {
  claim match result {
    none => none_cheaper(prices, working, rest, to_beat)
    some((level, cost)) => cost < to_beat
      and costs(prices, working, rest, level, cost)
      and none_cheaper(prices, working, rest, cost)
  }

  var best = 0, best_cost = to_beat
  for level in max(0, working + 1 - rest.size)..min(prices.size, working + 1) {
    here = prices[level] else continue
    cost = here + rest[working - level].cost
    if cost < best_cost {
      best = level
      best_cost = cost
    }
  }

  if best_cost < to_beat { (best, best_cost) } else { none }
}

// How many working bicycles to leave the depot with, given the best plan for each number. The
// lowest wins a tie.
fn best_start(working: Size, spare: Spare, plans: [Plan]) -> Size {
  require working < plans.size
  claim result < plans.size and result - working <= spare
  claim every aboard in 0..plans.size {
    if aboard - working <= spare { is_no_worse_start(working, plans, result, aboard) }
  }

  most = working + min(spare, plans.size - 1 - working)
  var best = 0
  for aboard in 1..most + 1 {
    if cost_from(working, aboard, plans) < cost_from(working, best, plans) { best = aboard }
  }

  best
}

// Setting out with `a` costs less than with `b`, or as much and with no more aboard.
spec fn is_no_worse_start(working: Int, plans: [Plan], a: Int, b: Int) -> Bool {
  require 0 <= a < plans.size and 0 <= b < plans.size

  ((a - working).abs() + plans[a].cost, a) <= ((b - working).abs() + plans[b].cost, b)
}

fn cost_from(working: Size, aboard: Size, plans: [Plan]) -> Int {
  (aboard - working).abs() + plans[aboard].cost
}

// The broken bicycles that are aboard as the van sets out. The depot takes them all.
fn broken_left_aboard(cargo: Cargo, allowance: Allowance) -> Size {
  if allowance.depot is none { cargo.broken } else { 0 }
}

// The working bicycles to set out with, and the choice at each stop.
fn search(cargo: Cargo, allowance: Allowance, stops: [Stop]) -> (Size, List<Choice>) {
  require stops.size <= max_stops
  claim is_best_plan(cargo, allowance, stops, result.0, result.1)

  space = cargo.capacity - broken_left_aboard(cargo, allowance)
  plans = best_plans(stops, space, allowance.collect)[0]
  aboard = if allowance.depot is some(spare) {
    best_start(cargo.working, spare, plans)
  } else {
    cargo.working
  }

  choices = plans[aboard].choices
  prove is_best(plans[aboard], stops, aboard, space, allowance.collect)

  // The lowest cost has the best rank, since no total can reach the weight of the one before it.
  prove every other_aboard: Int, other: List<Choice> {
    if can_be_driven(cargo, allowance, stops, other_aboard, other) {
      rank(cargo, stops, aboard, choices) <= rank(cargo, stops, other_aboard, other)
    }
  } by {
    totals_are_bounded(stops, choices, aboard, space, allowance.collect)
    totals_are_bounded(stops, other, other_aboard, space, allowance.collect)
  }

  (aboard, choices)
}

// ## The driver's steps

fn step_taking(taken: Int, collect: Size, load: Int) -> Step {
  Step { pick_up: max(taken, 0), drop_off: max(-taken, 0), collect, load }
}

// Whether these are the choices that the steps carry out.
pub spec fn are_made_by(choices: [Choice], stops: [Stop], steps: [Step]) -> Bool {
  choices.size == stops.size and steps.size == stops.size and every i, choice in choices {
    choice.collect == steps[i].collect
      and choice.level == stops[i].available - steps[i].pick_up + steps[i].drop_off
  }
}

pub fn plan(cargo: Cargo, allowance: Allowance, stops: [Stop]) -> Night {
  claim result.steps.size == stops.size

  // At the depot, the broken bicycles come off, and it gives no more than it can spare.
  spec kept = broken_kept(cargo, allowance)
  spec setting_out = cargo.working + result.depot.pick_up - result.depot.drop_off
  claim result.depot.load == setting_out + kept and kept <= result.depot.load <= cargo.capacity
  claim result.depot.pick_up <= (allowance.depot else 0)
  claim result.depot.pick_up == 0 or result.depot.drop_off == 0

  // The load follows from the quantities, and stays between zero and the van's capacity. It never
  // falls below the broken bicycles, so none of those is dropped off.
  claim every i, step in result.steps {
    arriving = if i == 0 { result.depot.load } else { result.steps[i - 1].load }
    step.load == arriving + step.pick_up - step.drop_off + step.collect
  }

  claim every i, step in result.steps {
    0 <= kept + result.steps[..i + 1].sum(each => each.collect) <= step.load <= cargo.capacity
  }

  claim result.steps.sum(step => step.collect) <= allowance.collect
  claim every step in result.steps { step.pick_up == 0 or step.drop_off == 0 }

  // The driver finds the bicycles and the docks that the plan needs, and no station is worse off.
  claim every i, step in result.steps {
    (failures, now) = (stops[i].failures, stops[i].available)
    level = now - step.pick_up + step.drop_off
    step.collect < failures.size
      and 0 <= level < failures[step.collect].size
      and failures[step.collect][level] <= failures[0][now]
  }

  // A station with no riders keeps the working bicycles that it has.
  claim every i, step in result.steps {
    stops[i].has_riders or (step.pick_up == 0 and step.drop_off == 0)
  }

  // No other plan that the rules allow is better.
  claim any made: List<Choice> {
    are_made_by(made, stops, result.steps)
      and is_best_plan(cargo, allowance, stops, setting_out, made)
  }

  (aboard, choices) = search(cargo, allowance, stops)
  broken = broken_left_aboard(cargo, allowance)

  var steps = List<Step>(), load = aboard + broken
  depot = step_taking(aboard - cargo.working, 0, load)
  spec var collected = 0
  for i, stop in stops {
    invariant steps.size == i and collected == steps.sum(step => step.collect)
    invariant is_possible(
      stops[i..],
      choices[i..],
      load - broken - collected,
      cargo.capacity - broken - collected,
      allowance.collect - collected,
    )
    invariant load == if i == 0 { depot.load } else { steps[i - 1].load }
    invariant every j, step in steps {
      is_allowed(stops[j], choices[j])
        and choices[j].collect == step.collect
        and choices[j].level == stops[j].available - step.pick_up + step.drop_off
    }

    taken = stop.available - choices[i].level
    load += taken + choices[i].collect
    spec collected += choices[i].collect
    steps.push(step_taking(taken, choices[i].collect, load))
  }

  Night { depot, steps }
}
