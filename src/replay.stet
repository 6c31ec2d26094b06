// Replays past days at each possible starting level, and picks a station's target.
//
// A station's `room` is its docks that have no broken bicycle in them, and its `level` is how many
// working bicycles it has.
import ./demand { Day, Visit }
import ./stock { Stock }

// ## What a replay means

// How many of a visit's people get what they came for.
spec fn served(room: Int, level: Int, visit: Visit) -> Int {
  min(visit.people, if visit.wanted is :bicycle { level } else { room - level })
}

spec fn level_after(room: Int, start: Int, visits: [Visit]) -> Int {
  claim if 0 <= start <= room { 0 <= result <= room }

  last = visits.last() else return start
  level = level_after(room, start, visits[..visits.size - 1])
  if last.wanted is :bicycle {
    level - served(room, level, last)
  } else {
    level + served(room, level, last)
  }
}

spec fn turned_away(room: Int, start: Int, visits: [Visit]) -> Int {
  claim result >= 0

  last = visits.last() else return 0
  earlier = visits[..visits.size - 1]
  turned_away(room, start, earlier)
    + last.people
    - served(room, level_after(room, start, earlier), last)
}

// Each day begins again at `start`.
pub spec fn failures_over(days: [Day], room: Int, start: Int) -> Int {
  claim result >= 0

  last = days.last() else return 0
  failures_over(days[..days.size - 1], room, start) + turned_away(room, start, last)
}

// No level has fewer failures than the target, and none with as few is nearer to the level `now`.
pub spec fn is_target(target: Int, days: [Day], room: Int, now: Int) -> Bool {
  0 <= target <= room and every level in 0..=room {
    failures_over(days, room, target) < failures_over(days, room, level)
      or (failures_over(days, room, target) == failures_over(days, room, level)
        and (target - now).abs() <= (level - now).abs())
  }
}

// ## The replay

// One day's failures. Each starting level from `low` to `high` has the fewest, and each bicycle
// short of those or beyond them turns one more rider away.
data Bowl { fewest: Int, low: Int, high: Int }

fn Bowl.failures(self, start: Int) -> Int { @fewest + max(@low - start, 0) + max(start - @high, 0) }

// Replays every starting level in one pass. Once a start has run empty or full, it follows the same
// course as its neighbor, so only those from `low` to `high` still differ. They've all changed by
// `shift`.
fn replay_day(room: Size, visits: [Visit]) -> Bowl {
  claim every start in 0..=room { result.failures(start) == turned_away(room, start, visits) }

  var fewest = 0, low = 0, high: Int = room, shift = 0
  for at, visit in visits {
    invariant 0 <= low <= high <= room and 0 <= low + shift and high + shift <= room
    invariant every start in 0..=room {
      level_after(room, start, visits[..at]) == min(max(start, low), high) + shift
        and turned_away(room, start, visits[..at])
          == fewest + max(low - start, 0) + max(start - high, 0)
    }

    shift += if visit.wanted is :bicycle { -visit.people } else { visit.people }
    if high + shift < 0 {
      fewest -= high + shift
      shift = -high
    } else if low + shift > room {
      fewest += low + shift - room
      shift = room - low
    }

    low = max(low, -shift)
    high = min(high, room - shift)
  }

  Bowl { fewest, low, high }
}

// The failures at each starting level, from empty to full.
pub fn failures_by_level(room: Size, days: [Day]) -> List<Int> {
  claim result.size == room + 1
  claim every start in 0..=room { result[start] == failures_over(days, room, start) }

  var failures = List.filled(room + 1, 0)
  for day in days {
    bowl = replay_day(room, day)
    failures = List.filled_by(room + 1, start => failures[start] + bowl.failures(start))
  }

  failures
}

// ## The target

// What the replay says about a station. `failures` has an entry for each starting level.
pub data Outlook { target: Size, failures: List<Int> }

pub fn outlook(stock: Stock, days: [Day]) -> Outlook {
  spec room = stock.available + stock.free

  // The levels that are tried are all those that fit beside the broken bicycles.
  claim result.failures.size == room + 1 and result.target <= room
  claim every level in 0..=room { result.failures[level] == failures_over(days, room, level) }

  // No level has fewer failures than the target, and none with as few takes less moving.
  claim every level in 0..=room {
    failures_over(days, room, result.target) <= failures_over(days, room, level)
  }

  claim every level in 0..=room {
    if failures_over(days, room, level) == failures_over(days, room, result.target) {
      (result.target - stock.available).abs() <= (level - stock.available).abs()
    }
  }

  // Nobody is sent to move bicycles unless that saves a rider.
  claim if result.target != stock.available {
    result.failures[result.target] < result.failures[stock.available]
  }

  failures = failures_by_level(stock.room(), days)
  Outlook { target: best_level(failures, stock.available), failures }
}

fn best_level(failures: [Int], now: Size) -> Size {
  require now < failures.size
  claim result < failures.size
  claim every level in 0..failures.size { is_no_worse(failures, now, result, level) }

  var best = now
  for level in 0..failures.size {
    // The best so far is one of the levels.
    invariant best < failures.size

    // It's at least as good as every level that has been tried.
    invariant every tried in 0..level { is_no_worse(failures, now, best, tried) }

    if (failures[level], (level - now).abs()) < (failures[best], (best - now).abs()) {
      best = level
    }
  }

  best
}

spec fn is_no_worse(failures: [Int], now: Int, a: Int, b: Int) -> Bool {
  require 0 <= a < failures.size and 0 <= b < failures.size

  failures[a] < failures[b] or (failures[a] == failures[b] and (a - now).abs() <= (b - now).abs())
}

// ## More docks

pub data Gain { failures_now: Int, failures_with_more: Int }

// Compares the station's best starting level now with its best once it has `extra` more room.
pub fn gain(stock: Stock, extra: Size, days: [Day]) -> Gain {
  claim is_fewest(result.failures_now, days, stock.available + stock.free)
  claim is_fewest(result.failures_with_more, days, stock.available + stock.free + extra)

  // More docks never turn more riders away.
  claim result.failures_with_more <= result.failures_now

  room = stock.room()
  prove every start in 0..=room {
    failures_over(days, room + extra, start) <= failures_over(days, room, start)
  } by {
    room_helps(days, room, extra, start)
  }

  Gain { failures_now: fewest(room, days), failures_with_more: fewest(room + extra, days) }
}

pub spec fn is_fewest(failures: Int, days: [Day], room: Int) -> Bool {
  (every start in 0..=room { failures <= failures_over(days, room, start) })
    and any start in 0..=room { failures == failures_over(days, room, start) }
}

fn fewest(room: Size, days: [Day]) -> Int {
  claim is_fewest(result, days, room)

  failures = failures_by_level(room, days)
  failures[best_level(failures, 0)]
}

proof fn room_helps(days: [Day], room: Int, extra: Int, start: Int) {
  require 0 <= start <= room and extra >= 0
  claim failures_over(days, room + extra, start) <= failures_over(days, room, start)

  if days.last() is some(last) {
    room_helps(days[..days.size - 1], room, extra, start)
    room_helps_on_a_day(last, room, extra, start)
  }
}

// The larger station only gets ahead by docking a bicycle that the smaller one turned away.
proof fn room_helps_on_a_day(visits: [Visit], room: Int, extra: Int, start: Int) {
  require 0 <= start <= room and extra >= 0

  spec ahead = level_after(room + extra, start, visits) - level_after(room, start, visits)
  claim 0 <= ahead <= extra
  claim turned_away(room + extra, start, visits) + ahead <= turned_away(room, start, visits)

  if visits.size > 0 {
    room_helps_on_a_day(visits[..visits.size - 1], room, extra, start)
  }
}
