import ./demand { Wanted }

fn takes(people: demand.People) -> Visit { Visit { wanted: :bicycle, people } }
fn brings(people: demand.People) -> Visit { Visit { wanted: :dock, people } }

test "a station fails when it's empty, and also when it's full" {
  day: Day = [takes(2), brings(5)]
  expect failures_by_level(5, [day]) == [2, 1, 0, 1, 2, 3]
  expect outlook(stock.fill(5, 0, 0), [day]).target == 2
}

test "the order of a day's visits matters, and each day starts afresh" {
  expect failures_by_level(2, [[takes(2), brings(2)]]) == [2, 1, 0]
  expect failures_by_level(2, [[brings(2), takes(2)]]) == [0, 1, 2]
  expect failures_by_level(2, [[takes(2)], [takes(2)]]) == [4, 2, 0]
}

test "among levels that are equally good, the nearest wins" {
  day: Day = [takes(3), brings(6)]  // Any level from 3 to 7 serves everyone.
  expect [0, 3, 5, 7, 10].map(now => outlook(stock.fill(10, now, 0), [day]).target)
    == [3, 3, 5, 7, 7]
}

test "broken bicycles leave fewer levels, and less room for returns" {
  expect outlook(stock.fill(6, 3, 0), [[brings(3)]]).target == 3
  expect outlook(stock.fill(6, 3, 2), [[brings(3)]])
    == Outlook { target: 1, failures: [0, 0, 1, 2, 3] }
  expect outlook(stock.fill(2, 0, 2), [[takes(1), brings(1)]]).failures == [2]
}

expect outlook(stock.fill(10, 4, 1), []).target == 4

test "more docks only help where no starting level serves everyone" {
  expect gain(stock.fill(5, 0, 0), 2, [[takes(5)]])
    == Gain { failures_now: 0, failures_with_more: 0 }
  expect gain(stock.fill(5, 0, 0), 2, [[takes(9)]])
    == Gain { failures_now: 4, failures_with_more: 2 }
  expect gain(stock.fill(5, 0, 1), 2, [[takes(5)]])
    == Gain { failures_now: 1, failures_with_more: 0 }
}

type Small = Int where 0 <= it <= 6

// Serves one person at a time, in docks that may hold broken bicycles.
fn count_one_by_one(docks: Int, broken: Int, start: Int, day: [Visit]) -> Int {
  var working = start, refused = 0
  for visit in day {
    for _ in 0..visit.people {
      match visit.wanted {
        :bicycle => if working > 0 { working -= 1 } else { refused += 1 }
        :dock => if working + broken < docks { working += 1 } else { refused += 1 }
      }
    }
  }

  refused
}

test "the replay agrees with serving one person at a time" (
  working: Small,
  broken: Small,
  free: Small,
  drawn: List<List<(Wanted, Small)>>,
) {
  days: List<Day> = drawn.map(day => day.map(((wanted, people)) => Visit { wanted, people }))
  docks = working + broken + free
  found = outlook(stock.fill(docks, working, broken), days)
  expect found.failures.size == docks - broken + 1
  for start, failures in found.failures {
    expect failures == days.sum(day => count_one_by_one(docks, broken, start, day))
  }
}
