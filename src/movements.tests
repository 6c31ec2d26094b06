// Compares the server's stock with a plain model, for reports in any order. There are few bicycles,
// places and times, so that repeats and ties are common.
import keys
import server/scenarios
import ./scenes {
  mark, move_van, new_station, new_van, planner, report_rides, ride, stock_of, with_server,
}

with scenarios, Keys, keys.KeyChecks = scenes.server_keys()

type Few = Int where 1 <= it <= 2
type Hour = Int where 1 <= it <= 3

type Happening =
  | leaves(station: Few)
  | arrives(station: Few)
  | loaded(van: Few, station: Few?)
  | unloaded(van: Few, station: Few?)

data Told { bicycle: Few, hour: Hour, what: Happening }
type Action = tell(Told) | set_broken(Few, Bool)
type Actions = List<Action> where it.size <= 10

// The station and the van where a report leaves its bicycle, with 0 for neither.
fn Told.place(self) -> (Int, Int) {
  match @what {
    :leaves(_) => (0, 0)
    :arrives(station) => (station, 0)
    :loaded(van, _) => (0, van)
    :unloaded(_, station) => (station else 0, 0)
  }
}

fn Told.send(self) -> Int {
  at = "2027-03-01T0{@hour}:00"
  reply = match @what {
    :leaves(station) => report_rides(planner(), [ride(station, @bicycle, "departure", at)])
    :arrives(station) => report_rides(planner(), [ride(station, @bicycle, "return", at)])
    :loaded(van, station) => move_van(planner(), van, station, at, picked_up: [@bicycle])
    :unloaded(van, station) => move_van(planner(), van, station, at, dropped_off: [@bicycle])
  }

  reply.int_at("recorded")
}

test "each bicycle is where its latest report leaves it" (actions: Actions) {
  set_time_limit(5m)
  with_server(() => {
    _ = (new_station("Quay", 2), new_station("Hill", 2), new_van("Blue", 2), new_van("Red", 2))
    var told = List<Told>(), is_broken = [false; 3]
    for action in actions {
      match action {
        :tell(report) => {
          expect report.send() == if told.has(report) { 0 } else { 1 }
          told.push(report)
        }
        :set_broken(bicycle, to) => {
          _ = mark(planner(), bicycle, to)
          is_broken[bicycle] = to
        }
      }
    }

    var places = [(0, 0); 3]
    for report in told.sorted_by(each => (each.hour, each.place().0, each.place().1)) {
      places[report.bicycle] = report.place()
    }

    for id in 1..=2 {
      docked = [1, 2].filter(bicycle => places[bicycle].0 == id)
      broken = docked.count(bicycle => is_broken[bicycle])
      expect stock_of(id) == (docked.size - broken, broken, 2 - docked.size)

      (aboard, van) =
        ([1, 2].filter(bicycle => places[bicycle].1 == id), planner().get("/vans/{id}"))
      expect van.int_at("working") == aboard.count(bicycle => not is_broken[bicycle])
      expect van.int_at("broken") == aboard.count(bicycle => is_broken[bicycle])
    }
  })
}
