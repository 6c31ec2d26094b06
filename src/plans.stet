// A night driver's quantities. A plan isn't stored. It starts from the stock and the load as they
// are now, so a driver can ask again after any stop.
import error
import json { Json }
import time { Date }
import server/db { Tx }
import server/http { SignedIn }
import server/verbs { Verbs }
import ./history { MorningView }
import ./loading { Cargo }
import ./replay
import ./stations
import ./van_routes
import ./vans { Van }

pub fn add_routes(edit router: http.Router<Text>) {
  router.with(history.replay_limits, group => group.query("GET /vans/:id/plan", show_plan))
}

// `from` is the station that the van comes to next, if it has already been to those before it.
data Wanted is http.Query { date: Date? = none, from: Int? = none }

data StopView {
  station_id: Int,
  name: Text,
  available: Int,
  target: Int,
  pick_up: Int,
  drop_off: Int,
  load: Int,
  failures_saved: Int,
}

data PlanView is Json {
  morning: MorningView,
  capacity: Int,
  starting_load: Int,
  stops: List<StopView>,
}

fn cargo_of(van: Van) -> Cargo {
  load = van.working + van.broken
  if load > van.capacity {
    fail error.conflict(
      "the van holds {van.capacity} but {load} are on record, so report the missing drop-offs",
      code: "van_overloaded",
    )
  }

  Cargo { capacity: van.capacity, working: van.working, broken: van.broken }
}

fn rest_of_route(route: [Int], from: Int?) -> [Int] {
  next = from else return route
  position = route.find(next) else fail error.bad_request("station {next} isn't on the van's route")
  route[position..]
}

fn show_plan(_: SignedIn<Text>, edit tx: Tx, id: Int, wanted: Wanted) -> PlanView {
  cargo = cargo_of(vans.find(edit tx, id))
  morning = history.morning(edit tx, wanted.date)
  route = van_routes.station_ids(edit tx, id)
  ahead = rest_of_route(route, wanted.from).map(station_id => stations.find(edit tx, station_id))
  outlooks = ahead.map(station => {
    replay.outlook(station.stock(), history.visits(edit tx, station.id, morning.comparable))
  })

  var stops = List<StopView>()
  for i, step in loading.plan(cargo, outlooks) {
    outlook = outlooks[i]
    available = outlook.stock.available
    left = available - step.pick_up + step.drop_off
    stops.push(StopView {
      station_id: ahead[i].id,
      name: ahead[i].name,
      available,
      target: outlook.target,
      pick_up: step.pick_up,
      drop_off: step.drop_off,
      load: step.load,
      failures_saved: outlook.failures[available] - outlook.failures[left],
    })
  }

  PlanView {
    morning: morning.view(),
    capacity: cargo.capacity,
    starting_load: cargo.working + cargo.broken,
    stops,
  }
}
