// The stations that each van visits at night, in order. A station is on one route at most, or two
// vans would both make up its shortfall.
import error
import json { Json }
import sql { Row }
import server/db { Tx }
import server/http { SignedIn }
import server/verbs { Verbs }
import ./access { Bearer, Planner }
import ./loading { max_stops }
import ./stations
import ./vans

pub fn add_routes(edit router: http.Router<Bearer>) {
  router.query("GET /vans/:id/route", show_route)
  router.change("PUT /vans/:id/route", set_route)
}

type StationIds = List<Int> where it.size <= max_stops
data Route is Json { station_ids: StationIds }
data Stop is Row { station_id: Int, van_id: Int, position: Int }

pub fn station_ids(edit tx: Tx, van_id: Int) -> List<Int> {
  tx.all<Int>("select station_id from {access.stops()} where van_id = {van_id} order by position")
}

fn show_route(_: SignedIn<Bearer>, edit tx: Tx, id: Int) -> Route {
  vans.check_exists(edit tx, id)
  Route { station_ids: station_ids(edit tx, id) }
}

fn set_route(planner: Planner, edit tx: Tx, id: Int, route: Route) -> Route {
  vans.check_exists(edit tx, id)
  ids: [Int] = route.station_ids
  if Set.of(ids).size < ids.size { fail error.bad_request("a route visits each station once") }
  stations.check_known(edit tx, ids)

  taken = tx.one<Stop>("""
    select * from {access.stops()} where station_id = any({ids}) and van_id <> {id}
    order by station_id limit 1
    """)
  if taken is some(stop) {
    fail error.conflict(
      "station {stop.station_id} is on van {stop.van_id}'s route",
      code: "station_taken",
    )
  }

  var stops = List<Stop>()
  for position, station_id in ids { stops.push(Stop { station_id, van_id: id, position }) }
  tx.execute("delete from {access.stops_for(planner)} where van_id = {id}")
  _ = tx.insert_all(access.stops_for(planner), stops)
  route
}
