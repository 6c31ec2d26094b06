// Stations, and what's in their docks now.
import error
import json { Json }
import sql { Row }
import server/db { Page, Tx }
import server/http { Created, SignedIn }
import server/row_ids { Id }
import server/verbs { Verbs }
import ./access { Bearer, Planner, Stations }
import ./names { Name }
import ./options { Only, Paging }
import ./stock { Docks, Stock }

pub fn add_routes(edit router: http.Router<Bearer>) {
  router.query("GET /stations", list_stations)
  router.query("GET /stations/:id", show_station)
  router.change("POST /stations", add_station)
  router.change("PATCH /stations/:id", change_station)
}

// A station, with counts of the bicycles that were last reported there.
pub data Station is Row { id: Int, name: Name, docks: Docks, working: Size, broken: Size }

// The claims about replies use these two and not `stock`, so that they'd notice a slip in it.
pub spec fn Station.unblocked_docks(self) -> Int { max(@docks - @broken, 0) }
pub spec fn Station.available(self) -> Int { min(@working, @unblocked_docks()) }

pub spec fn Station.unblocked_docks_with(self, extra: Int) -> Int {
  max(@docks + extra - @broken, 0)
}

pub fn Station.stock(self) -> Stock { stock.fill(@docks, @working, @broken) }

// The bicycles on record that there's no dock for.
pub fn Station.excess(self) -> Int { max(@working + @broken - @docks, 0) }

pub fn rows() -> sql.Rows<Station> {
  """
    select station.id, station.name, station.docks, docked.working, docked.broken
    from {access.stations()}, lateral (
      select count(*) filter (where not bicycle.is_broken) as working,
        count(*) filter (where bicycle.is_broken) as broken
      from {access.bicycles()} where bicycle.station_id = station.id) docked
    """
}

pub fn find(edit tx: Tx, id: Int) -> Station { error.found(tx.find<Station>(rows(), id)) }

// Unlike `find`, this doesn't read the stock, so it doesn't conflict with reports of rides.
pub fn check_exists(edit tx: Tx, id: Int) {
  _ = error.found(tx.one<Int>("select id from {access.stations()} where id = {id}"))
}

// Refuses a request whose body names a station that doesn't exist.
pub fn check_known(edit tx: Tx, ids: [Int]) {
  known = Set.of(tx.all<Int>("select id from {access.stations()} where id = any({ids})"))
  if ids.first_where(id => not known.has(id)) is some(id) {
    fail error.bad_request("there's no station {id}", code: "unknown_station")
  }
}

data StationView is Json {
  id: Id<Stations>,
  name: Text,
  docks: Int,
  available: Int,
  broken: Int,
  free_docks: Int,
  excess: Int,
}

spec fn shows(view: StationView, station: Station) -> Bool {
  view.id == Id<Stations>(station.id)
    and view.name == station.name
    and view.docks == station.docks
    and view.available == station.available()
    and view.broken == min(station.broken, station.docks)
    and view.free_docks == max(station.docks - station.working - station.broken, 0)
    and view.excess == max(station.working + station.broken - station.docks, 0)
}

fn Station.view(self) -> StationView {
  claim shows(result, self)

  // No rider is sent to a broken bicycle, or to its dock. No dock or bicycle goes uncounted.
  claim result.available <= @working
  claim if result.free_docks > 0 { @working + @broken + result.free_docks == @docks }
  claim result.available + result.broken + result.free_docks == @docks
  claim result.available + result.broken + result.excess == @working + @broken

  Stock { available, broken, free } = @stock()
  StationView {
    id: Id<Stations>(@id),
    name: @name,
    docks: @docks,
    available,
    broken,
    free_docks: free,
    excess: @excess(),
  }
}

fn list_stations(
  _: SignedIn<Bearer>,
  edit tx: Tx,
  _: Only<Paging>,
  paging: Paging,
) -> Page<StationView> {
  claim if succeeds {
    any Tx.page<Station>(_, _, _, _) returned page {
      result.items.size == page.items.size
        and every i, view in result.items { shows(view, page.items[i]) }
    }
  }

  page = tx.page<Station>(rows(), "id", paging.page())
  Page { items: page.items.map(station => station.view()), next: page.next }
}

fn show_station(_: SignedIn<Bearer>, edit tx: Tx, id: Int) -> StationView {
  claim if succeeds {
    any find(_, asked) returned station { asked == id and shows(result, station) }
  }

  find(edit tx, id).view()
}

data Details is Json { name: Name, docks: Docks }

fn add_station(planner: Planner, edit tx: Tx, new: Details) -> Created<StationView> {
  id = tx.execute_one<Int>("""
    insert into {access.stations_for(planner)} (name, docks) values ({new.name}, {new.docks})
    on conflict (name) do nothing returning id
    """)
    else fail name_taken()
  Created(find(edit tx, id).view())
}

fn change_station(
  planner: Planner,
  edit tx: Tx,
  id: Int,
  patch: http.Patch<Details>,
) -> StationView {
  station = find(edit tx, id)
  new = patch.applied_to(Details { name: station.name, docks: station.docks })
  namesake =
    tx.one<Int>("select id from {access.stations()} where name = {new.name} and id <> {id}")
  if namesake is not none { fail name_taken() }

  tx.must_change(
    "update {access.stations_for(planner)} set name = {new.name}, docks = {new.docks} where id = {id}"
  )
  find(edit tx, id).view()
}

fn name_taken() -> error.Error {
  error.conflict("another station has that name", code: "name_taken")
}
