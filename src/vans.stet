// Vans, what they carry now, and the moves that their drivers report.
import error
import json { Json }
import sql { Row }
import server/db { Page, Tx }
import server/http { Created, SignedIn }
import server/row_ids { Id }
import server/verbs { Verbs }
import ./access { Bearer, Crew, Planner, Vans }
import ./bicycles
import ./database { Paging }
import ./loading { Capacity }
import ./movements { BicycleNumber, Movement, Recorded }
import ./options { Only }
import ./stations { Name }

pub fn add_routes(edit router: http.Router<Bearer>) {
  router.query("GET /vans", list_vans)
  router.query("GET /vans/:id", show_van)
  router.change("POST /vans", add_van)
  router.change("PATCH /vans/:id", change_van)
  router.change("POST /vans/:id/moves", report_move)
}

// A van, with counts of the bicycles that were last reported on it.
pub data Van is Json, Row {
  id: Id<Vans>,
  name: Name,
  capacity: Capacity,
  working: Size,
  broken: Size,
}

fn rows() -> sql.Rows<Van> {
  """
    select van.id, van.name, van.capacity, aboard.working, aboard.broken
    from {access.vans()}, lateral (
      select count(*) filter (where not bicycle.is_broken) as working,
        count(*) filter (where bicycle.is_broken) as broken
      from {access.bicycles()} where bicycle.van_id = van.id) aboard
    """
}

pub fn find(edit tx: Tx, id: Int) -> Van { error.found(tx.find<Van>(rows(), id)) }

// Unlike `find`, this doesn't read the load, so it doesn't conflict with reports of rides.
pub fn check_exists(edit tx: Tx, id: Int) {
  _ = error.found(tx.one<Int>("select id from {access.vans()} where id = {id}"))
}

fn list_vans(_: SignedIn<Bearer>, edit tx: Tx, _: Only<Paging>, paging: Paging) -> Page<Van> {
  tx.page<Van>(rows(), "id", paging.page())
}

fn show_van(_: SignedIn<Bearer>, edit tx: Tx, id: Int) -> Van { find(edit tx, id) }

data Details is Json { name: Name, capacity: Capacity }

fn add_van(planner: Planner, edit tx: Tx, new: Details) -> Created<Van> {
  id = tx.execute_one<Int>("""
    insert into {access.vans_for(planner)} (name, capacity) values ({new.name}, {new.capacity})
    on conflict (name) do nothing returning id
    """)
    else fail name_taken()
  Created(find(edit tx, id))
}

fn change_van(planner: Planner, edit tx: Tx, id: Int, patch: http.Patch<Details>) -> Van {
  van = find(edit tx, id)
  new = patch.applied_to(Details { name: van.name, capacity: van.capacity })
  namesake = tx.one<Int>("select id from {access.vans()} where name = {new.name} and id <> {id}")
  if namesake is not none { fail name_taken() }

  tx.must_change("""
    update {access.vans_for(planner)} set name = {new.name}, capacity = {new.capacity}
    where id = {id}
    """)
  find(edit tx, id)
}

fn name_taken() -> error.Error {
  error.conflict("another van has that name", code: "name_taken")
}

type Bicycles = List<BicycleNumber> where it.size <= 1000

data Move is Json {
  // This has to be sent, so that a move at a station is never taken for one at the depot, which is
  // null.
  station_id: Int??,
  at: Moment,
  picked_up: Bicycles = [],
  dropped_off: Bicycles = [],
}

// `outranked` has the move's bicycles that other reports have left somewhere else, lowest first.
data MoveRecorded is Json { recorded: Int, repeats: Int, outranked: List<Int> }

// A move has already happened, so it's recorded even if it doesn't match the plan or the stock.
fn report_move(crew: Crew, edit tx: Tx, id: Int, move: Move) -> MoveRecorded {
  check_exists(edit tx, id)
  station_id = error.check_field("station_id", move.station_id, "is needed, and is null at a depot")
  if move.picked_up.first_where(number => move.dropped_off.has(number)) is some(number) {
    fail error.bad_request("bicycle {number} is both picked up and dropped off")
  }

  pickups = move.picked_up.map(bicycle => Movement {
    bicycle,
    at: move.at,
    kind: :pickup,
    station_id,
    van_id: id,
  })

  drop_offs = move.dropped_off.map(bicycle => Movement {
    bicycle,
    at: move.at,
    kind: :drop_off,
    station_id,
    van_id: id,
  })

  moved = pickups + drop_offs
  Recorded { recorded, repeats } =
    movements.record(edit tx, access.ledger_for_van_moves(crew), moved)

  on_record = bicycles.find_all(edit tx, moved.map(each => Int(each.bicycle)))
  elsewhere = on_record.filter(bicycle => {
    if move.picked_up.any(number => number == bicycle.number) { return bicycle.van_id != id }
    bicycle.station_id != station_id or bicycle.van_id is not none
  })

  MoveRecorded { recorded, repeats, outranked: elsewhere.map(bicycle => bicycle.number).sorted() }
}
