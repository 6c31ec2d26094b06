// Drivers report what their vans pick up and drop off.
import error
import json { Json }
import server/db { Tx }
import server/http
import server/verbs { Verbs }
import ./access { Bearer, Crew }
import ./bicycles { Bicycle }
import ./movements { BicycleNumber, Kind, Movement, Recorded }
import ./vans

pub fn add_routes(edit router: http.Router<Bearer>) {
  router.change("POST /vans/:id/moves", report_move)
}

type Bicycles = List<BicycleNumber> where it.size <= 1000

data Move is Json {
  // This has to be sent, so that a move at a station is never taken for one at the depot, which is
  // null.
  station_id: Int??,
  at: Moment,
  picked_up: Bicycles = [],
  dropped_off: Bicycles = [],
}

// The move's station, or none at a depot. It refuses a move that makes no sense.
fn Move.checked_station(self) -> Int? {
  station_id = error.check_field("station_id", @station_id, "is needed, and is null at a depot")
  if @picked_up.first_where(number => @dropped_off.has(number)) is some(number) {
    fail error.bad_request("bicycle {number} is both picked up and dropped off")
  }

  station_id
}

fn Move.movements(self, van_id: Int, station_id: Int?) -> List<Movement> {
  kinds = @picked_up.map(bicycle => (bicycle, Kind.pickup))
    + @dropped_off.map(bicycle => (bicycle, Kind.drop_off))
  kinds.map(((bicycle, kind)) => Movement { bicycle, at: @at, kind, station_id, van_id })
}

// The bicycles that aren't on record where their movements leave them, lowest first.
fn outranked(moved: [Movement], on_record: [Bicycle]) -> List<Int> {
  left_at = Map.of(moved, movement => (Int(movement.bicycle), movement.place()))
  elsewhere =
    on_record.filter(bicycle => left_at[bicycle.number] != (bicycle.station_id, bicycle.van_id))
  elsewhere.map(bicycle => bicycle.number).sorted()
}

data MoveRecorded is Json { recorded: Int, repeats: Int, outranked: List<Int> }

// A move has already happened, so it's recorded even if it doesn't match the plan or the stock.
fn report_move(crew: Crew, edit tx: Tx, id: Int, move: Move) -> MoveRecorded {
  vans.check_exists(edit tx, id)
  moved = move.movements(id, move.checked_station())
  Recorded { recorded, repeats } =
    movements.record(edit tx, access.ledger_for_van_moves(crew), moved)

  on_record = bicycles.find_all(edit tx, moved.map(movement => Int(movement.bicycle)))
  MoveRecorded { recorded, repeats, outranked: outranked(moved, on_record) }
}
