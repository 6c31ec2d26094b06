// The record of every time that a bicycle left a place or came to one. A bicycle is wherever its
// latest movement left it, so reports may come late, twice or in any order, and one that's lost is
// made good by the bicycle's next.
import error
import json { Json }
import sql { Row }
import time
import server/db { Tx }
import ./access { Ledger }
import ./stations

// The number that's painted on a bicycle. JavaScript reads up to 15 digits exactly.
pub type BicycleNumber = Int where 1 <= it <= 999_999_999_999_999

pub type Kind = departure | ride_end | pickup | drop_off
pub Kind is Row { ride_end as "return" }

pub data Movement is Row {
  bicycle: BicycleNumber,
  at: Moment,
  kind: Kind,
  station_id: Int?,  // none for a van move at a depot or a workshop
  van_id: Int?,      // none for a ride
}

// The station and the van where it leaves its bicycle. One that's being ridden, or is at a depot,
// has neither.
pub fn Movement.place(self) -> (Int?, Int?) {
  match @kind {
    :departure => (none, none)
    :ride_end | :drop_off => (@station_id, none)
    :pickup => (none, @van_id)
  }
}

pub data Recorded is Json { recorded: Int, repeats: Int }

// How far a reporter's clock may be ahead of the server's.
const clock_tolerance = 5m

// A report from the future would outrank the true ones until its time came.
pub fn check_has_happened(at: Moment) {
  if at > Clock.now() + clock_tolerance {
    fail error.bad_request("{at} is in the future", code: "in_the_future")
  }

  // An offset can put a time before the year 0, where RFC 3339 can't write it back.
  if at.ms() < time.min_millis { fail error.bad_request("that time is before the year 0") }
}

data NewBicycle is Row { number: Int }

pub fn record(edit tx: Tx, ledger: Ledger, movements: [Movement]) -> Recorded {
  for movement in movements { check_has_happened(movement.at) }
  stations.check_known(edit tx, movements.filter_map(movement => movement.station_id))

  // Rows are added in order, so that two requests that share bicycles don't deadlock.
  in_order = movements.sorted_by(movement => (movement.bicycle, movement.at))
  var numbers = in_order.map(movement => Int(movement.bicycle))
  numbers.dedup()

  _ = tx.insert_all(ledger.bicycles, numbers.map(number => NewBicycle { number }), "do nothing")
  recorded = tx.insert_all(ledger.movements, in_order, "do nothing")
  update_places(edit tx, ledger, numbers)
  Recorded { recorded, repeats: movements.size - recorded }
}

const docks_it: Sql = "movement.docked_at is not null"
const is_pickup_at_depot: Sql = "movement.kind = 'pickup' and movement.station_id is null"
const is_drop_off_at_depot: Sql = "movement.kind = 'drop_off' and movement.station_id is null"
const is_pickup_at_station: Sql = "movement.kind = 'pickup' and movement.station_id is not null"

// Puts each bicycle where its latest movement leaves it.
//
// A driver may enter a night's work with one time, so movements at the same instant are taken for
// the steps of one journey, and the furthest along wins. From the last step back, those are one
// that docks the bicycle, a pickup at the depot, a drop-off at the depot, a pickup at a station and
// a departure. Any other tie goes to the higher id, so that it never matters which was sent first.
//
// The database checks each place by a rule of its own, so a new order needs a migration too.
fn update_places(edit tx: Tx, ledger: Ledger, numbers: [Int]) {
  tx.execute("""
    update {ledger.bicycles} set (station_id, van_id) = (
      select movement.docked_at, movement.loaded_on
      from {access.movements()} where movement.bicycle = bicycle.number
      order by movement.at desc,
        ({docks_it}) desc,
        ({is_pickup_at_depot}) desc,
        ({is_drop_off_at_depot}) desc,
        ({is_pickup_at_station}) desc,
        movement.docked_at desc, movement.loaded_on desc
      limit 1)
    where number = any({numbers})
    """)
}
