// Where each bicycle is, and whether it's broken.
import error
import json { Json }
import sql { Row }
import server/db { Page, Tx }
import server/http { SignedIn }
import server/row
import server/verbs { Verbs }
import ./access { Bearer, Mechanic }
import ./movements { BicycleNumber }
import ./options { Only, Paging }

pub fn add_routes(edit router: http.Router<Bearer>) {
  router.read("GET /bicycles", list_bicycles)
  router.read("GET /bicycles/:number", show_bicycle)
  router.change("PUT /bicycles/:number/condition", set_condition)
}

pub data Bicycle is Row { number: Int, is_broken: Bool, station_id: Int?, van_id: Int? }
Bicycle is Json { writes_null = true }

data Filter is http.Query { station_id: Int? = none, van_id: Int? = none, is_broken: Bool? = none }

fn list_bicycles(
  _: SignedIn<Bearer>,
  _: Only<(Filter, Paging)>,
  filter: Filter,
  paging: Paging,
) -> Page<Bicycle> {
  var rows = access.bicycles()
  if filter.station_id is some(id) { rows = rows.where("station_id = {id}") }
  if filter.van_id is some(id) { rows = rows.where("van_id = {id}") }
  if filter.is_broken is some(is_broken) { rows = rows.where("is_broken = {is_broken}") }
  db.page<Bicycle>(rows, "number", paging.page())
}

fn show_bicycle(_: SignedIn<Bearer>, number: Int) -> Bicycle {
  error.found(db.one<Bicycle>("select * from {access.bicycles()} where number = {number}"))
}

// These are in no order.
pub fn find_all(edit tx: Tx, numbers: [Int]) -> List<Bicycle> {
  tx.all<Bicycle>("select * from {access.bicycles()} where number = any({numbers})")
}

// These two return numbers in no order. Asked for the lowest few, Postgres may go through every
// bicycle in the city.
pub fn broken_aboard(edit tx: Tx, van_id: Int) -> List<Int> {
  tx.all<Int>("select number from {access.bicycles()} where van_id = {van_id} and is_broken")
}

pub fn broken_at(edit tx: Tx, station_id: Int) -> List<Int> {
  tx.all<Int>(
    "select number from {access.bicycles()} where station_id = {station_id} and is_broken"
  )
}

data Condition is Json { is_broken: Bool }

// A bicycle that no report has named yet can be marked too, so that it's known to be broken when
// one does.
fn set_condition(
  mechanic: Mechanic,
  edit tx: Tx,
  number: BicycleNumber,
  new: Condition,
) -> Bicycle {
  row.required(tx.execute_one<Bicycle>("""
    insert into {access.bicycles_for(mechanic)} (number, is_broken) values ({number}, {new.is_broken})
    on conflict (number) do update set is_broken = excluded.is_broken returning *
    """))
}
