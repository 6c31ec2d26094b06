// Vans, and what they carry now.
import error
import json { Json }
import sql { Row }
import server/db { Page, Tx }
import server/http { Created, SignedIn }
import server/row_ids { Id }
import server/verbs { Verbs }
import ./access { Bearer, Planner, Vans }
import ./loading { Capacity }
import ./names { Name }
import ./options { Only, Paging }

pub fn add_routes(edit router: http.Router<Bearer>) {
  router.query("GET /vans", list_vans)
  router.query("GET /vans/:id", show_van)
  router.change("POST /vans", add_van)
  router.change("PATCH /vans/:id", change_van)
}

// A van, with counts of the bicycles that were last reported on it.
pub data Van is Json, Row {
  id: Id<Vans>,
  name: Name,
  capacity: Capacity,
  working: Size,
  broken: Size,
}

fn rows() -> sql.Rows<Van> {
  """
    select van.id, van.name, van.capacity, aboard.working, aboard.broken
    from {access.vans()}, lateral (
      select count(*) filter (where not bicycle.is_broken) as working,
        count(*) filter (where bicycle.is_broken) as broken
      from {access.bicycles()} where bicycle.van_id = van.id) aboard
    """
}

pub fn find(edit tx: Tx, id: Int) -> Van { error.found(tx.find<Van>(rows(), id)) }

// Unlike `find`, this doesn't read the load, so it doesn't conflict with reports of rides.
pub fn check_exists(edit tx: Tx, id: Int) {
  _ = error.found(tx.one<Int>("select id from {access.vans()} where id = {id}"))
}

fn list_vans(_: SignedIn<Bearer>, edit tx: Tx, _: Only<Paging>, paging: Paging) -> Page<Van> {
  tx.page<Van>(rows(), "id", paging.page())
}

fn show_van(_: SignedIn<Bearer>, edit tx: Tx, id: Int) -> Van { find(edit tx, id) }

data Details is Json { name: Name, capacity: Capacity }

fn add_van(planner: Planner, edit tx: Tx, new: Details) -> Created<Van> {
  id = tx.execute_one<Int>("""
    insert into {access.vans_for(planner)} (name, capacity) values ({new.name}, {new.capacity})
    on conflict (name) do nothing returning id
    """)
    else fail name_taken()
  Created(find(edit tx, id))
}

fn change_van(planner: Planner, edit tx: Tx, id: Int, patch: http.Patch<Details>) -> Van {
  van = find(edit tx, id)
  new = patch.applied_to(Details { name: van.name, capacity: van.capacity })
  namesake = tx.one<Int>("select id from {access.vans()} where name = {new.name} and id <> {id}")
  if namesake is not none { fail name_taken() }

  tx.must_change("""
    update {access.vans_for(planner)} set name = {new.name}, capacity = {new.capacity}
    where id = {id}
    """)
  find(edit tx, id)
}

fn name_taken() -> error.Error {
  error.conflict("another van has that name", code: "name_taken")
}
