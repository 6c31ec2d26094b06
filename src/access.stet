// Who is calling, and what they may change. A statement takes each table from one of these
// functions, and one that can write asks for the caller whose job that is.

import error
import json { Json }
import keys
import sql { Row }
import server/auth
import server/http { SignedIn, Staff }
import server/row_ids
import server/tables
import server/verbs

// ## Callers

// The library knows a role by its position, and its staff are those from `planner` on.
pub type Role = dock | mechanic | surveyor | driver | planner
pub Role is Json
pub Role is Row

// A role that's added after `planner` could do all that a planner can.
claim every role: Role { (Int(role) >= Int(Role.planner)) == (role is :planner) }

pub type Planner = Staff<Text>

// A planner may do any job. Everyone else may only do their own.
fn may_act_as(role: Int, jobs: [Role]) -> Bool {
  role == Int(Role.planner) or jobs.any(job => role == Int(job))
}

fn refused_roles(jobs: [Role]) -> List<Str> {
  Role.all.filter(role => not may_act_as(Int(role), jobs)).map(role => role.name)
}

pub check Dock {}

pub Dock is verbs.Caller<Text> {
  checks = refused_roles([:dock])
  fn admit(take by: SignedIn<Text>, _: (), edit _tx: verbs.NoDatabase) -> Dock {
    claim succeeds == (by.role == Int(Role.dock) or by.role == Int(Role.planner))

    if not may_act_as(by.role, [:dock]) { fail error.forbidden() }
    Dock {}
  }
}

pub check Mechanic {}

pub Mechanic is verbs.Caller<Text> {
  checks = refused_roles([:mechanic])
  fn admit(take by: SignedIn<Text>, _: (), edit _tx: verbs.NoDatabase) -> Mechanic {
    claim succeeds == (by.role == Int(Role.mechanic) or by.role == Int(Role.planner))

    if not may_act_as(by.role, [:mechanic]) { fail error.forbidden() }
    Mechanic {}
  }
}

// Someone who works from a van.
pub check Crew {}

pub Crew is verbs.Caller<Text> {
  checks = refused_roles([:driver, :mechanic])
  fn admit(take by: SignedIn<Text>, _: (), edit _tx: verbs.NoDatabase) -> Crew {
    claim succeeds
      == (by.role == Int(Role.driver)
        or by.role == Int(Role.mechanic)
        or by.role == Int(Role.planner))

    if not may_act_as(by.role, [:driver, :mechanic]) { fail error.forbidden() }
    Crew {}
  }
}

pub check Surveyor { pub readonly account_id: Int }

pub Surveyor is verbs.Caller<Text> {
  checks = refused_roles([:surveyor])
  fn admit(take by: SignedIn<Text>, _: (), edit _tx: verbs.NoDatabase) -> Surveyor {
    claim succeeds == (by.role == Int(Role.surveyor) or by.role == Int(Role.planner))
    claim if succeeds { by.id.to_int() == result.account_id }

    if not may_act_as(by.role, [:surveyor]) { fail error.forbidden() }
    Surveyor { account_id: by.id.to_int() else panic("sign_in gives an account's number") }
  }
}

// The first migration adds this account, which is a planner.
pub const admin_id = 1

data TokenOwner is Row { id: Int, role: Role }

// The admin's token is a setting. Every other is stored, as its hash.
pub fn sign_in(request: http.SignInRequest, admin_token: keys.Key) -> auth.SignIn<Text> {
  proof = auth.verify_key("ADMIN_TOKEN", request.bearer(), admin_token) catch e {
    return auth.key_unavailable(e)
  }

  if proof is not none {
    return auth.by_proof_lookup(proof, _ => :found("{admin_id}", Int(Role.planner)))
  }

  auth.by_hash(request.bearer(), hash => {
    owner = Accounts.whole().find_by_token<TokenOwner>("token_hash", hash) else return :unknown
    :found("{owner.id}", Int(owner.role))
  })
}

// ## Tables

pub type Accounts {}

Accounts is tables.OfMember {
  name = "account"
  member_column = "id"
}

pub fn accounts_for(planner: Planner) -> sql.Writable<Accounts, sql.Everyone> {
  Accounts.whole().for_staff(planner)
}

pub type Stations {}
Stations is tables.Shared { name = "station" }

pub Stations is row_ids.Table {
  Key = Int
  fn column() -> row_ids.Column { Stations.whole().ids_in("id") }
}

pub fn stations() -> sql.Rows<Stations> { Stations.rows().read_only() }
pub fn stations_for(_: Planner) -> sql.Writable<Stations, sql.Everyone> { Stations.rows() }

pub type Bicycles {}
Bicycles is tables.Shared { name = "bicycle" }

pub fn bicycles() -> sql.Rows<Bicycles> { Bicycles.rows().read_only() }
pub fn bicycles_for(_: Mechanic) -> sql.Writable<Bicycles, sql.Everyone> { Bicycles.rows() }

pub type Movements {}
Movements is tables.Shared { name = "movement" }

pub fn movements() -> sql.Rows<Movements> { Movements.rows().read_only() }

// The right to add movements, and to put their bicycles where those leave them.
pub data Ledger {
  movements: sql.Writable<Movements, sql.Everyone>,
  bicycles: sql.Writable<Bicycles, sql.Everyone>,
}

fn ledger() -> Ledger {
  Ledger { movements: Movements.rows(), bicycles: Bicycles.rows() }
}

pub fn ledger_for_rides(_: Dock) -> Ledger { ledger() }
pub fn ledger_for_van_moves(_: Crew) -> Ledger { ledger() }

pub type Vans {}
Vans is tables.Shared { name = "van" }

pub Vans is row_ids.Table {
  Key = Int
  fn column() -> row_ids.Column { Vans.whole().ids_in("id") }
}

pub fn vans() -> sql.Rows<Vans> { Vans.rows().read_only() }
pub fn vans_for(_: Planner) -> sql.Writable<Vans, sql.Everyone> { Vans.rows() }

pub type Counts {}
Counts is tables.Shared { name = "turned_away" }

pub fn counts() -> sql.Rows<Counts> { Counts.rows().read_only() }

// Anyone's count may be replaced, but only in the caller's own name.
pub fn counts_for(surveyor: Surveyor) -> sql.Writable<Counts, sql.Everyone> {
  Counts.rows().restrict_to("true", after_write: "sent_by = {surveyor.account_id}")
}

pub type Calendar {}
Calendar is tables.Shared { name = "calendar" }

pub fn calendar() -> sql.Rows<Calendar> { Calendar.rows().read_only() }
pub fn calendar_for(_: Planner) -> sql.Writable<Calendar, sql.Everyone> { Calendar.rows() }

pub type Stops {}
Stops is tables.Shared { name = "stop" }

pub fn stops() -> sql.Rows<Stops> { Stops.rows().read_only() }
pub fn stops_for(_: Planner) -> sql.Writable<Stops, sql.Everyone> { Stops.rows() }
