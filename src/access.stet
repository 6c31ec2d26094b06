// Who is calling, and what they may change. A statement takes each table from one of these
// functions, and one that can write asks for the caller whose job that is.

import error
import json { Json }
import keys
import sql { Row }
import server/auth
import server/db { Tx }
import server/http { SignedIn, Staff }
import server/row_ids
import server/tables
import server/verbs

// ## Callers

// The library knows a role by its position, and its staff are those from `planner` on.
pub type Role = dock | mechanic | surveyor | driver | planner
pub Role is Json
pub Role is Row

// A role that's added after `planner` could do all that a planner can.
claim every role: Role { (Int(role) >= Int(Role.planner)) == (role is :planner) }

// The account that a request signed in to, and the token that it used. The admin's isn't stored.
pub type Bearer { account_id: Int, token_hash: [u8; 32]? }

// A planner who's making a change. To read, a handler takes the library's `Staff`.
pub check Planner { staff: Staff<Bearer> }

pub Planner is verbs.Caller<Bearer> {
  checks = []
  fn admit(take by: Staff<Bearer>, _: (), edit tx: Tx) -> Planner {
    claim succeeds == (hold_token returned _)

    hold_token(edit tx, http.caller_of_staff(by))
    Planner { staff: by }
  }
}

// A planner may do any job. Everyone else may only do their own.
fn may_act_as(role: Int, jobs: [Role]) -> Bool {
  role == Int(Role.planner) or jobs.any(job => role == Int(job))
}

fn refused_roles(jobs: [Role]) -> List<Str> {
  Role.all.filter(role => not may_act_as(Int(role), jobs)).map(role => role.name)
}

// A batch may be large, so the library also admits its sender before reading it, in no transaction.
// That's why `ledger_for_rides` holds a dock's token, and `admit` doesn't.
pub check Dock { by: SignedIn<Bearer> }

pub Dock is verbs.Caller<Bearer> {
  checks = refused_roles([:dock])
  fn admit(take by: SignedIn<Bearer>, _: (), edit _tx: verbs.NoDatabase) -> Dock {
    claim succeeds == (by.role == Int(Role.dock) or by.role == Int(Role.planner))

    if not may_act_as(by.role, [:dock]) { fail error.forbidden() }
    Dock { by }
  }
}

pub check Mechanic {}

pub Mechanic is verbs.Caller<Bearer> {
  checks = refused_roles([:mechanic])
  fn admit(take by: SignedIn<Bearer>, _: (), edit tx: Tx) -> Mechanic {
    claim succeeds
      == ((by.role == Int(Role.mechanic) or by.role == Int(Role.planner))
        and hold_token never failed)

    if not may_act_as(by.role, [:mechanic]) { fail error.forbidden() }
    hold_token(edit tx, by)
    Mechanic {}
  }
}

// Someone who works from a van.
pub check Crew {}

pub Crew is verbs.Caller<Bearer> {
  checks = refused_roles([:driver, :mechanic])
  fn admit(take by: SignedIn<Bearer>, _: (), edit tx: Tx) -> Crew {
    claim succeeds
      == ((by.role == Int(Role.driver)
          or by.role == Int(Role.mechanic)
          or by.role == Int(Role.planner))
        and hold_token never failed)

    if not may_act_as(by.role, [:driver, :mechanic]) { fail error.forbidden() }
    hold_token(edit tx, by)
    Crew {}
  }
}

pub check Surveyor { pub readonly account_id: Int }

pub Surveyor is verbs.Caller<Bearer> {
  checks = refused_roles([:surveyor])
  fn admit(take by: SignedIn<Bearer>, _: (), edit tx: Tx) -> Surveyor {
    claim succeeds
      == ((by.role == Int(Role.surveyor) or by.role == Int(Role.planner))
        and hold_token never failed)
    claim if succeeds { by.id.account_id == result.account_id }

    if not may_act_as(by.role, [:surveyor]) { fail error.forbidden() }
    hold_token(edit tx, by)
    Surveyor { account_id: by.id.account_id }
  }
}

// The first migration adds this account, which is a planner.
pub const admin_id = 1

data TokenOwner is Row { id: Int, role: Role }

// The admin's token is a setting. Every other is stored, as its hash.
pub fn sign_in(request: http.SignInRequest, admin_token: keys.Key) -> auth.SignIn<Bearer> {
  proof = auth.verify_key("ADMIN_TOKEN", request.bearer(), admin_token) catch e {
    return auth.key_unavailable(e)
  }

  if proof is not none {
    admin = Bearer { account_id: admin_id, token_hash: none }
    return auth.by_proof_lookup_with_id(proof, _ => :found(admin, Int(Role.planner)), account_of)
  }

  auth.by_hash_with_id(request.bearer(), find_by_token, account_of)
}

fn find_by_token(take hash: [u8; 32]) -> auth.LookupResult<Bearer> {
  owner = Accounts.whole().find_by_token<TokenOwner>("token_hash", hash) else return :unknown
  :found(Bearer { account_id: owner.id, token_hash: hash }, Int(owner.role))
}

fn account_of(bearer: Bearer) -> Text { "{bearer.account_id}" }

// ## Ended tokens
// A request signs in when its headers arrive, and may then wait for its body, its turn or a lock.
// So its token is looked up again when it does its work.

fn token_has_ended() -> error.Error { error.new(401, "sign in to do this") }

// For a replay, in the snapshot that it reads.
pub fn check_token(edit tx: Tx, by: SignedIn<Bearer>) {
  hash = by.id.token_hash else return
  _ = tx.one<Int>("select id from {Accounts.readable(by.owner())} where token_hash = {hash}")
    else fail token_has_ended()
}

// For a write, whose token then can't be ended until it has committed. If it was ended after the
// transaction began, `for share` conflicts with that, and the transaction is run again.
fn hold_token(edit tx: Tx, by: SignedIn<Bearer>) {
  hash = by.id.token_hash else return
  _ = tx.one<Int>("""
    select id from {Accounts.writable(by.owner())}
    where token_hash = {hash}
      and pg_advisory_xact_lock_shared(hashtextextended('token', {by.id.account_id})) is not null
    for share
    """)
    else fail token_has_ended()
}

// Waits for the writes that hold an account's token, and makes any more wait for this transaction.
// The row's own lock isn't enough, since Postgres lets new sharers go ahead of an update.
pub fn stop_writes_by(edit tx: Tx, account_id: Int) {
  _ = tx.one<Int>("select 1 from pg_advisory_xact_lock(hashtextextended('token', {account_id}))")
}

// False if the database can't say.
fn has_ended(caller: Bearer?) -> Bool {
  hash = caller?.token_hash else return false
  owner = find_by_token(hash) catch _ { return false }
  owner is :unknown
}

// The usual order of refusals, except that an ended token gets 401 in place of the answers that
// reach neither check above: any other refusal, a repeat's reply, and a read that had a body to
// wait for.
pub data EndedFirst {}

pub EndedFirst is http.Order<Bearer> {
  fn answer(
    self,
    edit arrived: http.Arrived<Bearer>,
    steps: http.OrderSteps<Bearer>,
  ) -> http.Response {
    arrived.require_path()
    route = arrived.require_route()
    (caller, has_body) = (arrived.caller(), arrived.request().has_body())
    reply = arrived.run(steps, route) catch refusal {
      fail if has_ended(caller) { token_has_ended() } else { refusal }
    }

    is_unchecked = if route.writes { reply.is_repeat } else { has_body }
    if is_unchecked and has_ended(caller) { fail token_has_ended() }
    reply
  }
}

// ## Tables

pub type Accounts {}

Accounts is tables.OfMember {
  name = "account"
  member_column = "id"
}

pub fn accounts(planner: Staff<Bearer>) -> sql.Rows<Accounts> {
  Accounts.whole().for_staff(planner).read_only()
}

pub fn accounts_for(planner: Planner) -> sql.Writable<Accounts, sql.Everyone> {
  Accounts.whole().for_staff(planner.staff)
}

pub type Stations {}
Stations is tables.Shared { name = "station" }

pub Stations is row_ids.Table {
  Key = Int
  fn column() -> row_ids.Column { Stations.whole().ids_in("id") }
}

pub fn stations() -> sql.Rows<Stations> { Stations.rows().read_only() }
pub fn stations_for(_: Planner) -> sql.Writable<Stations, sql.Everyone> { Stations.rows() }

pub type Bicycles {}
Bicycles is tables.Shared { name = "bicycle" }

pub fn bicycles() -> sql.Rows<Bicycles> { Bicycles.rows().read_only() }
pub fn bicycles_for(_: Mechanic) -> sql.Writable<Bicycles, sql.Everyone> { Bicycles.rows() }

pub type Movements {}
Movements is tables.Shared { name = "movement" }

pub fn movements() -> sql.Rows<Movements> { Movements.rows().read_only() }

// The right to add movements, and to put their bicycles where those leave them.
pub data Ledger {
  movements: sql.Writable<Movements, sql.Everyone>,
  bicycles: sql.Writable<Bicycles, sql.Everyone>,
}

fn ledger() -> Ledger {
  Ledger { movements: Movements.rows(), bicycles: Bicycles.rows() }
}

pub fn ledger_for_rides(edit tx: Tx, dock: Dock) -> Ledger {
  hold_token(edit tx, dock.by)
  ledger()
}

pub fn ledger_for_van_moves(_: Crew) -> Ledger { ledger() }

pub type Vans {}
Vans is tables.Shared { name = "van" }

pub Vans is row_ids.Table {
  Key = Int
  fn column() -> row_ids.Column { Vans.whole().ids_in("id") }
}

pub fn vans() -> sql.Rows<Vans> { Vans.rows().read_only() }
pub fn vans_for(_: Planner) -> sql.Writable<Vans, sql.Everyone> { Vans.rows() }

pub type Counts {}
Counts is tables.Shared { name = "turned_away" }

pub fn counts() -> sql.Rows<Counts> { Counts.rows().read_only() }

// Anyone's count may be replaced, but only in the caller's own name.
pub fn counts_for(surveyor: Surveyor) -> sql.Writable<Counts, sql.Everyone> {
  Counts.rows().restrict_to("true", after_write: "sent_by = {surveyor.account_id}")
}

pub type Calendar {}
Calendar is tables.Shared { name = "calendar" }

pub fn calendar() -> sql.Rows<Calendar> { Calendar.rows().read_only() }
pub fn calendar_for(_: Planner) -> sql.Writable<Calendar, sql.Everyone> { Calendar.rows() }

pub type Stops {}
Stops is tables.Shared { name = "stop" }

pub fn stops() -> sql.Rows<Stops> { Stops.rows().read_only() }
pub fn stops_for(_: Planner) -> sql.Writable<Stops, sql.Everyone> { Stops.rows() }
