// A statement takes each table from one of these functions. One that can write asks for the caller
// whose job that is.
part of access

pub type Accounts {}

Accounts is tables.OfMember {
  name = "account"
  member_column = "id"
}

pub fn accounts(planner: Staff<Bearer>) -> sql.Rows<Accounts> {
  Accounts.whole().for_staff(planner).read_only()
}

pub fn accounts_for(planner: Planner) -> sql.Writable<Accounts, sql.Everyone> {
  Accounts.whole().for_staff(planner.staff)
}

pub type Stations {}
Stations is tables.Shared { name = "station" }

pub Stations is row_ids.Table {
  Key = Int
  fn column() -> row_ids.Column { Stations.whole().ids_in("id") }
}

pub fn stations() -> sql.Rows<Stations> { Stations.rows().read_only() }
pub fn stations_for(_: Planner) -> sql.Writable<Stations, sql.Everyone> { Stations.rows() }

pub type Bicycles {}
Bicycles is tables.Shared { name = "bicycle" }

pub fn bicycles() -> sql.Rows<Bicycles> { Bicycles.rows().read_only() }
pub fn bicycles_for(_: Mechanic) -> sql.Writable<Bicycles, sql.Everyone> { Bicycles.rows() }

pub type Movements {}
Movements is tables.Shared { name = "movement" }

pub fn movements() -> sql.Rows<Movements> { Movements.rows().read_only() }

// The right to add movements, and to put their bicycles where those leave them.
pub data Ledger {
  movements: sql.Writable<Movements, sql.Everyone>,
  bicycles: sql.Writable<Bicycles, sql.Everyone>,
}

fn ledger() -> Ledger {
  Ledger { movements: Movements.rows(), bicycles: Bicycles.rows() }
}

pub fn ledger_for_rides(_: HeldDock) -> Ledger { ledger() }
pub fn ledger_for_van_moves(_: Crew) -> Ledger { ledger() }

pub type Vans {}
Vans is tables.Shared { name = "van" }

pub Vans is row_ids.Table {
  Key = Int
  fn column() -> row_ids.Column { Vans.whole().ids_in("id") }
}

pub fn vans() -> sql.Rows<Vans> { Vans.rows().read_only() }
pub fn vans_for(_: Planner) -> sql.Writable<Vans, sql.Everyone> { Vans.rows() }

pub type Counts {}
Counts is tables.Shared { name = "turned_away" }

pub fn counts() -> sql.Rows<Counts> { Counts.rows().read_only() }

// Anyone's count may be replaced, but only in the caller's own name.
pub fn counts_for(surveyor: Surveyor) -> sql.Writable<Counts, sql.Everyone> {
  Counts.rows().restrict_to("true", after_write: "sent_by = {surveyor.account_id}")
}

pub type Calendar {}
Calendar is tables.Shared { name = "calendar" }

pub fn calendar() -> sql.Rows<Calendar> { Calendar.rows().read_only() }
pub fn calendar_for(_: Planner) -> sql.Writable<Calendar, sql.Everyone> { Calendar.rows() }

pub type Stops {}
Stops is tables.Shared { name = "stop" }

pub fn stops() -> sql.Rows<Stops> { Stops.rows().read_only() }
pub fn stops_for(_: Planner) -> sql.Writable<Stops, sql.Everyone> { Stops.rows() }
