// The roles, and a type of caller for each job. A handler that writes takes one of these first.
part of access

// The library knows a role by its position, and its staff are those from `planner` on.
pub type Role = dock | mechanic | surveyor | driver | planner
pub Role is Json
pub Role is Row

// A role that's added after `planner` could do all that a planner can.
claim every role: Role { (Int(role) >= Int(Role.planner)) == (role is :planner) }

// A planner who's making a change. To read, a handler takes the library's `Staff`.
pub check Planner { staff: Staff<Bearer> }

pub Planner is verbs.Caller<Bearer> {
  checks = []
  fn admit(take by: Staff<Bearer>, _: (), edit tx: Tx) -> Planner {
    claim succeeds == (hold_token returned _)

    hold_token(edit tx, http.caller_of_staff(by))
    Planner { staff: by }
  }
}

// A planner may do any job. Everyone else may only do their own.
fn may_act_as(role: Int, jobs: [Role]) -> Bool {
  role == Int(Role.planner) or jobs.any(job => role == Int(job))
}

fn refused_roles(jobs: [Role]) -> List<Str> {
  Role.all.filter(role => not may_act_as(Int(role), jobs)).map(role => role.name)
}

// A batch may be large, so the library also admits its sender before reading it, in no transaction.
// So `admit` can't hold a dock's token, and a dock can change nothing until it's a `HeldDock`.
pub check Dock { by: SignedIn<Bearer> }

pub Dock is verbs.Caller<Bearer> {
  checks = refused_roles([:dock])
  fn admit(take by: SignedIn<Bearer>, _: (), edit _tx: verbs.NoDatabase) -> Dock {
    claim succeeds == (by.role == Int(Role.dock) or by.role == Int(Role.planner))

    if not may_act_as(by.role, [:dock]) { fail error.forbidden() }
    Dock { by }
  }
}

pub check HeldDock {}

pub fn Dock.hold(self, edit tx: Tx) -> HeldDock {
  claim succeeds == (hold_token returned _)

  hold_token(edit tx, @by)
  HeldDock {}
}

pub check Mechanic {}

pub Mechanic is verbs.Caller<Bearer> {
  checks = refused_roles([:mechanic])
  fn admit(take by: SignedIn<Bearer>, _: (), edit tx: Tx) -> Mechanic {
    claim succeeds
      == ((by.role == Int(Role.mechanic) or by.role == Int(Role.planner))
        and hold_token never failed)
    claim if succeeds { hold_token returned _ }

    if not may_act_as(by.role, [:mechanic]) { fail error.forbidden() }
    hold_token(edit tx, by)
    Mechanic {}
  }
}

// Someone who works from a van.
pub check Crew {}

pub Crew is verbs.Caller<Bearer> {
  checks = refused_roles([:driver, :mechanic])
  fn admit(take by: SignedIn<Bearer>, _: (), edit tx: Tx) -> Crew {
    claim succeeds
      == ((by.role == Int(Role.driver)
          or by.role == Int(Role.mechanic)
          or by.role == Int(Role.planner))
        and hold_token never failed)
    claim if succeeds { hold_token returned _ }

    if not may_act_as(by.role, [:driver, :mechanic]) { fail error.forbidden() }
    hold_token(edit tx, by)
    Crew {}
  }
}

pub check Surveyor { pub readonly account_id: Int }

pub Surveyor is verbs.Caller<Bearer> {
  checks = refused_roles([:surveyor])
  fn admit(take by: SignedIn<Bearer>, _: (), edit tx: Tx) -> Surveyor {
    claim succeeds
      == ((by.role == Int(Role.surveyor) or by.role == Int(Role.planner))
        and hold_token never failed)
    claim if succeeds { hold_token returned _ }
    claim if succeeds { by.id.account_id == result.account_id }

    if not may_act_as(by.role, [:surveyor]) { fail error.forbidden() }
    hold_token(edit tx, by)
    Surveyor { account_id: by.id.account_id }
  }
}
