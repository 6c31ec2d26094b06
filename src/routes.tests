// Every route of the server, for the tests that try them all. access.tests checks that none is
// missing.
import ./access { Role }

// A request that works, the roles besides planner that may send it, and the options that it takes.
pub data Case { route: Str, allowed: List<Role>, body: Str = "", options: List<Str> = [] }

pub fn every_route() -> List<Case> {
  everyone: List<Role> = [:dock, :mechanic, :surveyor, :driver]
  paging: List<Str> = ["after", "limit"]
  [
    Case { route: "POST /rides", allowed: [:dock], body: `{"reports":[]}` },
    Case { route: "PUT /bicycles/1/condition", allowed: [:mechanic], body: `{"is_broken":true}` },
    Case {
      route: "POST /stations/1/turned-away",
      allowed: [:surveyor],
      body: `{"at":"2027-03-01T08:00:00Z","wanted":"dock","people":1}`,
    },
    Case {
      route: "POST /vans/1/moves",
      allowed: [:driver, :mechanic],
      body: `{"station_id":1,"at":"2027-03-01T08:00:00Z","dropped_off":[1]}`,
    },
    Case { route: "GET /accounts", allowed: [], options: paging },
    Case { route: "POST /accounts", allowed: [], body: `{"name":"Ann","role":"planner"}` },
    Case { route: "POST /accounts/2/token", allowed: [] },
    Case { route: "DELETE /accounts/2/token", allowed: [] },
    Case { route: "POST /stations", allowed: [], body: `{"name":"Pier","docks":5}` },
    Case { route: "PATCH /stations/1", allowed: [], body: `{"docks":6}` },
    Case { route: "POST /vans", allowed: [], body: `{"name":"Red","capacity":5}` },
    Case { route: "PATCH /vans/1", allowed: [], body: `{"capacity":6}` },
    Case { route: "PUT /vans/1/route", allowed: [], body: `{"station_ids":[1]}` },
    Case { route: "PUT /calendar/2027-03-02", allowed: [], body: `{"kind":"rest"}` },
    Case { route: "GET /dock-advice", allowed: [], options: ["extra_docks"] },
    Case {
      route: "GET /bicycles",
      allowed: everyone,
      options: paging + ["station_id", "van_id", "is_broken"],
    },
    Case { route: "GET /bicycles/1", allowed: everyone },
    Case { route: "GET /calendar/2027-03-02", allowed: everyone },
    Case { route: "GET /stations", allowed: everyone, options: paging },
    Case { route: "GET /stations/1", allowed: everyone },
    Case { route: "GET /stations/1/target", allowed: everyone, options: ["date"] },
    Case { route: "GET /stations/1/turned-away", allowed: everyone, options: paging },
    Case { route: "GET /targets", allowed: everyone, options: paging + ["date"] },
    Case { route: "GET /vans", allowed: everyone, options: paging },
    Case { route: "GET /vans/1", allowed: everyone },
    Case {
      route: "GET /vans/1/plan",
      allowed: everyone,
      options: ["date", "from", "depot", "collect"],
    },
    Case { route: "GET /vans/1/route", allowed: everyone },
  ]
}

// Those that take turns.
pub const replays: [Str] = ["/dock-advice", "/targets", "/stations/1/target", "/vans/1/plan"]
