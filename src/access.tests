import keys
import server/scenarios { anonymous }
import ./scenes { hire, new_station, new_van, with_server }

with scenarios, Keys, keys.KeyChecks = scenes.server_keys()

// A request that works, and the roles besides planner that may send it.
data Case { route: Str, allowed: List<Role>, body: Str = "" }

fn every_route() -> List<Case> {
  everyone: List<Role> = [:dock, :mechanic, :surveyor, :driver]
  [
    Case { route: "POST /rides", allowed: [:dock], body: `{"reports":[]}` },
    Case { route: "PUT /bicycles/1/condition", allowed: [:mechanic], body: `{"is_broken":true}` },
    Case {
      route: "POST /stations/1/turned-away",
      allowed: [:surveyor],
      body: `{"at":"2027-03-01T08:00:00Z","wanted":"dock","people":1}`,
    },
    Case {
      route: "POST /vans/1/moves",
      allowed: [:driver, :mechanic],
      body: `{"station_id":1,"at":"2027-03-01T08:00:00Z","dropped_off":[1]}`,
    },
    Case { route: "GET /accounts", allowed: [] },
    Case { route: "POST /accounts", allowed: [], body: `{"name":"Ann","role":"planner"}` },
    Case { route: "POST /accounts/1/token", allowed: [] },
    Case { route: "DELETE /accounts/1/token", allowed: [] },
    Case { route: "POST /stations", allowed: [], body: `{"name":"Hill","docks":5}` },
    Case { route: "PATCH /stations/1", allowed: [], body: `{"docks":6}` },
    Case { route: "POST /vans", allowed: [], body: `{"name":"Red","capacity":5}` },
    Case { route: "PATCH /vans/1", allowed: [], body: `{"capacity":6}` },
    Case { route: "PUT /vans/1/route", allowed: [], body: `{"station_ids":[1]}` },
    Case { route: "PUT /calendar/2027-03-02", allowed: [], body: `{"kind":"rest"}` },
    Case { route: "GET /dock-advice", allowed: [] },
    Case { route: "GET /bicycles", allowed: everyone },
    Case { route: "GET /bicycles/1", allowed: everyone },
    Case { route: "GET /calendar/2027-03-02", allowed: everyone },
    Case { route: "GET /stations", allowed: everyone },
    Case { route: "GET /stations/1", allowed: everyone },
    Case { route: "GET /stations/1/target", allowed: everyone },
    Case { route: "GET /stations/1/turned-away", allowed: everyone },
    Case { route: "GET /targets", allowed: everyone },
    Case { route: "GET /vans", allowed: everyone },
    Case { route: "GET /vans/1", allowed: everyone },
    Case { route: "GET /vans/1/plan", allowed: everyone },
    Case { route: "GET /vans/1/route", allowed: everyone },
  ]
}

test "each route is open to the roles whose job it is, and to nobody else" {
  with_server(() => {
    _ = (new_station("Quay", 5), new_van("Blue", 5))
    clients = Role.all.map(role => hire(role))
    for case in every_route() {
      (method, rest) = case.route.cut(' ')
      path = rest else panic("each route has a path")
      expect anonymous().call(method, path, case.body).status() == 401
      for i, role in Role.all {
        status = clients[i].call(method, path, case.body).status()
        if role is :planner or case.allowed.has(role) {
          expect 200 <= status <= 204
        } else {
          expect status == 403
        }
      }
    }
  })
}
