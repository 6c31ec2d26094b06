import json
import keys
import server/scenarios
import ./scenes { planner }
import ./town { quay, van, with_town }

with scenarios, Keys, keys.KeyChecks = scenes.server_keys()

type Named = station | van | account

// The status of the reply.
fn add(what: Named, name: Str) -> Int {
  body = json.object().put("name", name)
  reply = match what {
    :station => planner().post("/stations", body.put("docks", 10).finish())
    :van => planner().post("/vans", body.put("capacity", 10).finish())
    :account => planner().post("/accounts", body.put("role", "driver").finish())
  }

  reply.status()
}

test "a name has 1 to 100 characters of any kind, and only accounts may share one" {
  what = each(Named.all)
  with_town(() => {
    longest = "é".repeat(100)
    expect add(what, longest) == 201 and add(what, "  ") == 201
    expect add(what, "{longest}é") == 400 and add(what, "") == 400
    expect add(what, longest) == if what is :account { 201 } else { 409 }
  })
}

test "a van may have a station's name, and either may be given its own again" {
  with_town(() => {
    expect add(:van, "Quay") == 201
    expect planner().patch("/stations/{quay}", `{"name":"Quay"}`).status() == 200
    expect planner().patch("/vans/{van}", `{"name":"Blue"}`).status() == 200
  })
}
