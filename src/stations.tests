import keys
import server/scenarios
import ./scenes { planner, with_server }

with scenarios, Keys, keys.KeyChecks = scenes.server_keys()

test "a station needs a name of its own, and a possible number of docks" {
  with_server(() => {
    added = planner().post("/stations", `{"name":"Quay","docks":12}`)
    expect added.status() == 201 and added.int_at("docks") == 12
    expect planner().post("/stations", `{"name":"Quay","docks":3}`).text_at("code") == "name_taken"
    expect planner().post("/stations", `{"name":"Hill","docks":-1}`).status() == 400
    expect planner().post("/stations", `{"name":"Hill","docks":501}`).status() == 400
    expect planner().post("/stations", `{"name":"","docks":3}`).status() == 400
  })
}
