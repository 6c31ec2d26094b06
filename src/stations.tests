import keys
import server/scenarios
import ./scenes { new_station, hire, planner, with_server }

with scenarios, Keys, keys.KeyChecks = scenes.server_keys()

test "a station needs a name of its own, and a possible number of docks" {
  with_server(() => {
    added = planner().post("/stations", `{"name":"Quay","docks":12}`)
    expect added.status() == 201 and added.int_at("docks") == 12
    expect planner().post("/stations", `{"name":"Quay","docks":3}`).text_at("code") == "name_taken"
    expect planner().post("/stations", `{"name":"Hill","docks":-1}`).status() == 400
    expect planner().post("/stations", `{"name":"Hill","docks":501}`).status() == 400
    expect planner().post("/stations", `{"name":"","docks":3}`).status() == 400
  })
}

test "a new station is empty, and the list comes in pages" {
  with_server(() => {
    (quay, hill, driver) = (new_station("Quay", 12), new_station("Hill", 3), hire(:driver))
    expect driver.get("/stations/{quay}").body
      == `{"id":1,"name":"Quay","docks":12,"available":0,"broken":0,"free_docks":12,"excess":0}`
    expect driver.get("/stations/99").status() == 404

    first = driver.get("/stations?limit=1")
    expect first.int_at("items.size") == 1 and first.int_at("items.0.id") == quay
    expect driver.get("/stations?after={first.text_at("next")}").int_at("items.0.id") == hill
  })
}

test "a planner renames a station, or changes its docks" {
  with_server(() => {
    (quay, _) = (new_station("Quay", 12), new_station("Hill", 3))
    changed = planner().patch("/stations/{quay}", `{"docks":20}`)
    expect changed.int_at("free_docks") == 20 and changed.text_at("name") == "Quay"
    expect planner().patch("/stations/{quay}", `{"name":"Pier"}`).int_at("docks") == 20
    expect planner().patch("/stations/{quay}", `{"name":"Hill"}`).text_at("code") == "name_taken"
    expect planner().patch("/stations/{quay}", `{"docks":501}`).status() == 400
    expect planner().patch("/stations/99", `{"docks":5}`).status() == 404
  })
}
