import keys
import server/scenarios { anonymous }
import ./scenes { hire, planner, with_server }

with scenarios, Keys, keys.KeyChecks = scenes.server_keys()

test "only planners hand out tokens, and a new token ends the last one" {
  with_server(() => {
    driver = hire(:driver)
    expect anonymous().post("/accounts/2/token", "").status() == 401
    expect driver.post("/accounts/2/token", "").status() == 403
    expect planner().post("/accounts/2/token", "").status() == 201
    expect driver.post("/accounts/2/token", "").status() == 401
  })
}

test "a planner finds someone who has left, and ends their token" {
  with_server(() => {
    mechanic = hire(:mechanic)
    expect planner().get("/accounts").json_at("items.1")
      == `{"id":2,"name":"mechanic","role":"mechanic"}`
    expect planner().delete("/accounts/2/token").status() == 204
    expect mechanic.get("/stations").status() == 401
    expect planner().delete("/accounts/99/token").status() == 404
  })
}
