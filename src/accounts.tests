import keys
import server/scenarios { anonymous }
import server/test_db
import server/two_worlds
import ./scenes { hire, planner, with_server }

with scenarios, Keys, keys.KeyChecks = scenes.server_keys()

test "only planners hand out tokens, and a new token ends the last one" {
  with_server(() => {
    driver = hire(:driver)
    expect anonymous().post("/accounts/2/token", "").status() == 401
    expect driver.post("/accounts/2/token", "").status() == 403
    expect planner().post("/accounts/2/token", "").status() == 201
    expect driver.post("/accounts/2/token", "").status() == 401
  })
}

test "a planner finds someone who has left, and ends their token" {
  with_server(() => {
    mechanic = hire(:mechanic)
    expect planner().get("/accounts").json_at("items.1")
      == `{"id":2,"name":"mechanic","role":"mechanic"}`
    expect planner().delete("/accounts/2/token").status() == 204
    expect mechanic.get("/stations").status() == 401
    expect planner().delete("/accounts/99/token").status() == 404
  })
}

test "only planners can tell who has an account" {
  set_time_limit(5m)
  two_worlds.run(with_server, worlds => {
    outsiders = [hire(:dock), hire(:mechanic), hire(:surveyor), hire(:driver), anonymous()]
    _ = worlds.secretly(owner: planner(), outsiders, () => {
      planner().post("/accounts", `{"name":"Ann","role":"driver"}`)
    })
  })
}

test "a token is shown once, and isn't stored" {
  with_server(() => {
    _ = hire(:driver)
    repeater = planner().with_header("idempotency-key", "the-same-each-time")
    token = repeater.post("/accounts/2/token", "").text_at("token")
    expect not repeater.post("/accounts/2/token", "").contains(token)
    expect not planner().get("/accounts").contains(token)
    expect test_db.read_rows().all(row => not row.value.contains(token))
  })
}
