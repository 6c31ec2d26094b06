import keys
import server/scenarios { anonymous }
import ./scenes { hire, planner, with_server }

with scenarios, Keys, keys.KeyChecks = scenes.server_keys()

test "only planners hand out tokens, and a new token ends the last one" {
  with_server(() => {
    driver = hire(:driver)
    expect anonymous().post("/accounts/2/token", "").status() == 401
    expect driver.post("/accounts/2/token", "").status() == 403
    expect planner().post("/accounts/2/token", "").status() == 201
    expect driver.post("/accounts/2/token", "").status() == 401
  })
}
