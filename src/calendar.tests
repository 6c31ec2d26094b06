import keys
import server/scenarios
import ./scenes { planner, with_server }

with scenarios, Keys, keys.KeyChecks = scenes.server_keys()

test "a planner marks a holiday, and takes that back" {
  with_server(() => {
    expect planner().get("/calendar/2027-03-02").body == `{"date":"2027-03-02","kind":"working"}`
    expect planner().put("/calendar/2027-03-02", `{"kind":"rest"}`).status() == 200
    expect planner().get("/calendar/2027-03-02").text_at("kind") == "rest"
    expect planner().get("/calendar/2027-03-03").text_at("kind") == "working"

    _ = planner().put("/calendar/2027-03-02", `{"kind":"working"}`)
    expect planner().get("/calendar/2027-03-02").text_at("kind") == "working"
  })
}

test "odd dates get an answer" {
  with_server(() => {
    expect planner().get("/calendar/2027-02-30").status() == 404
    expect planner().get("/calendar/9999-12-31").status() == 200
    expect planner().get("/calendar/0000-01-01").status() == 400  // Postgres has no year 0.
  })
}
