import keys
import server/scenarios
import ./scenes { new_van, planner, with_server }

with scenarios, Keys, keys.KeyChecks = scenes.server_keys()

test "a planner adds and changes vans" {
  with_server(() => {
    (blue, _) = (new_van("Blue", 10), new_van("Red", 10))
    expect planner().post("/vans", `{"name":"Red","capacity":5}`).text_at("code") == "name_taken"
    expect planner().post("/vans", `{"name":"Green","capacity":0}`).status() == 400
    expect planner().patch("/vans/{blue}", `{"name":"Red"}`).text_at("code") == "name_taken"
    expect planner().patch("/vans/{blue}", `{"capacity":200}`).status() == 200
    expect planner().get("/vans").json_at("items.0")
      == `{"id":1,"name":"Blue","capacity":200,"working":0,"broken":0}`
  })
}
