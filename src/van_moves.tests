// movements.tests has the moves that tie with other reports, or are outranked by them.
import keys
import server/scenarios
import ./scenes { hire, mark, move_van, planner, stock_of }
import ./town { quay, van, with_town }

with scenarios, Keys, keys.KeyChecks = scenes.server_keys()

// A van's working and broken bicycles.
fn load_of(van_id: Int) -> (Int, Int) {
  shown = planner().get("/vans/{van_id}")
  (shown.int_at("working"), shown.int_at("broken"))
}

test "a van brings bicycles from the depot, and takes a broken one back" {
  with_town(quay_docks: 5, () => {
    driver = hire(:driver)
    _ = move_van(driver, van, none, "2027-03-01T01:00", picked_up: [1, 2, 3])
    expect load_of(van) == (3, 0)

    _ = move_van(driver, van, quay, "2027-03-01T02:00", dropped_off: [1, 2])
    _ = mark(hire(:mechanic), 1, true)
    expect load_of(van) == (1, 0) and stock_of(quay) == (1, 1, 3)
    expect driver.get("/bicycles?van_id={van}").int_at("items.0.number") == 3

    _ = move_van(driver, van, quay, "2027-03-01T03:00", picked_up: [1], dropped_off: [3])
    expect load_of(van) == (0, 1) and stock_of(quay) == (2, 0, 3)

    _ = move_van(driver, van, none, "2027-03-01T04:00", dropped_off: [1])
    expect load_of(van) == (0, 0) and stock_of(quay) == (2, 0, 3)
  })
}

test "a move that makes no sense is refused" {
  with_town(quay_docks: 5, () => {
    driver = hire(:driver)
    expect move_van(driver, 99, quay, "2027-03-01T01:00", picked_up: [1]).status() == 404
    expect move_van(driver, van, 99, "2027-03-01T01:00", picked_up: [1]).status() == 400
    expect move_van(driver, van, quay, "2027-03-02T01:00", picked_up: [1]).status() == 400
    expect move_van(driver, van, quay, "2027-03-01T01:00", [1], [1]).status() == 400

    nowhere = driver.post("/vans/{van}/moves", `{"at":"2027-03-01T01:00:00Z","picked_up":[1]}`)
    expect nowhere.text_at("field") == "station_id"
    expect load_of(van) == (0, 0)
  })
}
