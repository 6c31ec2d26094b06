import keys
import server/scenarios
import ./scenes { count_turned_away, hire, new_station, stock_of, with_server }

with scenarios, Keys, keys.KeyChecks = scenes.server_keys()

test "a count can be corrected, and doesn't change the stock" {
  with_server(() => {
    (quay, hill, surveyor) = (new_station("Quay", 5), new_station("Hill", 5), hire(:surveyor))
    _ = count_turned_away(surveyor, quay, "2027-03-01T08:00", "bicycle", 40)
    _ = count_turned_away(surveyor, quay, "2027-03-01T08:00", "bicycle", 4)
    _ = count_turned_away(surveyor, quay, "2027-03-01T08:30", "dock", 2)
    _ = count_turned_away(surveyor, hill, "2027-03-01T08:00", "bicycle", 9)

    listed = surveyor.get("/stations/{quay}/turned-away")
    expect listed.int_at("items.size") == 2
    expect listed.text_at("items.0.wanted") == "dock" and listed.int_at("items.1.people") == 4
    expect stock_of(quay) == (0, 0, 5)
  })
}

test "an impossible count is refused" {
  with_server(() => {
    (quay, surveyor) = (new_station("Quay", 5), hire(:surveyor))
    expect count_turned_away(surveyor, 99, "2027-03-01T08:00", "dock", 1).status() == 404
    expect count_turned_away(surveyor, quay, "2027-03-01T08:00", "dock", -1).status() == 400
    expect count_turned_away(surveyor, quay, "2027-03-01T08:00", "bus", 1).status() == 400
    expect count_turned_away(surveyor, quay, "2027-03-02T08:00", "dock", 1).status() == 400
    expect surveyor.get("/stations/{quay}/turned-away").int_at("items.size") == 0
  })
}

test "a count from the earliest time that can be written can be read back" {
  with_server(() => {
    (quay, surveyor) = (new_station("Quay", 5), hire(:surveyor))
    path = "/stations/{quay}/turned-away"
    expect count_turned_away(surveyor, quay, "0000-01-01T00:00", "dock", 1).status() == 200
    before_year_zero = `{"at":"0000-01-01T00:00:00+23:00","wanted":"dock","people":1}`
    expect surveyor.post(path, before_year_zero).status() == 400
    expect count_turned_away(surveyor, quay, "0000-01-01T00:00", "bicycle", 1).status() == 200

    first = surveyor.get("{path}?limit=1")
    expect first.text_at("items.0.at").starts_with("0000-01-01T00:00:00")
    expect surveyor.get("{path}?after={first.text_at("next")}").int_at("items.size") == 1
  })
}
