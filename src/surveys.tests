import keys
import tasks
import server/scenarios { Reply, TestClient, anonymous }
import server/two_worlds
import ./scenes {
  count_turned_away, hire, hire_named, new_station, planner, stock_of, with_server, with_saved,
}

with scenarios, Keys, keys.KeyChecks = scenes.server_keys()

test "a count can be corrected, and doesn't change the stock" {
  with_server(() => {
    (quay, hill, surveyor) = (new_station("Quay", 5), new_station("Hill", 5), hire(:surveyor))
    _ = count_turned_away(surveyor, quay, "2027-03-01T08:00", "bicycle", 40)
    _ = count_turned_away(surveyor, quay, "2027-03-01T08:00", "bicycle", 4)
    _ = count_turned_away(surveyor, quay, "2027-03-01T08:30", "dock", 2)
    _ = count_turned_away(surveyor, hill, "2027-03-01T08:00", "bicycle", 9)

    listed = surveyor.get("/stations/{quay}/turned-away")
    expect listed.int_at("items.size") == 2
    expect listed.text_at("items.0.wanted") == "dock" and listed.int_at("items.1.people") == 4
    expect stock_of(quay) == (0, 0, 5)
  })
}

test "an impossible count is refused" {
  with_server(() => {
    (quay, surveyor) = (new_station("Quay", 5), hire(:surveyor))
    expect count_turned_away(surveyor, 99, "2027-03-01T08:00", "dock", 1).status() == 404
    expect count_turned_away(surveyor, quay, "2027-03-01T08:00", "dock", -1).status() == 400
    expect count_turned_away(surveyor, quay, "2027-03-01T08:00", "bus", 1).status() == 400
    expect count_turned_away(surveyor, quay, "2027-03-02T08:00", "dock", 1).status() == 400
    expect surveyor.get("/stations/{quay}/turned-away").int_at("items.size") == 0
  })
}

test "a count from the earliest time that can be written can be read back" {
  with_server(() => {
    (quay, surveyor) = (new_station("Quay", 5), hire(:surveyor))
    path = "/stations/{quay}/turned-away"
    expect count_turned_away(surveyor, quay, "0000-01-01T00:00", "dock", 1).status() == 200
    before_year_zero = `{"at":"0000-01-01T00:00:00+23:00","wanted":"dock","people":1}`
    expect surveyor.post(path, before_year_zero).status() == 400
    expect count_turned_away(surveyor, quay, "0000-01-01T00:00", "bicycle", 1).status() == 200

    first = surveyor.get("{path}?limit=1")
    expect first.text_at("items.0.at").starts_with("0000-01-01T00:00:00")
    expect surveyor.get("{path}?after={first.text_at("next")}").int_at("items.size") == 1
  })
}

// ## Who sent a count

const quays_counts: Str = "/stations/1/turned-away"
const by_admin: Str = `{"id":1,"name":"admin"}`
const by_ann: Str = `{"id":2,"name":"Ann"}`
const by_ben: Str = `{"id":3,"name":"Ben"}`

// Adds Quay, and returns Ann and Ben.
fn survey_team() -> (TestClient, TestClient) {
  _ = new_station("Quay", 10)
  (hire_named("Ann", :surveyor), hire_named("Ben", :surveyor))
}

// Each of these is for the same station, instant and need.
fn send(sender: TestClient, people: Int) -> Reply {
  count_turned_away(sender, 1, "2027-02-24T08:00", "bicycle", people)
}

// The people and the sender of each of Quay's counts, as a planner reads them.
fn on_record() -> List<(Int, Text)> {
  list = planner().get(quays_counts)
  List.filled_by(list.int_at("items.size"), i => {
    (list.int_at("items.{i}.people"), list.json_at("items.{i}.sent_by"))
  })
}

test "a planner sees who sent each count, and the sender's reply doesn't say" {
  with_server(() => {
    (ann, ben) = survey_team()
    expect send(ann, 4).body == `{"at":"2027-02-24T08:00:00.000Z","wanted":"bicycle","people":4}`
    expect count_turned_away(ben, 1, "2027-02-24T09:00", "dock", 2).body
      == `{"at":"2027-02-24T09:00:00.000Z","wanted":"dock","people":2}`
    _ = count_turned_away(ben, new_station("Hill", 10), "2027-02-24T08:00", "bicycle", 9)

    expect on_record() == [(2, by_ben), (4, by_ann)]
    expect hire(:planner).get(quays_counts).json_at("items.1")
      == `{"at":"2027-02-24T08:00:00.000Z","wanted":"bicycle","people":4,"sent_by":{"id":2,"name":"Ann"}}`
  })
}

test "a count belongs to whoever last saved it" {
  with_server(() => {
    (ann, ben) = survey_team()
    _ = (send(ann, 400), send(ben, 4))
    expect on_record() == [(4, by_ben)]
    expect send(ann, 10_001).status() == 400 and send(hire(:driver), 1).status() == 403
    expect on_record() == [(4, by_ben)]

    _ = send(ann, 4)
    expect on_record() == [(4, by_ann)]
    _ = send(planner(), 0)
    expect on_record() == [(0, by_admin)]
  })
}

test "a retry doesn't take a count back, and another account's key isn't a retry" {
  with_server(() => {
    (ann, ben) = survey_team()
    for sender in [ann, ben, ann] {
      expect send(sender.with_header("idempotency-key", "the-same-each-time"), 4).status() == 200
    }

    expect on_record() == [(4, by_ben)]
  })
}

test "no caller can name another sender" {
  with_server(() => {
    (ann, _) = survey_team()
    _ = send(ann, 4)
    for sender in [ann, planner()] {
      for other in [by_ben, "3", "null"] {
        body = `{"at":"2027-02-24T08:00:00Z","wanted":"bicycle","people":5,"sent_by":` + other + "}"
        expect sender.post(quays_counts, body).status() == 400
      }
    }

    expect on_record() == [(4, by_ann)]
  })
}

test "a count keeps its sender when their token is ended or replaced" {
  with_server(() => {
    _ = send(survey_team().0, 4)
    expect planner().delete("/accounts/2/token").status() == 204
    expect on_record() == [(4, by_ann)]
    expect planner().post("/accounts/2/token", "").status() == 201
    expect on_record() == [(4, by_ann)]
  })
}

test "of counts that are sent at once, the one that's kept has its own sender" {
  with_server(() => {
    (ann, ben) = survey_team()
    (senders, names) = ([planner(), ann, ben], [by_admin, by_ann, by_ben])
    replies = tasks.map_index(9, people => send(senders[people % 3], people))
    expect replies.all(reply => reply.status() == 200)

    [(people, sent_by)] = on_record() else panic("they replace each other")
    expect sent_by == names[people % 3]
  })
}

test "a count from before senders were kept has none until it's replaced" {
  rows: [Sql] = [
    "insert into station (name, docks) values ('Quay', 10)",
    "insert into turned_away values (1, '2027-02-24T08:00Z', 'bicycle', 5)",
  ]

  with_saved(rows, :before_senders, () => {
    (ann, ben) = (hire_named("Ann", :surveyor), hire_named("Ben", :surveyor))
    expect on_record() == [(5, "null")]
    expect not ann.get(quays_counts).contains("sent_by")
    target = planner().get("/stations/1/target")
    expect target.int_at("station.target") == 5

    _ = send(ben, 5)
    expect on_record() == [(5, by_ben)]
    expect planner().get("/stations/1/target").body == target.body
  })
}

test "everyone else gets a planner's pages, without the senders" {
  with_server(() => {
    (ann, ben) = survey_team()
    _ = (send(ann, 4), count_turned_away(ben, 1, "2027-02-24T08:00", "dock", 2))
    next = planner().get("{quays_counts}?limit=1").text_at("next")
    expect planner().get("{quays_counts}?after={next}").json_at("items.0.sent_by") == by_ann

    for reader in [ann, ben, hire(:dock), hire(:mechanic), hire(:driver)] {
      first = reader.get("{quays_counts}?limit=1")
      expect first.json_at("items")
        == `[{"at":"2027-02-24T08:00:00.000Z","wanted":"dock","people":2}]`
      expect first.text_at("next") == next
      expect reader.get("{quays_counts}?after={next}").json_at("items")
        == `[{"at":"2027-02-24T08:00:00.000Z","wanted":"bicycle","people":4}]`
    }
  })
}

test "only planners can tell who sent a count" {
  set_time_limit(5m)
  two_worlds.run(with_server, worlds => {
    (ann, ben) = survey_team()
    outsiders = [hire(:dock), hire(:mechanic), hire(:surveyor), hire(:driver), anonymous()]
    _ = worlds.secretly_either(owner: planner(), outsiders, () => send(ann, 4), () => send(ben, 4))
  })
}
