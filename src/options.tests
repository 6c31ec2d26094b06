import keys
import server/scenarios { Reply, TestClient, anonymous }
import ./routes { Case, every_route }
import ./scenes { hire, planner }
import ./town {
  Planned, found_empty, found_full, hill, numbered, plan, put_aboard, put_at, quay, stops,
  with_town,
}

with scenarios, Keys, keys.KeyChecks = scenes.server_keys()

// Every option that any route takes, with a value that works.
const sample_options: [(Str, Str)] = [
  ("after", ""),
  ("limit", "1"),
  ("date", "2027-03-02"),
  ("from", "1"),
  ("depot", "1"),
  ("collect", "1"),
  ("extra_docks", "1"),
  ("station_id", "1"),
  ("van_id", "1"),
  ("is_broken", "true"),
]

fn ask(case: Case, query: Str, client: TestClient? = none) -> Reply {
  (client else planner()).get("{case.route.trim_prefix("GET ")}?{query}")
}

fn is_refusal_of(reply: Reply, name: Str) -> Bool {
  reply.status() == 400 and reply.text_at("error").contains(name)
}

test "a route takes its own options, with a value each, and refuses any other by name" {
  with_town(() => {
    for case in every_route().filter(case => not case.options.is_empty()) {
      for (name, value) in sample_options {
        is_taken = case.options.has(name)
        reply = ask(case, "{name}={value}")
        expect if is_taken { reply.status() == 200 } else { is_refusal_of(reply, name) }

        for empty in [ask(case, name), ask(case, "{name}=")] {
          expect if is_taken and name == "after" {
            empty.body == ask(case, "").body
          } else {
            is_refusal_of(empty, name)
          }
        }

        // Nor is a value ignored for being blank or repeated, or because its name is escaped.
        expect ask(case, "{name}=+").status() == 400
          and ask(case, "{name}=1&{name}=2").status() == 400
        expect ask(case, "%{name[0].hex(2)}{name[1..]}=nonsense").status() == 400
      }
    }
  })
}

// So a route that reads a query can't be left out of the test above.
test "a route that's listed with no options has none" {
  with_town(() => {
    put_at(quay, [1])
    nonsense = sample_options.map(((name, _)) => "{name}=nonsense").join("&")
    for case in every_route()
        .filter(case => case.route.starts_with("GET") and case.options.is_empty()) {
      expect ask(case, nonsense).body == ask(case, "").body
    }
  })
}

test "an option with any letter left out, added or changed is refused" (
  choice: u8,
  at: u8,
  is_dropping: Bool,
  added: Char?,
) {
  set_time_limit(5m)
  cases = every_route().filter(case => not case.options.is_empty())
  case = cases[Int(choice) % cases.size]
  with_town(() => {
    own = sample_options.filter(((name, _)) => case.options.has(name))
    for (name, value) in own {
      cut = Int(at) % name.size
      var typo = "{name[..cut]}"
      if added is some(letter) { typo.push_char(letter) }
      typo.add(name[if is_dropping { cut + 1 } else { cut }..])
      if case.options.has(typo) { continue }

      expect ask(case, "{name}={value}&{typo.percent_encode()}={value}").status() == 400
    }
  })
}

test "a caller who may not use a route is told that, whatever its options" {
  with_town(() => {
    driver = hire(:driver)
    for case in every_route().filter(case => not case.options.is_empty()) {
      expect ask(case, "typo=1", anonymous()).status() == 401
      expect ask(case, "typo=1", driver).status()
        == if case.allowed.has(:driver) { 400 } else { 403 }
    }
  })
}

test "a mistyped option gets no plan, and no list" {
  with_town(() => {
    put_aboard([21])
    put_at(quay, numbered(1, 3))
    found_full(quay, 10)
    found_empty(hill, 4)
    expect stops("?from={hill}") == [Planned { drop_off: 1, failures_saved: 1 }]

    for query in ["form=2", "from=", "from", "date=", "Depot=2", "from=2&colect=2", "date=&from="] {
      expect (query, plan("?{query}").status()) == (query, 400)
    }

    for path in [
      "/bicycles?station=2", "/bicycles?station_id=", "/bicycles?is_broken=", "/stations?limt=1",
      "/stations/1/target?dat=2027-02-03", "/dock-advice?extra=3",
    ] {
      expect (path, planner().get(path).status()) == (path, 400)
    }

    expect hire(:driver).get("/dock-advice?extra=3").status() == 403
    expect planner().get("/bicycles?station_id=1&limit=1").int_at("items.size") == 1
    expect planner().get("/stations?after=").int_at("items.size") == 2

    targets = planner().get("/targets?limit=1")
    expect targets.int_at("items.size") == 1 and targets.text_at("items.0.name") == "Quay"
  })
}
