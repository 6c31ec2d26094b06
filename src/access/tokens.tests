// A token that's ended or replaced does nothing more, however early its request began.
import keys
import tasks
import server/scenarios { Reply, TestClient, connect_to, set_peer, wait, write }
import server/test_db
import ../access { Role }
import ../routes { Case, every_route, replays }
import ../scenes {
  admin_token, hire, mark, new_token, planner, report_rides, ride, with_server, with_token,
}
import ../town { quay, with_city, with_town }

with scenarios, Keys, keys.KeyChecks = scenes.server_keys()

fn every_write() -> List<Case> {
  every_route().filter(case => not case.route.starts_with("GET"))
}

// Account 2 sends nothing, and account 3 is about to lose its token.
fn with_leaver(role: Role, scene: fn()) {
  with_town(() => {
    _ = (hire(:dock), hire(role))
    scene()
  })
}

fn take_token_away(is_replacing: Bool) {
  if is_replacing {
    _ = new_token(3)
  } else {
    expect planner().delete("/accounts/3/token").status() == 204
  }
}

// ## One request after another

test "a planner can replace their own token, and end it" {
  with_server(() => {
    replaced = hire(:planner).post("/accounts/2/token", "")
    expect replaced.status() == 201

    holder = with_token("holder", replaced.text_at("token"))
    expect holder.delete("/accounts/2/token").status() == 204
    expect holder.get("/accounts").status() == 401
  })
}

test "a planner isn't told that the admin's token has ended while it still works" {
  with_server(() => {
    expect hire(:planner).delete("/accounts/1/token").status() == 409
    expect planner().get("/accounts").status() == 200
  })
}

type AccountId = Int where 1 <= it <= 3
data Order { account: AccountId, is_replacing: Bool }
type Orders = List<Order> where it.size <= 5
data Issued { account: Int, token: Text, should_work: Bool = true }

test "a token works until a planner is told that it's ended or replaced, and no longer" (
  orders: Orders,
) {
  set_time_limit(5m)
  with_server(() => {
    _ = (hire(:driver), hire(:planner))
    boss = hire(:planner)
    var issued: List<Issued> = [Issued { account: 1, token: admin_token }]
    for order in orders {
      path = "/accounts/{order.account}/token"
      reply = if order.is_replacing { boss.post(path, "") } else { boss.delete(path) }
      if reply.status() < 300 {
        for edit earlier in issued {
          if earlier.account == order.account { earlier.should_work = false }
        }

        if order.is_replacing {
          issued.push(Issued { account: order.account, token: reply.text_at("token") })
        }
      } else {
        expect order.account == 1
      }

      for one in issued {
        status = with_token("holder", one.token).get("/vans").status()
        expect status == if one.should_work { 200 } else { 401 }
      }
    }
  })
}

// ## Requests that hold back their bodies

// Sends a request's headers, and holds back its body until `meanwhile` has run.
fn hold(token: Str, route: Str, body: Str, extra_headers: [Str] = [], meanwhile: fn()) -> Reply {
  var headers: List<Text> = [
    "{route} HTTP/1.1",
    "host: 127.0.0.1",
    "authorization: Bearer {token}",
    "content-type: application/json",
    "content-length: {body.size}",
  ]

  for header in extra_headers { headers.push(header) }
  connect_to("held", scenarios.port)
  expect write("held", headers.join("\r\n") + "\r\n\r\n", 100ms)[0].end is :gave_up
  meanwhile()
  write("held", body, 1s)[0]
}

test "a token that's ended while its request is held back doesn't get itself a new one" {
  with_server(() => {
    _ = hire(:planner)
    held = hold(new_token(2), "POST /accounts/2/token", `{}`, () => {
      expect planner().delete("/accounts/2/token").status() == 204
      wait(1s)
    })

    expect held.status() == 401
    expect test_db.rows("select id from account where token_hash is not null").is_empty()
  })
}

test "a token that's replaced while its request is held back doesn't end the new one" {
  with_server(() => {
    _ = hire(:planner)
    var given = ""
    held = hold(new_token(2), "POST /accounts/2/token", `{}`, () => given = new_token(2))
    expect held.status() == 401
    expect with_token("holder", given).get("/accounts").status() == 200
  })
}

test "a request that's held back is saved if it's only someone else's token that has ended" {
  pause = each(1s, 5s)
  with_server(() => {
    _ = (hire(:mechanic), hire(:mechanic))
    held = hold(new_token(2), "PUT /bicycles/1/condition", `{"is_broken":true}`, () => {
      expect planner().delete("/accounts/3/token").status() == 204
      wait(pause)
    })

    expect held.status() == 200 and planner().get("/bicycles/1").json_at("is_broken") == "true"
  })
}

// The library signs a caller in again if a request has waited for 3 s.
test "no route takes a token that was ended or replaced after the request began" {
  (is_replacing, pause) = (each(false, true), each(1s, 5s))
  role = each(Role.all)
  with_leaver(role, () => {
    for case in every_route().filter(case => role is :planner or case.allowed.has(role)) {
      var rows = test_db.read_rows()
      held = hold(new_token(3), case.route, "{case.body} ", () => {
        take_token_away(is_replacing)
        rows = test_db.read_rows()
        wait(pause)
      })

      expect (case.route, held.status()) == (case.route, 401)
      expect test_db.read_rows() == rows
    }
  })
}

test "a request that's sent again under its key gets no reply once its token is ended" {
  with_leaver(:planner, () => {
    for i, case in every_write() {
      (token, body, key) = (new_token(3), "{case.body} ", "idempotency-key: the-key-of-case-{i}")
      first = hold(token, case.route, body, [key], () => {})
      expect first.status() <= 204
      expect hold(token, case.route, body, [key], () => take_token_away(false)).status() == 401
    }
  })
}

// ## Writes that are under way

// Unlike `test_db.read_rows`, this can be called while a request is under way.
fn all_tables() -> List<List<Text?>> {
  test_db.rows("""
    select query_to_xml(format('select t::text from %I t order by 1', tablename), true, true, '')::text
    from pg_tables where schemaname = 'public' and tablename !~ '^st_' order by tablename
    """)
}

// Each call to the database takes 10 ms, so that the token can end at any point in the write.
fn race_with_end(
  write_at: Duration,
  end_at: Duration,
  is_replacing: Bool,
  send: fn(TestClient) -> Reply,
) {
  leaver = with_token("leaver", new_token(3))
  set_peer("sql", :slow(10ms))
  (reply, rows_when_told) = tasks.all(
    () => {
      wait(write_at)
      send(leaver)
    },
    () => {
      wait(end_at)
      take_token_away(is_replacing)
      set_peer("sql", :ok)  // so that reading the rows takes no time
      all_tables()
    },
  )

  expect reply.status() <= 204 or reply.status() == 401
  expect all_tables() == rows_when_told
}

type Milliseconds = Int where 0 <= it <= 150

test "a write is saved before a planner is told that its token has ended, or not at all" (
  write_at: Milliseconds,
  end_at: Milliseconds,
  is_replacing: Bool,
  choice: u8,
) {
  set_time_limit(5m)
  writes = every_write()
  case = writes[Int(choice) % writes.size]
  (method, path) = case.route.cut(' ')
  with_leaver(:planner, () => {
    race_with_end(Duration.from_ms(write_at), Duration.from_ms(end_at), is_replacing, leaver => {
      leaver.call(method, path else panic("each route has a path"), case.body)
    })
  })
}

test "no ride is saved after its token has ended, at whichever of its steps that happens" {
  is_replacing = each(false, true)
  with_leaver(:dock, () => {
    for step in 1..=30 {
      race_with_end(50ms, 5ms * step, is_replacing, dock => {
        report_rides(dock, [ride(quay, step, "return", "2027-03-01T08:00")])
      })
    }

    expect 0 < test_db.rows("select bicycle from movement").size < 30
  })
}

test "a token can be ended though it always has a write under way" {
  with_server(() => {
    mechanic = hire(:mechanic)
    set_peer("sql", :slow(100ms))
    (saved, ended) = tasks.all(
      () => tasks.map_index(8, i => {
        wait(70ms * i)
        var marks = 0
        while marks < 20 and mark(mechanic, 100 * i + marks + 1, true).status() == 200 {
          marks += 1
        }

        marks
      }),
      () => {
        wait(1s)
        planner().delete("/accounts/2/token")
      },
    )

    expect ended.status() == 204 and saved.all(marks => marks < 20)
    expect test_db.rows("select number from bicycle").size == saved.sum()
  })
}

test "two planners who end each other's tokens at once don't both succeed" {
  with_server(() => {
    planners = [hire(:planner), hire(:planner)]
    set_peer("sql", :slow(10ms))
    statuses = tasks.map_index(2, i => planners[i].delete("/accounts/{3 - i}/token").status())
    expect statuses.sorted() == [204, 401]
  })
}

// ## Replays that are waiting for a turn
// A statement takes none of a test's time, so these slow the database down.

test "dock advice that's waiting for its turn is refused once its token is ended" {
  with_city(() => {
    leaver = hire(:planner)
    set_peer("sql", :slow(20ms))

    // The first two take about a second, and may finish.
    (replies, _) = tasks.all(
      () => tasks.map_index(3, _ => leaver.get("/dock-advice")),
      () => {
        wait(300ms)
        expect planner().delete("/accounts/2/token").status() == 204
      },
    )

    expect replies.map(reply => reply.status()).sorted() == [200, 200, 401]
  })
}

test "no replay starts once its token is ended or replaced" {
  (path, is_replacing) = (each(replays), each(false, true))
  with_city(() => {
    leaver = hire(:planner)
    set_peer("sql", :slow(20ms))
    (_, waiting, _) = tasks.all(
      () => tasks.map_index(2, _ => leaver.get("/dock-advice")),
      () => {
        wait(200ms)
        leaver.get(path)
      },
      () => {
        wait(400ms)
        if is_replacing { _ = new_token(2) } else { _ = planner().delete("/accounts/2/token") }
      },
    )

    expect waiting.status() == 401
  })
}

test "a replay whose token ends just before it gives up waiting isn't told to ask again" {
  with_city(() => {
    (leaver, others) = (hire(:planner), List.filled_by(3, _ => hire(:planner)))
    set_peer("sql", :slow(2s))

    // Other accounts have all six turns, for about 90 s.
    (_, waiting, _) = tasks.all(
      () => tasks.map_index(6, i => others[i / 2].with_timeout(3m).get("/dock-advice")),
      () => {
        wait(20s)
        leaver.with_timeout(3m).get("/dock-advice")
      },
      () => {
        wait(70s)
        expect planner().delete("/accounts/2/token").status() == 204
      },
    )

    expect waiting.status() == 401
  })
}
