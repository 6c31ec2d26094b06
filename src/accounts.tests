import keys
import tasks
import server/scenarios { anonymous, set_peer, wait }
import server/test_db
import server/two_worlds
import ./scenes { admin_token, hire, hold, mark, new_token, planner, with_server, with_token }

with scenarios, Keys, keys.KeyChecks = scenes.server_keys()

test "only planners hand out tokens, and a new token ends the last one" {
  with_server(() => {
    driver = hire(:driver)
    expect anonymous().post("/accounts/2/token", "").status() == 401
    expect driver.post("/accounts/2/token", "").status() == 403
    expect planner().post("/accounts/2/token", "").status() == 201
    expect driver.post("/accounts/2/token", "").status() == 401
  })
}

test "a planner finds someone who has left, and ends their token" {
  with_server(() => {
    mechanic = hire(:mechanic)
    expect planner().get("/accounts").json_at("items.1")
      == `{"id":2,"name":"mechanic","role":"mechanic"}`
    expect planner().delete("/accounts/2/token").status() == 204
    expect mechanic.get("/stations").status() == 401
    expect planner().delete("/accounts/99/token").status() == 404
  })
}

test "only planners can tell who has an account" {
  set_time_limit(5m)
  two_worlds.run(with_server, worlds => {
    outsiders = [hire(:dock), hire(:mechanic), hire(:surveyor), hire(:driver), anonymous()]
    _ = worlds.secretly(owner: planner(), outsiders, () => {
      planner().post("/accounts", `{"name":"Ann","role":"driver"}`)
    })
  })
}

test "a token is shown once, and isn't stored" {
  with_server(() => {
    _ = hire(:driver)
    repeater = planner().with_header("idempotency-key", "the-same-each-time")
    token = repeater.post("/accounts/2/token", "").text_at("token")
    expect not repeater.post("/accounts/2/token", "").contains(token)
    expect not planner().get("/accounts").contains(token)
    expect test_db.read_rows().all(row => not row.value.contains(token))
  })
}

test "a planner isn't told that the admin's token has ended while it still works" {
  with_server(() => {
    expect hire(:planner).delete("/accounts/1/token").status() == 409
    expect planner().get("/accounts").status() == 200
  })
}

test "a token that's ended while its request is held back doesn't get itself a new one" {
  with_server(() => {
    _ = hire(:planner)
    held = hold(new_token(2), "POST /accounts/2/token", `{}`, () => {
      expect planner().delete("/accounts/2/token").status() == 204
      wait(1s)
    })

    expect held.status() == 401
    expect test_db.rows("select id from account where token_hash is not null").is_empty()
  })
}

test "a token that's replaced while its request is held back doesn't end the new one" {
  with_server(() => {
    _ = hire(:planner)
    var given = ""
    held = hold(new_token(2), "POST /accounts/2/token", `{}`, () => given = new_token(2))
    expect held.status() == 401
    expect with_token("holder", given).get("/accounts").status() == 200
  })
}

test "a request that's held back is saved if it's only someone else's token that has ended" {
  pause = each(1s, 5s)
  with_server(() => {
    _ = (hire(:mechanic), hire(:mechanic))
    held = hold(new_token(2), "PUT /bicycles/1/condition", `{"is_broken":true}`, () => {
      expect planner().delete("/accounts/3/token").status() == 204
      wait(pause)
    })

    expect held.status() == 200 and planner().get("/bicycles/1").json_at("is_broken") == "true"
  })
}

test "a planner can replace their own token, and end it" {
  with_server(() => {
    replaced = hire(:planner).post("/accounts/2/token", "")
    expect replaced.status() == 201

    holder = with_token("holder", replaced.text_at("token"))
    expect holder.delete("/accounts/2/token").status() == 204
    expect holder.get("/accounts").status() == 401
  })
}

test "a token can be ended though it always has a write under way" {
  with_server(() => {
    mechanic = hire(:mechanic)
    set_peer("sql", :slow(100ms))
    (saved, ended) = tasks.all(
      () => tasks.map_index(8, i => {
        wait(70ms * i)
        var marks = 0
        while marks < 20 and mark(mechanic, 100 * i + marks + 1, true).status() == 200 {
          marks += 1
        }

        marks
      }),
      () => {
        wait(1s)
        planner().delete("/accounts/2/token")
      },
    )

    expect ended.status() == 204 and saved.all(marks => marks < 20)
    expect test_db.rows("select number from bicycle").size == saved.sum()
  })
}

test "two planners who end each other's tokens at once don't both succeed" {
  with_server(() => {
    planners = [hire(:planner), hire(:planner)]
    set_peer("sql", :slow(10ms))
    statuses = tasks.map_index(2, i => planners[i].delete("/accounts/{3 - i}/token").status())
    expect statuses.sorted() == [204, 401]
  })
}

type AccountId = Int where 1 <= it <= 3
data Order { account: AccountId, is_replacing: Bool }
type Orders = List<Order> where it.size <= 5
data Issued { account: Int, token: Text, should_work: Bool = true }

test "a token works until a planner is told that it's ended or replaced, and no longer" (
  orders: Orders,
) {
  set_time_limit(5m)
  with_server(() => {
    _ = (hire(:driver), hire(:planner))
    boss = hire(:planner)
    var issued: List<Issued> = [Issued { account: 1, token: admin_token }]
    for order in orders {
      path = "/accounts/{order.account}/token"
      reply = if order.is_replacing { boss.post(path, "") } else { boss.delete(path) }
      if reply.status() < 300 {
        for edit earlier in issued {
          if earlier.account == order.account { earlier.should_work = false }
        }

        if order.is_replacing {
          issued.push(Issued { account: order.account, token: reply.text_at("token") })
        }
      } else {
        expect order.account == 1
      }

      for one in issued {
        status = with_token("holder", one.token).get("/vans").status()
        expect status == if one.should_work { 200 } else { 401 }
      }
    }
  })
}
