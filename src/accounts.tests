import random
import tasks
import server/scenarios { TestClient, anonymous, kill, set_peer, start, wait }
import ./main { with_rows, with_server }
import ./scenes { add, add_person, admin, every_row, ids_in, satellite_json, with_token }

with main

test "only admins hand out tokens, and a new token ends the last one" {
  with_server(() => {
    eve = add_person("eve", :engineer)
    expect eve.post("/accounts", `{"name": "mal", "role": "admin"}`).status() == 403
    expect eve.post("/accounts/1/token", "").status() == 403
    expect admin().post("/accounts", `{"name": "eve", "role": "installer"}`).status() == 409
    expect admin().post("/accounts/2/token", "").status() == 201
    expect eve.post("/satellites", satellite_json("East")).status() == 401
  })
}

test "nobody is issued a token for account 1" {
  with_server(() => {
    deputy = add_person("deputy", :admin)
    rows = every_row()
    for caller in [deputy, admin()] {
      reply = caller.post("/accounts/1/token", "")
      expect reply.status() == 409 and reply.text_at("code") == "first_account"
    }

    expect anonymous().post("/accounts/1/token", "").status() == 401
    expect every_row() == rows
  })
}

test "an admin whose token is replaced can't get another by a request that they'd already begun" {
  with_server(() => {
    mal = add_person("mal", :admin)
    (held, _) = tasks.all(
      () => mal.with_slow_body(1s).post("/accounts/2/token", `{}`),
      () => {
        wait(500ms)
        expect admin().post("/accounts/2/token", "").status() == 201
      },
    )

    expect held.status() == 401
  })
}

test "an admin sees each account, and whether it has been issued a token" {
  with_server(() => {
    first = `{"id":1,"name":"admin","role":"admin","has_token":false}`
    expect admin().get("/accounts").json_at("items") == "[{first}]"

    _ = add("/accounts", `{"name": "north-crew", "role": "installer"}`)
    gateway = add_person("gateway", :engineer)
    second = `{"id":2,"name":"north-crew","role":"installer","has_token":false}`
    third = `{"id":3,"name":"gateway","role":"engineer","has_token":true}`
    expect admin().get("/accounts").json_at("items") == "[{first},{second},{third}]"
    expect gateway.get("/accounts").status() == 403

    _ = admin().post("/accounts/1/token", "")
    expect admin().get("/accounts").json_at("items.0") == first
  })
}

test "accounts come in pages, in order of id" {
  many: Sql = """
    insert into account (name, role)
    select (200 - n)::text, 'installer' from generate_series(2, 150) n
    """
  with_rows(many, () => {
    first = admin().get("/accounts")
    second = admin().get("/accounts?after={first.text_at("next")}")
    expect ids_in(first) == List.filled_by(100, at => 1 + at)
    expect ids_in(second) == List.filled_by(50, at => 101 + at)
  })
}

test "a closed account's token and id are gone for good, and its name and its work aren't" {
  with_server(() => {
    _ = add("/accounts", `{"name": "north-crew", "role": "installer"}`)
    gateway = add_person("gateway", :engineer)
    expect gateway.delete("/accounts/2").status() == 403
    added = gateway.post("/satellites", satellite_json("East")).body

    expect admin().delete("/accounts/3").status() == 204
    expect gateway.get("/satellites").status() == 401
    expect admin().get("/satellites/1").body == added
    expect admin().get("/accounts").int_at("items.size") == 2

    kill()
    start([])
    expect add_person("gateway", :engineer).get("/satellites").status() == 200
    expect admin().get("/accounts").int_at("items.2.id") > 3
    expect gateway.get("/satellites").status() == 401
    for id in [3, 0, 999] {
      expect admin().delete("/accounts/{id}").status() == 404
      expect admin().post("/accounts/{id}/token", "").status() == 404
    }
  })
}

test "nobody can close account 1" {
  with_server(() => {
    for caller in [admin(), add_person("deputy", :admin)] {
      expect caller.delete("/accounts/1").status() == 409
    }

    expect admin().get("/accounts").int_at("items.0.id") == 1
  })
}

test "an admin may close their own account, and the accounts that they added stay" {
  with_server(() => {
    deputy = add_person("deputy", :admin)
    _ = deputy.post("/accounts", `{"name": "ian", "role": "installer"}`)
    ian = with_token("ian", deputy.post("/accounts/3/token", "").text_at("token"))
    expect deputy.delete("/accounts/2").status() == 204
    expect deputy.get("/accounts").status() == 401
    expect ian.get("/sites").status() == 200
  })
}

test "once every account that can be closed is, no token that was ever issued works" {
  var rng = random.new(each(0..3))
  with_server(() => {
    var holders: List<TestClient> = [admin()]
    for step in 0..40 {
      caller = holders[rng.below(holders.size)]
      account = json.object().put("name", "person {step}").put("role", Role.all[rng.below(3)])
      _ = caller.post("/accounts", account.finish())

      reply = caller.post("/accounts/{1 + rng.below(holders.size + 1)}/token", "")
      if reply.status() == 201 {
        holders.push(with_token("holder {step}", reply.text_at("token")))
      }
    }

    page = admin().get("/accounts")
    for at in 0..page.int_at("items.size") {
      _ = admin().delete("/accounts/{page.int_at("items.{at}.id")}")
    }

    expect holders.size > 1 and admin().get("/sites").status() == 200
    for holder in holders[1..] { expect holder.get("/sites").status() == 401 }
  })
}

test "when two admins close each other's accounts at once, one is left" {
  with_server(() => {
    rivals = [add_person("ada", :admin), add_person("mal", :admin)]
    set_peer("sql", :slow(100ms))
    statuses = tasks.map_index(2, i => rivals[i].delete("/accounts/{3 - i}").status())
    set_peer("sql", :ok)
    expect statuses.sorted() == [204, 401]
    expect rivals.map(rival => rival.get("/accounts").status() == 200)
      == statuses.map(status => status == 204)
  })
}
