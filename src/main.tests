// Tests of the whole server. Those of one module's routes are beside that module.
import json
import sql
import tasks
import server/access_test { Customer }
import server/db { Schema }
import server/request_search
import server/scenarios { anonymous, served_routes, set_peer, start_command, wait }
import server/test_db
import ./network { Band }
import ./scenes {
  add, add_account, add_first_site, add_island, add_person, admin, every_row, form_json, move_json,
  plan_path, satellite_json, site_json, survey_json, upgrade_path, with_token, work_path,
}

with main

// ## Starting

test "the server doesn't start without an admin's token that's hard to guess" {
  _ = Keys.known.swap_remove("ADMIN_TOKEN")
  if each(false, true) { Keys.put("ADMIN_TOKEN", "only 15 letters") }
  test_db.run(main, database.Migrations.steps, autostart: false, () => {
    server = start_command("")
    expect server.wait_for_exit(10s) == 2 and server.stderr().contains("ADMIN_TOKEN")
  })
}

test "a token that an older build issued for account 1 is ended, and other tokens aren't" {
  issued: Sql = """
    update account set token_hash = sha256('the token that was kept') where id = 1;
    insert into account (name, role, token_hash)
    values ('deputy', 'admin', sha256('the token of the deputy'))
    """
  test_db.run(main, database.Migrations.steps[..5], inserts: [issued], () => {
    kept = with_token("kept", "the token that was kept")
    expect kept.get("/accounts").status() == 401
    expect kept.post("/satellites", satellite_json("East")).status() == 401

    for caller in [with_token("deputy", "the token of the deputy"), admin()] {
      page = caller.get("/accounts")
      expect page.json_at("items.0.has_token") == "false"
      expect page.json_at("items.1.has_token") == "true"
    }
  })
}

// ## Every route

test "the health check takes no token" {
  with_server(() => { expect anonymous().get("/healthz").status() == 200 })
}

test "an installer may look and survey, and a stranger may do nothing" {
  with_server(() => {
    add_island()
    ian = add_person("ian", :installer)
    for (method, path, body, installer_gets) in [
      ("GET", "/satellites", "", 200),
      ("GET", "/satellites/1", "", 200),
      ("GET", plan_path, "", 200),
      ("GET", work_path, "", 200),
      ("POST", upgrade_path, form_json, 200),
      ("GET", "/sites", "", 200),
      ("GET", "/sites/1", "", 200),
      ("GET", "/sites/1/survey", "", 200),
      ("PUT", "/sites/1/survey", survey_json(), 200),
      ("POST", "/satellites", satellite_json("New"), 403),
      ("PATCH", "/satellites/2", `{"spare_kbps": 5}`, 403),
      ("DELETE", "/satellites/2", "", 403),
      ("POST", "/sites", site_json("New"), 403),
      ("PATCH", "/sites/1", `{"priority": "critical"}`, 403),
      ("POST", "/sites/1/move", move_json(2), 403),
      ("DELETE", "/sites/1", "", 403),
      ("GET", "/accounts", "", 403),
      ("POST", "/accounts", `{"name": "mal", "role": "admin"}`, 403),
      ("POST", "/accounts/1/token", "", 403),
      ("DELETE", "/accounts/2", "", 403),
    ] {
      for stranger in [anonymous(), with_token("mal", "a token that was never issued")] {
        expect stranger.call(method, path, body).status() == 401
      }

      expect ian.call(method, path, body).status() == installer_gets
    }
  })
}

test "an engineer may make every change to satellites and sites" {
  with_server(() => {
    eve = add_person("eve", :engineer)
    for (method, path, body, status) in [
      ("POST", "/satellites", satellite_json("Main"), 201),
      ("PATCH", "/satellites/1", `{"spare_kbps": 5}`, 200),
      ("POST", "/sites", site_json("Lalomanu"), 201),
      ("PATCH", "/sites/1", `{"priority": "critical", "needed_kbps": 7}`, 200),
      ("PUT", "/sites/1/survey", survey_json(), 200),
      ("GET", plan_path, "", 200),
      ("DELETE", "/sites/1", "", 204),
      ("DELETE", "/satellites/1", "", 204),
    ] {
      expect eve.call(method, path, body).status() == status
    }
  })
}

// Each route that writes, with a body that it accepts.
const every_write: List<(Text, Text, Text)> = [
  ("POST", "/accounts", `{"name": "New", "role": "admin"}`),
  ("POST", "/accounts/:id/token", `{}`),
  ("DELETE", "/accounts/:id", `{}`),
  ("POST", "/satellites", satellite_json("New")),
  ("PATCH", "/satellites/:id", `{"spare_kbps": 5}`),
  ("DELETE", "/satellites/:id", `{}`),
  ("POST", "/sites", site_json("New")),
  ("PATCH", "/sites/:id", `{"priority": "critical"}`),
  ("PUT", "/sites/:id/survey", survey_json()),
  ("POST", "/sites/:id/move", move_json(2)),
  ("DELETE", "/sites/:id", `{}`),
]

type Ending = replaced | closed

fn end_token(id: Int, ending: Ending) {
  match ending {
    :replaced => expect admin().post("/accounts/{id}/token", "").status() == 201
    :closed => expect admin().delete("/accounts/{id}").status() == 204
  }
}

test "once a token is replaced or closed, no request that was begun with it changes anything" {
  ending = each(Ending.all)
  with_server(() => {
    add_island()
    _ = add("/satellites", satellite_json("Unused"))
    for name in ["eve", "ada"] { _ = add_person(name, :admin) }

    // A route that's added later has to be tried too. An upgrade is a POST that only reads.
    expect Set.of(served_routes().filter(route => route.0 != "GET")) == Set.of(
      every_write.map(write => (write.0, write.1)) + [("POST", "/satellites/:id/upgrade")]
    )

    for at, (method, pattern, body) in every_write {
      path = pattern.replace(":id", "3")
      (id, mal) = add_account("mal {at}", :admin)
      (held, rows_when_ended) = tasks.all(
        () => mal.with_slow_body(1s).call(method, path, body),
        () => {
          wait(200ms)
          end_token(id, ending)
          every_row()
        },
      )

      expect held.status() == 401 and every_row() == rows_when_ended
      expect admin().call(method, path, body).status() < 300
    }
  })
}

test "a change that races the end of its token is saved before that's answered, or not at all" {
  ending = each(Ending.all)
  with_server(() => {
    add_first_site()
    var statuses = Set<Int>()
    for head_start in 0..10 {
      (id, mal) = add_account("mal {head_start}", :engineer)
      set_peer("sql", :slow(100ms))
      (change, rows_when_ended) = tasks.all(
        () => mal.patch("/sites/1", site_json("Name {head_start}")),
        () => {
          wait(100ms * head_start)
          end_token(id, ending)
          every_row()
        },
      )

      set_peer("sql", :ok)
      expect every_row() == rows_when_ended
      statuses.add(change.status())
    }

    expect statuses == Set.of([200, 401])
  })
}

fn set_up_crew(name: Str) -> Customer {
  engineer = add_person("{name} engineer", :engineer)
  installer = add_person("{name} installer", :installer)
  id = engineer.post("/satellites", satellite_json("{name} main")).int_at("id")
  spare_id = engineer.post("/satellites", satellite_json("{name} spare")).int_at("id")
  site_id = engineer.post("/sites", site_json("{name} site", satellite_id: id)).int_at("id")
  _ = installer.put("/sites/{site_id}/survey", survey_json(json.encode(Band.all)))
  for page in ["plan", "work"] { _ = installer.get("/satellites/{id}/{page}?margin=5") }
  _ = installer.post("/satellites/{id}/upgrade", form_json)
  for to in [spare_id, id] {
    _ = engineer.post("/sites/{site_id}/move", move_json(to, failed_id: id))
  }

  Customer {
    people: [admin(), engineer, installer],
    refused: [(engineer, "/accounts/*"), (installer, "/accounts/*")],
    never_changes: [
      ([installer], "select * from satellite"),
      ([installer], "select * from site"),
      ([engineer, installer], "select id, name, role, token_hash::text from account"),
    ],
  }
}

// These two find each route by themselves, including any that's added later.
test "no route lets a role change what it may not" {
  set_time_limit(5m)
  access_test.run(with_server, set_up_crew, [:shared("/*")], read_rows: test_db.rows)
}

test "no request gets a 500" (seed: request_search.Seed) {
  set_time_limit(5m)
  request_search.run(with_server, seed, set_up_crew, requests: 250)
}
