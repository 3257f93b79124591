// These tests run the real server beside an empty database, on a simulated network and clock.
import json
import keys { FakeKeys }
import random
import sql
import tasks
import server/access_test { Customer }
import server/db { Schema }
import server/request_search
import server/scenarios {
  Reply, TestClient, anonymous, as_user, kill, served_routes, set_peer, start, start_command, wait,
}
import server/test_db
import ./matching
import ./network { Band, Kbps, NeededKbps, Priority, Satellite, Site, Survey }
import ./order_form { Offer, OrderForm }
import ./plan { Dish }
import ./samples
import ./sky { Arc, Azimuth, Elevation }
import ./upgrade
import ./work

with scenarios

const admin_token: Str = "the admin's token for tests"

// The test database accepts any client, so its password is empty.
with Keys, KeyChecks =
  FakeKeys.with_keys([("DATABASE_URL", "".bytes), ("ADMIN_TOKEN", admin_token.bytes)])

fn with_server(scene: fn()) { test_db.run(main, database.Migrations.steps, scene) }

fn with_token(name: Str, token: Str) -> TestClient {
  as_user(name).with_header("authorization", "Bearer {token}")
}

fn admin() -> TestClient { with_token("admin", admin_token) }

// Returns the account's id, and a client with its token.
fn add_account(name: Str, role: Role) -> (Int, TestClient) {
  id = add("/accounts", json.object().put("name", name).put("role", role).finish())
  (id, with_token(name, admin().post("/accounts/{id}/token", "").text_at("token")))
}

fn add_person(name: Str, role: Role) -> TestClient { add_account(name, role).1 }

fn satellite_json(
  name: Str,
  bands: Str = `["ku"]`,
  azimuth: Str = "90",
  elevation: Str = "30",
  spare_kbps: Int = 1000,
) -> Text {
  """
    \{"name": {json.quote(name)}, "bands": {bands}, "azimuth": {azimuth},
    "elevation": {elevation}, "spare_kbps": {spare_kbps}}
    """
}

fn site_json(
  name: Str,
  priority: Str = "normal",
  needed_kbps: Int = 100,
  satellite_id: Int = 1,
) -> Text {
  json.object()
    .put("name", name)
    .put("satellite_id", satellite_id)
    .put("priority", priority)
    .put("needed_kbps", needed_kbps)
    .finish()
}

const open_sky: Str = `{"from": 0, "to": 360, "elevation": 0}`

fn survey_json(bands: Str = `["ku"]`, arcs: Str = open_sky) -> Text {
  `{"bands": ` + bands + `, "horizon": [` + arcs + "]}"
}

// Returns the id of what was added.
fn add(path: Str, body: Str) -> Int { admin().post(path, body).int_at("id") }

fn ids_in(page: Reply) -> List<Int> {
  List.filled_by(page.int_at("items.size"), at => page.int_at("items.{at}.id"))
}

// ## Accounts

test "only admins hand out tokens, and a new token ends the last one" {
  with_server(() => {
    eve = add_person("eve", :engineer)
    expect eve.post("/accounts", `{"name": "mal", "role": "admin"}`).status() == 403
    expect eve.post("/accounts/1/token", "").status() == 403
    expect admin().post("/accounts", `{"name": "eve", "role": "installer"}`).status() == 409
    expect admin().post("/accounts/2/token", "").status() == 201
    expect eve.post("/satellites", satellite_json("East")).status() == 401
  })
}

test "nobody is issued a token for account 1" {
  with_server(() => {
    deputy = add_person("deputy", :admin)
    rows = every_row()
    for caller in [deputy, admin()] {
      reply = caller.post("/accounts/1/token", "")
      expect reply.status() == 409 and reply.text_at("code") == "first_account"
    }

    expect anonymous().post("/accounts/1/token", "").status() == 401
    expect every_row() == rows
  })
}

test "a token that an older build issued for account 1 is ended, and other tokens aren't" {
  issued: Sql = """
    update account set token_hash = sha256('the token that was kept') where id = 1;
    insert into account (name, role, token_hash)
    values ('deputy', 'admin', sha256('the token of the deputy'))
    """
  test_db.run(main, database.Migrations.steps[..5], inserts: [issued], () => {
    kept = with_token("kept", "the token that was kept")
    expect kept.get("/accounts").status() == 401
    expect kept.post("/satellites", satellite_json("East")).status() == 401

    for caller in [with_token("deputy", "the token of the deputy"), admin()] {
      page = caller.get("/accounts")
      expect page.json_at("items.0.has_token") == "false"
      expect page.json_at("items.1.has_token") == "true"
    }
  })
}

test "an admin whose token is replaced can't get another by a request that they'd already begun" {
  with_server(() => {
    mal = add_person("mal", :admin)
    (held, _) = tasks.all(
      () => mal.with_slow_body(1s).post("/accounts/2/token", `{}`),
      () => {
        wait(500ms)
        expect admin().post("/accounts/2/token", "").status() == 201
      },
    )

    expect held.status() == 401
  })
}

test "an admin sees each account, and whether it has been issued a token" {
  with_server(() => {
    first = `{"id":1,"name":"admin","role":"admin","has_token":false}`
    expect admin().get("/accounts").json_at("items") == "[{first}]"

    _ = add("/accounts", `{"name": "north-crew", "role": "installer"}`)
    gateway = add_person("gateway", :engineer)
    second = `{"id":2,"name":"north-crew","role":"installer","has_token":false}`
    third = `{"id":3,"name":"gateway","role":"engineer","has_token":true}`
    expect admin().get("/accounts").json_at("items") == "[{first},{second},{third}]"
    expect gateway.get("/accounts").status() == 403

    _ = admin().post("/accounts/1/token", "")
    expect admin().get("/accounts").json_at("items.0") == first
  })
}

test "accounts come in pages, in order of id" {
  many: Sql = """
    insert into account (name, role)
    select (200 - n)::text, 'installer' from generate_series(2, 150) n
    """
  test_db.run(main, database.Migrations.steps, inserts: [many], () => {
    first = admin().get("/accounts")
    second = admin().get("/accounts?after={first.text_at("next")}")
    expect ids_in(first) == List.filled_by(100, at => 1 + at)
    expect ids_in(second) == List.filled_by(50, at => 101 + at)
  })
}

test "a closed account's token and id are gone for good, and its name and its work aren't" {
  with_server(() => {
    _ = add("/accounts", `{"name": "north-crew", "role": "installer"}`)
    gateway = add_person("gateway", :engineer)
    expect gateway.delete("/accounts/2").status() == 403
    added = gateway.post("/satellites", satellite_json("East")).body

    expect admin().delete("/accounts/3").status() == 204
    expect gateway.get("/satellites").status() == 401
    expect admin().get("/satellites/1").body == added
    expect admin().get("/accounts").int_at("items.size") == 2

    kill()
    start([])
    expect add_person("gateway", :engineer).get("/satellites").status() == 200
    expect admin().get("/accounts").int_at("items.2.id") > 3
    expect gateway.get("/satellites").status() == 401
    for id in [3, 0, 999] {
      expect admin().delete("/accounts/{id}").status() == 404
      expect admin().post("/accounts/{id}/token", "").status() == 404
    }
  })
}

test "nobody can close account 1" {
  with_server(() => {
    for caller in [admin(), add_person("deputy", :admin)] {
      expect caller.delete("/accounts/1").status() == 409
    }

    expect admin().get("/accounts").int_at("items.0.id") == 1
  })
}

test "an admin may close their own account, and the accounts that they added stay" {
  with_server(() => {
    deputy = add_person("deputy", :admin)
    _ = deputy.post("/accounts", `{"name": "ian", "role": "installer"}`)
    ian = with_token("ian", deputy.post("/accounts/3/token", "").text_at("token"))
    expect deputy.delete("/accounts/2").status() == 204
    expect deputy.get("/accounts").status() == 401
    expect ian.get("/sites").status() == 200
  })
}

test "once every account that can be closed is, no token that was ever issued works" {
  var rng = random.new(each(0..3))
  with_server(() => {
    var holders: List<TestClient> = [admin()]
    for step in 0..40 {
      caller = holders[rng.below(holders.size)]
      account = json.object().put("name", "person {step}").put("role", Role.all[rng.below(3)])
      _ = caller.post("/accounts", account.finish())

      reply = caller.post("/accounts/{1 + rng.below(holders.size + 1)}/token", "")
      if reply.status() == 201 {
        holders.push(with_token("holder {step}", reply.text_at("token")))
      }
    }

    page = admin().get("/accounts")
    for at in 0..page.int_at("items.size") {
      _ = admin().delete("/accounts/{page.int_at("items.{at}.id")}")
    }

    expect holders.size > 1 and admin().get("/sites").status() == 200
    for holder in holders[1..] { expect holder.get("/sites").status() == 401 }
  })
}

test "when two admins close each other's accounts at once, one is left" {
  with_server(() => {
    rivals = [add_person("ada", :admin), add_person("mal", :admin)]
    set_peer("sql", :slow(100ms))
    statuses = tasks.map_index(2, i => rivals[i].delete("/accounts/{3 - i}").status())
    set_peer("sql", :ok)
    expect statuses.sorted() == [204, 401]
    expect rivals.map(rival => rival.get("/accounts").status() == 200)
      == statuses.map(status => status == 204)
  })
}

test "the server doesn't start without an admin's token that's hard to guess"
    with Keys, KeyChecks = FakeKeys.with_keys([("DATABASE_URL", "".bytes)]) {
  if each(false, true) { Keys.put("ADMIN_TOKEN", "only 15 letters") }
  test_db.run(main, database.Migrations.steps, autostart: false, () => {
    server = start_command("")
    expect server.wait_for_exit(10s) == 2 and server.stderr().contains("ADMIN_TOKEN")
  })
}

// ## Satellites

test "an engineer enters a satellite, once" {
  with_server(() => {
    (eve, ian) = (add_person("eve", :engineer), add_person("ian", :installer))
    east = satellite_json("East", bands: `["c", "ku"]`, azimuth: "87.25")
    expect anonymous().post("/satellites", east).status() == 401
    expect ian.post("/satellites", east).status() == 403

    added = eve.post("/satellites", east)
    expect added.status() == 201
    expect added.body
      == `{"id":1,"name":"East","bands":["c","ku"],"azimuth":87.25,"elevation":30.00,"spare_kbps":1000}`
    expect eve.post("/satellites", east).text_at("code") == "name_taken"
  })
}

test "a satellite with an impossible value is refused" {
  with_server(() => {
    for (field, body) in [
      ("name", satellite_json(" ")),
      ("bands", satellite_json("A", bands: "[]")),
      ("bands[0]", satellite_json("A", bands: `["fm"]`)),
      ("azimuth", satellite_json("A", azimuth: "360.01")),
      ("azimuth", satellite_json("A", azimuth: "-0.01")),
      ("elevation", satellite_json("A", elevation: "90.01")),
      ("elevation", satellite_json("A", elevation: "29.999")),
      ("spare_kbps", satellite_json("A", spare_kbps: -1)),
    ] {
      reply = admin().post("/satellites", body)
      expect reply.status() == 400 and reply.text_at("field") == field
    }
  })
}

test "a satellite is listed, changed and removed" {
  with_server(() => {
    ian = add_person("ian", :installer)
    for name in ["East", "West"] { _ = admin().post("/satellites", satellite_json(name)) }
    expect ian.get("/satellites").text_at("items.1.name") == "West"

    changed = admin().patch("/satellites/1", `{"spare_kbps": 0, "bands": ["ka"]}`)
    expect changed.body
      == `{"id":1,"name":"East","bands":["ka"],"azimuth":90.00,"elevation":30.00,"spare_kbps":0}`
    expect admin().patch("/satellites/1", `{"name": "West"}`).status() == 409
    expect admin().patch("/satellites/1", `{"elevation": 91}`).status() == 400
    expect admin().patch("/satellites/3", `{"elevation": 9}`).status() == 404
    expect ian.get("/satellites/1").body == changed.body

    expect admin().delete("/satellites/1").status() == 204
    expect ian.get("/satellites/1").status() == 404
  })
}

test "when engineers race for the last of 50 places, one gets it" {
  nearly_full: Sql = """
    insert into satellite (name, bands, azimuth, elevation, spare_kbps)
    select n::text, array['ku'], 0, 30, 0 from generate_series(1, 49) n
    """
  test_db.run(main, database.Migrations.steps, inserts: [nearly_full], () => {
    statuses =
      tasks.map_index(3, i => admin().post("/satellites", satellite_json("New {i}")).status())
    expect statuses.sorted() == [201, 409, 409]
    expect admin().get("/satellites").int_at("items.size") == 50
  })
}

// ## Sites

test "a site is added, listed, changed and removed" {
  with_server(() => {
    ian = add_person("ian", :installer)
    _ = add("/satellites", satellite_json("Main"))
    added = admin().post("/sites", site_json("Sa'anapu"))
    expect added.status() == 201
    expect added.body
      == `{"id":1,"name":"Sa'anapu","satellite_id":1,"priority":"normal","needed_kbps":100}`
    expect ian.get("/sites").json_at("items.0") == added.body

    expect admin().patch("/sites/1", `{"priority": "critical"}`).text_at("priority") == "critical"
    expect ian.get("/sites/1").text_at("priority") == "critical"

    expect admin().delete("/satellites/1").text_at("code") == "in_use"
    expect admin().delete("/sites/1").status() == 204
    expect ian.get("/sites/1").status() == 404
    expect admin().delete("/satellites/1").status() == 204
  })
}

test "a site with an impossible value or a used name is refused" {
  with_server(() => {
    _ = add("/satellites", satellite_json("Main"))
    id = add("/sites", site_json("Lalomanu"))
    expect admin().post("/sites", site_json("Lalomanu")).text_at("code") == "name_taken"

    for (field, body) in [
      ("priority", site_json("A", priority: "urgent")),
      ("needed_kbps", site_json("A", needed_kbps: 0)),
      ("satellite_id", site_json("A", satellite_id: 2)),
    ] {
      for reply in [admin().post("/sites", body), admin().patch("/sites/{id}", body)] {
        expect reply.status() == 400 and reply.text_at("field") == field
      }
    }
  })
}

test "names are compared as they're spelled, and measured in characters" {
  with_server(() => {
    _ = add("/satellites", satellite_json("Main"))
    names: List<Text> = ["Apia", "apia", "ā".repeat(100)]
    for name in names {
      expect admin().post("/sites", site_json(name)).status() == 201
    }

    reply = admin().post("/sites", site_json("ā".repeat(101)))
    expect reply.status() == 400 and reply.text_at("field") == "name"
  })
}

test "the next page of sites follows on, even if the last site that was shown has been removed" {
  with_server(() => {
    _ = add("/satellites", satellite_json("Main"))
    ids = List.filled_by(101, at => add("/sites", site_json("Site {at}")))
    first = admin().get("/sites")
    expect ids_in(first) == ids[..100]

    expect admin().delete("/sites/{ids[99]}").status() == 204
    second = admin().get("/sites?after={first.text_at("next")}")
    expect ids_in(second) == [ids[100]] and not second.body.contains(`"next"`)
  })
}

test "a satellite can't be removed while a site is being added to it" {
  with_server(() => {
    id = add("/satellites", satellite_json("Main"))
    statuses = tasks.map_index(2, i => {
      if i == 0 {
        return admin().post("/sites", site_json("Lalomanu")).status()
      }

      admin().delete("/satellites/{id}").status()
    })

    expect statuses == [201, 409] or statuses == [400, 204]
  })
}

// ## Surveys

fn add_first_site() {
  _ = add("/satellites", satellite_json("Main"))
  _ = add("/sites", site_json("Lalomanu"))
}

test "an installer's survey replaces the last one, outlasts a crash and goes with its site" {
  with_server(() => {
    add_first_site()
    ian = add_person("ian", :installer)
    expect ian.get("/sites/1/survey").status() == 404
    expect ian.put("/sites/2/survey", survey_json()).status() == 404
    expect ian.put("/sites/1/survey", survey_json()).status() == 200

    second = `{"bands":["c","ka"],"horizon":[{"from":350.00,"to":10.25,"elevation":12.50}]}`
    expect ian.put("/sites/1/survey", second).body == second
    kill()
    start([])
    expect ian.get("/sites/1/survey").body == second

    expect admin().delete("/sites/1").status() == 204
    expect test_db.rows("select * from survey").is_empty()
  })
}

test "a survey with an impossible value is refused, and the last one stays" {
  with_server(() => {
    add_first_site()
    saved = admin().put("/sites/1/survey", survey_json()).body
    for body in [
      `{"bands": ["ku"]}`,
      survey_json(bands: "[]"),
      survey_json(arcs: `{"from": 90, "to": 90, "elevation": 5}`),
      survey_json(arcs: `{"from": 360, "to": 0, "elevation": 5}`),
      survey_json(arcs: `{"from": 350, "to": 370, "elevation": 5}`),
      survey_json(arcs: `{"from": 0, "to": 10, "elevation": -1}`),
      survey_json(arcs: `{"from": 0, "to": 10}`),
      survey_json(arcs: List.filled(721, open_sky).join(",")),
    ] {
      expect admin().put("/sites/1/survey", body).status() == 400
    }

    expect admin().get("/sites/1/survey").body == saved
  })
}

test "two surveys that are sent at once aren't mixed" {
  with_server(() => {
    add_first_site()
    bodies = [survey_json(), survey_json(`["c"]`, `{"from": 5, "to": 6, "elevation": 7}`)]
    replies = tasks.map_index(2, i => admin().put("/sites/1/survey", bodies[i]))
    expect replies.all(reply => reply.status() == 200)
    saved = admin().get("/sites/1/survey").body
    expect replies.any(reply => reply.body == saved)
  })
}

// ## Plans

const plan_path: Str = "/satellites/1/plan?margin=5"

// Five sites use Main, and a sixth is already on North, which is just west of north.
fn add_island() {
  _ = add("/satellites", satellite_json("Main", bands: `["c", "ku"]`))
  _ = add("/satellites", satellite_json("North", azimuth: "355", spare_kbps: 150))
  ridge = open_sky + `, {"from": 340, "to": 20, "elevation": 27.5}`
  for (site, survey) in [
    (site_json("Store"), survey_json()),
    (site_json("Clinic", priority: "critical"), survey_json(`["c", "ku"]`)),
    (site_json("Valley", needed_kbps: 50), survey_json(arcs: ridge)),
    (site_json("Wharf", needed_kbps: 50), survey_json(`["c"]`)),
    (site_json("Airfield", satellite_id: 2), survey_json()),
  ] {
    expect admin().put("/sites/{add("/sites", site)}/survey", survey).status() == 200
  }

  _ = add("/sites", site_json("Islet", needed_kbps: 50))
}

test "a plan has each affected site once, with its assignment or its reason" {
  with_server(() => {
    add_island()
    reply = add_person("ian", :installer).get(plan_path)
    expect reply.int_at("sites.size") == 5
    for at, (name, outcome) in [
      ("Clinic", `{"status":"assigned","satellite_id":2,"bands":["ku"]}`),
      (
        "Store",
        `{"status":"unassigned","needs":["capacity"],"prospects":[{"satellite_id":2,"needs":["capacity"]}]}`,
      ),
      (
        "Valley",
        `{"status":"unassigned","needs":["mast"],"prospects":[{"satellite_id":2,"needs":["mast"],"short_by":2.50}]}`,
      ),
      (
        "Wharf",
        `{"status":"unassigned","needs":["part"],"prospects":[{"satellite_id":2,"needs":["part"]}]}`,
      ),
      (
        "Islet",
        `{"status":"unassigned","needs":["visit"],"prospects":[{"satellite_id":2,"needs":["visit"]}]}`,
      ),
    ] {
      expect reply.text_at("sites.{at}.site.name") == name
      expect reply.json_at("sites.{at}.outcome") == outcome
    }

    expect reply.int_at("satellites.size") == 1
    expect reply.int_at("satellites.0.assigned_kbps") == 100
  })
}

test "a plan follows the margin and the latest figures, and reserves nothing" {
  with_server(() => {
    add_island()
    first = admin().get(plan_path).body
    expect admin().get(plan_path).body == first
    expect admin().get("/satellites/1/plan?margin=2.5").int_at("satellites.0.assigned_kbps") == 150

    _ = admin().patch("/satellites/2", `{"spare_kbps": 99}`)
    expect admin().get(plan_path).int_at("satellites.0.assigned_kbps") == 0
  })
}

test "a plan takes a satellite that exists, and a margin" {
  with_server(() => {
    _ = add("/satellites", satellite_json("Main"))
    expect admin().get(plan_path).body
      == `{"failed_satellite_id":1,"margin":5.00,"sites":[],"satellites":[]}`
    expect admin().get("/satellites/2/plan?margin=5").status() == 404
    for query in ["", "margin=", "margin=-1", "margin=90.01", "margin=5.001", "margin=wide"] {
      expect admin().get("/satellites/1/plan?{query}").status() == 400
    }
  })
}

test "a plan that's made during a change shows the network before it or after it" {
  with_server(() => {
    add_island()
    before = admin().get(plan_path).body
    replies = tasks.map_index(3, i => {
      if i == 1 { admin().delete("/sites/2") } else { admin().get(plan_path) }
    })

    after = admin().get(plan_path).body
    expect before != after
    for reply in [replies[0], replies[2]] { expect reply.body == before or reply.body == after }
  })
}

test "when two plans are stuck on a slow database, a third gets 503, and later ones are made" {
  with_server(() => {
    add_island()
    set_peer("sql", :slow(9s))
    (statuses, _) = tasks.all(
      () => tasks.map_index(3, _ => admin().get(plan_path).status()),
      () => {
        wait(31s)
        set_peer("sql", :ok)
      },
    )

    expect statuses.sorted() == [200, 200, 503]
    expect admin().get(plan_path).status() == 200
  })
}

test "a damaged survey fails the plan, and isn't taken for a missing one" {
  damaged: Sql = """
    insert into satellite values (1, 'Main', array['ku'], 0, 30, 0);
    insert into site values (1, 'Lalomanu', 1, 'normal', 100);
    insert into survey values (1, '[]')
    """
  test_db.run(main, database.Migrations.steps, inserts: [damaged], () => {
    expect admin().get(plan_path).status() == 500
  })
}

// ## Lists of work

const work_path: Str = "/satellites/1/work?margin=5"

fn names_in(reply: Reply, list: Str) -> List<Text> {
  List.filled_by(reply.int_at("{list}.size"), at => reply.text_at("{list}.{at}.site.name"))
}

test "the sites that can't move are listed by what they need" {
  with_server(() => {
    add_island()
    id = add("/sites", site_json("School", priority: "high", needed_kbps: 50))
    trees = `{"from": 300, "to": 0, "elevation": 40}`
    _ = admin().put("/sites/{id}/survey", survey_json(`["ka"]`, trees))

    reply = add_person("ian", :installer).get(work_path)
    expect names_in(reply, "visit") == ["Islet"]
    expect names_in(reply, "part") == ["School", "Wharf"]
    expect names_in(reply, "mast") == ["School", "Valley"]
    expect names_in(reply, "capacity") == ["Store"]
    expect reply.json_at("mast.0.short_by") == "15.00"
    expect reply.text_at("part.0.satellite.name") == "North"

    (site, north) = (admin().get("/sites/3").body, admin().get("/satellites/2").body)
    expect reply.json_at("mast.1")
      == `{"site":` + site + `,"satellite":` + north + `,"short_by":2.50}`
  })
}

test "a site that only lacks a part isn't listed for capacity, and is assigned once it has one" {
  with_server(() => {
    _ = add("/satellites", satellite_json("Main"))
    ku = add("/satellites", satellite_json("Ku", `["ku"]`, azimuth: "0", spare_kbps: 100))
    ka = add("/satellites", satellite_json("Ka", `["ka"]`, azimuth: "0", spare_kbps: 60))
    clinic = add("/sites", site_json("Clinic", "critical", 50))
    school = add("/sites", site_json("School", "high", 80))
    _ = admin().put("/sites/{clinic}/survey", survey_json(`["ku", "ka"]`))
    _ = admin().put("/sites/{school}/survey", survey_json(`["c"]`))

    expect admin().get(plan_path).json_at("sites.1.outcome.needs") == `["part"]`
    lists = admin().get(work_path)
    expect names_in(lists, "part") == ["School"] and lists.text_at("part.0.satellite.name") == "Ku"
    expect names_in(lists, "capacity").is_empty()

    _ = admin().put("/sites/{school}/survey", survey_json(`["c", "ku"]`))
    after = admin().get(plan_path)
    expect after.int_at("sites.0.outcome.satellite_id") == ka
    expect after.int_at("sites.1.outcome.satellite_id") == ku
  })
}

test "with no other satellite, every site needs capacity" {
  with_server(() => {
    add_first_site()
    reply = admin().get(work_path)
    expect names_in(reply, "capacity") == ["Lalomanu"] and names_in(reply, "visit").is_empty()
  })
}

// ## Upgrades

const upgrade_path: Str = "/satellites/1/upgrade"

const form_json: Str = """
  \{"margin": 5, "cover": "normal", "part_cost": 300, "mast_cost": 1000, "max_short_by": 10,
  "offers": [\{"satellite_id": 2, "price": 400, "max_mbps": 10}]}
  """

fn form_with_offers_on(satellite_ids: [Int]) -> Text {
  offers = satellite_ids.map(satellite_id => Offer { satellite_id, price: 400, max_mbps: 10 })
  json.encode(samples.form(offers))
}

fn add_three_sites() {
  _ = add("/satellites", satellite_json("Main"))
  _ = add("/satellites", satellite_json("Ku", `["ku"]`, azimuth: "0", spare_kbps: 3000))
  _ = add("/satellites", satellite_json("Ka", `["ka"]`, azimuth: "0", spare_kbps: 2000))
  for site in [
    site_json("Clinic", "critical", 3000),
    site_json("School", "high", 2000),
    site_json("Store", "normal", 500),
  ] {
    expect admin().put("/sites/{add("/sites", site)}/survey", survey_json()).status() == 200
  }
}

test "an upgrade saves nothing, and once it's entered the plan is the one that it showed" {
  with_server(() => {
    add_three_sites()
    ian = add_person("ian", :installer)
    (rows, today) = (every_row(), ian.get(plan_path).body)
    (school, ku, ka) =
      (ian.get("/sites/2").body, ian.get("/satellites/2").body, ian.get("/satellites/3").body)

    reply = ian.post(upgrade_path, form_json)
    expect reply.status() == 200
    expect every_row() == rows and ian.get(plan_path).body == today

    _ = admin().put("/sites/2/survey", survey_json(`["ku", "ka"]`))
    _ = admin().patch("/satellites/2", `{"spare_kbps": 4000}`)
    ending = `"plan":` + ian.get(plan_path).body + `,"dark":[],"displaced":[]}`
    jobs = `"jobs":[{"site":` + school + `,"satellite":` + ka + `,"band":"ka","cost":300}]`
    purchases = `"purchases":[{"satellite":` + ku + `,"mbps":1,"cost":400}]`
    expect reply.body == "\{{jobs},{purchases},\"cost\":700,{ending}"
    expect ian.post(upgrade_path, form_json).body == `{"jobs":[],"purchases":[],"cost":0,` + ending
  })
}

test "an upgrade shows its masts, and the sites that are dark or displaced" {
  with_server(() => {
    add_three_sites()
    _ = admin().patch("/satellites/3", `{"spare_kbps": 0}`)
    _ = admin().put("/sites/1/survey", survey_json(arcs: `{"from": 0, "to": 9, "elevation": 35}`))
    asked = form_json.replace("normal", "high").replace(`"max_mbps": 10`, `"max_mbps": 0`)

    reply = admin().post(upgrade_path, asked)
    (school, store) = (admin().get("/sites/2").body, admin().get("/sites/3").body)
    expect reply.json_at("jobs.0").ends_with(`},"short_by":10.00,"cost":1000}`)
    expect reply.json_at("dark") == `[{"site":` + school + `,"reason":"capacity"}]`
    expect reply.json_at("displaced") == "[{school},{store}]"
  })
}

test "an upgrade takes a satellite that exists, and names a field that's missing or bad" {
  with_server(() => {
    add_three_sites()
    expect admin().post("/satellites/4/upgrade", form_json).status() == 404

    offer = `{"satellite_id": 2, "price": 400, "max_mbps": 10}`
    for (field, good, bad) in [
      ("margin", `"margin": 5,`, ""),
      ("margin", `"margin": 5`, `"margin": 5.001`),
      ("cover", `"cover": "normal",`, ""),
      ("cover", "normal", "all"),
      ("part_cost", `"part_cost": 300,`, ""),
      ("part_cost", "300", "0"),
      ("mast_cost", `"mast_cost": 1000,`, ""),
      ("mast_cost", "1000", "100000001"),
      ("max_short_by", `"max_short_by": 10,`, ""),
      ("max_short_by", `"max_short_by": 10`, `"max_short_by": 91`),
      ("offers", ",\n\"offers\": [{offer}]", ""),
      ("offers", "[{offer}]", "null"),
      ("offers[0].price", "400", "0"),
      ("offers[0].max_mbps", "10}", "1.5}"),
      ("offers[0].max_mbps", "10}", "-1}"),
      ("offers[0].max_mbps", "10}", "1000001}"),
      ("offers[0].satellite_id", `"satellite_id": 2`, `"satellite_id": 4`),
      ("offers[1].satellite_id", offer, "{offer}, {offer}"),
    ] {
      reply = admin().post(upgrade_path, form_json.replace(good, bad))
      expect reply.status() == 400 and reply.text_at("field") == field
    }
  })
}

test "offers are checked after the path, and even one on the failed satellite can't be repeated" {
  with_server(() => {
    add_main_and_ku(5000, [site_json("Store", "normal", 2000)])
    expect admin().post("/satellites/3/upgrade", form_with_offers_on([4])).status() == 404

    once = admin().post(upgrade_path, form_with_offers_on([1]))
    expect once.status() == 200 and once.int_at("cost") == 0

    twice = admin().post(upgrade_path, form_with_offers_on([1, 1]))
    expect twice.status() == 400 and twice.text_at("field") == "offers[1].satellite_id"
    expect twice.text_at("error") == "offers[1].satellite_id: is already offered"
  })
}

test "upgrades wait in the plans' queue" {
  with_server(() => {
    add_three_sites()
    set_peer("sql", :slow(9s))
    (_, late) = tasks.all(
      () => tasks.map_index(2, _ => admin().get(plan_path).status()),
      () => {
        wait(100ms)
        status = admin().post(upgrade_path, form_json).status()
        set_peer("sql", :ok)
        status
      },
    )

    expect late == 503 and admin().post(upgrade_path, form_json).status() == 200
  })
}

test "an upgrade that's made during a change is for the network before it or after it" {
  with_server(() => {
    add_three_sites()
    before = admin().post(upgrade_path, form_json).body
    replies = tasks.map_index(3, i => {
      if i == 1 { admin().delete("/sites/2") } else { admin().post(upgrade_path, form_json) }
    })

    after = admin().post(upgrade_path, form_json).body
    expect before != after
    for reply in [replies[0], replies[2]] { expect reply.body == before or reply.body == after }
  })
}

// ## Moves

fn move_json(satellite_id: Int, margin: Str = "5", failed_id: Int? = none) -> Text {
  failed = if failed_id is some(id) { `, "failed_id": ` + "{id}" } else { "" }
  `{"satellite_id": ` + "{satellite_id}" + `, "margin": ` + margin + failed + "}"
}

// Returns "moved", or the code of the refusal.
fn try_move(site_id: Int, satellite_id: Int, margin: Str = "5", failed_id: Int? = none) -> Text {
  reply = admin().post("/sites/{site_id}/move", move_json(satellite_id, margin, failed_id))
  if reply.status() == 200 { return "moved" }
  expect reply.status() == 409
  reply.text_at("code")
}

fn expect_refused(code: Str, site_id: Int, satellite_id: Int, failed_id: Int? = none) {
  rows = every_row()
  expect try_move(site_id, satellite_id, failed_id: failed_id) == code and every_row() == rows
}

// Each satellite's spare capacity, in order of id.
fn spares() -> List<Int> {
  page = admin().get("/satellites")
  List.filled_by(page.int_at("items.size"), at => page.int_at("items.{at}.spare_kbps"))
}

// Main has no spare, and satellite 2 is Ku. Each site has `ku` and open sky.
fn add_main_and_ku(spare_kbps: Int, sites: [Text]) {
  _ = add("/satellites", satellite_json("Main", azimuth: "0", spare_kbps: 0))
  _ = add("/satellites", satellite_json("Ku", azimuth: "0", spare_kbps: spare_kbps))
  for site in sites { _ = add_surveyed(site) }
}

fn add_clinic_and_school() {
  add_main_and_ku(5000, [site_json("Clinic", "critical", 3000), site_json("School", "high", 2000)])
}

test "a move changes the site and both satellites, once, and moving back undoes it" {
  with_server(() => {
    add_clinic_and_school()
    (rows, survey) = (every_row(), admin().get("/sites/1/survey").body)

    reply = admin().post("/sites/1/move", move_json(2))
    expect reply.status() == 200 and reply.int_at("site.satellite_id") == 2
    expect spares() == [3000, 2000]
    (site, from, to) = (
      admin().get("/sites/1").body,
      admin().get("/satellites/1").body,
      admin().get("/satellites/2").body,
    )
    expect reply.body == `{"site":` + site + `,"from":` + from + `,"to":` + to + "}"

    after = admin().get(plan_path)
    expect names_in(after, "sites") == ["School"]
      and after.int_at("sites.0.outcome.satellite_id") == 2
    expect admin().get("/sites/1/survey").body == survey
    expect_refused("already_there", 1, 2)

    expect try_move(2, 2) == "moved" and spares() == [5000, 0]
    expect try_move(1, 1) == "moved" and try_move(2, 1) == "moved"
    expect every_row() == rows
  })
}

test "correcting or removing a site that has moved changes no satellite" {
  with_server(() => {
    add_main_and_ku(10_000, [
      site_json("Clinic", "critical", 3000),
      site_json("Store", "normal", 500),
    ])
    expect try_move(2, 2) == "moved" and spares() == [500, 9500]
    expect admin().patch("/sites/2", `{"satellite_id": 1}`).status() == 200
    expect spares() == [500, 9500]
    expect admin().delete("/sites/2").status() == 204 and spares() == [500, 9500]
  })
}

test "a move carries what the site needs now, even if that was corrected after its last move" {
  with_server(() => {
    add_main_and_ku(2000, [site_json("Clinic", "critical", 2000)])
    other = add("/satellites", satellite_json("Other", azimuth: "0", spare_kbps: 5000))
    expect try_move(1, 2, failed_id: 1) == "moved"
    expect admin().patch("/sites/1", `{"needed_kbps": 500}`).status() == 200
    expect spares() == [2000, 0, 5000]
    expect try_move(1, other, failed_id: 1) == "moved" and spares() == [2000, 500, 4500]
  })
}

test "a site may move to a satellite that the plan doesn't show for it" {
  with_server(() => {
    add_main_and_ku(2000, [
      site_json("Clinic", "critical", 2000),
      site_json("School", "high", 2000),
    ])
    ka = add("/satellites", satellite_json("Ka", `["ka"]`, azimuth: "0", spare_kbps: 2000))
    _ = admin().put("/sites/1/survey", survey_json(`["ku", "ka"]`))
    expect admin().get(plan_path).int_at("sites.0.outcome.satellite_id") == ka
    expect try_move(1, 2) == "moved" and spares() == [2000, 0, 2000]
  })
}

test "a move is refused for a visit, then a part, then a mast, then capacity" {
  with_server(() => {
    _ = add("/satellites", satellite_json("Main", azimuth: "0", spare_kbps: 0))
    ka = add("/satellites", satellite_json("Ka", `["ka"]`, azimuth: "0", spare_kbps: 999))
    clinic = add("/sites", site_json("Clinic", "critical", 1000))
    expect_refused("visit", clinic, ka)

    south = `{"from": 10, "to": 350, "elevation": 0}`
    ridge = south + `, {"from": 350, "to": 10, "elevation": 25.01}`
    for (code, survey) in [
      ("visit", survey_json(arcs: south)),
      ("part", survey_json(arcs: ridge)),
      ("mast", survey_json(`["ku", "ka"]`, ridge)),
      ("capacity", survey_json(`["ku", "ka"]`, ridge.replace("25.01", "25"))),
    ] {
      expect admin().put("/sites/{clinic}/survey", survey).status() == 200
      expect_refused(code, clinic, ka)
    }

    _ = admin().patch("/satellites/{ka}", `{"spare_kbps": 1000}`)
    expect try_move(clinic, ka) == "moved"
  })
}

test "a site can't move to a satellite that's lower than the margin" {
  with_server(() => {
    add_main_and_ku(1000, [site_json("Clinic", "critical", 1000)])
    _ = admin().patch("/satellites/2", `{"elevation": 4}`)
    expect_refused("too_low", 1, 2)
    expect try_move(1, 2, margin: "4") == "moved"
  })
}

test "a move can't take the old satellite's spare capacity past its limit" {
  with_server(() => {
    add_main_and_ku(1000, [site_json("Clinic", "critical", 1000)])
    _ = admin().patch("/satellites/1", `{"spare_kbps": 999999001}`)
    expect_refused("over_limit", 1, 2)
    _ = admin().patch("/satellites/1", `{"spare_kbps": 999999000}`)
    expect try_move(1, 2) == "moved" and spares() == [1_000_000_000, 0]
  })
}

test "a move can't take the room of a site of higher priority, or of an older one of its own" {
  with_server(() => {
    add_main_and_ku(3000, [
      site_json("Store", "normal", 500),
      site_json("Clinic", "critical", 3000),
    ])
    expect_refused("priority", 1, 2)
    expect admin().post("/sites/1/move", move_json(2)).text_at("error")
      == "Site 2 comes first, and would lose its place."

    _ = admin().patch("/sites/2", `{"priority": "normal"}`)
    expect_refused("priority", 2, 2)
    expect try_move(1, 2) == "moved"
  })
}

test "a move takes an engineer, a site that exists, and a satellite and a margin" {
  with_server(() => {
    add_clinic_and_school()
    (eve, ian) = (add_person("eve", :engineer), add_person("ian", :installer))
    rows = every_row()
    expect ian.post("/sites/1/move", move_json(2)).status() == 403
    expect anonymous().post("/sites/1/move", move_json(2)).status() == 401
    for (field, body) in [
      ("margin", `{"satellite_id": 2}`),
      ("margin", move_json(2, "91")),
      ("margin", move_json(2, "-1")),
      ("margin", move_json(2, "5.001")),
      ("satellite_id", `{"margin": 5}`),
      ("satellite_id", move_json(3)),
    ] {
      reply = eve.post("/sites/1/move", body)
      expect reply.status() == 400 and reply.text_at("field") == field
    }

    for satellite_id in [2, 3] {
      expect eve.post("/sites/3/move", move_json(satellite_id)).status() == 404
    }

    expect every_row() == rows
    expect eve.post("/sites/1/move", move_json(2)).status() == 200
  })
}

// ## Moves that name the failed satellite

test "a bad or unknown failed_id is named, after an unknown site and before any 409" {
  with_server(() => {
    add_main_and_ku(5000, [site_json("Store", "normal", 2000)])
    rows = every_row()
    for bad in ["3", "0", "-1", "1.5", "99999999999999999999", `"main"`, `"1"`, "[1]", "null"] {
      for satellite_id in [1, 2] {
        body = move_json(satellite_id).replace("}", `, "failed_id": ` + bad + "}")
        reply = admin().post("/sites/1/move", body)
        expect reply.status() == 400 and reply.text_at("field") == "failed_id"
        expect admin().post("/sites/2/move", body).status() == 404
      }
    }

    expect every_row() == rows and try_move(1, 2, failed_id: 1) == "moved"
  })
}

test "an unknown satellite_id is named before failed_id, and a bad margin before an unknown site" {
  with_server(() => {
    add_main_and_ku(5000, [site_json("Store", "normal", 2000)])
    for (field, site_id, body) in [
      ("satellite_id", 1, move_json(3, failed_id: 4)),
      ("margin", 2, move_json(2, "91", failed_id: 1)),
    ] {
      reply = admin().post("/sites/{site_id}/move", body)
      expect reply.status() == 400 and reply.text_at("field") == field
    }
  })
}

test "a store can't take a clinic's room by way of a third satellite" {
  ku_kbps = each(2000, 4000)
  with_server(() => {
    add_main_and_ku(ku_kbps, [site_json("Clinic", "critical", 2000)])
    ka = add("/satellites", satellite_json("Ka", `["ka"]`, azimuth: "0", spare_kbps: 2000))
    store = add_surveyed(site_json("Store", "normal", 2000), `["ku", "ka"]`)
    if ku_kbps == 2000 { expect_refused("priority", store, 2, failed_id: 1) }
    expect try_move(store, ka, failed_id: 1) == "moved"

    if ku_kbps == 2000 {
      expect_refused("priority", store, 2, failed_id: 1)
      expect admin().post("/sites/{store}/move", move_json(2, failed_id: 1)).text_at("error")
        == "Site 1 comes first, and would lose its place."
    } else {
      expect try_move(store, 2, failed_id: 1) == "moved"
    }

    expect try_move(1, 2, failed_id: 1) == "moved"
  })
}

test "a move between two backups may cost a school its place, if a clinic gains it" {
  with_server(() => {
    add_main_and_ku(2000, [])
    ka = add("/satellites", satellite_json("Ka", `["ka"]`, azimuth: "0", spare_kbps: 1000))
    _ = add_surveyed(site_json("Clinic", "critical", 3000), `["ka"]`)
    _ = add_surveyed(site_json("School", "high", 1000), `["ka"]`)
    store = add_surveyed(site_json("Store", "normal", 2000, ka), `["ku", "ka"]`)

    expect outcomes() == [needs_capacity, "assigned"]
    expect try_move(store, 2, failed_id: 1) == "moved"
    expect outcomes() == ["assigned", needs_capacity]
  })
}

test "between backups, a clinic's gain outweighs a school's loss on the other satellite" {
  ka_kbps = each(1000, 999)
  with_server(() => {
    add_main_and_ku(2000, [])
    ka = add("/satellites", satellite_json("Ka", `["ka"]`, azimuth: "0", spare_kbps: ka_kbps))
    _ = add_surveyed(site_json("Clinic", "critical", 3000), `["ka"]`)
    school = add_surveyed(site_json("School", "high", 2000))
    store = add_surveyed(site_json("Store", "normal", 2000, ka), `["ku", "ka"]`)
    expect outcomes() == [needs_capacity, "assigned"]

    reply = admin().post("/sites/{store}/move", move_json(2, failed_id: 1))
    if ka_kbps == 1000 {
      expect reply.status() == 200 and outcomes() == ["assigned", needs_capacity]
    } else {
      expect reply.status() == 409 and reply.text_at("code") == "priority"
      expect reply.text_at("error") == "Site {school} comes first, and would lose its place."
    }
  })
}

test "any move onto the failed satellite is a move home, and still takes a band that works" {
  with_server(() => {
    _ = add("/satellites", satellite_json("Main", azimuth: "0", spare_kbps: 2000))
    far = add("/satellites", satellite_json("Far", `["ku", "ka"]`, azimuth: "0", spare_kbps: 0))
    _ = add_surveyed(site_json("Clinic", "critical", 2000, far))
    store = add_surveyed(site_json("Store", "normal", 2000, far), `["ka"]`)
    expect_refused("part", store, 1, failed_id: 1)

    _ = admin().put("/sites/{store}/survey", survey_json(`["ku", "ka"]`))
    expect try_move(store, 1, failed_id: 1) == "moved" and spares() == [0, 2000]
  })
}

test "a store goes home if it names Main, whatever a clinic on its backup would need" {
  with_server(() => {
    add_main_and_ku(5000, [site_json("Clinic", "critical", 2000, satellite_id: 2)])
    store = add_surveyed(site_json("Store", "normal", 2000))
    expect try_move(store, 2) == "moved"
    expect_refused("priority", store, 1)
    expect_refused("priority", store, 1, failed_id: 2)

    _ = admin().patch("/satellites/1", `{"spare_kbps": 1999}`)
    expect_refused("capacity", store, 1, failed_id: 1)
    _ = admin().patch("/satellites/1", `{"spare_kbps": 2000}`)
    expect try_move(store, 1, failed_id: 1) == "moved" and spares() == [0, 5000]
  })
}

test "however stores move about while Main is down, its clinics get a place, and all can go home" {
  var rng = random.new(each(0..4))
  with_server(() => {
    _ = add("/satellites", satellite_json("Main", json.encode(Band.all), spare_kbps: 0))
    bands = Band.all[..3].map(band => json.encode([band]))
    for band in bands {
      _ = add("/satellites", satellite_json(band, band, spare_kbps: 100))
    }

    // Each backup has a hospital of its own, and one of Main's clinics can only go there.
    var clinics = List<Int>()
    for at, band in bands {
      _ = add_surveyed(site_json("Hospital {at}", "critical", 30, satellite_id: 2 + at), band)
      clinics.push(add_surveyed(site_json("Clinic {at}", "high", 30 + rng.below(50)), band))
    }

    stores = List.filled_by(4, at => {
      add_surveyed(site_json("Store {at}", "normal", 10 + rng.below(30)), json.encode(Band.all))
    })

    for _ in 0..40 {
      _ = try_move(stores[rng.below(4)], 2 + rng.below(3), failed_id: 1)
    }

    for at, clinic in clinics { expect try_move(clinic, 2 + at, failed_id: 1) == "moved" }

    var leavers = stores + clinics
    rng.shuffle(edit leavers)
    for site in leavers { _ = try_move(site, 1, failed_id: 1) }
    expect spares() == [0, 100, 100, 100]
  })
}

// ## Following a plan

fn add_surveyed(site: Str, bands: Str = `["ku"]`) -> Int {
  id = add("/sites", site)
  expect admin().put("/sites/{id}/survey", survey_json(bands)).status() == 200
  id
}

// The critical sites need 3,000 and then 5,000 each, and Store comes last. Returns Store's id.
fn add_sites_of_two_sizes(spare_kbps: [Int], small: Int, large: Int) -> Int {
  _ = add("/satellites", satellite_json("Main", azimuth: "0", spare_kbps: 0))
  for at, name in ["P", "Q", "R", "T"] {
    _ = add("/satellites", satellite_json(name, azimuth: "0", spare_kbps: spare_kbps[at]))
  }

  for id in 1..=small + large {
    _ = add_surveyed(site_json("Site {id}", "critical", if id <= small { 3000 } else { 5000 }))
  }

  add_surveyed(site_json("Store"))
}

// For each site in Main's plan, "assigned" or its needs.
fn outcomes() -> List<Text> {
  reply = admin().get(plan_path)
  List.filled_by(reply.int_at("sites.size"), at => {
    status = reply.text_at("sites.{at}.outcome.status")
    if status == "assigned" { status } else { reply.json_at("sites.{at}.outcome.needs") }
  })
}

const needs_capacity: Str = `["capacity"]`

test "after a plan's first moves, the room that's left is kept for its other critical sites" {
  var rng = random.new(each(0..2))
  with_server(() => {
    store = add_sites_of_two_sizes([36_000, 23_000, 8000, 10_000], small: 14, large: 7)
    expect try_move(1, 3) == "moved" and try_move(2, 4) == "moved"
    expect outcomes() == List<Text>.filled(19, "assigned") + [needs_capacity]
    expect_refused("priority", store, 2)

    shown = admin().get(plan_path)
    var turns = List.filled_by(19, at => at)
    rng.shuffle(edit turns)
    for at in turns {
      to = shown.int_at("sites.{at}.outcome.satellite_id")
      expect try_move(shown.int_at("sites.{at}.site.id"), to) == "moved"
    }

    expect spares() == [77_000, 0, 0, 0, 0]
  })
}

test "17 critical sites of two sizes that only just fit all come before a store" {
  with_server(() => {
    _ = add_sites_of_two_sizes([11_000, 18_000, 21_000, 21_000], small: 7, large: 10)
    expect outcomes() == List<Text>.filled(17, "assigned") + [needs_capacity]
  })
}

test "two villages make way for a clinic, so it needs no upgrade, and a store can't take the room" {
  with_server(() => {
    _ = add("/satellites", satellite_json("Main", azimuth: "0", spare_kbps: 0))
    _ = add("/satellites", satellite_json("C", `["c"]`, azimuth: "0", spare_kbps: 60_000))
    _ = add("/satellites", satellite_json("Ku", `["ku"]`, azimuth: "0", spare_kbps: 45_000))
    ka = add("/satellites", satellite_json("Ka", `["ka"]`, azimuth: "0", spare_kbps: 25_000))

    _ = add_surveyed(site_json("Hospital", "critical", 50_000), `["c", "ku"]`)
    for n in 0..20 {
      _ = add_surveyed(site_json("East {n}", "critical", 1000), `["ku", "ka"]`)
    }

    for n in 0..35 {
      _ = add_surveyed(site_json("West {n}", "critical", 1000), `["c", "ku"]`)
    }

    _ = add_surveyed(site_json("Clinic", "critical", 1000), `["c"]`)
    store = add_surveyed(site_json("Store", "normal", 25_000), `["ka"]`)

    expect outcomes() == List<Text>.filled(57, "assigned") + [needs_capacity]
    reply = admin().post(upgrade_path, form_json.replace("normal", "critical"))
    expect reply.body.starts_with(`{"jobs":[],"purchases":[],"cost":0,`)
    expect_refused("priority", store, ka)
  })
}

// ## Moves that race or fail

test "when each of four moves is sent twice, all at once, each is made once" {
  with_server(() => {
    add_main_and_ku(20_000, List.filled_by(4, at => site_json("Site {at}", needed_kbps: 1000)))
    answers = tasks.map_index(8, i => try_move(1 + i / 2, 2))
    for pair in answers.chunks(2) { expect pair.sorted() == ["already_there", "moved"] }
    expect spares() == [4000, 16_000]
  })
}

test "when sites race for too little room, the first in the plan's order get it" {
  with_server(() => {
    priorities = ["normal", "high", "normal", "critical"]
    add_main_and_ku(2500, List.filled_by(4, at => site_json("Site {at}", priorities[at], 1000)))
    answers = tasks.map_index(4, i => try_move(1 + i, 2))
    expect answers.map(answer => answer == "moved") == [false, true, false, true]
    expect spares() == [2000, 500]
  })
}

test "when stores on several satellites race for a clinic's backup, its room is left" {
  with_server(() => {
    add_main_and_ku(200, [site_json("Clinic", "critical")])
    for name in ["East", "West"] { _ = add("/satellites", satellite_json(name, `["ka"]`)) }
    stores = [1, 3, 4].map(id => add_surveyed(site_json("Store {id}", satellite_id: id)))

    answers = tasks.map_index(3, i => try_move(stores[i], 2, failed_id: 1))
    expect answers.sorted() == ["moved", "priority", "priority"]
    expect try_move(1, 2, failed_id: 1) == "moved"
  })
}

test "a move is judged again if a survey changes before it's saved" {
  (surveyed_id, bands, code) = each((2, `["c"]`, "part"), (1, `["ku"]`, "priority"))
  with_server(() => {
    add_main_and_ku(100, [site_json("Clinic", "critical"), site_json("Store")])
    _ = admin().put("/sites/1/survey", survey_json(`["c"]`))

    // The survey is saved after the move's snapshot is taken, and before its transaction begins.
    set_peer("sql", :slow(100ms))
    (answer, change) = tasks.all(
      () => try_move(2, 2),
      () => {
        wait(300ms)
        admin().put("/sites/{surveyed_id}/survey", survey_json(bands))
      },
    )
    expect change.status() == 200 and answer == code and spares() == [0, 100]
  })
}

test "a move whose facts keep changing gives up after a minute, and changes nothing" {
  with_server(() => {
    add_clinic_and_school()
    set_peer("sql", :slow(500ms))
    until = Clock.now() + 70s
    (reply, _) = tasks.all(
      () => admin().post("/sites/2/move", move_json(2)),
      () => {
        while Clock.now() < until {
          _ = admin().patch("/sites/1", site_json("Clinic {Clock.now()}", "critical"))
        }
      },
    )

    expect reply.status() == 503 and spares() == [0, 5000]
    expect try_move(2, 2) == "moved"
  })
}

test "a move that races a correction carries what the site needed when it moved" {
  with_server(() => {
    add_main_and_ku(10_000, List.filled_by(12, at => site_json("Site {at}", needed_kbps: 100)))
    var carried = List<Int>()
    set_peer("sql", :slow(100ms))
    for id in 1..=12 {
      (answer, corrected) = tasks.all(
        () => try_move(id, 2),
        () => {
          wait(100ms * id)
          admin().patch("/sites/{id}", `{"needed_kbps": 7}`)
        },
      )

      carried.push(if corrected.int_at("satellite_id") == 1 { 7 } else { 100 })
      expect answer == "moved" and spares() == [carried.sum(), 10_000 - carried.sum()]
    }

    expect Set.of(carried) == Set.of([7, 100])
  })
}

test "whatever fails, a move is saved whole or not at all, and is safe to send again" {
  set_time_limit(5m)
  with_server(() => {
    add_clinic_and_school()
    replies =
      simulate(() => tasks.map_index(2, i => admin().post("/sites/{1 + i}/move", move_json(2))))

    // A move whose caller was cut off may still be running, so first read all in one statement.
    expect test_db.rows("""
      select spare_kbps + coalesce(sum(needed_kbps), 0)
      from satellite left join site on satellite_id = satellite.id group by satellite.id
      """)
      == [[some("5000")], [some("5000")]]

    wait(2m)
    has_moved = [1, 2].map(id => admin().get("/sites/{id}").int_at("satellite_id") == 2)
    carried = 3000 * Int(has_moved[0]) + 2000 * Int(has_moved[1])
    expect spares() == [carried, 5000 - carried]
    for at, reply in replies {
      expect has_moved[at] or reply.end is not :status(200)
      expect try_move(1 + at, 2) == if has_moved[at] { "already_there" } else { "moved" }
    }

    expect spares() == [5000, 0]
  })
}

test "a move waits in the plans' queue, and changes nothing if it gives up" {
  with_server(() => {
    add_clinic_and_school()
    set_peer("sql", :slow(9s))
    (_, late) = tasks.all(
      () => tasks.map_index(2, _ => admin().get(plan_path).status()),
      () => {
        wait(100ms)
        status = admin().post("/sites/1/move", move_json(2)).status()
        set_peer("sql", :ok)
        status
      },
    )

    expect late == 503 and try_move(1, 2) == "moved"
  })
}

// ## Against a copy of what was entered
// The planner's claims start from the sites and satellites that it's given. This checks that it's
// given what people last entered, and that its answer is what they get back.

// Both lists are in order of id.
type Island { satellites: List<Satellite> = [], dishes: List<Dish> = [] }

// It's one of the first `count` multiples of `step`.
fn draw_angle(edit rng: random.Rng, count: Int, step: sky.Degrees) -> sky.Degrees {
  step * rng.below(count)
}

fn draw_bands(edit rng: random.Rng) -> Set<Band> {
  Set.of(List.filled_by(4, _ => Band.all[rng.below(6)]))
}

fn draw_survey(edit rng: random.Rng) -> Survey {
  horizon = List.filled_by(rng.below(6), _ => {
    from = draw_angle(edit rng, 12, 30)
    to = draw_angle(edit rng, 12, 30) + 0.25
    Arc { from, to, elevation: draw_angle(edit rng, 30, 1.01) }
  })

  Survey { bands: draw_bands(edit rng), horizon }
}

// Posts a new row, or else changes every field of the one with this id. Returns the row's id.
fn enter(path: Str, id: Int?, body: Str) -> Int {
  known = id else return add(path, body)
  admin().patch("{path}/{known}", body).int_at("id")
}

fn enter_satellite(edit rng: random.Rng, id: Int?) -> Satellite {
  name = "Satellite {rng.below(1 << 40)}"
  bands = draw_bands(edit rng)
  azimuth = draw_angle(edit rng, 13, 30)
  elevation = draw_angle(edit rng, 50, 1.03)
  spare_kbps = rng.below(150)
  body = satellite_json(name, json.encode(bands), "{azimuth}", "{elevation}", spare_kbps)
  Satellite { id: enter("/satellites", id, body), name, bands, azimuth, elevation, spare_kbps }
}

// Sites use the first two satellites, which are never removed.
fn enter_site(edit rng: random.Rng, id: Int?) -> Site {
  name = "Site {rng.below(1 << 40)}"
  satellite_id = 1 + rng.below(2)
  priority = Priority.all[rng.below(3)]
  needed_kbps = 1 + rng.below(80)
  body = site_json(name, priority.name, needed_kbps, satellite_id)
  Site { id: enter("/sites", id, body), name, satellite_id, priority, needed_kbps }
}

fn Island.change(edit self, edit rng: random.Rng) {
  (satellite, site) = (rng.below(@satellites.size), rng.below(@dishes.size))
  site_id = @dishes[site].site.id
  match rng.below(10) {
    0 => @satellites.push(enter_satellite(edit rng, none))
    1 => @satellites[satellite] = enter_satellite(edit rng, @satellites[satellite].id)
    2 => @dishes[site].site = enter_site(edit rng, site_id)
    3 => {
      expect admin().delete("/sites/{site_id}").status() == 204
      @dishes.remove(site)
      @dishes.push(Dish { site: enter_site(edit rng, none), survey: none })
    }
    4 if satellite >= 2 => {
      expect admin().delete("/satellites/{@satellites[satellite].id}").status() == 204
      @satellites.remove(satellite)
    }
    else => {
      survey = draw_survey(edit rng)
      expect admin().put("/sites/{site_id}/survey", json.encode(survey)).status() == 200
      @dishes[site].survey = survey
    }
  }
}

test "after any changes, the plan, lists and upgrade are those of the network as last entered" {
  var rng = random.new(each(0..4))
  with_server(() => {
    var island = Island {
      satellites: List.filled_by(4, _ => enter_satellite(edit rng, none)),
      dishes: List.filled_by(12, _ => Dish { site: enter_site(edit rng, none), survey: none }),
    }

    for _ in 0..15 {
      for _ in 0..5 { island.change(edit rng) }

      failed_id = 1 + rng.below(2)
      margin = draw_angle(edit rng, 8, 1.25)
      expected = plan.make(island.dishes, island.satellites, failed_id, margin)
      expect admin().get("/satellites/{failed_id}/plan?margin={margin}").body
        == json.encode(expected)
      expect admin().get("/satellites/{failed_id}/work?margin={margin}").body
        == json.encode(work.lists(expected))

      offers =
        island.satellites[1..].map(one => Offer { satellite_id: one.id, price: 400, max_mbps: 1 })
      asked = OrderForm { ..samples.form(offers, Priority.all[rng.below(3)]), margin }
      expect admin().post("/satellites/{failed_id}/upgrade", json.encode(asked)).body
        == json.encode(upgrade.make(island.dishes, island.satellites, failed_id, asked))
    }
  })
}

// The priority and id of each site that a plan assigns, of those that are ahead of this one.
fn Island.served_ahead(self, site: Site, failed_id: Int, margin: Elevation) -> Set<(Int, Int)> {
  served = plan.make(@dishes, @satellites, failed_id, margin).sites
    .filter(entry => entry.outcome is :assigned(_))
    .map(entry => (Int(entry.site.priority), entry.site.id))
  Set.of(served.filter(other => other < (Int(site.priority), site.id)))
}

// Makes a move as an engineer would by hand, and returns "moved" or the code of the refusal.
fn Island.move_by_hand(
  edit self,
  site_at: Int,
  to_at: Int,
  margin: Elevation,
  named_id: Int?,
) -> Text {
  (dish, to) = (@dishes[site_at], @satellites[to_at])
  (from_id, kbps) = (dish.site.satellite_id, dish.site.needed_kbps)
  from_at = @satellites.find_where(one => one.id == from_id) else panic("none has been removed")

  if to.id == from_id { return "already_there" }
  if to.elevation < margin { return "too_low" }
  for need in [matching.Need.visit, :part, :mast] {
    if matching.assess(dish.survey, to, margin, has_room: true).needs.has(need) { return need.name }
  }

  if to.spare_kbps < kbps { return "capacity" }
  if @satellites[from_at].spare_kbps + kbps > 1_000_000_000 { return "over_limit" }

  var after = copy self
  after.dishes[site_at].site.satellite_id = to.id
  after.satellites[from_at].spare_kbps += kbps
  after.satellites[to_at].spare_kbps -= kbps

  failed_id = named_id else from_id
  (had, has) =
    (@served_ahead(dish.site, failed_id, margin), after.served_ahead(dish.site, failed_id, margin))
  if failed_id != to.id and had.difference(has).keys().min() is some(first_loss) {
    if failed_id == from_id or has.difference(had).all(gain => gain > first_loss) {
      return "priority"
    }
  }

  self = after
  "moved"
}

test "any moves have the same answers and effects as moves by hand" {
  names_failed = each(false, true)
  var rng = random.new(each(0..3))
  with_server(() => {
    var island = Island {
      satellites: List.filled_by(4, _ => enter_satellite(edit rng, none)),
      dishes: List.filled_by(12, _ => Dish { site: enter_site(edit rng, none), survey: none }),
    }

    // Half of the sites have open sky, so that they compete for room.
    for at, edit dish in island.dishes {
      survey = if at % 2 == 0 {
        draw_survey(edit rng)
      } else {
        samples.survey(draw_bands(edit rng).keys())
      }

      expect admin().put("/sites/{dish.site.id}/survey", json.encode(survey)).status() == 200
      dish.survey = survey
    }

    var answers = Set<Text>()
    for _ in 0..150 {
      (site_at, to_at, margin) = (rng.below(12), rng.below(4), draw_angle(edit rng, 8, 1.25))
      failed_id: Int? = if names_failed { 1 + rng.below(3) } else { none }
      answer =
        try_move(island.dishes[site_at].site.id, island.satellites[to_at].id, "{margin}", failed_id)
      expect answer == island.move_by_hand(site_at, to_at, margin, failed_id)
      expect admin().get("/satellites").json_at("items") == json.encode(island.satellites)
      expect admin().get("/sites").json_at("items")
        == json.encode(island.dishes.map(dish => dish.site))
      answers.add(answer)
    }

    expect answers.has("moved") and answers.has("priority")
  })
}

// ## Every route

test "the health check takes no token" {
  with_server(() => { expect anonymous().get("/healthz").status() == 200 })
}

test "an installer may look and survey, and a stranger may do nothing" {
  with_server(() => {
    add_island()
    ian = add_person("ian", :installer)
    for (method, path, body, installer_gets) in [
      ("GET", "/satellites", "", 200),
      ("GET", "/satellites/1", "", 200),
      ("GET", plan_path, "", 200),
      ("GET", work_path, "", 200),
      ("POST", upgrade_path, form_json, 200),
      ("GET", "/sites", "", 200),
      ("GET", "/sites/1", "", 200),
      ("GET", "/sites/1/survey", "", 200),
      ("PUT", "/sites/1/survey", survey_json(), 200),
      ("POST", "/satellites", satellite_json("New"), 403),
      ("PATCH", "/satellites/2", `{"spare_kbps": 5}`, 403),
      ("DELETE", "/satellites/2", "", 403),
      ("POST", "/sites", site_json("New"), 403),
      ("PATCH", "/sites/1", `{"priority": "critical"}`, 403),
      ("POST", "/sites/1/move", move_json(2), 403),
      ("DELETE", "/sites/1", "", 403),
      ("GET", "/accounts", "", 403),
      ("POST", "/accounts", `{"name": "mal", "role": "admin"}`, 403),
      ("POST", "/accounts/1/token", "", 403),
      ("DELETE", "/accounts/2", "", 403),
    ] {
      for stranger in [anonymous(), with_token("mal", "a token that was never issued")] {
        expect stranger.call(method, path, body).status() == 401
      }

      expect ian.call(method, path, body).status() == installer_gets
    }
  })
}

test "an engineer may make every change to satellites and sites" {
  with_server(() => {
    eve = add_person("eve", :engineer)
    for (method, path, body, status) in [
      ("POST", "/satellites", satellite_json("Main"), 201),
      ("PATCH", "/satellites/1", `{"spare_kbps": 5}`, 200),
      ("POST", "/sites", site_json("Lalomanu"), 201),
      ("PATCH", "/sites/1", `{"priority": "critical", "needed_kbps": 7}`, 200),
      ("PUT", "/sites/1/survey", survey_json(), 200),
      ("GET", plan_path, "", 200),
      ("DELETE", "/sites/1", "", 204),
      ("DELETE", "/satellites/1", "", 204),
    ] {
      expect eve.call(method, path, body).status() == status
    }
  })
}

// Each route that writes, with a body that it accepts.
const every_write: List<(Text, Text, Text)> = [
  ("POST", "/accounts", `{"name": "New", "role": "admin"}`),
  ("POST", "/accounts/:id/token", `{}`),
  ("DELETE", "/accounts/:id", `{}`),
  ("POST", "/satellites", satellite_json("New")),
  ("PATCH", "/satellites/:id", `{"spare_kbps": 5}`),
  ("DELETE", "/satellites/:id", `{}`),
  ("POST", "/sites", site_json("New")),
  ("PATCH", "/sites/:id", `{"priority": "critical"}`),
  ("PUT", "/sites/:id/survey", survey_json()),
  ("POST", "/sites/:id/move", move_json(2)),
  ("DELETE", "/sites/:id", `{}`),
]

fn every_row() -> List<List<Text?>> {
  test_db.rows("""
    select account::text from account union select satellite::text from satellite
    union select site::text from site union select survey::text from survey order by 1
    """)
}

type Ending = replaced | closed

fn end_token(id: Int, ending: Ending) {
  match ending {
    :replaced => expect admin().post("/accounts/{id}/token", "").status() == 201
    :closed => expect admin().delete("/accounts/{id}").status() == 204
  }
}

test "once a token is replaced or closed, no request that was begun with it changes anything" {
  ending = each(Ending.all)
  with_server(() => {
    add_island()
    _ = add("/satellites", satellite_json("Unused"))
    for name in ["eve", "ada"] { _ = add_person(name, :admin) }

    // A route that's added later has to be tried too. An upgrade is a POST that only reads.
    expect Set.of(served_routes().filter(route => route.0 != "GET")) == Set.of(
      every_write.map(write => (write.0, write.1)) + [("POST", "/satellites/:id/upgrade")]
    )

    for at, (method, pattern, body) in every_write {
      path = pattern.replace(":id", "3")
      (id, mal) = add_account("mal {at}", :admin)
      (held, rows_when_ended) = tasks.all(
        () => mal.with_slow_body(1s).call(method, path, body),
        () => {
          wait(200ms)
          end_token(id, ending)
          every_row()
        },
      )

      expect held.status() == 401 and every_row() == rows_when_ended
      expect admin().call(method, path, body).status() < 300
    }
  })
}

test "a change that races the end of its token is saved before that's answered, or not at all" {
  ending = each(Ending.all)
  with_server(() => {
    add_first_site()
    var statuses = Set<Int>()
    for head_start in 0..10 {
      (id, mal) = add_account("mal {head_start}", :engineer)
      set_peer("sql", :slow(100ms))
      (change, rows_when_ended) = tasks.all(
        () => mal.patch("/sites/1", site_json("Name {head_start}")),
        () => {
          wait(100ms * head_start)
          end_token(id, ending)
          every_row()
        },
      )

      set_peer("sql", :ok)
      expect every_row() == rows_when_ended
      statuses.add(change.status())
    }

    expect statuses == Set.of([200, 401])
  })
}

fn set_up_crew(name: Str) -> Customer {
  engineer = add_person("{name} engineer", :engineer)
  installer = add_person("{name} installer", :installer)
  id = engineer.post("/satellites", satellite_json("{name} main")).int_at("id")
  spare_id = engineer.post("/satellites", satellite_json("{name} spare")).int_at("id")
  site_id = engineer.post("/sites", site_json("{name} site", satellite_id: id)).int_at("id")
  _ = installer.put("/sites/{site_id}/survey", survey_json(json.encode(Band.all)))
  for page in ["plan", "work"] { _ = installer.get("/satellites/{id}/{page}?margin=5") }
  _ = installer.post("/satellites/{id}/upgrade", form_json)
  for to in [spare_id, id] {
    _ = engineer.post("/sites/{site_id}/move", move_json(to, failed_id: id))
  }

  Customer {
    people: [admin(), engineer, installer],
    refused: [(engineer, "/accounts/*"), (installer, "/accounts/*")],
    never_changes: [
      ([installer], "select * from satellite"),
      ([installer], "select * from site"),
      ([engineer, installer], "select id, name, role, token_hash::text from account"),
    ],
  }
}

// These two find each route by themselves, including any that's added later.
test "no route lets a role change what it may not" {
  set_time_limit(5m)
  access_test.run(with_server, set_up_crew, [:shared("/*")], read_rows: test_db.rows)
}

test "no request gets a 500" (seed: request_search.Seed) {
  set_time_limit(5m)
  request_search.run(with_server, seed, set_up_crew, requests: 250)
}
