import json
import sql
import tasks
import server/scenarios { set_peer, wait }
import ./main { with_rows, with_server }
import ./samples
import ./scenes {
  add, add_first_site, add_island, add_main_and_ku, add_person, add_surveyed, admin, every_row,
  form_json, move_json, names_in, plan_path, satellite_json, site_json, survey_json, upgrade_path,
  work_path,
}

with main

// ## Plans

test "a plan has each affected site once, with its assignment or its reason" {
  with_server(() => {
    add_island()
    reply = add_person("ian", :installer).get(plan_path)
    expect reply.int_at("sites.size") == 5
    for at, (name, outcome) in [
      ("Clinic", `{"status":"assigned","satellite_id":2,"bands":["ku"]}`),
      (
        "Store",
        `{"status":"unassigned","needs":["capacity"],"prospects":[{"satellite_id":2,"needs":["capacity"]}]}`,
      ),
      (
        "Valley",
        `{"status":"unassigned","needs":["mast"],"prospects":[{"satellite_id":2,"needs":["mast"],"short_by":2.50}]}`,
      ),
      (
        "Wharf",
        `{"status":"unassigned","needs":["part"],"prospects":[{"satellite_id":2,"needs":["part"]}]}`,
      ),
      (
        "Islet",
        `{"status":"unassigned","needs":["visit"],"prospects":[{"satellite_id":2,"needs":["visit"]}]}`,
      ),
    ] {
      expect reply.text_at("sites.{at}.site.name") == name
      expect reply.json_at("sites.{at}.outcome") == outcome
    }

    expect reply.int_at("satellites.size") == 1
    expect reply.int_at("satellites.0.assigned_kbps") == 100
  })
}

test "a plan follows the margin and the latest figures, and reserves nothing" {
  with_server(() => {
    add_island()
    first = admin().get(plan_path).body
    expect admin().get(plan_path).body == first
    expect admin().get("/satellites/1/plan?margin=2.5").int_at("satellites.0.assigned_kbps") == 150

    _ = admin().patch("/satellites/2", `{"spare_kbps": 99}`)
    expect admin().get(plan_path).int_at("satellites.0.assigned_kbps") == 0
  })
}

test "a plan takes a satellite that exists, and a margin" {
  with_server(() => {
    _ = add("/satellites", satellite_json("Main"))
    expect admin().get(plan_path).body
      == `{"failed_satellite_id":1,"margin":5.00,"sites":[],"satellites":[]}`
    expect admin().get("/satellites/2/plan?margin=5").status() == 404
    for query in ["", "margin=", "margin=-1", "margin=90.01", "margin=5.001", "margin=wide"] {
      expect admin().get("/satellites/1/plan?{query}").status() == 400
    }
  })
}

test "a damaged survey fails the plan, and isn't taken for a missing one" {
  damaged: Sql = """
    insert into satellite values (1, 'Main', array['ku'], 0, 30, 0);
    insert into site values (1, 'Lalomanu', 1, 'normal', 100);
    insert into survey values (1, '[]')
    """
  with_rows(damaged, () => { expect admin().get(plan_path).status() == 500 })
}

// ## Lists of work

test "the sites that can't move are listed by what they need" {
  with_server(() => {
    add_island()
    id = add("/sites", site_json("School", priority: "high", needed_kbps: 50))
    trees = `{"from": 300, "to": 0, "elevation": 40}`
    _ = admin().put("/sites/{id}/survey", survey_json(`["ka"]`, trees))

    reply = add_person("ian", :installer).get(work_path)
    expect names_in(reply, "visit") == ["Islet"]
    expect names_in(reply, "part") == ["School", "Wharf"]
    expect names_in(reply, "mast") == ["School", "Valley"]
    expect names_in(reply, "capacity") == ["Store"]
    expect reply.json_at("mast.0.short_by") == "15.00"
    expect reply.text_at("part.0.satellite.name") == "North"

    (site, north) = (admin().get("/sites/3").body, admin().get("/satellites/2").body)
    expect reply.json_at("mast.1")
      == `{"site":` + site + `,"satellite":` + north + `,"short_by":2.50}`
  })
}

test "a site that only lacks a part isn't listed for capacity, and is assigned once it has one" {
  with_server(() => {
    _ = add("/satellites", satellite_json("Main"))
    ku = add("/satellites", satellite_json("Ku", `["ku"]`, azimuth: "0", spare_kbps: 100))
    ka = add("/satellites", satellite_json("Ka", `["ka"]`, azimuth: "0", spare_kbps: 60))
    clinic = add("/sites", site_json("Clinic", "critical", 50))
    school = add("/sites", site_json("School", "high", 80))
    _ = admin().put("/sites/{clinic}/survey", survey_json(`["ku", "ka"]`))
    _ = admin().put("/sites/{school}/survey", survey_json(`["c"]`))

    expect admin().get(plan_path).json_at("sites.1.outcome.needs") == `["part"]`
    lists = admin().get(work_path)
    expect names_in(lists, "part") == ["School"] and lists.text_at("part.0.satellite.name") == "Ku"
    expect names_in(lists, "capacity").is_empty()

    _ = admin().put("/sites/{school}/survey", survey_json(`["c", "ku"]`))
    after = admin().get(plan_path)
    expect after.int_at("sites.0.outcome.satellite_id") == ka
    expect after.int_at("sites.1.outcome.satellite_id") == ku
  })
}

test "with no other satellite, every site needs capacity" {
  with_server(() => {
    add_first_site()
    reply = admin().get(work_path)
    expect names_in(reply, "capacity") == ["Lalomanu"] and names_in(reply, "visit").is_empty()
  })
}

// ## Upgrades

fn form_with_offers_on(satellite_ids: [Int]) -> Text {
  offers = satellite_ids.map(satellite_id => Offer { satellite_id, price: 400, max_mbps: 10 })
  json.encode(samples.form(offers))
}

fn add_three_sites() {
  _ = add("/satellites", satellite_json("Main"))
  _ = add("/satellites", satellite_json("Ku", `["ku"]`, azimuth: "0", spare_kbps: 3000))
  _ = add("/satellites", satellite_json("Ka", `["ka"]`, azimuth: "0", spare_kbps: 2000))
  _ = add_surveyed(site_json("Clinic", "critical", 3000))
  _ = add_surveyed(site_json("School", "high", 2000))
  _ = add_surveyed(site_json("Store", "normal", 500))
}

test "an upgrade saves nothing, and once it's entered the plan is the one that it showed" {
  with_server(() => {
    add_three_sites()
    ian = add_person("ian", :installer)
    (rows, today) = (every_row(), ian.get(plan_path).body)
    (school, ku, ka) =
      (ian.get("/sites/2").body, ian.get("/satellites/2").body, ian.get("/satellites/3").body)

    reply = ian.post(upgrade_path, form_json)
    expect reply.status() == 200
    expect every_row() == rows and ian.get(plan_path).body == today

    _ = admin().put("/sites/2/survey", survey_json(`["ku", "ka"]`))
    _ = admin().patch("/satellites/2", `{"spare_kbps": 4000}`)
    ending = `"plan":` + ian.get(plan_path).body + `,"dark":[],"displaced":[]}`
    jobs = `"jobs":[{"site":` + school + `,"satellite":` + ka + `,"band":"ka","cost":300}]`
    purchases = `"purchases":[{"satellite":` + ku + `,"mbps":1,"cost":400}]`
    expect reply.body == "\{{jobs},{purchases},\"cost\":700,{ending}"
    expect ian.post(upgrade_path, form_json).body == `{"jobs":[],"purchases":[],"cost":0,` + ending
  })
}

test "an upgrade shows its masts, and the sites that are dark or displaced" {
  with_server(() => {
    add_three_sites()
    _ = admin().patch("/satellites/3", `{"spare_kbps": 0}`)
    _ = admin().put("/sites/1/survey", survey_json(arcs: `{"from": 0, "to": 9, "elevation": 35}`))
    asked = form_json.replace("normal", "high").replace(`"max_mbps": 10`, `"max_mbps": 0`)

    reply = admin().post(upgrade_path, asked)
    (school, store) = (admin().get("/sites/2").body, admin().get("/sites/3").body)
    expect reply.json_at("jobs.0").ends_with(`},"short_by":10.00,"cost":1000}`)
    expect reply.json_at("dark") == `[{"site":` + school + `,"reason":"capacity"}]`
    expect reply.json_at("displaced") == "[{school},{store}]"
  })
}

test "an upgrade takes a satellite that exists, and names a field that's missing or bad" {
  with_server(() => {
    add_three_sites()
    expect admin().post("/satellites/4/upgrade", form_json).status() == 404

    offer = `{"satellite_id": 2, "price": 400, "max_mbps": 10}`
    for (field, good, bad) in [
      ("margin", `"margin": 5,`, ""),
      ("margin", `"margin": 5`, `"margin": 5.001`),
      ("cover", `"cover": "normal",`, ""),
      ("cover", "normal", "all"),
      ("part_cost", `"part_cost": 300,`, ""),
      ("part_cost", "300", "0"),
      ("mast_cost", `"mast_cost": 1000,`, ""),
      ("mast_cost", "1000", "100000001"),
      ("max_short_by", `"max_short_by": 10,`, ""),
      ("max_short_by", `"max_short_by": 10`, `"max_short_by": 91`),
      ("offers", ",\n\"offers\": [{offer}]", ""),
      ("offers", "[{offer}]", "null"),
      ("offers[0].price", "400", "0"),
      ("offers[0].max_mbps", "10}", "1.5}"),
      ("offers[0].max_mbps", "10}", "-1}"),
      ("offers[0].max_mbps", "10}", "1000001}"),
      ("offers[0].satellite_id", `"satellite_id": 2`, `"satellite_id": 4`),
      ("offers[1].satellite_id", offer, "{offer}, {offer}"),
    ] {
      reply = admin().post(upgrade_path, form_json.replace(good, bad))
      expect reply.status() == 400 and reply.text_at("field") == field
    }
  })
}

test "offers are checked after the path, and even one on the failed satellite can't be repeated" {
  with_server(() => {
    add_main_and_ku(5000, [site_json("Store", "normal", 2000)])
    expect admin().post("/satellites/3/upgrade", form_with_offers_on([4])).status() == 404

    once = admin().post(upgrade_path, form_with_offers_on([1]))
    expect once.status() == 200 and once.int_at("cost") == 0

    twice = admin().post(upgrade_path, form_with_offers_on([1, 1]))
    expect twice.status() == 400 and twice.text_at("field") == "offers[1].satellite_id"
    expect twice.text_at("error") == "offers[1].satellite_id: is already offered"
  })
}

// ## During a change

// Asks twice while site 2 is being removed.
fn expect_before_or_after(method: Str, path: Str, body: Str = "") {
  before = admin().call(method, path, body).body
  replies = tasks.map_index(3, i => {
    if i == 1 { admin().delete("/sites/2") } else { admin().call(method, path, body) }
  })

  after = admin().call(method, path, body).body
  expect before != after
  for reply in [replies[0], replies[2]] { expect reply.body == before or reply.body == after }
}

test "a plan that's made during a change shows the network before it or after it" {
  with_server(() => {
    add_island()
    expect_before_or_after("GET", plan_path)
  })
}

test "an upgrade that's made during a change is for the network before it or after it" {
  with_server(() => {
    add_three_sites()
    expect_before_or_after("POST", upgrade_path, form_json)
  })
}

// ## The queue

test "when two plans are stuck on a slow database, a third gets 503, and later ones are made" {
  with_server(() => {
    add_island()
    set_peer("sql", :slow(9s))
    (statuses, _) = tasks.all(
      () => tasks.map_index(3, _ => admin().get(plan_path).status()),
      () => {
        wait(31s)
        set_peer("sql", :ok)
      },
    )

    expect statuses.sorted() == [200, 200, 503]
    expect admin().get(plan_path).status() == 200
  })
}

test "an upgrade or a move waits in the plans' queue, and changes nothing if it gives up" {
  requests: List<(Text, Text)> = [(upgrade_path, form_json), ("/sites/1/move", move_json(2))]
  (path, body) = each(requests)
  with_server(() => {
    add_three_sites()
    rows = every_row()
    set_peer("sql", :slow(9s))
    (_, late) = tasks.all(
      () => tasks.map_index(2, _ => admin().get(plan_path).status()),
      () => {
        wait(100ms)
        status = admin().post(path, body).status()
        set_peer("sql", :ok)
        status
      },
    )

    expect late == 503 and every_row() == rows
    expect admin().post(path, body).status() == 200
  })
}
