import random
import tasks
import server/scenarios { anonymous, set_peer, wait }
import server/test_db
import ./main { with_server }
import ./network { Band }
import ./scenes {
  add, add_main_and_ku, add_person, add_surveyed, admin, every_row, form_json, move_json, names_in,
  plan_path, satellite_json, site_json, survey_json, try_move, upgrade_path,
}

with main

fn expect_refused(code: Str, site_id: Int, satellite_id: Int, failed_id: Int? = none) {
  rows = every_row()
  expect try_move(site_id, satellite_id, failed_id: failed_id) == code and every_row() == rows
}

// Each satellite's spare capacity, in order of id.
fn spares() -> List<Int> {
  page = admin().get("/satellites")
  List.filled_by(page.int_at("items.size"), at => page.int_at("items.{at}.spare_kbps"))
}

// For each site in Main's plan, "assigned" or its needs.
fn outcomes() -> List<Text> {
  reply = admin().get(plan_path)
  List.filled_by(reply.int_at("sites.size"), at => {
    status = reply.text_at("sites.{at}.outcome.status")
    if status == "assigned" { status } else { reply.json_at("sites.{at}.outcome.needs") }
  })
}

const needs_capacity: Str = `["capacity"]`

fn add_clinic_and_school() {
  add_main_and_ku(5000, [site_json("Clinic", "critical", 3000), site_json("School", "high", 2000)])
}

// ## What a move changes

test "a move changes the site and both satellites, once, and moving back undoes it" {
  with_server(() => {
    add_clinic_and_school()
    (rows, survey) = (every_row(), admin().get("/sites/1/survey").body)

    reply = admin().post("/sites/1/move", move_json(2))
    expect reply.status() == 200 and reply.int_at("site.satellite_id") == 2
    expect spares() == [3000, 2000]
    (site, from, to) = (
      admin().get("/sites/1").body,
      admin().get("/satellites/1").body,
      admin().get("/satellites/2").body,
    )
    expect reply.body == `{"site":` + site + `,"from":` + from + `,"to":` + to + "}"

    after = admin().get(plan_path)
    expect names_in(after, "sites") == ["School"]
      and after.int_at("sites.0.outcome.satellite_id") == 2
    expect admin().get("/sites/1/survey").body == survey
    expect_refused("already_there", 1, 2)

    expect try_move(2, 2) == "moved" and spares() == [5000, 0]
    expect try_move(1, 1) == "moved" and try_move(2, 1) == "moved"
    expect every_row() == rows
  })
}

test "correcting or removing a site that has moved changes no satellite" {
  with_server(() => {
    add_main_and_ku(10_000, [
      site_json("Clinic", "critical", 3000),
      site_json("Store", "normal", 500),
    ])
    expect try_move(2, 2) == "moved" and spares() == [500, 9500]
    expect admin().patch("/sites/2", `{"satellite_id": 1}`).status() == 200
    expect spares() == [500, 9500]
    expect admin().delete("/sites/2").status() == 204 and spares() == [500, 9500]
  })
}

test "a move carries what the site needs now, even if that was corrected after its last move" {
  with_server(() => {
    add_main_and_ku(2000, [site_json("Clinic", "critical", 2000)])
    other = add("/satellites", satellite_json("Other", azimuth: "0", spare_kbps: 5000))
    expect try_move(1, 2, failed_id: 1) == "moved"
    expect admin().patch("/sites/1", `{"needed_kbps": 500}`).status() == 200
    expect spares() == [2000, 0, 5000]
    expect try_move(1, other, failed_id: 1) == "moved" and spares() == [2000, 500, 4500]
  })
}

// ## Bad requests

test "a move takes an engineer, a site that exists, and a satellite and a margin" {
  with_server(() => {
    add_clinic_and_school()
    (eve, ian) = (add_person("eve", :engineer), add_person("ian", :installer))
    rows = every_row()
    expect ian.post("/sites/1/move", move_json(2)).status() == 403
    expect anonymous().post("/sites/1/move", move_json(2)).status() == 401
    for (field, body) in [
      ("margin", `{"satellite_id": 2}`),
      ("margin", move_json(2, "91")),
      ("margin", move_json(2, "-1")),
      ("margin", move_json(2, "5.001")),
      ("satellite_id", `{"margin": 5}`),
      ("satellite_id", move_json(3)),
    ] {
      reply = eve.post("/sites/1/move", body)
      expect reply.status() == 400 and reply.text_at("field") == field
    }

    for satellite_id in [2, 3] {
      expect eve.post("/sites/3/move", move_json(satellite_id)).status() == 404
    }

    expect every_row() == rows
    expect eve.post("/sites/1/move", move_json(2)).status() == 200
  })
}

test "a bad or unknown failed_id is named, after an unknown site and before any 409" {
  with_server(() => {
    add_main_and_ku(5000, [site_json("Store", "normal", 2000)])
    rows = every_row()
    for bad in ["3", "0", "-1", "1.5", "99999999999999999999", `"main"`, `"1"`, "[1]", "null"] {
      for satellite_id in [1, 2] {
        body = move_json(satellite_id).replace("}", `, "failed_id": ` + bad + "}")
        reply = admin().post("/sites/1/move", body)
        expect reply.status() == 400 and reply.text_at("field") == "failed_id"
        expect admin().post("/sites/2/move", body).status() == 404
      }
    }

    expect every_row() == rows and try_move(1, 2, failed_id: 1) == "moved"
  })
}

test "an unknown satellite_id is named before failed_id, and a bad margin before an unknown site" {
  with_server(() => {
    add_main_and_ku(5000, [site_json("Store", "normal", 2000)])
    for (field, site_id, body) in [
      ("satellite_id", 1, move_json(3, failed_id: 4)),
      ("margin", 2, move_json(2, "91", failed_id: 1)),
    ] {
      reply = admin().post("/sites/{site_id}/move", body)
      expect reply.status() == 400 and reply.text_at("field") == field
    }
  })
}

// ## Refusals that take no plan

test "a move is refused for a visit, then a part, then a mast, then capacity" {
  with_server(() => {
    _ = add("/satellites", satellite_json("Main", azimuth: "0", spare_kbps: 0))
    ka = add("/satellites", satellite_json("Ka", `["ka"]`, azimuth: "0", spare_kbps: 999))
    clinic = add("/sites", site_json("Clinic", "critical", 1000))
    expect_refused("visit", clinic, ka)

    south = `{"from": 10, "to": 350, "elevation": 0}`
    ridge = south + `, {"from": 350, "to": 10, "elevation": 25.01}`
    for (code, survey) in [
      ("visit", survey_json(arcs: south)),
      ("part", survey_json(arcs: ridge)),
      ("mast", survey_json(`["ku", "ka"]`, ridge)),
      ("capacity", survey_json(`["ku", "ka"]`, ridge.replace("25.01", "25"))),
    ] {
      expect admin().put("/sites/{clinic}/survey", survey).status() == 200
      expect_refused(code, clinic, ka)
    }

    _ = admin().patch("/satellites/{ka}", `{"spare_kbps": 1000}`)
    expect try_move(clinic, ka) == "moved"
  })
}

test "a site can't move to a satellite that's lower than the margin" {
  with_server(() => {
    add_main_and_ku(1000, [site_json("Clinic", "critical", 1000)])
    _ = admin().patch("/satellites/2", `{"elevation": 4}`)
    expect_refused("too_low", 1, 2)
    expect try_move(1, 2, margin: "4") == "moved"
  })
}

test "a move can't take the old satellite's spare capacity past its limit" {
  with_server(() => {
    add_main_and_ku(1000, [site_json("Clinic", "critical", 1000)])
    _ = admin().patch("/satellites/1", `{"spare_kbps": 999999001}`)
    expect_refused("over_limit", 1, 2)
    _ = admin().patch("/satellites/1", `{"spare_kbps": 999999000}`)
    expect try_move(1, 2) == "moved" and spares() == [1_000_000_000, 0]
  })
}

// ## Priority, off the failed satellite

test "a move can't take the room of a site of higher priority, or of an older one of its own" {
  with_server(() => {
    add_main_and_ku(3000, [
      site_json("Store", "normal", 500),
      site_json("Clinic", "critical", 3000),
    ])
    expect_refused("priority", 1, 2)
    expect admin().post("/sites/1/move", move_json(2)).text_at("error")
      == "Site 2 comes first, and would lose its place."

    _ = admin().patch("/sites/2", `{"priority": "normal"}`)
    expect_refused("priority", 2, 2)
    expect try_move(1, 2) == "moved"
  })
}

test "a site may move to a satellite that the plan doesn't show for it" {
  with_server(() => {
    add_main_and_ku(2000, [
      site_json("Clinic", "critical", 2000),
      site_json("School", "high", 2000),
    ])
    ka = add("/satellites", satellite_json("Ka", `["ka"]`, azimuth: "0", spare_kbps: 2000))
    _ = admin().put("/sites/1/survey", survey_json(`["ku", "ka"]`))
    expect admin().get(plan_path).int_at("sites.0.outcome.satellite_id") == ka
    expect try_move(1, 2) == "moved" and spares() == [2000, 0, 2000]
  })
}

// The critical sites need 3,000 and then 5,000 each, and Store comes last. Returns Store's id.
fn add_sites_of_two_sizes(spare_kbps: [Int], small: Int, large: Int) -> Int {
  _ = add("/satellites", satellite_json("Main", azimuth: "0", spare_kbps: 0))
  for at, name in ["P", "Q", "R", "T"] {
    _ = add("/satellites", satellite_json(name, azimuth: "0", spare_kbps: spare_kbps[at]))
  }

  for id in 1..=small + large {
    _ = add_surveyed(site_json("Site {id}", "critical", if id <= small { 3000 } else { 5000 }))
  }

  add_surveyed(site_json("Store"))
}

test "after a plan's first moves, the room that's left is kept for its other critical sites" {
  var rng = random.new(each(0..2))
  with_server(() => {
    store = add_sites_of_two_sizes([36_000, 23_000, 8000, 10_000], small: 14, large: 7)
    expect try_move(1, 3) == "moved" and try_move(2, 4) == "moved"
    expect outcomes() == List<Text>.filled(19, "assigned") + [needs_capacity]
    expect_refused("priority", store, 2)

    shown = admin().get(plan_path)
    var turns = List.filled_by(19, at => at)
    rng.shuffle(edit turns)
    for at in turns {
      to = shown.int_at("sites.{at}.outcome.satellite_id")
      expect try_move(shown.int_at("sites.{at}.site.id"), to) == "moved"
    }

    expect spares() == [77_000, 0, 0, 0, 0]
  })
}

test "17 critical sites of two sizes that only just fit all come before a store" {
  with_server(() => {
    _ = add_sites_of_two_sizes([11_000, 18_000, 21_000, 21_000], small: 7, large: 10)
    expect outcomes() == List<Text>.filled(17, "assigned") + [needs_capacity]
  })
}

test "two villages make way for a clinic, so it needs no upgrade, and a store can't take the room" {
  with_server(() => {
    _ = add("/satellites", satellite_json("Main", azimuth: "0", spare_kbps: 0))
    _ = add("/satellites", satellite_json("C", `["c"]`, azimuth: "0", spare_kbps: 60_000))
    _ = add("/satellites", satellite_json("Ku", `["ku"]`, azimuth: "0", spare_kbps: 45_000))
    ka = add("/satellites", satellite_json("Ka", `["ka"]`, azimuth: "0", spare_kbps: 25_000))

    _ = add_surveyed(site_json("Hospital", "critical", 50_000), `["c", "ku"]`)
    for n in 0..20 {
      _ = add_surveyed(site_json("East {n}", "critical", 1000), `["ku", "ka"]`)
    }

    for n in 0..35 {
      _ = add_surveyed(site_json("West {n}", "critical", 1000), `["c", "ku"]`)
    }

    _ = add_surveyed(site_json("Clinic", "critical", 1000), `["c"]`)
    store = add_surveyed(site_json("Store", "normal", 25_000), `["ka"]`)

    expect outcomes() == List<Text>.filled(57, "assigned") + [needs_capacity]
    reply = admin().post(upgrade_path, form_json.replace("normal", "critical"))
    expect reply.body.starts_with(`{"jobs":[],"purchases":[],"cost":0,`)
    expect_refused("priority", store, ka)
  })
}

// ## Priority, between backups and going home

test "a store can't take a clinic's room by way of a third satellite" {
  ku_kbps = each(2000, 4000)
  with_server(() => {
    add_main_and_ku(ku_kbps, [site_json("Clinic", "critical", 2000)])
    ka = add("/satellites", satellite_json("Ka", `["ka"]`, azimuth: "0", spare_kbps: 2000))
    store = add_surveyed(site_json("Store", "normal", 2000), `["ku", "ka"]`)
    if ku_kbps == 2000 { expect_refused("priority", store, 2, failed_id: 1) }
    expect try_move(store, ka, failed_id: 1) == "moved"

    if ku_kbps == 2000 {
      expect_refused("priority", store, 2, failed_id: 1)
      expect admin().post("/sites/{store}/move", move_json(2, failed_id: 1)).text_at("error")
        == "Site 1 comes first, and would lose its place."
    } else {
      expect try_move(store, 2, failed_id: 1) == "moved"
    }

    expect try_move(1, 2, failed_id: 1) == "moved"
  })
}

test "a move between two backups may cost a school its place, if a clinic gains it" {
  with_server(() => {
    add_main_and_ku(2000, [])
    ka = add("/satellites", satellite_json("Ka", `["ka"]`, azimuth: "0", spare_kbps: 1000))
    _ = add_surveyed(site_json("Clinic", "critical", 3000), `["ka"]`)
    _ = add_surveyed(site_json("School", "high", 1000), `["ka"]`)
    store = add_surveyed(site_json("Store", "normal", 2000, ka), `["ku", "ka"]`)

    expect outcomes() == [needs_capacity, "assigned"]
    expect try_move(store, 2, failed_id: 1) == "moved"
    expect outcomes() == ["assigned", needs_capacity]
  })
}

test "between backups, a clinic's gain outweighs a school's loss on the other satellite" {
  ka_kbps = each(1000, 999)
  with_server(() => {
    add_main_and_ku(2000, [])
    ka = add("/satellites", satellite_json("Ka", `["ka"]`, azimuth: "0", spare_kbps: ka_kbps))
    _ = add_surveyed(site_json("Clinic", "critical", 3000), `["ka"]`)
    school = add_surveyed(site_json("School", "high", 2000))
    store = add_surveyed(site_json("Store", "normal", 2000, ka), `["ku", "ka"]`)
    expect outcomes() == [needs_capacity, "assigned"]

    reply = admin().post("/sites/{store}/move", move_json(2, failed_id: 1))
    if ka_kbps == 1000 {
      expect reply.status() == 200 and outcomes() == ["assigned", needs_capacity]
    } else {
      expect reply.status() == 409 and reply.text_at("code") == "priority"
      expect reply.text_at("error") == "Site {school} comes first, and would lose its place."
    }
  })
}

test "any move onto the failed satellite is a move home, and still takes a band that works" {
  with_server(() => {
    _ = add("/satellites", satellite_json("Main", azimuth: "0", spare_kbps: 2000))
    far = add("/satellites", satellite_json("Far", `["ku", "ka"]`, azimuth: "0", spare_kbps: 0))
    _ = add_surveyed(site_json("Clinic", "critical", 2000, far))
    store = add_surveyed(site_json("Store", "normal", 2000, far), `["ka"]`)
    expect_refused("part", store, 1, failed_id: 1)

    _ = admin().put("/sites/{store}/survey", survey_json(`["ku", "ka"]`))
    expect try_move(store, 1, failed_id: 1) == "moved" and spares() == [0, 2000]
  })
}

test "a store goes home if it names Main, whatever a clinic on its backup would need" {
  with_server(() => {
    add_main_and_ku(5000, [site_json("Clinic", "critical", 2000, satellite_id: 2)])
    store = add_surveyed(site_json("Store", "normal", 2000))
    expect try_move(store, 2) == "moved"
    expect_refused("priority", store, 1)
    expect_refused("priority", store, 1, failed_id: 2)

    _ = admin().patch("/satellites/1", `{"spare_kbps": 1999}`)
    expect_refused("capacity", store, 1, failed_id: 1)
    _ = admin().patch("/satellites/1", `{"spare_kbps": 2000}`)
    expect try_move(store, 1, failed_id: 1) == "moved" and spares() == [0, 5000]
  })
}

test "however stores move about while Main is down, its clinics get a place, and all can go home" {
  var rng = random.new(each(0..4))
  with_server(() => {
    _ = add("/satellites", satellite_json("Main", json.encode(Band.all), spare_kbps: 0))
    bands = Band.all[..3].map(band => json.encode([band]))
    for band in bands {
      _ = add("/satellites", satellite_json(band, band, spare_kbps: 100))
    }

    // Each backup has a hospital of its own, and one of Main's clinics can only go there.
    var clinics = List<Int>()
    for at, band in bands {
      _ = add_surveyed(site_json("Hospital {at}", "critical", 30, satellite_id: 2 + at), band)
      clinics.push(add_surveyed(site_json("Clinic {at}", "high", 30 + rng.below(50)), band))
    }

    stores = List.filled_by(4, at => {
      add_surveyed(site_json("Store {at}", "normal", 10 + rng.below(30)), json.encode(Band.all))
    })

    for _ in 0..40 {
      _ = try_move(stores[rng.below(4)], 2 + rng.below(3), failed_id: 1)
    }

    for at, clinic in clinics { expect try_move(clinic, 2 + at, failed_id: 1) == "moved" }

    var leavers = stores + clinics
    rng.shuffle(edit leavers)
    for site in leavers { _ = try_move(site, 1, failed_id: 1) }
    expect spares() == [0, 100, 100, 100]
  })
}

// ## Races and failures

test "when each of four moves is sent twice, all at once, each is made once" {
  with_server(() => {
    add_main_and_ku(20_000, List.filled_by(4, at => site_json("Site {at}", needed_kbps: 1000)))
    answers = tasks.map_index(8, i => try_move(1 + i / 2, 2))
    for pair in answers.chunks(2) { expect pair.sorted() == ["already_there", "moved"] }
    expect spares() == [4000, 16_000]
  })
}

test "when sites race for too little room, the first in the plan's order get it" {
  with_server(() => {
    priorities = ["normal", "high", "normal", "critical"]
    add_main_and_ku(2500, List.filled_by(4, at => site_json("Site {at}", priorities[at], 1000)))
    answers = tasks.map_index(4, i => try_move(1 + i, 2))
    expect answers.map(answer => answer == "moved") == [false, true, false, true]
    expect spares() == [2000, 500]
  })
}

test "when stores on several satellites race for a clinic's backup, its room is left" {
  with_server(() => {
    add_main_and_ku(200, [site_json("Clinic", "critical")])
    for name in ["East", "West"] { _ = add("/satellites", satellite_json(name, `["ka"]`)) }
    stores = [1, 3, 4].map(id => add_surveyed(site_json("Store {id}", satellite_id: id)))

    answers = tasks.map_index(3, i => try_move(stores[i], 2, failed_id: 1))
    expect answers.sorted() == ["moved", "priority", "priority"]
    expect try_move(1, 2, failed_id: 1) == "moved"
  })
}

test "a move is judged again if a survey changes before it's saved" {
  (surveyed_id, bands, code) = each((2, `["c"]`, "part"), (1, `["ku"]`, "priority"))
  with_server(() => {
    add_main_and_ku(100, [site_json("Clinic", "critical"), site_json("Store")])
    _ = admin().put("/sites/1/survey", survey_json(`["c"]`))

    // The survey is saved after the move's snapshot is taken, and before its transaction begins.
    set_peer("sql", :slow(100ms))
    (answer, change) = tasks.all(
      () => try_move(2, 2),
      () => {
        wait(300ms)
        admin().put("/sites/{surveyed_id}/survey", survey_json(bands))
      },
    )
    expect change.status() == 200 and answer == code and spares() == [0, 100]
  })
}

test "a move whose facts keep changing gives up after a minute, and changes nothing" {
  with_server(() => {
    add_clinic_and_school()
    set_peer("sql", :slow(500ms))
    until = Clock.now() + 70s
    (reply, _) = tasks.all(
      () => admin().post("/sites/2/move", move_json(2)),
      () => {
        while Clock.now() < until {
          _ = admin().patch("/sites/1", site_json("Clinic {Clock.now()}", "critical"))
        }
      },
    )

    expect reply.status() == 503 and spares() == [0, 5000]
    expect try_move(2, 2) == "moved"
  })
}

test "a move that races a correction carries what the site needed when it moved" {
  with_server(() => {
    add_main_and_ku(10_000, List.filled_by(12, at => site_json("Site {at}", needed_kbps: 100)))
    var carried = List<Int>()
    set_peer("sql", :slow(100ms))
    for id in 1..=12 {
      (answer, corrected) = tasks.all(
        () => try_move(id, 2),
        () => {
          wait(100ms * id)
          admin().patch("/sites/{id}", `{"needed_kbps": 7}`)
        },
      )

      carried.push(if corrected.int_at("satellite_id") == 1 { 7 } else { 100 })
      expect answer == "moved" and spares() == [carried.sum(), 10_000 - carried.sum()]
    }

    expect Set.of(carried) == Set.of([7, 100])
  })
}

test "whatever fails, a move is saved whole or not at all, and is safe to send again" {
  set_time_limit(5m)
  with_server(() => {
    add_clinic_and_school()
    replies =
      simulate(() => tasks.map_index(2, i => admin().post("/sites/{1 + i}/move", move_json(2))))

    // A move whose caller was cut off may still be running, so first read all in one statement.
    expect test_db.rows("""
      select spare_kbps + coalesce(sum(needed_kbps), 0)
      from satellite left join site on satellite_id = satellite.id group by satellite.id
      """)
      == [[some("5000")], [some("5000")]]

    wait(2m)
    has_moved = [1, 2].map(id => admin().get("/sites/{id}").int_at("satellite_id") == 2)
    carried = 3000 * Int(has_moved[0]) + 2000 * Int(has_moved[1])
    expect spares() == [carried, 5000 - carried]
    for at, reply in replies {
      expect has_moved[at] or reply.end is not :status(200)
      expect try_move(1 + at, 2) == if has_moved[at] { "already_there" } else { "moved" }
    }

    expect spares() == [5000, 0]
  })
}
