import tasks
import ./main { with_server }
import ./scenes { add, add_person, admin, ids_in, satellite_json, site_json }

with main

test "a site is added, listed, changed and removed" {
  with_server(() => {
    ian = add_person("ian", :installer)
    _ = add("/satellites", satellite_json("Main"))
    added = admin().post("/sites", site_json("Sa'anapu"))
    expect added.status() == 201
    expect added.body
      == `{"id":1,"name":"Sa'anapu","satellite_id":1,"priority":"normal","needed_kbps":100}`
    expect ian.get("/sites").json_at("items.0") == added.body

    expect admin().patch("/sites/1", `{"priority": "critical"}`).text_at("priority") == "critical"
    expect ian.get("/sites/1").text_at("priority") == "critical"

    expect admin().delete("/satellites/1").text_at("code") == "in_use"
    expect admin().delete("/sites/1").status() == 204
    expect ian.get("/sites/1").status() == 404
    expect admin().delete("/satellites/1").status() == 204
  })
}

test "a site with an impossible value or a used name is refused" {
  with_server(() => {
    _ = add("/satellites", satellite_json("Main"))
    id = add("/sites", site_json("Lalomanu"))
    expect admin().post("/sites", site_json("Lalomanu")).text_at("code") == "name_taken"

    for (field, body) in [
      ("priority", site_json("A", priority: "urgent")),
      ("needed_kbps", site_json("A", needed_kbps: 0)),
      ("satellite_id", site_json("A", satellite_id: 2)),
    ] {
      for reply in [admin().post("/sites", body), admin().patch("/sites/{id}", body)] {
        expect reply.status() == 400 and reply.text_at("field") == field
      }
    }
  })
}

test "names are compared as they're spelled, and measured in characters" {
  with_server(() => {
    _ = add("/satellites", satellite_json("Main"))
    names: List<Text> = ["Apia", "apia", "ā".repeat(100)]
    for name in names {
      expect admin().post("/sites", site_json(name)).status() == 201
    }

    reply = admin().post("/sites", site_json("ā".repeat(101)))
    expect reply.status() == 400 and reply.text_at("field") == "name"
  })
}

test "the next page of sites follows on, even if the last site that was shown has been removed" {
  with_server(() => {
    _ = add("/satellites", satellite_json("Main"))
    ids = List.filled_by(101, at => add("/sites", site_json("Site {at}")))
    first = admin().get("/sites")
    expect ids_in(first) == ids[..100]

    expect admin().delete("/sites/{ids[99]}").status() == 204
    second = admin().get("/sites?after={first.text_at("next")}")
    expect ids_in(second) == [ids[100]] and not second.body.contains(`"next"`)
  })
}

test "a satellite can't be removed while a site is being added to it" {
  with_server(() => {
    id = add("/satellites", satellite_json("Main"))
    statuses = tasks.map_index(2, i => {
      if i == 0 {
        return admin().post("/sites", site_json("Lalomanu")).status()
      }

      admin().delete("/satellites/{id}").status()
    })

    expect statuses == [201, 409] or statuses == [400, 204]
  })
}
