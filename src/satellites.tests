import tasks
import server/scenarios { anonymous }
import ./main { with_rows, with_server }
import ./scenes { add_person, admin, satellite_json }

with main

test "an engineer enters a satellite, once" {
  with_server(() => {
    (eve, ian) = (add_person("eve", :engineer), add_person("ian", :installer))
    east = satellite_json("East", bands: `["c", "ku"]`, azimuth: "87.25")
    expect anonymous().post("/satellites", east).status() == 401
    expect ian.post("/satellites", east).status() == 403

    added = eve.post("/satellites", east)
    expect added.status() == 201
    expect added.body
      == `{"id":1,"name":"East","bands":["c","ku"],"azimuth":87.25,"elevation":30.00,"spare_kbps":1000}`
    expect eve.post("/satellites", east).text_at("code") == "name_taken"
  })
}

test "a satellite with an impossible value is refused" {
  with_server(() => {
    for (field, body) in [
      ("name", satellite_json(" ")),
      ("bands", satellite_json("A", bands: "[]")),
      ("bands[0]", satellite_json("A", bands: `["fm"]`)),
      ("azimuth", satellite_json("A", azimuth: "360.01")),
      ("azimuth", satellite_json("A", azimuth: "-0.01")),
      ("elevation", satellite_json("A", elevation: "90.01")),
      ("elevation", satellite_json("A", elevation: "29.999")),
      ("spare_kbps", satellite_json("A", spare_kbps: -1)),
    ] {
      reply = admin().post("/satellites", body)
      expect reply.status() == 400 and reply.text_at("field") == field
    }
  })
}

test "a satellite is listed, changed and removed" {
  with_server(() => {
    ian = add_person("ian", :installer)
    for name in ["East", "West"] { _ = admin().post("/satellites", satellite_json(name)) }
    expect ian.get("/satellites").text_at("items.1.name") == "West"

    changed = admin().patch("/satellites/1", `{"spare_kbps": 0, "bands": ["ka"]}`)
    expect changed.body
      == `{"id":1,"name":"East","bands":["ka"],"azimuth":90.00,"elevation":30.00,"spare_kbps":0}`
    expect admin().patch("/satellites/1", `{"name": "West"}`).status() == 409
    expect admin().patch("/satellites/1", `{"elevation": 91}`).status() == 400
    expect admin().patch("/satellites/3", `{"elevation": 9}`).status() == 404
    expect ian.get("/satellites/1").body == changed.body

    expect admin().delete("/satellites/1").status() == 204
    expect ian.get("/satellites/1").status() == 404
  })
}

test "when engineers race for the last of 50 places, one gets it" {
  nearly_full: Sql = """
    insert into satellite (name, bands, azimuth, elevation, spare_kbps)
    select n::text, array['ku'], 0, 30, 0 from generate_series(1, 49) n
    """
  with_rows(nearly_full, () => {
    statuses =
      tasks.map_index(3, i => admin().post("/satellites", satellite_json("New {i}")).status())
    expect statuses.sorted() == [201, 409, 409]
    expect admin().get("/satellites").int_at("items.size") == 50
  })
}
