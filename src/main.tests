// These tests run the real server beside an empty database, on a simulated network and clock.
import json
import keys { FakeKeys }
import server/db { Schema }
import server/scenarios { Reply, TestClient, anonymous, as_user }
import server/test_db

with scenarios

const admin_token: Str = "the admin's token for tests"

// The test database accepts any client, so its password is empty.
with Keys, KeyChecks =
  FakeKeys.with_keys([("DATABASE_URL", "".bytes), ("ADMIN_TOKEN", admin_token.bytes)])

fn with_server(scene: fn()) { test_db.run(main, database.Migrations.steps, scene) }

fn with_token(name: Str, token: Str) -> TestClient {
  as_user(name).with_header("authorization", "Bearer {token}")
}

fn admin() -> TestClient { with_token("admin", admin_token) }

fn add_person(name: Str, role: Role) -> TestClient {
  id = admin()
    .post("/accounts", json.object().put("name", name).put("role", role).finish())
    .int_at("id")
  with_token(name, admin().post("/accounts/{id}/token", "").text_at("token"))
}

fn satellite_json(
  name: Str,
  bands: Str = `["ku"]`,
  azimuth: Str = "90",
  elevation: Str = "30",
  spare_kbps: Int = 1000,
) -> Text {
  """
    \{"name": {json.quote(name)}, "bands": {bands}, "azimuth": {azimuth},
    "elevation": {elevation}, "spare_kbps": {spare_kbps}}
    """
}

// ## Accounts

test "only admins hand out tokens, and a new token ends the last one" {
  with_server(() => {
    eve = add_person("eve", :engineer)
    expect eve.post("/accounts", `{"name": "mal", "role": "admin"}`).status() == 403
    expect eve.post("/accounts/1/token", "").status() == 403
    expect admin().post("/accounts", `{"name": "eve", "role": "installer"}`).status() == 409
    expect admin().post("/accounts/2/token", "").status() == 201
    expect eve.post("/satellites", satellite_json("East")).status() == 401
  })
}

// ## Satellites

test "an engineer enters a satellite, once" {
  with_server(() => {
    (eve, ian) = (add_person("eve", :engineer), add_person("ian", :installer))
    east = satellite_json("East", bands: `["c", "ku"]`, azimuth: "87.25")
    expect anonymous().post("/satellites", east).status() == 401
    expect ian.post("/satellites", east).status() == 403

    added = eve.post("/satellites", east)
    expect added.status() == 201
    expect added.body
      == `{"id":1,"name":"East","bands":["c","ku"],"azimuth":87.25,"elevation":30.00,"spare_kbps":1000}`
    expect eve.post("/satellites", east).text_at("code") == "name_taken"
  })
}

test "a satellite with an impossible value is refused" {
  with_server(() => {
    for (field, body) in [
      ("name", satellite_json(" ")),
      ("bands", satellite_json("A", bands: "[]")),
      ("bands[0]", satellite_json("A", bands: `["fm"]`)),
      ("azimuth", satellite_json("A", azimuth: "360.01")),
      ("azimuth", satellite_json("A", azimuth: "-0.01")),
      ("elevation", satellite_json("A", elevation: "90.01")),
      ("elevation", satellite_json("A", elevation: "29.999")),
      ("spare_kbps", satellite_json("A", spare_kbps: -1)),
    ] {
      reply = admin().post("/satellites", body)
      expect reply.status() == 400 and reply.text_at("field") == field
    }
  })
}
