// Steps that the tests of the running server share.
import json
import server/scenarios { Reply, TestClient, as_user }
import server/test_db
import ./access { Role }
import ./main { admin_token }

// ## Callers

pub fn with_token(name: Str, token: Str) -> TestClient {
  as_user(name).with_header("authorization", "Bearer {token}")
}

pub fn admin() -> TestClient { with_token("admin", admin_token) }

// Returns the id of what was added.
pub fn add(path: Str, body: Str) -> Int { admin().post(path, body).int_at("id") }

// Returns the account's id, and a client with its token.
pub fn add_account(name: Str, role: Role) -> (Int, TestClient) {
  id = add("/accounts", json.object().put("name", name).put("role", role).finish())
  (id, with_token(name, admin().post("/accounts/{id}/token", "").text_at("token")))
}

pub fn add_person(name: Str, role: Role) -> TestClient { add_account(name, role).1 }

// ## Requests

pub const plan_path: Str = "/satellites/1/plan?margin=5"
pub const work_path: Str = "/satellites/1/work?margin=5"
pub const upgrade_path: Str = "/satellites/1/upgrade"

pub fn satellite_json(
  name: Str,
  bands: Str = `["ku"]`,
  azimuth: Str = "90",
  elevation: Str = "30",
  spare_kbps: Int = 1000,
) -> Text {
  """
    \{"name": {json.quote(name)}, "bands": {bands}, "azimuth": {azimuth},
    "elevation": {elevation}, "spare_kbps": {spare_kbps}}
    """
}

pub fn site_json(
  name: Str,
  priority: Str = "normal",
  needed_kbps: Int = 100,
  satellite_id: Int = 1,
) -> Text {
  json.object()
    .put("name", name)
    .put("satellite_id", satellite_id)
    .put("priority", priority)
    .put("needed_kbps", needed_kbps)
    .finish()
}

pub const open_sky: Str = `{"from": 0, "to": 360, "elevation": 0}`

pub fn survey_json(bands: Str = `["ku"]`, arcs: Str = open_sky) -> Text {
  `{"bands": ` + bands + `, "horizon": [` + arcs + "]}"
}

pub const form_json: Str = """
  \{"margin": 5, "cover": "normal", "part_cost": 300, "mast_cost": 1000, "max_short_by": 10,
  "offers": [\{"satellite_id": 2, "price": 400, "max_mbps": 10}]}
  """

pub fn move_json(satellite_id: Int, margin: Str = "5", failed_id: Int? = none) -> Text {
  failed = if failed_id is some(id) { `, "failed_id": ` + "{id}" } else { "" }
  `{"satellite_id": ` + "{satellite_id}" + `, "margin": ` + margin + failed + "}"
}

// Returns "moved", or the code of the refusal.
pub fn try_move(
  site_id: Int,
  satellite_id: Int,
  margin: Str = "5",
  failed_id: Int? = none,
) -> Text {
  reply = admin().post("/sites/{site_id}/move", move_json(satellite_id, margin, failed_id))
  if reply.status() == 200 { return "moved" }
  expect reply.status() == 409
  reply.text_at("code")
}

// ## Reading back

pub fn ids_in(page: Reply) -> List<Int> {
  List.filled_by(page.int_at("items.size"), at => page.int_at("items.{at}.id"))
}

pub fn names_in(reply: Reply, list: Str) -> List<Text> {
  List.filled_by(reply.int_at("{list}.size"), at => reply.text_at("{list}.{at}.site.name"))
}

pub fn every_row() -> List<List<Text?>> {
  test_db.rows("""
    select account::text from account union select satellite::text from satellite
    union select site::text from site union select survey::text from survey order by 1
    """)
}

// ## Islands

pub fn add_surveyed(site: Str, bands: Str = `["ku"]`, arcs: Str = open_sky) -> Int {
  id = add("/sites", site)
  expect admin().put("/sites/{id}/survey", survey_json(bands, arcs)).status() == 200
  id
}

pub fn add_first_site() {
  _ = add("/satellites", satellite_json("Main"))
  _ = add("/sites", site_json("Lalomanu"))
}

// Main has no spare, and satellite 2 is Ku. Each site has `ku` and open sky.
pub fn add_main_and_ku(spare_kbps: Int, sites: [Text]) {
  _ = add("/satellites", satellite_json("Main", azimuth: "0", spare_kbps: 0))
  _ = add("/satellites", satellite_json("Ku", azimuth: "0", spare_kbps: spare_kbps))
  for site in sites { _ = add_surveyed(site) }
}

// Five sites use Main, and a sixth is already on North, which is just west of north.
pub fn add_island() {
  _ = add("/satellites", satellite_json("Main", bands: `["c", "ku"]`))
  _ = add("/satellites", satellite_json("North", azimuth: "355", spare_kbps: 150))
  ridge = open_sky + `, {"from": 340, "to": 20, "elevation": 27.5}`
  _ = add_surveyed(site_json("Store"))
  _ = add_surveyed(site_json("Clinic", priority: "critical"), `["c", "ku"]`)
  _ = add_surveyed(site_json("Valley", needed_kbps: 50), arcs: ridge)
  _ = add_surveyed(site_json("Wharf", needed_kbps: 50), `["c"]`)
  _ = add_surveyed(site_json("Airfield", satellite_id: 2))
  _ = add("/sites", site_json("Islet", needed_kbps: 50))
}
