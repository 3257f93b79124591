// The routes that make a plan or an upgrade. Neither is saved, so it never rests on old figures.
import error
import json
import sql { Row }
import server/db { Tx }
import server/http
import server/slots
import server/verbs { Verbs }
import ./access { Reader }
import ./network { Satellite, Site, Survey }
import ./order_form { Offer, OrderForm }
import ./plan { Dish, Plan }
import ./sky { Elevation }
import ./upgrade { Upgrade }
import ./work { Work }

// At the quotas, a plan reads about 80 MB of surveys. So only a few are made at once.
const plans_at_once = 2

pub const route_options = http.Options { memory: 512 << 20, cpu: 10s, time_limit: 60s }

pub fn add_routes(edit router: http.Router<access.Login>) {
  router.with(route_options, group => {
    group.read("GET /satellites/:id/plan", show_plan)
    group.read("GET /satellites/:id/work", show_work)
    group.read("POST /satellites/:id/upgrade", show_upgrade)
  })
}

data Terms is http.Query { margin: Elevation }

fn show_plan(caller: Reader, request: http.Request, id: Int, terms: Terms) -> Plan {
  in_turn(() => {
    (satellites, rows) = db.snapshot(tx => load(caller, edit tx, id))
    request.compute(() => plan.make(rows.map(row => row.dish()), satellites, id, terms.margin))
  })
}

fn show_work(caller: Reader, request: http.Request, id: Int, terms: Terms) -> Work {
  work.lists(show_plan(caller, request, id, terms))
}

fn show_upgrade(caller: Reader, request: http.Request, id: Int, form: OrderForm) -> Upgrade {
  in_turn(() => {
    (satellites, rows) = db.snapshot(tx => load(caller, edit tx, id))
    check_offers(form.offers, satellites)
    request.compute(() => upgrade.make(rows.map(row => row.dish()), satellites, id, form))
  })
}

fn check_offers(offers: [Offer], satellites: [Satellite]) {
  for at, offer in offers {
    field = "offers[{at}].satellite_id"
    known = satellites.find_where(satellite => satellite.id == offer.satellite_id)
    _ = error.check_field(field, known, "isn't a satellite's id")

    is_repeat = offers[..at].any(earlier => earlier.satellite_id == offer.satellite_id)
    _ = error.check_field(field, if is_repeat { none } else { known }, "is already offered")
  }
}

pub fn in_turn<R>(make: fn() -> R fails error.Error) -> R {
  slots.run_when_free("plans", () => plans_at_once, 30s, make)
    else fail error.unavailable("Too many plans are being made. Try again soon.")
}

// The survey stays as text until `compute`, where parsing it doesn't hold up other requests.
pub data DishRow is Row { site: Site, findings: Text? }

pub fn DishRow.dish(self) -> Dish {
  findings = @findings else return Dish { site: @site, survey: none }
  survey = json.decode<Survey>(findings) catch e {
    fail error.other("site {@site.id} has a damaged survey: {e}")
  }

  Dish { site: @site, survey }
}

// Every satellite, and the sites that use this one.
fn load(caller: Reader, edit tx: Tx, id: Int) -> (List<Satellite>, List<DishRow>) {
  satellites = load_satellites(caller, edit tx)
  if not satellites.any(satellite => satellite.id == id) { fail error.not_found() }
  (satellites, load_dishes(caller, edit tx, "site.satellite_id = {id}"))
}

pub fn load_satellites(caller: Reader, edit tx: Tx) -> List<Satellite> {
  tx.all<Satellite>("select * from {access.satellites(caller)} order by id")
}

pub fn load_dishes(caller: Reader, edit tx: Tx, condition: sql.Fragment<DishRow>) -> List<DishRow> {
  tx.all<DishRow>("""
    select site.*, survey.findings
    from {access.sites(caller)} left join {access.surveys(caller)} on survey.site_id = site.id
    where {condition}
    """)
}
