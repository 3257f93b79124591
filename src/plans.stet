// The routes that make a plan or an upgrade. Neither is saved, so it never rests on old figures.
import error
import server/db { Tx }
import server/http
import server/verbs { Verbs }
import ./access { Reader }
import ./loading { DishRow }
import ./network { Satellite, satellite_with_id }
import ./order_form { Offer, OrderForm }
import ./plan { Plan }
import ./queue
import ./satellites { known_satellite }
import ./sky { Elevation }
import ./upgrade { Upgrade }
import ./work { Work }

pub fn add_routes(edit router: http.Router<access.Login>) {
  router.with(queue.route_options, group => {
    group.read("GET /satellites/:id/plan", show_plan)
    group.read("GET /satellites/:id/work", show_work)
    group.read("POST /satellites/:id/upgrade", show_upgrade)
  })
}

data Terms is http.Query { margin: Elevation }

fn show_plan(caller: Reader, request: http.Request, id: Int, terms: Terms) -> Plan {
  queue.for_plan(() => {
    (satellites, rows) = db.snapshot(tx => load_outage(caller, edit tx, id))
    request.compute(() => plan.make(rows.map(row => row.dish()), satellites, id, terms.margin))
  })
}

fn show_work(caller: Reader, request: http.Request, id: Int, terms: Terms) -> Work {
  work.lists(show_plan(caller, request, id, terms))
}

fn show_upgrade(caller: Reader, request: http.Request, id: Int, form: OrderForm) -> Upgrade {
  queue.for_plan(() => {
    (satellites, rows) = db.snapshot(tx => load_outage(caller, edit tx, id))
    check_offers(form.offers, satellites)
    request.compute(() => upgrade.make(rows.map(row => row.dish()), satellites, id, form))
  })
}

// Every satellite, and the sites that use the failed one.
fn load_outage(caller: Reader, edit tx: Tx, failed_id: Int) -> (List<Satellite>, List<DishRow>) {
  satellites = loading.satellites(caller, edit tx)
  if satellite_with_id(satellites, failed_id) is none { fail error.not_found() }
  (satellites, loading.dishes(caller, edit tx, "site.satellite_id = {failed_id}"))
}

fn check_offers(offers: [Offer], satellites: [Satellite]) {
  for at, offer in offers {
    field = "offers[{at}].satellite_id"
    _ = known_satellite(field, satellite_with_id(satellites, offer.satellite_id))
    if offers[..at].any(earlier => earlier.satellite_id == offer.satellite_id) {
      fail error.with_field(error.new_with_cause(400, "is already offered", :invalid), field)
    }
  }
}
