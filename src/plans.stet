// The routes that make a plan. Plans aren't saved, so one never rests on capacity that has gone.
import error
import json
import sql { Row }
import server/db
import server/http
import server/slots
import server/verbs { Verbs }
import ./access { Reader }
import ./network { Satellite, Site, Survey }
import ./plan { Dish, Plan }
import ./sky { Elevation }
import ./work { Work }

// At the quotas, a plan reads about 80 MB of surveys. So only a few are made at once.
const plans_at_once = 2

pub fn add_routes(edit router: http.Router<access.Login>) {
  router.with(http.Options { memory: 512 << 20, cpu: 10s, time_limit: 60s }, group => {
    group.read("GET /satellites/:id/plan", show_plan)
    group.read("GET /satellites/:id/work", show_work)
  })
}

data Terms is http.Query { margin: Elevation }

fn show_plan(caller: Reader, request: http.Request, id: Int, terms: Terms) -> Plan {
  slots.run_when_free(
    "plans",
    () => plans_at_once,
    30s,
    () => make_plan(caller, request, id, terms.margin),
  ) else fail error.unavailable("Too many plans are being made. Try again soon.")
}

fn show_work(caller: Reader, request: http.Request, id: Int, terms: Terms) -> Work {
  work.lists(show_plan(caller, request, id, terms))
}

// The survey stays as text until `compute`, where parsing it doesn't hold up other requests.
data DishRow is Row { site: Site, findings: Text? }

fn DishRow.dish(self) -> Dish {
  findings = @findings else return Dish { site: @site, survey: none }
  survey = json.decode<Survey>(findings) catch e {
    fail error.other("site {@site.id} has a damaged survey: {e}")
  }

  Dish { site: @site, survey }
}

fn make_plan(caller: Reader, request: http.Request, id: Int, margin: Elevation) -> Plan {
  (satellites, rows) = db.snapshot(tx => {
    all_satellites = tx.all<Satellite>("select * from {access.satellites(caller)} order by id")
    if not all_satellites.any(satellite => satellite.id == id) { fail error.not_found() }

    affected = tx.all<DishRow>("""
      select site.*, survey.findings
      from {access.sites(caller)} left join {access.surveys(caller)} on survey.site_id = site.id
      where site.satellite_id = {id}
      """)
    (all_satellites, affected)
  })

  request.compute(() => plan.make(rows.map(row => row.dish()), satellites, id, margin))
}
