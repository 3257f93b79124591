// The routes that make a plan. Plans aren't saved, so one never rests on capacity that has gone.
import error
import json { AsText }
import sql { Row }
import server/db
import server/http { SignedIn }
import server/verbs { Verbs }
import ./access
import ./network { Satellite, Site, Survey }
import ./plan { Dish, Plan }
import ./sky { Elevation }
import ./work { Work }

pub fn add_routes(edit router: http.Router<Text>) {
  router.read("GET /satellites/:id/plan", show_plan)
  router.read("GET /satellites/:id/work", show_work)
}

data Terms is http.Query { margin: Elevation }
data DishRow is Row { site: Site, findings: AsText<Survey>? }

fn show_plan(caller: SignedIn<Text>, request: http.Request, id: Int, terms: Terms) -> Plan {
  (satellites, rows) = db.snapshot(tx => {
    all_satellites = tx.all<Satellite>("select * from {access.satellites(caller)} order by id")
    if not all_satellites.any(satellite => satellite.id == id) { fail error.not_found() }

    affected = tx.all<DishRow>("""
      select site.*, survey.findings
      from {access.sites(caller)} left join {access.surveys(caller)} on survey.site_id = site.id
      where site.satellite_id = {id}
      """)
    (all_satellites, affected)
  })

  dishes = rows.map(row => Dish { site: row.site, survey: row.findings?.value })
  request.compute(() => plan.make(dishes, satellites, id, terms.margin))
}

fn show_work(caller: SignedIn<Text>, request: http.Request, id: Int, terms: Terms) -> Work {
  work.lists(show_plan(caller, request, id, terms))
}
