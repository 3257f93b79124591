// Reads the satellites and dishes that plans, upgrades and moves are made from.
import error
import json
import sql { Row }
import server/db { Tx }
import ./access { Reader }
import ./network { Satellite, Site, Survey }
import ./plan { Dish }

// The survey stays as text until `compute`, where parsing it doesn't hold up other requests.
pub data DishRow is Row { site: Site, findings: Text? }

pub fn DishRow.dish(self) -> Dish {
  findings = @findings else return Dish { site: @site, survey: none }
  survey = json.decode<Survey>(findings) catch e {
    fail error.other("site {@site.id} has a damaged survey: {e}")
  }

  Dish { site: @site, survey }
}

pub fn satellites(caller: Reader, edit tx: Tx) -> List<Satellite> {
  tx.all<Satellite>("select * from {access.satellites(caller)} order by id")
}

pub fn dishes(caller: Reader, edit tx: Tx, condition: sql.Fragment<DishRow>) -> List<DishRow> {
  tx.all<DishRow>("""
    select site.*, survey.findings
    from {access.sites(caller)} left join {access.surveys(caller)} on survey.site_id = site.id
    where {condition}
    """)
}
