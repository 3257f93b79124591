// The routes by which installers record each dish's bands and horizon.
import error
import json { AsText }
import server/db { Tx }
import server/http
import server/verbs { Verbs }
import ./access { Installer, Reader }
import ./network { Site, Survey }

pub fn add_routes(edit router: http.Router<access.Login>) {
  router.read("GET /sites/:id/survey", show_survey)
  router.change("PUT /sites/:id/survey", record_survey)
}

fn show_survey(caller: Reader, id: Int) -> Survey {
  surveys = access.surveys(caller)
  error.found(db.one<AsText<Survey>>("select findings from {surveys} where site_id = {id}")).value
}

fn record_survey(installer: Installer, edit tx: Tx, id: Int, survey: Survey) -> Survey {
  site = error.found(tx.find<Site>(access.sites(installer.reader), id))
  surveys = access.surveys_to_edit(installer)
  tx.execute("""
    insert into {surveys} (site_id, findings) values ({site.id}, {AsText(survey)})
    on conflict (site_id) do update set findings = excluded.findings
    """)
  survey
}
