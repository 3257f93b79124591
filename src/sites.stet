// The routes by which engineers say which sites there are, and what each needs.
import error
import json { Json }
import sql { Row }
import server/db { Page, Tx }
import server/http { Created }
import server/owned
import server/row
import server/verbs { Verbs }
import ./access { Engineer, Reader }
import ./network { Name, NeededKbps, Priority, Site }
import ./satellites { known_satellite }

// A plan holds all of its sites in memory.
const max_sites = 2_000

pub fn add_routes(edit router: http.Router<access.Login>) {
  router.read("GET /sites", list_sites)
  router.read("GET /sites/:id", show_site)
  router.change("POST /sites", add_site)
  router.change("PATCH /sites/:id", change_site)
  router.change("DELETE /sites/:id", remove_site)
}

fn list_sites(caller: Reader, paging: owned.Wanted<100>) -> Page<Site> {
  db.page<Site>(access.sites(caller), "id", paging.page())
}

fn show_site(caller: Reader, id: Int) -> Site {
  error.found(db.find<Site>(access.sites(caller), id))
}

data Details is Json, Row {
  name: Name,
  satellite_id: Int,
  priority: Priority,
  needed_kbps: NeededKbps,
}

// The foreign key would refuse it too, but without naming the field.
fn check_satellite(engineer: Engineer, edit tx: Tx, id: Int) {
  found = tx.one<Int>("select id from {access.satellites(engineer.reader)} where id = {id}")
  _ = known_satellite("satellite_id", found)
}

fn add_site(engineer: Engineer, edit tx: Tx, new: Details) -> Created<Site> {
  check_satellite(engineer, edit tx, new.satellite_id)
  sites = access.sites_to_edit(engineer)
  if row.required(tx.one<Int>("select count(*) from {sites}")) >= max_sites {
    fail error.conflict("There's no room for another site.", code: "over_quota")
  }

  added = tx.execute_one<Site>("""
    insert into {sites} (name, satellite_id, priority, needed_kbps)
    values ({new.name}, {new.satellite_id}, {new.priority}, {new.needed_kbps})
    on conflict (name) do nothing returning *
    """)
    else fail error.conflict("Another site has that name.", code: "name_taken")

  Created(added)
}

data Editable is Row { id: Int, details: Details }

fn change_site(engineer: Engineer, edit tx: Tx, id: Int, patch: http.Patch<Details>) -> Site {
  sites = access.sites_to_edit(engineer)
  before = error.found(tx.find<Editable>(sites, id))
  details = patch.applied_to(before.details)
  check_satellite(engineer, edit tx, details.satellite_id)
  tx.save(sites, before, Editable { id, details })
  row.required(tx.find<Site>(sites, id))
}

fn remove_site(engineer: Engineer, edit tx: Tx, id: Int) {
  tx.must_change("delete from {access.sites_to_edit(engineer)} where id = {id}")
}
