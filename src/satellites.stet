// The routes by which engineers enter satellites, and how other routes refuse an unknown one.
import error
import json { Json }
import sql { Row }
import server/db { Page, Tx }
import server/http { Created }
import server/owned
import server/row
import server/verbs { Verbs }
import ./access { Engineer, Reader }
import ./network { Bands, Kbps, Name, Satellite }
import ./sky { Azimuth, Elevation }

// A plan compares every site with every satellite, so this bounds its work.
const max_satellites = 50

pub fn add_routes(edit router: http.Router<access.Login>) {
  router.read("GET /satellites", list_satellites)
  router.read("GET /satellites/:id", show_satellite)
  router.change("POST /satellites", add_satellite)
  router.change("PATCH /satellites/:id", change_satellite)
  router.change("DELETE /satellites/:id", remove_satellite)
}

fn list_satellites(caller: Reader, paging: owned.Wanted<100>) -> Page<Satellite> {
  db.page<Satellite>(access.satellites(caller), "id", paging.page())
}

fn show_satellite(caller: Reader, id: Int) -> Satellite {
  error.found(db.find<Satellite>(access.satellites(caller), id))
}

data Details is Json, Row {
  name: Name,
  bands: Bands,
  azimuth: Azimuth,
  elevation: Elevation,
  spare_kbps: Kbps,
}

fn add_satellite(engineer: Engineer, edit tx: Tx, new: Details) -> Created<Satellite> {
  satellites = access.satellites_to_edit(engineer)
  if row.required(tx.one<Int>("select count(*) from {satellites}")) >= max_satellites {
    fail error.conflict("There's no room for another satellite.", code: "over_quota")
  }

  added = tx.execute_one<Satellite>("""
    insert into {satellites} (name, bands, azimuth, elevation, spare_kbps)
    values ({new.name}, {new.bands}::text[], {new.azimuth}, {new.elevation}, {new.spare_kbps})
    on conflict (name) do nothing returning *
    """)
    else fail error.conflict("Another satellite has that name.", code: "name_taken")

  Created(added)
}

data Editable is Row { id: Int, details: Details }

fn change_satellite(
  engineer: Engineer,
  edit tx: Tx,
  id: Int,
  patch: http.Patch<Details>,
) -> Satellite {
  satellites = access.satellites_to_edit(engineer)
  before = error.found(tx.find<Editable>(satellites, id))
  tx.save(satellites, before, Editable { id, details: patch.applied_to(before.details) })
  row.required(tx.find<Satellite>(satellites, id))
}

fn remove_satellite(engineer: Engineer, edit tx: Tx, id: Int) {
  sites = access.sites(engineer.reader)
  if tx.one<Int>("select id from {sites} where satellite_id = {id} limit 1") is not none {
    fail error.conflict("Sites still use that satellite.", code: "in_use")
  }

  tx.must_change("delete from {access.satellites_to_edit(engineer)} where id = {id}")
}

// `found` was looked up by the id in one of a request's fields. If it's none, the request gets 400.
pub fn known_satellite<T>(field: Str, take found: T?) -> T {
  error.check_field(field, found, "isn't a satellite's id")
}
