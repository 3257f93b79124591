// The routes by which engineers enter satellites.
import error
import json { Json }
import server/db { Tx }
import server/http { Created }
import server/verbs { Verbs }
import ./access { Engineer }
import ./network { Bands, Kbps, Name, Satellite }
import ./sky { Azimuth, Elevation }

pub fn add_routes(edit router: http.Router<Text>) {
  router.change("POST /satellites", add_satellite)
}

data Details is Json {
  name: Name,
  bands: Bands,
  azimuth: Azimuth,
  elevation: Elevation,
  spare_kbps: Kbps,
}

fn add_satellite(engineer: Engineer, edit tx: Tx, new: Details) -> Created<Satellite> {
  added = tx.execute_one<Satellite>("""
    insert into {access.satellites_to_edit(engineer)} (name, bands, azimuth, elevation, spare_kbps)
    values ({new.name}, {new.bands}::text[], {new.azimuth}, {new.elevation}, {new.spare_kbps})
    on conflict (name) do nothing returning *
    """)
    else fail error.conflict("Another satellite has that name.", code: "name_taken")

  Created(added)
}
