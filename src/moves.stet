// The route by which engineers move a site to another satellite.
import error
import json { Json }
import server/db { Tx }
import server/http
import server/verbs { Verbs }
import ./access { Engineer, Reader, SignedInEngineer }
import ./loading { DishRow }
import ./move { Move, Refusal }
import ./network { Satellite, Site, satellite_with_id }
import ./queue
import ./satellites { known_satellite }
import ./sky { Elevation }

pub fn add_routes(edit router: http.Router<access.Login>) {
  router.with(queue.route_options, group => group.write("POST /sites/:id/move", move_site))
}

// `failed_id` is only decoded once the site is found, since a 404 comes before its 400.
data Destination is Json { satellite_id: Int, margin: Elevation, failed_id: json.RawJson? }

fn Destination.failed_satellite(self, from: Satellite, satellites: [Satellite]) -> Satellite? {
  given = @failed_id else return from
  satellite_with_id(satellites, try json.try_decode<Int>(given.text()))
}

// Judging a move takes plans, which can take longer than a transaction may stand idle. So it's
// judged from a snapshot, and judged again if any of that has changed by the time it's saved.
fn move_site(caller: SignedInEngineer, request: http.Request, id: Int, asked: Destination) -> Move {
  queue.for_move(() => {
    loop {
      facts = db.snapshot(tx => load_facts(caller.caller, edit tx, id, asked))
      moved = request.compute(() => judge(facts, asked.margin))
      is_saved = db.transaction(tx => {
        engineer = access.admit_engineer(caller, edit tx)
        save_if_unchanged(engineer, edit tx, asked, facts, moved)
      })

      if is_saved { return moved }
    }
  })
}

// All that a move is judged by.
data Facts {
  mover: DishRow,
  from: Satellite,
  to: Satellite,
  failed_id: Int,
  ahead: List<DishRow>,
  satellites: List<Satellite>,
}

fn load_facts(caller: Reader, edit tx: Tx, site_id: Int, asked: Destination) -> Facts {
  [mover] = loading.dishes(caller, edit tx, "site.id = {site_id}") else fail error.not_found()
  satellites = loading.satellites(caller, edit tx)
  from =
    satellite_with_id(satellites, mover.site.satellite_id) else panic("a site's satellite exists")
  to = known_satellite("satellite_id", satellite_with_id(satellites, asked.satellite_id))
  failed_id = known_satellite("failed_id", asked.failed_satellite(from, satellites)).id

  // No other site has a say in a move home.
  if move.kind_of(from, to, failed_id) is :home {
    return Facts { mover, from, to, failed_id, ahead: [], satellites }
  }

  // The surveys are too large to copy. They're sorted so that two loads can be compared.
  var ahead = loading.dishes(caller, edit tx, "site.satellite_id = {failed_id}")
  ahead.retain(row => row.site.rank() < mover.site.rank())
  ahead.sort_by(row => row.site.rank())
  Facts { mover, from, to, failed_id, ahead, satellites }
}

fn judge(facts: Facts, margin: Elevation) -> Move {
  (dish, ahead) = (facts.mover.dish(), facts.ahead.map(row => row.dish()))
  move.make(
    dish, facts.from, facts.to, facts.failed_id, ahead, facts.satellites, margin,
  ) catch refusal {
    fail as_error(refusal)
  }
}

fn as_error(refusal: Refusal) -> error.Error {
  match refusal {
    :already_there => error.conflict("The site uses that satellite now.", code: "already_there")
    :too_low => error.conflict("That satellite is lower than the margin.", code: "too_low")
    :needs(:capacity) => error.conflict("That satellite has too little spare.", code: "capacity")
    :needs(work) => error.conflict("The site needs a {work} for that satellite.", code: "{work}")
    :over_limit =>
      error.conflict("The old satellite's spare_kbps would pass its limit.", code: "over_limit")
    :displaces(site) =>
      error.conflict("Site {site.id} comes first, and would lose its place.", code: "priority")
  }
}

fn save_if_unchanged(
  engineer: Engineer,
  edit tx: Tx,
  asked: Destination,
  facts: Facts,
  moved: Move,
) -> Bool {
  if load_facts(engineer.reader, edit tx, moved.site.id, asked) != facts { return false }

  satellites = access.satellites_to_edit(engineer)
  tx.save(access.sites_to_edit(engineer), facts.mover.site, moved.site)
  tx.save(satellites, facts.from, moved.from)
  tx.save(satellites, facts.to, moved.to)
  true
}
