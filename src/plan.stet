// The plan for the day that a satellite fails: where each of its sites goes, or why it can't.
import json { Json }
import ./matching { Need, Prospect }
import ./network { Band, Satellite, Site, Survey }
import ./packing { Demand }
import ./sky { Elevation }

// A site, with its survey if it has had one.
pub data Dish { site: Site, survey: Survey? }

// `sites` is in the order that capacity was given out. `satellites` has the alternatives.
pub data Plan is Json {
  failed_satellite_id: Int,
  margin: Elevation,
  sites: List<Entry>,
  satellites: List<Usage>,
}

pub data Entry { site: Site, outcome: Outcome }
pub data Usage { satellite: Satellite, assigned_kbps: Int }

pub type Outcome = assigned(Assignment) | unassigned(Reason)
pub Outcome is Json { tag = :member("status") }

// The dish can use any of `bands`.
pub data Assignment { satellite_id: Int, bands: Set<Band> }

// `prospects` has each alternative, with the easiest first, and `needs` is what that one takes.
pub data Reason { needs: List<Need>, prospects: List<Prospect> }

pub fn make(dishes: [Dish], satellites: [Satellite], failed_id: Int, margin: Elevation) -> Plan {
  queue = dishes
    .filter(dish => dish.site.satellite_id == failed_id)
    .sorted_by(dish => (Int(dish.site.priority), dish.site.id))

  // A satellite that's lower than the margin doesn't clear the open sea, so no mast would help.
  alternatives =
    satellites.filter(satellite => satellite.id != failed_id and satellite.elevation >= margin)

  demands = queue.map(dish => demand_of(dish, alternatives, margin))
  proposals = packing.propose(demands, alternatives.map(satellite => satellite.spare_kbps))
  (sites, usage) = allocate(queue, alternatives, margin, proposals)
  Plan { failed_satellite_id: failed_id, margin, sites, satellites: usage }
}

fn demand_of(dish: Dish, alternatives: [Satellite], margin: Elevation) -> Demand {
  var choices = List<Int>()
  for at, satellite in alternatives {
    prospect = matching.assess(dish.survey, satellite, margin, has_room: true)
    if prospect.needs.is_empty() { choices.push(at) }
  }

  Demand { kbps: dish.site.needed_kbps, choices }
}

// Each dish in turn is assigned if any satellite works for it and still has room. A proposal only
// chooses among those, so no mistake in one can break a rule.
fn allocate(
  queue: [Dish],
  alternatives: [Satellite],
  margin: Elevation,
  proposals: [Int?],
) -> (List<Entry>, List<Usage>) {
  require proposals.size == queue.size

  var entries = List<Entry>()
  var usage = alternatives.map(satellite => Usage { satellite, assigned_kbps: 0 })
  for turn, dish in queue {
    outcome = decide(dish, edit usage, margin, proposals[turn])
    entries.push(Entry { site: dish.site, outcome })
  }

  (entries, usage)
}

fn decide(dish: Dish, edit usage: List<Usage>, margin: Elevation, proposal: Int?) -> Outcome {
  prospects = usage.map(used => {
    has_room = dish.site.needed_kbps <= used.satellite.spare_kbps - used.assigned_kbps
    matching.assess(dish.survey, used.satellite, margin, has_room)
  })

  chosen = choose(prospects, proposal) else return :unassigned(reason_from(prospects))
  usage[chosen].assigned_kbps += dish.site.needed_kbps
  satellite = usage[chosen].satellite
  :assigned(Assignment {
    satellite_id: satellite.id,
    bands: matching.shared_bands(dish.survey, satellite),
  })
}

fn choose(prospects: [Prospect], proposal: Int?) -> Int? {
  if proposal is some(at) and prospects[at].needs.is_empty() { return at }
  prospects.find_where(prospect => prospect.needs.is_empty())
}

fn reason_from(prospects: [Prospect]) -> Reason {
  ordered = matching.easiest_first(prospects)

  // With no alternative at all, nothing that's done at the site would help.
  easiest = ordered.first() else return Reason { needs: [:capacity], prospects: [] }
  Reason { needs: easiest.needs, prospects: ordered }
}
