// Sending one site to another satellite: whether that's allowed, and what it changes.
import json { Json }
import ./matching { Need }
import ./network { Kbps, Satellite, Site }
import ./plan { Dish }
import ./sky { Elevation }

// The site and both satellites, as they are afterwards.
pub data Move is Json { site: Site, from: Satellite, to: Satellite }

pub type Refusal = already_there | too_low | needs(Need) | over_limit | displaces(Site)

// `ahead` has the sites that come before this one in the plan for `from`. Later ones have no say in
// whether those are assigned, so they're left out of the plans that are made here.
pub fn make(
  dish: Dish,
  from: Satellite,
  to: Satellite,
  ahead: [Dish],
  satellites: [Satellite],
  margin: Elevation,
) -> Move {
  require plan.has_distinct_ids(satellites) and satellites.has(from) and satellites.has(to)
  require from.id == dish.site.satellite_id

  moved = judged_alone(dish, from, to, margin)
  if first_displaced(moved, ahead, satellites, margin) is some(site) {
    fail Refusal.displaces(site)
  }

  moved
}

fn judged_alone(dish: Dish, from: Satellite, to: Satellite, margin: Elevation) -> Move {
  if to.id == from.id { fail Refusal.already_there }
  if to.elevation < margin { fail Refusal.too_low }

  kbps = dish.site.needed_kbps
  prospect = matching.assess(dish.survey, to, margin, has_room: kbps <= to.spare_kbps)
  if prospect.needs.first() is some(need) { fail Refusal.needs(need) }

  given_back = Kbps.of(from.spare_kbps + kbps) else fail Refusal.over_limit
  Move {
    site: Site { ..dish.site, satellite_id: to.id },
    from: Satellite { ..from, spare_kbps: given_back },
    to: Satellite { ..to, spare_kbps: to.spare_kbps - kbps },
  }
}

// The first of these sites that's assigned today, and wouldn't be after the move.
fn first_displaced(
  moved: Move,
  ahead: [Dish],
  satellites: [Satellite],
  margin: Elevation,
) -> Site? {
  after = plan.make(ahead, moved.applied_to(satellites), moved.from.id, margin).sites

  // A plan can take seconds, so today's is only made if it could matter.
  if after.all(entry => entry.outcome is :assigned(_)) { return none }

  for turn, today in plan.make(ahead, satellites, moved.from.id, margin).sites {
    if today.outcome is :assigned(_) and after[turn].outcome is :unassigned(_) { return today.site }
  }

  none
}

fn Move.applied_to(self, satellites: [Satellite]) -> List<Satellite> {
  satellites.map(one => if one.id == @from.id {
    @from
  } else if one.id == @to.id {
    @to
  } else {
    one
  })
}
