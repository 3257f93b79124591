// Sending one site to another satellite: whether that's allowed, and what it changes.
import json { Json }
import ./matching { Need }
import ./network { Kbps, Satellite, Site }
import ./plan { Dish }
import ./sky { Elevation }

// The site and both satellites, as they are afterwards.
pub data Move is Json { site: Site, from: Satellite, to: Satellite }

pub type Refusal = already_there | too_low | needs(Need) | over_limit

pub fn make(dish: Dish, from: Satellite, to: Satellite, margin: Elevation) -> Move {
  require from.id == dish.site.satellite_id

  if to.id == from.id { fail Refusal.already_there }
  if to.elevation < margin { fail Refusal.too_low }

  kbps = dish.site.needed_kbps
  prospect = matching.assess(dish.survey, to, margin, has_room: kbps <= to.spare_kbps)
  if prospect.needs.first() is some(need) { fail Refusal.needs(need) }

  given_back = Kbps.of(from.spare_kbps + kbps) else fail Refusal.over_limit
  Move {
    site: Site { ..dish.site, satellite_id: to.id },
    from: Satellite { ..from, spare_kbps: given_back },
    to: Satellite { ..to, spare_kbps: to.spare_kbps - kbps },
  }
}
