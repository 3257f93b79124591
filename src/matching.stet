// Whether one dish can use one satellite, and if it can't, what it would take.
import json { Json }
import ./network { Band, Satellite, Survey }
import ./sky { Degrees, Elevation }

pub type Need =
  | visit     // to survey the dish, or its horizon in the satellite's direction
  | part      // for one of the satellite's bands
  | mast      // to see over what's in the way
  | capacity  // on a satellite

pub Need is Json

// What a site needs before it can move to a satellite. `short_by` goes with a mast.
pub data Prospect is Json { satellite_id: Int, needs: List<Need>, short_by: Degrees? }

pub fn shared_bands(survey: Survey?, satellite: Satellite) -> Set<Band> {
  claim are_shared(result, survey, satellite)

  known = survey else return Set()
  known.bands.intersection(satellite.bands)
}

pub fn assess(
  survey: Survey?,
  satellite: Satellite,
  margin: Elevation,
  has_room: Bool,
) -> Prospect {
  claim is_true_prospect(result, survey, satellite, margin)
  claim result.needs.is_empty() == (is_workable(survey, satellite, margin) and has_room)
  claim result.needs.has(:capacity) == not has_room

  var needs = List<Need>(), short_by: Degrees? = none
  if survey is some(known) {
    sight = sky.sight(known.horizon, satellite.azimuth, satellite.elevation, margin)
    if sight is :unrecorded { needs.push(:visit) }
    if not known.bands.has_any(satellite.bands) { needs.push(:part) }
    if sight is :blocked(degrees) {
      needs.push(:mast)
      short_by = degrees
    }
  } else {
    needs.push(:visit)
  }

  if not has_room { needs.push(:capacity) }
  Prospect { satellite_id: satellite.id, needs, short_by }
}

// The fewest needs come first. Among those, a mast is the hardest job, then a part, then a visit.
// Where two are as easy, the older satellite goes first.
pub fn easiest_first(prospects: [Prospect]) -> List<Prospect> {
  claim is_permutation(result, prospects) and is_easiest_first(result)

  prospects.sorted_by(prospect => {
    needs = prospect.needs
    (
      needs.size,
      needs.has(:mast),
      needs.has(:part),
      needs.has(:visit),
      prospect.short_by else 0,
      prospect.satellite_id,
    )
  })
}

// ## The terms that the claims use

// The dish could use the satellite as it stands, if there were room.
pub spec fn is_workable(survey: Survey?, satellite: Satellite, margin: Elevation) -> Bool {
  survey is some(known)
    and has_band(known, satellite)
    and sky.is_clear(known.horizon, satellite.azimuth, satellite.elevation, margin)
}

spec fn has_band(survey: Survey, satellite: Satellite) -> Bool {
  any band in survey.bands { satellite.bands.has(band) }
}

pub spec fn are_shared(bands: Set<Band>, survey: Survey?, satellite: Satellite) -> Bool {
  every band: Band {
    bands.has(band)
      == (survey is some(known) and known.bands.has(band) and satellite.bands.has(band))
  }
}

pub spec fn is_true_prospect(
  prospect: Prospect,
  survey: Survey?,
  satellite: Satellite,
  margin: Elevation,
) -> Bool {
  prospect.satellite_id == satellite.id
    and are_true_needs(prospect.needs, survey, satellite, margin)
    and has_no_repeats(prospect.needs)
    and is_true_shortfall(prospect.short_by, survey, satellite, margin)
    and (prospect.short_by is not none) == prospect.needs.has(:mast)
}

spec fn has_no_repeats(needs: [Need]) -> Bool {
  every need: Need { needs.count_of(need) <= 1 }
}

// A figure is given if the satellite is blocked, and it's exactly how far the horizon has to drop.
pub spec fn is_true_shortfall(
  short_by: Degrees?,
  survey: Survey?,
  satellite: Satellite,
  margin: Elevation,
) -> Bool {
  known = survey else return short_by is none
  (azimuth, elevation) = (satellite.azimuth, satellite.elevation)
  degrees = short_by else return not sky.is_blocked(known.horizon, azimuth, elevation, margin)
  sky.is_shortfall(degrees, known.horizon, azimuth, elevation, margin)
}

// A visit, a part and a mast are each listed if, and only if, the survey calls for it.
pub spec fn are_true_needs(
  needs: [Need],
  survey: Survey?,
  satellite: Satellite,
  margin: Elevation,
) -> Bool {
  needs.has(:visit) == calls_for(:visit, survey, satellite, margin)
    and needs.has(:part) == calls_for(:part, survey, satellite, margin)
    and needs.has(:mast) == calls_for(:mast, survey, satellite, margin)
}

pub spec fn calls_for(
  need: Need,
  survey: Survey?,
  satellite: Satellite,
  margin: Elevation,
) -> Bool {
  known = survey else return need is :visit
  match need {
    :visit => not sky.is_recorded(known.horizon, satellite.azimuth)
    :part => not has_band(known, satellite)
    :mast => sky.is_blocked(known.horizon, satellite.azimuth, satellite.elevation, margin)
    :capacity => false
  }
}

pub spec fn is_easiest_first(prospects: [Prospect]) -> Bool {
  opaque

  every later, prospect in prospects {
    every earlier in 0..later { may_precede(prospects[earlier], prospect) }
  }
}

spec fn may_precede(a: Prospect, b: Prospect) -> Bool {
  if a.needs.size != b.needs.size { return a.needs.size < b.needs.size }
  if effort(a.needs) != effort(b.needs) { return effort(a.needs) < effort(b.needs) }
  (a_short_by, b_short_by) = (a.short_by else 0, b.short_by else 0)
  if a_short_by != b_short_by { return a_short_by < b_short_by }
  a.satellite_id <= b.satellite_id
}

// Each job outweighs all of the easier ones together, and capacity takes no work at the site.
spec fn effort(needs: [Need]) -> Int {
  Int(needs.has(:visit)) + 2 * Int(needs.has(:part)) + 4 * Int(needs.has(:mast))
}

// Nobody is sent to do a job that another satellite would simply spare them, or to build a taller
// mast than another would take with the same needs.
pub proof fn easiest_wastes_no_work(prospects: [Prospect], other: Prospect) {
  require is_easiest_first(prospects) and prospects.has(other)
  require every prospect in prospects { has_no_repeats(prospect.needs) }
  require every need: Need { not other.needs.has(need) or prospects[0].needs.has(need) }

  claim every need: Need { other.needs.has(need) == prospects[0].needs.has(need) }
  claim (prospects[0].short_by else 0) <= (other.short_by else 0)

  size_counts_needs(other.needs)
}

proof fn size_counts_needs(needs: [Need]) {
  claim needs.size
    == needs.count_of(:visit)
      + needs.count_of(:part)
      + needs.count_of(:mast)
      + needs.count_of(:capacity)
}
