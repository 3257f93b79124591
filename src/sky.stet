// Directions in the sky, as seen from a dish.
import json { Json }

// Angles are exact, so that rounding never decides whether a satellite is clear.
pub type Degrees = Decimal(2)

// Clockwise from true north, which is both 0 and 360.
pub type Azimuth = Degrees where 0 <= it <= 360

// Above level.
pub type Elevation = Degrees where 0 <= it <= 90

// A hill, a line of trees or a stretch of open sky. It runs clockwise from `from` to `to`, and
// includes both. So 350 to 10 spans north, and 0 to 360 is the whole horizon.
pub data Arc is Json { from: Azimuth, to: Azimuth, elevation: Elevation }
  where from != to and not (from == 360 and to == 0),
    "must have a width, and the whole horizon is from 0 to 360"

fn Arc.covers(self, azimuth: Azimuth) -> Bool {
  claim result == lies_in(self, azimuth)

  if @from > @to { return azimuth >= @from or azimuth <= @to }
  if azimuth == 0 or azimuth == 360 { return @from == 0 or @to == 360 }
  @from <= azimuth <= @to
}

// An unrecorded direction isn't known to be clear. `short_by` is how far the horizon has to drop.
pub type Sight = clear | blocked(short_by: Degrees) | unrecorded

// Arcs may overlap, and be in any order. The highest one in the satellite's direction counts.
pub fn sight(horizon: [Arc], azimuth: Azimuth, elevation: Elevation, margin: Elevation) -> Sight {
  claim (result is :clear) == is_clear(horizon, azimuth, elevation, margin)
  claim (result is :unrecorded) == not is_recorded(horizon, azimuth)
  claim if result is :blocked(short_by) {
    is_shortfall(short_by, horizon, azimuth, elevation, margin)
  }

  var highest: Elevation? = none
  for arc in horizon {
    if arc.covers(azimuth) { highest = max(arc.elevation, highest else arc.elevation) }
  }

  top = highest else return :unrecorded
  short_by = top + margin - elevation
  if short_by > 0 { :blocked(short_by) } else { :clear }
}

// ## The terms that the claims use

// Turning clockwise from the arc's start, you face the azimuth no later than the arc's end.
pub spec fn lies_in(arc: Arc, azimuth: Azimuth) -> Bool {
  (arc.from == 0 and arc.to == 360) or clockwise(arc.from, azimuth) <= clockwise(arc.from, arc.to)
}

// In hundredths of a degree.
spec fn clockwise(from: Azimuth, to: Azimuth) -> Int { (to.units - from.units + 36_000) % 36_000 }

pub spec fn is_recorded(horizon: [Arc], azimuth: Azimuth) -> Bool {
  horizon.any(arc => lies_in(arc, azimuth))
}

pub spec fn is_blocked(
  horizon: [Arc],
  azimuth: Azimuth,
  elevation: Elevation,
  margin: Elevation,
) -> Bool {
  horizon.any(arc => lies_in(arc, azimuth) and elevation - arc.elevation < margin)
}

pub spec fn is_clear(
  horizon: [Arc],
  azimuth: Azimuth,
  elevation: Elevation,
  margin: Elevation,
) -> Bool {
  is_recorded(horizon, azimuth) and not is_blocked(horizon, azimuth, elevation, margin)
}

// Lowering the horizon by `short_by` is enough, and nothing less is.
pub spec fn is_shortfall(
  short_by: Degrees,
  horizon: [Arc],
  azimuth: Azimuth,
  elevation: Elevation,
  margin: Elevation,
) -> Bool {
  short_by > 0
    and horizon.all(
      arc => not lies_in(arc, azimuth) or arc.elevation - short_by + margin <= elevation
    )
    and horizon.any(arc => lies_in(arc, azimuth) and arc.elevation - short_by + margin == elevation)
}

// A hill that spans north blocks a low satellite on either side of north, whatever else is
// recorded.
pub proof fn north_is_no_gap(
  horizon: [Arc],
  hill: Arc,
  azimuth: Azimuth,
  elevation: Elevation,
  margin: Elevation,
) {
  require horizon.has(hill) and hill.from > hill.to
  require azimuth >= hill.from or azimuth <= hill.to
  require elevation < hill.elevation + margin

  claim sight(horizon, azimuth, elevation, margin) is :blocked(_)
}
