// Directions in the sky, as seen from a dish.

// Angles are exact, so that rounding never decides whether a satellite is clear.
pub type Degrees = Decimal(2)

// Clockwise from true north, which is both 0 and 360.
pub type Azimuth = Degrees where 0 <= it <= 360

// Above level.
pub type Elevation = Degrees where 0 <= it <= 90
