// The work that lets one dish use one satellite: what it is, what it costs, and what it changes.
import ./matching
import ./network { Band, Satellite, Survey }
import ./order_form { OrderForm }
import ./sky { Arc, Degrees, Elevation }

// `band` is for a part, and `short_by` for a mast. With neither, the satellite already works.
pub data Refit { band: Band?, short_by: Degrees?, cost: Int }

// Returns none if the satellite is out of the dish's reach.
pub fn needed(survey: Survey?, satellite: Satellite, form: OrderForm) -> Refit? {
  prospect = matching.assess(survey, satellite, form.margin, has_room: true)
  if prospect.needs.has(:visit) or (prospect.short_by else 0) > form.max_short_by { return none }

  var refit = Refit { band: none, short_by: prospect.short_by, cost: 0 }
  if prospect.needs.has(:part) {
    refit.band = Band.all.first_where(band => satellite.bands.has(band))
    refit.cost += form.part_cost
  }

  if prospect.needs.has(:mast) { refit.cost += form.mast_cost }
  refit
}

// Whether this work also does all that `other` would, which is the same dish's for `satellite`.
pub fn Refit.also_does(self, other: Refit, satellite: Satellite) -> Bool {
  (other.band is none or (@band is some(band) and satellite.bands.has(band)))
    and (other.short_by else 0) <= (@short_by else 0)
}

// The survey that an installer would enter after the work.
pub fn Refit.applied_to(self, survey: Survey) -> Survey {
  var bands: Set<Band> = survey.bands
  if @band is some(band) { bands.add(band) }

  gain = @short_by else 0
  horizon = survey.horizon.map(arc => Arc { ..arc, elevation: max(arc.elevation - gain, 0) })
  Survey { bands, horizon }
}
