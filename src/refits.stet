// The work that lets one dish use one satellite: what it is, what it costs, and what it changes.
import ./matching
import ./network { Band, Satellite, Survey }
import ./order_form { OrderForm }
import ./sky { Arc, Degrees, Elevation }

// `band` is for a part, and `short_by` for a mast. With neither, the satellite already works.
pub data Refit { band: Band?, short_by: Degrees?, cost: Int }

// Returns none if the satellite is out of the dish's reach.
pub fn needed(survey: Survey?, satellite: Satellite, form: OrderForm) -> Refit? {
  claim (result is not none) == is_within_reach(survey, satellite, form)
  claim if result is some(refit) { is_just_enough(refit, survey, satellite, form) }

  prospect = matching.assess(survey, satellite, form.margin, has_room: true)
  if prospect.needs.has(:visit) or (prospect.short_by else 0) > form.max_short_by { return none }

  var refit = Refit { band: none, short_by: prospect.short_by, cost: 0 }
  if prospect.needs.has(:part) {
    refit.band = Band.all.first_where(band => satellite.bands.has(band))
    refit.cost += form.part_cost
  }

  if prospect.needs.has(:mast) { refit.cost += form.mast_cost }
  refit
}

// Whether this work also does all that `other` would, which is the same dish's for `satellite`.
pub fn Refit.also_does(self, other: Refit, satellite: Satellite) -> Bool {
  (other.band is none or (@band is some(band) and satellite.bands.has(band)))
    and (other.short_by else 0) <= (@short_by else 0)
}

// The survey that an installer would enter after the work.
pub fn Refit.applied_to(self, survey: Survey) -> Survey {
  claim is_after(result, survey, @band, @short_by)

  var bands: Set<Band> = survey.bands
  if @band is some(band) { bands.add(band) }

  gain = @short_by else 0
  horizon = survey.horizon.map(arc => Arc { ..arc, elevation: max(arc.elevation - gain, 0) })
  Survey { bands, horizon }
}

// ## The terms that the claims use

// The sky is recorded in the satellite's direction, and the tallest mast would clear it.
pub spec fn is_within_reach(survey: Survey?, satellite: Satellite, form: OrderForm) -> Bool {
  survey is some(known)
    and sky.is_recorded(known.horizon, satellite.azimuth)
    and every arc in known.horizon {
      not sky.lies_in(arc, satellite.azimuth)
        or arc.elevation + form.margin - satellite.elevation <= form.max_short_by
    }
}

// There's a part and a mast just when each is needed, and the cost is theirs.
pub spec fn is_just_enough(
  refit: Refit,
  survey: Survey?,
  satellite: Satellite,
  form: OrderForm,
) -> Bool {
  (refit.band is not none) == matching.calls_for(:part, survey, satellite, form.margin)
    and (if refit.band is some(band) { is_first_band(band, satellite) })
    and matching.is_true_shortfall(refit.short_by, survey, satellite, form.margin)
    and (refit.short_by else 0) <= form.max_short_by
    and refit.cost
      == Int(refit.band is not none) * form.part_cost
        + Int(refit.short_by is not none) * form.mast_cost
}

spec fn is_first_band(band: Band, satellite: Satellite) -> Bool {
  satellite.bands.has(band) and every other in satellite.bands { Int(band) <= Int(other) }
}

// A part adds its band, and a mast lowers every arc, stopping at 0.
pub spec fn is_after(after: Survey, before: Survey, part: Band?, mast: Degrees?) -> Bool {
  (every band: Band {
    after.bands.has(band) == (before.bands.has(band) or part == some(band))
  })
    and after.horizon.size == before.horizon.size
    and every at, arc in before.horizon {
      after.horizon[at].from == arc.from
        and after.horizon[at].to == arc.to
        and after.horizon[at].elevation == max(arc.elevation - (mast else 0), 0)
    }
}

// Nobody fits a part or builds a mast, and then finds that the satellite still doesn't work.
pub proof fn no_refit_falls_short(
  refit: Refit,
  before: Survey,
  after: Survey,
  satellite: Satellite,
  form: OrderForm,
) {
  require satellite.elevation >= form.margin
  require is_within_reach(before, satellite, form)
    and is_just_enough(refit, before, satellite, form)
  require is_after(after, before, refit.band, refit.short_by)

  claim matching.is_workable(after, satellite, form.margin)
}
