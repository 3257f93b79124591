// The terms that an upgrade's claims use. None of this runs in the server.
part of upgrade

spec fn is_alternative(
  satellite: Satellite,
  satellites: [Satellite],
  failed_id: Int,
  form: OrderForm,
) -> Bool {
  opaque

  satellites.has(satellite) and satellite.id != failed_id and satellite.elevation >= form.margin
}

spec fn is_wanted_job(
  job: Job,
  dishes: [Dish],
  satellites: [Satellite],
  failed_id: Int,
  form: OrderForm,
) -> Bool {
  opaque

  job.site.satellite_id == failed_id
    and is_wanted(job.site, form)
    and is_alternative(job.satellite, satellites, failed_id, form)
    and any dish in dishes { is_job_at(job, dish, form) }
}

spec fn is_job_at(job: Job, dish: Dish, form: OrderForm) -> Bool {
  opaque

  refit = Refit { band: job.band, short_by: job.short_by, cost: job.cost }
  job.site == dish.site
    and job.cost > 0
    and refits.is_within_reach(dish.survey, job.satellite, form)
    and refits.is_just_enough(refit, dish.survey, job.satellite, form)
}

spec fn is_offered(purchase: Purchase, offers: [Offer]) -> Bool {
  purchase.satellite.spare_kbps + 1_000 * purchase.mbps <= 1_000_000_000 and any offer in offers {
    offer.satellite_id == purchase.satellite.id
      and 1 <= purchase.mbps <= offer.max_mbps
      and purchase.cost == purchase.mbps * offer.price
  }
}

spec fn is_one_each(purchases: [Purchase]) -> Bool {
  every later, purchase in purchases {
    every earlier in 0..later { purchases[earlier].satellite.id != purchase.satellite.id }
  }
}

spec fn is_a_gain(today: Plan, after: Plan, form: OrderForm) -> Bool {
  any turn, entry in after.sites {
    turn < today.sites.size
      and is_wanted(entry.site, form)
      and entry.outcome is :assigned(_)
      and today.sites[turn].outcome is :unassigned(_)
      and every ahead in 0..turn {
        today.sites[ahead].outcome is :unassigned(_) or after.sites[ahead].outcome is :assigned(_)
      }
  }
}

// A dish is changed by its site's job, and by nothing else.
spec fn is_built(after: Dish, before: Dish, jobs: [Job]) -> Bool {
  if not jobs.any(job => job.site.id == before.site.id) { return identical(after, before) }
  found = before.survey else return identical(after, before)
  after.site == before.site and after.survey is some(changed) and any job in jobs {
    job.site.id == before.site.id and refits.is_after(changed, found, job.band, job.short_by)
  }
}

// A satellite gains what's bought on it, and nothing else changes.
spec fn is_bought(after: Satellite, before: Satellite, purchases: [Purchase]) -> Bool {
  if not purchases.any(one => one.satellite.id == before.id) { return identical(after, before) }
  identical(after, Satellite { ..before, spare_kbps: after.spare_kbps }) and any one in purchases {
    one.satellite.id == before.id and after.spare_kbps == before.spare_kbps + 1_000 * one.mbps
  }
}

// What `choose` claims of the wanted sites and the alternatives is so of the whole island.
proof fn holds_for_the_island(
  jobs: [Job],
  purchases: [Purchase],
  wanted: [Dish],
  alternatives: [Satellite],
  dishes: [Dish],
  satellites: [Satellite],
  failed_id: Int,
  form: OrderForm,
) {
  require every dish in wanted {
    dishes.filter(one => is_wanted(one.site, form)).has(dish)
      and dish.site.satellite_id == failed_id
  }

  require every satellite in alternatives {
    satellites.has(satellite) and satellite.id != failed_id and satellite.elevation >= form.margin
  }

  require every purchase in purchases { alternatives.has(purchase.satellite) }
  require every job in jobs {
    alternatives.has(job.satellite) and any dish in wanted { is_job_at(job, dish, form) }
  }

  claim every job in jobs { is_wanted_job(job, dishes, satellites, failed_id, form) }
  claim every purchase in purchases {
    is_alternative(purchase.satellite, satellites, failed_id, form)
  }

  prove every satellite in alternatives { is_alternative(satellite, satellites, failed_id, form) }
  prove every job in jobs { is_alternative(job.satellite, satellites, failed_id, form) }
  prove every job in jobs {
    every dish in wanted {
      if is_job_at(job, dish, form) { is_wanted_job(job, dishes, satellites, failed_id, form) }
    }
  } by {
    if is_job_at(job, dish, form) { holds_for_the_original(job, dish, dishes, form) }
  }
}

// `dish` is a copy of one of `dishes`.
proof fn holds_for_the_original(job: Job, dish: Dish, dishes: [Dish], form: OrderForm) {
  require dishes.filter(one => is_wanted(one.site, form)).has(dish) and is_job_at(job, dish, form)

  claim job.site == dish.site and is_wanted(job.site, form)
  claim any original in dishes { is_job_at(job, original, form) }

  prove every original in dishes {
    if original == dish { is_job_at(job, original, form) }
  }
}
