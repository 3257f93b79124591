// One priced list of what to build and buy for the day that a satellite fails, and the plan that
// follows from it. trials.stet only proposes the list, so no mistake there can break a limit.
part upgrade_terms

import bitset { BitSet }
import json { Json }
import ./market { Customer, Link, Market, Supply }
import ./matching { Need }
import ./network { Band, Satellite, Site, kbps_per_mbps }
import ./order_form { Offer, OrderForm }
import ./plan { Dish, Entry, Plan }
import ./refits { Refit }
import ./sky { Degrees }
import ./trials

// `plan` is as it will be afterwards, and the other lists show satellites as they are today.
// `displaced` has the sites that are assigned today, and aren't in `plan`.
pub data Upgrade is Json {
  jobs: List<Job>,
  purchases: List<Purchase>,
  cost: Int,
  plan: Plan,
  dark: List<Dark>,
  displaced: List<Site>,
}

// `band` is for a part, and `short_by` for a mast.
pub data Job { site: Site, satellite: Satellite, band: Band?, short_by: Degrees?, cost: Int }
pub data Purchase { satellite: Satellite, mbps: Int, cost: Int }

// A wanted site that the plan doesn't assign.
pub data Dark { site: Site, reason: Need }

pub fn make(dishes: [Dish], satellites: [Satellite], failed_id: Int, form: OrderForm) -> Upgrade {
  require plan.has_distinct_ids(satellites)

  // The plan is the one that follows once exactly these jobs and purchases are entered. Nothing is
  // listed unless that gains a wanted site, and loses none ahead of that one.
  claim if result.jobs.is_empty() and result.purchases.is_empty() {
    identical(result.plan, plan.make(dishes, satellites, failed_id, form.margin))
  } else {
    identical(
      result.plan,
      plan.make(
        built(dishes, result.jobs),
        bought(satellites, result.purchases),
        failed_id,
        form.margin,
      ),
    ) and is_a_gain(plan.make(dishes, satellites, failed_id, form.margin), result.plan, form)
  }

  // Each job is at a wanted site, which ends up assigned. It's just the work for one alternative.
  claim every job in result.jobs {
    is_wanted_job(job, dishes, satellites, failed_id, form) and assigns(result.plan, job.site)
  }

  // Each purchase is within an offer, and no satellite's is split in two to get around that.
  claim every purchase in result.purchases {
    is_alternative(purchase.satellite, satellites, failed_id, form)
      and is_offered(purchase, form.offers)
  }

  claim is_one_each(result.purchases)
  claim result.cost == result.jobs.sum(job => job.cost) + result.purchases.sum(one => one.cost)

  wanted = plan.affected_by_priority(dishes.filter(dish => is_wanted(dish.site, form)), failed_id)
  alternatives = plan.alternatives_to(failed_id, satellites, form.margin)
  (jobs, purchases) = choose(wanted, alternatives, form)
  proof holds_for_the_island(
    jobs, purchases, wanted, alternatives, dishes, satellites, failed_id, form,
  )

  today = plan.make(dishes, satellites, failed_id, form.margin)
  if not (jobs.is_empty() and purchases.is_empty()) {
    after = plan.make(built(dishes, jobs), bought(satellites, purchases), failed_id, form.margin)
    if gains_a_site(today, after, form) and jobs.all(job => assigns(after, job.site)) {
      return report(jobs, purchases, today, after, wanted, alternatives, form)
    }
  }

  report([], [], today, today, wanted, alternatives, form)
}

fn is_wanted(site: Site, form: OrderForm) -> Bool {
  claim result
    == (site.priority == form.cover or site.priority is :critical or form.cover is :normal)

  Int(site.priority) <= Int(form.cover)
}

fn is_assigned(entry: Entry) -> Bool { entry.outcome is :assigned(_) }

fn assigns(made: Plan, site: Site) -> Bool {
  made.sites.any(entry => entry.site.id == site.id and is_assigned(entry))
}

// The first site that only one of the plans assigns is a wanted one, and it's assigned afterwards.
fn gains_a_site(today: Plan, after: Plan, form: OrderForm) -> Bool {
  claim if result { is_a_gain(today, after, form) }

  for turn, entry in after.sites {
    if is_assigned(entry) != is_assigned(today.sites[turn]) {
      return is_assigned(entry) and is_wanted(entry.site, form)
    }
  }

  false
}

fn report(
  jobs: [Job],
  purchases: [Purchase],
  today: Plan,
  after: Plan,
  wanted: [Dish],
  alternatives: [Satellite],
  form: OrderForm,
) -> Upgrade {
  claim identical(result.jobs, jobs) and identical(result.purchases, purchases)
  claim identical(result.plan, after)
  claim result.cost == jobs.sum(job => job.cost) + purchases.sum(one => one.cost)

  Upgrade {
    jobs,
    purchases,
    cost: jobs.sum(job => job.cost) + purchases.sum(purchase => purchase.cost),
    plan: after,
    dark: wanted
      .filter(dish => not assigns(after, dish.site))
      .map(dish => Dark { site: dish.site, reason: why_dark(dish, alternatives, form) }),
    displaced: today.sites
      .filter(entry => is_assigned(entry) and not assigns(after, entry.site))
      .map(entry => entry.site),
  }
}

fn why_dark(dish: Dish, alternatives: [Satellite], form: OrderForm) -> Need {
  if alternatives.is_empty()
      or alternatives.any(satellite => refits.needed(dish.survey, satellite, form) is not none) {
    return :capacity
  }

  takes_visit = alternatives.any(
    satellite => matching.assess(dish.survey, satellite, form.margin, true).needs.has(:visit)
  )
  if takes_visit { :visit } else { :mast }
}

// ## Choosing

// It's given only the wanted sites, so the others have no say.
fn choose(
  wanted: [Dish],
  alternatives: [Satellite],
  form: OrderForm,
) -> (List<Job>, List<Purchase>) {
  proved require plan.has_distinct_ids(alternatives)

  claim every job in result.0 {
    alternatives.has(job.satellite) and any dish in wanted { is_job_at(job, dish, form) }
  }

  claim every purchase in result.1 {
    alternatives.has(purchase.satellite) and is_offered(purchase, form.offers)
  }

  claim is_one_each(result.1)

  market = Market {
    customers: wanted.map(dish => customer_of(dish, alternatives, form)),
    supplies: alternatives.map(satellite => supply_of(satellite, form.offers)),
  }

  order = trials.best_order(market)

  var jobs = List<Job>(), purchases = List<Purchase>()
  for turn, dish in wanted {
    if order.jobs[turn] is some(at) { jobs.push(job_for(dish, alternatives[at], form)) }
  }

  for at, satellite in alternatives {
    invariant is_one_each(purchases) and every purchase in purchases {
      is_offered(purchase, form.offers)
        and any earlier in 0..at { alternatives[earlier] == purchase.satellite }
    }

    if order.mbps[at] > 0 {
      purchases.push(purchase_of(satellite, order.mbps[at], form.offers))
    }
  }

  (jobs, purchases)
}

fn customer_of(dish: Dish, alternatives: [Satellite], form: OrderForm) -> Customer {
  needed = alternatives.map(satellite => refits.needed(dish.survey, satellite, form))
  links = needed.map(found => found.map(refit => {
    var opens = BitSet()
    for at, satellite in alternatives {
      if needed[at] is some(other) and refit.also_does(other, satellite) { opens.add(at) }
    }

    Link { job_cost: refit.cost, opens }
  }))

  Customer { kbps: dish.site.needed_kbps, links }
}

fn supply_of(satellite: Satellite, offers: [Offer]) -> Supply {
  spare_kbps = satellite.spare_kbps
  offer = offers.first_where(offer => offer.satellite_id == satellite.id)
    else return Supply { spare_kbps, price: 0, max_mbps: 0 }

  max_mbps = min(offer.max_mbps, satellite.mbps_to_limit())
  Supply { spare_kbps, price: offer.price, max_mbps }
}

fn job_for(dish: Dish, satellite: Satellite, form: OrderForm) -> Job {
  claim result.satellite == satellite and is_job_at(result, dish, form)

  refit = refits.needed(dish.survey, satellite, form) else panic("a job is out of reach")
  if refit.cost == 0 { panic("a job has nothing to do") }
  Job { site: dish.site, satellite, band: refit.band, short_by: refit.short_by, cost: refit.cost }
}

fn purchase_of(satellite: Satellite, mbps: Int, offers: [Offer]) -> Purchase {
  require mbps > 0

  claim result.satellite == satellite and is_offered(result, offers)

  supply = supply_of(satellite, offers)
  if mbps > supply.max_mbps { panic("a purchase is more than can be bought") }
  Purchase { satellite, mbps, cost: mbps * supply.price }
}

// ## Carrying it out

fn built(dishes: [Dish], jobs: [Job]) -> List<Dish> {
  claim result.size == dishes.size and every at, dish in dishes { is_built(result[at], dish, jobs) }

  dishes.map(dish => {
    job = jobs.first_where(job => job.site.id == dish.site.id) else return dish
    refit = Refit { band: job.band, short_by: job.short_by, cost: job.cost }
    Dish { site: dish.site, survey: dish.survey.map(survey => refit.applied_to(survey)) }
  })
}

fn bought(satellites: [Satellite], purchases: [Purchase]) -> List<Satellite> {
  claim result.size == satellites.size
    and every at, satellite in satellites { is_bought(result[at], satellite, purchases) }

  satellites.map(satellite => {
    purchase = purchases.first_where(one => one.satellite.id == satellite.id) else return satellite
    Satellite { ..satellite, spare_kbps: satellite.spare_kbps + purchase.mbps * kbps_per_mbps }
  })
}
