// A plan's unassigned sites, sorted into lists for the people who have to act on them.
import json { Json }
import ./matching { Need }
import ./network { Satellite, Site }
import ./plan { Dish, Entry, Plan, Reason }
import ./sky { Degrees, Elevation }

// Each list is in order of priority. A site with several needs is in each of their lists.
pub data Work is Json { visit: List<Job>, part: List<Job>, mast: List<Job>, capacity: List<Job> }

// `satellite` is the site's easiest prospect, so it has the direction to survey and the bands to
// buy for. It's none if there are no alternatives.
pub data Job { site: Site, satellite: Satellite?, short_by: Degrees? }

pub fn lists(plan: Plan) -> Work {
  // Each list has just the sites with that need, once each and in the plan's order.
  claim is_list_for(result.visit, :visit, plan) and is_list_for(result.part, :part, plan)
  claim is_list_for(result.mast, :mast, plan) and is_list_for(result.capacity, :capacity, plan)

  Work {
    visit: jobs_for(plan, :visit),
    part: jobs_for(plan, :part),
    mast: jobs_for(plan, :mast),
    capacity: jobs_for(plan, :capacity),
  }
}

fn jobs_for(plan: Plan, need: Need) -> List<Job> {
  claim is_list_for(result, need, plan)

  var jobs = List<Job>()
  for entry in plan.sites {
    if entry.outcome is :unassigned(reason) and reason.needs.has(need) {
      jobs.push(job_of(plan, entry.site, reason))
    }
  }

  jobs
}

fn job_of(plan: Plan, site: Site, reason: Reason) -> Job {
  easiest = reason.prospects.first() else return Job { site, satellite: none, short_by: none }
  usage = plan.satellites.first_where(used => used.satellite.id == easiest.satellite_id)
    else panic("each prospect is one of the plan's satellites")

  Job { site, satellite: usage.satellite, short_by: easiest.short_by }
}

// In the lists for a real plan, nobody is sent to do work that the site doesn't need for the job's
// satellite, and a mast that's built by `short_by` is tall enough and no taller.
pub proof fn every_job_is_true(
  dishes: [Dish],
  satellites: [Satellite],
  failed_id: Int,
  margin: Elevation,
  need: Need,
  jobs: [Job],
) {
  require plan.has_distinct_ids(satellites)
  require plan.make(dishes, satellites, failed_id, margin) returns _

  spec made = plan.make(dishes, satellites, failed_id, margin)

  require is_list_for(jobs, need, made)

  claim every job in jobs {
    if job.satellite is some(satellite) {
      satellite.id != failed_id and satellites.has(satellite) and any dish in dishes {
        dish.site == job.site and is_true_of(dish, job, need, satellite, margin)
      }
    } else {
      need is :capacity and made.satellites.is_empty()
    }
  }

  prove every used in made.satellites {
    every satellite in satellites {
      satellite.id != used.satellite.id or identical(satellite, used.satellite)
    }
  }

  prove every entry in made.sites {
    every used in made.satellites {
      if entry.outcome is :unassigned(reason)
          and reason.prospects.first() is some(first)
          and first.satellite_id == used.satellite.id {
        reason.needs == first.needs and any dish in dishes {
          dish.site == entry.site
            and matching.is_true_prospect(first, dish.survey, used.satellite, margin)
        }
      }
    }
  }
}

// ## The terms that the claims use

spec fn is_list_for(jobs: [Job], need: Need, plan: Plan) -> Bool {
  are_jobs_for(jobs, plan.sites.filter(entry => has_need(entry, need)), plan)
}

spec fn has_need(entry: Entry, need: Need) -> Bool {
  entry.outcome is :unassigned(reason) and reason.needs.has(need)
}

spec fn are_jobs_for(jobs: [Job], entries: [Entry], plan: Plan) -> Bool {
  jobs.size == entries.size and every at, job in jobs { is_job_for(job, entries[at], plan) }
}

// The job has the site, and its first prospect's satellite and shortfall.
spec fn is_job_for(job: Job, entry: Entry, plan: Plan) -> Bool {
  :unassigned(reason) = entry.outcome else return false
  if job.site != entry.site { return false }
  first = reason.prospects.first() else return job.satellite is none and job.short_by is none
  job.short_by == first.short_by
    and job.satellite is some(satellite)
    and satellite.id == first.satellite_id
    and any used in plan.satellites { identical(used.satellite, satellite) }
}

spec fn is_true_of(
  dish: Dish,
  job: Job,
  need: Need,
  satellite: Satellite,
  margin: Elevation,
) -> Bool {
  (need is :capacity or matching.calls_for(need, dish.survey, satellite, margin))
    and matching.is_true_shortfall(job.short_by, dish.survey, satellite, margin)
}
