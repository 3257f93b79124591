// A plan's unassigned sites, sorted into lists for the people who have to act on them.
import json { Json }
import ./matching { Need }
import ./network { Satellite, Site }
import ./plan { Plan, Reason }
import ./sky { Degrees }

// Each list is in order of priority. A site with several needs is in each of their lists.
pub data Work is Json { visit: List<Job>, part: List<Job>, mast: List<Job>, capacity: List<Job> }

// `satellite` is the site's easiest prospect, so it has the direction to survey and the bands to
// buy for. It's none if there are no alternatives.
pub data Job { site: Site, satellite: Satellite?, short_by: Degrees? }

pub fn lists(plan: Plan) -> Work {
  Work {
    visit: jobs_for(plan, :visit),
    part: jobs_for(plan, :part),
    mast: jobs_for(plan, :mast),
    capacity: jobs_for(plan, :capacity),
  }
}

fn jobs_for(plan: Plan, need: Need) -> List<Job> {
  var jobs = List<Job>()
  for entry in plan.sites {
    if entry.outcome is :unassigned(reason) and reason.needs.has(need) {
      jobs.push(job_of(plan, entry.site, reason))
    }
  }

  jobs
}

fn job_of(plan: Plan, site: Site, reason: Reason) -> Job {
  easiest = reason.prospects.first() else return Job { site, satellite: none, short_by: none }
  usage = plan.satellites.first_where(used => used.satellite.id == easiest.satellite_id)
    else panic("each prospect is one of the plan's satellites")

  Job { site, satellite: usage.satellite, short_by: easiest.short_by }
}
