// The plan for the day that a satellite fails: where each of its sites goes, or why it can't.
part plan_terms

import json { Json }
import ./capacity { Allocation, Budget }
import ./matching { Need, Prospect }
import ./network { Band, Satellite, Site, Survey }
import ./packing { Demand }
import ./sky { Elevation }

// A site, with its survey if it has had one.
pub data Dish { site: Site, survey: Survey? }

// `sites` is in the order that capacity was given out. `satellites` has the alternatives.
pub data Plan is Json {
  failed_satellite_id: Int,
  margin: Elevation,
  sites: List<Entry>,
  satellites: List<Usage>,
}

pub data Entry { site: Site, outcome: Outcome }
pub data Usage { satellite: Satellite, assigned_kbps: Int }

pub type Outcome = assigned(Assignment) | unassigned(Reason)
pub Outcome is Json { tag = :member("status") }

// The dish can use any of `bands`.
pub data Assignment { satellite_id: Int, bands: Set<Band> }

// `prospects` has each alternative, with the easiest first, and `needs` is what that one takes.
pub data Reason { needs: List<Need>, prospects: List<Prospect> }

pub fn make(dishes: [Dish], satellites: [Satellite], failed_id: Int, margin: Elevation) -> Plan {
  require has_distinct_ids(satellites)

  // Every affected site appears exactly once, and no other site does.
  claim is_permutation(
    result.sites.map(entry => entry.site),
    dishes.filter(dish => dish.site.satellite_id == failed_id).map(dish => dish.site),
  )

  // No satellite is given more than it has spare, and the totals that are shown are true.
  claim every satellite in satellites {
    kbps_on(satellite.id, result.sites) <= satellite.spare_kbps
  }

  claim every used in result.satellites {
    used.assigned_kbps == kbps_on(used.satellite.id, result.sites)
  }

  // An assigned dish goes to another satellite, which it can see and has a band for.
  claim every entry in result.sites {
    if entry.outcome is :assigned(assignment) {
      assignment.satellite_id != failed_id and any dish in dishes {
        dish.site == entry.site and is_sound(assignment, dish, satellites, margin)
      }
    }
  }

  // Sites are in order of priority, and within a priority the older one goes first.
  claim every later, entry in result.sites {
    every earlier in 0..later { may_precede(result.sites[earlier].site, entry.site) }
  }

  // That order doesn't depend on the satellites.
  claim result.sites.map(entry => entry.site)
    == affected_by_priority(dishes, failed_id).map(dish => dish.site)

  // A site is only turned away if it has no room beside the sites ahead of it.
  claim every turn, entry in result.sites {
    if entry.outcome is :unassigned(_) {
      any dish in dishes {
        dish.site == entry.site
          and has_nowhere(dish, result.sites[..turn], satellites, failed_id, margin)
      }
    }
  }

  // Whether a site is assigned, and its reason if it isn't, are settled at its turn. The two lemmas
  // below say what follows.
  claim is_settled_in_turn(
    result.sites,
    affected_by_priority(dishes, failed_id),
    alternatives_to(failed_id, satellites, margin),
    margin,
  )

  // The plan says what it's for, and shows each alternative.
  claim result.failed_satellite_id == failed_id and result.margin == margin
  claim identical(
    result.satellites.map(used => used.satellite),
    satellites.filter(satellite => satellite.id != failed_id and satellite.elevation >= margin),
  )

  // A reason has exactly one prospect for each alternative, and no others. The easiest is first.
  claim every entry in result.sites {
    if entry.outcome is :unassigned(reason) {
      has_one_each(reason.prospects, result.satellites.map(used => used.satellite))
        and matching.is_easiest_first(reason.prospects)
    }
  }

  // A reason is true: each prospect has just the work that's needed, and the exact `short_by`.
  claim every turn, entry in result.sites {
    if entry.outcome is :unassigned(reason) {
      any dish in dishes {
        dish.site == entry.site
          and is_true(
            reason,
            dish,
            result.sites[..turn],
            turn + 1 == result.sites.size,
            satellites,
            margin,
          )
      }
    }
  }

  // Where a prospect doesn't list capacity, the site and the assigned sites ahead of it can all
  // fit.
  claim promises_only_real_room(
    result.sites,
    dishes,
    result.satellites.map(used => used.satellite),
    margin,
  )

  queue = affected_by_priority(dishes, failed_id)
  alternatives = alternatives_to(failed_id, satellites, margin)
  (sites, usage) = allocate(queue, alternatives, margin)

  prove identical(usage.map(used => used.satellite), alternatives)
  prove every entry in sites {
    if entry.outcome is :unassigned(reason) {
      has_one_each(reason.prospects, alternatives) and matching.is_easiest_first(reason.prospects)
    }
  }

  prove promises_only_real_room(sites, dishes, usage.map(used => used.satellite), margin) by {
    holds_for_all_dishes(sites, queue, dishes, alternatives, margin)
  }

  prove sites.map(entry => entry.site) == queue.map(dish => dish.site)
  prove every turn, entry in sites {
    dishes.has(queue[turn]) and match entry.outcome {
      :assigned(assignment) => assignment.satellite_id != failed_id
        and is_sound(assignment, queue[turn], satellites, margin)
      :unassigned(reason) => is_true(
        reason,
        queue[turn],
        sites[..turn],
        turn + 1 == sites.size,
        satellites,
        margin,
      ) and has_nowhere(queue[turn], sites[..turn], satellites, failed_id, margin)
    }
  } by {
    holds_for_all_satellites(
      entry.outcome,
      queue[turn],
      sites[..turn],
      turn + 1 == sites.size,
      alternatives,
      satellites,
      failed_id,
      margin,
    )
  }

  prove every satellite in satellites { kbps_on(satellite.id, sites) <= satellite.spare_kbps } by {
    prove if not alternatives.has(satellite) {
      every entry in sites {
        not (entry.outcome is :assigned(to) and to.satellite_id == satellite.id)
      }
    }

    prove if not alternatives.has(satellite) { kbps_on(satellite.id, sites) == 0 }
  }

  Plan { failed_satellite_id: failed_id, margin, sites, satellites: usage }
}

// If two islands' queues begin with the same `count` sites, the same ones of those are assigned,
// and the rest have the same needs and prospects, whatever sites come after them.
pub proof fn later_sites_dont_count(
  dishes: [Dish],
  others: [Dish],
  satellites: [Satellite],
  failed_id: Int,
  margin: Elevation,
  count: Size,
) {
  require has_distinct_ids(satellites)
  require make(dishes, satellites, failed_id, margin) returns _
  require make(others, satellites, failed_id, margin) returns _

  spec one = make(dishes, satellites, failed_id, margin).sites
  spec other = make(others, satellites, failed_id, margin).sites
  spec queue = affected_by_priority(dishes, failed_id)
  spec other_queue = affected_by_priority(others, failed_id)

  require begin_alike(queue, other_queue, count)

  claim assign_alike(one, other, count) and advise_alike(one, other, count)

  alternatives = alternatives_to(failed_id, satellites, margin)
  settled_alike(one, queue, other, other_queue, alternatives, margin, count)
}

// A prospect that doesn't list capacity is a promise. With any survey by which its satellite works,
// and the same sites ahead of it, the site is assigned.
pub proof fn listed_work_is_enough(
  dishes: [Dish],
  after_work: [Dish],
  satellites: [Satellite],
  failed_id: Int,
  margin: Elevation,
  turn: Size,
  satellite_id: Int,
) {
  require has_distinct_ids(satellites)
  require make(dishes, satellites, failed_id, margin) returns _
  require make(after_work, satellites, failed_id, margin) returns _

  spec before = make(dishes, satellites, failed_id, margin).sites
  spec after = make(after_work, satellites, failed_id, margin).sites
  spec queue = affected_by_priority(dishes, failed_id)
  spec queue_after = affected_by_priority(after_work, failed_id)

  require differ_first_by_survey(queue, queue_after, turn)
  require turn < before.size and promises(before[turn].outcome, satellite_id)
  require every satellite in satellites {
    satellite.id != satellite_id
      or matching.is_workable(queue_after[turn].survey, satellite, margin)
  }

  claim turn < after.size and after[turn].site == before[turn].site
  claim after[turn].outcome is :assigned(_)

  alternatives = alternatives_to(failed_id, satellites, margin)
  promise_is_kept(before, queue, after, queue_after, alternatives, margin, turn, satellite_id)
}

// Within a priority, the older site goes first.
pub fn affected_by_priority(dishes: [Dish], failed_id: Int) -> List<Dish> {
  claim is_permutation(
    result.map(dish => dish.site),
    dishes.filter(dish => dish.site.satellite_id == failed_id).map(dish => dish.site),
  )
  claim every dish in result { dishes.has(dish) and dish.site.satellite_id == failed_id }
  claim every later, dish in result {
    every earlier in 0..later { may_precede(result[earlier].site, dish.site) }
  }

  dishes.filter(dish => dish.site.satellite_id == failed_id).sorted_by(dish => dish.site.rank())
}

// A satellite that's lower than the margin doesn't clear the open sea, so no mast would help.
pub fn alternatives_to(
  failed_id: Int,
  satellites: [Satellite],
  margin: Elevation,
) -> List<Satellite> {
  proved require has_distinct_ids(satellites)

  claim has_distinct_ids(result)
  claim every satellite in result {
    satellites.has(satellite) and satellite.id != failed_id and satellite.elevation >= margin
  }

  claim every satellite in satellites {
    result.has(satellite) or satellite.id == failed_id or satellite.elevation < margin
  }

  satellites.filter(satellite => satellite.id != failed_id and satellite.elevation >= margin)
}

fn demand_of(dish: Dish, alternatives: [Satellite], margin: Elevation) -> Demand {
  claim is_demand_of(result, dish, alternatives, margin)

  var choices = List<Int>()
  for at, satellite in alternatives {
    prospect = matching.assess(dish.survey, satellite, margin, has_room: true)
    if prospect.needs.is_empty() { choices.push(at) }
  }

  Demand { kbps: dish.site.needed_kbps, choices }
}

// Each dish in turn is assigned if any satellite works for it and still has room.
fn allocate(
  queue: [Dish],
  alternatives: [Satellite],
  margin: Elevation,
) -> (List<Entry>, List<Usage>) {
  proved require has_distinct_ids(alternatives)

  claim result.0.size == queue.size
  claim every turn, entry in result.0 {
    entry.site == queue[turn].site
      and is_right(
        entry.outcome,
        queue[turn],
        result.0[..turn],
        turn + 1 == queue.size,
        alternatives,
        margin,
      )
  }

  claim adds_up(result.1, result.0, alternatives)
  claim promises_only_real_room(result.0, queue, alternatives, margin)
  claim is_settled_in_turn(result.0, queue, alternatives, margin)

  budget = Budget {
    demands: queue.map(dish => demand_of(dish, alternatives, margin)),
    spare_kbps: alternatives.map(satellite => satellite.spare_kbps),
  }

  Allocation { places, fits, .. } = budget.allocate()

  entries = List.filled_by(queue.size, turn => Entry {
    site: queue[turn].site,
    outcome: outcome_of(queue[turn], places[turn], fits[turn], alternatives, margin),
  })

  usage = List.filled_by(alternatives.size, at => Usage {
    satellite: alternatives[at],
    assigned_kbps: budget.load(places, at),
  })

  prove describes(budget, queue, alternatives, margin)
  prove follows(entries, places, queue, alternatives)
  prove every count in 0..=entries.size {
    every at, satellite in alternatives {
      kbps_on(satellite.id, entries[..count]) == budget.kbps_at(places, count, at)
    }
  } by {
    loads_agree(budget, entries, places, queue, alternatives, count, at)
  }

  prove every turn, entry in entries {
    is_right(
      entry.outcome,
      queue[turn],
      entries[..turn],
      turn + 1 == queue.size,
      alternatives,
      margin,
    )
  } by {
    report_is_right(budget, entries, places, fits[turn], queue, alternatives, margin, turn)
  }

  prove every turn, dish in queue {
    every at, satellite in alternatives {
      if places[turn] is none and fits[turn][at] {
        can_all_fit(dish.site, satellite.id, entries[..turn], queue, alternatives, margin)
      }
    }
  } by {
    fit_is_real(budget, entries, places, queue, alternatives, margin, turn, at)
  }

  (entries, usage)
}

// `place` and `fits` go by position in `alternatives`.
fn outcome_of(
  dish: Dish,
  place: Int?,
  fits: [Bool],
  alternatives: [Satellite],
  margin: Elevation,
) -> Outcome {
  proved require has_distinct_ids(alternatives)

  claim reports(result, dish, place, fits, alternatives, margin)

  if place is some(at) {
    return :assigned(Assignment {
      satellite_id: alternatives[at].id,
      bands: matching.shared_bands(dish.survey, alternatives[at]),
    })
  }

  prospects = List.filled_by(
    alternatives.size,
    at => matching.assess(dish.survey, alternatives[at], margin, has_room: fits[at]),
  )
  prove has_one_each(prospects, alternatives)
  :unassigned(reason_from(prospects))
}

fn reason_from(prospects: [Prospect]) -> Reason {
  claim is_permutation(result.prospects, prospects) and matching.is_easiest_first(result.prospects)
  claim needs_follow_first(result)

  ordered = matching.easiest_first(prospects)

  // With no alternative at all, nothing that's done at the site would help.
  easiest = ordered.first() else return Reason { needs: [:capacity], prospects: [] }
  Reason { needs: easiest.needs, prospects: ordered }
}

pub fn has_distinct_ids(satellites: [Satellite]) -> Bool {
  every i in 0..satellites.size {
    every j in 0..i { satellites[i].id != satellites[j].id }
  }
}
