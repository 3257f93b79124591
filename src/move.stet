// Sending one site to another satellite: whether that's allowed, and what it changes.
import json { Json }
import ./matching { Need }
import ./network { Kbps, Satellite, Site }
import ./plan { Dish, Plan }
import ./sky { Elevation }

// The site and both satellites, as they are afterwards.
pub data Move is Json { site: Site, from: Satellite, to: Satellite }

pub type Refusal = already_there | too_low | needs(Need) | over_limit | displaces(Site)

// `ahead` has the failed satellite's sites that come before this one. Later ones have no say in
// whether those are assigned, so they're left out of the plans that are made here.
pub fn make(
  dish: Dish,
  from: Satellite,
  to: Satellite,
  failed_id: Int,
  ahead: [Dish],
  satellites: [Satellite],
  margin: Elevation,
) -> Move {
  require plan.has_distinct_ids(satellites) and satellites.has(from) and satellites.has(to)
  require from.id == dish.site.satellite_id

  // The site's bandwidth goes from one satellite's spare to the other's, and nothing else changes.
  claim if succeeds { is_carried_over(result, dish.site, from, to) }
  claim if succeeds {
    total_spare(result.applied_to(satellites)) == total_spare(satellites)
  }

  // No dish is turned toward a satellite that it can't see, or has no band for.
  claim if succeeds { matching.is_workable(dish.survey, to, margin) }

  // A move off the failed satellite costs no site ahead its place.
  claim if succeeds
      and from.id == failed_id
      and plan.make(ahead, satellites, failed_id, margin) returns today {
    keeps_every_place(today, plan.make(ahead, result.applied_to(satellites), failed_id, margin))
  }

  // Nor does any other move to a backup, unless a site that's further ahead gains one.
  claim if succeeds
      and to.id != failed_id
      and plan.make(ahead, satellites, failed_id, margin) returns today {
    only_loses_to_earlier(today, plan.make(ahead, result.applied_to(satellites), failed_id, margin))
  }

  // A move home is never refused for another site's sake.
  claim if fails Refusal.displaces(_) { to.id != failed_id }

  // A move gets the first refusal that applies. If none does, it's made unless a site ahead would
  // really lose its place.
  claim match first_refusal(dish, from, to, margin) {
    some(expected) => fails Refusal(given) and given == expected
    none => succeeds or fails Refusal.displaces(_)
  }

  claim if fails Refusal.displaces(named) and judged_alone(dish, from, to, margin) returns refused {
    is_first_to_lose(
      named,
      plan.make(ahead, satellites, failed_id, margin),
      plan.make(ahead, refused.applied_to(satellites), failed_id, margin),
      despite_gains: from.id == failed_id,
    )
  }

  moved = judged_alone(dish, from, to, margin)
  if to.id != failed_id
      and first_displaced(moved, failed_id, ahead, satellites, margin) is some(site) {
    fail Refusal.displaces(site)
  }

  moved
}

fn judged_alone(dish: Dish, from: Satellite, to: Satellite, margin: Elevation) -> Move {
  if to.id == from.id { fail Refusal.already_there }
  if to.elevation < margin { fail Refusal.too_low }

  kbps = dish.site.needed_kbps
  prospect = matching.assess(dish.survey, to, margin, has_room: kbps <= to.spare_kbps)
  if prospect.needs.first() is some(need) { fail Refusal.needs(need) }

  given_back = Kbps.of(from.spare_kbps + kbps) else fail Refusal.over_limit
  Move {
    site: Site { ..dish.site, satellite_id: to.id },
    from: Satellite { ..from, spare_kbps: given_back },
    to: Satellite { ..to, spare_kbps: to.spare_kbps - kbps },
  }
}

// The first of these sites that's assigned today, and wouldn't be after the move. A move between
// two backups also frees room, so there it's none if an earlier site gains a place.
fn first_displaced(
  moved: Move,
  failed_id: Int,
  ahead: [Dish],
  satellites: [Satellite],
  margin: Elevation,
) -> Site? {
  require plan.has_distinct_ids(satellites)

  claim if plan.make(ahead, satellites, failed_id, margin) returns today {
    is_verdict(
      result,
      today,
      plan.make(ahead, moved.applied_to(satellites), failed_id, margin),
      despite_gains: moved.from.id == failed_id,
    )
  }

  after = plan.make(ahead, moved.applied_to(satellites), failed_id, margin).sites

  // A plan can take seconds, so today's is only made if it could matter.
  if after.all(entry => entry.outcome is :assigned(_)) { return none }

  for turn, today in plan.make(ahead, satellites, failed_id, margin).sites {
    had_place = today.outcome is :assigned(_)
    has_place = after[turn].outcome is :assigned(_)
    if had_place and not has_place { return today.site }
    if has_place and not had_place and moved.from.id != failed_id { return none }
  }

  none
}

fn Move.applied_to(self, satellites: [Satellite]) -> List<Satellite> {
  satellites.map(one => if one.id == @from.id {
    @from
  } else if one.id == @to.id {
    @to
  } else {
    one
  })
}

// ## The terms that the claims use

spec fn is_carried_over(moved: Move, site: Site, from: Satellite, to: Satellite) -> Bool {
  moved.site == Site { ..site, satellite_id: to.id }
    and moved.from.spare_kbps == from.spare_kbps + site.needed_kbps
    and moved.to.spare_kbps == to.spare_kbps - site.needed_kbps
    and identical(moved.from, Satellite { ..from, spare_kbps: moved.from.spare_kbps })
    and identical(moved.to, Satellite { ..to, spare_kbps: moved.to.spare_kbps })
}

spec fn total_spare(satellites: [Satellite]) -> Int { satellites.sum(one => one.spare_kbps) }

spec fn keeps_every_place(today: Plan, after: Plan) -> Bool {
  today.sites.size == after.sites.size and every turn, entry in today.sites {
    after.sites[turn].site == entry.site
      and (entry.outcome is :unassigned(_) or after.sites[turn].outcome is :assigned(_))
  }
}

spec fn loses_place(today: Plan, after: Plan, turn: Int) -> Bool {
  0 <= turn < today.sites.size
    and turn < after.sites.size
    and today.sites[turn].outcome is :assigned(_)
    and after.sites[turn].outcome is :unassigned(_)
}

spec fn gains_place(today: Plan, after: Plan, turn: Int) -> Bool { loses_place(after, today, turn) }

spec fn only_loses_to_earlier(today: Plan, after: Plan) -> Bool {
  today.sites.size == after.sites.size and every turn, entry in today.sites {
    after.sites[turn].site == entry.site
      and (not loses_place(today, after, turn)
        or any earlier in 0..turn { gains_place(today, after, earlier) })
  }
}

spec fn is_first_to_lose(site: Site, today: Plan, after: Plan, despite_gains: Bool) -> Bool {
  any turn, entry in today.sites {
    entry.site == site and loses_place(today, after, turn) and every earlier in 0..turn {
      not loses_place(today, after, earlier)
        and (despite_gains or not gains_place(today, after, earlier))
    }
  }
}

spec fn is_verdict(displaced: Site?, today: Plan, after: Plan, despite_gains: Bool) -> Bool {
  if displaced is some(site) { return is_first_to_lose(site, today, after, despite_gains) }
  only_loses_to_earlier(today, after) and (not despite_gains or keeps_every_place(today, after))
}

spec fn first_refusal(dish: Dish, from: Satellite, to: Satellite, margin: Elevation) -> Refusal? {
  if dish.site.satellite_id == to.id { return :already_there }
  if to.elevation < margin { return :too_low }
  if matching.calls_for(:visit, dish.survey, to, margin) { return :needs(:visit) }
  if matching.calls_for(:part, dish.survey, to, margin) { return :needs(:part) }
  if matching.calls_for(:mast, dish.survey, to, margin) { return :needs(:mast) }
  if to.spare_kbps < dish.site.needed_kbps { return :needs(:capacity) }
  if from.spare_kbps + dish.site.needed_kbps > 1_000_000_000 { return :over_limit }
  none
}
