// Sending one site to another satellite: whether that's allowed, and what it changes.
import json { Json }
import ./matching { Need }
import ./network { Kbps, Satellite, Site }
import ./plan { Dish, Plan }
import ./sky { Elevation }

// The site and both satellites, as they are afterwards.
pub data Move is Json { site: Site, from: Satellite, to: Satellite }

pub type Refusal = already_there | too_low | needs(Need) | over_limit | displaces(Site)

// The kind of a move decides what it may do to the sites ahead, in the failed satellite's plan.
pub type Kind =
  | off_failed       // None of them may lose its place.
  | between_backups  // It frees room too, so the first of them to gain or lose a place decides.
  | home             // It's onto the failed satellite, and they have no say.

pub fn kind_of(from: Satellite, to: Satellite, failed_id: Int) -> Kind {
  claim (result is :off_failed) == (from.id == failed_id and to.id != failed_id)
  claim (result is :between_backups) == (from.id != failed_id and to.id != failed_id)
  claim (result is :home) == (to.id == failed_id)

  if to.id == failed_id { return :home }
  if from.id == failed_id { :off_failed } else { :between_backups }
}

// `ahead` has the failed satellite's sites that come before this one. Later ones have no say in
// whether those are assigned, so they're left out of the plans that are made here.
pub fn make(
  dish: Dish,
  from: Satellite,
  to: Satellite,
  failed_id: Int,
  ahead: [Dish],
  satellites: [Satellite],
  margin: Elevation,
) -> Move {
  require plan.has_distinct_ids(satellites) and satellites.has(from) and satellites.has(to)
  require from.id == dish.site.satellite_id

  // The site's bandwidth goes from one satellite's spare to the other's, and nothing else changes.
  claim if succeeds { is_carried_over(result, dish.site, from, to) }
  claim if succeeds {
    has_new_spares(result.applied_to(satellites), satellites, dish.site, to.id)
  }

  claim if succeeds {
    total_spare(result.applied_to(satellites)) == total_spare(satellites)
  }

  // No dish is turned toward a satellite that it can't see, or has no band for.
  claim if succeeds { matching.is_workable(dish.survey, to, margin) }

  // A move off the failed satellite costs no site ahead its place.
  claim if succeeds
      and kind_of(from, to, failed_id) is :off_failed
      and plan.make(ahead, satellites, failed_id, margin) returns today {
    keeps_every_place(today, plan.make(ahead, result.applied_to(satellites), failed_id, margin))
  }

  // Nor does any other move to a backup, unless a site that's further ahead gains one.
  claim if succeeds
      and kind_of(from, to, failed_id) is not :home
      and plan.make(ahead, satellites, failed_id, margin) returns today {
    only_loses_to_earlier(today, plan.make(ahead, result.applied_to(satellites), failed_id, margin))
  }

  // A move home is never refused for another site's sake.
  claim if fails Refusal.displaces(_) { kind_of(from, to, failed_id) is not :home }

  // A move gets the first refusal that applies. If none does, it's made unless a site ahead would
  // really lose its place.
  claim match first_refusal(dish, from, to, margin) {
    some(expected) => fails Refusal(given) and given == expected
    none => succeeds or fails Refusal.displaces(_)
  }

  claim if fails Refusal.displaces(named) and judged_alone(dish, from, to, margin) returns refused {
    is_first_to_lose(
      named,
      plan.make(ahead, satellites, failed_id, margin),
      plan.make(ahead, refused.applied_to(satellites), failed_id, margin),
      kind_of(from, to, failed_id),
    )
  }

  moved = judged_alone(dish, from, to, margin)
  kind = kind_of(from, to, failed_id)
  if kind is not :home
      and first_displaced(moved, kind, failed_id, ahead, satellites, margin) is some(site) {
    fail Refusal.displaces(site)
  }

  moved
}

fn judged_alone(dish: Dish, from: Satellite, to: Satellite, margin: Elevation) -> Move {
  if to.id == from.id { fail Refusal.already_there }
  if to.elevation < margin { fail Refusal.too_low }

  kbps = dish.site.needed_kbps
  prospect = matching.assess(dish.survey, to, margin, has_room: kbps <= to.spare_kbps)
  if prospect.needs.first() is some(need) { fail Refusal.needs(need) }

  given_back = Kbps.of(from.spare_kbps + kbps) else fail Refusal.over_limit
  Move {
    site: Site { ..dish.site, satellite_id: to.id },
    from: Satellite { ..from, spare_kbps: given_back },
    to: Satellite { ..to, spare_kbps: to.spare_kbps - kbps },
  }
}

// The first of these sites that's assigned today, and wouldn't be after the move. A move between
// two backups also frees room, so there it's none if an earlier site gains a place.
fn first_displaced(
  moved: Move,
  kind: Kind,
  failed_id: Int,
  ahead: [Dish],
  satellites: [Satellite],
  margin: Elevation,
) -> Site? {
  require plan.has_distinct_ids(satellites)

  claim if plan.make(ahead, satellites, failed_id, margin) returns today {
    is_verdict(
      result,
      today,
      plan.make(ahead, moved.applied_to(satellites), failed_id, margin),
      kind,
    )
  }

  after = plan.make(ahead, moved.applied_to(satellites), failed_id, margin).sites

  // A plan can take seconds, so today's is only made if it could matter.
  if after.all(entry => entry.outcome is :assigned(_)) { return none }

  for turn, today in plan.make(ahead, satellites, failed_id, margin).sites {
    had_place = today.outcome is :assigned(_)
    has_place = after[turn].outcome is :assigned(_)
    if had_place and not has_place { return today.site }
    if has_place and not had_place and kind is :between_backups { return none }
  }

  none
}

// The satellites as they are after the move, which is what the second plan is made from.
fn Move.applied_to(self, satellites: [Satellite]) -> List<Satellite> {
  // The move's two satellites replace those with their ids, and the rest stay as they are.
  claim result.size == satellites.size
  claim every at, one in satellites {
    if one.id == @from.id {
      identical(result[at], @from)
    } else if one.id == @to.id {
      identical(result[at], @to)
    } else {
      identical(result[at], one)
    }
  }

  satellites.map(one => if one.id == @from.id {
    @from
  } else if one.id == @to.id {
    @to
  } else {
    one
  })
}

// ## The terms that the claims use

spec fn is_carried_over(moved: Move, site: Site, from: Satellite, to: Satellite) -> Bool {
  moved.site == Site { ..site, satellite_id: to.id }
    and moved.from.spare_kbps == from.spare_kbps + site.needed_kbps
    and moved.to.spare_kbps == to.spare_kbps - site.needed_kbps
    and identical(moved.from, Satellite { ..from, spare_kbps: moved.from.spare_kbps })
    and identical(moved.to, Satellite { ..to, spare_kbps: moved.to.spare_kbps })
}

// The site's old satellite gains its bandwidth, the new one loses it, and nothing else differs.
spec fn has_new_spares(after: [Satellite], today: [Satellite], site: Site, to_id: Int) -> Bool {
  after.size == today.size and every at, one in today {
    gain = if one.id == site.satellite_id { site.needed_kbps } else { 0 }
    loss = if one.id == to_id { site.needed_kbps } else { 0 }
    after[at].spare_kbps == one.spare_kbps + gain - loss
      and after[at] == Satellite { ..one, spare_kbps: after[at].spare_kbps }
  }
}

spec fn total_spare(satellites: [Satellite]) -> Int { satellites.sum(one => one.spare_kbps) }

spec fn keeps_every_place(today: Plan, after: Plan) -> Bool {
  today.sites.size == after.sites.size and every turn, entry in today.sites {
    after.sites[turn].site == entry.site
      and (entry.outcome is :unassigned(_) or after.sites[turn].outcome is :assigned(_))
  }
}

spec fn loses_place(today: Plan, after: Plan, turn: Int) -> Bool {
  0 <= turn < today.sites.size
    and turn < after.sites.size
    and today.sites[turn].outcome is :assigned(_)
    and after.sites[turn].outcome is :unassigned(_)
}

spec fn gains_place(today: Plan, after: Plan, turn: Int) -> Bool { loses_place(after, today, turn) }

spec fn only_loses_to_earlier(today: Plan, after: Plan) -> Bool {
  today.sites.size == after.sites.size and every turn, entry in today.sites {
    after.sites[turn].site == entry.site
      and (not loses_place(today, after, turn)
        or any earlier in 0..turn { gains_place(today, after, earlier) })
  }
}

// No site ahead of it loses a place. Between backups, none ahead of it gains one either.
spec fn is_first_to_lose(site: Site, today: Plan, after: Plan, kind: Kind) -> Bool {
  any turn, entry in today.sites {
    entry.site == site and loses_place(today, after, turn) and every earlier in 0..turn {
      not loses_place(today, after, earlier)
        and not (kind is :between_backups and gains_place(today, after, earlier))
    }
  }
}

spec fn is_verdict(displaced: Site?, today: Plan, after: Plan, kind: Kind) -> Bool {
  if displaced is some(site) { return is_first_to_lose(site, today, after, kind) }
  only_loses_to_earlier(today, after)
    and (kind is :between_backups or keeps_every_place(today, after))
}

spec fn first_refusal(dish: Dish, from: Satellite, to: Satellite, margin: Elevation) -> Refusal? {
  if dish.site.satellite_id == to.id { return :already_there }
  if to.elevation < margin { return :too_low }
  if matching.calls_for(:visit, dish.survey, to, margin) { return :needs(:visit) }
  if matching.calls_for(:part, dish.survey, to, margin) { return :needs(:part) }
  if matching.calls_for(:mast, dish.survey, to, margin) { return :needs(:mast) }
  if to.spare_kbps < dish.site.needed_kbps { return :needs(:capacity) }
  if from.spare_kbps + dish.site.needed_kbps > 1_000_000_000 { return :over_limit }
  none
}
