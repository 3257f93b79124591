// The terms that a plan's claims use. None of this runs in the server.
part of plan

spec fn kbps_on(satellite_id: Int, entries: [Entry]) -> Int {
  entries.sum(entry => {
    if entry.outcome is :assigned(to) and to.satellite_id == satellite_id {
      entry.site.needed_kbps
    } else {
      0
    }
  })
}

spec fn may_precede(a: Site, b: Site) -> Bool {
  if a.priority == b.priority {
    a.id <= b.id
  } else {
    a.priority is :critical or b.priority is :normal
  }
}

// `ahead` has the sites that come before this one.
spec fn has_room_for(satellite: Satellite, dish: Dish, ahead: [Entry]) -> Bool {
  kbps_on(satellite.id, ahead) + dish.site.needed_kbps <= satellite.spare_kbps
}

spec fn can_take(satellite: Satellite, dish: Dish, ahead: [Entry], margin: Elevation) -> Bool {
  matching.is_workable(dish.survey, satellite, margin) and has_room_for(satellite, dish, ahead)
}

spec fn has_nowhere(
  dish: Dish,
  ahead: [Entry],
  satellites: [Satellite],
  failed_id: Int,
  margin: Elevation,
) -> Bool {
  opaque

  every satellite in satellites {
    satellite.id == failed_id or not can_take(satellite, dish, ahead, margin)
  }
}

spec fn is_sound(
  assignment: Assignment,
  dish: Dish,
  satellites: [Satellite],
  margin: Elevation,
) -> Bool {
  opaque

  any satellite in satellites {
    satellite.id == assignment.satellite_id
      and matching.is_workable(dish.survey, satellite, margin)
      and matching.are_shared(assignment.bands, dish.survey, satellite)
  }
}

spec fn has_one_each(prospects: [Prospect], alternatives: [Satellite]) -> Bool {
  opaque

  prospects.size == alternatives.size
    and (every satellite in alternatives {
      prospects.count(prospect => prospect.satellite_id == satellite.id) == 1
    })
    and every prospect in prospects {
      any satellite in alternatives { satellite.id == prospect.satellite_id }
    }
}

// The reason isn't blank, and each prospect lists just the work that the dish needs for that
// satellite, and how far it's short by. For the plan's last site, it doesn't list capacity if
// there's room with the sites ahead where they are.
spec fn is_true(
  reason: Reason,
  dish: Dish,
  ahead: [Entry],
  is_last: Bool,
  satellites: [Satellite],
  margin: Elevation,
) -> Bool {
  opaque

  not reason.needs.is_empty()
    and needs_follow_first(reason)
    and every prospect in reason.prospects {
      any satellite in satellites {
        matching.is_true_prospect(prospect, dish.survey, satellite, margin)
          and not (is_last
            and prospect.needs.has(:capacity)
            and has_room_for(satellite, dish, ahead))
      }
    }
}

spec fn needs_follow_first(reason: Reason) -> Bool {
  if reason.prospects.is_empty() {
    reason.needs == [:capacity]
  } else {
    reason.needs == reason.prospects[0].needs
  }
}

spec fn promises_only_real_room(
  entries: [Entry],
  dishes: [Dish],
  alternatives: [Satellite],
  margin: Elevation,
) -> Bool {
  opaque

  every turn, entry in entries {
    if entry.outcome is :unassigned(reason) {
      every prospect in reason.prospects {
        prospect.needs.has(:capacity)
          or can_all_fit(
            entry.site,
            prospect.satellite_id,
            entries[..turn],
            dishes,
            alternatives,
            margin,
          )
      }
    }
  }
}

// The site could be on this satellite, with every assigned site ahead on one that works for it.
spec fn can_all_fit(
  site: Site,
  satellite_id: Int,
  ahead: [Entry],
  dishes: [Dish],
  alternatives: [Satellite],
  margin: Elevation,
) -> Bool {
  opaque

  alternatives.any(satellite => satellite.id == satellite_id) and any moved: List<Int?> {
    keeps_all_served(moved, ahead, dishes, alternatives, margin)
      and overloads_none(moved, site, satellite_id, ahead, alternatives)
  }
}

// For each of the sites ahead, `moved` has a position in `alternatives`.
spec fn keeps_all_served(
  moved: [Int?],
  ahead: [Entry],
  dishes: [Dish],
  alternatives: [Satellite],
  margin: Elevation,
) -> Bool {
  moved.size >= ahead.size and every turn, entry in ahead {
    if entry.outcome is :assigned(_) {
      moved[turn] is some(at) and 0 <= at < alternatives.size and any dish in dishes {
        dish.site == entry.site and matching.is_workable(dish.survey, alternatives[at], margin)
      }
    }
  }
}

spec fn overloads_none(
  moved: [Int?],
  site: Site,
  satellite_id: Int,
  ahead: [Entry],
  alternatives: [Satellite],
) -> Bool {
  every at, satellite in alternatives {
    kbps_moved_to(at, moved, ahead)
        + (if satellite.id == satellite_id { site.needed_kbps } else { 0 })
      <= satellite.spare_kbps
  }
}

spec fn kbps_moved_to(at: Int, moved: [Int?], entries: [Entry]) -> Int {
  entry = entries.last() else return 0
  turn = entries.size - 1
  is_there = turn < moved.size and moved[turn] is some(place) and place == at
  kbps_moved_to(at, moved, entries[..turn]) + if is_there { entry.site.needed_kbps } else { 0 }
}

spec fn begin_alike(a: [Dish], b: [Dish], count: Size) -> Bool {
  count <= a.size and count <= b.size and identical(a[..count], b[..count])
}

spec fn assign_alike(a: [Entry], b: [Entry], count: Size) -> Bool {
  count <= a.size and count <= b.size and every turn in 0..count {
    a[turn].site == b[turn].site
      and (a[turn].outcome is :assigned(_)) == (b[turn].outcome is :assigned(_))
  }
}

spec fn advise_alike(a: [Entry], b: [Entry], count: Size) -> Bool {
  count <= a.size and count <= b.size and every turn in 0..count {
    if a[turn].outcome is :unassigned(reason) {
      b[turn].outcome is :unassigned(other) and other == reason
    }
  }
}

// The queues are the same up to this turn's site, which may have another survey.
spec fn differ_first_by_survey(a: [Dish], b: [Dish], turn: Size) -> Bool {
  turn < a.size and turn < b.size and begin_alike(a, b, turn) and a[turn].site == b[turn].site
}

spec fn promises(outcome: Outcome, satellite_id: Int) -> Bool {
  outcome is :unassigned(reason) and any prospect in reason.prospects {
    prospect.satellite_id == satellite_id and not prospect.needs.has(:capacity)
  }
}

spec fn is_right(
  outcome: Outcome,
  dish: Dish,
  ahead: [Entry],
  is_last: Bool,
  alternatives: [Satellite],
  margin: Elevation,
) -> Bool {
  match outcome {
    :assigned(assignment) => is_sound(assignment, dish, alternatives, margin)
    :unassigned(reason) => is_true(reason, dish, ahead, is_last, alternatives, margin)
      and has_one_each(reason.prospects, alternatives)
      and matching.is_easiest_first(reason.prospects)
      and every satellite in alternatives { not can_take(satellite, dish, ahead, margin) }
  }
}

spec fn adds_up(usage: [Usage], entries: [Entry], alternatives: [Satellite]) -> Bool {
  usage.size == alternatives.size and every at, used in usage {
    identical(used.satellite, alternatives[at])
      and used.assigned_kbps == kbps_on(used.satellite.id, entries)
      and 0 <= used.assigned_kbps <= used.satellite.spare_kbps
  }
}

// Adding the sites that aren't affected spoils no fit.
proof fn holds_for_all_dishes(
  entries: [Entry],
  queue: [Dish],
  dishes: [Dish],
  alternatives: [Satellite],
  margin: Elevation,
) {
  require every dish in queue { dishes.has(dish) }
  require promises_only_real_room(entries, queue, alternatives, margin)

  claim promises_only_real_room(entries, dishes, alternatives, margin)
}

// Leaving out the failed satellite and the low ones changes no outcome.
proof fn holds_for_all_satellites(
  outcome: Outcome,
  dish: Dish,
  ahead: [Entry],
  is_last: Bool,
  alternatives: [Satellite],
  satellites: [Satellite],
  failed_id: Int,
  margin: Elevation,
) {
  require is_right(outcome, dish, ahead, is_last, alternatives, margin)
  require every satellite in alternatives {
    satellites.has(satellite) and satellite.id != failed_id
  }

  require every satellite in satellites {
    alternatives.has(satellite) or satellite.id == failed_id or satellite.elevation < margin
  }

  claim match outcome {
    :assigned(assignment) =>
      assignment.satellite_id != failed_id and is_sound(assignment, dish, satellites, margin)
    :unassigned(reason) => is_true(reason, dish, ahead, is_last, satellites, margin)
      and has_nowhere(dish, ahead, satellites, failed_id, margin)
  }
}

// ## From capacity.stet's terms to these

spec fn describes(
  budget: Budget,
  queue: [Dish],
  alternatives: [Satellite],
  margin: Elevation,
) -> Bool {
  budget.demands.size == queue.size
    and budget.spare_kbps.size == alternatives.size
    and (every at, satellite in alternatives { budget.spare_kbps[at] == satellite.spare_kbps })
    and every turn, dish in queue {
      is_demand_of(budget.demands[turn], dish, alternatives, margin)
    }
}

spec fn is_demand_of(
  demand: Demand,
  dish: Dish,
  alternatives: [Satellite],
  margin: Elevation,
) -> Bool {
  demand.kbps == dish.site.needed_kbps
    and demand.choices == range_list(0, alternatives.size)
      .filter(at => matching.is_workable(dish.survey, alternatives[at], margin))
    and every at, satellite in alternatives {
      demand.choices.has(at) == matching.is_workable(dish.survey, satellite, margin)
    }
}

spec fn follows(
  entries: [Entry],
  places: [Int?],
  queue: [Dish],
  alternatives: [Satellite],
) -> Bool {
  entries.size == queue.size and places.size == queue.size and every turn, entry in entries {
    entry.site == queue[turn].site and match entry.outcome {
      :assigned(to) => places[turn] is some(at)
        and 0 <= at < alternatives.size
        and alternatives[at].id == to.satellite_id
      :unassigned(_) => places[turn] is none
    }
  }
}

// The outcome says what capacity.stet decided, which is `place` and `fits`.
spec fn reports(
  outcome: Outcome,
  dish: Dish,
  place: Int?,
  fits: [Bool],
  alternatives: [Satellite],
  margin: Elevation,
) -> Bool {
  match outcome {
    :assigned(to) => place is some(at)
      and 0 <= at < alternatives.size
      and to.satellite_id == alternatives[at].id
      and matching.are_shared(to.bands, dish.survey, alternatives[at])
    :unassigned(reason) => place is none
      and has_one_each(reason.prospects, alternatives)
      and matching.is_easiest_first(reason.prospects)
      and needs_follow_first(reason)
      and every prospect in reason.prospects {
        any at, satellite in alternatives {
          at < fits.size
            and matching.is_true_prospect(prospect, dish.survey, satellite, margin)
            and prospect.needs.has(:capacity) == not fits[at]
        }
      }
  }
}

proof fn report_is_right(
  budget: Budget,
  entries: [Entry],
  places: [Int?],
  fits: [Bool],
  queue: [Dish],
  alternatives: [Satellite],
  margin: Elevation,
  turn: Int,
) {
  require describes(budget, queue, alternatives, margin)
  require follows(entries, places, queue, alternatives) and has_distinct_ids(alternatives)
  require 0 <= turn < entries.size
  require budget.is_layout(places, places.size) and budget.is_served_if_it_can_be(places, turn)
  require places[turn] is not none or budget.are_sound(fits, places, turn)
  require reports(entries[turn].outcome, queue[turn], places[turn], fits, alternatives, margin)

  claim is_right(
    entries[turn].outcome,
    queue[turn],
    entries[..turn],
    turn + 1 == entries.size,
    alternatives,
    margin,
  )

  prove every at, satellite in alternatives {
    has_room_for(satellite, queue[turn], entries[..turn]) == budget.leaves_room(places, turn, at)
  } by {
    loads_agree(budget, entries, places, queue, alternatives, turn, at)
  }

  if entries[turn].outcome is :unassigned(reason) {
    prove every at, satellite in alternatives {
      not can_take(satellite, queue[turn], entries[..turn], margin)
    }
  }
}

spec fn is_settled_by(
  budget: Budget,
  entries: [Entry],
  queue: [Dish],
  alternatives: [Satellite],
  margin: Elevation,
) -> Bool {
  entries.size == queue.size and every turn, entry in entries {
    entry.site == queue[turn].site
      and (entry.outcome is :assigned(_)) == budget.is_served_at_its_turn(turn)
      and (entry.outcome is :assigned(_)
        or is_turned_away(
          entry.outcome,
          queue[turn],
          budget.fits_at_its_turn(turn),
          alternatives,
          margin,
        ))
  }
}

// The outcome is the one for these `fits`, and none of those is on a satellite that works.
spec fn is_turned_away(
  outcome: Outcome,
  dish: Dish,
  fits: [Bool],
  alternatives: [Satellite],
  margin: Elevation,
) -> Bool {
  has_distinct_ids(alternatives)
    and fits.size == alternatives.size
    and (outcome_of(dish, none, fits, alternatives, margin) returns _)
    and identical(outcome, outcome_of(dish, none, fits, alternatives, margin))
    and every at, satellite in alternatives {
      not (fits[at] and matching.is_workable(dish.survey, satellite, margin))
    }
}

spec fn is_settled_in_turn(
  entries: [Entry],
  queue: [Dish],
  alternatives: [Satellite],
  margin: Elevation,
) -> Bool {
  opaque

  any budget: Budget {
    describes(budget, queue, alternatives, margin)
      and is_settled_by(budget, entries, queue, alternatives, margin)
  }
}

proof fn settled_alike(
  entries: [Entry],
  queue: [Dish],
  other_entries: [Entry],
  other_queue: [Dish],
  alternatives: [Satellite],
  margin: Elevation,
  count: Size,
) {
  require is_settled_in_turn(entries, queue, alternatives, margin)
  require is_settled_in_turn(other_entries, other_queue, alternatives, margin)
  require begin_alike(queue, other_queue, count)

  claim assign_alike(entries, other_entries, count) and advise_alike(entries, other_entries, count)

  prove every a: Budget {
    every b: Budget {
      every turn in 0..count {
        if describes(a, queue, alternatives, margin)
            and describes(b, other_queue, alternatives, margin) {
          a.is_served_at_its_turn(turn) == b.is_served_at_its_turn(turn)
            and a.fits_at_its_turn(turn) == b.fits_at_its_turn(turn)
        }
      }
    }
  } by {
    capacity.turns_agree(a, b, turn + 1)
    capacity.fits_agree(a, b, turn)
  }
}

proof fn promise_is_kept(
  entries: [Entry],
  queue: [Dish],
  entries_after: [Entry],
  queue_after: [Dish],
  alternatives: [Satellite],
  margin: Elevation,
  turn: Size,
  satellite_id: Int,
) {
  require is_settled_in_turn(entries, queue, alternatives, margin)
  require is_settled_in_turn(entries_after, queue_after, alternatives, margin)
  require differ_first_by_survey(queue, queue_after, turn)
  require turn < entries.size and promises(entries[turn].outcome, satellite_id)
  require every satellite in alternatives {
    satellite.id != satellite_id
      or matching.is_workable(queue_after[turn].survey, satellite, margin)
  }

  claim turn < entries_after.size and entries_after[turn].site == entries[turn].site
  claim entries_after[turn].outcome is :assigned(_)

  prove every a: Budget {
    every b: Budget {
      if describes(a, queue, alternatives, margin)
          and describes(b, queue_after, alternatives, margin) {
        a.fits_at_its_turn(turn) == b.fits_at_its_turn(turn)
      }
    }
  } by {
    capacity.fits_agree(a, b, turn)
  }
}

spec fn has_sizes_of(budget: Budget, entries: [Entry]) -> Bool {
  budget.demands.size == entries.size
    and every turn, entry in entries { budget.demands[turn].kbps == entry.site.needed_kbps }
}

proof fn loads_agree(
  budget: Budget,
  entries: [Entry],
  places: [Int?],
  queue: [Dish],
  alternatives: [Satellite],
  count: Int,
  at: Int,
) {
  require has_sizes_of(budget, entries) and follows(entries, places, queue, alternatives)
  require 0 <= count <= entries.size and 0 <= at < alternatives.size
  require has_distinct_ids(alternatives)

  claim kbps_on(alternatives[at].id, entries[..count]) == budget.kbps_at(places, count, at)

  if count > 0 {
    loads_agree(budget, entries, places, queue, alternatives, count - 1, at)
  }
}

proof fn fit_is_real(
  budget: Budget,
  entries: [Entry],
  places: [Int?],
  queue: [Dish],
  alternatives: [Satellite],
  margin: Elevation,
  turn: Int,
  at: Int,
) {
  require describes(budget, queue, alternatives, margin)
  require follows(entries, places, queue, alternatives) and has_distinct_ids(alternatives)
  require 0 <= turn < entries.size and 0 <= at < alternatives.size
  require budget.is_sound(true, places, turn, at)

  claim can_all_fit(
    queue[turn].site,
    alternatives[at].id,
    entries[..turn],
    queue,
    alternatives,
    margin,
  )

  prove every moved: List<Int?> {
    if budget.rearranges(moved, places, turn) and budget.leaves_room(moved, turn, at) {
      keeps_all_served(moved, entries[..turn], queue, alternatives, margin)
        and overloads_none(
          moved,
          queue[turn].site,
          alternatives[at].id,
          entries[..turn],
          alternatives,
        )
    }
  } by {
    prove every other in 0..alternatives.size {
      kbps_moved_to(other, moved, entries[..turn]) == budget.kbps_at(moved, turn, other)
    }
  }
}
