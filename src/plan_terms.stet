// The terms that a plan's claims use. None of this runs in the server.
part of plan

spec fn kbps_on(satellite_id: Int, entries: [Entry]) -> Int {
  entries.sum(entry => {
    if entry.outcome is :assigned(to) and to.satellite_id == satellite_id {
      entry.site.needed_kbps
    } else {
      0
    }
  })
}

// `ahead` has the sites that come before this one.
spec fn has_room_for(satellite: Satellite, dish: Dish, ahead: [Entry]) -> Bool {
  kbps_on(satellite.id, ahead) + dish.site.needed_kbps <= satellite.spare_kbps
}

spec fn can_take(satellite: Satellite, dish: Dish, ahead: [Entry], margin: Elevation) -> Bool {
  matching.is_workable(dish.survey, satellite, margin) and has_room_for(satellite, dish, ahead)
}

spec fn has_nowhere(
  dish: Dish,
  ahead: [Entry],
  satellites: [Satellite],
  failed_id: Int,
  margin: Elevation,
) -> Bool {
  every satellite in satellites {
    satellite.id == failed_id or not can_take(satellite, dish, ahead, margin)
  }
}

spec fn is_sound(
  assignment: Assignment,
  dish: Dish,
  satellites: [Satellite],
  margin: Elevation,
) -> Bool {
  any satellite in satellites {
    satellite.id == assignment.satellite_id
      and matching.is_workable(dish.survey, satellite, margin)
      and matching.are_shared(assignment.bands, dish.survey, satellite)
  }
}

// The reason isn't blank, and each prospect lists just what the dish needs for that satellite.
spec fn is_true(
  reason: Reason,
  dish: Dish,
  ahead: [Entry],
  satellites: [Satellite],
  margin: Elevation,
) -> Bool {
  not reason.needs.is_empty()
    and (if reason.prospects.is_empty() {
      reason.needs == [:capacity]
    } else {
      reason.needs == reason.prospects[0].needs
    })
    and every prospect in reason.prospects {
      any satellite in satellites {
        satellite.id == prospect.satellite_id
          and matching.are_true_needs(prospect.needs, dish.survey, satellite, margin)
          and prospect.needs.has(:capacity) == not has_room_for(satellite, dish, ahead)
      }
    }
}

spec fn is_right(
  outcome: Outcome,
  dish: Dish,
  ahead: [Entry],
  alternatives: [Satellite],
  margin: Elevation,
) -> Bool {
  match outcome {
    :assigned(assignment) => is_sound(assignment, dish, alternatives, margin)
    :unassigned(reason) => is_true(reason, dish, ahead, alternatives, margin)
      and reason.prospects.size == alternatives.size
      and every satellite in alternatives { not can_take(satellite, dish, ahead, margin) }
  }
}

spec fn adds_up(usage: [Usage], entries: [Entry], alternatives: [Satellite]) -> Bool {
  usage.size == alternatives.size and every at, used in usage {
    used.satellite == alternatives[at]
      and used.assigned_kbps == kbps_on(used.satellite.id, entries)
      and 0 <= used.assigned_kbps <= used.satellite.spare_kbps
  }
}

// Leaving out the failed satellite and the low ones changes no outcome.
proof fn holds_for_all_satellites(
  outcome: Outcome,
  dish: Dish,
  ahead: [Entry],
  alternatives: [Satellite],
  satellites: [Satellite],
  failed_id: Int,
  margin: Elevation,
) {
  require is_right(outcome, dish, ahead, alternatives, margin)
  require every satellite in alternatives {
    satellites.has(satellite) and satellite.id != failed_id
  }

  require every satellite in satellites {
    alternatives.has(satellite) or satellite.id == failed_id or satellite.elevation < margin
  }

  claim match outcome {
    :assigned(assignment) =>
      assignment.satellite_id != failed_id and is_sound(assignment, dish, satellites, margin)
    :unassigned(reason) => is_true(reason, dish, ahead, satellites, margin)
      and has_nowhere(dish, ahead, satellites, failed_id, margin)
  }
}
