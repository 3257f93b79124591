// A plan's unassigned sites, sorted into lists for the people who have to act on them.
import json { Json }
import ./matching { Need }
import ./network { Satellite, Site }
import ./plan { Dish, Entry, Plan, Reason }
import ./sky { Degrees, Elevation }

// Each list is in order of priority. A site with several needs is in each of their lists.
pub data Work is Json {
  visit: List<Item>,
  part: List<Item>,
  mast: List<Item>,
  capacity: List<Item>,
}

// One site on a list. `satellite` is its easiest prospect, so it has the direction to survey and
// the bands to buy for. It's none if there are no alternatives.
pub data Item { site: Site, satellite: Satellite?, short_by: Degrees? }

pub fn lists(plan: Plan) -> Work {
  // Each list has just the sites with that need, once each and in the plan's order.
  claim is_list_for(result.visit, :visit, plan) and is_list_for(result.part, :part, plan)
  claim is_list_for(result.mast, :mast, plan) and is_list_for(result.capacity, :capacity, plan)

  Work {
    visit: items_for(plan, :visit),
    part: items_for(plan, :part),
    mast: items_for(plan, :mast),
    capacity: items_for(plan, :capacity),
  }
}

fn items_for(plan: Plan, need: Need) -> List<Item> {
  claim is_list_for(result, need, plan)

  var items = List<Item>()
  for entry in plan.sites {
    if entry.outcome is :unassigned(reason) and reason.needs.has(need) {
      items.push(item_of(plan, entry.site, reason))
    }
  }

  items
}

fn item_of(plan: Plan, site: Site, reason: Reason) -> Item {
  easiest = reason.prospects.first() else return Item { site, satellite: none, short_by: none }
  usage = plan.satellites.first_where(used => used.satellite.id == easiest.satellite_id)
    else panic("each prospect is one of the plan's satellites")

  Item { site, satellite: usage.satellite, short_by: easiest.short_by }
}

// In the lists for a real plan, nobody is sent to do work that the site doesn't need for the item's
// satellite, and a mast that's built by `short_by` is tall enough and no taller.
pub proof fn every_item_is_true(
  dishes: [Dish],
  satellites: [Satellite],
  failed_id: Int,
  margin: Elevation,
  need: Need,
  items: [Item],
) {
  require plan.has_distinct_ids(satellites)
  require plan.make(dishes, satellites, failed_id, margin) returns _

  spec made = plan.make(dishes, satellites, failed_id, margin)

  require is_list_for(items, need, made)

  claim every item in items {
    if item.satellite is some(satellite) {
      satellite.id != failed_id and satellites.has(satellite) and any dish in dishes {
        dish.site == item.site and is_true_of(dish, item, need, satellite, margin)
      }
    } else {
      need is :capacity and made.satellites.is_empty()
    }
  }

  prove every used in made.satellites {
    every satellite in satellites {
      satellite.id != used.satellite.id or identical(satellite, used.satellite)
    }
  }

  prove every entry in made.sites {
    every used in made.satellites {
      if entry.outcome is :unassigned(reason)
          and reason.prospects.first() is some(first)
          and first.satellite_id == used.satellite.id {
        reason.needs == first.needs and any dish in dishes {
          dish.site == entry.site
            and matching.is_true_prospect(first, dish.survey, used.satellite, margin)
        }
      }
    }
  }
}

// ## The terms that the claims use

spec fn is_list_for(items: [Item], need: Need, plan: Plan) -> Bool {
  are_items_for(items, plan.sites.filter(entry => has_need(entry, need)), plan)
}

spec fn has_need(entry: Entry, need: Need) -> Bool {
  entry.outcome is :unassigned(reason) and reason.needs.has(need)
}

spec fn are_items_for(items: [Item], entries: [Entry], plan: Plan) -> Bool {
  items.size == entries.size and every at, item in items { is_item_for(item, entries[at], plan) }
}

// The item has the site, and its first prospect's satellite and shortfall.
spec fn is_item_for(item: Item, entry: Entry, plan: Plan) -> Bool {
  :unassigned(reason) = entry.outcome else return false
  if item.site != entry.site { return false }
  first = reason.prospects.first() else return item.satellite is none and item.short_by is none
  item.short_by == first.short_by
    and item.satellite is some(satellite)
    and satellite.id == first.satellite_id
    and any used in plan.satellites { identical(used.satellite, satellite) }
}

spec fn is_true_of(
  dish: Dish,
  item: Item,
  need: Need,
  satellite: Satellite,
  margin: Elevation,
) -> Bool {
  (need is :capacity or matching.calls_for(need, dish.survey, satellite, margin))
    and matching.is_true_shortfall(item.short_by, dish.survey, satellite, margin)
}
