// Gives out the satellites' spare capacity. It checks all that packing.stet proposes, so no mistake
// there can break a rule. Here too, sites and satellites are known by their positions.
import ./packing { Demand }

// What the sites need, in order of priority, and what the satellites have.
pub data Budget { demands: [Demand], spare_kbps: [Int] }
  where (every spare in spare_kbps { spare >= 0 }) and every demand in demands {
    demand.kbps > 0 and every choice in demand.choices { 0 <= choice < spare_kbps.size }
  }

// For a site with no place, `fits` says whether it would have been given one on each satellite, had
// that been among its choices. For the others it's empty. `effort` counts the searches' steps, so
// that a caller who tries many budgets can stop in time without looking at a clock.
pub data Allocation { places: List<Int?>, fits: List<List<Bool>>, effort: Int }

// Checking one site of a proposal takes about as long as this many of packing.stet's steps.
const effort_to_check = 40

// Each site's turn settles for good whether it's served, and if it isn't, where it would fit. It
// sees none of the sites after it.
pub fn Budget.allocate(self) -> Allocation {
  claim result.places.size == @demands.size and result.fits.size == @demands.size
  claim @is_layout(result.places, @demands.size)
  claim every site in 0..@demands.size { @is_served_if_it_can_be(result.places, site) }
  claim every site, place in result.places { (place is not none) == @is_served_at_its_turn(site) }
  claim every site, fits in result.fits {
    if result.places[site] is none { @are_sound(fits, result.places, site) }
  }

  claim every site, fits in result.fits {
    if result.places[site] is none { fits == @fits_at_its_turn(site) }
  }

  var places = List<Int?>(), fits = List<List<Bool>>(), effort = 0
  for site in 0..@demands.size {
    invariant places.size == site and fits.size == site and @is_fair(places)
    invariant places == @after_turns(site)

    // What was found at a site's turn is never gone over again.
    invariant every earlier, found in fits {
      if places[earlier] is none { found == @fits_at_its_turn(earlier) }
    }

    proof first_is_as_fair(self, site + 1, places)
    (after, its_fits, its_effort) = @first(site + 1).take_turn(places)
    prove every earlier, found in fits {
      if places[earlier] is none { @are_sound(found, after, earlier) }
    } by {
      stays_sound(self, @demands.size, found, places, after, earlier)
    }

    prove if after[site] is none { @are_sound(its_fits, after, site) } by {
      stays_sound(self, site + 1, its_fits, after, after, site)
    }

    places = after
    fits.push(its_fits)
    effort += its_effort
  }

  Allocation { places, fits, effort }
}

fn Budget.first(self, count: Int) -> Budget {
  require 0 <= count <= @demands.size

  Budget { ..self, demands: @demands[..count] }
}

// Adds the last site to `places`, which has those ahead of it, and also returns its `fits` and the
// effort. The fits come from the last search that could have placed it, which doesn't know its
// choices. So whatever work is done at the site, that search finds the same room again.
fn Budget.take_turn(self, places: [Int?]) -> (List<Int?>, List<Bool>, Int) {
  proved require places.size + 1 == @demands.size and @is_fair(places)

  claim result.0.size == @demands.size and @is_fair(result.0)
  claim every site, place in places { (result.0[site] is none) == (place is none) }
  claim if result.0[places.size] is none {
    @are_sound(result.1, result.0, places.size)
      and result.1 == @first(places.size).fits_beside(places, @demands[places.size].kbps)
  }

  site = places.size
  var effort = site * effort_to_check
  if packing.propose(@demands, @spare_kbps, places, edit effort) is some(proposal)
      and proposal.get(site) is some(some(choice))
      and @may_replace(proposal, places + [some(choice)])
      and @passes_over_none(proposal) {
    return (proposal, [], effort)
  }

  (ways, ways_effort) = @first(site).ways_in(places, @demands[site].kbps)
  effort += ways_effort
  for choice in @demands[site].choices {
    if ways[choice] is some(way) {
      proof adds_fairly(self, way, choice)
      return (way + [some(choice)], [], effort)
    }
  }

  proof adds_fairly(self, places, none)
  prove every satellite, way in ways {
    @is_sound(way is not none, places + [none], site, satellite)
  } by {
    if way is some(moved) { way_is_sound(self, moved, places + [none], satellite) }
  }

  (places + [none], ways.map(way => way is not none), effort)
}

// For each satellite, places for these sites that leave `kbps` of room on it, if any are found.
// It also returns the effort.
fn Budget.ways_in(self, places: [Int?], kbps: Int) -> (List<List<Int?>?>, Int) {
  proved require places.size == @demands.size and @is_fair(places)

  claim result.0.size == @spare_kbps.size
  claim every satellite, way in result.0 {
    if way is some(moved) {
      moved.size == places.size
        and @rearranges(moved, places, places.size)
        and @is_fair(moved)
        and @kbps_at(moved, places.size, satellite) + kbps <= @spare_kbps[satellite]
    } else {
      @kbps_at(places, places.size, satellite) + kbps > @spare_kbps[satellite]
    }
  }

  var effort = 0
  proposals = packing.make_ways(@demands, @spare_kbps, places, kbps, edit effort)
  ways: List<List<Int?>?> = List.filled_by(@spare_kbps.size, satellite => {
    if @has_room(places, satellite, kbps) { return copy places }
    moved = try proposals[satellite]
    is_way =
      @may_replace(moved, places) and @passes_over_none(moved) and @has_room(moved, satellite, kbps)
    if is_way { moved } else { none }
  })

  checks = 2 + proposals.count(way => way is not none)
  (ways, effort + checks * places.size * effort_to_check)
}

// Moves could open up room for a site that was turned away when its own search missed a fit.
// They're refused, since that site could only have the room by taking it back from others.
fn Budget.passes_over_none(self, places: [Int?]) -> Bool {
  proved require @is_layout(places, @demands.size)

  claim if result {
    every site in 0..@demands.size { @is_served_if_it_can_be(places, site) }
  }

  var room = copy @spare_kbps
  for site, demand in @demands {
    invariant room.size == @spare_kbps.size
      and every at, kbps in room { kbps == @spare_kbps[at] - @kbps_at(places, site, at) }

    if places[site] is some(satellite) {
      room[satellite] -= demand.kbps
    } else if demand.choices.any(choice => room[choice] >= demand.kbps) {
      return false
    }
  }

  true
}

// The same sites are placed, each on one of its choices, and they fit.
fn Budget.may_replace(self, proposal: [Int?], layout: [Int?]) -> Bool {
  proved require layout.size == @demands.size

  claim if result {
    proposal.size == layout.size and @rearranges(proposal, layout, layout.size)
  }

  if proposal.size != layout.size { return false }

  var room = copy @spare_kbps
  for site in 0..layout.size {
    invariant room.size == @spare_kbps.size
      and every at, kbps in room { kbps == @spare_kbps[at] - @kbps_at(proposal, site, at) }

    if (proposal[site] is none) != (layout[site] is none) { return false }
    satellite = proposal[site] else continue
    if not @demands[site].choices.has(satellite) { return false }
    room[satellite] -= @demands[site].kbps
  }

  room.all(kbps => kbps >= 0)
}

fn Budget.has_room(self, places: [Int?], satellite: Int, kbps: Int) -> Bool {
  @load(places, satellite) + kbps <= @spare_kbps[satellite]
}

// The bandwidth that the sites take on a satellite.
pub fn Budget.load(self, places: [Int?], satellite: Int) -> Int {
  claim result == @kbps_at(places, places.size, satellite)

  var total = 0
  for site in 0..places.size {
    if places[site] == some(satellite) { total += @demands[site].kbps }
  }

  total
}

// ## The terms that the claims use

pub spec fn Budget.kbps_at(self, places: [Int?], count: Int, satellite: Int) -> Int {
  claim result >= 0

  if count <= 0 { return 0 }
  last = count - 1
  is_there =
    last < places.size and last < @demands.size and places[last] is some(at) and at == satellite
  @kbps_at(places, last, satellite) + if is_there { @demands[last].kbps } else { 0 }
}

// Of the first `count` sites, those that are placed are on one of their choices, and they all fit.
pub spec fn Budget.is_layout(self, places: [Int?], count: Int) -> Bool {
  0 <= count <= places.size
    and count <= @demands.size
    and (every site in 0..count {
      if places[site] is some(at) { @demands[site].choices.has(at) }
    })
    and every satellite, spare in @spare_kbps { @kbps_at(places, count, satellite) <= spare }
}

pub spec fn Budget.rearranges(self, moved: [Int?], places: [Int?], count: Int) -> Bool {
  @is_layout(moved, count)
    and count <= places.size
    and every site in 0..count { (moved[site] is none) == (places[site] is none) }
}

pub spec fn Budget.leaves_room(self, places: [Int?], site: Int, satellite: Int) -> Bool {
  0 <= site < @demands.size
    and 0 <= satellite < @spare_kbps.size
    and @kbps_at(places, site, satellite) + @demands[site].kbps <= @spare_kbps[satellite]
}

pub spec fn Budget.is_served_if_it_can_be(self, places: [Int?], site: Int) -> Bool {
  0 <= site < places.size
    and site < @demands.size
    and (places[site] is not none
      or every choice in @demands[site].choices { not @leaves_room(places, site, choice) })
}

// The places fit, and no site without one has room beside the sites ahead of it.
spec fn Budget.is_fair(self, places: [Int?]) -> Bool {
  @is_layout(places, places.size)
    and every site in 0..places.size { @is_served_if_it_can_be(places, site) }
}

pub spec fn Budget.is_served_at_its_turn(self, site: Int) -> Bool {
  opaque

  @after_turns(site + 1).get(site) is some(some(_))
}

// The places after the first `count` turns, which is as far as `allocate` has come by then.
spec fn Budget.after_turns(self, count: Int) -> [Int?] {
  if count <= 0 or count > @demands.size { return [] }
  before = @after_turns(count - 1)
  if before.size + 1 != count or not @first(count).is_fair(before) { return [] }
  if not (@first(count).take_turn(before) returns _) { return [] }
  @first(count).take_turn(before).0
}

pub spec fn Budget.fits_at_its_turn(self, site: Int) -> [Bool] {
  opaque

  if site < 0 or site >= @demands.size { return [] }
  @first(site).fits_beside(@after_turns(site), @demands[site].kbps)
}

// On which satellites the search finds `kbps` of room beside these sites.
spec fn Budget.fits_beside(self, places: [Int?], kbps: Int) -> [Bool] {
  if places.size != @demands.size or not @is_fair(places) { return [] }
  if not (@ways_in(places, kbps) returns _) { return [] }
  @ways_in(places, kbps).0.map(way => way is not none)
}

// A fit is real, and isn't on one of the site's own choices, or it would have been placed. For the
// last site, none is missed that takes no moves. For others, a later turn's moves may show one.
pub spec fn Budget.is_sound(self, fits: Bool, places: [Int?], site: Int, satellite: Int) -> Bool {
  if not fits {
    return site + 1 < places.size or not @leaves_room(places, site, satellite)
  }

  if @demands.get(site) is some(demand) and demand.choices.has(satellite) { return false }
  any moved: List<Int?> {
    @rearranges(moved, places, site) and @leaves_room(moved, site, satellite)
  }
}

pub spec fn Budget.are_sound(self, fits: [Bool], places: [Int?], site: Int) -> Bool {
  fits.size == @spare_kbps.size
    and every satellite, fit in fits { @is_sound(fit, places, site, satellite) }
}

// ## Lemmas

proof fn first_is_as_fair(budget: Budget, size: Int, places: [Int?]) {
  require places.size <= size <= budget.demands.size

  claim budget.first(size).is_fair(places) == budget.is_fair(places)
}

// The last site may take room that's left for it, or go without if there's none.
proof fn adds_fairly(budget: Budget, places: [Int?], place: Int?) {
  require places.size + 1 == budget.demands.size and budget.first(places.size).is_fair(places)

  spec ahead = budget.first(places.size)
  spec demand = budget.demands[places.size]

  require if place is some(at) {
    demand.choices.has(at)
      and ahead.kbps_at(places, places.size, at) + demand.kbps <= budget.spare_kbps[at]
  } else {
    every at in demand.choices {
      ahead.kbps_at(places, places.size, at) + demand.kbps > budget.spare_kbps[at]
    }
  }

  claim budget.is_fair(places + [place])
}

proof fn way_is_sound(budget: Budget, moved: [Int?], places: [Int?], satellite: Int) {
  require moved.size + 1 == budget.demands.size and 0 <= satellite < budget.spare_kbps.size

  spec site = moved.size

  require budget.first(site).rearranges(moved, places, site)
  require budget.first(site).kbps_at(moved, site, satellite) + budget.demands[site].kbps
    <= budget.spare_kbps[satellite]
  require not budget.demands[site].choices.has(satellite)

  claim budget.is_sound(true, places, site, satellite)
}

// Later turns add sites and move them, but spoil no fit.
proof fn stays_sound(
  budget: Budget,
  size: Int,
  fits: [Bool],
  places: [Int?],
  later: [Int?],
  site: Int,
) {
  require 0 <= site < places.size <= size <= budget.demands.size
  require budget.first(size).are_sound(fits, places, site)
  require later == places or later.size > places.size
  require every at, place in places { (later[at] is none) == (place is none) }

  claim budget.are_sound(fits, later, site)
}

// Whether a site is served doesn't depend on the sites after it.
pub proof fn turns_agree(a: Budget, b: Budget, count: Int) {
  require 0 < count <= a.demands.size and count <= b.demands.size
  require a.demands[..count] == b.demands[..count] and a.spare_kbps == b.spare_kbps

  claim a.after_turns(count) == b.after_turns(count)
  claim a.is_served_at_its_turn(count - 1) == b.is_served_at_its_turn(count - 1)

  if count > 1 { turns_agree(a, b, count - 1) }
}

// Where a site would fit depends neither on the sites after it, nor on its own choices.
pub proof fn fits_agree(a: Budget, b: Budget, site: Int) {
  require 0 <= site < a.demands.size and site < b.demands.size
  require a.demands[..site] == b.demands[..site] and a.spare_kbps == b.spare_kbps
  require a.demands[site].kbps == b.demands[site].kbps

  claim a.fits_at_its_turn(site) == b.fits_at_its_turn(site)

  if site > 0 { turns_agree(a, b, site) }
}
