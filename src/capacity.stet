// Gives out the satellites' spare capacity. It checks all that packing.stet proposes, so no mistake
// there can break a rule. Here too, sites and satellites are known by their positions.
import ./packing { Demand }

// What the sites need, in order of priority, and what the satellites have.
pub data Budget { demands: [Demand], spare_kbps: [Int] }
  where (every spare in spare_kbps { spare >= 0 }) and every demand in demands {
    demand.kbps > 0 and every choice in demand.choices { 0 <= choice < spare_kbps.size }
  }

// Each site's turn settles for good whether it's served, and sees none of the sites after it.
pub fn Budget.allocate(self) -> List<Int?> {
  claim result.size == @demands.size and @is_layout(result, result.size)
  claim every site in 0..result.size { @is_served_if_it_can_be(result, site) }
  claim every site, place in result { (place is not none) == @is_served_at_its_turn(site) }

  var places = List<Int?>()
  for site in 0..@demands.size {
    invariant places.size == site and @is_fair(places)
    invariant places == @after_turns(site)

    proof first_is_as_fair(self, site + 1, places)
    places = @first(site + 1).take_turn(places)
  }

  places
}

fn Budget.first(self, count: Int) -> Budget {
  require 0 <= count <= @demands.size

  Budget { ..self, demands: @demands[..count] }
}

// Adds the last site to `places`, which has those ahead of it. If its proposal is refused, it still
// gets any room that takes no moves.
fn Budget.take_turn(self, places: [Int?]) -> List<Int?> {
  proved require places.size + 1 == @demands.size and @is_fair(places)

  claim result.size == @demands.size and @is_fair(result)
  claim every site, place in places { (result[site] is none) == (place is none) }

  site = places.size
  if packing.propose(@demands, @spare_kbps, places) is some(proposal)
      and proposal.size == site + 1
      and @may_replace(proposal, places + [proposal[site]], site + 1)
      and @passes_over_none(proposal) {
    return proposal
  }

  places + [@demands[site].choices.first_where(choice => @has_room(places, site, choice))]
}

// Moves could open up room for a site that was turned away when its own search missed a tight fit.
// They're refused, since that site could only have the room by taking it back from others.
fn Budget.passes_over_none(self, places: [Int?]) -> Bool {
  proved require @is_layout(places, @demands.size)

  claim if result {
    every site in 0..@demands.size { @is_served_if_it_can_be(places, site) }
  }

  var room = copy @spare_kbps
  for site, demand in @demands {
    invariant room.size == @spare_kbps.size
      and every at, kbps in room { kbps == @spare_kbps[at] - @kbps_at(places, site, at) }

    if places[site] is some(satellite) {
      room[satellite] -= demand.kbps
    } else if demand.choices.any(choice => room[choice] >= demand.kbps) {
      return false
    }
  }

  true
}

// For each site that has no place, whether it would fit on each satellite beside the placed sites
// ahead of it, if need be with those moved. `places` is what `allocate` returned.
pub fn Budget.would_fit(self, places: [Int?]) -> List<List<Bool>> {
  proved require @is_layout(places, @demands.size)

  claim result.size == @demands.size
  claim every site, fits in result {
    if places[site] is none { @are_sound(fits, places, site) }
  }

  // Each satellite keeps the layout that last made way on it. Going from the last site to the first
  // only takes sites away, so that layout stays valid, and its moves needn't be found again.
  var layouts = List.filled(@spare_kbps.size, copy places)
  var fits = List.filled(@demands.size, List<Bool>())
  for site in reverse 0..@demands.size {
    invariant every layout in layouts { @rearranges(layout, places, site) }

    if places[site] is none { fits[site] = @fits_of(site, places, edit layouts) }
  }

  fits
}

fn Budget.fits_of(self, site: Int, places: [Int?], edit layouts: List<List<Int?>>) -> List<Bool> {
  proved require 0 <= site < @demands.size and @is_layout(places, site)
  proved require every layout in layouts { @rearranges(layout, places, site) }

  claim layouts.size == old layouts.size
  claim every layout in layouts { @rearranges(layout, places, site) }
  claim @are_sound(result, places, site)

  var fits = List<Bool>(), is_dead_end = List.filled(@spare_kbps.size, false)
  for satellite in 0..@spare_kbps.size {
    invariant layouts.size == old layouts.size and fits.size == satellite
    invariant every layout in layouts { @rearranges(layout, places, site) }

    // Room on the site's own choices was sought before it was turned away. If that search missed
    // a tight fit, finding it now would leave the site with no place and no need either.
    fits.push(
      not @demands[site].choices.has(satellite)
        and (@has_room(places, site, satellite)
          or @make_way(edit layouts[satellite], site, satellite, edit is_dead_end))
    )
  }

  fits
}

fn Budget.make_way(
  self,
  edit layout: List<Int?>,
  site: Int,
  satellite: Int,
  edit is_dead_end: List<Bool>,
) -> Bool {
  if @has_room(layout, site, satellite) { return true }
  up_to_site = @demands[..site + 1]
  proposal =
    packing.make_way(up_to_site, @spare_kbps, layout, satellite, edit is_dead_end) else return false

  if @may_replace(proposal, layout, site) { layout = proposal }
  @has_room(layout, site, satellite)
}

// Of the first `count` sites, the same ones are placed, each on one of its choices, and they fit.
fn Budget.may_replace(self, proposal: [Int?], layout: [Int?], count: Int) -> Bool {
  proved require 0 <= count <= layout.size and count <= @demands.size

  claim if result { @rearranges(proposal, layout, count) }

  if proposal.size < count { return false }

  var room = copy @spare_kbps
  for site in 0..count {
    invariant room.size == @spare_kbps.size
      and every at, kbps in room { kbps == @spare_kbps[at] - @kbps_at(proposal, site, at) }

    if (proposal[site] is none) != (layout[site] is none) { return false }
    satellite = proposal[site] else continue
    if not @demands[site].choices.has(satellite) { return false }
    room[satellite] -= @demands[site].kbps
  }

  room.all(kbps => kbps >= 0)
}

fn Budget.has_room(self, places: [Int?], site: Int, satellite: Int) -> Bool {
  @load(places, site, satellite) + @demands[site].kbps <= @spare_kbps[satellite]
}

// The bandwidth that the first `count` sites take on a satellite.
pub fn Budget.load(self, places: [Int?], count: Int, satellite: Int) -> Int {
  claim result == @kbps_at(places, count, satellite)

  var total = 0
  for site in 0..count {
    if places[site] == some(satellite) { total += @demands[site].kbps }
  }

  total
}

// ## The terms that the claims use

pub spec fn Budget.kbps_at(self, places: [Int?], count: Int, satellite: Int) -> Int {
  claim result >= 0

  if count <= 0 { return 0 }
  last = count - 1
  is_there =
    last < places.size and last < @demands.size and places[last] is some(at) and at == satellite
  @kbps_at(places, last, satellite) + if is_there { @demands[last].kbps } else { 0 }
}

// Of the first `count` sites, those that are placed are on one of their choices, and they all fit.
pub spec fn Budget.is_layout(self, places: [Int?], count: Int) -> Bool {
  0 <= count <= places.size
    and count <= @demands.size
    and (every site in 0..count {
      if places[site] is some(at) { @demands[site].choices.has(at) }
    })
    and every satellite, spare in @spare_kbps { @kbps_at(places, count, satellite) <= spare }
}

pub spec fn Budget.rearranges(self, moved: [Int?], places: [Int?], count: Int) -> Bool {
  @is_layout(moved, count)
    and count <= places.size
    and every site in 0..count { (moved[site] is none) == (places[site] is none) }
}

pub spec fn Budget.leaves_room(self, places: [Int?], site: Int, satellite: Int) -> Bool {
  0 <= site < @demands.size
    and 0 <= satellite < @spare_kbps.size
    and @kbps_at(places, site, satellite) + @demands[site].kbps <= @spare_kbps[satellite]
}

pub spec fn Budget.is_served_if_it_can_be(self, places: [Int?], site: Int) -> Bool {
  0 <= site < places.size
    and site < @demands.size
    and (places[site] is not none
      or every choice in @demands[site].choices { not @leaves_room(places, site, choice) })
}

// The places fit, and no site without one has room beside the sites ahead of it.
spec fn Budget.is_fair(self, places: [Int?]) -> Bool {
  @is_layout(places, places.size)
    and every site in 0..places.size { @is_served_if_it_can_be(places, site) }
}

pub spec fn Budget.is_served_at_its_turn(self, site: Int) -> Bool {
  opaque

  @after_turns(site + 1).get(site) is some(some(_))
}

// The places after the first `count` turns, which is as far as `allocate` has come by then.
spec fn Budget.after_turns(self, count: Int) -> [Int?] {
  if count <= 0 or count > @demands.size { return [] }
  before = @after_turns(count - 1)
  if before.size + 1 != count or not @first(count).is_fair(before) { return [] }
  if not (@first(count).take_turn(before) returns _) { return [] }
  @first(count).take_turn(before)
}

// A fit is real, and none is missed that takes no moves. A site's own choices are left to
// `allocate`.
pub spec fn Budget.is_sound(self, fits: Bool, places: [Int?], site: Int, satellite: Int) -> Bool {
  if @demands.get(site) is some(demand) and demand.choices.has(satellite) { return not fits }
  if not fits { return not @leaves_room(places, site, satellite) }
  any moved: List<Int?> {
    @rearranges(moved, places, site) and @leaves_room(moved, site, satellite)
  }
}

pub spec fn Budget.are_sound(self, fits: [Bool], places: [Int?], site: Int) -> Bool {
  fits.size == @spare_kbps.size
    and every satellite, fit in fits { @is_sound(fit, places, site, satellite) }
}

// ## Lemmas

proof fn first_is_as_fair(budget: Budget, size: Int, places: [Int?]) {
  require places.size <= size <= budget.demands.size

  claim budget.first(size).is_fair(places) == budget.is_fair(places)
}

// Whether a site is served doesn't depend on the sites after it.
pub proof fn turns_agree(a: Budget, b: Budget, count: Int) {
  require 0 < count <= a.demands.size and count <= b.demands.size
  require a.demands[..count] == b.demands[..count] and a.spare_kbps == b.spare_kbps

  claim a.after_turns(count) == b.after_turns(count)
  claim a.is_served_at_its_turn(count - 1) == b.is_served_at_its_turn(count - 1)

  if count > 1 { turns_agree(a, b, count - 1) }
}
