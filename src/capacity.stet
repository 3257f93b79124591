// Gives out the satellites' spare capacity. It checks all that packing.stet proposes, so no mistake
// there can break a rule. Here too, sites and satellites are known by their positions.
import ./packing { Demand }

// What the sites need, in order of priority, and what the satellites have.
pub data Budget { demands: List<Demand>, spare_kbps: List<Int> }

// Each site in turn gets a place if any of its choices still has room. A proposal only chooses
// among those.
pub fn Budget.allocate(self) -> List<Int?> {
  proposals = packing.propose(@demands, @spare_kbps)
  var places = List<Int?>()
  for site, demand in @demands {
    open = demand.choices.filter(choice => @has_room(places, site, choice))
    places.push(choose(open, proposals[site]))
  }

  places
}

fn choose(open: [Int], proposal: Int?) -> Int? {
  if proposal is some(satellite) and open.has(satellite) { return satellite }
  open.first()
}

// For each site that has no place, whether it would fit on each satellite beside the placed sites
// ahead of it, if need be with those moved.
pub fn Budget.would_fit(self, places: [Int?]) -> List<List<Bool>> {
  // Each satellite keeps the layout that last made way on it. Going from the last site to the first
  // only takes sites away, so that layout stays valid, and its moves needn't be found again.
  var layouts = List.filled(@spare_kbps.size, copy places)
  var fits = List.filled(@demands.size, List<Bool>())
  for site in reverse 0..@demands.size {
    if places[site] is none { fits[site] = @fits_of(site, places, edit layouts) }
  }

  fits
}

fn Budget.fits_of(self, site: Int, places: [Int?], edit layouts: List<List<Int?>>) -> List<Bool> {
  var fits = List<Bool>(), is_dead_end = List.filled(@spare_kbps.size, false)
  for satellite in 0..@spare_kbps.size {
    // Room on the site's own choices was sought before it was turned away. If that search missed
    // a tight fit, finding it now would leave the site with no place and no need either.
    fits.push(
      @has_room(places, site, satellite)
        or (not @demands[site].choices.has(satellite)
          and @make_way(edit layouts[satellite], site, satellite, edit is_dead_end))
    )
  }

  fits
}

fn Budget.make_way(
  self,
  edit layout: List<Int?>,
  site: Int,
  satellite: Int,
  edit is_dead_end: List<Bool>,
) -> Bool {
  if @has_room(layout, site, satellite) { return true }
  proposal = packing.make_way(@demands, @spare_kbps, layout, site, satellite, edit is_dead_end)
    else return false

  if @may_replace(proposal, layout, site) { layout = proposal }
  @has_room(layout, site, satellite)
}

// Of the first `count` sites, the same ones are placed, each on one of its choices, and they fit.
fn Budget.may_replace(self, proposal: [Int?], layout: [Int?], count: Int) -> Bool {
  if proposal.size < count { return false }

  var room = copy @spare_kbps
  for site in 0..count {
    if (proposal[site] is none) != (layout[site] is none) { return false }
    satellite = proposal[site] else continue
    if not @demands[site].choices.has(satellite) { return false }
    room[satellite] -= @demands[site].kbps
  }

  room.all(kbps => kbps >= 0)
}

fn Budget.has_room(self, places: [Int?], site: Int, satellite: Int) -> Bool {
  @load(places, site, satellite) + @demands[site].kbps <= @spare_kbps[satellite]
}

// The bandwidth that the first `count` sites take on a satellite.
pub fn Budget.load(self, places: [Int?], count: Int, satellite: Int) -> Int {
  var total = 0
  for site in 0..count {
    if places[site] == some(satellite) { total += @demands[site].kbps }
  }

  total
}
