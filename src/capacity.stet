// Gives out the satellites' spare capacity. It checks all that packing.stet proposes, so no mistake
// there can break a rule. Here too, sites and satellites are known by their positions.
import ./packing { Demand }

// What the sites need, in order of priority, and what the satellites have.
pub data Budget { demands: List<Demand>, spare_kbps: List<Int> }

// Each site in turn gets a place if any of its choices still has room. A proposal only chooses
// among those.
pub fn Budget.allocate(self) -> List<Int?> {
  proposals = packing.propose(@demands, @spare_kbps)
  var places = List<Int?>()
  for site, demand in @demands {
    open = demand.choices.filter(choice => @has_room(places, site, choice))
    places.push(choose(open, proposals[site]))
  }

  places
}

fn choose(open: [Int], proposal: Int?) -> Int? {
  if proposal is some(satellite) and open.has(satellite) { return satellite }
  open.first()
}

// For each site that has no place, whether it would fit on each satellite.
pub fn Budget.would_fit(self, places: [Int?]) -> List<List<Bool>> {
  var fits = List.filled(@demands.size, List.filled(@spare_kbps.size, false))
  for site in 0..@demands.size {
    if places[site] is not none { continue }
    for satellite in 0..@spare_kbps.size {
      fits[site][satellite] = @has_room(places, site, satellite)
    }
  }

  fits
}

fn Budget.has_room(self, places: [Int?], site: Int, satellite: Int) -> Bool {
  @load(places, site, satellite) + @demands[site].kbps <= @spare_kbps[satellite]
}

// The bandwidth that the first `count` sites take on a satellite.
pub fn Budget.load(self, places: [Int?], count: Int, satellite: Int) -> Int {
  var total = 0
  for site in 0..count {
    if places[site] == some(satellite) { total += @demands[site].kbps }
  }

  total
}
