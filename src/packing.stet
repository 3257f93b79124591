// Proposes a satellite for each site, so that a site with several choices doesn't take the only
// room that another could use. It's only advice, since plan.stet checks each proposal against the
// rules. Here, sites and satellites are known by their positions in the lists that are passed in.

// `choices` has the satellites that work for the site.
pub data Demand { kbps: Int, choices: List<Int> }

// Fitting sites of mixed sizes can take exponential time, so they share this many steps. That's
// enough to try every way for 10 sites on 4 satellites. It isn't a time limit, so that the same
// network always gets the same plan.
const repack_steps = 20_000_000

// `demands` is in order of priority. A site that has been placed may be moved to make room for a
// later one, but is never dropped.
pub fn propose(demands: [Demand], spare_kbps: [Int]) -> List<Int?> {
  claim result.size == demands.size

  var layout = Layout.empty(demands, spare_kbps)
  for site in 0..demands.size {
    var search = Search { is_tried: List.filled(spare_kbps.size, false) }
    if not search.make_room(edit layout, site) {
      layout.repack(site, spare_kbps, repack_steps / demands.size)
    }
  }

  layout.places
}

// A satellite's room is negative while a search is trying to clear it.
type Layout { demands: [Demand], places: List<Int?>, room: List<Int> }

fn Layout.empty(demands: [Demand], spare_kbps: [Int]) -> Layout {
  Layout { demands, places: demands.map(_ => none), room: copy spare_kbps }
}

fn Layout.put(edit self, site: Int, place: Int?) {
  if @places[site] is some(left) { @room[left] += @demands[site].kbps }
  if place is some(joined) { @room[joined] -= @demands[site].kbps }
  @places[site] = place
}

// ## Moving sites aside

// Each satellite is cleared at most once, which keeps a search short. `undo` has each move's site,
// and where that was before.
type Search { is_tried: List<Bool>, undo: List<(Int, Int?)> = [] }

// Places a site, if need be by moving others, which may in turn move others. If it returns false,
// the layout is as it was. Where all sites need the same bandwidth, it finds a way if there's one.
// allow(may-not-terminate): each level marks another satellite as tried.
fn Search.make_room(edit self, edit layout: Layout, site: Int) -> Bool {
  demand = layout.demands[site]
  roomiest = demand.choices.max_by(choice => layout.room[choice]) else return false
  if layout.room[roomiest] >= demand.kbps {
    @move(edit layout, site, roomiest)
    return true
  }

  for satellite in demand.choices {
    if @is_tried[satellite] { continue }
    @is_tried[satellite] = true
    if @squeeze_in(edit layout, site, satellite) { return true }
  }

  false
}

// Puts a site on a full satellite, and moves others off until it fits.
fn Search.squeeze_in(edit self, edit layout: Layout, site: Int, satellite: Int) -> Bool {
  start = @undo.size
  @move(edit layout, site, satellite)
  for other in 0..layout.places.size {
    if other == site or layout.places[other] != some(satellite) { continue }
    before = @undo.size
    @move(edit layout, other, none)
    if not @make_room(edit layout, other) { @roll_back(edit layout, before) }
    if layout.room[satellite] >= 0 { return true }
  }

  @roll_back(edit layout, start)
  false
}

fn Search.move(edit self, edit layout: Layout, site: Int, place: Int?) {
  @undo.push((site, layout.places[site]))
  layout.put(site, place)
}

fn Search.roll_back(edit self, edit layout: Layout, moves_to_keep: Int) {
  while @undo.size > moves_to_keep and @undo.pop() is some((site, place)) {
    layout.put(site, place)
  }
}

// ## Starting afresh

// Changes to any layout that also has `newcomer`, if it finds one. Moving sites aside can miss one,
// since it never comes back to a satellite to try moving other sites instead.
fn Layout.repack(edit self, newcomer: Int, spare_kbps: [Int], steps: Int) {
  if @demands[newcomer].choices.is_empty() or @demands[newcomer].kbps > @room.sum() { return }

  var sites: List<Int> = [newcomer]
  for site, place in @places {
    if place is not none { sites.push(site) }
  }

  // With the hardest sites first, a dead end shows early.
  sites.sort_by(site => (@demands[site].choices.size, -@demands[site].kbps))

  var fresh = Layout.empty(@demands, spare_kbps), steps_left = steps
  if fresh.fit_all(sites, edit steps_left) {
    @places = fresh.places
    @room = fresh.room
  }
}

// Tries each way to add these sites, until one fits or the steps run out.
// allow(may-not-terminate): each level has one site fewer, and sites have a quota.
fn Layout.fit_all(edit self, sites: [Int], edit steps_left: Int) -> Bool {
  site = sites.first() else return true
  demand = @demands[site]
  for satellite in demand.choices {
    if steps_left == 0 { return false }
    steps_left -= 1
    if @room[satellite] < demand.kbps { continue }
    @put(site, satellite)
    if @fit_all(sites[1..], edit steps_left) { return true }
    @put(site, none)
  }

  false
}
