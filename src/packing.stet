// Proposes a satellite for each site, so that a site with several choices doesn't take the only
// room that another could use. It's only advice, since capacity.stet checks each proposal. Here,
// sites and satellites are known by their positions in the lists that are passed in.
//
// There are four searches, each in its own section. They're tried in this order:
//  1. Moving sites aside runs at any size, and is exact if all sites need the same bandwidth.
//  2. Trying every way runs at any size, and is exact unless it runs out of steps.
//  3. Dividing between two sizes runs if 2 ran out of steps, on a small layout of 1 or 2 sizes.
//  4. Trying one or two moves runs on a layout of moderate size, and only in `make_ways`.
//
// At a site's turn, capacity.stet's `take_turn` calls `propose`, which runs 1 to 3 by `Layout.add`.
// If it can't use the answer, it calls `make_ways`, which runs 1 to 4 by `Layout.making_way`.
import bitset { BitSet }

// `choices` has the satellites that work for the site.
pub data Demand { kbps: Int, choices: List<Int> }

// Fitting sites of mixed sizes can take exponential time, so search 2 gets only a share of this
// many steps. That's enough to try every way for 10 sites on 4 satellites, both in `propose` and in
// `make_ways`. It isn't a time limit, so that the same network always gets the same plan.
const every_way_steps = 20_000_000

// `sites` counts the one to be placed and those ahead of it. Later ones mustn't cost it any steps.
fn steps_to_place(sites: Int) -> Int { every_way_steps / sites }

fn steps_to_make_way(sites: Int, satellites: Int) -> Int { every_way_steps / (sites * satellites) }

// Searches 3 and 4 never give up, so they only run on layouts that are within these limits.
// README.md promises them to a plan's first 30 and first 200 sites. A layout in `make_ways` has
// only the sites ahead, so 199 is enough for search 4. Search 3 also runs in `propose`, whose
// layout has the site too, so it needs 30, and in `make_ways` that happens to cover the 31st site.
const few_satellites = 4
const max_sites_of_two_sizes = 30
const max_sites_for_two_moves = 199

// Unloading a satellite takes a search for each site that leaves, and if it fails, the next large
// site starts again. So it stops after this many steps, which lets hundreds leave at the quotas.
const unload_steps = 1_000_000

// Trying a move takes about as long as looking through this many choices.
const steps_to_move = 20

// These weights only go into `effort`, where they make a step take about a nanosecond. They're for
// laying out one site before a search, and for one step of search 2.
const effort_to_lay_out = 3
const effort_to_try_a_place = 3

// ## Which search runs when

// Proposes places that also serve the last of `demands`, where `places` has the sites ahead of it.
// Those that are placed may be moved to make room, but are never dropped. Here and in `make_ways`,
// the steps that were taken are added to `effort`.
pub fn propose(
  demands: [Demand],
  spare_kbps: [Int],
  places: [Int?],
  edit effort: Int,
) -> List<Int?>? {
  site = places.size
  var layout = Layout.of(demands, spare_kbps, places)
  layout.add(site)
  effort += layout.effort
  if layout.places[site] is none { none } else { layout.places }
}

// This leaves out search 4, but a site that it can't place still gets that. `take_turn` goes on to
// `make_ways`, and places the site if a way is made onto any of its choices.
fn Layout.add(edit self, site: Int) {
  if @move_aside_for(site, @no_satellites()) is :placed { return }

  demand = @demands[site]
  if demand.choices.is_empty() or demand.kbps > @room.sum() { return }

  // A large site may need many small ones to leave, which takes a search for each of them.
  is_large = @demands.any(other => other.kbps < demand.kbps)
  if is_large and @unload_for(site) { return }

  @start_afresh([site], @spare_kbps, steps_to_place(@demands.size))
}

// For each satellite on which `places` leaves less than `kbps` of room, proposes other places for
// the same sites that leave enough, if it finds any.
pub fn make_ways(
  demands: [Demand],
  spare_kbps: [Int],
  places: [Int?],
  kbps: Int,
  edit effort: Int,
) -> List<List<Int?>?> {
  start = Layout.of(demands, spare_kbps, places)
  var ways = List<List<Int?>?>.filled(spare_kbps.size, none)
  if kbps > start.room.sum() { return ways }

  // The satellites share their dead ends, so that they don't each search the same full ones. Where
  // all sites need the same bandwidth, that loses nothing.
  var unloading = Unloading { is_dead_end: start.no_satellites() }
  for satellite, spare in spare_kbps {
    if start.room[satellite] >= kbps or spare < kbps { continue }

    // They share the steps too, but one long search doesn't leave the rest with none.
    unloading.steps_left = max(unloading.steps_left, unload_steps / spare_kbps.size)
    layout = start.making_way(satellite, kbps, edit unloading)
    effort += layout.effort
    if layout.room[satellite] >= 0 { ways[satellite] = layout.places }
  }

  ways
}

// A copy with `kbps` reserved on a satellite, whose room is still negative if no way was found.
fn Layout.making_way(self, satellite: Int, kbps: Int, edit unloading: Unloading) -> Layout {
  var layout = @reserving(satellite, kbps)
  known_dead_ends = unloading.is_dead_end
  if not layout.unload(satellite, edit unloading) {
    // If some sites did leave, they could again, to make way on another satellite.
    if layout.places != @places { unloading.is_dead_end = known_dead_ends }

    var left_to_others = copy @spare_kbps
    left_to_others[satellite] -= kbps
    layout.start_afresh([], left_to_others, steps_to_make_way(@demands.size + 1, @room.size))
  }

  if not @is_within_limits(max_sites_for_two_moves) { return layout }
  if layout.room[satellite] >= 0 and layout.passes_over_none() { return layout }

  // The two moves start from where the sites were before the other searches.
  var moved = Layout { ..@reserving(satellite, kbps), effort: layout.effort }
  if moved.fit_by_moving(2) { moved } else { Layout { ..layout, effort: moved.effort } }
}

// Changes to any layout of the placed sites and `newcomers` that fits in `spare_kbps`, if search 2
// or 3 finds one. Moving sites aside can miss one, since it never comes back to a satellite to try
// moving other sites instead.
fn Layout.start_afresh(edit self, newcomers: [Int], spare_kbps: [Int], steps: Int) {
  var sites = copy newcomers
  for site, place in @places {
    if place is not none { sites.push(site) }
    if sites.size > steps { return }  // Each site takes at least one step.
  }

  // With the hardest sites first, a dead end shows early.
  sites.sort_by(site => (@demands[site].choices.size, -@demands[site].kbps))

  if @try_every_way(sites, spare_kbps, steps) is :out_of_steps
      and @is_within_limits(max_sites_of_two_sizes) {
    @divide_between_sizes(sites, spare_kbps)
  }
}

fn Layout.is_within_limits(self, max_sites: Int) -> Bool {
  @demands.size <= max_sites and @spare_kbps.size <= few_satellites
}

// ## Layouts

// A satellite's room is negative while a search is trying to clear it. `tenants` has the sites on
// each satellite, so that a search needn't look through all the rest. `effort` counts the steps
// that have gone into it. An upgrade stops by that count, so changing it can change an answer.
type Layout {
  demands: [Demand],
  spare_kbps: [Int],
  places: List<Int?>,
  room: List<Int>,
  tenants: List<BitSet>,
  effort: Int,
}

// The sites beyond the end of `places` have none.
fn Layout.of(demands: [Demand], spare_kbps: [Int], places: [Int?]) -> Layout {
  var layout = Layout {
    demands,
    spare_kbps,
    places: demands.map(_ => none),
    room: copy spare_kbps,
    tenants: spare_kbps.map(_ => BitSet()),
    effort: demands.size * effort_to_lay_out,
  }

  for site, place in places { layout.put(site, place) }

  layout
}

fn Layout.reserving(self, satellite: Int, kbps: Int) -> Layout {
  var layout = copy self
  layout.room[satellite] -= kbps
  layout
}

fn Layout.put(edit self, site: Int, place: Int?) {
  if @places[site] is some(left) {
    @room[left] += @demands[site].kbps
    @tenants[left].remove(site)
  }

  if place is some(joined) {
    @room[joined] -= @demands[site].kbps
    @tenants[joined].add(site)
  }

  @places[site] = place
}

// capacity.stet refuses places that leave room for a site that was turned away, beside the sites
// ahead of it. Asking here lets a search go on to places that won't be refused.
fn Layout.passes_over_none(edit self) -> Bool {
  @effort += @demands.size * effort_to_lay_out
  var room = copy @spare_kbps
  for site, demand in @demands {
    if @places[site] is some(satellite) {
      room[satellite] -= demand.kbps
    } else if demand.choices.any(choice => room[choice] >= demand.kbps) {
      return false
    }
  }

  true
}

// ## Search 1: moving sites aside

// Places a site without moving others off any satellite that's avoided. If it can't, the places are
// as they were, and it returns the satellites that were avoided or tried.
fn Layout.move_aside_for(edit self, site: Int, take is_avoided: List<Bool>) -> Attempt {
  var search = Search { is_tried: is_avoided }
  has_place = search.make_room(edit self, site)
  @effort += search.steps
  if has_place { :placed } else { :stuck(search.is_tried) }
}

type Attempt = placed | stuck(List<Bool>)

fn Layout.no_satellites(self) -> List<Bool> { List.filled(@room.size, false) }

// Each satellite is cleared at most once, which keeps a search short. `undo` has each move's site,
// and where that was before. `steps` counts its moves, and the choices that it has looked through.
type Search { is_tried: List<Bool>, undo: List<(Int, Int?)> = [], steps: Int = 0 }

// Places a site, if need be by moving others, which may in turn move others. If it returns false,
// the layout is as it was. Where all sites need the same bandwidth, it finds a way if there's one.
// allow(may-not-terminate): each level marks another satellite as tried.
fn Search.make_room(edit self, edit layout: Layout, site: Int) -> Bool {
  demand = layout.demands[site]
  @steps += steps_to_move + demand.choices.size
  roomiest = demand.choices.max_by(choice => layout.room[choice]) else return false
  if layout.room[roomiest] >= demand.kbps {
    @move(edit layout, site, roomiest)
    return true
  }

  for satellite in demand.choices {
    if @is_tried[satellite] { continue }
    @is_tried[satellite] = true
    if @squeeze_in(edit layout, site, satellite) { return true }
  }

  false
}

// Puts a site on a full satellite, and moves others off until it fits.
fn Search.squeeze_in(edit self, edit layout: Layout, site: Int, satellite: Int) -> Bool {
  start = @undo.size
  @move(edit layout, site, satellite)
  var next = 0
  while layout.tenants[satellite].first_from(next) is some(other) {
    next = other + 1
    if other == site or @is_stuck(layout, other) { continue }
    before = @undo.size
    @move(edit layout, other, none)
    if not @make_room(edit layout, other) { @roll_back(edit layout, before) }
    if layout.room[satellite] >= 0 { return true }
  }

  @roll_back(edit layout, start)
  false
}

// In a long search most sites have nowhere left to go, and it's quicker to look than to try.
fn Search.is_stuck(edit self, layout: Layout, site: Int) -> Bool {
  demand = layout.demands[site]
  @steps += demand.choices.size
  demand.choices.all(choice => @is_tried[choice] and layout.room[choice] < demand.kbps)
}

fn Search.move(edit self, edit layout: Layout, site: Int, place: Int?) {
  @undo.push((site, layout.places[site]))
  layout.put(site, place)
}

fn Search.roll_back(edit self, edit layout: Layout, moves_to_keep: Int) {
  while @undo.size > moves_to_keep and @undo.pop() is some((site, place)) {
    layout.put(site, place)
  }
}

// What's carried from unloading one satellite to unloading the next.
type Unloading { is_dead_end: List<Bool>, steps_left: Int = unload_steps }

// Places a site on the first of its choices that can be unloaded enough.
fn Layout.unload_for(edit self, site: Int) -> Bool {
  var unloading = Unloading { is_dead_end: @no_satellites() }
  for satellite in @demands[site].choices {
    @put(site, satellite)
    if @unload(satellite, edit unloading) { return true }
    @put(site, none)
  }

  false
}

// Moves sites off a satellite until its room is no longer negative. If it returns false, some may
// still have moved. One can leave whatever it costs, which is all that sites of one size need.
fn Layout.unload(edit self, satellite: Int, edit unloading: Unloading) -> Bool {
  var is_avoided = copy unloading.is_dead_end
  is_avoided[satellite] = true
  for site in @tenants[satellite].list() {
    // Each site has its own search, so that several can leave by the same chain of moves.
    effort_before = @effort
    @put(site, none)
    if @move_aside_for(site, is_avoided) is :stuck(is_tried) {
      @put(site, satellite)
      is_avoided = is_tried
      continue
    }

    if @room[satellite] >= 0 { return true }
    unloading.steps_left -= @effort - effort_before
    if unloading.steps_left <= 0 { return false }
  }

  // Until now, the satellites that were tried might have had a way out through this one.
  unloading.is_dead_end = is_avoided
  false
}

// ## Search 2: trying every way

type Finding = fits | cannot_fit | out_of_steps

// Changes to a layout of these sites, if it finds one.
fn Layout.try_every_way(edit self, sites: [Int], spare_kbps: [Int], steps: Int) -> Finding {
  var fresh = Layout.of(@demands, spare_kbps, []), steps_left = steps
  fits = fresh.fit_all(sites, edit steps_left)
  @effort += fresh.effort + (steps - steps_left) * effort_to_try_a_place
  if not fits {
    return if steps_left == 0 { :out_of_steps } else { :cannot_fit }
  }

  for site, place in fresh.places { @put(site, place) }

  :fits
}

// Tries each way to add these sites, until one fits or the steps run out.
// allow(may-not-terminate): each level has one site fewer, and sites have a quota.
fn Layout.fit_all(edit self, sites: [Int], edit steps_left: Int) -> Bool {
  site = sites.first() else return true
  demand = @demands[site]
  for satellite in demand.choices {
    if steps_left == 0 { return false }
    steps_left -= 1
    if @room[satellite] < demand.kbps { continue }
    @put(site, satellite)
    if @fit_all(sites[1..], edit steps_left) { return true }
    @put(site, none)
  }

  false
}

// ## Search 3: dividing between two sizes

// Changes to a layout of these sites, if they have one or two sizes and there is one. It tries each
// way to divide the satellites' capacity between the sizes, which can then be fitted separately.
fn Layout.divide_between_sizes(edit self, sites: [Int], spare_kbps: [Int]) {
  sizes = sites.map(site => @demands[site].kbps)
  if Set.of(sizes).size > 2 { return }

  // The rarer size has fewer ways to be spread.
  kbps = sizes.min_by(size => sizes.count(other => other == size)) else return
  rare = sites.filter(site => @demands[site].kbps == kbps)
  common = sites.filter(site => @demands[site].kbps != kbps)

  for counts in spreads(rare.size, spare_kbps.map(spare => spare / kbps)) {
    for_rare = counts.map(count => count * kbps)
    for_common = List.filled_by(spare_kbps.size, at => spare_kbps[at] - for_rare[at])
    common_places = @fit_one_size(common, for_common) else continue
    rare_places = @fit_one_size(rare, for_rare) else continue
    for site in sites { @put(site, rare_places[site] else common_places[site]) }
    return
  }
}

// Every list of counts that add up to `total`, and are each within their limit.
// allow(may-not-terminate): each level has one limit fewer.
fn spreads(total: Int, limits: [Int]) -> List<List<Int>> {
  if total > limits.sum() { return [] }
  limit = limits.first() else return [[]]

  var found = List<List<Int>>()
  for count in 0..=min(total, limit) {
    for rest in spreads(total - count, limits[1..]) { found.push([count] + rest) }
  }

  found
}

// Places for just these sites, which all need the same bandwidth, if there are any.
fn Layout.fit_one_size(edit self, sites: [Int], spare_kbps: [Int]) -> List<Int?>? {
  var alone = Layout.of(@demands, spare_kbps, [])
  fits = sites.all(site => alone.move_aside_for(site, @no_satellites()) is :placed)
  @effort += alone.effort
  if fits { alone.places } else { none }
}

// ## Search 4: trying one or two moves

// Tries each way to end all overloads by moving at most `moves` sites, without passing over any.
// One move may overload another satellite, so two sites can trade places. If it returns false, the
// layout is as it was.
// allow(may-not-terminate): each level has one move fewer.
fn Layout.fit_by_moving(edit self, moves: Int) -> Bool {
  full = @room.find_where(room => room < 0) else return @passes_over_none()
  if @room.count(room => room < 0) > moves { return false }

  for site in @tenants[full].list() {
    demand = @demands[site]
    @effort += demand.choices.size
    for choice in demand.choices {
      is_enough = @room[full] + demand.kbps >= 0 and @room[choice] >= demand.kbps
      if choice == full or (moves == 1 and not is_enough) { continue }
      @effort += steps_to_move
      @put(site, choice)
      if @fit_by_moving(moves - 1) { return true }
      @put(site, full)
    }
  }

  false
}
