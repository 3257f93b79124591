import random
import ./samples { demand }

fn proposed(demands: [Demand], spare_kbps: [Int], places: [Int?]) -> List<Int?>? {
  var effort = 0
  propose(demands, spare_kbps, places, edit effort)
}

fn ways_made(demands: [Demand], spare_kbps: [Int], places: [Int?], kbps: Int) -> List<List<Int?>?> {
  var effort = 0
  make_ways(demands, spare_kbps, places, kbps, edit effort)
}

// Takes each site's proposal as it comes, with none of capacity.stet's checks.
fn in_turn(demands: [Demand], spare_kbps: [Int]) -> List<Int?> {
  var places = List<Int?>()
  for site in 0..demands.size {
    places = proposed(demands[..site + 1], spare_kbps, places) else (places + [none])
  }

  places
}

test "a site with a choice makes way for one with none" {
  expect in_turn([demand(10, [0, 1]), demand(10, [0]), demand(10, [1])], [10, 10])
    == [some(1), some(0), none]
}

test "several small sites make way for a large one" {
  expect in_turn([demand(3, [0, 1]), demand(3, [0, 1]), demand(10, [0])], [10, 6])
    == [some(1), some(1), some(0)]
}

test "a move can set off a long chain of others" {
  var demands = List.filled_by(49, i => demand(10, [i, i + 1]))
  demands.push(demand(10, [0]))
  expect in_turn(demands, List.filled(50, 10)) == List.filled_by(50, i => some((i + 1) % 50))
}

test "a large site is placed when many small ones have to leave by the same chain of moves" {
  many = each(30, 999)  // Twice the second is as many as the quota allows.
  demands = List.filled(many, demand(1, [1, 2])) + List.filled(many, demand(1, [0, 1]))
  before = List.filled(many, some(1)) + List.filled(many, some(0))
  expect proposed(demands + [demand(many, [0])], [many, many, many], before)
    == some(List.filled(many, some(2)) + List.filled(many, some(1)) + [some(0)])
}

test "a search that can't succeed gives up, and later sites are still served" {
  // The room adds up to enough for the 31st site, but it's in three pieces.
  demands = List.filled(31, demand(10, [0, 1, 2])) + [demand(9, [0, 1, 2])]
  places = in_turn(demands, [109, 109, 109])
  expect places.map(place => place is not none) == List.filled_by(32, site => site != 30)
}

// ## Making way

// The last site wants satellite 0.
fn way_for_last(demands: [Demand], spare_kbps: [Int], places: [Int]) -> List<Int>? {
  ahead = demands[..places.size]
  before = places.map(place => some(place))
  after = try ways_made(ahead, spare_kbps, before, demands[places.size].kbps)[0]
  after.map(place => place else panic("no site is dropped"))
}

test "many sites make way by the same chain of moves" {
  many = each(20, 900)
  demands = List.filled(many, demand(1, [0, 1])) + List.filled(many, demand(1, [1, 2]))
  before = List.filled(many, 0) + List.filled(many, 1)
  spare_kbps = [many, many, many] + List.filled(46, 0)
  expect way_for_last(demands + [demand(many, [])], spare_kbps, before)
    == some(before.map(place => place + 1))
}

// The first 45 satellites are full. The 900 sites on 45 each try those, and then leave by way
// of 46.
test "a search that uses up the steps doesn't stop many sites from making way elsewhere" {
  full = List.filled_by(45, at => at)
  demands = List.filled(45, demand(1, full))
    + List.filled(900, demand(1, full + [45, 46]))
    + List.filled(900, demand(1, [46, 48]))
    + List.filled(100, demand(1, [47, 48]))
  before = full + List.filled(900, 45) + List.filled(900, 46) + List.filled(100, 47)
  spare_kbps = List.filled(45, 1) + [900, 900, 900, 899]
  ways = ways_made(demands, spare_kbps, before.map(place => some(place)), 900)
  expect ways[45] is none and ways[47] is some(way) and not way.has(47)
}

// With this many sites and satellites, there are too few steps to start afresh.
test "a satellite that can't be unloaded enough can still help another to make way" {
  demands =
    [demand(50, [0]), demand(50, [0, 2]), demand(50, [0, 1])] + List.filled(1000, demand(1, [3]))
  before: List<Int> = [0, 0, 1] + List.filled(1000, 3)
  spare_kbps = [100, 100, 1000, 1000] + List.filled(45, 0)
  ways = ways_made(demands, spare_kbps, before.map(place => some(place)), 60)
  expect ways[0] is none and ways[1] is some(way) and way[..3] == [some(0), some(2), some(0)]
}

test "two sites make way by trading places" {
  demands = [demand(7, [0, 1]), demand(4, [0, 1]), demand(6, [])]
  expect way_for_last(demands, [10, 7], [0, 1]) is some([1, 0])
  expect way_for_last(demands, [10, 6], [0, 1]) is none
}

// ## Against trying every way

// Random networks seldom take the longest search, so they wouldn't notice a smaller allowance.
test "the steps are enough to try every way for 10 sites on 4 satellites" {
  expect steps_to_place(10) >= every_way(10, 4)
  expect steps_to_make_way(10, 4) >= every_way(9, 4)
}

fn every_way(sites: Int, satellites: Int) -> Int {
  List.filled_by(sites, depth => satellites.pow(depth + 1)).sum()
}

fn can_all_fit(demands: [Demand], room: [Int]) -> Bool {
  first = demands.first() else return true
  first.choices.any(choice => {
    var left = copy room
    left[choice] -= first.kbps
    left[choice] >= 0 and can_all_fit(demands[1..], left)
  })
}

// A site is served if there's any way to fit it beside the earlier sites that are.
fn best_served(demands: [Demand], spare_kbps: [Int]) -> List<Bool> {
  var kept = List<Demand>(), served = List<Bool>()
  for wanted in demands {
    fits = can_all_fit(kept + [wanted], spare_kbps)
    served.push(fits)
    if fits { kept.push(wanted) }
  }

  served
}

fn expect_best(demands: [Demand], spare_kbps: [Int]) {
  places = in_turn(demands, spare_kbps)
  expect places.map(place => place is not none) == best_served(demands, spare_kbps)

  var room = copy spare_kbps
  for site, place in places {
    satellite = place else continue
    room[satellite] -= demands[site].kbps
    expect demands[site].choices.has(satellite) and room[satellite] >= 0
  }
}

fn some_of_four(edit rng: random.Rng) -> List<Int> {
  var choices = List<Int>()
  for satellite in 0..4 {
    if rng.below(3) > 0 { choices.push(satellite) }
  }

  choices
}

test "sites of one size are served as well as they can be" {
  var rng = random.new(1)
  for _ in 0..500 {
    demands = List.filled_by(10, _ => demand(10, some_of_four(edit rng)))
    expect_best(demands, List.filled_by(4, _ => rng.below(40)))
  }
}

test "a few sites of mixed sizes are served as well as they can be" {
  var rng = random.new(2)
  for _ in 0..500 {
    demands = List.filled_by(10, _ => demand(1 + rng.below(12), some_of_four(edit rng)))
    expect_best(demands, List.filled_by(4, _ => rng.below(25)))
  }
}
