import random
import ./samples { demand }

test "a proposal is refused if it drops, adds or misplaces a site, or overloads a satellite" {
  budget = Budget {
    demands: List.filled(3, Demand { kbps: 10, choices: [0, 1, 2] }),
    spare_kbps: [10, 10, 19, 10],
  }

  layout: List<Int?> = [0, 1, none]
  expect budget.may_replace([2, 0, none], layout)

  wrong: List<List<Int?>> = [[2], [2, none, none], [0, 1, 2], [0, 3, none], [2, 2, none]]
  for proposal in wrong { expect not budget.may_replace(proposal, layout) }
}

test "a proposal is refused if a site that was turned away would have room at its turn" {
  demands = [4, 4, 7, 1].map(kbps => Demand { kbps, choices: [0, 1] })
  budget = Budget { demands, spare_kbps: [9, 7] }
  expect budget.passes_over_none([0, 1, none, 0])
  expect not budget.passes_over_none([0, 0, none, 1])
}

// With few choices among many satellites, room takes long chains of moves, and many are dead ends.
test "a site of the common size is said to fit just where it would be placed after the work" {
  var rng = random.new(5)
  for _ in 0..30 {
    demands = List.filled_by(40, _ => {
      count = rng.below(4)
      Demand { kbps: 10, choices: Set.of(List.filled_by(count, _ => rng.below(12))).keys() }
    })

    budget = Budget { demands, spare_kbps: List.filled_by(12, _ => 5 + rng.below(30)) }
    allocation = budget.allocate()

    var ahead = List<Demand>()
    for site, fits in allocation.fits {
      if allocation.places[site] is not none {
        ahead.push(demands[site])
        continue
      }

      expect fits == List.filled_by(12, satellite => {
        after_work = Budget {
          ..budget,
          demands: ahead + [Demand { kbps: 10, choices: [satellite] }],
        }

        after_work.allocate().places.all(place => place is not none)
      })
    }
  }
}

test "a long search for room counts for far more effort than sites that fit at once" {
  demands = List.filled(31, Demand { kbps: 10, choices: [0, 1, 2] })
  (roomy, tight) = ([110, 110, 110], [109, 109, 109])
  expect 0 < Budget { demands, spare_kbps: roomy }.allocate().effort < 50_000
  expect Budget { demands, spare_kbps: tight }.allocate().effort > 1_000_000
}

// ## Room that takes one or two moves

// The most room that each satellite can be left with, by trying every pair of moves. A site may
// "move" to where it is, so that takes in single moves too.
fn most_room(budget: Budget, places: [Int?]) -> List<Int> {
  var moves = List<(Int, [Int; 4])>()
  for site, place in places {
    from = place else continue
    for to in budget.demands[site].choices {
      var change = [0; 4]
      change[from] += budget.demands[site].kbps
      change[to] -= budget.demands[site].kbps
      moves.push((site, change))
    }
  }

  room = List.filled_by(4, at => budget.spare_kbps[at] - budget.load(places, at))
  var most = copy room
  for later, (site, change) in moves {
    for (other, its_change) in moves[..later] {
      if site != other and every at in 0..4 { room[at] + change[at] + its_change[at] >= 0 } {
        for at in 0..4 {
          most[at] = max(most[at], room[at] + change[at] + its_change[at])
        }
      }
    }
  }

  most
}

test "among 200 sites on 4 satellites, no room is missed that one or two moves would make" {
  set_time_limit(120s)
  has_hospitals = each(false, true)
  var rng = random.new(each(0..15)), spare_kbps = List.filled(4, 0)
  demands = List.filled_by(200, _ => {
    kbps = if has_hospitals and rng.below(10) > 0 { 1 } else { 10 + rng.below(40) }
    home = rng.below(4)
    if rng.below(20) > 0 { spare_kbps[home] += kbps }
    Demand { kbps, choices: [0, 1, 2, 3].filter(at => at == home or rng.below(2) == 0) }
  })

  budget = Budget { demands, spare_kbps }
  whole = budget.allocate()
  for site, demand in demands {
    if whole.places[site] is not none { continue }
    for satellite, room in most_room(budget, budget.first(site + 1).allocate().places) {
      if room >= demand.kbps {
        expect not demand.choices.has(satellite) and whole.fits[site][satellite]
      }
    }
  }
}

// The hospital is too large for satellite 1, but trying it there hides the villages' way out.
test "two villages make way for the 200th site" {
  demands = [demand(500, [0, 1])]
    + List.filled(80, demand(1, [1, 2]))
    + List.filled(118, demand(1, [0, 1]))
    + [demand(1, [0])]
  expect not Budget { demands, spare_kbps: [510, 188, 85, 0] }.allocate().places.has(none)
}

test "if one move would pass over a site that was turned away, another is made instead" {
  demands = [demand(10, [0, 1]), demand(10, [0]), demand(5, [0, 1]), demand(5, [0])]
  expect Budget { demands, spare_kbps: [15, 10] }.take_turn([0, none, 0]).0
    == [some(0), none, some(1), some(0)]
}

// The places are given, as though the search had missed the room for site 1.
test "no move is made for a site that could only have the room of one that was turned away" {
  demands = [demand(10, [0, 1]), demand(10, [0]), demand(10, [0])]
  expect Budget { demands, spare_kbps: [10, 10] }.take_turn([0, none]).0 == [some(0), none, none]
}
