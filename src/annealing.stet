// Looks for cheap places for a set of sites, where there are too many ways to try them all. It's
// simulated annealing: a random move is kept if it saves money, and sometimes if it loses a little.
//
// Tight fits are seldom one move apart, so a satellite may be overloaded along the way, for a fine.
// The fines rise until the sites fit, and then fall again. The numbers here were tuned on drawn
// islands, against much longer searches.
import random
import ./market { Bill, Market, Supply }
import ./network { kbps_per_mbps }

// Fines and the temperature change after this many moves for each site.
const moves_per_stage = 5

// If a site's fine is this many times the dearest move and it still stays, the fines start again.
const hopeless_fine = 8.0

// Returns the cheapest places that it finds for the sites that `start` serves. If it never gets
// them to fit, it returns those that come closest.
pub fn search(market: Market, start: [Int?], stages: Int, edit rng: random.Rng) -> List<Int?> {
  var walk = Walk.of(market, start) else return copy start
  var best = copy walk.places, best_score = walk.score()
  (hottest, coldest) = (walk.dearest / 10.0, walk.cheapest / 20.0)
  for stage in 0..stages {
    temperature = hottest * (coldest / hottest).pow(F64(stage) / F64(stages))
    var has_fitted = false
    for _ in 0..moves_per_stage * walk.movers.size {
      if not walk.try_move(temperature, edit rng) { continue }
      if walk.overload == 0 { has_fitted = true }
      if walk.score() < best_score { (best, best_score) = (walk.places, walk.score()) }
    }

    walk.adjust_fines(has_fitted)
  }

  var places = copy start
  for at, mover in walk.movers { places[mover.site] = best[at] }

  places
}

// A site that's served. `job_costs` has none for a satellite that's out of its reach.
type Mover { site: Int, kbps: Int, reach: List<Int>, job_costs: List<Int?> }

fn Mover.job_cost(self, satellite: Int) -> Int {
  @job_costs[satellite] else panic("a site is only put on a satellite that's within its reach")
}

fn Mover.draw_satellite(self, edit rng: random.Rng) -> Int { @reach[rng.below(@reach.size)] }

// `fine` is for each kbps of the satellite's load that isn't paid for.
type Carrier { supply: Supply, load: Int = 0, fine: F64 }

fn Carrier.cost(self) -> Int {
  min(@supply.mbps_for(@load), @supply.max_mbps) * @supply.price
}

fn Carrier.overload(self) -> Int { max(@load - @supply.most_kbps(), 0) }

// The least that a load can cost in Mbps and fines. Unlike its price, that falls with each kbps.
fn Carrier.burden(self, load: Int) -> F64 {
  excess = load - @supply.spare_kbps
  if excess <= 0 { return 0.0 }

  mbps = min(excess / kbps_per_mbps, @supply.max_mbps)
  var rest = @fine * F64(excess - mbps * kbps_per_mbps)
  if mbps < @supply.max_mbps { rest = min(rest, F64(@supply.price)) }
  min(F64(mbps * @supply.price) + rest, @fine * F64(excess))
}

// `places` has each mover's satellite. `bill` and `overload` are the totals for those places.
// `cheapest` and `dearest` give the range of what a move can cost.
type Walk {
  movers: List<Mover>,
  places: List<Int> = [],
  carriers: List<Carrier> = [],
  bill: Bill = Bill {},
  overload: Int = 0,
  cheapest: F64,
  dearest: F64,
  mean_kbps: Int,
}

fn Walk.first_fine(self) -> F64 { @dearest / F64(2 * @mean_kbps) }

// Puts each site where its job is cheapest. It's none if there's no money to be saved.
fn Walk.of(market: Market, start: [Int?]) -> Walk? {
  var movers = List<Mover>()
  for site, customer in market.customers {
    if start[site] is none { continue }
    job_costs = customer.links.map(link => link?.job_cost)
    movers.push(Mover { site, kbps: customer.kbps, reach: customer.reach(), job_costs })
  }

  if movers.is_empty() { return none }
  mean_kbps = movers.sum(mover => mover.kbps) / movers.size
  var costs = movers.flat_map(mover => mover.reach.map(at => mover.job_cost(at)))
  for supply in market.supplies {
    costs.extend(
      [1, mean_kbps / kbps_per_mbps].map(mbps => min(mbps, supply.max_mbps) * supply.price)
    )
  }

  costs.retain(cost => cost > 0)
  (cheapest, dearest) = (F64(try costs.min()), F64(try costs.max()))
  var walk = Walk { movers, cheapest, dearest, mean_kbps }
  walk.carriers = market.supplies.map(supply => Carrier { supply, fine: walk.first_fine() })
  for at in 0..walk.movers.size {
    mover = walk.movers[at]
    satellite = mover.reach.min_by(choice => mover.job_cost(choice)) else panic("it's served")
    walk.places.push(satellite)
    walk.tally(at, 1)
  }

  walk
}

fn Walk.score(self) -> (Int, Bill) { (@overload, @bill) }

fn Walk.adjust_fines(edit self, has_fitted: Bool) {
  is_stuck = @carriers.any(
    carrier => carrier.fine * F64(min(carrier.overload(), @mean_kbps)) > hopeless_fine * @dearest
  )
  first_fine = @first_fine()
  for edit carrier in @carriers {
    is_overloaded = carrier.overload() > 0
    if is_stuck and not has_fitted {
      carrier.fine = first_fine
    } else if is_overloaded and not has_fitted
        or not is_overloaded and carrier.burden(carrier.load) < F64(carrier.cost()) {
      carrier.fine *= 1.3
    } else if has_fitted {
      // From here a fine can soon rise again, even after a long time with room to spare.
      carrier.fine = max(carrier.fine * 0.8, first_fine * @cheapest / @dearest / 100.0)
    }
  }
}

// Draws a move, and makes it if it doesn't cost too much. One site moves to any satellite, or it
// takes another's place, and that one moves to where the first was or to any satellite.
fn Walk.try_move(edit self, temperature: F64, edit rng: random.Rng) -> Bool {
  one = rng.below(@movers.size)
  (mover, from) = (@movers[one], @places[one])
  if rng.below(3) == 0 {
    to = mover.draw_satellite(edit rng)
    if to == from { return false }
    rise = F64(mover.job_cost(to) - mover.job_cost(from))
      + @rise(from, -mover.kbps)
      + @rise(to, mover.kbps)
    if not is_worth_it(rise, temperature, edit rng) { return false }
    @move(one, to)
    return true
  }

  other = rng.below(@movers.size)
  (ousted, to) = (@movers[other], @places[other])
  if to == from or mover.job_costs[to] is none { return false }
  onward = if rng.below(2) == 0 { from } else { ousted.draw_satellite(edit rng) }
  if onward == to or ousted.job_costs[onward] is none { return false }

  var rise = F64(mover.job_cost(to) - mover.job_cost(from))
    + F64(ousted.job_cost(onward) - ousted.job_cost(to))
    + @rise(to, mover.kbps - ousted.kbps)
  rise += if onward == from {
    @rise(from, ousted.kbps - mover.kbps)
  } else {
    @rise(from, -mover.kbps) + @rise(onward, ousted.kbps)
  }

  if not is_worth_it(rise, temperature, edit rng) { return false }
  @move(one, to)
  @move(other, onward)
  true
}

// The chance of a loss beyond 20 times the temperature is too small to be worth drawing.
fn is_worth_it(rise: F64, temperature: F64, edit rng: random.Rng) -> Bool {
  rise <= 0.0 or (rise < 20.0 * temperature and rng.float() < (-rise / temperature).exp())
}

// What it would cost to add this much to a satellite's load.
fn Walk.rise(self, satellite: Int, kbps: Int) -> F64 {
  carrier = @carriers[satellite]
  carrier.burden(carrier.load + kbps) - carrier.burden(carrier.load)
}

fn Walk.move(edit self, at: Int, to: Int) {
  @tally(at, -1)
  @places[at] = to
  @tally(at, 1)
}

// Adds a mover to the totals where it is, or with a `sign` of -1, takes it out of them.
fn Walk.tally(edit self, at: Int, sign: Int) {
  job_cost = @movers[at].job_cost(@places[at])
  edit carrier = @carriers[@places[at]]
  (cost, overload) = (carrier.cost(), carrier.overload())
  carrier.load += sign * @movers[at].kbps
  @bill.cost += carrier.cost() - cost + sign * job_cost
  @bill.jobs += sign * Int(job_cost > 0)
  @overload += carrier.overload() - overload
}
