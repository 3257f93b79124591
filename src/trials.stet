// Chooses what an upgrade orders. Places that fit on paper aren't enough, since the planner has to
// find them too, and beyond its limit it may not. So each order is tried on the planner itself.
import random
import ./annealing
import ./capacity { Allocation, Budget }
import ./market { Bill, Market, Order }
import ./packing { Demand }

// The planner's effort in all trials together, which is 5 to 10 seconds' worth. The slowest plans
// take 3,500,000,000 each, and an upgrade needs two of those as well.
const max_effort = 5_000_000_000

// An order is topped up only this often, since each time may lose as many sites as it gains.
const max_top_ups = 20

// One search may end in a poor fit, so there are many, unless that comes to too many sites.
const max_searches = 48
const max_searched_sites = 4_000
const stages_per_search = 1_000

// The order that serves the earliest sites, and then has the least bill, of those that are found.
// It has no idle job, except that in the last resort a job's site may be left out.
pub fn best_order(market: Market, effort: Int = max_effort) -> Order {
  target = market.serve_all_that_fit()
  cheapest = market.cheapest(target)

  var rng = random.new(1)
  places = cheapest else annealing.search(market, target, stages_per_search, edit rng)
  var trials = Trials { market, effort_left: effort }
  first = trials.settle(market.order_for(places))
  if first.has_idle_jobs(market) { return last_resort(market, first) }

  var best = trials.top_up(first)

  // What's left to find is tight fits and savings, which aren't worth as long a wait.
  trials.effort_left -= effort / 3
  trials.search_for_dark_sites(edit best, edit rng)
  if cheapest is none or best.served() != are_served(target) {
    trials.search_again(edit best, target, edit rng)
  }

  trials.trim(edit best)
  best.order
}

// If the effort runs out with jobs still idle, only those at sites with no satellite today are
// kept. Such a site can't end up on one that it could already use.
fn last_resort(market: Market, trial: Trial) -> Order {
  var order = trial.without_idle_jobs(market)
  for site, customer in market.customers {
    if not customer.choices_after(none).is_empty() { order.jobs[site] = none }
  }

  // Some of their sites may now be left out, but one more trial is only made if it's a short one.
  if trial.allocation.effort > max_effort / 4 { return order }
  Trial.of(market, order).without_idle_jobs(market)
}

fn searches_for(sites: Int) -> Int {
  min(max_searches, max_searched_sites.ceil_div(max(sites, 1)))
}

fn are_served(places: [Int?]) -> List<Bool> { places.map(place => place is not none) }

// ## One trial

// An order, and what the planner makes of it.
type Trial { order: Order, bill: Bill, allocation: Allocation }

fn Trial.of(market: Market, order: Order) -> Trial {
  demands = List.filled_by(order.jobs.size, site => {
    customer = market.customers[site]
    Demand { kbps: customer.kbps, choices: customer.choices_after(order.jobs[site]) }
  })

  spare_kbps = List.filled_by(order.mbps.size, at => market.supplies[at].kbps_with(order.mbps[at]))
  Trial { order, bill: market.bill(order), allocation: Budget { demands, spare_kbps }.allocate() }
}

fn Trial.served(self) -> List<Bool> { are_served(@allocation.places) }

// Priority comes before money.
fn Trial.is_beaten_by(self, served: [Bool], bill: Bill) -> Bool {
  served > @served() or (served == @served() and bill < @bill)
}

// A job is idle if its site is left out, or is on a satellite that it could already use.
fn Trial.without_idle_jobs(self, market: Market) -> Order {
  var order = copy @order
  for site, place in @allocation.places {
    is_idle = place is not some(at) or market.customers[site].link(at).job_cost == 0
    if is_idle { order.jobs[site] = none }
  }

  order
}

fn Trial.has_idle_jobs(self, market: Market) -> Bool { @without_idle_jobs(market) != @order }

fn Trial.keep_better(edit self, other: Trial, market: Market) {
  if not other.has_idle_jobs(market) and @is_beaten_by(other.served(), other.bill) { self = other }
}

// The order, with what it would take to also serve sites that were left out.
fn Trial.topped_up(self, market: Market) -> Order {
  places = @with_more_sites(market)
  if places == @allocation.places { return @with_promised_job(market) }

  needed = market.order_for(places)
  Order {
    jobs: List.filled_by(places.size, site => {
      if places[site] == @allocation.places[site] { @order.jobs[site] } else { needed.jobs[site] }
    }),
    mbps: List.filled_by(needed.mbps.size, at => max(needed.mbps[at], @order.mbps[at])),
  }
}

// Puts each site that was left out where it's cheapest, if there's room on offer beside the sites
// ahead. A later site that this crowds out is put elsewhere in the same way.
fn Trial.with_more_sites(self, market: Market) -> List<Int?> {
  var places = copy @allocation.places
  var loads = market.loads(places), loads_ahead = List.filled(market.supplies.size, 0)
  for site, customer in market.customers {
    roomy = customer.reach()
      .filter(at => loads_ahead[at] + customer.kbps <= market.supplies[at].most_kbps())
    if places[site] is not some(kept) or not roomy.has(kept) {
      if places[site] is some(left) { loads[left] -= customer.kbps }
      places[site] = roomy.min_by(at => {
        (supply, load) = (market.supplies[at], loads[at] + customer.kbps)
        mbps = max(supply.mbps_for(load) - max(supply.mbps_for(loads[at]), @order.mbps[at]), 0)
        (load > supply.most_kbps(), customer.link(at).job_cost + mbps * supply.price)
      })

      if places[site] is some(joined) { loads[joined] += customer.kbps }
    }

    if places[site] is some(at) { loads_ahead[at] += customer.kbps }
  }

  places
}

// Adds a job at the first site for which the planner promises room, by moving the sites ahead.
fn Trial.with_promised_job(self, market: Market) -> Order {
  var order = copy @order
  for site, customer in market.customers {
    if @allocation.places[site] is not none { continue }
    promised = customer.reach().filter(at => @allocation.fits[site][at])
    order.jobs[site] = promised.min_by(at => customer.link(at).job_cost) else continue
    break
  }

  order
}

// ## Many trials

// `last_effort` is the last trial's, which is the best guess at the next one's.
type Trials { market: read Market, effort_left: Int, last_effort: Int = 0 }

fn Trials.can_go_on(self) -> Bool { @effort_left >= @last_effort }

fn Trials.run(edit self, order: Order) -> Trial {
  trial = Trial.of(@market, order)
  @last_effort = trial.allocation.effort
  @effort_left -= @last_effort
  trial
}

// Drops idle jobs until there are none, or the effort runs out. Dropping one changes where the
// planner puts other sites, which may leave other jobs idle.
fn Trials.settle(edit self, order: Order) -> Trial {
  var trial = @run(order)
  while trial.has_idle_jobs(@market) and @can_go_on() {
    trial = @run(trial.without_idle_jobs(@market))
  }

  trial
}

fn Trials.offer(edit self, edit best: Trial, order: Order) {
  if order != best.order and @can_go_on() { best.keep_better(@settle(order), @market) }
}

// The best of a trial that has no idle jobs, and those that come of topping it up again and again.
fn Trials.top_up(edit self, first: Trial) -> Trial {
  var best = copy first, trial = copy first
  var tried: List<Order> = [first.order]
  for _ in 0..max_top_ups {
    order = trial.topped_up(@market)
    if tried.has(order) or not @can_go_on() { break }
    tried.push(order)
    trial = @settle(order)
    best.keep_better(trial, @market)
  }

  best
}

// Tries the order for these places, if it would be better were the planner to find them.
fn Trials.offer_places(edit self, edit best: Trial, places: [Int?]) {
  order = @market.order_for(places)
  if not best.is_beaten_by(are_served(places), @market.bill(order)) { return }

  trial = @settle(order)
  if not trial.has_idle_jobs(@market) { best.keep_better(@top_up(trial), @market) }
}

// Annealing finds tight fits that moving sites aside misses. So it tries to fit each site that's
// left out beside the served sites ahead, unless they need more than all the capacity on offer.
fn Trials.search_for_dark_sites(edit self, edit best: Trial, edit rng: random.Rng) {
  all_kbps = @market.supplies.sum(supply => supply.most_kbps())
  var searches_left = searches_for(@market.customers.size) / 2
  for site in 0..@market.customers.size {
    if searches_left == 0 or not @can_go_on() { return }
    if best.allocation.places[site] is not none { continue }

    any_place = @market.customers[site].reach().first() else continue
    var aim = best.allocation.places[..site] + [some(any_place)]
    aim.grow_to(@market.customers.size, none)
    if @market.loads(aim).sum() > all_kbps { continue }

    searches_left -= 1
    places = annealing.search(@market, aim, stages_per_search, edit rng)
    if @market.can_carry(places) { @offer_places(edit best, places) }
  }
}

// The searches take turns to aim at all of `target`, and at serving the same sites for less.
fn Trials.search_again(edit self, edit best: Trial, target: [Int?], edit rng: random.Rng) {
  for search in 1..searches_for(target.size) {
    if not @can_go_on() { return }
    is_short = best.served() < are_served(target)
    aim = if is_short and search % 2 == 0 { copy target } else { copy best.allocation.places }
    @offer_places(edit best, annealing.search(@market, aim, stages_per_search, edit rng))
  }
}

// Tries doing without the whole order, and then without each Mbps and each job, until all are
// needed.
fn Trials.trim(edit self, edit best: Trial) {
  @offer(edit best, @market.order_for(@market.customers.map(_ => none)))
  while @can_go_on() {
    before = copy best.order
    best = @top_up(best)
    for at in 0..before.mbps.size { @trim_purchase(edit best, at) }

    for site in reverse 0..before.jobs.size {
      if best.order.jobs[site] is none { continue }
      var order = copy best.order
      order.jobs[site] = none
      @offer(edit best, order)
    }

    if best.order == before { return }
  }
}

// A purchase may be thousands of Mbps too large, so the cut doubles for as long as that works.
fn Trials.trim_purchase(edit self, edit best: Trial, at: Int) {
  var cut = 1
  while best.order.mbps[at] > 0 {
    var order = copy best.order
    mbps = max(order.mbps[at] - cut, 0)
    order.mbps[at] = mbps
    @offer(edit best, order)

    is_cut = best.order.mbps[at] == mbps
    if not is_cut and cut == 1 { return }
    cut = if is_cut { 2 * cut } else { 1 }
  }
}
