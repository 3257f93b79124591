// What an upgrade can build and buy, and what that costs. As in capacity.stet, sites and satellites
// are known by their positions, and `places` has a satellite for each site that's served.
import bitset { BitSet }
import ./network { kbps_per_mbps }
import ./packing { Demand }

// Up to `max_mbps` can be bought, at `price` each.
pub data Supply { spare_kbps: Int, price: Int, max_mbps: Int }

// How a site gets to a satellite. `job_cost` is 0 if that already works. `opens` has all the
// satellites that work after the job.
pub data Link { job_cost: Int, opens: BitSet }

// `links` has an item for each satellite, which is none if that's out of reach.
pub data Customer { kbps: Int, links: List<Link?> }

// The customers are the wanted sites, in the plan's order.
pub data Market { customers: List<Customer>, supplies: List<Supply> }

// `jobs` has the satellite that each site's job is for, and `mbps` what's bought on each satellite.
pub data Order { jobs: List<Int?>, mbps: List<Int> }

// The cheaper bill is the lesser, and then the one with fewer jobs.
pub data Bill { cost: Int = 0, jobs: Int = 0 }
pub Bill is Ordered

pub fn Bill.with_job(self, job_cost: Int) -> Bill {
  Bill { cost: @cost + job_cost, jobs: @jobs + Int(job_cost > 0) }
}

pub fn Supply.kbps_with(self, mbps: Int) -> Int { @spare_kbps + mbps * kbps_per_mbps }

pub fn Supply.most_kbps(self) -> Int { @kbps_with(@max_mbps) }

// What has to be bought to carry a load, whether or not that much is offered.
pub fn Supply.mbps_for(self, load: Int) -> Int {
  max(load - @spare_kbps, 0).ceil_div(kbps_per_mbps)
}

pub fn Customer.link(self, satellite: Int) -> read Link {
  @links[satellite] else panic("a site is only put on a satellite that's within its reach")
}

// The satellites that work for the site, or would after a job.
pub fn Customer.reach(self) -> List<Int> { positions(@links.size, at => @links[at] is not none) }

// The satellites that work for the site after this job, or with none.
pub fn Customer.choices_after(self, job: Int?) -> List<Int> {
  if job is some(satellite) { return @link(satellite).opens.list().map(at => Int(at)) }
  positions(@links.size, at => @links[at] is some(link) and link.job_cost == 0)
}

fn positions(count: Int, is_kept: fn(Int) -> Bool) -> List<Int> {
  List.filled_by(count, at => at).filter(is_kept)
}

pub fn Market.loads(self, places: [Int?]) -> List<Int> {
  var loads = List.filled(@supplies.size, 0)
  for site, place in places {
    if place is some(satellite) { loads[satellite] += @customers[site].kbps }
  }

  loads
}

pub fn Market.can_carry(self, places: [Int?]) -> Bool {
  loads = @loads(places)
  every at in 0..loads.size { loads[at] <= @supplies[at].most_kbps() }
}

// Just what has to be built and bought for the sites to be in these places, as far as the offers
// go.
pub fn Market.order_for(self, places: [Int?]) -> Order {
  loads = @loads(places)
  Order {
    jobs: List.filled_by(places.size, site => {
      satellite = try places[site]
      if @customers[site].link(satellite).job_cost > 0 { satellite } else { none }
    }),
    mbps: List.filled_by(
      loads.size,
      at => min(@supplies[at].mbps_for(loads[at]), @supplies[at].max_mbps),
    ),
  }
}

pub fn Market.bill(self, order: Order) -> Bill {
  var bill = Bill {}
  for site, job in order.jobs {
    if job is some(satellite) {
      bill = bill.with_job(@customers[site].link(satellite).job_cost)
    }
  }

  for at, mbps in order.mbps { bill.cost += mbps * @supplies[at].price }

  bill
}

// This is far more than 10 sites on 4 satellites can take.
const max_fitting_effort = 500_000_000

// Serves each site in turn, if it fits with any jobs and all that's on offer. Once the effort has
// run out, no site is moved to make room.
pub fn Market.serve_all_that_fit(self) -> List<Int?> {
  demands = @customers.map(customer => Demand { kbps: customer.kbps, choices: customer.reach() })
  most_kbps = @supplies.map(supply => supply.most_kbps())
  var places = List<Int?>(), effort = 0
  for site, demand in demands {
    loads = @loads(places)
    has_room = demand.choices.any(at => loads[at] + demand.kbps <= most_kbps[at])
    if (has_room or effort < max_fitting_effort)
        and packing.propose(demands[..site + 1], most_kbps, places, edit effort) is some(proposal) {
      places = proposal
    } else {
      places.push(none)
    }
  }

  places
}

// ## Trying every way

// This is enough to try every way for 10 sites on 4 satellites. Like the planner's, it isn't a time
// limit, so that the same request always gets the same answer.
const exact_steps = 1_500_000

// The cheapest places for the sites that `start` serves, or none if there are too many ways to try.
pub fn Market.cheapest(self, start: [Int?]) -> List<Int?>? {
  var search = Search {
    market: self,
    reaches: @customers.map(customer => customer.reach()),
    places: copy start,
    loads: List.filled(@supplies.size, 0),
    best: copy start,
    best_bill: @bill(@order_for(start)),
  }

  // With the largest sites first, a dead end shows early.
  sites =
    positions(start.size, site => start[site] is not none).sorted_by(site => -@customers[site].kbps)
  if search.try_all(sites, Bill {}) { search.best } else { none }
}

type Search {
  market: read Market,
  reaches: List<List<Int>>,
  places: List<Int?>,
  loads: List<Int>,
  best: List<Int?>,
  best_bill: Bill,
  steps_left: Int = exact_steps,
}

// Tries each way to add these sites to those that `bill` pays for. It's false if the steps run out.
// allow(may-not-terminate): each level has one site fewer, and sites have a quota.
fn Search.try_all(edit self, sites: [Int], bill: Bill) -> Bool {
  if bill >= @best_bill { return true }
  site = sites.first() else {
    (@best, @best_bill) = (@places, bill)
    return true
  }

  customer = @market.customers[site]
  for at in 0..@reaches[site].size {
    if @steps_left == 0 { return false }
    @steps_left -= 1

    satellite = @reaches[site][at]
    (supply, load) = (@market.supplies[satellite], @loads[satellite])
    mbps = supply.mbps_for(load + customer.kbps)
    if mbps > supply.max_mbps { continue }

    var next = bill.with_job(customer.link(satellite).job_cost)
    next.cost += (mbps - supply.mbps_for(load)) * supply.price
    @places[site] = satellite
    @loads[satellite] = load + customer.kbps
    if not @try_all(sites[1..], next) { return false }
    @loads[satellite] = load
  }

  true
}
