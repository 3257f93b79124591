import random
import ./network { Kbps, NeededKbps, Priority, Survey }
import ./order_form { Mbps, Price }
import ./samples { dish, failed_id, form, in_the_north, island_with_tight_school, level, satellite }
import ./sky { Arc, Azimuth, Elevation }

fn named(name: Str, one: Dish) -> Dish { Dish { ..one, site: Site { ..one.site, name } } }

fn clinic(kbps: NeededKbps, found: Survey? = level([:ku])) -> Dish {
  named("Clinic", dish(1, kbps, :critical, found))
}

fn school(kbps: NeededKbps, found: Survey? = level([:ku])) -> Dish {
  named("School", dish(2, kbps, :high, found))
}

fn store(kbps: NeededKbps, found: Survey? = level([:ku])) -> Dish {
  named("Store", dish(3, kbps, :normal, found))
}

fn offer(satellite_id: Int, price: Price, max_mbps: Mbps) -> Offer {
  Offer { satellite_id, price, max_mbps }
}

fn upgrade_of(dishes: [Dish], alternatives: [Satellite], asked: OrderForm = form()) -> Upgrade {
  make(dishes, [satellite(failed_id)] + alternatives, failed_id, asked)
}

// All of an upgrade but its plan.
fn outline(upgrade: Upgrade) -> List<Text> {
  jobs = upgrade.jobs.map(job => {
    part = job.band.map(band => " {band.name}") else ""
    mast = job.short_by.map(degrees => " {degrees}") else ""
    "{job.site.name} for {job.satellite.id}:{part}{mast} at {job.cost}"
  })

  jobs
    + upgrade.purchases.map(one => "{one.mbps} Mbps on {one.satellite.id} at {one.cost}")
    + ["cost {upgrade.cost}"]
    + upgrade.dark.map(dark => "{dark.site.name} is dark for {dark.reason.name}")
    + upgrade.displaced.map(site => "{site.name} is displaced")
}

// The id of each site's satellite, in the plan's order.
fn places(made: Plan) -> List<Int?> {
  made.sites.map(entry => if entry.outcome is :assigned(to) { some(to.satellite_id) } else { none })
}

fn three_sites(price: Price, cover: Priority = :normal) -> Upgrade {
  alternatives = in_the_north([(:ku, 3000), (:ka, 2000)])
  asked = form([offer(2, price, 10)], cover)
  upgrade_of([clinic(3000), school(2000), store(500)], alternatives, asked)
}

test "a job and a purchase together are cheapest" {
  upgrade = three_sites(400)
  expect outline(upgrade) == ["School for 3: ka at 300", "1 Mbps on 2 at 400", "cost 700"]
  expect places(upgrade.plan) == [some(2), some(3), some(2)]
  expect upgrade.plan.satellites[0].satellite.spare_kbps == 4000
  expect upgrade.purchases[0].satellite.spare_kbps == 3000
}

test "at the same cost, capacity is bought in place of a job" {
  expect outline(three_sites(150)) == ["3 Mbps on 2 at 450", "cost 450"]
}

test "nothing is done for a site that isn't wanted, and it isn't called dark" {
  high = three_sites(400, :high)
  expect outline(high) == ["School for 3: ka at 300", "cost 300"]
  expect places(high.plan) == [some(2), some(3), none]

  critical = three_sites(400, :critical)
  expect outline(critical) == ["cost 0"] and places(critical.plan) == [some(2), none, none]
}

test "a site that's assigned today gets a job, to make way for one that can't move" {
  var hidden = level([:ku])
  hidden.horizon.push(Arc { from: 90, to: 270, elevation: 50 })
  alternatives = [satellite(2, 0, [:ku], 2000), satellite(3, 180, [:ka], 2000)]
  upgrade = upgrade_of([clinic(2000), school(2000, hidden)], alternatives)
  expect outline(upgrade) == ["Clinic for 3: ka at 300", "cost 300"]
  expect places(upgrade.plan) == [some(3), some(2)]
}

test "a mast gains no more than it may, and unrecorded sky is never counted on" {
  ridge = [Arc { from: 350, to: 10, elevation: 35 }, Arc { from: 10, to: 350, elevation: 0 }]
  south = [Arc { from: 90, to: 270, elevation: 0 }]
  dishes = [
    clinic(1000, Survey { ..level([:c]), horizon: ridge }),
    school(1000, none),
    store(1000, Survey { ..level([:ku]), horizon: south }),
  ]

  alternatives = [satellite(2, 0, [:ka, :ku], 5000)]
  visits: List<Text> = ["School is dark for visit", "Store is dark for visit"]
  expect outline(upgrade_of(dishes, alternatives))
    == ["Clinic for 2: ku 10.00 at 1300", "cost 1300"] + visits
  expect outline(upgrade_of(dishes, alternatives, OrderForm { ..form(), max_short_by: 9.99 }))
    == ["cost 0", "Clinic is dark for mast"] + visits
}

test "a site that can't be served gets no job, and one that isn't wanted may be displaced" {
  dishes = [clinic(2000, level([:c])), school(1500, level([:c])), store(1000)]
  (alternatives, offers) = (in_the_north([(:ku, 2000)]), [offer(2, 400, 1)])
  expect outline(upgrade_of(dishes, alternatives, form(offers)))
    == ["Clinic for 2: ku at 300", "1 Mbps on 2 at 400", "cost 700", "School is dark for capacity"]
  expect outline(upgrade_of(dishes, alternatives, form(offers, :high)))
    == ["Clinic for 2: ku at 300", "cost 300", "School is dark for capacity", "Store is displaced"]
}

test "a purchase stops at the limit on spare capacity, and only alternatives' offers count" {
  low = Satellite { ..satellite(3, 0, spare_kbps: 0), elevation: 4 }
  alternatives = in_the_north([(:ku, 999_998_500)]) + [low]
  asked = form([offer(1, 1, 10), offer(3, 1, 10), offer(2, 400, 10)])
  expect outline(upgrade_of([clinic(999_999_000), school(1000)], alternatives, asked))
    == ["1 Mbps on 2 at 400", "cost 400", "School is dark for capacity", "School is displaced"]
}

test "with no alternatives every wanted site is dark for capacity, and with no sites none is" {
  expect outline(upgrade_of([clinic(1, none)], [])) == ["cost 0", "Clinic is dark for capacity"]
  expect outline(upgrade_of([], in_the_north([(:ku, 0)]), form([offer(2, 1, 1)]))) == ["cost 0"]
}

test "a visit is the reason if one satellite takes it, and another too tall a mast" {
  east_only = Survey { ..level([:ku]), horizon: [Arc { from: 45, to: 135, elevation: 60 }] }
  expect outline(upgrade_of([clinic(1, east_only)], [satellite(2, 90), satellite(3, 270)]))
    == ["cost 0", "Clinic is dark for visit"]
}

test "sixty sites cost within 5% of the least, whatever unwanted sites follow them" {
  set_time_limit(120s)
  wanted = List.filled_by(60, id => dish(id, [500, 2000][id % 2], :high, level([:ku])))
  others = List.filled_by(30, at => dish(60 + at, 700, :normal, level([:ku, :ka])))
  (alternatives, offers) = (in_the_north([(:ku, 20_000), (:ka, 30_000)]), [offer(2, 400, 100)])
  alone = upgrade_of(wanted, alternatives, form(offers))
  expect not places(alone.plan).has(none) and 14_500 <= alone.cost <= 15_225

  beside = upgrade_of(others + wanted, alternatives, form(offers, :high))
  expect Upgrade { ..beside, plan: alone.plan, displaced: [] } == alone
}

test "a school that's told a mast will do gets one" {
  (dishes, alternatives) = island_with_tight_school(level([:l, :s], 27))
  upgrade = upgrade_of(dishes, alternatives)
  expect upgrade.cost == 1000 and upgrade.dark.is_empty()
}

// ## Against trying every upgrade
// This model follows README.md's rules for upgrades, and calls none of the code that it checks.

const bands_in_order: List<Band> = [:l, :s, :c, :x, :ku, :ka]

type Island { dishes: List<Dish>, alternatives: List<Satellite>, asked: OrderForm }

fn Island.upgrade(self) -> Upgrade { upgrade_of(@dishes, @alternatives, @asked) }

// A dish's id is its turn. Satellite n is at azimuth 10n, and a survey may leave that out.
fn draw_island(edit rng: random.Rng, sites: Int, satellites: Int) -> Island {
  unit = [1, 250, 500][rng.below(3)]
  alternatives = List.filled_by(satellites, at => {
    bands = rng.sample(Band.all[2..], 1 + rng.below(2))
    satellite(at + 2, Azimuth(10 * at), bands, Kbps(rng.below(2500 * sites / satellites)))
  })

  dishes = List.filled_by(sites, id => {
    var horizon = List<Arc>()
    for at in 0..satellites {
      elevation = Elevation(if rng.below(3) == 0 { 24 + rng.below(14) } else { 0 })
      arc = Arc { from: Azimuth(10 * at), to: Azimuth(10 * at + 5), elevation }
      if rng.below(10) > 0 { horizon.push(arc) }
    }

    found = Survey { bands: Set.of(rng.sample(Band.all[2..], 1 + rng.below(2))), horizon }
    kbps = NeededKbps(unit * (1 + rng.below(3000 / unit)))
    dish(id, kbps, Priority.all[3 * id / sites], found)
  })

  var offers = List<Offer>()
  for one in alternatives {
    price = Price(100 * (1 + rng.below(6)))
    if rng.below(3) > 0 {
      offers.push(offer(one.id, price, Mbps(rng.below(2 + sites / 3))))
    }
  }

  mast_cost = Price(100 * (1 + rng.below(10)))
  Island { dishes, alternatives, asked: OrderForm { ..form(offers), mast_cost } }
}

// In these islands the arcs don't meet, and each begins at its satellite.
fn shortfall(found: Survey, to: Satellite) -> Degrees? {
  arc = try found.horizon.first_where(arc => arc.from == to.azimuth)
  max(arc.elevation + 5 - to.elevation, 0)
}

fn works(found: Survey, to: Satellite) -> Bool {
  shortfall(found, to) == some(0) and found.bands.has_any(to.bands)
}

fn after_job(found: Survey, band: Band?, short_by: Degrees?) -> Survey {
  var after = copy found
  if band is some(added) { after.bands.add(added) }
  for edit arc in after.horizon { arc.elevation = max(arc.elevation - (short_by else 0), 0) }
  after
}

fn survey_of(one: Dish) -> Survey { one.survey else panic("each drawn dish has a survey") }

fn Island.job(self, one: Dish, to: Satellite) -> Job? {
  gap = try shortfall(survey_of(one), to)
  if gap > @asked.max_short_by or works(survey_of(one), to) { return none }
  var job = Job { site: one.site, satellite: to, band: none, short_by: none, cost: 0 }
  if not survey_of(one).bands.has_any(to.bands) {
    job.band = bands_in_order.filter(band => to.bands.has(band))[0]
    job.cost += @asked.part_cost
  }

  if gap > 0 {
    (job.short_by, job.cost) = (gap, job.cost + @asked.mast_cost)
  }

  job
}

// The cost and the number of jobs, or none if there's no way.
type Least = (Int, Int)?

// Tries each job or none at each of these sites, and each satellite that then works for it.
fn Island.least(self, sites: [Dish], loads: [Int]) -> Least {
  var purchases = 0
  for at, one in @alternatives {
    mbps = (max(loads[at] - one.spare_kbps, 0) + 999) / 1000
    if mbps == 0 { continue }
    offered = try @asked.offers.first_where(offered => offered.satellite_id == one.id)
    if mbps > offered.max_mbps { return none }
    purchases += mbps * offered.price
  }

  first = sites.first() else return (purchases, 0)
  var ways: List<(Survey, Int)> = [(survey_of(first), 0)]
  for job in @alternatives.filter_map(to => @job(first, to)) {
    ways.push((after_job(survey_of(first), job.band, job.short_by), job.cost))
  }

  var least: Least = none
  for at, to in @alternatives {
    cost = ways.filter(way => works(way.0, to)).map(way => way.1).min() else continue
    var more = copy loads
    more[at] += first.site.needed_kbps
    rest = @least(sites[1..], more) else continue
    total = (rest.0 + cost, rest.1 + Int(cost > 0))
    if least is not some(best) or total < best { least = total }
  }

  least
}

fn Island.entered(self, jobs: [Job], purchases: [Purchase]) -> Plan {
  var after = copy self
  for job in jobs {
    edit one = after.dishes[job.site.id]
    one.survey = after_job(survey_of(one), job.band, job.short_by)
  }

  for one in purchases {
    after.alternatives[one.satellite.id - 2].spare_kbps += 1000 * one.mbps
  }

  plan.make(after.dishes, after.alternatives, failed_id, 5)
}

fn served(made: Plan) -> List<Bool> { places(made).map(place => place is not none) }

// The rules that hold at any size, where every site is wanted.
fn Island.expect_sound(self, upgrade: Upgrade) {
  expect upgrade.plan == @entered(upgrade.jobs, upgrade.purchases)

  turns = upgrade.jobs.map(job => job.site.id)
  expect turns == Set.of(turns).keys().sorted()
  expect upgrade.purchases.map(one => one.satellite.id).is_sorted()

  var total = 0
  for job in upgrade.jobs {
    one = @dishes[job.site.id]
    expect @job(one, @alternatives[job.satellite.id - 2]) == some(job)
    expect places(upgrade.plan)[job.site.id] is some(id)
      and not works(survey_of(one), @alternatives[id - 2])
    total += job.cost
  }

  for one in upgrade.purchases {
    expect @asked.offers.any(
      offered => offered.satellite_id == one.satellite.id
        and 1 <= one.mbps <= offered.max_mbps
        and one.cost == one.mbps * offered.price
    )
    total += one.cost
  }

  expect upgrade.cost == total
  expect upgrade.dark.map(dark => dark.site)
    == @dishes.filter(one => not served(upgrade.plan)[one.site.id]).map(one => one.site)

  (today, after) = (served(@entered([], [])), served(upgrade.plan))
  expect upgrade.displaced
    == @dishes.map(one => one.site).filter(site => today[site.id] and not after[site.id])
  expect total == 0 or after > today
}

test "up to 10 sites on 4 alternatives get the best upgrade that there is" {
  set_time_limit(120s)
  var rng = random.new(1)
  for round in 0..330 {
    sites = if round < 30 { 10 } else { 1 + rng.below(7) }
    satellites = if round < 30 { 4 } else { 1 + rng.below(4) }
    island = draw_island(edit rng, sites, satellites)

    var kept = List<Dish>(), least = (0, 0)
    for one in island.dishes {
      least = island.least(kept + [one], List.filled(satellites, 0)) else continue
      kept.push(one)
    }

    upgrade = island.upgrade()
    island.expect_sound(upgrade)
    expect served(upgrade.plan) == island.dishes.map(one => kept.has(one))
    expect (upgrade.cost, upgrade.jobs.size) == least
  }
}

// ## Beyond the limit of the exact search

// The least that it costs to serve these sites on three alternatives. It keeps the cheapest jobs
// for each pair of loads on the first two, so it's only quick if the bandwidths are round numbers.
fn Island.least_by_loads(self, sites: [Dish]) -> Int? {
  var cheapest = Map.of_pairs([((0, 0), 0)]), total = 0
  most = @alternatives.map(one => @most_kbps(one))
  for one in sites {
    kbps: Int = one.site.needed_kbps
    total += kbps
    var next = Map<(Int, Int), Int>()
    for at, to in @alternatives {
      cost = if works(survey_of(one), to) { 0 } else { (@job(one, to) else continue).cost }
      for (a, b), so_far in cheapest {
        loads = (a + Int(at == 0) * kbps, b + Int(at == 1) * kbps)
        if loads.0 > most[0] or loads.1 > most[1] or total - loads.0 - loads.1 > most[2] {
          continue
        }

        edit least = next.get_or_insert(loads, so_far + cost)
        least = min(least, so_far + cost)
      }
    }

    cheapest = next
  }

  cheapest.filter_map(((a, b), jobs) => jobs + (try @least([], [a, b, total - a - b])).0).min()
}

fn Island.most_kbps(self, one: Satellite) -> Int {
  one.spare_kbps
    + @asked.offers.sum(made => Int(made.satellite_id == one.id) * made.max_mbps * 1000)
}

test "islands of 80 sites cost within 5% of the least" {
  set_time_limit(120s)
  var rng = random.new(each(0..12))
  var island = draw_island(edit rng, 80, 3)
  for edit one in island.dishes { one.site.needed_kbps = one.site.needed_kbps.round_up(500) }

  upgrade = island.upgrade()
  island.expect_sound(upgrade)
  kept = island.dishes.filter(one => served(upgrade.plan)[one.site.id])
  least = island.least_by_loads(kept) else panic("the plan shows that they fit")
  expect least <= upgrade.cost and upgrade.cost * 100 <= least * 105
}

test "beyond the limit, each job and each Mbps is needed, and no promised site is left dark" {
  set_time_limit(120s)
  var rng = random.new(each(0..12))
  (sites, satellites) = (11 + rng.below(40), 2 + rng.below(7))
  island = draw_island(edit rng, sites, satellites)
  upgrade = island.upgrade()
  island.expect_sound(upgrade)
  for job in upgrade.jobs {
    fewer = upgrade.jobs.filter(other => other != job)
    expect served(island.entered(fewer, upgrade.purchases)) < served(upgrade.plan)
  }

  for at in 0..upgrade.purchases.size {
    var less = copy upgrade.purchases
    less[at].mbps -= 1
    expect served(island.entered(upgrade.jobs, less)) < served(upgrade.plan)
  }

  for entry in upgrade.plan.sites {
    :unassigned(reason) = entry.outcome else continue
    for prospect in reason.prospects {
      to = island.alternatives[prospect.satellite_id - 2]
      expect prospect.needs.has(:capacity) or island.job(island.dishes[entry.site.id], to) is none
    }
  }
}

test "sites that aren't wanted have no say" {
  set_time_limit(120s)
  var rng = random.new(each(0..12))
  (sites, satellites) = (6 + rng.below(60), 2 + rng.below(7))
  var island = draw_island(edit rng, sites, satellites)
  island.asked.cover = Priority.all[rng.below(2)]
  whole = island.upgrade()
  expect whole.plan == island.entered(whole.jobs, whole.purchases)

  island.dishes.retain(one => Int(one.site.priority) <= Int(island.asked.cover))
  alone = island.upgrade()
  island.expect_sound(alone)
  expect Upgrade { ..whole, plan: alone.plan, displaced: alone.displaced } == alone
}

test "a plan that loses a site ahead, or only gains one that isn't wanted, isn't a gain" {
  plans = [[3000, 1, 1], [1, 3000, 1], [1, 1, 3000], [1, 1, 1]].map(kbps => {
    dishes = [clinic(NeededKbps(kbps[0])), school(NeededKbps(kbps[1])), store(NeededKbps(kbps[2]))]
    plan.make(dishes, in_the_north([(:ku, 10)]), failed_id, 5)
  })

  expect gains_a_site(plans[0], plans[1], form()) and gains_a_site(plans[2], plans[3], form())
  expect not gains_a_site(plans[1], plans[0], form())
  expect not gains_a_site(plans[3], plans[3], form())
  expect not gains_a_site(plans[2], plans[3], form(cover: :high))
}
