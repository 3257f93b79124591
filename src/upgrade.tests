import ./network { Kbps, NeededKbps, Priority, Survey }
import ./order_form { Mbps, Price }
import ./samples { form, satellite }
import ./sky { Arc, Elevation }

const failed_id = 1

// Each is due north, and their ids start at 2.
fn in_the_north(spare: [(Band, Kbps)]) -> List<Satellite> {
  List.filled_by(spare.size, at => satellite(at + 2, 0, [spare[at].0], spare[at].1))
}

fn level(bands: [Band], elevation: Elevation = 0) -> Survey {
  Survey { bands: Set.of(bands), horizon: [Arc { from: 0, to: 360, elevation }] }
}

fn dish(id: Int, name: Str, priority: Priority, needed_kbps: NeededKbps, found: Survey?) -> Dish {
  Dish { site: Site { id, name, satellite_id: failed_id, priority, needed_kbps }, survey: found }
}

fn clinic(kbps: NeededKbps, found: Survey? = level([:ku])) -> Dish {
  dish(1, "Clinic", :critical, kbps, found)
}

fn school(kbps: NeededKbps, found: Survey? = level([:ku])) -> Dish {
  dish(2, "School", :high, kbps, found)
}

fn store(kbps: NeededKbps, found: Survey? = level([:ku])) -> Dish {
  dish(3, "Store", :normal, kbps, found)
}

fn offer(satellite_id: Int, price: Price, max_mbps: Mbps) -> Offer {
  Offer { satellite_id, price, max_mbps }
}

fn upgrade_of(dishes: [Dish], alternatives: [Satellite], asked: OrderForm = form()) -> Upgrade {
  make(dishes, [satellite(failed_id)] + alternatives, failed_id, asked)
}

// All of an upgrade but its plan.
fn outline(upgrade: Upgrade) -> List<Text> {
  jobs = upgrade.jobs.map(job => {
    part = job.band.map(band => " {band.name}") else ""
    mast = job.short_by.map(degrees => " {degrees}") else ""
    "{job.site.name} for {job.satellite.id}:{part}{mast} at {job.cost}"
  })

  jobs
    + upgrade.purchases.map(one => "{one.mbps} Mbps on {one.satellite.id} at {one.cost}")
    + ["cost {upgrade.cost}"]
    + upgrade.dark.map(dark => "{dark.site.name} is dark for {dark.reason.name}")
    + upgrade.displaced.map(site => "{site.name} is displaced")
}

// The id of each site's satellite, in the plan's order.
fn places(made: Plan) -> List<Int?> {
  made.sites.map(entry => if entry.outcome is :assigned(to) { some(to.satellite_id) } else { none })
}

fn three_sites(price: Price, cover: Priority = :normal) -> Upgrade {
  alternatives = in_the_north([(:ku, 3000), (:ka, 2000)])
  asked = form([offer(2, price, 10)], cover)
  upgrade_of([clinic(3000), school(2000), store(500)], alternatives, asked)
}

test "a job and a purchase together are cheapest" {
  upgrade = three_sites(400)
  expect outline(upgrade) == ["School for 3: ka at 300", "1 Mbps on 2 at 400", "cost 700"]
  expect places(upgrade.plan) == [some(2), some(3), some(2)]
  expect upgrade.plan.satellites[0].satellite.spare_kbps == 4000
  expect upgrade.purchases[0].satellite.spare_kbps == 3000
}

test "at the same cost, capacity is bought in place of a job" {
  expect outline(three_sites(150)) == ["3 Mbps on 2 at 450", "cost 450"]
}

test "nothing is done for a site that isn't wanted, and it isn't called dark" {
  high = three_sites(400, :high)
  expect outline(high) == ["School for 3: ka at 300", "cost 300"]
  expect places(high.plan) == [some(2), some(3), none]

  critical = three_sites(400, :critical)
  expect outline(critical) == ["cost 0"] and places(critical.plan) == [some(2), none, none]
}

test "a site that's assigned today gets a job, to make way for one that can't move" {
  var hidden = level([:ku])
  hidden.horizon.push(Arc { from: 90, to: 270, elevation: 50 })
  alternatives = [satellite(2, 0, [:ku], 2000), satellite(3, 180, [:ka], 2000)]
  upgrade = upgrade_of([clinic(2000), school(2000, hidden)], alternatives)
  expect outline(upgrade) == ["Clinic for 3: ka at 300", "cost 300"]
  expect places(upgrade.plan) == [some(3), some(2)]
}

test "a mast gains no more than it may, and unrecorded sky is never counted on" {
  ridge = [Arc { from: 350, to: 10, elevation: 35 }, Arc { from: 10, to: 350, elevation: 0 }]
  south = [Arc { from: 90, to: 270, elevation: 0 }]
  dishes = [
    clinic(1000, Survey { ..level([:c]), horizon: ridge }),
    school(1000, none),
    store(1000, Survey { ..level([:ku]), horizon: south }),
  ]

  alternatives = [satellite(2, 0, [:ka, :ku], 5000)]
  visits: List<Text> = ["School is dark for visit", "Store is dark for visit"]
  expect outline(upgrade_of(dishes, alternatives))
    == ["Clinic for 2: ku 10.00 at 1300", "cost 1300"] + visits
  expect outline(upgrade_of(dishes, alternatives, OrderForm { ..form(), max_short_by: 9.99 }))
    == ["cost 0", "Clinic is dark for mast"] + visits
}

test "a site that can't be served gets no job, and one that isn't wanted may be displaced" {
  dishes = [clinic(2000, level([:c])), school(1500, level([:c])), store(1000)]
  (alternatives, offers) = (in_the_north([(:ku, 2000)]), [offer(2, 400, 1)])
  expect outline(upgrade_of(dishes, alternatives, form(offers)))
    == ["Clinic for 2: ku at 300", "1 Mbps on 2 at 400", "cost 700", "School is dark for capacity"]
  expect outline(upgrade_of(dishes, alternatives, form(offers, :high)))
    == ["Clinic for 2: ku at 300", "cost 300", "School is dark for capacity", "Store is displaced"]
}

test "a purchase stops at the limit on spare capacity, and only alternatives' offers count" {
  low = Satellite { ..satellite(3, 0, spare_kbps: 0), elevation: 4 }
  alternatives = in_the_north([(:ku, 999_998_500)]) + [low]
  asked = form([offer(1, 1, 10), offer(3, 1, 10), offer(2, 400, 10)])
  expect outline(upgrade_of([clinic(999_999_000), school(1000)], alternatives, asked))
    == ["1 Mbps on 2 at 400", "cost 400", "School is dark for capacity", "School is displaced"]
}

test "with no alternatives every wanted site is dark for capacity, and with no sites none is" {
  expect outline(upgrade_of([clinic(1, none)], [])) == ["cost 0", "Clinic is dark for capacity"]
  expect outline(upgrade_of([], in_the_north([(:ku, 0)]), form([offer(2, 1, 1)]))) == ["cost 0"]
}

test "a visit is the reason if one satellite takes it, and another too tall a mast" {
  east_only = Survey { ..level([:ku]), horizon: [Arc { from: 45, to: 135, elevation: 60 }] }
  expect outline(upgrade_of([clinic(1, east_only)], [satellite(2, 90), satellite(3, 270)]))
    == ["cost 0", "Clinic is dark for visit"]
}
