// Values for tests to start from.
import bitset { BitSet }
import ./market { Customer, Link, Supply }
import ./network { Band, Kbps, NeededKbps, Priority, Satellite, Site, Survey }
import ./order_form { Offer, OrderForm }
import ./packing { Demand }
import ./plan { Dish }
import ./sky { Arc, Azimuth, Elevation }

// The satellite that a sample dish uses.
pub const failed_id = 1

// It's 30 degrees up.
pub fn satellite(
  id: Int,
  azimuth: Azimuth = 90,
  bands: [Band] = [:ku],
  spare_kbps: Kbps = 100,
) -> Satellite {
  Satellite { id, name: "Satellite {id}", bands: Set.of(bands), azimuth, elevation: 30, spare_kbps }
}

// Each is due north, and their ids start at 2.
pub fn in_the_north(spare: [(Band, Kbps)]) -> List<Satellite> {
  List.filled_by(spare.size, at => satellite(at + 2, 0, [spare[at].0], spare[at].1))
}

// The whole horizon is recorded, and the hill is to the east.
pub fn survey(bands: [Band] = [:ku], hill: Elevation = 0) -> Survey {
  Survey {
    bands: Set.of(bands),
    horizon: [Arc { from: 0, to: 360, elevation: 0 }, Arc { from: 45, to: 135, elevation: hill }],
  }
}

pub fn level(bands: [Band], elevation: Elevation = 0) -> Survey {
  Survey { bands: Set.of(bands), horizon: [Arc { from: 0, to: 360, elevation }] }
}

pub fn dish(
  id: Int,
  needed_kbps: NeededKbps,
  priority: Priority = :normal,
  found: Survey? = survey(),
) -> Dish {
  site = Site { id, name: "Site {id}", satellite_id: failed_id, priority, needed_kbps }
  Dish { site, survey: found }
}

// The school is the 17th and last site, and only just fits. L, S, C and X have the ids 2 to 5.
pub fn island_with_tight_school(found: Survey?) -> (List<Dish>, List<Satellite>) {
  dishes = List.filled_by(12, id => dish(id, 5000, :high, level([:l, :c, :x])))
    + [dish(12, 1000, :high, level([:s, :c]))]
    + List.filled_by(3, at => dish(13 + at, 7000, :high, level([:l, :c, :x])))
    + [dish(16, 2000, :high, found)]
  (dishes, in_the_north([(:l, 27_000), (:s, 2000), (:c, 25_000), (:x, 30_000)]))
}

pub fn demand(kbps: Int, choices: [Int]) -> Demand { Demand { kbps, choices: copy choices } }

pub fn form(offers: [Offer] = [], cover: Priority = :normal) -> OrderForm {
  OrderForm { margin: 5, cover, part_cost: 300, mast_cost: 1000, max_short_by: 10, offers }
}

// `job_costs` has none for a satellite that's out of reach. No job opens a second satellite.
pub fn customer(kbps: Int, job_costs: [Int?]) -> Customer {
  working: List<Size> =
    List.filled_by(job_costs.size, at => Size(at)).filter(at => job_costs[at] == some(0))
  links = List.filled_by(job_costs.size, at => job_costs[at].map(job_cost => Link {
    job_cost,
    opens: BitSet.of(working + [at]),
  }))

  Customer { kbps, links }
}

pub fn supply(spare_kbps: Int, price: Int = 0, max_mbps: Int = 0) -> Supply {
  Supply { spare_kbps, price, max_mbps }
}
