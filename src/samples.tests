// Values for tests to start from.
import bitset { BitSet }
import ./market { Customer, Link, Supply }
import ./network { Band, Kbps, Priority, Satellite, Survey }
import ./order_form { Offer, OrderForm }
import ./sky { Arc, Azimuth, Elevation }

// It's 30 degrees up.
pub fn satellite(
  id: Int,
  azimuth: Azimuth = 90,
  bands: [Band] = [:ku],
  spare_kbps: Kbps = 100,
) -> Satellite {
  Satellite { id, name: "Satellite {id}", bands: Set.of(bands), azimuth, elevation: 30, spare_kbps }
}

// The whole horizon is recorded, and the hill is to the east.
pub fn survey(bands: [Band] = [:ku], hill: Elevation = 0) -> Survey {
  Survey {
    bands: Set.of(bands),
    horizon: [Arc { from: 0, to: 360, elevation: 0 }, Arc { from: 45, to: 135, elevation: hill }],
  }
}

pub fn form(offers: [Offer] = [], cover: Priority = :normal) -> OrderForm {
  OrderForm { margin: 5, cover, part_cost: 300, mast_cost: 1000, max_short_by: 10, offers }
}

// `job_costs` has none for a satellite that's out of reach. No job opens a second satellite.
pub fn customer(kbps: Int, job_costs: [Int?]) -> Customer {
  working: List<Size> =
    List.filled_by(job_costs.size, at => Size(at)).filter(at => job_costs[at] == some(0))
  links = List.filled_by(job_costs.size, at => job_costs[at].map(job_cost => Link {
    job_cost,
    opens: BitSet.of(working + [at]),
  }))

  Customer { kbps, links }
}

pub fn supply(spare_kbps: Int, price: Int = 0, max_mbps: Int = 0) -> Supply {
  Supply { spare_kbps, price, max_mbps }
}
