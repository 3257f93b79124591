// What a request for an upgrade says: which sites to cover, and what may be built and bought.
import json { Json }
import ./network { Priority }
import ./sky { Elevation }

pub type Price = Int where 1 <= it <= 100_000_000

pub type Mbps = Int where 0 <= it <= 1_000_000

// `price` is for each Mbps.
pub data Offer is Json { satellite_id: Int, price: Price, max_mbps: Mbps }

// The wanted sites are the affected ones whose priority is `cover` or higher. `max_short_by` is the
// most that a mast can gain.
pub data OrderForm is Json {
  margin: Elevation,
  cover: Priority,
  part_cost: Price,
  mast_cost: Price,
  max_short_by: Elevation,
  offers: List<Offer>,
}
