// What the operator knows about its network. A value is checked against its type as it's read.
import json { Json }
import sql { Row }
import ./sky { Arc, Azimuth, Elevation }

pub type Name = Text
  where 1 <= it.char_count() <= 100 and not it.is_blank(),
    "must have 1 to 100 characters, and not be blank"

pub type Band = l | s | c | x | ku | ka
pub Band is Json
pub Band is Row

pub type Bands = Set<Band> where not it.is_empty(), "must have at least one band"

const max_kbps = 1_000_000_000
pub const kbps_per_mbps = 1_000

pub type Kbps = Int where 0 <= it <= max_kbps

// All of a satellite's bands draw on the same spare capacity.
pub data Satellite is Json, Row {
  id: Int,
  name: Name,
  bands: Bands,
  azimuth: Azimuth,
  elevation: Elevation,
  spare_kbps: Kbps,
}

// How many whole Mbps can be added before `spare_kbps` would pass its limit.
pub fn Satellite.mbps_to_limit(self) -> Int { (max_kbps - @spare_kbps) / kbps_per_mbps }

pub fn satellite_with_id(satellites: [Satellite], id: Int) -> Satellite? {
  satellites.first_where(satellite => satellite.id == id)
}

// In the order that capacity is given out.
pub type Priority = critical | high | normal
pub Priority is Json
pub Priority is Row

pub type NeededKbps = Kbps where it > 0

// One dish, which now uses the satellite `satellite_id`.
pub data Site is Json, Row {
  id: Int,
  name: Name,
  satellite_id: Int,
  priority: Priority,
  needed_kbps: NeededKbps,
}

// Sites are served in this order. Within a priority, the older one goes first.
pub fn Site.rank(self) -> (Int, Int) { (Int(@priority), @id) }

// This is enough for a reading at every half degree.
const max_arcs = 720

pub type Horizon = List<Arc> where it.size <= max_arcs

// What an installer found at a site: the bands that its dish can use, and what's around it.
pub data Survey { bands: Bands, horizon: Horizon }
pub Survey is Json { is_saved = true }
