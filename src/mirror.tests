// Tests the server against a copy of what was entered. The planner's claims start from the sites
// and satellites that it's given. This checks that it's given what people last entered, and that
// its answer is what they get back.
import json
import random
import ./main { with_server }
import ./matching
import ./network { Band, Priority, Satellite, Site, Survey }
import ./order_form { Offer, OrderForm }
import ./plan { Dish }
import ./samples
import ./scenes { add, admin, satellite_json, site_json, try_move }
import ./sky { Arc, Elevation }
import ./upgrade
import ./work

with main

// Both lists are in order of id.
type Island { satellites: List<Satellite> = [], dishes: List<Dish> = [] }

// It's one of the first `count` multiples of `step`.
fn draw_angle(edit rng: random.Rng, count: Int, step: sky.Degrees) -> sky.Degrees {
  step * rng.below(count)
}

fn draw_bands(edit rng: random.Rng) -> Set<Band> {
  Set.of(List.filled_by(4, _ => Band.all[rng.below(6)]))
}

fn draw_survey(edit rng: random.Rng) -> Survey {
  horizon = List.filled_by(rng.below(6), _ => {
    from = draw_angle(edit rng, 12, 30)
    to = draw_angle(edit rng, 12, 30) + 0.25
    Arc { from, to, elevation: draw_angle(edit rng, 30, 1.01) }
  })

  Survey { bands: draw_bands(edit rng), horizon }
}

// Posts a new row, or else changes every field of the one with this id. Returns the row's id.
fn enter(path: Str, id: Int?, body: Str) -> Int {
  known = id else return add(path, body)
  admin().patch("{path}/{known}", body).int_at("id")
}

fn enter_satellite(edit rng: random.Rng, id: Int?) -> Satellite {
  name = "Satellite {rng.below(1 << 40)}"
  bands = draw_bands(edit rng)
  azimuth = draw_angle(edit rng, 13, 30)
  elevation = draw_angle(edit rng, 50, 1.03)
  spare_kbps = rng.below(150)
  body = satellite_json(name, json.encode(bands), "{azimuth}", "{elevation}", spare_kbps)
  Satellite { id: enter("/satellites", id, body), name, bands, azimuth, elevation, spare_kbps }
}

// Sites use the first two satellites, which are never removed.
fn enter_site(edit rng: random.Rng, id: Int?) -> Site {
  name = "Site {rng.below(1 << 40)}"
  satellite_id = 1 + rng.below(2)
  priority = Priority.all[rng.below(3)]
  needed_kbps = 1 + rng.below(80)
  body = site_json(name, priority.name, needed_kbps, satellite_id)
  Site { id: enter("/sites", id, body), name, satellite_id, priority, needed_kbps }
}

fn Island.change(edit self, edit rng: random.Rng) {
  (satellite, site) = (rng.below(@satellites.size), rng.below(@dishes.size))
  site_id = @dishes[site].site.id
  match rng.below(10) {
    0 => @satellites.push(enter_satellite(edit rng, none))
    1 => @satellites[satellite] = enter_satellite(edit rng, @satellites[satellite].id)
    2 => @dishes[site].site = enter_site(edit rng, site_id)
    3 => {
      expect admin().delete("/sites/{site_id}").status() == 204
      @dishes.remove(site)
      @dishes.push(Dish { site: enter_site(edit rng, none), survey: none })
    }
    4 if satellite >= 2 => {
      expect admin().delete("/satellites/{@satellites[satellite].id}").status() == 204
      @satellites.remove(satellite)
    }
    else => {
      survey = draw_survey(edit rng)
      expect admin().put("/sites/{site_id}/survey", json.encode(survey)).status() == 200
      @dishes[site].survey = survey
    }
  }
}

test "after any changes, the plan, lists and upgrade are those of the network as last entered" {
  var rng = random.new(each(0..4))
  with_server(() => {
    var island = Island {
      satellites: List.filled_by(4, _ => enter_satellite(edit rng, none)),
      dishes: List.filled_by(12, _ => Dish { site: enter_site(edit rng, none), survey: none }),
    }

    for _ in 0..15 {
      for _ in 0..5 { island.change(edit rng) }

      failed_id = 1 + rng.below(2)
      margin = draw_angle(edit rng, 8, 1.25)
      expected = plan.make(island.dishes, island.satellites, failed_id, margin)
      expect admin().get("/satellites/{failed_id}/plan?margin={margin}").body
        == json.encode(expected)
      expect admin().get("/satellites/{failed_id}/work?margin={margin}").body
        == json.encode(work.lists(expected))

      offers =
        island.satellites[1..].map(one => Offer { satellite_id: one.id, price: 400, max_mbps: 1 })
      asked = OrderForm { ..samples.form(offers, Priority.all[rng.below(3)]), margin }
      expect admin().post("/satellites/{failed_id}/upgrade", json.encode(asked)).body
        == json.encode(upgrade.make(island.dishes, island.satellites, failed_id, asked))
    }
  })
}

// The priority and id of each site that a plan assigns, of those that are ahead of this one.
fn Island.served_ahead(self, site: Site, failed_id: Int, margin: Elevation) -> Set<(Int, Int)> {
  served = plan.make(@dishes, @satellites, failed_id, margin).sites
    .filter(entry => entry.outcome is :assigned(_))
    .map(entry => (Int(entry.site.priority), entry.site.id))
  Set.of(served.filter(other => other < (Int(site.priority), site.id)))
}

// Makes a move as an engineer would by hand, and returns "moved" or the code of the refusal.
fn Island.move_by_hand(
  edit self,
  site_at: Int,
  to_at: Int,
  margin: Elevation,
  named_id: Int?,
) -> Text {
  (dish, to) = (@dishes[site_at], @satellites[to_at])
  (from_id, kbps) = (dish.site.satellite_id, dish.site.needed_kbps)
  from_at = @satellites.find_where(one => one.id == from_id) else panic("none has been removed")

  if to.id == from_id { return "already_there" }
  if to.elevation < margin { return "too_low" }
  for need in [matching.Need.visit, :part, :mast] {
    if matching.assess(dish.survey, to, margin, has_room: true).needs.has(need) { return need.name }
  }

  if to.spare_kbps < kbps { return "capacity" }
  if @satellites[from_at].spare_kbps + kbps > 1_000_000_000 { return "over_limit" }

  var after = copy self
  after.dishes[site_at].site.satellite_id = to.id
  after.satellites[from_at].spare_kbps += kbps
  after.satellites[to_at].spare_kbps -= kbps

  failed_id = named_id else from_id
  (had, has) =
    (@served_ahead(dish.site, failed_id, margin), after.served_ahead(dish.site, failed_id, margin))
  if failed_id != to.id and had.difference(has).keys().min() is some(first_loss) {
    if failed_id == from_id or has.difference(had).all(gain => gain > first_loss) {
      return "priority"
    }
  }

  self = after
  "moved"
}

test "any moves have the same answers and effects as moves by hand" {
  names_failed = each(false, true)
  var rng = random.new(each(0..3))
  with_server(() => {
    var island = Island {
      satellites: List.filled_by(4, _ => enter_satellite(edit rng, none)),
      dishes: List.filled_by(12, _ => Dish { site: enter_site(edit rng, none), survey: none }),
    }

    // Half of the sites have open sky, so that they compete for room.
    for at, edit dish in island.dishes {
      survey = if at % 2 == 0 {
        draw_survey(edit rng)
      } else {
        samples.survey(draw_bands(edit rng).keys())
      }

      expect admin().put("/sites/{dish.site.id}/survey", json.encode(survey)).status() == 200
      dish.survey = survey
    }

    var answers = Set<Text>()
    for _ in 0..150 {
      (site_at, to_at, margin) = (rng.below(12), rng.below(4), draw_angle(edit rng, 8, 1.25))
      failed_id: Int? = if names_failed { 1 + rng.below(3) } else { none }
      answer =
        try_move(island.dishes[site_at].site.id, island.satellites[to_at].id, "{margin}", failed_id)
      expect answer == island.move_by_hand(site_at, to_at, margin, failed_id)
      expect admin().get("/satellites").json_at("items") == json.encode(island.satellites)
      expect admin().get("/sites").json_at("items")
        == json.encode(island.dishes.map(dish => dish.site))
      answers.add(answer)
    }

    expect answers.has("moved") and answers.has("priority")
  })
}
