import random
import ./network { Kbps, NeededKbps, Priority }
import ./samples {
  dish, failed_id, in_the_north, island_with_tight_school, level, satellite, survey,
}
import ./sky { Arc, Azimuth }
import ./work

// Each site in the plan's order, with its new satellite or its needs.
fn outline(dishes: [Dish], alternatives: [Satellite], margin: Elevation = 5) -> Text {
  plan = make(dishes, [satellite(failed_id)] + alternatives, failed_id, margin)
  plan.sites
    .map(entry => match entry.outcome {
      :assigned(assignment) => "{entry.site.id} to {assignment.satellite_id}"
      :unassigned(reason) => "{entry.site.id} needs {reason.needs.map(need => need.name).join("+")}"
    })
    .join(", ")
}

test "capacity goes by priority and then to the older site, down to the last kbps" {
  dishes = [dish(4, 40), dish(3, 30, :high), dish(2, 40), dish(5, 30, :critical)]
  expect outline(dishes, [satellite(2)]) == "5 to 2, 3 to 2, 2 to 2, 4 needs capacity"
  expect make(dishes, [satellite(2)], failed_id, 5).satellites[0].assigned_kbps == 100
}

test "a site that's too large doesn't hold up the rest" {
  dishes = [dish(1, 101, :critical), dish(2, 100)]
  expect outline(dishes, [satellite(2)]) == "1 needs capacity, 2 to 2"
}

test "two satellites' capacity isn't added up for one site" {
  expect outline([dish(1, 101)], [satellite(2), satellite(3)]) == "1 needs capacity"
}

test "a site on another satellite isn't affected" {
  var elsewhere = dish(1, 10)
  elsewhere.site.satellite_id = 2
  expect outline([elsewhere, dish(2, 10)], [satellite(2)]) == "2 to 2"
}

test "a site that can't move takes no capacity, and has a reason" {
  dishes = [
    dish(1, 100, found: none),
    dish(2, 100, found: survey([:c])),
    dish(3, 100, found: survey(hill: 26)),
    dish(4, 100),
    dish(5, 100, found: survey([:c])),
  ]
  expect outline(dishes, [satellite(2)])
    == "1 needs visit, 2 needs part, 3 needs mast, 4 to 2, 5 needs part+capacity"
}

test "a part for a full satellite isn't advised when a mast would do" {
  full = satellite(2, azimuth: 270, bands: [:c], spare_kbps: 0)
  expect outline([dish(1, 10, found: survey(hill: 26))], [full, satellite(3)]) == "1 needs mast"
}

test "the failed satellite isn't an alternative, and nor is one that's lower than the margin" {
  expect outline([dish(1, 10)], []) == "1 needs capacity"
  expect outline([dish(1, 10)], [satellite(2)], margin: 30) == "1 to 2"
  expect outline([dish(1, 10)], [satellite(2)], margin: 30.01) == "1 needs capacity"
}

test "a priority site behind a hill gets the one satellite that it can see" {
  dishes = [dish(1, 100, :critical), dish(2, 100, :high, survey(hill: 40)), dish(3, 100)]
  expect outline(dishes, [satellite(2, azimuth: 270), satellite(3)])
    == "1 to 3, 2 to 2, 3 needs capacity"
}

// ## Capacity, where the sites ahead could move

fn school(found: Survey? = level([:c])) -> Dish { dish(2, 80, :high, found) }

// Site 1 is a clinic that needs 50, and can use Ku (2), which has 100 spare, or Ka (3).
fn plan_with_clinic(others: [Dish], ka_kbps: Kbps = 60) -> Plan {
  clinic = dish(1, 50, :critical, level([:ku, :ka]))
  make([clinic] + others, in_the_north([(:ku, 100), (:ka, ka_kbps)]), failed_id, 5)
}

// Each site's new satellite, or its prospects.
fn answers(plan: Plan) -> List<Text> {
  plan.sites.map(entry => match entry.outcome {
    :assigned(assignment) => "to {assignment.satellite_id}"
    :unassigned(reason) => reason.prospects
      .map(prospect => "{prospect.satellite_id} {prospect.needs.map(need => need.name).join("+")}")
      .join(", ")
  })
}

// The ids of the sites on the lists visit, part, mast and capacity.
fn listed(plan: Plan) -> List<List<Int>> {
  lists = work.lists(plan)
  [lists.visit, lists.part, lists.mast, lists.capacity].map(list => list.map(item => item.site.id))
}

test "a part alone will do if a site ahead could move aside, down to the last kbps" {
  roomy = plan_with_clinic([school()], ka_kbps: each(60, 50))
  expect answers(roomy) == ["to 2", "2 part, 3 part+capacity"]
  expect roomy.satellites.map(used => used.assigned_kbps) == [50, 0]
  expect listed(roomy) == [[], [2], [], []]

  tight = plan_with_clinic([school()], ka_kbps: 49)
  expect answers(tight) == ["to 2", "2 part+capacity, 3 part+capacity"]
  expect listed(tight) == [[], [2], [], [2]]
}

test "once the part is fitted, the site ahead does move aside" {
  plan = plan_with_clinic([school(level([:c, :ku]))], ka_kbps: each(60, 50))
  expect answers(plan) == ["to 3", "to 2"]
}

test "a mast alone will do if a site ahead could move aside" {
  plan = plan_with_clinic([school(level([:ku], 27))])
  expect answers(plan) == ["to 2", "2 mast, 3 part+mast+capacity"]
  expect plan.sites[1].outcome is :unassigned(reason)
    and reason.prospects.all(prospect => prospect.short_by == some(2))
  expect listed(plan) == [[], [], [2], []]
}

test "a visit alone will do if a site ahead could move aside" {
  plan = plan_with_clinic([school(none)])
  expect answers(plan) == ["to 2", "2 visit, 3 visit+capacity"]
  expect listed(plan) == [[2], [], [], []]
}

test "a later site doesn't count, even if it's assigned the room" {
  store = dish(3, 60, :normal, level([:ka]))
  expect answers(plan_with_clinic([school(), store])) == ["to 2", "2 part, 3 part+capacity", "to 3"]
}

test "two sites that want the same room are each judged alone" {
  wharf = dish(3, 80, :high, level([:c]))
  expect answers(plan_with_clinic([school(), wharf]))
    == ["to 2", "2 part, 3 part+capacity", "2 part, 3 part+capacity"]
}

test "room that takes a chain of moves counts too" {
  dishes = [
    dish(1, 100, :critical, level([:ku, :ka])),
    dish(2, 100, :critical, level([:ka, :x])),
    dish(3, 100, :high, level([:c])),
  ]
  plan = make(dishes, in_the_north([(:ku, 100), (:ka, 100), (:x, 100)]), failed_id, 5)
  expect answers(plan) == ["to 2", "to 3", "2 part, 3 part, 4 part"]
}

test "capacity on one satellite comes before a part for another" {
  dishes = [dish(1, 100, :critical, level([:ku])), dish(2, 100, :high, level([:ku]))]
  plan = make(dishes, in_the_north([(:ku, 100), (:ka, 100)]), failed_id, 5)
  expect answers(plan) == ["to 2", "2 capacity, 3 part"]
  expect listed(plan) == [[], [], [], [2]]
}

// ## Beyond the limit of the exact search

test "a part alone will do if sixty sites ahead could move aside, and then they do" {
  clinics = List.filled_by(60, id => dish(id, 500 + id % 2 * 500, :critical, level([:ku, :ka])))
  alternatives = in_the_north([(:ku, 100_000), (:ka, 60_000)])
  before = make(clinics + [dish(60, 100_000, :high, level([:c]))], alternatives, failed_id, 5)
  expect answers(before)[60] == "2 part, 3 part+capacity"

  after = make(clinics + [dish(60, 100_000, :high, level([:c, :ku]))], alternatives, failed_id, 5)
  expect answers(after) == List<Text>.filled(60, "to 3") + ["to 2"]
}

fn plan_with_tight_school(found: Survey?, later: [Dish] = []) -> Plan {
  (dishes, alternatives) = island_with_tight_school(found)
  make(dishes + later, alternatives, failed_id, 5)
}

test "a school that's told a mast will do is assigned once it's built, whatever sites follow" {
  sizes: List<NeededKbps> = [100, 1000, 2000]
  later = List.filled_by(each(0, 30), at => dish(17 + at, sizes[at % 3], :normal, level([
    :l,
    :s,
    :c,
    :x,
  ])))

  before = plan_with_tight_school(level([:l, :s], 27), later)
  expect before.sites[..16].all(entry => entry.outcome is :assigned(_))
  expect answers(before)[16]
    == "3 mast, 2 mast+capacity, 4 part+mast+capacity, 5 part+mast+capacity"
  expect before.sites[16].outcome is :unassigned(reason) and reason.prospects[0].short_by == some(2)

  after = plan_with_tight_school(level([:l, :s], 25), later)
  expect after.sites[..16].all(entry => entry.outcome is :assigned(_))
  expect answers(after)[16] == "to 3"
}

test "a school that's told a visit will do is assigned after it, whatever other bands are found" {
  expect answers(plan_with_tight_school(none))[16]
    == "3 visit, 2 visit+capacity, 4 visit+capacity, 5 visit+capacity"

  found = each(level([:s]), level([:l, :s]), level([:l, :s, :c, :x]))
  expect answers(plan_with_tight_school(found))[16] == "to 3"
}

test "moves that are made for a store don't change a hospital's prospects" {
  sizes: List<NeededKbps> = [39, 24, 21, 35, 25, 21, 40, 37, 30, 40, 21, 17, 11, 28, 42]
  clinics = List.filled_by(sizes.size, id => dish(id, sizes[id], :critical, level(offered_bands)))
  hospital = dish(15, 15, :critical, level([:c]))
  store = dish(16, 15, :normal, level([:l]))
  alternatives = in_the_north([(:ku, 75), (:ka, 94), (:x, 79), (:s, 133), (:l, 65)])
  expect answers(make(clinics + [hospital, store], alternatives, failed_id, 5))[15]
    == answers(make(clinics + [hospital], alternatives, failed_id, 5))[15]
}

// ## Against models of the rule for capacity

// These islands' satellites each have a band of their own, and their horizons are level.
const offered_bands: List<Band> = [:ku, :ka, :x, :s, :l]

fn draw_satellites(edit rng: random.Rng, count: Int, kbps_below: Int) -> List<Satellite> {
  in_the_north(offered_bands[..count].map(band => (band, Kbps(rng.below(kbps_below)))))
}

fn draw_dish(edit rng: random.Rng, id: Int, kbps: NeededKbps) -> Dish {
  bands: List<Band> = [:c] + offered_bands.filter(_ => rng.below(2) == 0)
  found: Survey? = match rng.below(10) {
    0 => none
    1 => level(bands, 27)
    2 => level([:c])
    else => level(bands)
  }

  dish(id, kbps, Priority.all[rng.below(3)], found)
}

// An assigned site, and the positions of the satellites that it may be put on.
type Tenant { kbps: Int, usable: List<Int> }

fn as_tenant(assigned: Dish, satellite_count: Int) -> Tenant {
  found = assigned.survey else panic("an assigned site has a survey")
  usable =
    List.filled_by(satellite_count, at => at).filter(at => found.bands.has(offered_bands[at]))
  Tenant { kbps: assigned.site.needed_kbps, usable }
}

// A prospect lists capacity exactly when the model can't fit the site on that satellite beside the
// assigned sites ahead of it. A dish's id is its position.
fn expect_exact(dishes: [Dish], alternatives: [Satellite], model: fn([Tenant], [Int]) -> Bool) {
  spare: List<Int> = alternatives.map(offered => offered.spare_kbps)
  var ahead = List<Tenant>()
  for entry in make(dishes, alternatives, failed_id, 5).sites {
    :unassigned(reason) = entry.outcome else {
      ahead.push(as_tenant(dishes[entry.site.id], alternatives.size))
      continue
    }

    for at, offered in alternatives {
      fits = model(ahead + [Tenant { kbps: entry.site.needed_kbps, usable: [at] }], spare)
      prospects = reason.prospects.filter(prospect => prospect.satellite_id == offered.id)
      expect prospects.map(prospect => prospect.needs.has(:capacity)) == [not fits]
    }
  }
}

fn fits_some_way(tenants: [Tenant], room: [Int]) -> Bool {
  last = tenants.last() else return true
  last.usable.any(at => {
    var left = copy room
    left[at] -= last.kbps
    left[at] >= 0 and fits_some_way(tenants[..tenants.size - 1], left)
  })
}

// By Hall's theorem, sites of one size fit unless some group of satellites has fewer seats than
// there are sites that can go nowhere else.
fn has_enough_seats(tenants: [Tenant], spare: [Int]) -> Bool {
  for bits in 0..(1 << spare.size) {
    group = List.filled_by(spare.size, at => at).filter(at => ((bits >> at) & 1) == 1)
    confined = tenants.count(tenant => tenant.usable.all(at => group.has(at)))
    if confined > group.sum(at => spare[at] / tenants[0].kbps) { return false }
  }

  true
}

test "capacity is listed exactly when there's no fit, for up to 10 sites on 4 alternatives" {
  var rng = random.new(3)
  for _ in 0..2000 {
    dishes = List.filled_by(10, id => {
      kbps = 1 + rng.below(12)
      draw_dish(edit rng, id, kbps)
    })

    count = 2 + rng.below(3)
    expect_exact(dishes, draw_satellites(edit rng, count, 25), fits_some_way)
  }
}

test "capacity is listed exactly when there's no fit, for many sites of one size" {
  var rng = random.new(4)
  for _ in 0..100 {
    dishes = List.filled_by(80, id => draw_dish(edit rng, id, 10))
    expect_exact(dishes, draw_satellites(edit rng, 5, 200), has_enough_seats)
  }
}

// Answers as `fits_some_way` does, but sooner. Sites of a few sizes often leave the same room, and
// that's only tried once.
fn fits_with_few_sizes(tenants: [Tenant], spare: [Int]) -> Bool {
  var dead_ends = Set<(Int, List<Int>)>()
  fits_avoiding(tenants, spare, edit dead_ends)
}

fn fits_avoiding(tenants: [Tenant], room: [Int], edit dead_ends: Set<(Int, List<Int>)>) -> Bool {
  last = tenants.last() else return true
  if not dead_ends.add((tenants.size, copy room)) { return false }
  for at in last.usable {
    var left = copy room
    left[at] -= last.kbps
    if left[at] >= 0 and fits_avoiding(tenants[..tenants.size - 1], left, edit dead_ends) {
      return true
    }
  }

  false
}

test "capacity is listed exactly when there's no fit, for 30 sites of two sizes on 4 alternatives" {
  var rng = random.new(each(0..60))
  sizes = [2 + rng.below(3), 5 + rng.below(3)]
  var spare = List.filled_by(min(4, 2 + rng.below(6)), _ => rng.below(2))
  dishes = List.filled_by(30, id => {
    kbps = sizes[rng.below(2)]
    if rng.below(6) == 0 { return draw_dish(edit rng, id, kbps) }
    spare[rng.below(spare.size)] += kbps
    dish(
      id,
      kbps,
      Priority.all[rng.below(3)],
      level([:c] + offered_bands.filter(_ => rng.below(8) > 0)),
    )
  })

  offers = List.filled_by(spare.size, at => (offered_bands[at], Kbps(spare[at])))
  expect_exact(dishes, in_the_north(offers), fits_with_few_sizes)
}

// ## Later sites

// Their ids start at 2, and each is in its own direction.
fn around_the_sky(spare: [Kbps]) -> List<Satellite> {
  List.filled_by(spare.size, at => satellite(at + 2, Azimuth(at * 10), spare_kbps: spare[at]))
}

fn are_assigned(dishes: [Dish], alternatives: [Satellite]) -> List<Bool> {
  make(dishes, alternatives, failed_id, 5).sites.map(entry => entry.outcome is :assigned(_))
}

// If the search's steps were shared among all sites, the last clinic would lose its room to stores.
test "critical sites that only just fit still do when many normal ones are added" {
  sizes: List<NeededKbps> = [24, 49, 23, 26, 44, 23, 30, 20, 30, 14, 37, 21]
  clinics = List.filled_by(sizes.size, id => dish(id, sizes[id], :critical))
  stores = List.filled_by(each(0, 200), at => dish(100 + at, 1))
  expect are_assigned(clinics + stores, around_the_sky([76, 82, 64, 49, 70]))
    == List.filled(clinics.size, true) + List.filled(stores.size, false)
}

test "a critical site that only lacks a part isn't told to buy capacity when normal ones are added" {
  sizes: List<NeededKbps> = [33, 39, 34, 22, 29, 13, 36, 25, 28]
  clinics = List.filled_by(sizes.size, id => dish(id, sizes[id], :critical))
  hospital = dish(9, 29, :critical, survey([:c]))
  hotels = List.filled_by(each(0, 1990), at => dish(100 + at, 1000))
  plan = make(clinics + [hospital] + hotels, around_the_sky([79, 70, 67, 72]), failed_id, 5)
  expect answers(plan)[9] == "2 part, 4 part, 3 part+capacity, 5 part+capacity"
}

// Hills hide about half of the satellites that are around the sky.
fn draw_hills(edit rng: random.Rng, satellite_count: Int) -> Survey {
  horizon = List.filled_by(satellite_count, at => Arc {
    from: Azimuth(at * 10),
    to: Azimuth(at * 10 + 5),
    elevation: if rng.below(2) == 0 { 0 } else { 40 },
  })

  Survey { ..survey(), horizon }
}

// These islands are beyond the limit of the exact search, and have a third too little room.
test "later sites make no difference to which of the earlier ones are assigned" {
  var rng = random.new(each(0..12))
  dishes = List.filled_by(150, id => {
    kbps = 1 + rng.below(1 << rng.below(11))
    dish(id, kbps, Priority.all[id / 50], draw_hills(edit rng, 12))
  })

  share = dishes.sum(one => one.site.needed_kbps) / 18
  alternatives = around_the_sky(List.filled_by(12, _ => Kbps(rng.below(2 * share))))
  whole = are_assigned(dishes, alternatives)
  for count in 50..150 by 25 {
    expect are_assigned(dishes[..count], alternatives) == whole[..count]
  }
}

// The first ten would fill the satellites exactly, so finding their room takes a long search.
test "later sites make no difference to the prospects of the first 10 on 4 alternatives" {
  var rng = random.new(each(0..12)), spare = List.filled(4, 0)
  first = List.filled_by(10, id => {
    kbps = 100 + rng.below(50)
    spare[rng.below(4)] += kbps
    dish(id, kbps, :critical, if id == 9 { survey([:c]) } else { survey() })
  })

  later = List.filled_by(1990, at => {
    kbps = 1 + rng.below(1000)
    dish(100 + at, kbps, Priority.all[rng.below(3)], draw_hills(edit rng, 4))
  })

  alternatives = around_the_sky(spare.map(kbps => Kbps(kbps)))
  alone = make(first, alternatives, failed_id, 5).sites[9]
  expect alone.outcome is :unassigned(reason) and reason.needs == [:part]
  expect make(first + later, alternatives, failed_id, 5).sites[9] == alone
}

// ## Islands that only just fit

// These are beyond the limit of the exact search. The satellites have just the room for all sites,
// but hills are in the way, and one site in five has no survey. A dish's id is its turn.
fn draw_tight_island(edit rng: random.Rng) -> (List<Dish>, List<Satellite>) {
  var spare = List.filled(6 + rng.below(7), 0)
  dishes = List.filled_by(30 + rng.below(30), id => {
    kbps = 10 + rng.below(40)
    if rng.below(5) == 0 { return dish(id, kbps, found: none) }
    spare[rng.below(spare.size)] += kbps
    dish(id, kbps, found: draw_hills(edit rng, spare.size))
  })

  (dishes, around_the_sky(spare.map(kbps => Kbps(kbps))))
}

test "a site that does the work of a prospect with no capacity is assigned, whatever else it sees" {
  set_time_limit(120s)
  var rng = random.new(each(0..40))
  (dishes, alternatives) = draw_tight_island(edit rng)
  for turn, entry in make(dishes, alternatives, failed_id, 5).sites {
    :unassigned(reason) = entry.outcome else continue
    for prospect in reason.prospects.filter(prospect => not prospect.needs.has(:capacity)) {
      var found = draw_hills(edit rng, alternatives.size)
      found.horizon[prospect.satellite_id - 2].elevation = 0
      after_work = dishes[..turn] + [Dish { ..dishes[turn], survey: found }] + dishes[turn + 1..]
      expect are_assigned(after_work, alternatives)[turn]
    }
  }
}

test "later sites make no difference to any site's prospects" {
  set_time_limit(120s)
  var rng = random.new(each(0..40))
  (dishes, alternatives) = draw_tight_island(edit rng)
  for turn, entry in make(dishes, alternatives, failed_id, 5).sites {
    if entry.outcome is :unassigned(_) {
      expect make(dishes[..turn + 1], alternatives, failed_id, 5).sites[turn] == entry
    }
  }
}

// The claims would let a weaker search turn more sites away, or list more capacity. These figures
// are what the owner was content with on these very islands, and aren't the best that's possible.
test "100 drawn islands have at least 3,388 sites served, and at most 2,118 prospects with capacity" {
  set_time_limit(120s)
  var rng = random.new(6), served = 0, with_capacity = 0
  for _ in 0..100 {
    (dishes, alternatives) = draw_tight_island(edit rng)
    for entry in make(dishes, alternatives, failed_id, 5).sites {
      match entry.outcome {
        :assigned(_) => served += 1
        :unassigned(reason) =>
          with_capacity += reason.prospects.count(one => one.needs.has(:capacity))
      }
    }
  }

  expect served >= 3388 and with_capacity <= 2118
}
