import random
import ./network { Band, Priority, Survey }
import ./samples { dish, satellite, survey }

test "a move takes the site's bandwidth from one satellite, and moving back undoes it" {
  (clinic, main, backup) = (dish(1, 100), satellite(1, spare_kbps: 7), satellite(2))
  there = judged_alone(clinic, main, backup, 5)
  expect there.site.satellite_id == 2 and there.from.spare_kbps == 107 and there.to.spare_kbps == 0
  expect judged_alone(Dish { ..clinic, site: there.site }, there.to, there.from, 5)
    == Move { site: clinic.site, from: backup, to: main }
}

test "where several refusals apply, the first is given" {
  var clinic = dish(1, 101, found: Survey { ..survey([:c]), horizon: [] })
  (main, backup) = (satellite(1, spare_kbps: 999_999_901), satellite(2))
  expect judged_alone(clinic, main, main, 30.01) fails :already_there
  expect judged_alone(clinic, main, backup, 30.01) fails :too_low
  expect judged_alone(clinic, main, backup, 30) fails :needs(:visit)

  clinic.survey = survey([:c], hill: 0.01)
  expect judged_alone(clinic, main, backup, 30) fails :needs(:part)
  clinic.survey = survey(hill: 0.01)
  expect judged_alone(clinic, main, backup, 30) fails :needs(:mast)
  clinic.survey = survey()
  expect judged_alone(clinic, main, backup, 30) fails :needs(:capacity)
  clinic.site.needed_kbps = 100
  expect judged_alone(clinic, main, backup, 30) fails :over_limit
  clinic.site.needed_kbps = 99
  expect judged_alone(clinic, main, backup, 30).from.spare_kbps == 1_000_000_000
}

// ## The sites ahead

// Returns the id of the site that stops a move from satellite 1 to the first alternative.
fn stopped_by(
  mover: Dish,
  ahead: [Dish],
  alternatives: [Satellite],
  margin: Elevation = 5,
) -> Int? {
  main = satellite(1)
  _ = make(
    mover,
    main,
    alternatives[0],
    main.id,
    ahead,
    [main] + alternatives,
    margin,
  ) catch refusal {
    :displaces(site) = refusal else fail refusal
    return site.id
  }

  none
}

test "a move leaves room for the sites ahead, down to the last kbps" {
  ahead = [dish(1, 30), dish(2, 60, :critical)]
  expect stopped_by(dish(3, 10), ahead, [satellite(2)]) is none
  expect stopped_by(dish(3, 11), ahead, [satellite(2)]) == some(1)
  expect stopped_by(dish(3, 41), ahead, [satellite(2)]) == some(2)
}

test "a move may take the place of a site ahead that can go elsewhere" {
  alternatives = [satellite(2), satellite(3, bands: [:ka])]
  expect stopped_by(dish(2, 100), [dish(1, 100, found: survey([:ku, :ka]))], alternatives) is none
  expect stopped_by(dish(2, 100), [dish(1, 100)], alternatives) == some(1)
}

test "a move doesn't push one site ahead into the room of another" {
  ahead = [dish(1, 100, :critical, survey([:ku, :ka])), dish(2, 100, :high, survey([:ka]))]
  expect stopped_by(dish(3, 1), ahead, [satellite(2), satellite(3, bands: [:ka])]) == some(2)
}

test "no room is kept for a site ahead that the plan doesn't assign" {
  ahead = [dish(1, 101), dish(2, 1, found: none), dish(3, 1, found: survey(hill: 26))]
  expect stopped_by(dish(4, 100), ahead, [satellite(2)]) is none
  expect stopped_by(dish(4, 100), ahead, [satellite(2)], margin: 4) == some(3)
}

// The dishes are in the plan's order, and the alternatives have about as much room as they need.
fn draw_island(
  edit rng: random.Rng,
  sites: Int,
  alternatives: Int,
) -> (List<Dish>, List<Satellite>) {
  dishes = List.filled_by(sites, id => {
    bands = List.filled_by(3, _ => Band.all[rng.below(alternatives)])
    dish(id, 10 + rng.below(41), Priority.all[3 * id / sites], survey(bands))
  })

  others = List.filled_by(alternatives, at => {
    satellite(at + 2, bands: [Band.all[at]], spare_kbps: rng.below(60 * sites / alternatives))
  })

  (dishes, [satellite(1)] + others)
}

test "the moves that a plan shows can be made in any order, for 10 sites on 4 alternatives" {
  var rng = random.new(1)
  for _ in 0..300 {
    var (dishes, satellites) = draw_island(edit rng, 10, 4)
    var entries = plan.make(dishes, satellites, 1, 5).sites
    rng.shuffle(edit entries)
    for entry in entries {
      :assigned(assignment) = entry.outcome else continue
      turn = dishes.find_where(one => one.site == entry.site) else panic("it hasn't moved yet")
      to = satellites[assignment.satellite_id - 1]
      moved = make(dishes[turn], satellites[0], to, 1, dishes[..turn], satellites, 5)
      expect moved.site.satellite_id == assignment.satellite_id
      satellites = moved.applied_to(satellites)
      dishes.remove(turn)
    }
  }
}

fn assigned_ids(dishes: [Dish], satellites: [Satellite]) -> List<Int> {
  plan.make(dishes, satellites, 1, 5).sites
    .filter(entry => entry.outcome is :assigned(_))
    .map(entry => entry.site.id)
}

// The satellites have just the room for the clinics, so whatever the store took would be theirs.
test "whichever move is made from each new plan, 30 clinics of two sizes that fit all get a place" {
  var rng = random.new(each(0..20)), spare = List.filled(4, 0)
  (sizes, small_count) = ([20 + rng.below(20), 41 + rng.below(40)], rng.below(30))
  var dishes = List.filled_by(30, id => dish(id, sizes[Int(id >= small_count)], :critical))
  for clinic in dishes { spare[rng.below(4)] += clinic.site.needed_kbps }

  store = dish(30, 1)
  dishes.push(store)
  var satellites =
    [satellite(1)] + List.filled_by(4, at => satellite(at + 2, spare_kbps: spare[at]))
  for _ in 0..30 {
    entries = plan.make(dishes, satellites, 1, 5).sites
    turn = rng.below(entries.size - 1)
    expect entries.map(entry => entry.outcome is :assigned(_)) == dishes.map(one => one != store)
    :assigned(assignment) = entries[turn].outcome else panic("every clinic is assigned")

    to = satellites[assignment.satellite_id - 1]
    moved = make(dishes[turn], satellites[0], to, 1, dishes[..turn], satellites, 5)
    satellites = moved.applied_to(satellites)
    dishes.remove(turn)
  }
}

test "a move is stopped just when entering it by hand would cost a site ahead its place" {
  var rng = random.new(2), answers = Set<Bool>()
  site_count = each(6, 25)
  for _ in 0..40 {
    (dishes, satellites) = draw_island(edit rng, site_count, 5)
    today = assigned_ids(dishes, satellites)
    for turn, mover in dishes {
      moved = judged_alone(mover, satellites[0], satellites[1], 5) catch _ { continue }
      after =
        assigned_ids(dishes[..turn] + dishes[turn + 1..], [moved.from, moved.to] + satellites[2..])
      lost = today.filter(id => id < turn and not after.has(id))
      expect stopped_by(mover, dishes[..turn], satellites[1..]) == lost.first()
      answers.add(lost.is_empty())
    }
  }

  expect answers.size == 2
}

test "between two backups, the first site ahead to gain or lose a place decides" {
  var rng = random.new(3), answers_with_a_loss = Set<Bool>()
  for _ in 0..500 {
    (ahead, satellites) = draw_island(edit rng, 8, 3)
    var mover = dish(8, 1 + rng.below(50), found: survey(Band.all))
    mover.site.satellite_id = 2
    moved = judged_alone(mover, satellites[1], satellites[2], 5) catch _ { continue }

    today = assigned_ids(ahead, satellites)
    after = assigned_ids(ahead, [satellites[0], moved.from, moved.to, satellites[3]])
    first_change = (today + after).filter(id => today.has(id) != after.has(id)).min()
    if first_change is some(id) and today.has(id) {
      expect make(mover, satellites[1], satellites[2], 1, ahead, satellites, 5) fails :displaces(
        site
      ) and site.id == id
      answers_with_a_loss.add(false)
    } else {
      expect make(mover, satellites[1], satellites[2], 1, ahead, satellites, 5) == moved
      if today.any(id => not after.has(id)) { answers_with_a_loss.add(true) }
    }
  }

  expect answers_with_a_loss.size == 2
}
