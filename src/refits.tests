import random
import ./samples { form, satellite, survey }

test "a refit is just the part, mast or both that the satellite takes" {
  east = satellite(2, bands: [:ka, :x, :ku])
  for (found, refit) in [
    (survey([:ka], hill: 25), Refit { band: none, short_by: none, cost: 0 }),
    (survey([:c]), Refit { band: :x, short_by: none, cost: 300 }),
    (survey(hill: 25.01), Refit { band: none, short_by: 0.01, cost: 1000 }),
    (survey([:c], hill: 35), Refit { band: :x, short_by: 10, cost: 1300 }),
  ] {
    expect needed(found, east, form()) == some(refit)
  }
}

test "a satellite is out of reach if it takes a visit, or too tall a mast" {
  west_only = Survey { ..survey(), horizon: [Arc { from: 180, to: 360, elevation: 0 }] }
  found: Survey? = each(none, some(west_only), some(survey(hill: 35.01)))
  expect needed(found, satellite(2), form()) is none
}

test "a part adds its band, and a mast lowers every arc, stopping at 0" {
  refit = Refit { band: :ka, short_by: 10, cost: 1300 }
  expect refit.applied_to(survey([:c], hill: 35)) == survey([:c, :ka], hill: 25)
}

test "a refit does another's work just when the other satellite then works" {
  var rng = random.new(1)
  for _ in 0..2000 {
    found = survey([Band.all[rng.below(6)]], hill: Elevation(20 + rng.below(20)))
    pair = List.filled_by(2, id => Satellite {
      ..satellite(id, bands: rng.sample(Band.all, 2)),
      elevation: Elevation(25 + rng.below(10)),
    })

    refit = needed(found, pair[0], form()) else continue
    works = pair.map(one => matching.assess(refit.applied_to(found), one, 5, true).needs.is_empty())
    expect works[0]
    expect works[1]
      == (needed(found, pair[1], form()) is some(other) and refit.also_does(other, pair[1]))
  }
}
