import ./network { NeededKbps, Priority, Survey }
import ./samples { satellite, survey }

// It uses satellite 1.
fn dish(
  id: Int,
  needed_kbps: NeededKbps,
  priority: Priority = :normal,
  found: Survey? = survey(),
) -> Dish {
  site = Site { id, name: "Site {id}", satellite_id: 1, priority, needed_kbps }
  Dish { site, survey: found }
}

test "a move takes the site's bandwidth from one satellite, and moving back undoes it" {
  (clinic, main, backup) = (dish(1, 100), satellite(1, spare_kbps: 7), satellite(2))
  there = make(clinic, main, backup, 5)
  expect there.site.satellite_id == 2 and there.from.spare_kbps == 107 and there.to.spare_kbps == 0
  expect make(Dish { ..clinic, site: there.site }, there.to, there.from, 5)
    == Move { site: clinic.site, from: backup, to: main }
}

test "where several refusals apply, the first is given" {
  var clinic = dish(1, 101, found: Survey { ..survey([:c]), horizon: [] })
  (main, backup) = (satellite(1, spare_kbps: 999_999_901), satellite(2))
  expect make(clinic, main, main, 30.01) fails :already_there
  expect make(clinic, main, backup, 30.01) fails :too_low
  expect make(clinic, main, backup, 30) fails :needs(:visit)

  clinic.survey = survey([:c], hill: 0.01)
  expect make(clinic, main, backup, 30) fails :needs(:part)
  clinic.survey = survey(hill: 0.01)
  expect make(clinic, main, backup, 30) fails :needs(:mast)
  clinic.survey = survey()
  expect make(clinic, main, backup, 30) fails :needs(:capacity)
  clinic.site.needed_kbps = 100
  expect make(clinic, main, backup, 30) fails :over_limit
  clinic.site.needed_kbps = 99
  expect make(clinic, main, backup, 30).from.spare_kbps == 1_000_000_000
}
