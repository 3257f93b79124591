import ./network { NeededKbps, Priority }
import ./samples { satellite, survey }

const failed_id = 1

fn dish(
  id: Int,
  needed_kbps: NeededKbps,
  priority: Priority = :normal,
  found: Survey? = survey(),
) -> Dish {
  site = Site { id, name: "Site {id}", satellite_id: failed_id, priority, needed_kbps }
  Dish { site, survey: found }
}

// Each site in the plan's order, with its new satellite or its needs.
fn outline(dishes: [Dish], alternatives: [Satellite], margin: Elevation = 5) -> Text {
  plan = make(dishes, [satellite(failed_id)] + alternatives, failed_id, margin)
  plan.sites
    .map(entry => match entry.outcome {
      :assigned(assignment) => "{entry.site.id} to {assignment.satellite_id}"
      :unassigned(reason) => "{entry.site.id} needs {reason.needs.map(need => need.name).join("+")}"
    })
    .join(", ")
}

test "capacity goes by priority and then to the older site, down to the last kbps" {
  dishes = [dish(4, 40), dish(3, 30, :high), dish(2, 40), dish(5, 30, :critical)]
  expect outline(dishes, [satellite(2)]) == "5 to 2, 3 to 2, 2 to 2, 4 needs capacity"
  expect make(dishes, [satellite(2)], failed_id, 5).satellites[0].assigned_kbps == 100
}

test "a site that's too large doesn't hold up the rest" {
  dishes = [dish(1, 101, :critical), dish(2, 100)]
  expect outline(dishes, [satellite(2)]) == "1 needs capacity, 2 to 2"
}

test "two satellites' capacity isn't added up for one site" {
  expect outline([dish(1, 101)], [satellite(2), satellite(3)]) == "1 needs capacity"
}

test "a site on another satellite isn't affected" {
  var elsewhere = dish(1, 10)
  elsewhere.site.satellite_id = 2
  expect outline([elsewhere, dish(2, 10)], [satellite(2)]) == "2 to 2"
}

test "a site that can't move takes no capacity, and has a reason" {
  dishes = [
    dish(1, 100, found: none),
    dish(2, 100, found: survey([:c])),
    dish(3, 100, found: survey(hill: 26)),
    dish(4, 100),
    dish(5, 100, found: survey([:c])),
  ]
  expect outline(dishes, [satellite(2)])
    == "1 needs visit, 2 needs part, 3 needs mast, 4 to 2, 5 needs part+capacity"
}

test "a part for a full satellite isn't advised when a mast would do" {
  full = satellite(2, azimuth: 270, bands: [:c], spare_kbps: 0)
  expect outline([dish(1, 10, found: survey(hill: 26))], [full, satellite(3)]) == "1 needs mast"
}

test "the failed satellite isn't an alternative, and nor is one that's lower than the margin" {
  expect outline([dish(1, 10)], []) == "1 needs capacity"
  expect outline([dish(1, 10)], [satellite(2)], margin: 30) == "1 to 2"
  expect outline([dish(1, 10)], [satellite(2)], margin: 30.01) == "1 needs capacity"
}

test "a priority site behind a hill gets the one satellite that it can see" {
  dishes = [dish(1, 100, :critical), dish(2, 100, :high, survey(hill: 40)), dish(3, 100)]
  expect outline(dishes, [satellite(2, azimuth: 270), satellite(3)])
    == "1 to 3, 2 to 2, 3 needs capacity"
}
