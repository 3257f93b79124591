import ./samples { satellite, survey }

fn needs_of(found: Survey?, has_room: Bool = true) -> List<Need> {
  assess(found, satellite(2, bands: [:ku, :ka]), 5, has_room).needs
}

test "one shared band and a clear view are enough" {
  expect needs_of(survey([:c, :ka], hill: 25)).is_empty()
  expect shared_bands(survey([:c, :ka]), satellite(2, bands: [:ku, :ka])).keys() == [:ka]
}

test "every need is listed, so that one trip can meet them all" {
  expect needs_of(survey([:c])) == [:part]
  expect needs_of(survey(hill: 25.01)) == [:mast]
  expect needs_of(survey(), has_room: false) == [:capacity]
  expect needs_of(survey([:c], hill: 40), has_room: false) == [:part, :mast, :capacity]
  expect assess(survey(hill: 40), satellite(2), 5, true).short_by == some(15)
}

test "what nobody has recorded takes a visit" {
  expect needs_of(none) == [:visit]
  expect needs_of(Survey { ..survey(), horizon: [] }) == [:visit]
  expect needs_of(Survey { ..survey([:c]), horizon: [] }) == [:visit, :part]
}

test "prospects are ordered by how much work they take" {
  ordered: List<Prospect> = [
    Prospect { satellite_id: 6, needs: [:capacity], short_by: none },
    Prospect { satellite_id: 5, needs: [:visit], short_by: none },
    Prospect { satellite_id: 4, needs: [:part], short_by: none },
    Prospect { satellite_id: 7, needs: [:part], short_by: none },
    Prospect { satellite_id: 3, needs: [:mast], short_by: 1.5 },
    Prospect { satellite_id: 2, needs: [:mast], short_by: 12 },
    Prospect { satellite_id: 1, needs: [:part, :capacity], short_by: none },
  ]
  expect easiest_first(ordered.reversed()) == ordered
}
