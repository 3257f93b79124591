import ./samples { customer, supply }

fn places_found(market: Market, start: [Int?], stages: Int = 2000) -> List<Int?> {
  var rng = random.new(1)
  search(market, start, stages, edit rng)
}

fn bill_found(market: Market) -> Bill {
  places = places_found(market, market.serve_all_that_fit())
  expect market.can_carry(places)
  market.bill(market.order_for(places))
}

test "jobs go to the sites where they save the most capacity, at any scale of prices and sizes" {
  (money, kbps) = each((1, 1), (100_000, 1), (1, 10_000))
  market = Market {
    customers: List.filled_by(60, at => customer([500, 2000][at % 2] * kbps, [
      0,
      300 * money * kbps,
    ])),
    supplies: [supply(20_000 * kbps, 400 * money, 100 * kbps), supply(30_000 * kbps)],
  }

  expect bill_found(market) == Bill { cost: 14_500 * money * kbps, jobs: 15 }
}

test "one kbps too many isn't passed off as a fit" {
  market = Market {
    customers: List.filled(40, customer(1000, [0, 300])),
    supplies: [supply(19_999), supply(50_000)],
  }

  expect bill_found(market) == Bill { cost: 6300, jobs: 21 }
}

test "parts are still chosen with care when a mast costs millions of times more" {
  market = Market {
    customers: List.filled_by(60, at => customer(100 + 50 * at, [0, 1, 100_000_000])),
    supplies: [supply(66_250), supply(30_000), supply(30_000)],
  }

  // Only the ten largest sites add up to the 28,250 that has to leave.
  expect bill_found(market) == Bill { cost: 10, jobs: 10 }
}

test "a satellite with hundreds of sites too many is cleared, even by the dearest jobs" {
  market = Market {
    customers: List.filled(400, customer(1000, [0, 1300])),
    supplies: [supply(100_000), supply(400_000)],
  }

  expect bill_found(market) == Bill { cost: 300 * 1300, jobs: 300 }
}

test "a site that isn't served stays out, and sites that can't fit come as close as they can" {
  market = Market {
    customers: [5, 6, 7].map(kbps => customer(kbps, [0, 300])),
    supplies: [supply(4), supply(7)],
  }

  expect places_found(market, [0, none, 0]) == [some(0), none, some(1)]
}
