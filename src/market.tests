import ./samples { customer, supply }

fn cheapest_order(market: Market) -> Order {
  market.order_for(market.cheapest(market.serve_all_that_fit()) else panic("it's a small market"))
}

test "capacity is bought in whole Mbps, down to the last kbps" {
  expect [0, 500, 501, 1500, 1501].map(load => supply(500).mbps_for(load)) == [0, 0, 1, 1, 2]
}

test "a site is served at any price, and never at the cost of one ahead" {
  market = Market {
    customers: [customer(2000, [100_000_000]), customer(1001, [0]), customer(1000, [0])],
    supplies: [supply(2000, price: 7, max_mbps: 1)],
  }

  order = cheapest_order(market)
  expect order == Order { jobs: [0, none, none], mbps: [1] }
  expect market.bill(order) == Bill { cost: 100_000_007, jobs: 1 }
}

test "of two orders that cost the same, the one with fewer jobs is chosen" {
  price = each(299, 300, 301)
  market = Market {
    customers: [customer(1000, [300, 0])],
    supplies: [supply(1000), supply(0, price, 1)],
  }

  expect market.bill(cheapest_order(market))
    == if price <= 300 { Bill { cost: price, jobs: 0 } } else { Bill { cost: 300, jobs: 1 } }
}

// Random markets seldom take the longest search, so they wouldn't notice a smaller allowance.
test "the steps are enough to try every way for 10 sites on 4 satellites" {
  expect exact_steps >= List.filled_by(10, depth => 4.pow(depth + 1)).sum()
}

test "a search with too many ways to try says so" {
  market = Market {
    customers: List.filled(40, customer(1000, [0, 0])),
    supplies: List.filled(2, supply(0, price: 1, max_mbps: 40)),
  }

  expect market.cheapest(market.serve_all_that_fit()) is none
}
