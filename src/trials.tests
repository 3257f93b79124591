import ./samples { customer, supply }

fn trial_of(market: Market, jobs: [Int?], mbps: [Int]) -> Trial {
  Trial.of(market, Order { jobs, mbps })
}

test "a job is idle if its site is left out, or stays where it could already be" {
  market = Market {
    customers: [customer(10, [0, 300]), customer(10, [none, 300]), customer(99, [300, none])],
    supplies: [supply(50), supply(20)],
  }

  expect trial_of(market, [1, 1, 0], [0, 0]).without_idle_jobs(market).jobs == [none, some(1), none]
}

test "a site that's left out is topped up in the cheapest way, and one out of reach isn't" {
  price = each(299, 301)
  market = Market {
    customers: [customer(1000, [0, 300]), customer(1000, [0, 300]), customer(1, [none, none])],
    supplies: [supply(1000, price, 5), supply(1000)],
  }

  expect trial_of(market, [none, none, none], [0, 0]).topped_up(market)
    == if price < 300 {
      Order { jobs: [none, none, none], mbps: [1, 0] }
    } else {
      Order { jobs: [none, 1, none], mbps: [0, 0] }
    }
}

test "a site is topped up even if it takes a later one's room, or the sites ahead have to move" {
  crowding = Market { customers: [customer(10, [300]), customer(10, [0])], supplies: [supply(10)] }
  expect trial_of(crowding, [none, none], [0]).topped_up(crowding).jobs == [some(0), none]

  moving = Market {
    customers: [customer(50, [0, 0]), customer(80, [300, 300])],
    supplies: [supply(100), supply(60)],
  }

  expect trial_of(moving, [none, none], [0, 0]).topped_up(moving).jobs == [none, some(0)]
}

test "trimming leaves only the jobs and the Mbps that are needed" {
  market = Market {
    customers: List.filled(3, customer(1000, [0, 300])),
    supplies: [supply(1000, 400, 1_000_000), supply(1_000_000_000)],
  }

  var trials = Trials { market, effort_left: max_effort }
  var best = trial_of(market, [1, none, none], [each(2, 900_000), 0])
  trials.trim(edit best)
  expect best.served() == [true, true, true] and best.bill == Bill { cost: 700, jobs: 1 }
}

test "in the last resort, only jobs that can't be idle are kept" {
  market = Market {
    customers: [customer(10, [0, 300]), customer(10, [none, 300]), customer(10, [300, none])],
    supplies: [supply(10, 400, 1), supply(20)],
  }

  // Without the first site's job, there's no room for the third.
  expect last_resort(market, trial_of(market, [1, 1, 0], [0, 0])).jobs == [none, some(1), none]
}

// Sites of mixed sizes, which can each use a few of the satellites, or more after a job.
fn draw_market(edit rng: random.Rng, sites: Int, satellites: Int, max_mbps: Int) -> Market {
  costs: List<Int?> = [0, 300, 300, 1000, 1300, none]
  Market {
    customers: List.filled_by(sites, _ => {
      kbps = 200 + rng.below(3800)
      customer(kbps, List.filled_by(satellites, _ => costs[rng.below(costs.size)]))
    }),
    supplies: List.filled_by(satellites, _ => {
      spare_kbps = rng.below(2800 * sites / satellites)
      supply(spare_kbps, 100 + rng.below(500), max_mbps)
    }),
  }
}

test "however soon the effort runs out, no job is left at a site that stays where it could be" {
  set_time_limit(120s)
  var rng = random.new(each(0..6))
  market = draw_market(edit rng, 150, 12, 1)
  order = best_order(market, effort: each(0, 40_000_000))
  expect order.jobs.any(job => job is not none)
  expect not Trial.of(market, order).has_idle_jobs(market)
}

test "with plenty on offer, every site within reach is served, though the planner misses some fits" {
  set_time_limit(120s)
  var rng = random.new(7)
  market = draw_market(edit rng, 400, 30, 1000)
  trial = Trial.of(market, best_order(market, effort: 100_000_000))
  expect trial.served() == market.customers.map(one => not one.reach().is_empty())
}

test "annealing lights some sites that topping up leaves dark" {
  set_time_limit(120s)
  var rng = random.new(8), gains = 0
  for _ in 0..20 {
    market = draw_market(edit rng, 50, 5, 0)
    var trials = Trials { market, effort_left: max_effort }
    first = trials.settle(market.order_for(market.serve_all_that_fit()))
    topped_up = trials.top_up(first)

    var best = copy topped_up
    trials.search_for_dark_sites(edit best, edit rng)
    expect best.served() >= topped_up.served() and not best.has_idle_jobs(market)
    gains += Int(best.served() > topped_up.served())
  }

  expect gains > 0
}
