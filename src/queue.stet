// Where plans, upgrades and moves wait their turn, and what each may use once it has one.
import error
import server/http
import server/slots

// At the quotas, a plan reads about 80 MB of surveys. So only a few are made at once.
const plans_at_once = 2

pub const route_options = http.Options { memory: 512 << 20, cpu: 10s, time_limit: 60s }

pub fn for_plan<R>(make: fn() -> R fails error.Error) -> R {
  slots.run_when_free("plans", () => plans_at_once, 30s, make)
    else fail error.unavailable("Too many plans are being made. Try again soon.")
}

// Of two moves that were judged at once, one would have to start again. So they take turns, before
// they join the plans' queue.
pub fn for_move<R>(make: fn() -> R fails error.Error) -> R {
  slots.run_when_free("moves", () => 1, 30s, () => for_plan(make))
    else fail error.unavailable("Too many moves are being made. Try again soon.")
}
