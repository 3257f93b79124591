fn arc(from: Azimuth, to: Azimuth, elevation: Elevation) -> Arc { Arc { from, to, elevation } }

const open_sky = arc(0, 360, 0)

test "a satellite has to clear the horizon by the margin, and exactly that is enough" {
  horizon = [arc(80, 100, 25.1)]
  expect sight(horizon, 90, 30.3, 5.2) == :clear
  expect sight(horizon, 90, 30.29, 5.2) == :blocked(0.01)
  expect sight(horizon, 90, 10, 5) == :blocked(20.1)
}

test "a hill that spans north blocks both sides of it, up to its edges" {
  horizon = [open_sky, arc(350, 10, 40)]
  expect sight(horizon, each(350, 359.99, 360, 0, 0.01, 10), 30, 5) == :blocked(15)
  expect sight(horizon, each(349.99, 10.01, 180), 30, 5) == :clear
}

test "0 and 360 are the same direction" {
  hill = each(arc(350, 360, 40), arc(350, 0, 40), arc(0, 10, 40), arc(360, 10, 40))
  expect sight([open_sky, hill], each(0, 360), 30, 5) == :blocked(15)
  expect sight([open_sky, hill], 180, 30, 5) == :clear
}

test "where arcs meet or overlap, the highest counts" {
  (low, high) = (arc(0, 90, 10), arc(90, 180, 28))
  expect sight([low, high], 90, 30, 5) == :blocked(3)
  expect sight([high, low, open_sky], 90, 30, 5) == :blocked(3)
}

test "a direction that nobody recorded isn't clear" {
  expect sight([], 90, 90, 0) == :unrecorded
  expect sight([arc(0, 89, 0), arc(91, 360, 0)], 90, 90, 0) == :unrecorded
}
