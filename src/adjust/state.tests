import /src/geometry { point }
import /src/samples { steady_run, tractor_and_wagons }

test "a gradient agrees with nudging the train" {
  run = steady_run(tractor_and_wagons(), 0.0, 0.0, 0.15, 90)
  unit = each(0..3)
  corner = point(2.0, -1.0)
  direction = point(0.6, 0.8)
  at = run.latest()[unit].to_ground(corner)
  for index, rate in gradient(run.train, run.latest(), unit, at, direction) {
    moved = nudged(run.train, run.latest(), index)[unit].to_ground(corner)
    expect rate.is_near((moved - at).dot(direction) / nudge, 1e-3)
  }
}

test "the leader responds to its wheel even at full lock" {
  curvature = each(-0.2, 0.0, 0.2)
  run = steady_run(tractor_and_wagons(), 0.0, 0.0, curvature, 10)
  found = response(run.train, run.latest(), curvature)
  expect found.by_control[angle_index(0)].is_near(0.1, 1e-4)
  expect found.by_state[0][0].is_near(1.0, 1e-6) and found.by_state[0][1].is_near(0.0, 1e-6)
}
