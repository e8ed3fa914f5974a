import ./samples { tractor_and_wagons }

fn start() -> Run {
  Run.start(tractor_and_wagons(), Pose { at: point(0.0, 0.0), heading: Heading.east() })
}

test "a train starts straight, and stays straight if it isn't steered" {
  var run = start()
  expect run.latest().map(pose => pose.at) == [point(0.0, 0.0), point(-4.5, 0.0), point(-9.5, 0.0)]
  for _ in 0..10 { run.advance(0.0) }
  expect (run.latest()[2].at - point(-8.5, 0.0)).length() < 1e-9
}

// By Pythagoras, a pin that's p behind an axle on a circle of radius r runs at sqrt(r² + p²), and
// the axle that's e behind that pin settles at sqrt(r² + p² - e²).
test "on a circle, each unit settles on the radius that geometry gives" {
  var run = start()
  for _ in 0..2000 { run.advance(1.0 / 8.0) }
  squared_radii = [64.0, 64.0 + 2.25 - 9.0, 64.0 + 2.25 - 9.0 + 4.0 - 9.0]
  for i, pose in run.latest() {
    expect (pose.at - point(0.0, 8.0)).length().is_near(squared_radii[i].sqrt(), 1e-6)
  }
}

test "a trailer that's pulled from the side follows a tractrix" {
  north = Heading.of(point(0.0, 1.0)) else panic("it's long enough")
  var poses: List<Pose> = [Pose { at: point(1.5, 0.0), heading: Heading.east() }]
  poses.push(hang(point(0.0, 0.0), north, 3.0))
  poses.push(hang(point(0.0, -5.0), north, 3.0))
  for _ in 0..60 { poses = next_poses(tractor_and_wagons(), poses, 0.0) }
  expected = point(6.0 - 3.0 * F64(2.0).tanh(), -3.0 / F64(2.0).cosh())
  expect (poses[1].at - expected).length() < 0.001
}

test "asking for too tight a turn gives the tightest that the leader can make" {
  side = each(-1.0, 1.0)
  var run = start()
  for _ in 0..100 { run.advance(side * 50.0) }
  for poses in run.steps {
    expect (poses[0].at - point(0.0, side * 5.0)).length().is_near(5.0, 1e-9)
  }
}

test "however it's steered, the leader's track bends no tighter than its limit" (wheel: List<i8>) {
  var run = start()
  for turn in wheel { run.advance(F64(turn) / 100.0) }
  for i in 2..run.steps.size {
    a = run.steps[i - 2][0].at
    b = run.steps[i - 1][0].at
    c = run.steps[i][0].at

    // This is one over the radius of the circle through three points.
    curvature =
      2.0 * (b - a).cross(c - b) / ((b - a).length() * (c - b).length() * (c - a).length())
    expect curvature.abs() <= 0.2 + 1e-9
  }
}
