import ./geometry { point }
import ./samples { line, post, steady_run, straight_road, tractor_and_wagons, turn_round_a_fence }

// The train's nose starts at x = 0 and its tail at x = -14.5.
fn drive_straight(train: Train, steps: Int = 350) -> Run {
  steady_run(train, -3.0, 0.0, 0.0, steps)
}

fn offense(step: Int, unit: Int, fault: Fault) -> Verdict {
  :not_clear(Offense { step, unit, fault })
}

// A road that's 6 m wide, with a post that reaches in from the right to y at x = 10.05.
fn road_with_post(y: F64) -> Road {
  right = line([(0, -3), (10, -3)]) + [point(10.05, y), point(10.1, -3.0), point(20.0, -3.0)]
  Road.new(line([(0, 3), (20, 3)]), right, 20.0)
}

test "a twentieth of a millimeter to spare is clear, and touching isn't" {
  run = drive_straight(tractor_and_wagons())
  expect judge(run, straight_road(each(2.002, 2.0001))) == :clear
  expect judge(run, straight_road(2.0)) == offense(0, 0, :crosses(:left))
}

test "the first unit to meet a post is named, with the step at which it does" {
  var train = tractor_and_wagons()
  expect judge(drive_straight(train), road_with_post(-1.01)) == :clear
  expect judge(drive_straight(train), road_with_post(-0.99)) == offense(101, 0, :crosses(:right))

  // The last wagon's front is 10.5 m behind the nose.
  train.units[2].width = 2.4
  expect judge(drive_straight(train), road_with_post(-1.1)) == offense(206, 2, :crosses(:right))
}

test "an earlier step comes before an earlier unit" {
  var train = tractor_and_wagons()
  train.units[2].width = 7.0
  expect judge(drive_straight(train), road_with_post(0.0)) == offense(0, 2, :crosses(:left))
}

test "a train that's beside the road isn't clear, though it touches no edge" {
  run = steady_run(tractor_and_wagons(), -3.0, 9.0, 0.0, 350)
  expect judge(run, straight_road(6.0)) == offense(0, 0, :is_off_road)
}

test "a run isn't clear until the whole train is past the exit" {
  train = tractor_and_wagons()
  expect judge(drive_straight(train, 344), straight_road(6.0)) == offense(344, 2, :stops_short)
  expect judge(drive_straight(train, 346), straight_road(6.0)) == :clear

  // This one starts beyond the exit's line, but in the other lane.
  expect judge(steady_run(train, -4.0, -3.0, 0.0, 0), turn_round_a_fence(6))
    == offense(0, 0, :stops_short)
}

test "a hitch that swings over an edge offends, though the body stays inside" {
  cart = Unit { name: "cart", length: 1.0, width: 1.0, axle: 0.5, hitch: 6.0 }
  run = steady_run(Train { units: [cart], turn_radius: 1.0 }, 10.0, 0.0, 1.0, 10)

  // The pin is at y = 1 - cos a - 6.5 sin a, which passes -3 between a = 0.5 and a = 0.6.
  expect judge(run, straight_road(6.0)) == offense(6, 0, :crosses(:right))
}

test "a trailer that folds too far offends" {
  var train = tractor_and_wagons()
  train.units[1].max_fold = 30.0
  run = steady_run(train, 0.0, 0.0, 0.2, 100)
  :not_clear(first) = judge(run, straight_road(100.0)) else panic("it isn't clear")
  expect first.unit == 1 and first.fault == :jackknifes
  expect fold(run.steps[first.step - 1], 1) <= 30.0 < fold(run.steps[first.step], 1)
}

// The hitch and the drawbar add up to the gap, though not exactly as floats.
test "bodies have to keep apart only if they start more than a millimeter apart" {
  var train = tractor_and_wagons()
  hitch = each(0.001, 0.2, 0.5, -0.3)
  extra = each(0.0, 0.00001)
  train.units[0].hitch = hitch
  train.units[1].drawbar = 0.001 - hitch + extra
  :not_clear(first) = judge(steady_run(train, 0.0, 0.0, 0.2, 20), straight_road(100.0))
    else panic("it doesn't get to the exit")
  expect first.fault == if extra > 0.0 { :hits(0) } else { :stops_short }
}

// The rack lies over the leader's rear, so the wagon is 5 mm behind both.
test "a unit that hits two at once is said to hit the one nearer the front" {
  leader = Unit { name: "leader", length: 4.0, width: 2.0, axle: 4.0, hitch: -0.5 }
  rack = Unit { name: "rack", length: 0.5, width: 2.0, axle: 0.5, hitch: 0.005 }
  wagon = Unit { name: "wagon", length: 4.0, width: 2.0, axle: 3.0 }
  run = steady_run(Train { units: [leader, rack, wagon], turn_radius: 1.0 }, 0.0, 0.0, 1.0, 10)
  outline = body(wagon, run.steps[1][2])
  expect outline.meets(body(leader, run.steps[1][0])) and outline.meets(body(rack, run.steps[1][1]))
  expect judge(run, straight_road(100.0)) == offense(1, 2, :hits(0))
}

fn road_with(obstacles: List<Obstacle>) -> Road { straight_road(6.0).with_obstacles(obstacles) }

test "a twentieth of a millimeter from an obstacle is clear, and touching it isn't" {
  run = drive_straight(tractor_and_wagons())
  expect judge(run, road_with([post(10.05, 1.50005, 0.5)])) == :clear
  expect judge(run, road_with([post(10.05, 1.5, 0.5)])) == offense(101, 0, :hits_obstacle(0))
}

// The tractor's front left corner ends 0.5 m from the post's center, at (35, 1).
test "a post is round at a unit's corner" {
  run = drive_straight(tractor_and_wagons())
  expect judge(run, road_with([post(35.3, 1.4, 0.499)])) == :clear
  expect judge(run, road_with([post(35.3, 1.4, 0.501)])) == offense(350, 0, :hits_obstacle(0))
}

test "a unit hits an obstacle that's under it, round it, across it, or on its hitch or drawbar" {
  (unit, corners): (Int, List<(Int, Int)>) = each(
    (1, [(-7, 0)]),
    (0, [(-50, -9), (50, -9), (0, 50)]),
    (1, [(-7, -9), (-7, 9)]),
    (1, [(-5, 0)]),
  )

  expect judge(
    drive_straight(tractor_and_wagons()),
    road_with([Obstacle("it", line(corners), 0.0)]),
  ) == offense(0, unit, :hits_obstacle(0))
  expect judge(drive_straight(tractor_and_wagons()), road_with([post(-4.2, 0.0)]))
    == offense(0, 0, :hits_obstacle(0))
}

test "the lowest obstacle that's touched is named, after an edge and before a jackknife or a hit" {
  posts: List<Obstacle> = [post(9.0, 9.0), post(-3.0, 0.0), post(-1.0, 0.0)]
  run = drive_straight(tractor_and_wagons())
  expect judge(run, road_with(posts)) == offense(0, 0, :hits_obstacle(1))
  expect judge(run, straight_road(2.0).with_obstacles(posts)) == offense(0, 0, :crosses(:left))
  expect judge(steady_run(run.train, -3.0, 9.0, 0.0, 1), road_with([post(-3.0, 9.0)]))
    == offense(0, 0, :is_off_road)

  // The post is where a corner of the wagon gets to, just as it offends.
  var train = tractor_and_wagons()
  if each(true, false) { train.units[1].max_fold = 30.0 } else { train.units[1].drawbar = -0.3 }
  turn = steady_run(train, 0.0, 0.0, 0.2, 100)
  :not_clear(first) = judge(turn, straight_road(100.0)) else panic("it isn't clear")
  corner = body(train.units[1], turn.steps[first.step][1]).corners()[3]
  expect first.unit == 1 and first.fault is :jackknifes | :hits(0)
  expect judge(turn, straight_road(100.0).with_obstacles([post(corner.x, corner.y)]))
    == offense(first.step, 1, :hits_obstacle(0))
}
