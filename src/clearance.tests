import math { pi, tau }
import random
import ./edge { Corner, trace_edge }
import ./geometry { Heading, Pose, point }
import ./model { center, distance_to, gap_to, is_within, moved, moves_onto }
import ./obstacle { Obstacle }
import ./samples {
  between, direction, divided, hairpin, line, post, steady_run, straight_road, tractor_and_wagons,
}
import ./train { Train, Unit }
import ./verdict { judge }

test "the tightest spot is where the widest unit passes a post" {
  var train = tractor_and_wagons()
  train.units[1].width = 2.4
  road =
    Road.new(line([(0, 3), (9, 3), (10, 2), (11, 3), (20, 3)]), line([(0, -3), (20, -3)]), 20.0)
  found = survey(steady_run(train, -3.0, 0.0, 0.0, 350), road)
  spot = found.tightest()
  expect spot.unit == 1 and spot.pinch.bound == :edge(:left) and spot.pinch.gap.is_near(0.8, 1e-9)
  expect (spot.pinch.place - point(10.0, 2.0)).length() < 1e-9 and 155 <= spot.step <= 195
  expect found.tightest_by_unit[2].pinch.gap.is_near(1.0, 1e-9)
  expect found.gap_by_step[0].is_near(1.8, 1e-9)
}

test "a unit that's over an edge, or right off the road, has a negative gap" {
  y = each(-1.5, -2.25, -3.5, -9.0)
  pinch =
    survey(steady_run(tractor_and_wagons(), 10.0, y, 0.0, 0), straight_road(6.0)).tightest().pinch
  expect pinch.bound == :edge(:right) and pinch.gap.is_near(2.0 + y, 1e-9)
}

test "a unit that lies across a fence has a negative gap, though its corners are all on the road" {
  course = hairpin(tractor_and_wagons(), 0, 6)
  pinch = survey(steady_run(course.train, 15.0, -0.75, 0.0, 0), course.road).tightest().pinch
  expect pinch.bound == :edge(:left) and pinch.gap.is_near(-0.25, 1e-9)
}

test "the first step with no gap is the one that the verdict names" {
  course = hairpin(tractor_and_wagons(), each(0, 1, 4, 8), each(3, 5, 7, 11))
  run = course.drive_down_the_middle().run
  first = survey(run, course.road).gap_by_step.find_where(gap => gap <= 0.0)
  expect first == match judge(run, course.road) {
    :clear => none
    :not_clear(offense) => offense.step
  }
}

// The walls are 2 m from the bus's center, and the corner that juts out is 5.3 m from it.
test "the tightest spot may be at the far end of a long unit" {
  bus = Unit { name: "bus", length: 10.0, width: 2.0, axle: 5.0 }
  left = [point(0.0, 2.0), point(15.2, 2.0), point(15.2, 1.0), point(20.0, 1.0)]
  road = Road.new(left, line([(0, -2), (20, -2)]), 20.0)
  run = steady_run(Train { units: [bus], turn_radius: 5.0 }, 10.0, 0.0, 0.0, 0)
  expect survey(run, road).tightest().pinch.gap.is_near(0.2, 1e-9)
}

fn pinch_at(road: Road, unit: Unit, pose: Pose) -> Pinch {
  survey(Run.start(Train { units: [unit], turn_radius: 5.0 }, pose), road).tightest().pinch
}

fn facing_north(x: F64, y: F64) -> Pose {
  Pose { at: point(x, y), heading: Heading.of(point(0.0, 1.0)) else panic("it has a length") }
}

test "a unit that's over both edges is measured from each alone, with its drawbar and hitch" {
  cart = Unit { name: "cart", length: 4.0, width: 1.0, axle: 2.0, drawbar: 1.0, hitch: 2.0 }
  (y, side, depth) = each((0.0, Side.right, 2.0), (0.75, Side.left, 1.75))
  pinch = pinch_at(straight_road(4.0), cart, facing_north(10.0, y))
  expect pinch.bound == :edge(side) and pinch.gap.is_near(-depth, 1e-9)
  expect (pinch.place - point(10.0, 2.0 * side.sign)).length() < 1e-9
}

// The trailer runs from y = -6 to y = 8, and the outer edge has only 12 m between its two
// straights. They end at different places, so it would clear them if it could hang off the end of
// the longer.
test "a trailer that fits nowhere across a turn is over by as far as a corner is from the road" {
  outside = line([(each(0, -20), -6), (30, -6), (30, 6), (0, 6)])
  road = Road.new(line([(0, 0), (20, 0), (0, 0)]), outside, 20.0)
  trailer = Unit { name: "trailer", length: 14.0, width: 2.0, axle: 7.0 }
  pinch = pinch_at(road, trailer, facing_north(25.0, 1.0))
  expect pinch.bound == :edge(:right) and pinch.gap.is_near(-2.0, 1e-9) and pinch.place.y == 6.0
}

// The exit points at the approach, and its right side would pass through the cart.
test "on a loop, the line of the exit isn't in the way of a unit on the approach" {
  inside = line([(0, 0), (30, 0), (30, 30), (14, 30), (14, 20)])
  outside = line([(0, -4), (34, -4), (34, 34), (10, 34), (10, 20)])
  cart = Unit { name: "cart", length: 4.0, width: 2.0, axle: 2.0 }
  pose = Pose { at: point(10.0, -3.5), heading: Heading.east() }
  expect pinch_at(Road.new(inside, outside, 7.0), cart, pose).gap.is_near(-0.5, 1e-9)
}

// One edge of a left turn round the origin, from `near` to `far` meters away from it. It's smooth
// or ragged, and a ragged one may have fences that stick into the road or away from it.
fn random_edge(edit rng: random.Rng, near: F64, far: F64) -> List<Point> {
  lane = between(edit rng, near, far)
  (start, end) = (point(-20.0, -lane), point(-20.0, lane))
  if rng.below(3) == 0 {
    radius = between(edit rng, 0.0, lane)
    bend = [-lane, lane].map(y => Corner { at: point(lane, y), radius })
    return trace_edge([Corner { at: start }, bend[0], bend[1], Corner { at: end }])
  }

  var points: List<Point> = [start, point(0.0, -lane)]
  count = 2 + rng.below(10)
  for i in 1..count {
    outward = direction(pi * (F64(i) / F64(count) - 0.5))
    at = outward * between(edit rng, near, far)
    points.push(at)
    if rng.below(4) == 0 { points.extend([outward * between(edit rng, near, far), at]) }
  }

  points + [point(0.0, lane), end]
}

// The road turns either way, and its inner edge may be just a fence. The unit is anywhere near the
// turn, and its drawbar and hitch may stick out.
data Scene { road: Road, inner: Side, unit: Unit, pose: Pose }

fn random_scene(edit rng: random.Rng) -> Scene {
  inside = if rng.below(4) == 0 {
    line([(-20, 0), (5, 0), (-20, 0)])
  } else {
    random_edge(edit rng, 1.0, 5.0)
  }

  outside = random_edge(edit rng, 10.5, 16.0)
  inner = Side.all[rng.below(2)]
  road = match inner {
    :left => Road.new(inside, outside, 30.0)
    :right => Road.new(outside.reversed(), inside.reversed(), 30.0)
  }

  length = between(edit rng, 0.2, 9.0)
  unit = Unit {
    name: "unit",
    length,
    width: between(edit rng, 0.2, 3.0),
    axle: between(edit rng, 0.0, length),
    drawbar: between(edit rng, -0.1, 2.0),
    hitch: between(edit rng, -0.1, 2.0),
  }

  angle = if rng.below(4) == 0 { 0.0 } else { between(edit rng, 0.0, tau) }
  heading = Heading.of(direction(angle)) else panic("it has a length")
  at = direction(between(edit rng, -2.0, 2.0)) * between(edit rng, 0.0, 18.0)
  Scene { road, inner, unit, pose: Pose { at, heading } }
}

// Whether this move leaves the unit clear of one edge, on the road's side of it.
fn Scene.is_freed(self, side: Side, shift: Point) -> Bool {
  pose = moved(@pose, shift)
  edge = @road.edge(side)
  gap_to(edge, @unit, pose) > 0.0 and is_within(edge, center(@unit, pose)) == (side != @inner)
}

test "a unit is over an edge by the shortest move that frees it, to the place that's named" (
  seed: u64,
) {
  var rng = random.new(seed)
  scene = random_scene(edit rng)
  Pinch { gap, bound, place } = pinch_at(scene.road, scene.unit, scene.pose)
  :edge(side) = bound else panic("there are no obstacles")
  expect (gap > 0.0) == Side.all.all(each => scene.is_freed(each, point(0.0, 0.0)))
  if gap > 0.0 { return }

  // After such a move, another millimeter frees it.
  expect segments(scene.road.edge(side))
    .any(piece => distance_to(piece.from, piece.to, place) < 1e-9)
  expect moves_onto(place, -gap, scene.unit, scene.pose).any(move => {
    any i in 0..720 {
      scene.is_freed(side, move + direction(tau * F64(i) / 720.0) * 0.001)
    }
  })

  for share in [0.2, 0.4, 0.6, 0.8, 0.9, 0.97, 0.999] {
    for i in 0..90 {
      expect not scene.is_freed(side, direction(tau * F64(i) / 90.0) * (-gap * share))
    }
  }
}

test "extra points along an edge's straight pieces don't change a unit's gap" (seed: u64) {
  var rng = random.new(seed)
  Scene { road, unit, pose, .. } = random_scene(edit rng)
  [left, right] = Side.all.map(side => {
    edge = road.edge(side)
    divided(edge[1..edge.size - 1], 2 + rng.below(7))
  }) else panic("there are two")

  gap = pinch_at(Road.new(left, right, road.run_out), unit, pose).gap
  expect gap.is_near(pinch_at(road, unit, pose).gap, 0.001)
}

// The train is 2 m from each edge.
fn survey_with(obstacles: List<Obstacle>, train: Train = tractor_and_wagons()) -> Survey {
  survey(steady_run(train, -3.0, 0.0, 0.0, 350), straight_road(6.0).with_obstacles(obstacles))
}

// The later post is a hair nearer, as rounding might make it.
test "in a tie, an edge is named, then the lower obstacle, and then the unit nearer the front" {
  with_edge = survey_with([post(-2.0, 3.1 - 1e-9, 0.1)])
  expect (with_edge.tightest_by_unit + [with_edge.tightest()]).all(
    spot => spot.pinch.bound is :edge(_)
  )

  var train = tractor_and_wagons()
  train.units[2].width += 1e-9
  found = survey_with([post(15.05, 1.7, 0.2), post(5.05, -1.6 + 1e-9, 0.1)], train)
  expect found.tightest_by_unit.all(spot => spot.pinch.bound == :obstacle(0))
  expect found.tightest_by_obstacle.map(spot => (spot.unit, spot.step)) == [(0, 151), (0, 51)]
  expect found.tightest() is Spot { unit: 0, step: 151, .. }
}

test "an obstacle that's far off the road is measured too, and changes nothing else" {
  found = survey_with([post(10.05, 9000.0, 100.0)])
  expect found.tightest_by_obstacle[0].pinch.gap.is_near(8899.0, 1e-4)
  expect Survey { ..found, tightest_by_obstacle: [] } == survey_with([])
}
