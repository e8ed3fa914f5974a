import math { tau }
import random
import ./footprint { body, spine }
import ./geometry { Heading }
import ./model { gap_to_obstacle, rim_distance }
import ./samples { between, direction, line, on_grid, post, random_obstacle }
import ./train { Unit }

fn berth_of(unit: Unit, pose: Pose, obstacle: Obstacle) -> Berth {
  berth([body(unit, pose), spine(unit, pose)], obstacle)
}

// A cart that runs from x = -2 to 2 and from y = -1 to 1.
fn expect_berth(obstacle: Obstacle, gap: F64, place: Point, drawbar: F64 = 0.0) {
  cart = Unit { name: "cart", length: 4.0, width: 2.0, axle: 2.0, drawbar }
  found = berth_of(cart, Pose { at: point(0.0, 0.0), heading: Heading.east() }, obstacle)
  expect found.gap.is_near(gap, 1e-4) and (found.place - place).length() < 1e-4
}

test "a post is measured from its rim, and a unit comes off it the nearest way" {
  expect_berth(post(5.0, 5.0, 1.0), 4.0, point(4.4, 4.2))
  expect_berth(post(0.5, 1.5, 0.5), 0.0, point(0.5, 1.0))
  expect_berth(post(0.5, 0.25, 0.5), -1.25, point(0.5, -0.25))
  expect_berth(post(1.75, 0.25), -0.25, point(1.75, 0.25))
  expect_berth(post(2.3, 1.4, 1.0), -0.5, point(1.7, 0.6))
}

test "a drawbar has to come off too" {
  expect_berth(post(3.5, 0.1, 0.3), -0.2, point(3.5, -0.2), drawbar: 2.0)
  expect_berth(Obstacle("gate", line([(3, -9), (3, 9)]), 0.0), -1.0, point(3.0, 0.0), drawbar: 2.0)
}

// The bay is to the north, and the nearest outer wall is 6 m to the south.
test "a unit that's inside an outline may be freed into a bay, but only one that it fits" {
  (half, gap) = each((3, -3.0), (2, -7.0))
  corners = [(-20, -6), (20, -6), (20, 9), (half, 9), (half, 2), (-half, 2), (-half, 9), (-20, 9)]
  cart = Unit { name: "cart", length: 4.0, width: 2.0, axle: 2.0 }
  pose = Pose { at: point(0.0, 0.0), heading: Heading.east() }
  expect berth_of(cart, pose, Obstacle("stand", line(corners), 0.0)).gap.is_near(gap, 1e-9)
}

// Half of the scenes are on a grid, where sides are parallel and many moves tie.
fn random_scene(edit rng: random.Rng) -> (Unit, Pose, Obstacle) {
  grid = if rng.below(2) == 0 { 0.5 } else { 1e-6 }
  length = on_grid(between(edit rng, 0.5, 6.0), grid)
  unit = Unit {
    name: "unit",
    length,
    width: on_grid(between(edit rng, 0.5, 3.0), grid),
    axle: length / 2.0,
    drawbar: on_grid(between(edit rng, -0.1, 2.0), grid),
    hitch: on_grid(between(edit rng, -0.1, 2.0), grid),
  }

  center = point(between(edit rng, -9000.0, 9000.0).round(), 0.0)
  angle = if grid == 0.5 { 0.0 } else { between(edit rng, 0.0, tau) }
  at = center + direction(between(edit rng, 0.0, tau)) * between(edit rng, 0.0, 6.0)
  heading = Heading.of(direction(angle)) else panic("it has a length")
  pose = Pose { at: at.map(value => on_grid(value, grid)), heading }
  (unit, pose, random_obstacle(edit rng, center, 9.0, grid))
}

test "a unit is over an obstacle by the shortest move that frees it, to the place that's named" (
  seed: u64,
) {
  var rng = random.new(seed)
  (unit, pose, obstacle) = random_scene(edit rng)
  Berth { gap, place } = berth_of(unit, pose, obstacle)
  expect rim_distance(obstacle, place).abs() < 1e-6
  expected = gap_to_obstacle(obstacle, unit, pose)

  // A gap of a hundredth of a millimeter or so counts as touching.
  if gap > 0.0 {
    expect gap.is_near(expected, 1e-9)
    expect gap_to_obstacle(post(place.x, place.y), unit, pose).is_near(gap, 1e-6)
    return
  }

  expect expected < 2e-5
  move = shortest_free_move([body(unit, pose), spine(unit, pose)], obstacle)
  freed = model.moved(pose, move.rotate(pose.heading.vector()))
  expect move.length().is_near(-gap, 1e-4) and gap_to_obstacle(obstacle, unit, freed) > 0.0
  expect gap_to_obstacle(post(place.x, place.y), unit, freed) < 1e-4

  for share in [0.2, 0.4, 0.6, 0.8, 0.9, 0.97, 0.999] {
    for i in 0..90 {
      shorter = direction(tau * F64(i) / 90.0) * (-gap * share)
      expect gap_to_obstacle(obstacle, unit, model.moved(pose, shorter)) < 2e-5
    }
  }
}
