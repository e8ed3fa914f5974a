// Roads and trains that several modules' tests share.
import math { tau }
import random
import ./drive { Course }
import ./geometry { Heading, Point, Pose, point, segments }
import ./motion { Run }
import ./obstacle { Obstacle }
import ./road { Road }
import ./train { Train, Unit }

pub fn line(pairs: [(Int, Int)]) -> List<Point> { pairs.map(((x, y)) => point(F64(x), F64(y))) }

pub fn between(edit rng: random.Rng, low: F64, high: F64) -> F64 {
  low + (high - low) * rng.float()
}

pub fn direction(angle: F64) -> Point { point(angle.cos(), angle.sin()) }

pub fn post(x: F64, y: F64, radius: F64 = 0.0, margin: F64 = 0.0) -> Obstacle {
  Obstacle("post", [point(x, y)], radius, margin)
}

pub fn on_grid(value: F64, grid: F64) -> F64 { (value / grid).round() * grid }

// A post, a barrier or a ragged outline that goes either way round, within `size` of `center`.
pub fn random_obstacle(
  edit rng: random.Rng,
  center: Point,
  size: F64,
  grid: F64 = 1e-6,
) -> Obstacle {
  loop {
    count = [1, 2, 3, 4, 7, 12, 20][rng.below(7)]
    start = between(edit rng, 0.0, tau)
    turn = if rng.below(2) == 0 { tau } else { -tau }
    points = List.filled_by(count, i => {
      at = center + direction(start + turn * F64(i) / F64(count)) * between(edit rng, 0.0, size)
      at.map(value => on_grid(value, grid))
    })

    radius = if rng.below(2) == 0 { 0.0 } else { on_grid(between(edit rng, 0.0, size / 4.0), grid) }

    // Moving its points onto the grid may cross the outline.
    return Obstacle("obstacle", points, radius) catch _ { continue }
  }
}

// The same edge, with each piece drawn in several parts.
pub fn divided(edge: [Point], parts: Int) -> List<Point> {
  starts = segments(edge)
    .flat_map(piece => List.filled_by(parts, i => piece.from.mix(piece.to, F64(i) / F64(parts))))

  starts + [edge[edge.size - 1]]
}

// Runs east along y = 0 from x = 0 to x = 20.
pub fn straight_road(width: F64) -> Road {
  half = width / 2.0
  Road.new([point(0.0, half), point(20.0, half)], [point(0.0, -half), point(20.0, -half)], 20.0)
}

// Runs east below a fence on y = 0, and turns left round the fence's end at x = 20.
pub fn turn_round_a_fence(width: Int) -> Road {
  outside = line([(0, -width), (20 + width, -width), (20 + width, width), (0, width)])
  Road.new(line([(0, 0), (20, 0), (0, 0)]), outside, 20.0)
}

pub fn tractor_and_wagons() -> Train {
  tractor = Unit { name: "tractor", length: 4.0, width: 2.0, axle: 3.0, hitch: 0.5 }
  wagon = Unit { name: "wagon", length: 4.0, width: 2.0, axle: 2.0, drawbar: 1.0 }
  Train { units: [tractor, wagon, wagon], turn_radius: 5.0 }
}

// Starts with the leader's axle at (x, y), facing east, and holds one curvature.
pub fn steady_run(train: Train, x: F64, y: F64, curvature: F64, steps: Int) -> Run {
  var run = Run.start(train, Pose { at: point(x, y), heading: Heading.east() })
  for _ in 0..steps { run.advance(curvature) }
  run
}

// A left turn round an island that ends at x = 20. Both lanes are `width` wide, and all corners are
// square.
pub fn hairpin(train: Train, island: Int, width: Int) -> Course {
  far = island + width
  inside = if island == 0 {
    line([(0, 0), (20, 0), (0, 0)])
  } else {
    line([(0, 0), (20, 0), (20, island), (0, island)])
  }

  outside = line([(0, -width), (20 + width, -width), (20 + width, far), (0, far)])
  Course.new(train, inside, outside)
}
