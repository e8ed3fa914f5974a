// A slow, plain way to measure a run, for tests to compare with. It works on the ground, with the
// sides of each unit, and calls none of the program's geometry.
import math { pi }
import ./geometry { Point, Pose, point }
import ./obstacle { Obstacle }
import ./road { Road }
import ./train { Unit }

// The point that's this far behind the unit's front, and this far to its left.
fn spot(unit: Unit, pose: Pose, behind: F64, left: F64) -> Point {
  forward = point(pose.heading.x, pose.heading.y)
  pose.at + forward * (unit.axle - behind) + forward.perpendicular() * left
}

pub fn corners(unit: Unit, pose: Pose) -> List<Point> {
  [(0.0, 0.5), (1.0, 0.5), (1.0, -0.5), (0.0, -0.5)].map(
    ((along, across)) => spot(unit, pose, along * unit.length, across * unit.width)
  )
}

// The distance from an edge to a unit, its drawbar or its hitch. It's 0 if they meet.
pub fn gap_to(edge: [Point], unit: Unit, pose: Pose) -> F64 {
  outline = corners(unit, pose)
  if edge.any(at => is_within(outline, at)) { return 0.0 }
  eye = spot(unit, pose, -unit.drawbar, 0.0)
  pin = spot(unit, pose, unit.length + unit.hitch, 0.0)
  var least = F64.infinity()
  for i in 1..edge.size {
    least = min(least, distance_between(edge[i - 1], edge[i], eye, pin))
    for j in 0..4 {
      least = min(least, distance_between(edge[i - 1], edge[i], outline[j], outline[(j + 1) % 4]))
    }
  }

  least
}

// The distance from an obstacle to a unit, its drawbar or its hitch. It's 0 if they meet.
pub fn gap_to_obstacle(obstacle: Obstacle, unit: Unit, pose: Pose) -> F64 {
  if is_within(obstacle.outline, center(unit, pose)) { return 0.0 }
  max(gap_to(obstacle.outline, unit, pose) - obstacle.radius, 0.0)
}

// It's 0 on the obstacle's rim.
pub fn rim_distance(obstacle: Obstacle, target: Point) -> F64 {
  var least = F64.infinity()
  for i in 1..obstacle.outline.size {
    least = min(least, distance_to(obstacle.outline[i - 1], obstacle.outline[i], target))
  }

  least - obstacle.radius
}

// The distance between two bodies, given their corners. It's 0 if they meet.
pub fn gap_between(first: [Point], second: [Point]) -> F64 {
  if is_within(first, second[0]) or is_within(second, first[0]) { return 0.0 }
  var least = F64.infinity()
  for i in 0..4 {
    for j in 0..4 {
      gap = distance_between(first[i], first[(i + 1) % 4], second[j], second[(j + 1) % 4])
      least = min(least, gap)
    }
  }

  least
}

pub fn center(unit: Unit, pose: Pose) -> Point { spot(unit, pose, unit.length / 2.0, 0.0) }

pub fn is_on_road(road: Road, unit: Unit, pose: Pose) -> Bool {
  is_within(road.left + road.right.reversed(), center(unit, pose))
}

pub fn moved(pose: Pose, shift: Point) -> Pose { Pose { ..pose, at: pose.at + shift } }

// The moves of this length that bring a side of the unit, or its center line, up to `place`.
pub fn moves_onto(place: Point, length: F64, unit: Unit, pose: Pose) -> List<Point> {
  outline = corners(unit, pose)
  var lines = List.filled_by(4, i => (outline[i], outline[(i + 1) % 4]))
  lines.push(
    (spot(unit, pose, -unit.drawbar, 0.0), spot(unit, pose, unit.length + unit.hitch, 0.0))
  )
  var moves = List<Point>()
  for (from, to) in lines {
    along = (to - from).normalize_or_zero()
    aside = max(length.powi(2) - along.cross(place - from).powi(2), 0.0).sqrt()
    for sign in [1.0, -1.0] {
      reach = (along.dot(place - from) + sign * aside).clamp(0.0, (to - from).length())
      moves.push(place - from - along * reach)
    }
  }

  moves.filter(move => move.length().is_near(length, 1e-4))
}

pub fn degrees_between(a: Pose, b: Pose) -> F64 {
  (a.heading.x * b.heading.x + a.heading.y * b.heading.y).clamp(-1.0, 1.0).acos().to_degrees()
}

// Someone who stands inside a polygon turns right round to follow its outline.
pub fn is_within(polygon: [Point], target: Point) -> Bool {
  var turn = 0.0
  for i, corner in polygon {
    (from, to) = (corner - target, polygon[(i + 1) % polygon.size] - target)
    turn += from.cross(to).atan2(from.dot(to))
  }

  turn.abs() > pi
}

// Between the segment from a to b and the one from c to d.
fn distance_between(a: Point, b: Point, c: Point, d: Point) -> F64 {
  if is_between(a, b, c, d) and is_between(c, d, a, b) { return 0.0 }
  min(
    min(distance_to(a, b, c), distance_to(a, b, d)),
    min(distance_to(c, d, a), distance_to(c, d, b)),
  )
}

// Whether the line through a and b has c on one side and d on the other.
fn is_between(a: Point, b: Point, c: Point, d: Point) -> Bool {
  (b - a).cross(c - a) * (b - a).cross(d - a) < 0.0
}

pub fn distance_to(a: Point, b: Point, target: Point) -> F64 {
  if a == b { return (a - target).length() }
  share = ((target - a).dot(b - a) / (b - a).length_squared()).clamp(0.0, 1.0)
  (a.mix(b, share) - target).length()
}
