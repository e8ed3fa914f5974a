// The ground that a unit covers, and whether that's on the road.
part proofs/footprint

import ./geometry { Heading, Point, Pose, Segment, is_same_spot, point }
import ./obstacle { Obstacle, Radius }
import ./road { Road }
import ./train { Unit }

// A gap has to be wider than this to count, so that rounding can't hide a touch.
pub const least_gap = 1e-5

// The way that each side of a rectangle faces, in its own frame. Each ends at the corner that has
// the same position in `local_corners`.
pub const sides: [Point; 4] = [point(1.0, 0.0), point(0.0, 1.0), point(-1.0, 0.0), point(0.0, -1.0)]

// A rectangle. It runs from `rear` to `front` along its pose's heading.
pub data Footprint { pose: Pose, rear: F64, front: F64, half_width: F64 }
  where -300.0 <= rear <= front <= 300.0, 0.0 <= half_width <= 50.0

pub fn body(unit: Unit, pose: Pose) -> Footprint {
  claim identical(result.pose, pose) and result.front == unit.axle
  claim (result.front - result.rear - unit.length).abs() <= 1e-12
  claim (2.0 * result.half_width - unit.width).abs() <= 1e-12

  Footprint { pose, rear: unit.rear(), front: unit.front(), half_width: unit.width / 2.0 }
}

// The unit's center line, with the drawbar and the hitch that may stick out past its body.
pub fn spine(unit: Unit, pose: Pose) -> Footprint {
  claim identical(result.pose, pose)
  claim result.front >= unit.axle + unit.drawbar
  claim result.rear <= unit.axle - unit.length - unit.hitch

  rear = min(unit.rear(), unit.pin())
  Footprint { pose, rear, front: max(unit.front(), unit.eye()), half_width: 0.0 }
}

pub fn Footprint.center(self) -> Point {
  claim is_same_spot(result, @pose.ahead(@rear).mix(@pose.ahead(@front), 0.5))

  @pose.ahead((@rear + @front) / 2.0)
}

// Counterclockwise from the front left, in the pose's frame.
pub fn Footprint.local_corners(self) -> [Point; 4] {
  [
    point(@front, @half_width),
    point(@rear, @half_width),
    point(@rear, -@half_width),
    point(@front, -@half_width),
  ]
}

pub fn Footprint.corners(self) -> List<Point> {
  @local_corners().map(corner => @pose.to_ground(corner))
}

// How far its corners are from its center.
pub fn Footprint.half_diagonal(self) -> F64 { point((@front - @rear) / 2.0, @half_width).length() }

// The corner that reaches farthest in a direction, in any frame that they share. In a tie, it's the
// one that's listed first.
pub fn farthest_corner(corners: [Point], direction: Point) -> Point {
  corners.max_by(corner => corner.dot(direction)) else panic("a footprint has corners")
}

// A farthest corner too, in the pose's frame, but one that goes by the direction's signs. If a side
// faces that way, to within rounding, the two functions may choose different ends of it. That can
// change the place that's reported or the line that's found, so neither can stand in for the other.
pub fn Footprint.corner_toward(self, direction: Point) -> Point {
  point(if direction.x > 0.0 { @front } else { @rear }, @half_width.copysign(direction.y))
}

// The moves that slide one of its `sides` over a point, from end to end, in the pose's frame.
pub fn Footprint.moves_past(self, side: Int, at: Point) -> Segment {
  corners = @local_corners()
  Segment { from: at - corners[(side + 3) % 4], to: at - corners[side] }
}

// Whether a side that faces this way can rest on a corner of an edge or an outline. `before` and
// `after` lead from that corner to its neighbors.
pub fn can_rest_on(facing: Point, before: Point, after: Point) -> Bool {
  before.dot(facing) >= 0.0 and after.dot(facing) >= 0.0
}

// The target and the result are in the pose's frame.
pub fn Footprint.nearest_to(self, target: Point) -> Point {
  point(target.x.clamp(@rear, @front), target.y.clamp(-@half_width, @half_width))
}

// Its center is on the road, and no point of either edge is on or under it.
pub spec fn Footprint.is_inside(self, road: Road) -> Bool {
  road.contains(@center()) and @is_clear_of(road.left) and @is_clear_of(road.right)
}

pub spec fn Footprint.is_clear_of(self, edge: [Point]) -> Bool {
  every i in 1..edge.size {
    @covers_none(@pose.to_local(edge[i - 1]), @pose.to_local(edge[i]))
  }
}

// It covers no point between `a` and `b`, which are in its pose's frame.
pub spec fn Footprint.covers_none(self, a: Point, b: Point) -> Bool {
  every t: F64 {
    if 0.0 <= t <= 1.0 { not @covers(a.x + (b.x - a.x) * t, a.y + (b.y - a.y) * t) }
  }
}

pub spec fn Footprint.covers(self, x: F64, y: F64) -> Bool {
  @rear <= x <= @front and -@half_width <= y <= @half_width
}

// Its center isn't inside the outline, and all of it is more than the radius from all of that.
pub spec fn Footprint.is_off(self, obstacle: Obstacle) -> Bool {
  outline = obstacle.outline
  not obstacle.encloses(@center()) and every i in 1..outline.size {
    @is_farther(@pose.to_local(outline[i - 1]), @pose.to_local(outline[i]), obstacle.radius)
  }
}

// All that it covers is more than `radius` from each point between `a` and `b`, which are in its
// pose's frame.
spec fn Footprint.is_farther(self, a: Point, b: Point, radius: F64) -> Bool {
  every t: F64, x: F64, y: F64 {
    if 0.0 <= t <= 1.0 and @covers(x, y) {
      is_longer(a.x + (b.x - a.x) * t - x, a.y + (b.y - a.y) * t - y, radius)
    }
  }
}

spec fn is_longer(x: F64, y: F64, length: F64) -> Bool { x * x + y * y > length * length }

// No spot on the ground is under both, as seen from one of them.
pub spec fn Footprint.is_apart_from(self, other: Footprint) -> Bool {
  @covers_none_of(other) or other.covers_none_of(self)
}

spec fn Footprint.covers_none_of(self, other: Footprint) -> Bool {
  every x: F64, y: F64 {
    if other.covers(x, y) { not @covers_spot(other.pose, x, y) }
  }
}

// It covers the spot that's at (x, y) in another pose's frame.
spec fn Footprint.covers_spot(self, frame: Pose, x: F64, y: F64) -> Bool {
  local = @pose.to_local(frame.to_ground(point(x, y)))
  @covers(local.x, local.y)
}

// Two rectangles are apart only if one is wholly beyond a side of the other.
pub fn Footprint.meets(self, other: Footprint) -> Bool {
  claim result or @is_apart_from(other)

  not (@has_beyond_a_side(other) or other.has_beyond_a_side(self))
}

fn Footprint.has_beyond_a_side(self, other: Footprint) -> Bool {
  claim if result { @covers_none_of(other) }

  // A step along this one's x or y is a step along `ahead` or `left` in the other's frame.
  origin = @pose.to_local(other.pose.at)
  ahead = other.pose.heading.to_local(@pose.heading.vector())
  left = ahead.perpendicular()
  is_off_an_end = other.is_outside(origin.x, ahead, @rear, @front)
  is_off_a_flank = other.is_outside(origin.y, left, -@half_width, @half_width)
  if not (is_off_an_end or is_off_a_flank) { return false }
  prove every x: F64, y: F64 {
    if other.covers(x, y) { not @covers_spot(other.pose, x, y) }
  } by {
    if other.covers(x, y) { stays_off(self, other, x, y) }
  }

  true
}

// Whether all of it is below `low` or above `high`, measured along `axis` with its pose at `start`.
fn Footprint.is_outside(self, start: F64, axis: Point, low: F64, high: F64) -> Bool {
  start + @extent_along(axis) < low - least_gap or start - @extent_along(-axis) > high + least_gap
}

pub fn Footprint.touches(self, edge: [Point]) -> Bool {
  claim result or @is_clear_of(edge)

  for i in 1..edge.size {
    if not @misses(@pose.to_local(edge[i - 1]), @pose.to_local(edge[i])) { return true }
  }

  false
}

// A rectangle and a segment are apart only if a line that's parallel to one of their sides runs
// between them. `a` and `b` are in the pose's frame.
fn Footprint.misses(self, a: Point, b: Point) -> Bool {
  require a.x.abs() <= 1e8, a.y.abs() <= 1e8, b.x.abs() <= 1e8, b.y.abs() <= 1e8
  claim if result { @covers_none(a, b) }

  @is_parted(a, b, point(1.0, 0.0))
    or @is_parted(a, b, point(0.0, 1.0))
    or Heading.of((b - a).perpendicular()) is some(normal) and @is_parted(a, b, normal.vector())
}

fn Footprint.is_parted(self, a: Point, b: Point, axis: Point) -> Bool {
  require a.x.abs() <= 1e8, a.y.abs() <= 1e8, b.x.abs() <= 1e8, b.y.abs() <= 1e8
  require axis.x.abs() <= 1.001, axis.y.abs() <= 1.001
  claim if result { @covers_none(a, b) }

  @is_beyond(a, b, axis) or @is_beyond(a, b, -axis)
}

fn Footprint.is_beyond(self, a: Point, b: Point, axis: Point) -> Bool {
  require a.x.abs() <= 1e8, a.y.abs() <= 1e8, b.x.abs() <= 1e8, b.y.abs() <= 1e8
  require axis.x.abs() <= 1.001, axis.y.abs() <= 1.001
  claim if result { @covers_none(a, b) }

  extent = @extent_along(axis)
  if not (a.dot(axis) > extent + least_gap and b.dot(axis) > extent + least_gap) { return false }
  prove every t: F64 {
    if 0.0 <= t <= 1.0 { not @covers(a.x + (b.x - a.x) * t, a.y + (b.y - a.y) * t) }
  } by {
    if 0.0 <= t <= 1.0 {
      stays_beyond(a, b, axis, extent, t)
      stays_within(self, axis, a.x + (b.x - a.x) * t, a.y + (b.y - a.y) * t)
    }
  }

  true
}

pub fn Footprint.hits(self, obstacle: Obstacle) -> Bool {
  claim result or @is_off(obstacle)

  outline = obstacle.outline
  for i in 1..outline.size {
    if not @keeps_off(@pose.to_local(outline[i - 1]), @pose.to_local(outline[i]), obstacle.radius) {
      return true
    }
  }

  obstacle.encloses(@center())
}

// The shortest line from a rectangle to a segment is square to the segment, or runs to one of its
// ends. `a` and `b` are in the pose's frame.
fn Footprint.keeps_off(self, a: Point, b: Point, radius: Radius) -> Bool {
  require a.x.abs() <= 1e8, a.y.abs() <= 1e8, b.x.abs() <= 1e8, b.y.abs() <= 1e8
  claim if result { @is_farther(a, b, radius) }

  across = (b - a).perpendicular()
  for direction in [a - @nearest_to(a), b - @nearest_to(b), across, -across] {
    if Heading.of(direction) is some(axis) and @has_room(a, b, axis, radius) { return true }
  }

  false
}

fn Footprint.has_room(self, a: Point, b: Point, axis: Heading, radius: Radius) -> Bool {
  require a.x.abs() <= 1e8, a.y.abs() <= 1e8, b.x.abs() <= 1e8, b.y.abs() <= 1e8
  claim if result { @is_farther(a, b, radius) }

  limit = @extent_along(axis.vector()) + radius
  if not (a.dot(axis.vector()) > limit + least_gap and b.dot(axis.vector()) > limit + least_gap) {
    return false
  }

  prove every t: F64, x: F64, y: F64 {
    if 0.0 <= t <= 1.0 and @covers(x, y) {
      is_longer(a.x + (b.x - a.x) * t - x, a.y + (b.y - a.y) * t - y, radius)
    }
  } by {
    if 0.0 <= t <= 1.0 and @covers(x, y) {
      stays_beyond(a, b, axis.vector(), limit, t)
      stays_away(self, axis, radius, a.x + (b.x - a.x) * t, a.y + (b.y - a.y) * t, x, y)
    }
  }

  true
}

// If both ends of a segment are beyond a line, so is every point between them.
proof fn stays_beyond(a: Point, b: Point, axis: Point, extent: F64, t: F64) {
  require a.x.abs() <= 1e8, a.y.abs() <= 1e8, b.x.abs() <= 1e8, b.y.abs() <= 1e8
  require axis.x.abs() <= 1.001, axis.y.abs() <= 1.001, extent.abs() <= 500.0, 0.0 <= t <= 1.0
  require a.dot(axis) > extent + least_gap, b.dot(axis) > extent + least_gap
  claim (a.x + (b.x - a.x) * t) * axis.x + (a.y + (b.y - a.y) * t) * axis.y > extent + 8e-6
}

// No point of a footprint is beyond its extent.
proof fn stays_within(footprint: Footprint, axis: Point, x: F64, y: F64) {
  require axis.x.abs() <= 2.01, axis.y.abs() <= 2.01
  claim if footprint.covers(x, y) {
    x * axis.x + y * axis.y <= footprint.extent_along(axis) + 1e-9
  }
}

// The point of a piece that's nearest to a footprint. `gap` is 0 if they overlap, however far.
pub data Approach { gap: F64, on_piece: Point }

// The piece and the result are in the pose's frame.
pub fn Footprint.approach(self, piece: Segment) -> Approach {
  // They overlap unless this is positive.
  var separation = -F64.infinity()
  for axis in [
    point(1.0, 0.0),
    point(0.0, 1.0),
    piece.vector().perpendicular().normalize() else point(1.0, 0.0),
  ] {
    ahead = @gap_along(axis, piece.from, piece.to)
    separation = max(separation, max(ahead, @gap_along(-axis, piece.from, piece.to)))
  }

  // If they don't, the nearest two points include an end of the piece or a corner of the unit.
  var gap = F64.infinity(), nearest = piece.from
  for corner in @local_corners() {
    if piece.distance_to(corner) < gap {
      gap = piece.distance_to(corner)
      nearest = piece.nearest_to(corner)
    }
  }

  for end in [piece.from, piece.to] {
    distance = (end - @nearest_to(end)).length()
    if distance < gap {
      gap = distance
      nearest = end
    }
  }

  Approach { gap: if separation > 0.0 { gap } else { 0.0 }, on_piece: nearest }
}

// How far beyond the rectangle the segment begins, in the direction of `axis`.
pub fn Footprint.gap_along(self, axis: Point, a: Point, b: Point) -> F64 {
  min(a.dot(axis), b.dot(axis)) - @extent_along(axis)
}

// How far the rectangle reaches from its pose, in the direction of `axis`.
pub fn Footprint.extent_along(self, axis: Point) -> F64 {
  max(@front * axis.x, @rear * axis.x) + @half_width * axis.y.abs()
}
