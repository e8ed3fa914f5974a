// Something that stands in the way: a post, a straight barrier or a filled outline.
import ./centimeters { exceeds }
import ./geometry { Point, Segment, find_crossing, point, segments, southward_crossings }

pub type Radius = F64 where 0.0 <= it <= 100.0, "must be from 0 to 100 meters"
pub type Margin = F64 where 0.0 <= it <= 100.0, "must be from 0 to 100 meters"

// All the ground that's within `radius` of the outline, or inside it. The outline ends where it
// began, so a barrier's runs out and back, and a post's has no length. `margin` is the
// clearance that it asks for, which only counts if it's more than the plan's.
pub type Obstacle {
  pub readonly name: Text,
  pub readonly outline: List<Point>,
  pub readonly radius: Radius,
  pub readonly margin: Margin,
} where outline.size >= 2

pub data CrossedOutline { near: Point }

pub fn Obstacle.new(name: Str, points: [Point], radius: Radius, margin: Margin = 0.0) -> Obstacle {
  require points.size >= 1

  obstacle = Obstacle { name, outline: points + [points[0]], radius, margin }
  if find_crossing(obstacle.pieces()) is some(near) { fail CrossedOutline { near } }
  if obstacle.find_twist() is some(near) { fail CrossedOutline { near } }
  obstacle
}

pub fn Obstacle.asks_more_than(self, margin: F64) -> Bool { exceeds(@margin, margin) }

pub fn Obstacle.pieces(self) -> List<Segment> { segments(@outline) }

// An upright rectangle that holds all of an obstacle.
pub data Bounds { low: Point, high: Point }

pub fn Obstacle.bounds(self) -> Bounds { Bounds.around(@outline, @radius) }

pub fn Bounds.around(outline: [Point], radius: F64) -> Bounds {
  var low = outline[0], high = outline[0]
  for at in outline { (low, high) = (low.min(at), high.max(at)) }
  rim = point(radius, radius)
  Bounds { low: low - rim, high: high + rim }
}

pub fn Bounds.distance_to(self, target: Point) -> F64 {
  (target.max(@low).min(@high) - target).length()
}

// The outline, in the order that has its inside on the left.
pub fn Obstacle.counterclockwise(self) -> List<Point> {
  twice_area = @pieces().sum(piece => (piece.from - @outline[0]).cross(piece.vector()))
  if twice_area < 0.0 { @outline.reversed() } else { @outline }
}

// Whether the target is inside the outline. This leaves out the radius.
pub fn Obstacle.encloses(self, target: Point) -> Bool { turns_round(@outline, target) != 0 }

// The obstacle's point that's nearest to the target, which is the target itself if that's on it.
pub fn Obstacle.nearest_to(self, target: Point) -> Point {
  if @encloses(target) { return target }
  piece = @pieces().min_by(each => each.distance_to(target)) else panic("it has a piece")
  outward = target - piece.nearest_to(target)
  if outward.length() <= @radius {
    target
  } else {
    target - outward + outward * (@radius / outward.length())
  }
}

// How many times an outline goes clockwise round the target.
pub fn turns_round(outline: [Point], target: Point) -> Int {
  var turns = 0
  for i in 1..outline.size {
    turns += southward_crossings(outline[i - 1], outline[i], target)
  }

  turns
}

// An outline can pass through itself at a corner, where no two pieces cross. Then it goes round
// some ground twice, or round different parts in opposite ways, which one that only touches itself
// never does. So this looks at the ground on both sides of each stretch.
fn Obstacle.find_twist(self) -> Point? {
  var least = 0, most = 0
  for stretch in @pieces().flat_map(piece => @stretches_of(piece)) {
    aside = (stretch.vector().perpendicular().normalize() else continue) * 1e-5
    for at in [stretch.at(0.5) + aside, stretch.at(0.5) - aside] {
      turns = turns_round(@outline, at)
      (least, most) = (min(least, turns), max(most, turns))
      if most - least > 1 { return stretch.from }
    }
  }

  none
}

// Splits a piece at each corner of the outline that's on it.
fn Obstacle.stretches_of(self, piece: Segment) -> List<Segment> {
  corners = @outline.filter(corner => piece.distance_to(corner) <= 1e-6)
  segments(corners.sorted_by(corner => (corner - piece.from).length_squared()))
}
