// Points, directions and poses on flat ground. Lengths are in meters, x runs east and y runs north.
part proofs/geometry

import vectors { Vec2, vec2 }

pub type Point = Vec2<F64>

pub fn point(x: F64, y: F64) -> Point { vec2(x, y) }

pub spec fn is_same_spot(a: Point, b: Point) -> Bool {
  (a.x - b.x).abs() <= 5e-7 and (a.y - b.y).abs() <= 5e-7
}

// A direction. It keeps a length of 1 however often it's turned, so that a unit that's laid along
// it neither grows nor shrinks.
pub type Heading { pub readonly x: F64, pub readonly y: F64 }
  claim @x.abs() <= 1.001 and @y.abs() <= 1.001 and (@x * @x + @y * @y - 1.0).abs() <= 1e-14

pub fn Heading.east() -> Heading { Heading { x: 1.0, y: 0.0 } }

// Returns none if the vector is too short to have a direction.
pub fn Heading.of(vector: Point) -> Heading? {
  require vector.x.abs() <= 1e9, vector.y.abs() <= 1e9

  length = (vector.x * vector.x + vector.y * vector.y).sqrt()
  if length < 1e-6 { return none }
  Heading { x: vector.x / length, y: vector.y / length }
}

pub fn Heading.vector(self) -> Point { point(@x, @y) }

// A direction on the ground, as its parts along this heading and to the left of it.
pub fn Heading.to_local(self, direction: Point) -> Point {
  point(@vector().dot(direction), @vector().cross(direction))
}

// Turns left, or right if `chord` is negative, so that the heading's tip moves by `chord`. For a
// small turn, that's close to the angle in radians. Unlike an angle, it needs no sine or cosine,
// which proofs can't follow.
pub fn Heading.turned(self, chord: F64) -> Heading {
  require chord.abs() <= 0.5
  claim @squared_chord_to(result) <= chord * chord + 1e-12

  cosine = 1.0 - chord * chord / 2.0
  sine = chord * (1.0 - chord * chord / 4.0).sqrt()
  x = @x * cosine - @y * sine
  y = @x * sine + @y * cosine
  length = (x * x + y * y).sqrt()
  prove (length - 1.0).abs() <= 1e-13
  Heading { x: x / length, y: y / length }
}

// The heading that's halfway through a small turn to `other`.
pub fn Heading.midway_to(self, other: Heading) -> Heading {
  proved require @squared_chord_to(other) <= 0.26
  claim @vector().dot(result.vector()) >= 0.92 and other.vector().dot(result.vector()) >= 0.92
  claim (@vector().cross(result.vector()) + other.vector().cross(result.vector())).abs() <= 1e-13

  sum = @vector() + other.vector()
  prove 3.7 <= sum.length_squared() <= 4.01
  prove @vector().dot(sum) >= 1.86 and other.vector().dot(sum) >= 1.86
  length = (sum.x * sum.x + sum.y * sum.y).sqrt()
  prove 1.9 <= length <= 2.01
  midway = Heading { x: sum.x / length, y: sum.y / length }
  prove (@vector().dot(midway.vector()) * length - @vector().dot(sum)).abs() <= 1e-13
  prove (other.vector().dot(midway.vector()) * length - other.vector().dot(sum)).abs() <= 1e-13
  midway
}

// The mirror image in a line that runs along `line`. One that's too short to have a direction
// leaves the heading as it is.
pub fn Heading.mirrored(self, line: Point) -> Heading {
  require line.x.abs() <= 3.1e7, line.y.abs() <= 3.1e7
  claim (@vector().cross(line) + result.vector().cross(line)).abs() <= 8e-6

  mirror = Heading.of(line) else return self
  image = mirror.vector() * (2.0 * @vector().dot(mirror.vector())) - @vector()
  proof mirror_keeps_length(self, mirror, image)
  heading = Heading.of_unit(image)
  proof sum_runs_along_mirror(self, mirror, image, heading, line)
  heading
}

// Takes out what rounding has added to a length of 1.
fn Heading.of_unit(vector: Point) -> Heading {
  proved require vector.x.abs() <= 6.0,
    vector.y.abs() <= 6.0,
    (vector.length_squared() - 1.0).abs() <= 1e-13
  claim (result.x - vector.x).abs() <= 1e-13 and (result.y - vector.y).abs() <= 1e-13

  length = (vector.x * vector.x + vector.y * vector.y).sqrt()
  Heading { x: vector.x / length, y: vector.y / length }
}

pub spec fn Heading.squared_chord_to(self, other: Heading) -> F64 {
  (other.x - @x) * (other.x - @x) + (other.y - @y) * (other.y - @y)
}

// The angle of the shorter turn to `other`, in radians. Left is positive.
pub fn Heading.angle_to(self, other: Heading) -> F64 {
  @vector().cross(other.vector()).atan2(@vector().dot(other.vector()))
}

// A place and a direction. Its own frame has x pointing ahead and y to the left. The range is a
// thousand times a plan's, and keeps rounding errors far below a micrometer.
pub data Pose { at: Point, heading: Heading } where at.x.abs() <= 1e7, at.y.abs() <= 1e7

// The point that's `distance` ahead, or behind if that's negative.
pub fn Pose.ahead(self, distance: F64) -> Point {
  point(@at.x + @heading.x * distance, @at.y + @heading.y * distance)
}

pub fn Pose.moved_back(self, distance: F64) -> Pose {
  require distance.abs() <= 3e7
  claim identical(result.heading, @heading)
  claim is_same_spot(result.ahead(distance), @at)

  Pose { ..self, at: @ahead(-distance) }
}

pub fn Pose.to_ground(self, local: Point) -> Point { @at + local.rotate(@heading.vector()) }

pub fn Pose.to_local(self, ground: Point) -> Point {
  offset = ground - @at
  point(
    offset.x * @heading.x + offset.y * @heading.y,
    offset.y * @heading.x - offset.x * @heading.y,
  )
}

// The claims about hitches and edges are stated with a pose's frame, so this pins that down. Its x
// runs along the heading and its y to the left, and all three ways of using it agree.
pub proof fn frame_is_true(pose: Pose, local: Point) {
  require local.x.abs() <= 1e5, local.y.abs() <= 1e5

  spec ground = point(
    pose.at.x + pose.heading.x * local.x - pose.heading.y * local.y,
    pose.at.y + pose.heading.y * local.x + pose.heading.x * local.y,
  )

  claim is_same_spot(pose.to_ground(local), ground)
  claim is_same_spot(pose.to_local(ground), local)
  claim if local.y == 0.0 { is_same_spot(pose.ahead(local.x), ground) }
}

pub data Segment { from: Point, to: Point }

// The segments that join these points in order.
pub fn segments(points: [Point]) -> List<Segment> {
  var joined = List<Segment>()
  for i in 1..points.size { joined.push(Segment { from: points[i - 1], to: points[i] }) }
  joined
}

pub fn Segment.vector(self) -> Point { @to - @from }

pub fn Segment.seen_from(self, pose: Pose) -> Segment {
  Segment { from: pose.to_local(@from), to: pose.to_local(@to) }
}

// The point that's this share of the way along.
pub fn Segment.at(self, share: F64) -> Point { @from.mix(@to, share) }

pub fn Segment.nearest_to(self, target: Point) -> Point {
  along = (target - @from).dot(@vector())
  if along <= 0.0 { return @from }
  if along >= @vector().length_squared() { return @to }
  @from + @vector() * (along / @vector().length_squared())
}

pub fn Segment.distance_to(self, target: Point) -> F64 { (target - @nearest_to(target)).length() }

pub fn Segment.gap_to(self, other: Segment) -> F64 {
  if crosses(self, other) { return 0.0 }
  to_its_ends = min(@distance_to(other.from), @distance_to(other.to))
  min(to_its_ends, min(other.distance_to(@from), other.distance_to(@to)))
}

// How far the target is to the left of the segment's line. It's negative on the right.
pub fn Segment.offset_of(self, target: Point) -> F64 {
  @vector().normalize_or_zero().cross(target - @from)
}

// 1 if the segment from `a` to `b` passes east of the target going south, -1 if it does so going
// north, and otherwise 0.
pub fn southward_crossings(a: Point, b: Point, target: Point) -> Int {
  is_east =
    (a.y > target.y) != (b.y > target.y) and ((b - a).cross(target - a) > 0.0) == (b.y > a.y)
  if not is_east { 0 } else if b.y < a.y { 1 } else { -1 }
}

// Pieces may touch, as they do where an edge runs out and back along one fence.
pub fn find_crossing(pieces: [Segment]) -> Point? {
  for i, piece in pieces {
    for other in pieces[..i] {
      if crosses(piece, other) {
        before = piece.offset_of(other.from)
        return other.from.mix(other.to, before / (before - piece.offset_of(other.to)))
      }
    }
  }

  none
}

pub fn crosses(a: Segment, b: Segment) -> Bool { straddles(a, b) and straddles(b, a) }

// Whether the ends of `other` are on opposite sides of `line`, by more than rounding could explain.
fn straddles(line: Segment, other: Segment) -> Bool {
  from = line.offset_of(other.from)
  to = line.offset_of(other.to)
  min(from, to) < -1e-6 and max(from, to) > 1e-6
}

test "a segment's nearest point may be one of its ends" {
  segment = Segment { from: point(0.0, 0.0), to: point(4.0, 0.0) }
  expect segment.nearest_to(point(1.0, 2.0)) == point(1.0, 0.0)
  expect segment.distance_to(point(7.0, 4.0)) == 5.0
  expect segment.distance_to(point(-3.0, -4.0)) == 5.0
  expect segment.offset_of(point(7.0, -4.0)) == -4.0
}

test "a pose's frame has x ahead and y to the left" {
  north = Heading.of(point(0.0, 5.0)) else panic("it's long enough")
  pose = Pose { at: point(10.0, 20.0), heading: north }
  expect pose.ahead(2.0) == point(10.0, 22.0)
  expect pose.to_ground(point(2.0, 1.0)) == point(9.0, 22.0)
  expect pose.to_local(point(9.0, 22.0)) == point(2.0, 1.0)
}

test "a positive chord turns left" {
  angle = Heading.east().angle_to(Heading.east().turned(0.5))
  expect angle.is_near(2.0 * F64(0.25).asin(), 1e-12)
}
