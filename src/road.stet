// The ground between two edges. Both edges carry straight on past their ends, so that a train can
// start before the bend and finish after it.
import ./geometry { Heading, Point, Pose, Segment, segments }

pub table Side | sign: F64 {
  left         | 1.0
  right        | -1.0
}

// A line across the road. Its pose is in the middle, and points the way of travel.
pub data Gate { middle: Pose, width: F64 }

// Each edge has one more point at each end than was drawn.
pub type Road {
  pub readonly left: List<Point>,
  pub readonly right: List<Point>,
  pub readonly entry: Gate,
  pub readonly exit: Gate,
  pub readonly run_out: F64,
} where left.size >= 4, right.size >= 4

pub type BadRoad = wrong_way_round | crosses(Point) | crosses_past_an_end(Point)

// `run_out` is how far the road carries on before its entry and after its exit.
pub fn Road.new(left: [Point], right: [Point], run_out: F64) -> Road {
  require left.size >= 2, right.size >= 2

  if find_crossing(segments(left) + segments(right)) is some(at) { fail BadRoad.crosses(at) }
  entry = gate(first_piece(left), first_piece(right), -1.0) else fail BadRoad.wrong_way_round
  exit = gate(last_piece(left), last_piece(right), 1.0) else fail BadRoad.wrong_way_round
  road = Road {
    left: [entry.post(:left, -run_out)] + left + [exit.post(:left, run_out)],
    right: [entry.post(:right, -run_out)] + right + [exit.post(:right, run_out)],
    entry,
    exit,
    run_out,
  }

  if find_crossing(segments(road.outline())) is some(at) { fail BadRoad.crosses_past_an_end(at) }
  road
}

pub fn Road.edge(self, side: Side) -> [Point] {
  match side {
    :left => @left
    :right => @right
  }
}

// Goes once round the road, and ends where it began.
pub fn Road.outline(self) -> List<Point> { @left + @right.reversed() + [@left[0]] }

// A ray from a point on the road crosses its outline an odd number of times.
pub fn Road.contains(self, target: Point) -> Bool {
  var crossings = 0
  for side in Side.all {
    edge = @edge(side)
    for i in 1..edge.size {
      if is_east_of(edge[i - 1], edge[i], target) { crossings += 1 }
    }
  }

  if is_east_of(@left[0], @right[0], target) { crossings += 1 }
  if is_east_of(@left[@left.size - 1], @right[@right.size - 1], target) { crossings += 1 }
  crossings % 2 == 1
}

// Whether the target is on the straight that follows the exit. Being beyond the exit's line isn't
// enough, since in a hairpin the start is beyond it too.
pub fn Road.is_past_exit(self, target: Point) -> Bool {
  local = @exit.middle.to_local(target)
  0.0 <= local.x <= @run_out and local.y.abs() <= @exit.width / 2.0
}

// Whether a ray that runs east from the target crosses the segment from `a` to `b`.
fn is_east_of(a: Point, b: Point, target: Point) -> Bool {
  (a.y > target.y) != (b.y > target.y) and ((b - a).cross(target - a) > 0.0) == (b.y > a.y)
}

// Ranks the pieces of an edge by their distance from a target. Where an edge runs out and back
// along a fence, two are equally near, and the one that has the target on its road side comes
// first.
pub fn nearness(piece: Segment, side: Side, target: Point) -> F64 {
  is_behind = piece.vector().cross(target - piece.from) * side.sign > 0.0
  (target - piece.nearest_to(target)).length_squared() + if is_behind { 1e-7 } else { 0.0 }
}

// Where one side of the road is, at `distance` beyond the gate.
pub fn Gate.post(self, side: Side, distance: F64 = 0.0) -> Point {
  @middle.to_ground(geometry.point(distance, side.sign * @width / 2.0))
}

fn first_piece(edge: [Point]) -> Segment { Segment { from: edge[0], to: edge[1] } }

fn last_piece(edge: [Point]) -> Segment {
  Segment { from: edge[edge.size - 2], to: edge[edge.size - 1] }
}

// The gate at one end of the road, given the edges' pieces there. `outward` is -1 for the entry and
// 1 for the exit. The gate is square to the edges' mean direction, and level with the one that
// reaches farther. Returns none if the edges run opposite ways, or the left one isn't on the left.
fn gate(left: Segment, right: Segment, outward: F64) -> Gate? {
  heading = try Heading.of(left.vector().normalize_or_zero() + right.vector().normalize_or_zero())
  (left_end, right_end) = if outward > 0.0 { (left.to, right.to) } else { (left.from, right.from) }
  between = Pose { at: left_end.mix(right_end, 0.5), heading }
  half_across = between.to_local(left_end)
  if half_across.y <= 0.0 { return none }
  middle = Pose { at: between.ahead(half_across.x.abs() * outward), heading }
  Gate { middle, width: 2.0 * half_across.y }
}

// Pieces may touch, as they do where an edge runs out and back along one fence.
fn find_crossing(pieces: [Segment]) -> Point? {
  for i, piece in pieces {
    for other in pieces[..i] {
      if straddles(piece, other) and straddles(other, piece) {
        before = piece.offset_of(other.from)
        return other.from.mix(other.to, before / (before - piece.offset_of(other.to)))
      }
    }
  }

  none
}

// Whether the ends of `other` are on opposite sides of `line`, by more than rounding could explain.
fn straddles(line: Segment, other: Segment) -> Bool {
  from = line.offset_of(other.from)
  to = line.offset_of(other.to)
  min(from, to) < -1e-6 and max(from, to) > 1e-6
}
