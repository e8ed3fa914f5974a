// The ground between two edges. Both edges carry straight on past their ends, so that a train can
// start before the bend and finish after it.
part proofs/road

import ./geometry { Heading, Point, Pose, Segment, segments }
import ./obstacle { Obstacle }

pub table Side | sign: F64 {
  left         | 1.0
  right        | -1.0
}

// A line across the road. Its pose is in the middle, and points the way of travel.
pub data Gate { middle: Pose, width: F64 }

// Each edge has one more point at each end than was drawn.
pub type Road {
  pub readonly left: List<Point>,
  pub readonly right: List<Point>,
  pub readonly entry: Gate,
  pub readonly exit: Gate,
  pub readonly run_out: F64,
  pub readonly obstacles: List<Obstacle> = [],
} where left.size >= 4, right.size >= 4

pub type BadRoad = wrong_way_round | crosses(Point) | crosses_past_an_end(Point)

// How far apart the places are that are tested for an overlap. It's less than the shortest unit.
const overlap_spacing = 0.1

// An edge's direction at each end is taken over this much of it, so that a jog can't set it.
const end_length = 1.0

// `run_out` is how far the road carries on before its entry and after its exit.
pub fn Road.new(left: [Point], right: [Point], run_out: F64) -> Road {
  require left.size >= 2, right.size >= 2
  claim if succeeds { result.runs_between(left, right) }

  if geometry.find_crossing(segments(left) + segments(right)) is some(at) {
    fail BadRoad.crosses(at)
  }

  road = carry_on(left, right, run_out, none) else fail BadRoad.wrong_way_round
  collision = road.find_collision() else return road

  // Where two lanes share a fence, only the fence's own direction keeps them apart.
  for guide in Side.all {
    if carry_on(left, right, run_out, guide) is some(guided) and guided.find_collision() is none {
      return guided
    }
  }

  fail BadRoad.crosses_past_an_end(collision)
}

// The same road, with just these obstacles.
pub fn Road.with_obstacles(self, take obstacles: List<Obstacle>) -> Road {
  Road { ..self, obstacles }
}

// Carries the road on past its ends, the way that the `guide` edge runs there, or with no guide,
// midway between the two edges' directions.
fn carry_on(left: [Point], right: [Point], run_out: F64, guide: Side?) -> Road? {
  require left.size >= 2, right.size >= 2
  claim if result is some(road) { road.runs_between(left, right) }

  entry = try gate(first_stretch(left), first_stretch(right), -1.0, guide)
  exit = try gate(last_stretch(left), last_stretch(right), 1.0, guide)
  Road {
    left: [entry.post(:left, -run_out)] + left + [exit.post(:left, run_out)],
    right: [entry.post(:right, -run_out)] + right + [exit.post(:right, run_out)],
    entry,
    exit,
    run_out,
  }
}

// A place where the road runs into itself.
fn Road.find_collision(self) -> Point? {
  geometry.find_crossing(segments(@outline())) else @find_overlap()
}

// The road has these edges, and all of their length lies between its gates.
pub spec fn Road.runs_between(self, left: [Point], right: [Point]) -> Bool {
  identical(@left[1..@left.size - 1], left)
    and identical(@right[1..@right.size - 1], right)
    and @entry.spans(left[0], right[0], -1.0)
    and @exit.spans(left[left.size - 1], right[right.size - 1], 1.0)
}

// The edges' ends are in line with the gate's two sides, and neither is outside it, to a
// micrometer. `outward` is -1 for the entry and 1 for the exit.
spec fn Gate.spans(self, left_end: Point, right_end: Point, outward: F64) -> Bool {
  is_lined_up(@middle.to_local(left_end), @middle.to_local(right_end), @width, outward)
}

spec fn is_lined_up(left: Point, right: Point, width: F64, outward: F64) -> Bool {
  left.x * outward <= 1e-6
    and right.x * outward <= 1e-6
    and (left.y - width / 2.0).abs() <= 1e-6
    and (right.y + width / 2.0).abs() <= 1e-6
}

pub fn Road.edge(self, side: Side) -> [Point] {
  match side {
    :left => @left
    :right => @right
  }
}

// The lines along which an edge would carry on past its ends, to well beyond any plan. One that
// would cross the road, as on a loop, is left out.
pub fn Road.beyond(self, side: Side) -> List<Segment> {
  horizon = @run_out + 1e5
  lines: List<Segment> = [
    Segment { from: @entry.post(side, -horizon), to: @entry.post(side, -@run_out) },
    Segment { from: @exit.post(side, @run_out), to: @exit.post(side, horizon) },
  ]

  outline = segments(@outline())
  lines.filter(line => not outline.any(piece => geometry.crosses(line, piece)))
}

// Goes once round the road, and ends where it began.
pub fn Road.outline(self) -> List<Point> { @left + @right.reversed() + [@left[0]] }

pub fn Road.contains(self, target: Point) -> Bool { @layers_at(target) == 1 }

pub fn Road.is_touched_by(self, obstacle: Obstacle) -> Bool {
  sides = segments(@outline())
  @contains(obstacle.outline[0]) or obstacle.encloses(@left[0]) or obstacle.pieces().any(piece => {
    sides.any(side => piece.gap_to(side) <= obstacle.radius + 1e-6)
  })
}

// How many stretches of road lie on the target. The outline runs clockwise, so a ray from the
// target crosses it southward once more than northward for each.
fn Road.layers_at(self, target: Point) -> Int {
  var layers = 0
  for i in 1..@left.size {
    layers += geometry.southward_crossings(@left[i - 1], @left[i], target)
  }

  for i in 1..@right.size {
    layers -= geometry.southward_crossings(@right[i - 1], @right[i], target)
  }

  layers += geometry.southward_crossings(@left[@left.size - 1], @right[@right.size - 1], target)
  layers - geometry.southward_crossings(@left[0], @right[0], target)
}

// The road can run into itself though no two pieces of its outline cross, as on a lap whose exit is
// in line with its entry. So this walks down the middle of the straight at each end.
fn Road.find_overlap(self) -> Point? {
  count = (@run_out / overlap_spacing).ceil().to_int() else panic("a train's length is finite")
  for i in 0..count {
    distance = @run_out * (F64(i) + 0.5) / F64(count)
    for at in [@entry.middle.ahead(-distance), @exit.middle.ahead(distance)] {
      if @layers_at(at) > 1 { return at }
    }
  }

  none
}

// Whether the target is on the straight that follows the exit. Being beyond the exit's line isn't
// enough, since in a hairpin the start is beyond it too.
pub fn Road.is_past_exit(self, target: Point) -> Bool {
  local = @exit.middle.to_local(target)
  0.0 <= local.x <= @run_out and local.y.abs() <= @exit.width / 2.0
}

// Ranks the pieces of an edge by their distance from a target. Where an edge runs out and back
// along a fence, two are equally near, and the one that has the target on its road side comes
// first.
pub fn nearness(piece: Segment, side: Side, target: Point) -> F64 {
  is_behind = piece.vector().cross(target - piece.from) * side.sign > 0.0
  (target - piece.nearest_to(target)).length_squared() + if is_behind { 1e-7 } else { 0.0 }
}

// Where one side of the road is, at `distance` beyond the gate.
pub fn Gate.post(self, side: Side, distance: F64 = 0.0) -> Point {
  @middle.to_ground(geometry.point(distance, side.sign * @width / 2.0))
}

// The straight line from an edge's start to the point that's `end_length` along it, or to its other
// end if it's shorter.
fn first_stretch(edge: [Point]) -> Segment { Segment { from: edge[0], to: point_along(edge) } }

fn last_stretch(edge: [Point]) -> Segment {
  Segment { from: point_along(edge.reversed()), to: edge[edge.size - 1] }
}

fn point_along(edge: [Point]) -> Point {
  var to_go = end_length
  for i, piece in segments(edge) {
    length = piece.vector().length()

    // All of a first piece runs the same way, and its own end has no rounding in it.
    if length >= to_go {
      return if i == 0 { piece.to } else { piece.from.mix(piece.to, to_go / length) }
    }

    to_go -= length
  }

  edge[edge.size - 1]
}

// A stretch that comes back to where it began, as round a short fence, has no direction.
fn direction_of(stretch: Segment) -> Point {
  Heading.of(stretch.vector())?.vector() else geometry.point(0.0, 0.0)
}

// The gate at one end of the road, given the edges' stretches there. `outward` is -1 for the entry
// and 1 for the exit. The gate is level with the edge that reaches farther. Returns none if the
// edges run opposite ways, or the left one isn't on the left.
fn gate(left: Segment, right: Segment, outward: F64, guide: Side?) -> Gate? {
  heading = try Heading.of(match guide {
    none => direction_of(left) + direction_of(right)
    some(:left) => left.vector()
    some(:right) => right.vector()
  })

  (left_end, right_end) = if outward > 0.0 { (left.to, right.to) } else { (left.from, right.from) }
  gate_across(left_end, right_end, heading, outward)
}

fn gate_across(left_end: Point, right_end: Point, heading: Heading, outward: F64) -> Gate? {
  require left_end.x.abs() <= 1e6,
    left_end.y.abs() <= 1e6,
    right_end.x.abs() <= 1e6,
    right_end.y.abs() <= 1e6
  require outward == 1.0 or outward == -1.0
  claim if result is some(found) { found.spans(left_end, right_end, outward) }

  between = Pose { at: left_end.mix(right_end, 0.5), heading }
  half_across = between.to_local(left_end)
  if half_across.y <= 0.0 { return none }
  shift = half_across.x.abs() * outward
  middle = Pose { at: between.ahead(shift), heading }
  proof ends_are_opposite(between, left_end, right_end)
  proof shifts_along(between, shift, middle, left_end)
  proof shifts_along(between, shift, middle, right_end)
  proof lines_up(
    half_across,
    between.to_local(right_end),
    middle.to_local(left_end),
    middle.to_local(right_end),
    outward,
  )
  Gate { middle, width: 2.0 * half_across.y }
}
