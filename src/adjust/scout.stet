// Finds a rough line through the obstacles, which settles the side that each is passed on. Settling
// a line can't do that, since it never takes one across an obstacle.
//
// This drives the whole train in short legs, each at one of a few curvatures, and always carries on
// from the cheapest drive so far. Of the drives that bring the leader to about the same place and
// heading, only the cheapest is kept (a hybrid A* search, with no estimate of what's to come).
import /src/drive { Course, Drive }
import /src/geometry { Heading, Point, Pose, point }
import /src/middle { stations_in }
import /src/motion { next_poses, step_length }
import ./cost { Cost, steering_weight }

// A leg is steered at a whole number of notches, and this many make full lock.
const notches = 4

// Leaders that are this far apart across the road are told apart, if they're near the middle.
const widest_cell = 0.25

// Beyond about this many cells from the middle, they widen, so that a yard has few more than a
// lane.
const even_cells = 20.0

// A leader that's turned this many radians from the way that the road runs has lost it.
const most_angle = 1.5

// The sizes of a cell: along the road in steps or stations, across it in meters, and in radians. A
// notch turns the leader by about one cell in a leg, and that takes it across by about one.
data Grid { leg: Int, width: F64, angle: F64, finish: Int }

fn Grid.new(course: Course) -> Grid {
  turn_radius = course.train.turn_radius
  width = min(widest_cell, turn_radius / 12.0)
  length = (F64(notches) * turn_radius * width).sqrt()
  Grid { leg: stations_in(length), width, angle: width / length, finish: course.finish_station() }
}

type Cell = (Int, Int, Int)

// All the drives that get to the finish share this one.
const last_cell: Cell = (-1, 0, 0)

// Returns none if the leader has lost the road.
fn Grid.cell(self, course: Course, leader: Pose, station: Int) -> Cell? {
  middle = course.middle.tangent(station)
  along = leader.heading.to_local(middle.vector())
  angle = along.y.atan2(along.x)
  if angle.abs() > most_angle { return none }
  if station >= @finish { return last_cell }
  across = even_cells * (middle.offset_of(leader.at) / (even_cells * @width)).asinh()
  (station / @leg, nearest_int(across), nearest_int(angle / @angle))
}

fn nearest_int(value: F64) -> Int { value.round().to_int() else panic("it's finite") }

// A leg follows the one that's at `before` in the list of those that were kept.
data Leg { before: Int?, curvature: F64, steps: Int = 0 }

// Where a drive has got to.
data Trial { poses: List<Pose>, stations: List<Int>, cell: Cell, total: F64, leg: Leg }

fn is_cheaper(a: Trial, b: Trial) -> Bool { a.total < b.total }

// A circle that no axle may enter.
pub data Plug { at: Point, radius: F64 }

fn Plug.stops(self, poses: [Pose]) -> Bool { poses.any(pose => (pose.at - @at).length() < @radius) }

// Returns none if the leader can't stay on the road, or the plugs leave no way.
pub fn scout(course: Course, cost: Cost, plugs: [Plug]) -> Drive? {
  claim if result is some(drive) { course.is_course_of(drive.run) }

  legs = try cheapest_legs(course, cost, plugs)
  curvatures = legs.flat_map(leg => List.filled(leg.steps, leg.curvature))
  course.drive((step, _) => curvatures.get(step))
}

fn cheapest_legs(course: Course, cost: Cost, plugs: [Plug]) -> List<Leg>? {
  grid = Grid.new(course)
  poses = course.start().steps[0]
  stations = course.first_stations(poses)
  first_cell = try grid.cell(course, poses[0], stations[0])
  start = Trial {
    poses,
    stations,
    cell: first_cell,
    total: 0.0,
    leg: Leg { before: none, curvature: 0.0 },
  }

  var trials = Heap.of([start], is_cheaper), kept = List<Leg>(), least_by_cell = Map<Cell, F64>()
  while trials.pop(is_cheaper) is some(trial) {
    if trial.total > (least_by_cell.get(trial.cell) else 0.0) { continue }
    if trial.cell == last_cell { return trace_back(kept, trial.leg) }
    if not course.road.contains(trial.poses[0].at) { continue }
    kept.push(trial.leg)
    for notch in -notches..=notches {
      curvature = course.train.max_curvature() * F64(notch) / F64(notches)
      (leg, cell) = grid.aim(course, trial, Leg { before: kept.size - 1, curvature }) else continue
      to_beat = least_by_cell.get(cell) else F64.infinity()
      next = trial.extended(course, cost, plugs, leg, cell, to_beat) else continue
      least_by_cell[cell] = next.total
      trials.push(next, is_cheaper)
    }
  }

  none
}

// Makes a leg long enough to get to another cell. Most legs lose to one that's already there, so
// this only works out the leader's arc.
fn Grid.aim(self, course: Course, from: Trial, take leg: Leg) -> (Leg, Cell)? {
  var leader = from.poses[0], station = from.stations[0]
  loop {
    // The station can't keep up with a longer stride, and the finish may come partway through a
    // leg.
    stride =
      min(@leg - leg.steps % @leg, stations_in(2.0 + course.middle.marks[station].half_width))
    leg.steps += stride
    leader = round_arc(leader, leg.curvature, F64(stride) * step_length)
    station = course.next_stations([leader], [station])[0]
    cell = try @cell(course, leader, station)
    if cell == last_cell or (cell != from.cell and leg.steps % @leg == 0) { return (leg, cell) }
  }
}

fn round_arc(pose: Pose, curvature: F64, length: F64) -> Pose {
  turn = curvature * length
  local = if turn == 0.0 {
    point(length, 0.0)
  } else {
    point(turn.sin(), 1.0 - turn.cos()) / curvature
  }

  heading = Heading.of(pose.heading.vector().rotate(point(turn.cos(), turn.sin())))
    else panic("it has a length")
  Pose { at: pose.to_ground(local), heading }
}

// Drives a leg, unless it meets a plug or the total gets to `to_beat`. The cost is only sampled,
// but often enough that the leader can't jump an obstacle.
fn Trial.extended(
  self,
  course: Course,
  cost: Cost,
  plugs: [Plug],
  leg: Leg,
  cell: Cell,
  to_beat: F64,
) -> Trial? {
  spacing = stations_in(course.train.units[0].length / 2.0)
  samples = leg.steps.ceil_div(spacing)
  var total = @total + F64(leg.steps) * steering_weight(course.train) * leg.curvature.powi(2)
  if total >= to_beat { return none }
  var poses = @poses, stations = @stations
  for sample in 0..samples {
    steps = leg.steps * (sample + 1) / samples - leg.steps * sample / samples
    for _ in 0..steps { poses = next_poses(course.train, poses, leg.curvature) }
    if plugs.any(plug => plug.stops(poses)) { return none }
    stations = course.next_stations(poses, stations)
    total += F64(steps) * cost.of_step(course, poses, stations)
    if total >= to_beat { return none }
  }

  Trial { poses, stations, cell, total, leg }
}

fn trace_back(kept: [Leg], last: Leg) -> List<Leg> {
  var legs: List<Leg> = [last]
  while legs[legs.size - 1].before is some(before) { legs.push(kept[before]) }
  legs.reversed()
}
