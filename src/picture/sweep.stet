// The marks that a run leaves on the ground, as shapes in meters.
import /src/footprint { body }
import /src/geometry { Point, Pose, Segment, point, segments }
import /src/motion { Run }
import /src/train { Unit }

// The steps that are drawn, which include the first and the last. Between two of them, a track is
// within a centimeter or so of straight.
pub fn drawn_steps(run: Run) -> List<Int> {
  var steps = List<Int>()
  for step in 0..run.steps.size - 1 by 3 { steps.push(step) }
  steps + [run.steps.size - 1]
}

pub fn drawn_poses(run: Run, unit: Int) -> List<Pose> {
  drawn_steps(run).map(step => run.steps[step][unit])
}

// The line that one point of a unit follows.
pub fn track(poses: [Pose], local: Point) -> List<Point> {
  poses.map(pose => pose.to_ground(local))
}

// Polygons that together cover the ground that a unit sweeps. That's where it starts, and what each
// part of its outline passes over. The sides are split at the axle, since in a turn one half moves
// out as the other moves in.
pub fn swept_polygons(unit: Unit, poses: [Pose]) -> List<List<Point>> {
  start = body(unit, poses[0])
  [front_left, rear_left, rear_right, front_right] = start.local_corners()
  axle_left = point(0.0, start.half_width)
  outline = [front_left, axle_left, rear_left, rear_right, -axle_left, front_right, front_left]

  // A drawbar or a hitch that sticks out sweeps ground of its own.
  var sides = segments(outline)
  if unit.drawbar > 0.0 {
    sides.push(Segment { from: point(unit.front(), 0.0), to: point(unit.eye(), 0.0) })
  }

  if unit.hitch > 0.0 {
    sides.push(Segment { from: point(unit.rear(), 0.0), to: point(unit.pin(), 0.0) })
  }

  var polygons: List<List<Point>> = [start.corners()]
  for turn in split_into_turns(poses) {
    for side in sides {
      polygons.push(track(turn, side.from) + track(turn, side.to).reversed())
    }
  }

  polygons
}

// A side that swings out and back would make a polygon that cancels itself, so each polygon only
// covers a turn to one side. Each turn begins with the last pose of the one before.
fn split_into_turns(poses: [Pose]) -> List<List<Pose>> {
  var turns = List<List<Pose>>(), first = 0, direction = 0.0
  for i in 1..poses.size {
    angle = poses[i - 1].heading.angle_to(poses[i].heading)
    if angle.abs() < 1e-4 { continue }
    if angle * direction < 0.0 {
      turns.push(poses[first..i])
      first = i - 1
    }

    direction = angle
  }

  turns.push(poses[first..])
  turns
}
