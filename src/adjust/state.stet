// A train's position as the regulator sees it: the leader's x and y, and then each unit's angle.
import /src/geometry { Point, Pose }
import /src/motion { hitch_up, next_poses }
import /src/train { Train }
import ./regulator { Response }

// The size of the change that a derivative is measured by.
const nudge = 1e-5

pub fn state_size(train: Train) -> Int { angle_index(train.units.size) }

pub fn angle_index(unit: Int) -> Int { 2 + unit }

pub fn difference(from: [Pose], to: [Pose]) -> List<F64> {
  var change: List<F64> = [to[0].at.x - from[0].at.x, to[0].at.y - from[0].at.y]
  for i, pose in from { change.push(pose.heading.angle_to(to[i].heading)) }
  change
}

// Measures how a step responds by taking it again, with each input nudged in turn.
pub fn response(train: Train, poses: [Pose], curvature: F64) -> Response {
  plain = next_poses(train, poses, curvature)
  by_state = List.filled_by(state_size(train), index => {
    moved = next_poses(train, nudged(train, poses, index), curvature)
    difference(plain, moved).map(change => change / nudge)
  })

  // The wheel is nudged toward straight, since it may be at full lock.
  easing = -F64(nudge).copysign(curvature)
  eased = next_poses(train, poses, curvature + easing)
  Response { by_state, by_control: difference(plain, eased).map(change => change / easing) }
}

fn nudged(train: Train, poses: [Pose], index: Int) -> List<Pose> {
  var at = poses[0].at, headings = poses.map(pose => pose.heading)
  match index {
    0 => at.x += nudge
    1 => at.y += nudge
    else => headings[index - angle_index(0)] = headings[index - angle_index(0)].turned(nudge)
  }

  hitch_up(train, at, headings)
}

// How fast the part of a unit that's at `at` moves along `direction`, by each coordinate of the
// state. Turning one unit swings the next joint round its own, and carries the units behind it
// along.
pub fn gradient(train: Train, poses: [Pose], unit: Int, at: Point, direction: Point) -> List<F64> {
  var rates = List.filled(state_size(train), 0.0), joint = poses[0].at
  rates[0] = direction.x
  rates[1] = direction.y
  for i in 0..=unit {
    next = if i < unit { poses[i].ahead(train.units[i].pin()) } else { at }
    rates[angle_index(i)] = (next - joint).cross(direction)
    joint = next
  }

  rates
}
