// How a train moves. The leader is steered, and each other unit is dragged behind the last.
part proofs/motion

import ./geometry { Heading, Point, Pose, is_same_spot, point }
import ./train { Train, TurnRadius, Unit }

// How far the leader's axle moves in one step, in meters.
pub const step_length = 0.1

// The pose of each unit's axle at each step. Step 0 is the start. Only this module can make a Run,
// so its claims hold whoever does the steering.
pub type Run { pub readonly train: Train, pub readonly steps: List<List<Pose>> }
  claim @steps.size >= 1
  claim every poses in @steps { is_hitched(@train.units, poses) }
  claim every i in 1..@steps.size {
    is_within_limit(@steps[i - 1][0], @steps[i][0], @train.turn_radius)
  }
  claim every i in 1..@steps.size { is_dragged(@steps[i - 1], @steps[i]) }

// Each unit's towing eye is on the pin of the unit ahead, to a micrometer.
spec fn is_hitched(units: [Unit], poses: [Pose]) -> Bool {
  poses.size == units.size and every i in 1..units.size {
    is_same_spot(poses[i].ahead(units[i].eye()), poses[i - 1].ahead(units[i - 1].pin()))
  }
}

// On a circle, a step moves the heading's tip by the step's length over the radius. The leader has
// to go a whole step, or it could turn on the spot, and to go the way that it points, or its track
// could bend more than its heading does.
spec fn is_within_limit(before: Pose, after: Pose, radius: F64) -> Bool {
  before.heading.squared_chord_to(after.heading)
      <= (step_length / radius) * (step_length / radius) + 1e-11
    and is_one_step(before.at, after.at)
    and rolls_forward(before, after)
}

spec fn rolls_forward(before: Pose, after: Pose) -> Bool {
  move = after.at - before.at
  before.heading.vector().dot(move) > 0.09
    and after.heading.vector().dot(move) > 0.09
    and slip(before, after).abs() <= 1e-7
}

// No trailer slides sideways, which could keep it off an edge that it would really cut.
spec fn is_dragged(before: [Pose], after: [Pose]) -> Bool {
  before.size >= after.size and every i in 1..after.size { slip(before[i], after[i]).abs() <= 1e-5 }
}

// An axle that only rolls moves as far to one side of its old heading as to the other side of its
// new one, which makes this 0.
spec fn slip(before: Pose, after: Pose) -> F64 {
  move = after.at - before.at
  before.heading.vector().cross(move) + after.heading.vector().cross(move)
}

spec fn is_one_step(from: Point, to: Point) -> Bool {
  ((to - from).length_squared() - step_length * step_length).abs() <= 1e-7
}

// The leader's track bends no tighter than its limit, whatever its heading says.
pub proof fn track_keeps_limit(run: Run, step: Int) {
  require 2 <= step < run.steps.size

  spec a = run.steps[step - 2][0]
  spec b = run.steps[step - 1][0]
  spec c = run.steps[step][0]
  claim is_gentle_bend(a.at, b.at, c.at, run.train.turn_radius)

  two_steps_bend_gently(a, b, c, run.train.turn_radius)
}

// On a circle, a step differs from the one before by the square of its length over the radius. This
// allows five micrometers more.
spec fn is_gentle_bend(a: Point, b: Point, c: Point, radius: F64) -> Bool {
  most = step_length * step_length / radius + 5e-6
  ((c - b) - (b - a)).length_squared() <= most * most
}

// Lines the train up straight behind its leader.
pub fn Run.start(take train: Train, leader: Pose) -> Run {
  claim identical(result.train, old train) and result.steps.size == 1
  claim identical(result.steps[0][0].at, leader.at)
  claim every pose in result.steps[0] { identical(pose.heading, leader.heading) }

  poses = hitch_up(train, leader.at, List.filled(train.units.size, leader.heading))
  Run { train, steps: [poses] }
}

// The poses of a train whose leader's axle is at `at`, and whose units have these headings.
pub fn hitch_up(train: Train, at: Point, headings: [Heading]) -> List<Pose> {
  require headings.size == train.units.size
  claim is_hitched(train.units, result)
  claim identical(result[0].at, at)
  claim every i, pose in result { identical(pose.heading, headings[i]) }

  var poses: List<Pose> = [Pose { at, heading: headings[0] }]
  for i in 1..train.units.size {
    invariant is_hitched(train.units[..i], poses)

    pin = poses[i - 1].ahead(train.units[i - 1].pin())
    poses.push(hang(pin, headings[i], train.units[i].eye()))
  }

  poses
}

pub fn Run.latest(self) -> [Pose] { @steps[@steps.size - 1] }

pub fn Run.advance(edit self, curvature: F64) {
  claim identical(@train, old @train) and identical(@steps[0], old @steps[0])

  @steps.push(next_poses(@train, @latest(), curvature))
}

// Takes one step. A positive curvature turns left, and asking for more than the leader can do gives
// full lock.
pub fn next_poses(train: Train, poses: [Pose], curvature: F64) -> List<Pose> {
  require poses.size == train.units.size, curvature.is_finite()
  claim is_hitched(train.units, result)
  claim is_within_limit(poses[0], result[0], train.turn_radius)
  claim is_dragged(poses, result)

  var moved: List<Pose> = [steer(poses[0], curvature, train.turn_radius)]
  for i in 1..train.units.size {
    invariant is_hitched(train.units[..i], moved)

    pin = moved[i - 1].ahead(train.units[i - 1].pin())
    moved.push(drag(poses[i], train.units[i].eye(), pin))
  }

  moved
}

fn steer(pose: Pose, curvature: F64, radius: TurnRadius) -> Pose {
  require curvature.is_finite()
  claim is_within_limit(pose, result, radius)

  full_lock = step_length / radius
  heading = pose.heading.turned((curvature * step_length).clamp(-full_lock, full_lock))
  prove pose.heading.squared_chord_to(heading) <= full_lock * full_lock + 1e-11
  roll(pose, heading)
}

// A step is the chord of an arc, so it runs midway between the old heading and the new one.
fn roll(pose: Pose, heading: Heading) -> Pose {
  proved require pose.heading.squared_chord_to(heading) <= 0.26
  claim identical(result.heading, heading)
  claim is_one_step(pose.at, result.at) and rolls_forward(pose, result)

  midway = pose.heading.midway_to(heading)
  at = one_step_ahead(Pose { at: pose.at, heading: midway })
  proof runs_midway(pose.heading, heading, midway, at - pose.at)
  Pose { at, heading }
}

fn one_step_ahead(pose: Pose) -> Point {
  claim (result.x - pose.at.x - pose.heading.x * step_length).abs() <= 1e-8
  claim (result.y - pose.at.y - pose.heading.y * step_length).abs() <= 1e-8
  claim is_one_step(pose.at, result)

  pose.ahead(step_length)
}

// The pose of a trailer whose eye has been pulled to `pin`. Its axle has to roll midway between
// its old heading and its new one, which makes the new one the old one's mirror image. Simply
// aiming the trailer at the pin would put it several centimeters off in a tight bend.
fn drag(pose: Pose, eye: F64, pin: Point) -> Pose {
  require pin.x.abs() <= 2e7, pin.y.abs() <= 2e7, eye.abs() <= 200.0
  claim is_same_spot(result.ahead(eye), pin)
  claim slip(pose, result).abs() <= 1e-5

  pull = pin - pose.ahead(-eye)
  heading = pose.heading.mirrored(pull)
  dragged = hang(pin, heading, eye)
  proof rolls_along_pull(pose, eye, pin, heading, dragged.at)
  dragged
}

// Places a trailer by its eye, so that no error can build up in the hitch.
fn hang(pin: Point, heading: Heading, eye: F64) -> Pose {
  require pin.x.abs() <= 2e7, pin.y.abs() <= 2e7, eye.abs() <= 200.0
  claim is_same_spot(result.ahead(eye), pin)

  Pose { at: point(pin.x - heading.x * eye, pin.y - heading.y * eye), heading }
}
