// The geometry behind the claims in motion.stet.
part of motion

proof fn runs_midway(before: Heading, after: Heading, midway: Heading, move: Point) {
  require before.vector().dot(midway.vector()) >= 0.92, after.vector().dot(midway.vector()) >= 0.92
  require (before.vector().cross(midway.vector()) + after.vector().cross(midway.vector())).abs()
    <= 1e-13
  require (move.x - midway.x * step_length).abs() <= 1e-8,
    (move.y - midway.y * step_length).abs() <= 1e-8
  claim before.vector().dot(move) > 0.09 and after.vector().dot(move) > 0.09
  claim (before.vector().cross(move) + after.vector().cross(move)).abs() <= 1e-7
}

// Seen from the pose between them, each of two steps goes at most half of `most` sideways.
proof fn two_steps_bend_gently(a: Pose, b: Pose, c: Pose, radius: TurnRadius) {
  require is_within_limit(a, b, radius), is_within_limit(b, c, radius)
  claim is_gentle_bend(a.at, b.at, c.at, radius)

  most = step_length * step_length / radius
  first = b.at - a.at
  second = c.at - b.at
  step_is_short(first)
  step_is_short(second)
  little_sideways(a.heading, b.heading, first, radius)
  little_sideways(b.heading, c.heading, second, radius)
  steps_differ_little(b.heading, first, second, most)
}

spec fn is_short(move: Point) -> Bool { move.x.abs() <= 0.101 and move.y.abs() <= 0.101 }

spec fn is_whole_step(move: Point) -> Bool {
  (move.length_squared() - step_length * step_length).abs() <= 1e-7
}

proof fn step_is_short(move: Point) {
  require is_whole_step(move)
  claim is_short(move)
}

proof fn little_sideways(before: Heading, after: Heading, move: Point, radius: TurnRadius) {
  require is_short(move), is_whole_step(move)
  require before.squared_chord_to(after) <= (step_length / radius) * (step_length / radius) + 1e-11
  require (before.vector().cross(move) + after.vector().cross(move)).abs() <= 1e-7
  claim before.vector().cross(move).abs() <= step_length * step_length / radius / 2.0 + 1e-6
  claim after.vector().cross(move).abs() <= step_length * step_length / radius / 2.0 + 1e-6

  turn = after.vector() - before.vector()
  lock = step_length / radius
  prove turn.length_squared() <= (lock + 4e-6) * (lock + 4e-6)
  cross_is_small(turn, move, lock + 4e-6)
  prove (turn.cross(move) - after.vector().cross(move) + before.vector().cross(move)).abs() <= 1e-14
}

// A cross product is no more than the product of the lengths.
proof fn cross_is_small(turn: Point, move: Point, most: F64) {
  require turn.x.abs() <= 2.1, turn.y.abs() <= 2.1, is_short(move), 1e-5 <= most <= 0.51
  require turn.length_squared() <= most * most, move.length_squared() <= 0.0100002
  claim turn.cross(move).abs() <= most * 0.1000011 + 1e-7

  (along, across) = (turn.dot(move), turn.cross(move))
  product = turn.length_squared() * move.length_squared()
  prove (along * along + across * across - product).abs() <= 1e-15
  root_is_small(across.abs(), most * 0.1000011)
}

proof fn root_is_small(x: F64, most: F64) {
  require 0.0 <= x <= 1.0, 1e-6 <= most <= 1.0, x * x <= most * most + 3e-15
  claim x <= most + 5e-8
}

proof fn steps_differ_little(heading: Heading, first: Point, second: Point, most: F64) {
  require is_short(first), is_whole_step(first), is_short(second), is_whole_step(second)
  require 0.0 <= most <= 0.051
  require heading.vector().dot(first) > 0.09,
    heading.vector().cross(first).abs() <= most / 2.0 + 1e-6
  require heading.vector().dot(second) > 0.09,
    heading.vector().cross(second).abs() <= most / 2.0 + 1e-6
  claim (second - first).length_squared() <= (most + 5e-6) * (most + 5e-6)

  u = point(heading.vector().dot(first), heading.vector().cross(first))
  v = point(heading.vector().dot(second), heading.vector().cross(second))
  prove (u.length_squared() - first.length_squared()).abs() <= 1e-14
  prove (v.length_squared() - second.length_squared()).abs() <= 1e-14
  prove ((v - u).length_squared() - (second - first).length_squared()).abs() <= 1e-14
  eastward_steps_differ_little(u, v, most)
}

proof fn eastward_steps_differ_little(u: Point, v: Point, most: F64) {
  require 0.0 <= most <= 0.051, 0.09 <= u.x <= 0.21, 0.09 <= v.x <= 0.21
  require u.y.abs() <= most / 2.0 + 1e-6, v.y.abs() <= most / 2.0 + 1e-6
  require (u.length_squared() - 0.01).abs() <= 1.1e-7, (v.length_squared() - 0.01).abs() <= 1.1e-7
  claim (v - u).length_squared() <= (most + 4e-6) * (most + 4e-6)

  prove ((v.x - u.x) * (v.x + u.x) - (u.y - v.y) * (u.y + v.y)).abs() <= 2.3e-7
  prove ((u.y - v.y) * (u.y + v.y)).abs() <= 0.052 * (u.y + v.y).abs() + 1e-15
  prove (v.x - u.x).abs() <= 0.3 * (u.y + v.y).abs() + 1.3e-6
  prove u.y * u.y <= (most / 2.0 + 1e-6) * (most / 2.0 + 1e-6) + 1e-17
  prove v.y * v.y <= (most / 2.0 + 1e-6) * (most / 2.0 + 1e-6) + 1e-17
}

// A trailer's move is the pull, less a part that runs along the sum of its two headings.
proof fn rolls_along_pull(pose: Pose, eye: F64, pin: Point, heading: Heading, at: Point) {
  require pin.x.abs() <= 2e7, pin.y.abs() <= 2e7, eye.abs() <= 200.0
  require identical(at, point(pin.x - heading.x * eye, pin.y - heading.y * eye))

  spec pull = pin - pose.ahead(-eye)
  spec move = at - pose.at

  require (pose.heading.vector().cross(pull) + heading.vector().cross(pull)).abs() <= 8e-6

  claim (pose.heading.vector().cross(move) + heading.vector().cross(move)).abs() <= 1e-5
}
