// The algebra behind the claims about two footprints, or a footprint and an obstacle, in
// footprint.stet.
part of footprint

proof fn stays_off(footprint: Footprint, other: Footprint, x: F64, y: F64) {
  spec origin = footprint.pose.to_local(other.pose.at)
  spec ahead = other.pose.heading.to_local(footprint.pose.heading.vector())
  spec left = ahead.perpendicular()

  require other.covers(x, y)
  require other.is_outside(origin.x, ahead, footprint.rear, footprint.front)
    or other.is_outside(origin.y, left, -footprint.half_width, footprint.half_width)

  claim not footprint.covers_spot(other.pose, x, y)

  spot = footprint.pose.to_local(other.pose.to_ground(point(x, y)))
  changes_frame(footprint.pose, other.pose, x, y)
  stays_outside(other, x, y, origin.x, ahead, spot.x, footprint.rear, footprint.front)
  stays_outside(other, x, y, origin.y, left, spot.y, -footprint.half_width, footprint.half_width)
}

// `value` is how far along the axis the footprint's point (x, y) is.
proof fn stays_outside(
  footprint: Footprint,
  x: F64,
  y: F64,
  start: F64,
  axis: Point,
  value: F64,
  low: F64,
  high: F64,
) {
  require footprint.covers(x, y), is_along(value, start, axis, x, y)
  require low.abs() <= 300.0, high.abs() <= 300.0
  claim if footprint.is_outside(start, axis, low, high) { value < low or value > high }

  stays_within(footprint, axis, x, y)
  stays_within(footprint, -axis, x, y)
}

proof fn changes_frame(frame: Pose, pose: Pose, x: F64, y: F64) {
  require x.abs() <= 300.0, y.abs() <= 50.0

  spec origin = frame.to_local(pose.at)
  spec ahead = pose.heading.to_local(frame.heading.vector())
  spec spot = frame.to_local(pose.to_ground(point(x, y)))
  claim is_along(spot.x, origin.x, ahead, x, y)
  claim is_along(spot.y, origin.y, ahead.perpendicular(), x, y)
}

spec fn is_along(value: F64, start: F64, axis: Point, x: F64, y: F64) -> Bool {
  axis.x.abs() <= 2.01
    and axis.y.abs() <= 2.01
    and start.abs() <= 5e7
    and value.abs() <= 5e7
    and (value - start - (x * axis.x + y * axis.y)).abs() <= 3e-7
}

// A point that's more than `radius` beyond a footprint's extent is that far from its point (x, y).
proof fn stays_away(
  footprint: Footprint,
  axis: Heading,
  radius: Radius,
  far_x: F64,
  far_y: F64,
  x: F64,
  y: F64,
) {
  require footprint.covers(x, y), far_x.abs() <= 3.1e8, far_y.abs() <= 3.1e8
  require far_x * axis.x + far_y * axis.y > footprint.extent_along(axis.vector()) + radius + 8e-6
  claim is_longer(far_x - x, far_y - y, radius)

  stays_within(footprint, axis.vector(), x, y)
  (dx, dy) = (far_x - x, far_y - y)
  if dx.abs() > 101.0 or dy.abs() > 101.0 {
    is_very_long(dx, dy, radius)
  } else {
    prove dx * axis.x + dy * axis.y > radius + 4e-6
    outruns_its_shadow(dx, dy, axis, radius)
  }
}

proof fn is_very_long(x: F64, y: F64, radius: Radius) {
  require x.abs() <= 4e8, y.abs() <= 4e8, x.abs() > 101.0 or y.abs() > 101.0
  claim is_longer(x, y, radius)
}

// A vector is at least as long as its part along an axis.
proof fn outruns_its_shadow(x: F64, y: F64, axis: Heading, radius: Radius) {
  require x.abs() <= 101.0, y.abs() <= 101.0, x * axis.x + y * axis.y > radius + 4e-6
  claim is_longer(x, y, radius)

  // The vector less that part has a square, which can't be negative.
  shadow = radius + 4e-6
  (rest_x, rest_y) = (x - shadow * axis.x, y - shadow * axis.y)
  prove rest_x * rest_x + rest_y * rest_y >= 0.0
}
