// The algebra behind the claims about two footprints in footprint.stet.
part of footprint

proof fn stays_off(footprint: Footprint, other: Footprint, x: F64, y: F64) {
  spec origin = footprint.pose.to_local(other.pose.at)
  spec ahead = other.pose.heading.to_local(footprint.pose.heading.vector())
  spec left = ahead.perpendicular()

  require other.covers(x, y)
  require other.is_outside(origin.x, ahead, footprint.rear, footprint.front)
    or other.is_outside(origin.y, left, -footprint.half_width, footprint.half_width)

  claim not footprint.covers_spot(other.pose, x, y)

  spot = footprint.pose.to_local(other.pose.to_ground(point(x, y)))
  changes_frame(footprint.pose, other.pose, x, y)
  stays_outside(other, x, y, origin.x, ahead, spot.x, footprint.rear, footprint.front)
  stays_outside(other, x, y, origin.y, left, spot.y, -footprint.half_width, footprint.half_width)
}

// `value` is how far along the axis the footprint's point (x, y) is.
proof fn stays_outside(
  footprint: Footprint,
  x: F64,
  y: F64,
  start: F64,
  axis: Point,
  value: F64,
  low: F64,
  high: F64,
) {
  require footprint.covers(x, y), is_along(value, start, axis, x, y)
  require low.abs() <= 300.0, high.abs() <= 300.0
  claim if footprint.is_outside(start, axis, low, high) { value < low or value > high }

  stays_within(footprint, axis, x, y)
  stays_within(footprint, -axis, x, y)
}

proof fn changes_frame(frame: Pose, pose: Pose, x: F64, y: F64) {
  require x.abs() <= 300.0, y.abs() <= 50.0

  spec origin = frame.to_local(pose.at)
  spec ahead = pose.heading.to_local(frame.heading.vector())
  spec spot = frame.to_local(pose.to_ground(point(x, y)))
  claim is_along(spot.x, origin.x, ahead, x, y)
  claim is_along(spot.y, origin.y, ahead.perpendicular(), x, y)
}

spec fn is_along(value: F64, start: F64, axis: Point, x: F64, y: F64) -> Bool {
  axis.x.abs() <= 2.01
    and axis.y.abs() <= 2.01
    and start.abs() <= 5e7
    and value.abs() <= 5e7
    and (value - start - (x * axis.x + y * axis.y)).abs() <= 3e-7
}
