// The algebra behind the claims in road.stet.
part of road

proof fn ends_are_opposite(between: Pose, a: Point, b: Point) {
  require a.x.abs() <= 1e6, a.y.abs() <= 1e6, b.x.abs() <= 1e6, b.y.abs() <= 1e6
  require identical(between.at, a.mix(b, 0.5))
  claim between.at.x.abs() <= 2e6 and between.at.y.abs() <= 2e6
  claim between.to_local(a).x.abs() <= 7e6 and between.to_local(a).y.abs() <= 7e6
  claim between.to_local(b).x.abs() <= 7e6 and between.to_local(b).y.abs() <= 7e6
  claim (between.to_local(a).x + between.to_local(b).x).abs() <= 1e-7
  claim (between.to_local(a).y + between.to_local(b).y).abs() <= 1e-7
}

proof fn shifts_along(before: Pose, shift: F64, after: Pose, target: Point) {
  require target.x.abs() <= 1e6, target.y.abs() <= 1e6, shift.abs() <= 7e6
  require identical(after.at, before.ahead(shift)), identical(after.heading, before.heading)
  claim after.to_local(target).x.abs() <= 1e8 and after.to_local(target).y.abs() <= 1e8
  claim (after.to_local(target).x - before.to_local(target).x + shift).abs() <= 3e-7
  claim (after.to_local(target).y - before.to_local(target).y).abs() <= 3e-7
}

// `a` and `b` are the edges' ends as seen from between them, and `left` and `right` from the gate.
proof fn lines_up(a: Point, b: Point, left: Point, right: Point, outward: F64) {
  require outward == 1.0 or outward == -1.0, a.x.abs() <= 7e6, a.y.abs() <= 7e6
  require b.x.abs() <= 7e6, b.y.abs() <= 7e6, (a.x + b.x).abs() <= 1e-7, (a.y + b.y).abs() <= 1e-7
  require left.x.abs() <= 1e8, left.y.abs() <= 1e8, right.x.abs() <= 1e8, right.y.abs() <= 1e8
  require (left.x - a.x + a.x.abs() * outward).abs() <= 3e-7, (left.y - a.y).abs() <= 3e-7
  require (right.x - b.x + a.x.abs() * outward).abs() <= 3e-7, (right.y - b.y).abs() <= 3e-7
  claim is_lined_up(left, right, 2.0 * a.y, outward) by { cases outward == 1.0 }
}
