import ./samples { line }

fn cart() -> Footprint {
  unit = Unit { name: "cart", length: 4.0, width: 2.0, axle: 3.0 }
  body(unit, Pose { at: point(10.0, 10.0), heading: Heading.east() })
}

test "a body is laid out around its axle" {
  expect cart().corners() == line([(13, 11), (9, 11), (9, 9), (13, 9)])
}

test "each corner is a half diagonal from the center" {
  expect cart().corners().all(at => (at - cart().center()).length() == cart().half_diagonal())
}

test "the two ways to find the farthest corner agree, unless a side faces that way" {
  corners = cart().local_corners()
  slanted = point(each(-1.0, 0.1), each(-0.1, 1.0))
  expect farthest_corner(corners, slanted).dot(slanted) == cart().extent_along(slanted)
  expect cart().corner_toward(slanted) == farthest_corner(corners, slanted)

  left = point(0.0, 1.0)
  expect farthest_corner(corners, left) == point(3.0, 1.0)
  expect cart().corner_toward(left) == point(-1.0, 1.0)
}

test "an edge touches a body even if none of the body's corners is over it" {
  expect cart().touches(line([(11, 0), (11, 20)]))
  expect cart().touches([point(5.0, 20.0), point(11.0, 10.9), point(17.0, 20.0)])
  expect not cart().touches([point(5.0, 20.0), point(11.0, 11.1), point(17.0, 20.0)])
}

type Near = Int where 6 <= it <= 16

// On this grid, a segment that meets the cart does so at an end or on one of the cart's sides,
// which is at a multiple of 1/2520 of its length.
test "touching agrees with a walk along the edge" (ax: Near, ay: Near, bx: Near, by: Near) {
  is_met = any k in 0..=2520 {
    9 * 2520 <= ax * 2520 + (bx - ax) * k <= 13 * 2520
      and 9 * 2520 <= ay * 2520 + (by - ay) * k <= 11 * 2520
  }

  expect cart().touches(line([(ax, ay), (bx, by)])) == is_met
}
