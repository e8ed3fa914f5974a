import ./geometry { segments }

fn corner(x: F64, y: F64, radius: F64 = 0.0) -> Corner { Corner { at: point(x, y), radius } }

test "sharp corners are kept as they are" {
  expect trace_edge([corner(0.0, 0.0), corner(5.0, 0.0), corner(0.0, 0.0)])
    == [point(0.0, 0.0), point(5.0, 0.0), point(0.0, 0.0)]
}

test "two rounded corners can make a half circle, true to a millimeter" {
  side = each(-1.0, 1.0)
  points = trace_edge([
    corner(0.0, 0.0),
    corner(14.0, 0.0, 4.0),
    corner(14.0, 8.0 * side, 4.0),
    corner(0.0, 8.0 * side),
  ])

  expect points[0] == point(0.0, 0.0) and points[points.size - 1] == point(0.0, 8.0 * side)
  expect (points[1] - point(10.0, 0.0)).length() < 1e-9
  expect (points[points.size - 2] - point(10.0, 8.0 * side)).length() < 1e-9
  for piece in segments(points[1..points.size - 1]) {
    expect piece.to.x > 9.999 and piece.vector().length() >= 0.001
    expect 3.999 <= piece.distance_to(point(10.0, 4.0 * side)) <= 4.0
  }
}

test "a corner that can't be drawn is named" {
  expect trace_edge([corner(0.0, 0.0), corner(0.0, 0.0)]) fails BadCorner {
    index: 1,
    mistake: :repeated,
  }

  expect trace_edge([corner(0.0, 0.0), corner(1.0, 0.0, 2.0)]) fails BadCorner {
    index: 1,
    mistake: :rounded_end,
  }

  expect trace_edge([corner(0.0, 0.0), corner(9.0, 0.0, 3.0), corner(9.0, 2.0)]) fails BadCorner {
    index: 2,
    mistake: :no_room,
  }

  expect trace_edge([corner(0.0, 0.0), corner(9.0, 0.0, 1.0), corner(0.0, 0.0)]) fails BadCorner {
    index: 1,
    mistake: :no_room,
  }
}
