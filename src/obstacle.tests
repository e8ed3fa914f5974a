import ./samples { line }

// The same outline, from each of its corners, either way round, and with or without its first point
// again at the end.
fn each_way(corners: [(Int, Int)]) -> List<Point> {
  start = each(0..corners.size)
  points = line(corners[start..] + corners[..start])
  turned = if each(false, true) { points.reversed() } else { points }
  if each(false, true) { turned + [turned[0]] } else { turned }
}

test "a concave outline is filled, and its bay isn't" {
  points = each_way([(0, 0), (6, 0), (6, 4), (4, 4), (4, 2), (2, 2), (2, 4), (0, 4)])
  stand = Obstacle("stand", points, 0.0)
  expect line([(1, 1), (1, 2), (3, 1), (5, 3)]).all(at => stand.encloses(at))
  expect not line([(3, 3), (3, 4), (-1, 2), (-1, 0), (7, 1)]).any(at => stand.encloses(at))
}

test "an outline that crosses itself is refused, and the place is named" {
  expect Obstacle("stall", each_way([(0, 0), (4, 2), (4, 0), (0, 2)]), 0.0) fails CrossedOutline {
    near,
  } and (near - point(2.0, 1.0)).length() < 1e-9
}

test "an outline is refused if it crosses itself at a corner or along a piece, or goes round twice" {
  corners: List<(Int, Int)> = each(
    [(0, 0), (2, 1), (4, 2), (4, 0), (2, 1), (0, 2)],
    [(0, 0), (4, 2), (4, 0), (2, 1), (0, 2)],
    [(0, 0), (1, 1), (3, 1), (4, 2), (4, 0), (3, 1), (1, 1), (0, 2)],
    [(0, 0), (4, 0), (0, 4), (0, 0), (4, 0), (0, 4)],
  )

  expect Obstacle("stall", each_way(corners), 0.0) fails CrossedOutline { .. }
}

test "an outline may touch itself, repeat a point or have no area" {
  corners: List<(Int, Int)> = each(
    [(0, 0), (2, 1), (4, 0), (4, 2), (2, 1), (0, 2)],
    [(0, 0), (4, 0), (4, 2), (2, 0), (0, 2)],
    [(0, 0), (4, 0), (4, 0), (0, 4)],
    [(0, 0), (3, 1), (9, 3)],
    [(0, 0), (3, 1)],
    [(3, 1)],
  )

  expect Obstacle("stall", each_way(corners), 0.0) succeeds
}
