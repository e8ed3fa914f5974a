import random
import ./geometry { point }
import ./samples { between, line, turn_round_a_fence }

test "the road carries straight on from a square gate at each end" {
  road = Road.new(line([(2, 3), (10, 3)]), line([(0, -1), (13, -1)]), 5.0)
  expect road.left == line([(-5, 3), (2, 3), (10, 3), (18, 3)])
  expect road.right == line([(-5, -1), (0, -1), (13, -1), (18, -1)])
  expect road.entry.middle.at == point(0.0, 1.0) and road.entry.width == 4.0
  expect road.exit.middle.at == point(13.0, 1.0) and road.exit.width == 4.0
}

test "a hairpin contains its lanes, but not its island or the ground outside" {
  inside = line([(0, 0), (20, 0), (20, 4), (0, 4)])
  road = Road.new(inside, line([(0, -5), (25, -5), (25, 9), (0, 9)]), 10.0)
  for x in -15..30 {
    for y in -8..12 {
      is_in_yard = -10 <= x < 25 and -5 <= y < 9
      is_in_island = x < 20 and 0 <= y < 4
      expect road.contains(point(F64(x) + 0.5, F64(y) + 0.5)) == (is_in_yard and not is_in_island)
    }
  }

  // These are level with corners, which a ray mustn't count twice.
  expect road.contains(point(22.0, 4.0)) and not road.contains(point(-12.0, 4.0))
}

test "an edge may run out and back along one fence" {
  road = turn_round_a_fence(6)
  expect road.contains(point(10.0, -0.1)) and road.contains(point(10.0, 0.1))
}

// Either lane may narrow or widen, and may be drawn for longer than the other.
test "every turn round a fence makes a road, with a lane on each side of it" (seed: u64) {
  var rng = random.new(seed)
  start = between(edit rng, 0.0, 10.0)
  end = if rng.below(2) == 0 { start } else { between(edit rng, 0.0, 10.0) }
  fence = [point(start, 0.0), point(30.0, 0.0), point(end, 0.0)]
  outside = [
    point(start, -between(edit rng, 4.0, 8.0)),
    point(38.0, -6.0),
    point(38.0, 6.0),
    point(end, between(edit rng, 4.0, 8.0)),
  ]

  angle = between(edit rng, 0.0, 6.3)
  toward = point(angle.cos(), angle.sin())
  turned_fence = fence.map(at => at.rotate(toward))
  turned_outside = outside.map(at => at.rotate(toward))
  run_out = between(edit rng, 2.0, 40.0)
  road = if rng.below(2) == 0 {
    Road.new(turned_fence, turned_outside, run_out)
  } else {
    Road.new(turned_outside.reversed(), turned_fence.reversed(), run_out)
  }

  for x in 11..30 {
    expect [-1.0, 1.0].all(y => road.contains(point(F64(x), y).rotate(toward)))
  }
}

// The end of an edge, which runs roughly east from `from`. Returns it with the direction from the
// end to the point that's 1 m along. That meter wanders in up to five pieces, and the last of them
// may carry on.
fn wandering_end(edit rng: random.Rng, from: Point) -> (List<Point>, Point) {
  stops = List.filled_by(rng.below(5), _ => between(edit rng, 0.0, 1.0)).sorted() + [1.0]
  var points: List<Point> = [from], at = from, along = 0.0
  for stop in stops {
    angle = between(edit rng, -1.0, 1.0)
    toward = point(angle.cos(), angle.sin())
    at += toward * (stop - along)
    along = stop
    points.push(if stop == 1.0 and rng.below(2) == 0 { at + toward * 0.7 } else { at })
  }

  (points, (at - from).normalize_or_zero())
}

test "the road carries on the way that the first and last meter of its edges run" (seed: u64) {
  var rng = random.new(seed)
  var edges = List<List<Point>>(), way_in = point(0.0, 0.0), way_out = point(0.0, 0.0)
  for y in [4.0, -4.0] {
    (start, entering) = wandering_end(edit rng, point(0.0, y))
    (end, leaving) = wandering_end(edit rng, point(0.0, -y))
    edges.push(start + end.reversed().map(at => point(20.0, 0.0) - at))
    way_in += entering
    way_out += leaving
  }

  road = Road.new(edges[0], edges[1], 10.0)
  expect (road.entry.middle.heading.vector() - way_in.normalize_or_zero()).length() < 1e-9
  expect (road.exit.middle.heading.vector() - way_out.normalize_or_zero()).length() < 1e-9
}

test "an edge that's shorter than a meter runs from one of its ends to the other" {
  short = [point(0.0, 3.0), point(0.2, 3.2), point(0.4, 3.0)]
  road = Road.new(short, line([(0, 0), (10, 0)]), 5.0)
  expect road.entry.middle.heading.vector() == point(1.0, 0.0)
  expect road.exit.middle.heading.vector() == point(1.0, 0.0)
}

// The second fence is a meter long in all, apart from rounding.
test "a fence that's too short to have a direction leaves that to the other edge" {
  fence = [point(0.0, 0.0), each(point(0.3, 0.0), point(0.5 + 1e-12, 1e-7)), point(0.0, 0.0)]
  road = Road.new(fence, line([(0, -5), (6, -5), (6, 5), (0, 5)]), 5.0)
  expect road.entry.middle.heading.vector() == point(1.0, 0.0)
  expect road.exit.middle.heading.vector() == point(-1.0, 0.0)
}

test "edges that make no road are refused" {
  north = line([(0, 3), (10, 3)])
  south = line([(0, 0), (10, 0)])
  expect Road.new(south, north, 5.0) fails BadRoad.wrong_way_round
  expect Road.new(north, south.reversed(), 5.0) fails BadRoad.wrong_way_round
  expect Road.new(line([(0, 3), (10, -3)]), south, 5.0) fails BadRoad.crosses(point(5.0, 0.0))
}

test "a road that would run into itself past its exit is refused" {
  inside = line([(0, 0), (20, 0), (20, 20), (10, 20), (10, 8)])
  outside = line([(0, -4), (24, -4), (24, 24), (6, 24), (6, 8)])
  expect Road.new(inside, outside, 7.0).exit.middle.at == point(8.0, 8.0)
  expect Road.new(inside, outside, 9.0) fails BadRoad.crosses_past_an_end(_)
}

// A lap that starts at x = 20, and ends in the same lane at x = `end`.
fn lap(end: Int, toward: Point) -> Road {
  inside = line([(20, 0), (40, 0), (40, 10), (0, 10), (0, 0), (end, 0)])
  outside = line([(20, -6), (46, -6), (46, 16), (-6, 16), (-6, -6), (end, -6)])
  Road.new(inside.map(at => at.rotate(toward)), outside.map(at => at.rotate(toward)), 7.0)
}

test "a lap whose ends run into each other is refused, though they're in line and nothing crosses" {
  toward = each(point(1.0, 0.0), point(0.0, -1.0), point(0.6, 0.8))
  expect lap(each(7, 10, 15, 20, 25), toward) fails BadRoad.crosses_past_an_end(_)
  expect lap(5, toward) succeeds
}

test "a road that would run into itself is refused, even if the edges only cross at their corners" {
  inside = line([(0, 0), (6, 0), (10, 0), (20, 0), (20, 20), (10, 20), (10, 8)])
  outside = line([(0, -4), (6, -4), (10, -4), (24, -4), (24, 24), (6, 24), (6, 8)])
  expect Road.new(inside, outside, each(9.0, 15.0)) fails BadRoad.crosses_past_an_end(_)
}
