import random
import ./samples { between, line, straight_road, turn_round_a_fence }

test "the middle of a straight road is straight, and evenly marked" {
  middle = Middle.new(straight_road(6.0))
  expect middle.marks[middle.entry_station].at == point(0.0, 0.0)
  expect middle.marks[middle.exit_station].at.x.is_near(20.1, 1e-9)
  expect middle.marks.all(mark => mark.at.y.abs() < 1e-5 and mark.half_width.is_near(3.0, 1e-5))
  for i in 1..middle.marks.size {
    expect 0.0 < middle.marks[i].at.x - middle.marks[i - 1].at.x < 0.21
  }
}

test "the middle goes round a fence, and knows which side of it it's on" {
  road = turn_round_a_fence(6)
  middle = Middle.new(road)
  for mark in middle.marks {
    expect distance(segments(road.left), mark.at)
      .is_near(distance(segments(road.right), mark.at), 0.01)
    if 1.0 < mark.at.x < 19.0 {
      expect mark.left_piece == if mark.at.y < 0.0 { 1 } else { 2 }
    }
  }

  expect middle.marks.any(mark => (mark.at - point(23.0, 0.0)).length() < 0.1)
}

test "the middle passes a side street without going down it" {
  left = line([(0, 3), (10, 3), (10, 40), (14, 40), (14, 3), (30, 3)])
  middle = Middle.new(Road.new(left, line([(0, -3), (30, -3)]), 5.0))
  expect middle.marks.all(mark => mark.at.y.abs() < 0.5)
}

test "edges that meet are a dead end" {
  road = Road.new(line([(0, 3), (10, -3), (20, 3)]), line([(0, -3), (20, -3)]), 5.0)
  expect Middle.new(road) fails DeadEnd { .. }
}

// One edge of a lane that opens out or closes in, just before it ends. `sign` is 1 for the left.
fn uneven_end(edit rng: random.Rng, sign: F64) -> List<Point> {
  mouth = between(edit rng, 10.0, 12.0)
  corner = point(mouth + between(edit rng, 0.0, 2.0), sign * between(edit rng, 1.0, 20.0))
  end = corner + point(between(edit rng, 0.5, 5.0), 0.0)
  [point(0.0, 2.0 * sign), point(mouth, 2.0 * sign), corner, end]
}

test "the middle is unbroken, and as far from one edge as from the other, to its end" (seed: u64) {
  var rng = random.new(seed)
  run_out = between(edit rng, 2.0, 30.0)
  road = Road.new(uneven_end(edit rng, 1.0), uneven_end(edit rng, -1.0), run_out)
  marks = Middle.new(road).marks
  for i, mark in marks {
    expect distance(segments(road.left), mark.at).is_near(mark.half_width, 0.01)
    expect distance(segments(road.right), mark.at).is_near(mark.half_width, 0.01)
    expect i == 0 or (mark.at - marks[i - 1].at).length() < 0.21
  }

  expect road.exit.middle.to_local(marks[marks.size - 1].at).x.is_near(run_out, 0.21)
}
