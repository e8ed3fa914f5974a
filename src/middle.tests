import ./samples { line, straight_road, turn_round_a_fence }

test "the middle of a straight road is straight, and evenly marked" {
  middle = Middle.new(straight_road(6.0))
  expect middle.marks[middle.entry_station].at == point(0.0, 0.0)
  expect middle.marks[middle.exit_station].at.x.is_near(20.1, 1e-9)
  expect middle.marks.all(mark => mark.at.y.abs() < 1e-5 and mark.half_width.is_near(3.0, 1e-5))
  for i in 1..middle.marks.size {
    expect 0.0 < middle.marks[i].at.x - middle.marks[i - 1].at.x < 0.21
  }
}

test "the middle goes round a fence, and knows which side of it it's on" {
  road = turn_round_a_fence(6)
  middle = Middle.new(road)
  for mark in middle.marks {
    expect distance(segments(road.left), mark.at)
      .is_near(distance(segments(road.right), mark.at), 0.01)
    if 1.0 < mark.at.x < 19.0 {
      expect mark.left_piece == if mark.at.y < 0.0 { 1 } else { 2 }
    }
  }

  expect middle.marks.any(mark => (mark.at - point(23.0, 0.0)).length() < 0.1)
}

test "the middle passes a side street without going down it" {
  left = line([(0, 3), (10, 3), (10, 40), (14, 40), (14, 3), (30, 3)])
  middle = Middle.new(Road.new(left, line([(0, -3), (30, -3)]), 5.0))
  expect middle.marks.all(mark => mark.at.y.abs() < 0.5)
}

test "edges that meet are a dead end" {
  road = Road.new(line([(0, 3), (10, -3), (20, 3)]), line([(0, -3), (20, -3)]), 5.0)
  expect Middle.new(road) fails DeadEnd { .. }
}
