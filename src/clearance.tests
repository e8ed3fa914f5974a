import ./samples { hairpin, line, steady_run, straight_road, tractor_and_wagons }
import ./train { Train, Unit }
import ./verdict { judge }

test "the tightest spot is where the widest unit passes a post" {
  var train = tractor_and_wagons()
  train.units[1].width = 2.4
  road =
    Road.new(line([(0, 3), (9, 3), (10, 2), (11, 3), (20, 3)]), line([(0, -3), (20, -3)]), 20.0)
  found = survey(steady_run(train, -3.0, 0.0, 0.0, 350), road)
  spot = found.tightest()
  expect spot.unit == 1 and spot.pinch.side == :left and spot.pinch.gap.is_near(0.8, 1e-9)
  expect (spot.pinch.on_edge - point(10.0, 2.0)).length() < 1e-9 and 155 <= spot.step <= 195
  expect found.tightest_by_unit[2].pinch.gap.is_near(1.0, 1e-9)
  expect found.gap_by_step[0].is_near(1.8, 1e-9)
}

test "a unit that's over an edge, or right off the road, has a negative gap" {
  y = each(-1.5, -2.25, -3.5, -9.0)
  pinch =
    survey(steady_run(tractor_and_wagons(), 10.0, y, 0.0, 0), straight_road(6.0)).tightest().pinch
  expect pinch.side == :right and pinch.gap.is_near(2.0 + y, 1e-9)
}

test "a unit that lies across a fence has a negative gap, though its corners are all on the road" {
  course = hairpin(tractor_and_wagons(), 0, 6)
  pinch = survey(steady_run(course.train, 15.0, -0.75, 0.0, 0), course.road).tightest().pinch
  expect pinch.side == :left and pinch.gap.is_near(-0.25, 1e-9)
}

test "the first step with no gap is the one that the verdict names" {
  course = hairpin(tractor_and_wagons(), each(0, 1, 4, 8), each(3, 5, 7, 11))
  run = course.drive_down_the_middle().run
  first = survey(run, course.road).gap_by_step.find_where(gap => gap <= 0.0)
  expect first == match judge(run, course.road) {
    :clear => none
    :not_clear(offense) => offense.step
  }
}

// The walls are 2 m from the bus's center, and the corner that juts out is 5.3 m from it.
test "the tightest spot may be at the far end of a long unit" {
  bus = Unit { name: "bus", length: 10.0, width: 2.0, axle: 5.0 }
  left = [point(0.0, 2.0), point(15.2, 2.0), point(15.2, 1.0), point(20.0, 1.0)]
  road = Road.new(left, line([(0, -2), (20, -2)]), 20.0)
  run = steady_run(Train { units: [bus], turn_radius: 5.0 }, 10.0, 0.0, 0.0, 0)
  expect survey(run, road).tightest().pinch.gap.is_near(0.2, 1e-9)
}
