import ./geometry { point }
import ./samples { hairpin, line, tractor_and_wagons }
import ./verdict { Offense, judge }

test "a train starts with its nose at the entry, and is driven until its tail is past the exit" {
  course = Course.new(tractor_and_wagons(), line([(0, 5), (20, 5)]), line([(0, 1), (20, 1)]))
  run = course.drive_down_the_middle().run
  expect run.steps[0][0].at == point(-3.0, 3.0)
  expect 22.0 < run.latest()[2].at.x < 22.6
  expect judge(run, course.road) == :clear
}

test "the leader keeps near the middle of a roomy hairpin" {
  course = hairpin(tractor_and_wagons(), 10, 10)
  drive = course.drive_down_the_middle()
  expect judge(drive.run, course.road) == :clear
  for step, poses in drive.run.steps {
    expect course.middle.tangent(drive.stations[step][0]).distance_to(poses[0].at) < 0.7
  }
}

// Its axle is 2.5 m from the wall that it's heading for, and its nose is 3 m ahead of its axle.
test "the leader's nose swings over the outside of a narrow hairpin" {
  course = hairpin(tractor_and_wagons(), 8, 5)
  expect judge(course.drive_down_the_middle().run, course.road)
    is :not_clear(Offense { unit: 0, fault: :crosses(:right), .. })
}

test "the tail of a long train cuts the corner" {
  var train = tractor_and_wagons()
  train.units[2].drawbar = 5.0
  course = hairpin(train, 8, 6)
  expect judge(course.drive_down_the_middle().run, course.road)
    is :not_clear(Offense { unit: 2, fault: :crosses(:left), .. })
}

test "a leader that can't make the turn is stopped in the end, and is named" {
  course = hairpin(Train { ..tractor_and_wagons(), turn_radius: 5000.0 }, 8, 5)
  drive = course.drive_down_the_middle()
  expect drive.run.steps.size < 2000
  expect judge(drive.run, course.road)
    is :not_clear(Offense { unit: 0, fault: :crosses(:right), .. })
}
