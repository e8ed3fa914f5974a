import ./geometry { point }
import ./samples { hairpin, line, tractor_and_wagons }
import ./train { Unit }
import ./verdict { Offense, judge }

test "a train starts with its nose at the entry, and is driven until its tail is past the exit" {
  course = Course.new(tractor_and_wagons(), line([(0, 5), (20, 5)]), line([(0, 1), (20, 1)]))
  run = course.drive_down_the_middle().run
  expect run.steps[0][0].at == point(-3.0, 3.0)
  expect 22.0 < run.latest()[2].at.x < 22.6
  expect judge(run, course.road) == :clear
}

// The boom is hitched to the leader's front, and reaches 3.5 m past it.
fn overhung_train() -> Train {
  tug = Unit { name: "tug", length: 4.0, width: 1.0, axle: 4.0, hitch: -4.0 }
  boom = Unit { name: "boom", length: 4.0, width: 1.0, axle: 4.0, drawbar: -3.5, hitch: -4.0 }
  Train { units: [tug, boom], turn_radius: 5.0 }
}

test "a trailer that overhangs the leader starts at the entry, and has room after the exit" {
  course = Course.new(overhung_train(), line([(0, 5), (20, 5)]), line([(0, 1), (20, 1)]))
  run = course.drive_down_the_middle().run
  expect run.steps[0][1].ahead(4.0) == point(0.0, 3.0)
  expect judge(run, course.road) == :clear
}

test "a trailer that's wholly ahead of the leader still has to fit through the entry" {
  var train = overhung_train()
  train.units.push(Unit { name: "basket", length: 1.0, width: 3.0, axle: 0.5 })
  left = line([(0, 3), (1, 1), (2, 3), (20, 3)])
  course = Course.new(train, left, left.map(at => point(at.x, -at.y)))
  expect judge(course.drive_down_the_middle().run, course.road)
    is :not_clear(Offense { unit: 2, fault: :crosses(:left), .. })
}

test "the leader keeps near the middle of a roomy hairpin" {
  course = hairpin(tractor_and_wagons(), 10, 10)
  drive = course.drive_down_the_middle()
  expect judge(drive.run, course.road) == :clear
  for step, poses in drive.run.steps {
    expect course.middle.tangent(drive.stations[step][0]).distance_to(poses[0].at) < 0.7
  }
}

// Its axle is 2.5 m from the wall that it's heading for, and its nose is 3 m ahead of its axle.
test "the leader's nose swings over the outside of a narrow hairpin" {
  course = hairpin(tractor_and_wagons(), 8, 5)
  expect judge(course.drive_down_the_middle().run, course.road)
    is :not_clear(Offense { unit: 0, fault: :crosses(:right), .. })
}

test "the tail of a long train cuts the corner" {
  var train = tractor_and_wagons()
  train.units[2].drawbar = 5.0
  course = hairpin(train, 8, 6)
  expect judge(course.drive_down_the_middle().run, course.road)
    is :not_clear(Offense { unit: 2, fault: :crosses(:left), .. })
}

test "a leader that can't make the turn is stopped in the end, and is named" {
  course = hairpin(Train { ..tractor_and_wagons(), turn_radius: 5000.0 }, 8, 5)
  drive = course.drive_down_the_middle()
  expect drive.run.steps.size < 2000
  expect judge(drive.run, course.road)
    is :not_clear(Offense { unit: 0, fault: :crosses(:right), .. })
}
