// Courses that the tests of several stages share.
import /src/drive { Course }
import /src/geometry { point }
import /src/obstacle { Obstacle }
import /src/outcome { Outcome, assess }
import /src/road { Side }
import /src/samples { line, tractor_and_wagons }
import /src/train { Train }
import ./adjust { adjust }

// The outcome down the middle, and the adjusted one.
pub fn middle_and_adjusted(course: Course, margin: F64) -> (Outcome, Outcome) {
  middle = assess(course, course.drive_down_the_middle())
  (middle, adjust(course, margin, middle))
}

pub fn long_train() -> Train {
  var train = tractor_and_wagons()
  train.units[2].drawbar = 5.0
  train
}

// It runs east along y = 0.
pub fn lane(half_width: Int, obstacles: List<Obstacle>) -> Course {
  left = line([(0, half_width), (40, half_width)])
  Course.new(tractor_and_wagons(), left, left.map(at => point(at.x, -at.y)))
    .with_obstacles(obstacles)
}

// Two hurdles across a lane, with `room` to each side of a train that's `left` of the middle.
pub fn gate(x: F64, room: F64, left: F64 = 0.0) -> List<Obstacle> {
  Side.all.map(side => {
    Obstacle("hurdle", [point(x, left + (1.0 + room) * side.sign), point(x, 9.0 * side.sign)], 0.0)
  })
}
