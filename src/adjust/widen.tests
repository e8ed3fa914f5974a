import random
import /src/geometry { point }
import /src/samples { between, line, post }
import /src/train { Train, Unit }
import ./courses { gate, lane, middle_and_adjusted }

// A hedge crosses the field, and leaves a gate beside the right edge. The van is 2 m wide.
test "a wide margin gets all the room that a gate has" (seed: u64) {
  set_time_limit(120s)
  var rng = random.new(seed)
  (field, room) = (between(edit rng, 12.0, 30.0), between(edit rng, 0.2, 1.5))
  hedge = [point(20.0, field), point(20.0, 2.0 + 2.0 * room), point(20.0, field)]
  left = [point(0.0, field)] + hedge[..] + [point(40.0, field)]
  van = Unit { name: "van", length: 5.0, width: 2.0, axle: 4.0 }
  course = Course.new(Train { units: [van], turn_radius: 4.0 }, left, line([(0, 0), (40, 0)]))
  (middle, adjusted) = middle_and_adjusted(course, 2.0 * F64(50.0).pow(rng.float()))
  expect adjusted.has_margin(room - 0.05)
  expect F64(adjusted.drive.run.steps.size) < 1.1 * F64(middle.drive.run.steps.size)
}

test "a margin that's far out of reach doesn't push the train through a post" {
  set_time_limit(120s)
  (_, adjusted) = middle_and_adjusted(lane(4, [post(20.0, 0.0, 0.2)]), 5.0)
  expect adjusted.verdict == :clear and adjusted.gap().is_near(0.9, 0.03)
}

// The gate has 0.2 m to spare, and is off the middle.
test "a wide margin that's missed at a gate is still kept from a post further on" {
  set_time_limit(120s)
  (_, adjusted) = middle_and_adjusted(lane(4, [post(38.0, 1.2)] + gate(8.0, 0.2, left: 0.3)), 1.0)
  expect adjusted.has_margin(0.19) and adjusted.gap_from(0) >= 0.95
}
