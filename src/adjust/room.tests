import /src/geometry { point }
import /src/obstacle { Obstacle }
import /src/outcome { down_the_middle }
import /src/road { Side }
import /src/samples { post }
import ./courses { gate, lane, middle_and_adjusted }

// The line for the plan's margin alone, and the one that makes room for obstacles' own.
fn plain_and_roomy(course: Course, margin: F64) -> (Outcome, Outcome) {
  (middle, plain) = middle_and_adjusted(course, margin)
  (plain, give_room(course, margin, plain, middle))
}

// It runs along a lane, from x = 18 to x = 26.
fn crowd(y: F64, margin: F64) -> Obstacle {
  Obstacle("crowd", [point(18.0, y), point(26.0, y)], 0.0, margin)
}

// The train is 2 m wide. It can go as near to the far edge as the plan's margin, or as it is to the
// crowd when it's on the middle, whichever is more.
test "a crowd gets its own margin, or else all the room that the far edge can spare" {
  set_time_limit(120s)
  (middle_gap, own) = (each(-0.2, 0.1, 0.6, 1.5), each(1.2, 1.7, 100.0))
  course = lane(3, [crowd(-1.0 - middle_gap, own)])
  (_, roomy) = plain_and_roomy(course, 0.3)
  expect roomy.gap() >= down_the_middle(course).gap()
  held = max(0.3, middle_gap)
  expected = max(min(own, middle_gap + 2.0 - held), middle_gap)
  expect roomy.has_margin(held) and roomy.gap_from(0).is_near(expected, 0.025)
  expect roomy.missed_margins([crowd(0.0, own)], 0.3).is_empty() == (expected >= own)
}

// The middle has 0.604 m from the crowd, which the report shows as 0.60.
test "making room doesn't take even a millimeter from the middle's tightest spot" {
  set_time_limit(120s)
  course = lane(3, [crowd(-1.604, 100.0)])
  (_, roomy) = plain_and_roomy(course, 0.3)
  expect roomy.gap() >= down_the_middle(course).gap() and roomy.gap_from(0) >= 1.97
}

test "the line stays in the middle if any room for a crowd would make the tightest spot tighter" {
  set_time_limit(120s)
  (middle, roomy) = plain_and_roomy(lane(2, [crowd(-2.0, 1.2)]), 0.3)
  expect middle.gap() == 1.0 and roomy.drive.curvatures == middle.drive.curvatures
}

// The gate is off the middle, so the middle's least clearance leaves some to spare there.
test "a gate further on doesn't cost a crowd its margin, whether or not it has the plan's" {
  set_time_limit(120s)
  room = each(0.1, 0.4)
  (_, roomy) = plain_and_roomy(lane(4, [crowd(-1.6, 1.2)] + gate(39.0, room, left: 0.05)), 0.3)
  expect roomy.has_margin(min(room, 0.35))
    and roomy.gap_from(0) >= 1.195
    and roomy.widest_swing() < 0.8
}

test "a hurdle opposite a crowd keeps the plan's margin, though a gate further on lacks it" {
  set_time_limit(120s)
  obstacles = [crowd(-1.6, 1.2)] + gate(22.0, 0.4)[..1] + gate(39.0, 0.1, left: 0.05)
  (_, roomy) = plain_and_roomy(lane(4, obstacles), 0.3)
  expect roomy.has_margin(0.1) and roomy.gap_from(1) >= 0.295
  expect roomy.gap_from(0).is_near(0.7, 0.02)
}

test "a gate that's centered on the middle keeps all of its room, whatever that costs a crowd" {
  set_time_limit(120s)
  course = lane(4, [crowd(-1.6, 1.2)] + gate(39.0, each(0.1, 0.4)))
  (_, roomy) = plain_and_roomy(course, 0.3)
  expect roomy.gap() >= down_the_middle(course).gap() and roomy.gap_from(0) >= 0.595
}

test "two crowds share the room between them" {
  set_time_limit(120s)
  (_, roomy) = plain_and_roomy(lane(4, [crowd(-1.3, 1.2), crowd(2.2, 1.2)]), 0.3)
  expect roomy.gap_from(0).is_near(0.75, 0.05) and roomy.gap_from(1).is_near(0.75, 0.05)
}

// There's 2 m to share.
test "a post isn't left with just the plan's margin, for the sake of a row of others opposite" {
  set_time_limit(120s)
  row = List.filled_by(4, i => post(20.0 + F64(i), 2.8, margin: 3.0))
  (_, roomy) = plain_and_roomy(lane(3, [post(22.0, -1.2, margin: 3.0)] + row), 0.3)
  expect roomy.has_margin(0.6)
}

test "a margin that's far out of reach doesn't cost a crowd its own" {
  set_time_limit(120s)
  greedy = each(crowd(3.8, 100.0), post(-5.0, 3.0, margin: 100.0))
  course = lane(4, [crowd(-1.4, 1.2), greedy])
  (_, roomy) = plain_and_roomy(course, 0.3)
  expect roomy.has_margin(0.3) and roomy.missed_margins(course.road.obstacles, 0.3) == [1]
}

// The train needs 2 + 1.5 + 0.3 m. The gap on the right of the post has 3.76 m.
test "the farther side is taken if the nearer is a few centimeters short of a post's own margin" {
  set_time_limit(120s)
  hurdle = Obstacle("hurdle", [point(28.0, -2.76), point(28.0, -6.0)], 0.0)
  course = lane(6, [post(28.0, 1.0, margin: 1.5), hurdle])
  (plain, roomy) = plain_and_roomy(course, 0.3)
  expect plain.swings[0].side == Side.right and roomy.swings[0].side == Side.left
  expect roomy.has_margin(0.3) and roomy.gap_from(0) >= 1.495
}

test "a line that isn't clear, or has every margin already, is left as it is" {
  set_time_limit(480s)
  obstacles: List<Obstacle> =
    each([crowd(-1.6, 1.2)] + gate(39.0, -0.1), [crowd(-0.8, 0.0), crowd(3.5, 1.2)])
  (plain, roomy) = plain_and_roomy(lane(4, obstacles), 0.3)
  expect roomy.drive.curvatures == plain.drive.curvatures
}
