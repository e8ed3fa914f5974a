import random
import /src/clearance { survey }
import /src/geometry { Point, point }
import /src/obstacle { Obstacle }
import /src/road { Side }
import /src/samples { between, hairpin, line, post, tractor_and_wagons }
import /src/train { Train, Unit }
import /src/verdict { Offense, judge }

// The outcome down the middle, and the adjusted one.
fn both(course: Course, margin: F64) -> (Outcome, Outcome) {
  middle = assess(course, course.drive_down_the_middle())
  (middle, adjust(course, margin, middle))
}

fn long_train() -> Train {
  var train = tractor_and_wagons()
  train.units[2].drawbar = 5.0
  train
}

test "a leader that has its margin keeps to the middle" {
  (middle, adjusted) = both(hairpin(tractor_and_wagons(), 10, 10), 0.5)
  expect adjusted.drive.curvatures == middle.drive.curvatures
}

test "the leader swings to the outside, and only as wide as the margin needs" {
  set_time_limit(120s)
  course = hairpin(long_train(), 8, 7)
  (middle, narrow) = both(course, 0.1)
  (_, wide) = both(course, 0.4)
  expect middle.verdict != :clear and narrow.verdict == :clear and wide.verdict == :clear
  expect 0.1 <= narrow.gap() < 0.15 and 0.4 <= wide.gap() < 0.45
  expect narrow.swings[0].side == Side.right and narrow.swings[0].width < wide.swings[0].width
}

// A cart with its axle at its front can turn about at full lock between walls that are
// 2 × hypot(4 + 0.5, 1) = 9.22 m apart, so it has at least 0.39 m to spare in these lanes. It can't
// have more than 0.5 m, since its outer wheel needs 9 m.
test "a turn round a fence that needs full lock is found" {
  set_time_limit(120s)
  cart = Unit { name: "cart", length: 1.0, width: 1.0, axle: 0.0 }
  (middle, adjusted) = both(hairpin(Train { units: [cart], turn_radius: 4.0 }, 0, 5), 1.0)
  expect middle.verdict != :clear and adjusted.verdict == :clear
  expect 0.39 <= adjusted.gap() <= 0.5
}

test "a line that would jackknife is eased" {
  set_time_limit(120s)
  var train = tractor_and_wagons()
  train.units[1].max_fold = 35.0
  train.units[2].max_fold = 45.0
  (middle, adjusted) = both(hairpin(train, 4, 11), 0.2)
  expect middle.verdict is :not_clear(Offense { fault: :jackknifes, .. })
  expect adjusted.verdict == :clear
}

test "a line is eased if a unit would hit its neighbor, or the unit ahead of that" {
  set_time_limit(120s)
  tractor = Unit { name: "tractor", length: 4.0, width: 2.0, axle: 3.0, hitch: 0.1 }
  wagon = Unit { name: "wagon", length: 4.0, width: 2.2, axle: 3.0, drawbar: 0.4 }
  dolly = Unit { name: "dolly", length: 0.6, width: 0.6, axle: 0.3, drawbar: 0.9, hitch: -0.3 }
  (units, hit): (List<Unit>, Int) = each(
    ([tractor, wagon], 0),
    ([tractor, Unit { ..wagon, drawbar: 2.0, hitch: 0.1 }, wagon], 1),
    ([tractor, dolly, Unit { ..wagon, drawbar: -0.7 }], 0),
  )

  side = each(1.0, -1.0)
  inside = line([(0, 7), (20, 7), (20, 27)]).map(at => point(at.x, at.y * side))
  outside = line([(0, 0), (27, 0), (27, 27)]).map(at => point(at.x, at.y * side))
  (left, right) = if side > 0.0 { (inside, outside) } else { (outside, inside) }
  (middle, adjusted) = both(Course.new(Train { units, turn_radius: 3.0 }, left, right), 0.3)
  expect middle.verdict is :not_clear(first)
    and (first.unit, first.fault) == (units.size - 1, :hits(hit))
  expect adjusted.has_margin(0.3)
}

test "a gap that's too narrow stays blocked, and the train is centered in it" {
  set_time_limit(120s)
  left = line([(0, 3), (8, 3)]) + [point(9.0, 0.9), point(10.0, 3.0), point(15.0, 3.0)]
  right = left.map(at => point(at.x, -at.y))
  (_, adjusted) = both(Course.new(tractor_and_wagons(), left, right), 0.5)
  expect adjusted.verdict is :not_clear(Offense { unit: 0, fault: :crosses(_), .. })
  expect adjusted.gap().is_near(-0.1, 0.01)
}

test "where only the tail can't get round, the leader stays inside and the tail is named" {
  set_time_limit(120s)
  (middle, adjusted) = both(hairpin(long_train(), 8, 5), 0.2)
  expect adjusted.leader_gap() > 0.0 and adjusted.gap() > middle.gap()
  expect adjusted.verdict is :not_clear(Offense { unit: 2, fault: :crosses(:left), .. })
}

// The edges aren't quite parallel at the exit, so the right one has a corner there, 30 m from the
// bend.
test "a bend is cleared, though its outer edge has a corner far away" {
  set_time_limit(120s)
  bus = Unit { name: "bus", length: 12.0, width: 2.5, axle: 8.5 }
  left = line([(0, 0), (30, 0), (21, 29)])
  right = line([(0, -9), (41, -9), (28, 31)])
  (_, adjusted) = both(Course.new(Train { units: [bus], turn_radius: 8.0 }, left, right), 0.3)
  expect adjusted.verdict == :clear and adjusted.gap() >= 0.3
}

test "a long trailer gets round a fence that's drawn post by post" {
  set_time_limit(120s)
  cab = Unit { name: "cab", length: 6.0, width: 2.5, axle: 5.0, hitch: -1.5 }
  trailer = Unit { name: "trailer", length: 13.6, width: 2.55, axle: 9.4, drawbar: -1.6 }
  fence = List.filled_by(41, i => point(30.0 - 1.5 * F64((i - 20).abs()), 0.0))
  outside = [point(0.0, -8.3), point(42.3, -8.3), point(42.3, 10.0), point(0.0, 10.0)]
  course = Course.new(Train { units: [cab, trailer], turn_radius: 6.1 }, fence, outside)
  (_, adjusted) = both(course, 0.5)
  expect adjusted.verdict == :clear and adjusted.gap() >= 0.5
}

// A hedge crosses the field, and leaves a gate beside the right edge. The van is 2 m wide.
test "a wide margin gets all the room that a gate has" (seed: u64) {
  set_time_limit(120s)
  var rng = random.new(seed)
  (field, room) = (between(edit rng, 12.0, 30.0), between(edit rng, 0.2, 1.5))
  hedge = [point(20.0, field), point(20.0, 2.0 + 2.0 * room), point(20.0, field)]
  left = [point(0.0, field)] + hedge[..] + [point(40.0, field)]
  van = Unit { name: "van", length: 5.0, width: 2.0, axle: 4.0 }
  course = Course.new(Train { units: [van], turn_radius: 4.0 }, left, line([(0, 0), (40, 0)]))
  (middle, adjusted) = both(course, 2.0 * F64(50.0).pow(rng.float()))
  expect adjusted.has_margin(room - 0.05)
  expect F64(adjusted.drive.run.steps.size) < 1.1 * F64(middle.drive.run.steps.size)
}

// It runs east along y = 0.
fn lane(half_width: Int, obstacles: List<Obstacle>) -> Course {
  left = line([(0, half_width), (40, half_width)])
  Course.new(tractor_and_wagons(), left, left.map(at => point(at.x, -at.y)))
    .with_obstacles(obstacles)
}

test "the leader gives a post its margin, and no more" {
  set_time_limit(120s)
  side = each(Side.all)
  (middle, adjusted) = both(lane(4, [post(20.0, 0.8 * side.sign, 0.2)]), 0.3)
  expect middle.verdict != :clear and adjusted.has_margin(0.3)
  expect adjusted.swings[0].side != side and 0.7 <= adjusted.widest_swing() < 0.85
}

test "the train isn't lured into a pocket, or pulled back through a thin barrier" {
  set_time_limit(120s)
  pocket = line([(22, -3), (28, -3), (28, 5), (22, 5), (22, 4), (27, 4), (27, -2), (22, -2)])
  (points, side): (List<Point>, Side) = each((pocket, :right), (line([(25, -12), (25, 7)]), :left))
  (_, adjusted) = both(lane(12, [Obstacle("fence", points, 0.0)]), 0.3)
  expect adjusted.has_margin(0.3) and adjusted.swings[0].side == side
}

test "an obstacle that leaves the margin doesn't change the line" {
  set_time_limit(120s)
  bare = hairpin(long_train(), 8, 7)
  (_, without) = both(bare, 0.1)
  (_, beside) = both(bare.with_obstacles([post(10.0, 4.0, 1.0), post(26.5, -6.5)]), 0.1)
  expect without.verdict == :clear and beside.drive.curvatures == without.drive.curvatures
}

// The posts are a hair outside the ground that's swept, on both sides, so there's hardly another
// way.
test "a line that's clear without the obstacles, and misses them, keeps the route clear" {
  set_time_limit(120s)
  cart = Unit { name: "cart", length: 1.0, width: 1.0, axle: 0.0 }
  bare = hairpin(Train { units: [cart], turn_radius: 4.0 }, 0, 5)
  (middle, without) = both(bare, 0.3)
  run = without.drive.run
  var posts = List<Obstacle>()
  for step in 100..run.steps.size - 100 by 25 {
    for across in [-0.7, 0.7] {
      at = run.steps[step][0].to_ground(point(0.0, across))
      room = survey(run, bare.road.with_obstacles([post(at.x, at.y)])).tightest_by_obstacle[0]
      posts.push(post(at.x, at.y, room.pinch.gap - 0.001))
    }
  }

  (_, among) = both(bare.with_obstacles(posts), 0.3)
  expect middle.verdict != :clear and without.verdict == :clear and among.verdict == :clear
}

// The train is 2 m wide, so it needs 2.6 m. The gap on the right of the post has 2.64 m.
test "the farther side is taken if the nearer is a few centimeters short of the margin" {
  set_time_limit(120s)
  van = Obstacle("van", line([(25, 1), (28, 1), (28, 5), (25, 5)]), 0.0)
  (_, adjusted) = both(lane(5, [post(25.0, -1.96, 0.4), van]), 0.3)
  expect adjusted.has_margin(0.3) and adjusted.widest_swing() > 3.5
}

test "if neither side has the margin, the roomier is taken" {
  set_time_limit(120s)
  van = Obstacle("van", line([(25, 1), (28, 1), (28, 5), (25, 5)]), 0.0)
  (_, adjusted) = both(lane(5, [post(25.0, -2.0, 0.6), van, post(25.0, 1.0, 0.2)]), 0.3)
  expect adjusted.verdict == :clear and adjusted.gap().is_near(0.2, 0.02)
}

test "on a blocked road, the train misses what it can, and runs into the block and not over an edge" {
  set_time_limit(120s)
  lorry = Obstacle("lorry", line([(25, -2), (35, -2), (35, 2), (25, 2)]), 0.0)
  (middle, adjusted) = both(lane(3, [post(10.0, 0.2, 0.1), lorry]), 0.3)
  expect middle.verdict is :not_clear(Offense { fault: :hits_obstacle(0), .. })
  expect adjusted.verdict is :not_clear(Offense { unit: 0, fault: :hits_obstacle(1), .. })
  expect adjusted.survey.tightest_by_obstacle[0].pinch.gap >= 0.25
  expect judge(adjusted.drive.run, lane(3, []).road) == :clear
}

test "where only the tail can't get round a post, the leader stays inside and the tail is named" {
  set_time_limit(120s)
  (middle, adjusted) = both(hairpin(long_train(), 8, 7).with_obstacles([post(20.0, 4.0, 4.5)]), 0.2)
  expect adjusted.leader_gap() > 0.0 and adjusted.gap() > middle.gap()
  expect adjusted.verdict is :not_clear(first)
    and first.unit > 0
    and first.fault == :hits_obstacle(0)
}

test "a margin that's far out of reach doesn't push the train through a post" {
  set_time_limit(120s)
  (_, adjusted) = both(lane(4, [post(20.0, 0.0, 0.2)]), 5.0)
  expect adjusted.verdict == :clear and adjusted.gap().is_near(0.9, 0.03)
}

test "a long squeeze that's clear is preferred to a wide lane with a post in it" {
  set_time_limit(120s)
  island = Obstacle("island", [point(15.0, -0.6), point(38.0, -0.6)], 0.2)
  (_, adjusted) = both(lane(3, [island, post(27.0, 1.3)]), 0.5)
  expect adjusted.verdict == :clear and adjusted.gap().is_near(0.1, 0.02)
}

// The gate has 0.2 m to spare, and is off the middle.
test "a wide margin that's missed at a gate is still kept from a post further on" {
  set_time_limit(120s)
  (_, adjusted) = both(lane(4, [post(38.0, 1.2)] + gate(8.0, 0.2, left: 0.3)), 1.0)
  expect adjusted.has_margin(0.19) and adjusted.gap_from(0) >= 0.95
}

// The line for the plan's margin alone, and the one that makes room for obstacles' own.
fn plain_and_roomy(course: Course, margin: F64) -> (Outcome, Outcome) {
  (middle, plain) = both(course, margin)
  (plain, give_room(course, margin, plain, middle))
}

// It runs along a lane, from x = 18 to x = 26.
fn crowd(y: F64, margin: F64) -> Obstacle {
  Obstacle("crowd", [point(18.0, y), point(26.0, y)], 0.0, margin)
}

// Two hurdles across a lane, with `room` to each side of a train that's `left` of the middle.
fn gate(x: F64, room: F64, left: F64 = 0.0) -> List<Obstacle> {
  Side.all.map(side => {
    Obstacle("hurdle", [point(x, left + (1.0 + room) * side.sign), point(x, 9.0 * side.sign)], 0.0)
  })
}

// The train is 2 m wide. It can go as near to the far edge as the plan's margin, or as it is to the
// crowd when it's on the middle, whichever is more.
test "a crowd gets its own margin, or else all the room that the far edge can spare" {
  set_time_limit(120s)
  (middle_gap, own) = (each(-0.2, 0.1, 0.6, 1.5), each(1.2, 1.7, 100.0))
  course = lane(3, [crowd(-1.0 - middle_gap, own)])
  (_, roomy) = plain_and_roomy(course, 0.3)
  expect roomy.gap() >= down_the_middle(course).gap()
  held = max(0.3, middle_gap)
  expected = max(min(own, middle_gap + 2.0 - held), middle_gap)
  expect roomy.has_margin(held) and roomy.gap_from(0).is_near(expected, 0.025)
  expect roomy.missed_margins([crowd(0.0, own)], 0.3).is_empty() == (expected >= own)
}

// The middle has 0.604 m from the crowd, which the report shows as 0.60.
test "making room doesn't take even a millimeter from the middle's tightest spot" {
  set_time_limit(120s)
  course = lane(3, [crowd(-1.604, 100.0)])
  (_, roomy) = plain_and_roomy(course, 0.3)
  expect roomy.gap() >= down_the_middle(course).gap() and roomy.gap_from(0) >= 1.97
}

test "the line stays in the middle if any room for a crowd would make the tightest spot tighter" {
  set_time_limit(120s)
  (middle, roomy) = plain_and_roomy(lane(2, [crowd(-2.0, 1.2)]), 0.3)
  expect middle.gap() == 1.0 and roomy.drive.curvatures == middle.drive.curvatures
}

// The gate is off the middle, so the middle's least clearance leaves some to spare there.
test "a gate further on doesn't cost a crowd its margin, whether or not it has the plan's" {
  set_time_limit(120s)
  room = each(0.1, 0.4)
  (_, roomy) = plain_and_roomy(lane(4, [crowd(-1.6, 1.2)] + gate(39.0, room, left: 0.05)), 0.3)
  expect roomy.has_margin(min(room, 0.35))
    and roomy.gap_from(0) >= 1.195
    and roomy.widest_swing() < 0.8
}

test "a hurdle opposite a crowd keeps the plan's margin, though a gate further on lacks it" {
  set_time_limit(120s)
  obstacles = [crowd(-1.6, 1.2)] + gate(22.0, 0.4)[..1] + gate(39.0, 0.1, left: 0.05)
  (_, roomy) = plain_and_roomy(lane(4, obstacles), 0.3)
  expect roomy.has_margin(0.1) and roomy.gap_from(1) >= 0.295
  expect roomy.gap_from(0).is_near(0.7, 0.02)
}

test "a gate that's centered on the middle keeps all of its room, whatever that costs a crowd" {
  set_time_limit(120s)
  course = lane(4, [crowd(-1.6, 1.2)] + gate(39.0, each(0.1, 0.4)))
  (_, roomy) = plain_and_roomy(course, 0.3)
  expect roomy.gap() >= down_the_middle(course).gap() and roomy.gap_from(0) >= 0.595
}

test "two crowds share the room between them" {
  set_time_limit(120s)
  (_, roomy) = plain_and_roomy(lane(4, [crowd(-1.3, 1.2), crowd(2.2, 1.2)]), 0.3)
  expect roomy.gap_from(0).is_near(0.75, 0.05) and roomy.gap_from(1).is_near(0.75, 0.05)
}

// There's 2 m to share.
test "a post isn't left with just the plan's margin, for the sake of a row of others opposite" {
  set_time_limit(120s)
  row = List.filled_by(4, i => post(20.0 + F64(i), 2.8, margin: 3.0))
  (_, roomy) = plain_and_roomy(lane(3, [post(22.0, -1.2, margin: 3.0)] + row), 0.3)
  expect roomy.has_margin(0.6)
}

test "a margin that's far out of reach doesn't cost a crowd its own" {
  set_time_limit(120s)
  greedy = each(crowd(3.8, 100.0), post(-5.0, 3.0, margin: 100.0))
  course = lane(4, [crowd(-1.4, 1.2), greedy])
  (_, roomy) = plain_and_roomy(course, 0.3)
  expect roomy.has_margin(0.3) and roomy.missed_margins(course.road.obstacles, 0.3) == [1]
}

// The train needs 2 + 1.5 + 0.3 m. The gap on the right of the post has 3.76 m.
test "the farther side is taken if the nearer is a few centimeters short of a post's own margin" {
  set_time_limit(120s)
  hurdle = Obstacle("hurdle", [point(28.0, -2.76), point(28.0, -6.0)], 0.0)
  course = lane(6, [post(28.0, 1.0, margin: 1.5), hurdle])
  (plain, roomy) = plain_and_roomy(course, 0.3)
  expect plain.swings[0].side == Side.right and roomy.swings[0].side == Side.left
  expect roomy.has_margin(0.3) and roomy.gap_from(0) >= 1.495
}

test "a line that isn't clear, or has every margin already, is left as it is" {
  set_time_limit(480s)
  obstacles: List<Obstacle> =
    each([crowd(-1.6, 1.2)] + gate(39.0, -0.1), [crowd(-0.8, 0.0), crowd(3.5, 1.2)])
  (plain, roomy) = plain_and_roomy(lane(4, obstacles), 0.3)
  expect roomy.drive.curvatures == plain.drive.curvatures
}
