import random
import /src/drive { Course }
import /src/geometry { Heading }
import /src/samples { between, divided, hairpin, line, tractor_and_wagons }
import /src/train { Train }
import /src/verdict { judge }

// The tractor's tightest contact with one edge, where the road turns left round a fence that runs
// along y = 0 to x = 20, in lanes that are 6 m wide.
fn tightest(side: Side, at: Point, toward: Point, near_middle: Point) -> Contact {
  course = hairpin(tractor_and_wagons(), 0, 6)
  pose = Pose { at, heading: Heading.of(toward) else panic("it has a length") }
  station = course.middle.nearest_station(near_middle, 0, course.middle.marks.size)
  var contacts = List<Contact>()
  wall = Wall.new(course.road, side)
  wall.for_each_contact(
    course.middle,
    course.train.units[0],
    pose,
    station,
    each => contacts.push(each),
  )
  contacts.min_by(contact => contact.gap) else panic("it has a contact")
}

test "a unit in its lane is pushed away from each edge" {
  east = point(1.0, 0.0)
  left = tightest(:left, point(10.0, -2.0), east, point(10.0, -3.0))
  right = tightest(:right, point(10.0, -2.0), east, point(10.0, -3.0))
  expect left.gap == 1.0 and left.away == point(0.0, -1.0)
  expect right.gap == 3.0 and right.away == point(0.0, 1.0)
}

test "a unit that's strayed into the other lane is pushed back over the fence" {
  contact = tightest(:left, point(10.0, 2.0), point(1.0, 0.0), point(10.0, -3.0))
  expect contact.gap == -3.0 and contact.away == point(0.0, -1.0)
}

test "a unit that cuts across the fence is pushed out past its end" {
  contact = tightest(:left, point(17.0, -1.0), point(0.0, 1.0), point(23.0, 0.0))
  expect contact.gap == -4.0 and contact.at == point(20.0, 0.0) and contact.away == point(1.0, 0.0)
}

// A hairpin to either side, round a fence or a wedge. Its lanes widen toward the bend, and each of
// its sides is drawn in one piece or in many.
fn random_hairpin(edit rng: random.Rng) -> Course {
  length = between(edit rng, 3.0, 12.0)
  trailer = Unit { name: "trailer", length, width: 2.0, axle: 0.7 * length, drawbar: 1.0 }
  train = Train { units: [tractor_and_wagons().units[0], trailer], turn_radius: 4.0 }

  wedge = if rng.below(2) == 0 { 0.0 } else { between(edit rng, 0.0, 8.0) }
  below = -between(edit rng, 6.0, 16.0)
  above = wedge + between(edit rng, 6.0, 16.0)
  far = 15.0 + between(edit rng, 6.0, 25.0)
  parts = if rng.below(2) == 0 { 1 } else { 10 }
  inside = divided([point(0.0, 0.0), point(15.0, 0.0), point(0.0, wedge)], parts)
  outside = divided(
    [
      point(0.0, below + 0.5),
      point(2.0, below + 0.5),
      point(3.0, below),
      point(far, below),
      point(far, above),
      point(0.0, above),
    ],
    parts,
  )

  if rng.below(2) == 0 { return Course.new(train, inside, outside) }
  Course.new(train, outside.map(at => point(at.x, -at.y)), inside.map(at => point(at.x, -at.y)))
}

// Two lanes that share a fence open into a yard, where the train turns round to either side. Each
// wall beside the mouth may lean either way.
fn random_yard(edit rng: random.Rng) -> Course {
  far = 15.0 + between(edit rng, 20.0, 200.0)
  [below, above] = [-1.0, 1.0].map(sign => {
    lane = sign * between(edit rng, 4.0, 10.0)
    wall = sign * between(edit rng, 15.0, 100.0)
    corner = point(between(edit rng, 10.0, 25.0), wall)
    [point(0.0, lane), point(15.0, lane), corner, point(far, wall)]
  }) else panic("there are two")

  fence = line([(0, 0), (15, 0), (0, 0)])
  outside = below[..] + above.reversed()
  if rng.below(2) == 0 { return Course.new(tractor_and_wagons(), fence, outside) }
  Course.new(tractor_and_wagons(), outside.map(at => point(at.x, -at.y)), fence)
}

fn least_gap(course: Course, unit: Unit, pose: Pose, station: Int) -> F64 {
  var least = F64.infinity()
  for side in Side.all {
    wall = Wall.new(course.road, side)
    wall.for_each_contact(course.middle, unit, pose, station, each => {
      least = min(least, each.gap)
    })
  }

  least
}

// The search would steer away from such a contact, and so from the lines that are clear.
test "a train that's driven inside the edges is never taken to be over one" (seed: u64) {
  var rng = random.new(seed)
  course = if each(true, false) { random_hairpin(edit rng) } else { random_yard(edit rng) }
  drive = course.drive_down_the_middle()
  clear_steps = match judge(drive.run, course.road) {
    :clear => drive.run.steps.size
    :not_clear(first) => first.step
  }

  for step, poses in drive.run.steps[..clear_steps] {
    for index, unit in course.train.units {
      expect least_gap(course, unit, poses[index], drive.stations[step][index]) > 0.0
    }
  }
}

// The trailer's axle is still below the fence's line, and its front is above the fence.
test "a long trailer that pivots round a fence isn't taken to be over it, however that's drawn" {
  fence = divided(line([(0, 0), (20, 0), (0, 0)]), each(1, 4, 20))
  course = Course.new(tractor_and_wagons(), fence, line([(0, -12), (32, -12), (32, 12), (0, 12)]))
  trailer = Unit { name: "trailer", length: 13.0, width: 2.0, axle: 9.0 }
  heading = Heading.of(point(-1.0, 1.0)) else panic("it has a length")
  pose = Pose { at: point(23.0, -1.0), heading }
  station = course.middle.nearest_station(point(20.0, -6.0), 0, course.middle.marks.size)
  expect least_gap(course, trailer, pose, station + each(0, 30, 70)) > 0.0
}
