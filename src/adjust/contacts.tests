import /src/geometry { Heading }
import /src/samples { hairpin, tractor_and_wagons }

// The tractor's tightest contact with one edge, where the road turns left round a fence that runs
// along y = 0 to x = 20, in lanes that are 6 m wide.
fn tightest(side: Side, at: Point, toward: Point, near_middle: Point) -> Contact {
  course = hairpin(tractor_and_wagons(), 0, 6)
  pose = Pose { at, heading: Heading.of(toward) else panic("it has a length") }
  station = course.middle.nearest_station(near_middle, 0, course.middle.marks.size)
  var contacts = List<Contact>()
  wall = Wall.new(course.road, side)
  wall.for_each_contact(
    course.middle,
    course.train.units[0],
    pose,
    station,
    each => contacts.push(each),
  )
  contacts.min_by(contact => contact.gap) else panic("it has a contact")
}

test "a unit in its lane is pushed away from each edge" {
  east = point(1.0, 0.0)
  left = tightest(:left, point(10.0, -2.0), east, point(10.0, -3.0))
  right = tightest(:right, point(10.0, -2.0), east, point(10.0, -3.0))
  expect left.gap == 1.0 and left.away == point(0.0, -1.0)
  expect right.gap == 3.0 and right.away == point(0.0, 1.0)
}

test "a unit that's strayed into the other lane is pushed back over the fence" {
  contact = tightest(:left, point(10.0, 2.0), point(1.0, 0.0), point(10.0, -3.0))
  expect contact.gap == -3.0 and contact.away == point(0.0, -1.0)
}

test "a unit that cuts across the fence is pushed out past its end" {
  contact = tightest(:left, point(17.0, -1.0), point(0.0, 1.0), point(23.0, 0.0))
  expect contact.gap == -4.0 and contact.at == point(20.0, 0.0) and contact.away == point(1.0, 0.0)
}
