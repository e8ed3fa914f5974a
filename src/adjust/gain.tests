import /src/geometry { point }
import /src/samples { hairpin, line, tractor_and_wagons }
import /src/train { Train, Unit }
import /src/verdict { Offense }
import ./courses { middle_and_adjusted }

// A cart with its axle at its front can turn about at full lock between walls that are
// 2 × hypot(4 + 0.5, 1) = 9.22 m apart, so it has at least 0.39 m to spare in these lanes. It can't
// have more than 0.5 m, since its outer wheel needs 9 m.
test "a turn round a fence that needs full lock is found" {
  set_time_limit(120s)
  cart = Unit { name: "cart", length: 1.0, width: 1.0, axle: 0.0 }
  (middle, adjusted) =
    middle_and_adjusted(hairpin(Train { units: [cart], turn_radius: 4.0 }, 0, 5), 1.0)
  expect middle.verdict != :clear and adjusted.verdict == :clear
  expect 0.39 <= adjusted.gap() <= 0.5
}

test "a line that would jackknife is eased" {
  set_time_limit(120s)
  var train = tractor_and_wagons()
  train.units[1].max_fold = 35.0
  train.units[2].max_fold = 45.0
  (middle, adjusted) = middle_and_adjusted(hairpin(train, 4, 11), 0.2)
  expect middle.verdict is :not_clear(Offense { fault: :jackknifes, .. })
  expect adjusted.verdict == :clear
}

test "a line is eased if a unit would hit its neighbor, or the unit ahead of that" {
  set_time_limit(120s)
  tractor = Unit { name: "tractor", length: 4.0, width: 2.0, axle: 3.0, hitch: 0.1 }
  wagon = Unit { name: "wagon", length: 4.0, width: 2.2, axle: 3.0, drawbar: 0.4 }
  dolly = Unit { name: "dolly", length: 0.6, width: 0.6, axle: 0.3, drawbar: 0.9, hitch: -0.3 }
  (units, hit): (List<Unit>, Int) = each(
    ([tractor, wagon], 0),
    ([tractor, Unit { ..wagon, drawbar: 2.0, hitch: 0.1 }, wagon], 1),
    ([tractor, dolly, Unit { ..wagon, drawbar: -0.7 }], 0),
  )

  side = each(1.0, -1.0)
  inside = line([(0, 7), (20, 7), (20, 27)]).map(at => point(at.x, at.y * side))
  outside = line([(0, 0), (27, 0), (27, 27)]).map(at => point(at.x, at.y * side))
  (left, right) = if side > 0.0 { (inside, outside) } else { (outside, inside) }
  (middle, adjusted) =
    middle_and_adjusted(Course.new(Train { units, turn_radius: 3.0 }, left, right), 0.3)
  expect middle.verdict is :not_clear(first)
    and (first.unit, first.fault) == (units.size - 1, :hits(hit))
  expect adjusted.has_margin(0.3)
}

test "a gap that's too narrow stays blocked, and the train is centered in it" {
  set_time_limit(120s)
  left = line([(0, 3), (8, 3)]) + [point(9.0, 0.9), point(10.0, 3.0), point(15.0, 3.0)]
  right = left.map(at => point(at.x, -at.y))
  (_, adjusted) = middle_and_adjusted(Course.new(tractor_and_wagons(), left, right), 0.5)
  expect adjusted.verdict is :not_clear(Offense { unit: 0, fault: :crosses(_), .. })
  expect adjusted.gap().is_near(-0.1, 0.01)
}

// The edges aren't quite parallel at the exit, so the right one has a corner there, 30 m from the
// bend.
test "a bend is cleared, though its outer edge has a corner far away" {
  set_time_limit(120s)
  bus = Unit { name: "bus", length: 12.0, width: 2.5, axle: 8.5 }
  left = line([(0, 0), (30, 0), (21, 29)])
  right = line([(0, -9), (41, -9), (28, 31)])
  (_, adjusted) =
    middle_and_adjusted(Course.new(Train { units: [bus], turn_radius: 8.0 }, left, right), 0.3)
  expect adjusted.verdict == :clear and adjusted.gap() >= 0.3
}

test "a long trailer gets round a fence that's drawn post by post" {
  set_time_limit(120s)
  cab = Unit { name: "cab", length: 6.0, width: 2.5, axle: 5.0, hitch: -1.5 }
  trailer = Unit { name: "trailer", length: 13.6, width: 2.55, axle: 9.4, drawbar: -1.6 }
  fence = List.filled_by(41, i => point(30.0 - 1.5 * F64((i - 20).abs()), 0.0))
  outside = [point(0.0, -8.3), point(42.3, -8.3), point(42.3, 10.0), point(0.0, 10.0)]
  course = Course.new(Train { units: [cab, trailer], turn_radius: 6.1 }, fence, outside)
  (_, adjusted) = middle_and_adjusted(course, 0.5)
  expect adjusted.verdict == :clear and adjusted.gap() >= 0.5
}
