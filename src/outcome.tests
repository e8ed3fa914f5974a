import random
import ./clearance { Spot }
import ./geometry { Pose, point }
import ./model { corners, degrees_between, gap_between, gap_to, gap_to_obstacle, is_on_road }
import ./motion { Run }
import ./road { Road }
import ./samples { between, direction, line, random_obstacle, tractor_and_wagons }
import ./train { Train, Unit }

// Drawbars and hitches may stick out, or be under the body.
fn random_train(edit rng: random.Rng) -> Train {
  var units = List<Unit>()
  for index in 0..1 + rng.below(3) {
    length = between(edit rng, 0.2, 3.0)
    axle = between(edit rng, 0.0, length)
    units.push(Unit {
      name: "unit",
      length,
      width: between(edit rng, 0.2, 2.0),
      axle,
      drawbar: if index == 0 { 0.0 } else { between(edit rng, 0.2 - axle, 2.0) },
      hitch: between(edit rng, -length, 2.0),
      max_fold: between(edit rng, 30.0, 150.0),
    })
  }

  Train { units, turn_radius: between(edit rng, 0.5, 4.0) }
}

// An uneven road with two bends, which sets off in any direction.
fn random_course(edit rng: random.Rng) -> Course {
  var left = List<Point>(), right = List<Point>()
  var at = point(between(edit rng, -9000.0, 9000.0), 0.0), angle = between(edit rng, 0.0, 6.3)
  for corner in 0..4 {
    turn = if corner is 1 | 2 { between(edit rng, -1.2, 1.2) } else { 0.0 }
    across = direction(angle + turn / 2.0).perpendicular()
    left.push(at + across * between(edit rng, 0.8, 2.5))
    right.push(at - across * between(edit rng, 0.8, 2.5))
    angle += turn
    at += direction(angle) * 7.0
  }

  Course.new(random_train(edit rng), left, right)
}

// Steers for the middle, apart from one swerve.
fn random_drive(edit rng: random.Rng, course: Course) -> Drive {
  start = rng.below(200)
  end = start + rng.below(20)
  curvature = between(edit rng, -1.0, 1.0)
  course.drive((step, _) => if start <= step < end { curvature } else { none })
}

// How far a unit's body is from that of each unit ahead. It's infinite if they may touch, because
// they were within a millimeter at the start, when the train was straight.
fn gaps_ahead(run: Run, step: Int, index: Int) -> List<F64> {
  units = run.train.units
  List.filled_by(index, ahead => {
    [at_start, now] = [run.steps[0], run.steps[step]].map(poses => {
      gap_between(corners(units[ahead], poses[ahead]), corners(units[index], poses[index]))
    }) else panic("there are two")

    if at_start > 0.001 { now } else { F64.infinity() }
  })
}

// Holds the verdict and the clearances to the model, as far as the first offense.
fn check_against_model(course: Course, outcome: Outcome) {
  road = course.road
  units = course.train.units
  steps = outcome.drive.run.steps
  var least_by_unit = List.filled(units.size, F64.infinity())
  var least_by_obstacle = List.filled(road.obstacles.size, F64.infinity())
  for step, poses in steps {
    var least = F64.infinity()
    for index, unit in units {
      left = gap_to(road.left, unit, poses[index])
      right = gap_to(road.right, unit, poses[index])
      is_inside = left > 0.0 and right > 0.0 and is_on_road(road, unit, poses[index])
      is_folded = index > 0 and degrees_between(poses[index], poses[index - 1]) > unit.max_fold
      ahead = gaps_ahead(outcome.drive.run, step, index)
      beside = road.obstacles.map(obstacle => gap_to_obstacle(obstacle, unit, poses[index]))
      is_free = is_inside and beside.all(gap => gap > 0.0)
      if outcome.verdict is :not_clear(first) and (first.step, first.unit) == (step, index) {
        // A gap of a hundredth of a millimeter or so counts as touching.
        expect match first.fault {
          :crosses(:left) => left < 2e-5
          :crosses(:right) => right < 2e-5
          :hits_obstacle(hit) =>
            beside[hit] < 2e-5 and beside[..hit].all(gap => gap > 0.0) and is_inside
          :jackknifes => is_folded and is_free
          :is_off_road => not is_on_road(road, unit, poses[index])
          :hits(other) => ahead[other] < 2e-5
            and ahead[..other].all(gap => gap > 0.0)
            and is_free
            and not is_folded
          :stops_short => step == steps.size - 1 and not is_through(course, unit, poses[index])
        }

        if first.fault is :crosses(_) | :hits_obstacle(_) { expect outcome.gap() < 1e-4 }
        return
      }

      expect is_free and not is_folded
      expect ahead.all(gap => gap > 0.0)
      nearest = min(min(left, right), beside.min() else F64.infinity())
      least = min(least, nearest)
      least_by_unit[index] = min(least_by_unit[index], nearest)
      for i, gap in beside { least_by_obstacle[i] = min(least_by_obstacle[i], gap) }
    }

    expect outcome.survey.gap_by_step[step].is_near(least, 1e-9)
  }

  expect outcome.verdict == :clear
  for index, spot in outcome.survey.tightest_by_unit {
    expect spot.unit == index and spot.pinch.gap.is_near(least_by_unit[index], 1e-4)
    expect spot.pinch.gap.is_near(gap_at(road, outcome.drive.run, spot), 1e-9)
    expect is_through(course, units[index], steps[steps.size - 1][index])
  }

  for i, least in least_by_obstacle {
    spot = outcome.survey.tightest_by_obstacle[i]
    expect spot.pinch.bound == :obstacle(i) and spot.pinch.gap.is_near(least, 1e-4)
    expect spot.pinch.gap.is_near(gap_at(road, outcome.drive.run, spot), 1e-9)
  }
}

// The model's gap for the unit, the step and the edge or obstacle that a spot names.
fn gap_at(road: Road, run: Run, spot: Spot) -> F64 {
  (unit, pose) = (run.train.units[spot.unit], run.steps[spot.step][spot.unit])
  match spot.pinch.bound {
    :edge(:left) => gap_to(road.left, unit, pose)
    :edge(:right) => gap_to(road.right, unit, pose)
    :obstacle(i) => gap_to_obstacle(road.obstacles[i], unit, pose)
  }
}

// Whether a unit is past the ends of both edges as they were drawn.
fn is_through(course: Course, unit: Unit, pose: Pose) -> Bool {
  [.., left_end, far] = course.road.left else panic("an edge has ends")
  [.., right_end, _] = course.road.right else panic("an edge has ends")
  corners(unit, pose).all(corner => {
    (corner - left_end).dot(far - left_end) >= 0.0
      and (corner - right_end).dot(far - left_end) >= 0.0
  })
}

test "the verdict and the clearances agree with a plain model" (seed: u64) {
  var rng = random.new(seed)
  course = random_course(edit rng)
  check_against_model(course, assess(course, random_drive(edit rng, course)))
}

test "the verdict and the clearances agree with the model among obstacles" (seed: u64) {
  var rng = random.new(seed)
  bare = random_course(edit rng)
  course = bare.with_obstacles(List.filled_by(1 + rng.below(3), _ => {
    mark = bare.middle.marks[rng.below(bare.middle.marks.size)]
    center = mark.at + direction(between(edit rng, 0.0, 6.3)) * between(edit rng, 0.0, 8.0)
    random_obstacle(edit rng, center, between(edit rng, 0.1, 3.0))
  }))

  check_against_model(course, assess(course, random_drive(edit rng, course)))
}

// Two trains are joined up, and have room to fold right round, so most offenses are hits.
test "a long train that swerves hard in a yard is judged as the model says" (seed: u64) {
  var rng = random.new(seed)
  var train = random_train(edit rng)
  for unit in random_train(edit rng).units {
    train.units.push(Unit { ..unit, drawbar: max(unit.drawbar, 0.2 - unit.axle) })
  }

  for edit unit in train.units {
    if rng.below(4) > 0 { unit.max_fold = 180.0 }
  }

  course = Course.new(train, line([(0, 12), (5, 12)]), line([(0, -12), (5, -12)]))
  lock = if rng.below(2) == 0 { 2.0 } else { -2.0 }
  end = rng.below(80)
  check_against_model(course, assess(course, course.drive((step, _) => {
    if step < end { lock } else { none }
  })))
}

test "the curvatures that a drive records are those of the leader's track" (seed: u64) {
  var rng = random.new(seed)
  drive = random_drive(edit rng, random_course(edit rng))
  expect drive.curvatures.size == drive.run.steps.size - 1
  for step, curvature in drive.curvatures {
    before = drive.run.steps[step][0].heading.vector()
    after = drive.run.steps[step + 1][0].heading.vector()
    expect ((after - before).length().copysign(before.cross(after)) / 0.1).is_near(curvature, 1e-9)
  }
}

// An arc of 10 steps with a radius of 5 m moves the leader 0.1 m aside, and one of 20 moves it
// 0.395 m. It takes two to get aside and straighten up.
test "a swing is how far the leader gets to each side of the middle, with the wider first" {
  side = each(Side.all)
  course = Course.new(tractor_and_wagons(), line([(0, 5), (20, 5)]), line([(0, -5), (20, -5)]))
  drive = course.drive(
    (step, _) => side.sign * match step {
      0..=9 | 60..=79 => 0.2
      10..=19 | 40..=59 => -0.2
      else => 0.0
    }
  )

  [wide, narrow] = assess(course, drive).swings else panic("it swings both ways")
  expect wide.side != side and wide.width.is_near(0.59, 0.001) and wide.step >= 80
  expect narrow.side == side and narrow.width.is_near(0.199, 0.001) and 20 <= narrow.step <= 40
}

// The yard is 40 m wide, and is drawn for 1 m or for 30 m. Either way, it carries on.
test "the swing out of a lane doesn't depend on how much of the yard beyond it is drawn" {
  [short, long] = [21, 50].map(end => {
    left = line([(0, 3), (20, 3), (20, 37), (end, 37)])
    course = Course.new(tractor_and_wagons(), left, line([(0, -3), (end, -3)]))
    assess(course, course.drive_down_the_middle())
  }) else panic("there are two")

  expect short.verdict == :clear and long.verdict == :clear
  expect short.widest_swing() <= long.widest_swing() + 0.01
}
