// All that's known about one way of driving a course.
import ./centimeters { reaches }
import ./clearance { Survey, survey }
import ./drive { Course, Drive }
import ./geometry { Point }
import ./obstacle { Obstacle }
import ./road { Side }
import ./verdict { Verdict, judge }

// The leader's axle is `width` to one side of the middle of the road, which is at `from`.
pub data Swing { side: Side, width: F64, step: Int, from: Point, to: Point }

pub data Outcome { drive: Drive, verdict: Verdict, survey: Survey, swings: List<Swing> }

// Less than this is only the wobble of steering.
const least_swing = 0.1

pub fn assess(course: Course, take drive: Drive) -> Outcome {
  proved require course.is_course_of(drive.run)
  claim is_judged(result, course) and identical(result.drive, old drive)

  Outcome {
    verdict: judge(drive.run, course.road),
    survey: survey(drive.run, course.road),
    swings: widest_swings(course, drive),
    drive,
  }
}

pub fn down_the_middle(course: Course) -> Outcome {
  claim is_judged(result, course) and identical(result.drive, course.drive_down_the_middle())

  assess(course, course.drive_down_the_middle())
}

// The outcome is that of a run on this course, and has that run's own verdict, clearances and
// swings.
pub spec fn is_judged(outcome: Outcome, course: Course) -> Bool {
  course.is_course_of(outcome.drive.run)
    and outcome.verdict == judge(outcome.drive.run, course.road)
    and identical(outcome.survey, survey(outcome.drive.run, course.road))
    and identical(outcome.swings, widest_swings(course, outcome.drive))
}

pub fn Outcome.gap(self) -> F64 {
  claim any spot in @survey.tightest_by_unit { identical(result, spot.pinch.gap) }
  claim if every spot in @survey.tightest_by_unit { not spot.pinch.gap.is_nan() } {
    every spot in @survey.tightest_by_unit { result <= spot.pinch.gap }
  }

  @survey.least_gap()
}

// It's clear, with the margin to spare.
pub fn Outcome.has_margin(self, margin: F64) -> Bool {
  @verdict is :clear and reaches(@gap(), margin)
}

pub fn Outcome.gap_from(self, obstacle: Int) -> F64 {
  @survey.tightest_by_obstacle[obstacle].pinch.gap
}

// The obstacles that ask for more than the plan's `margin` and don't get it, in order.
pub fn Outcome.missed_margins(self, obstacles: [Obstacle], margin: F64) -> List<Int> {
  require obstacles.size == @survey.tightest_by_obstacle.size
  claim every i in result { 0 <= i < obstacles.size }
  claim every k in 1..result.size { result[k - 1] < result[k] }
  claim every i, obstacle in obstacles {
    asked = obstacle.margin.round_to(2)
    has_it = @survey.tightest_by_obstacle[i].pinch.gap >= asked - 0.005
    result.has(i) == (asked > margin.round_to(2) and not has_it)
  }

  var missed = List<Int>()
  for i, obstacle in obstacles {
    if obstacle.asks_more_than(margin) and not reaches(@gap_from(i), obstacle.margin) {
      missed.push(i)
    }
  }

  missed
}

// For each station of the middle, the train's least gap while the leader is there. It's infinite at
// one where the leader has no step.
pub fn Outcome.gap_by_station(self, course: Course) -> List<F64> {
  var gaps = List.filled(course.middle.marks.size, F64.infinity())
  for step, gap in @survey.gap_by_step {
    station = @drive.stations[step][0]
    gaps[station] = min(gaps[station], gap)
  }

  gaps
}

pub fn Outcome.leader_gap(self) -> F64 { @survey.tightest_by_unit[0].pinch.gap }

pub fn Outcome.widest_swing(self) -> F64 { @swings.first()?.width else 0.0 }

// The widest swing to each side that has one, with the wider first.
fn widest_swings(course: Course, drive: Drive) -> List<Swing> {
  swings = List.filled_by(drive.run.steps.size, step => {
    to = drive.run.steps[step][0].at
    middle = course.middle.tangent(drive.stations[step][0])
    side: Side = if middle.offset_of(to) > 0.0 { :left } else { :right }
    Swing { side, width: middle.distance_to(to), step, from: middle.nearest_to(to), to }
  })

  var widest = List<Swing>()
  for side in Side.all {
    to_side = swings.filter(swing => swing.side == side and swing.width >= least_swing)
    if to_side.max_by(swing => swing.width) is some(swing) { widest.push(swing) }
  }

  widest.sorted_by(swing => -swing.width)
}
