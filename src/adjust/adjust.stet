// Adjusts the leader's line to gain clearance. The search only proposes ways to steer. Each is
// driven and judged like any other, so a mistake here can cost clearance but can't make a false
// verdict.
import /src/drive { Course }
import /src/outcome { Outcome, assess, down_the_middle, is_judged }
import /src/plan { default_margin }
import ./compare { better_of, is_no_worse }
import ./finish { finish, keep_leader_inside }
import ./gain { gain_clearance }
import ./springs { overshoot }
import ./ways { find_way }
import ./widen { widen }

// The search first aims for this much of the margin, and among obstacles, at worst for the least.
const first_target = default_margin
const least_target = 0.05

// Returns the best line that's found, starting from `middle`. Clearance comes first, up to the
// margin, and then a narrow swing.
pub fn adjust(course: Course, margin: F64, middle: Outcome) -> Outcome {
  proved require is_judged(middle, course)
  claim is_no_worse(result, middle)
  claim is_judged(result, course)
  claim if search(course, default_margin, middle) returns usual and usual.verdict is :clear {
    result.verdict is :clear
  }

  claim if not course.road.obstacles.is_empty() and heedless(course, margin).verdict is :clear {
    result.verdict is :clear
  }

  found = search(course, margin, middle)
  if found.verdict is :clear or margin == default_margin { return found }

  // Without obstacles, the search for a wider margin began as the default's does.
  if margin > default_margin and course.road.obstacles.is_empty() { return found }

  // The search may miss a line for one margin that it finds for another.
  usual = search(course, default_margin, middle)
  if usual.verdict is not :clear { return found }
  finish(course, margin, widen(course, margin, default_margin, usual, middle), middle)
}

fn search(course: Course, margin: F64, middle: Outcome) -> Outcome {
  proved require is_judged(middle, course)
  claim is_no_worse(result, middle)
  claim is_judged(result, course)
  claim if not course.road.obstacles.is_empty() and heedless(course, margin).verdict is :clear {
    result.verdict is :clear
  }

  // Without obstacles, the margin only affects the verdict through the first target.
  claim if course.road.obstacles.is_empty() and not middle.has_margin(margin) {
    line = gain_clearance(course, min(first_target, margin), middle)
    (result.verdict is :clear)
      == (line.verdict is :clear or keep_leader_inside(course, line, middle).verdict is :clear)
  }

  if middle.has_margin(margin) { return middle }
  if course.road.obstacles.is_empty() {
    target = min(first_target, margin)
    roomy = widen(course, margin, target, gain_clearance(course, target, middle), middle)
    return finish(course, margin, roomy, middle)
  }

  bare_line = heedless(course, margin)
  is_unhindered =
    bare_line.survey.tightest_by_obstacle.all(spot => spot.pinch.gap > margin + overshoot)
  if is_unhindered or bare_line.has_margin(margin) { return better_of(bare_line, middle) }
  finish(course, margin, steer_round_obstacles(course, margin, bare_line, middle), middle)
}

// The line that the plan would get if it had no obstacles, judged with them.
pub fn heedless(course: Course, margin: F64) -> Outcome {
  claim is_judged(result, course)

  bare = course.with_obstacles([])
  assess(course, adjust(bare, margin, down_the_middle(bare)).drive)
}

fn steer_round_obstacles(
  course: Course,
  margin: F64,
  bare_line: Outcome,
  middle: Outcome,
) -> Outcome {
  proved require is_judged(bare_line, course), is_judged(middle, course)
  claim is_no_worse(result, middle)
  claim if bare_line.verdict is :clear { result.verdict is :clear }
  claim is_judged(result, course)

  var target = min(first_target, margin)
  var best = find_way(course, target, better_of(bare_line, middle), middle)

  // Even so, running over one post may cost less than a long squeeze that's clear.
  if best.verdict is not :clear and target > least_target {
    squeezed = find_way(course, least_target, best, middle)
    if squeezed.verdict is :clear { (best, target) = (squeezed, least_target) }
  }

  widen(course, margin, target, best, middle)
}
