// Adjusts the leader's line to gain clearance. The search only proposes ways to steer. Each is
// driven and judged like any other, so a mistake here can cost clearance but can't make a false
// verdict.
//
// This file sets the order of the stages:
// 1. Aim for a modest target, by pushing the line away from what it's near (gain.stet). Among
//    obstacles, start from the line that the road would get without them, and first choose the side
//    to pass each one on (ways.stet).
// 2. Work up from that target to the margin (widen.stet).
// 3. Narrow the swing, or if no line is clear, keep the leader inside (finish.stet).
// 4. If no line is clear, start again with the default margin.
//
// study.stet then has room.stet give obstacles their own margins. In all of these files, `middle`
// is the outcome of steering down the middle, which no stage may make worse.
import /src/drive { Course }
import /src/outcome { Outcome, assess, down_the_middle, is_judged }
import /src/plan { default_margin }
import ./compare { better_of, is_no_worse }
import ./finish { finish, keep_leader_inside }
import ./gain { gain_clearance }
import ./springs { overshoot }
import ./ways { find_way }
import ./widen { widen }

// The search first aims for this much of the margin, and among obstacles, at worst for the least.
const first_target = default_margin
const least_target = 0.05

// Returns the best line that's found. Clearance comes first, up to the margin, and then a narrow
// swing.
pub fn adjust(course: Course, margin: F64, middle: Outcome) -> Outcome {
  proved require is_judged(middle, course)
  claim is_no_worse(result, middle)
  claim is_judged(result, course)
  claim if not course.road.obstacles.is_empty() and heedless(course, margin).verdict is :clear {
    result.verdict is :clear
  }

  if course.road.obstacles.is_empty() {
    adjust_between_edges(course, margin, middle)
  } else {
    adjust_among_obstacles(course, margin, middle)
  }
}

fn adjust_between_edges(course: Course, margin: F64, middle: Outcome) -> Outcome {
  proved require is_judged(middle, course)
  claim is_no_worse(result, middle)
  claim is_judged(result, course)
  claim if search_between_edges(course, default_margin, middle) returns usual {
    result.verdict is :clear or usual.verdict is not :clear
  }

  // The search may miss a line for one margin that it finds for another. But here, the search for a
  // wider margin began as the default's does.
  found = search_between_edges(course, margin, middle)
  if found.verdict is :clear or margin >= default_margin { return found }

  usual = search_between_edges(course, default_margin, middle)
  if usual.verdict is :clear { finish(course, margin, usual, middle) } else { found }
}

fn search_between_edges(course: Course, margin: F64, middle: Outcome) -> Outcome {
  proved require is_judged(middle, course)
  claim is_no_worse(result, middle)
  claim is_judged(result, course)

  // The margin only affects the verdict through the first target.
  claim if not middle.has_margin(margin) {
    line = gain_clearance(course, min(first_target, margin), middle)
    (result.verdict is :clear)
      == (line.verdict is :clear or keep_leader_inside(course, line, middle).verdict is :clear)
  }

  if middle.has_margin(margin) { return middle }
  target = min(first_target, margin)
  modest = gain_clearance(course, target, middle)
  roomy = widen(course, margin, target, modest, middle, gain_more)
  finish(course, margin, roomy, middle)
}

// Between the edges there's no other way to find, so `widen` only has to push on the line it has.
fn gain_more(course: Course, target: F64, so_far: Outcome, _middle: Outcome) -> Outcome {
  proved require is_judged(so_far, course)

  gain_clearance(course, target, so_far)
}

fn adjust_among_obstacles(course: Course, margin: F64, middle: Outcome) -> Outcome {
  proved require is_judged(middle, course)
  claim is_no_worse(result, middle)
  claim is_judged(result, course)
  claim if heedless(course, margin).verdict is :clear { result.verdict is :clear }
  claim if search_among_obstacles(course, default_margin, middle) returns usual {
    result.verdict is :clear or usual.verdict is not :clear
  }

  found = search_among_obstacles(course, margin, middle)
  if found.verdict is :clear or margin == default_margin { return found }

  usual = search_among_obstacles(course, default_margin, middle)
  if usual.verdict is not :clear { return found }
  roomy = widen(course, margin, default_margin, usual, middle, find_way)
  finish(course, margin, roomy, middle)
}

fn search_among_obstacles(course: Course, margin: F64, middle: Outcome) -> Outcome {
  proved require is_judged(middle, course)
  claim is_no_worse(result, middle)
  claim is_judged(result, course)
  claim if heedless(course, margin).verdict is :clear { result.verdict is :clear }

  if middle.has_margin(margin) { return middle }
  bare_line = heedless(course, margin)
  start = better_of(bare_line, middle)
  if bare_line.has_margin(margin) or is_unhindered(bare_line, margin) { return start }

  var target = min(first_target, margin)
  var modest = find_way(course, target, start, middle)

  // With that target, running over one post may cost less than a long squeeze that's clear.
  if modest.verdict is not :clear and target > least_target {
    squeezed = find_way(course, least_target, modest, middle)
    if squeezed.verdict is :clear { (modest, target) = (squeezed, least_target) }
  }

  roomy = widen(course, margin, target, modest, middle, find_way)
  finish(course, margin, roomy, middle)
}

// The line that the plan would get if it had no obstacles, judged with them.
pub fn heedless(course: Course, margin: F64) -> Outcome {
  claim is_judged(result, course)

  bare = course.with_obstacles([])
  assess(course, adjust_between_edges(bare, margin, down_the_middle(bare)).drive)
}

// No obstacle is near enough for a spring to push the line away from it.
fn is_unhindered(outcome: Outcome, margin: F64) -> Bool {
  outcome.survey.tightest_by_obstacle.all(spot => spot.pinch.gap > margin + overshoot)
}
