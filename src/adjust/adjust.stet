// Adjusts the leader's line to gain clearance. The search only proposes ways to steer. Each is
// driven and judged like any other, so a mistake here can cost clearance but can't make a false
// verdict.
part room, widen

import /src/centimeters { centimeter, half_centimeter, to_centimeter }
import /src/clearance { Spot }
import /src/drive { Course, Drive }
import /src/middle { stations_in }
import /src/outcome { Outcome, assess, down_the_middle, is_judged }
import /src/plan { default_margin }
import /src/stretches { keeps_margin, lost_stretches }
import ./cost { Cost, Room, Spring, Springs, blocking_depth }
import ./hazards { Hazard }
import ./scout { Plug, scout }
import ./settle { settle }

// A spring always gives a little, so the search aims this far past the margin.
const overshoot = 0.02

// A stiff spring that only has to hold a gap gives less, so it aims this far past that.
const spare_gap = 0.005

// The soft spring is stiffened in stages, which lets the line make its large moves while that's
// easy.
const firm_stiffness = 10.0
const soft_stiffnesses = [3.0, firm_stiffness]

// While a swing is narrowed, these are tried in turn to hold the margin.
const narrowing_stiffnesses = [100.0, 400.0, 1600.0]

// Half of the swing is then cheap, and never less than this.
const least_easy_swing = 0.02

// The scout's spring is this stiff for each meter that the road gives it to swing, so that no way
// round an obstacle costs as much as going through.
const scout_stiffness = 8.0

// The search first aims for this much of the margin, and among obstacles, at worst for the least.
const first_target = default_margin
const least_target = 0.05

// How many other ways it tries, for each target.
const most_plugs = 3

// It stops sooner if one of them has this much less clearance than the best.
const least_setback = 0.02

// The gap that the leader keeps for itself on a route that isn't clear.
const leader_room = 0.05

// A spring's *reach* is how far it aims past the gap that a line has. It's narrowed from round to
// round, and the rounds end once it's less than `least_reach`.
const least_first_reach = 0.02
const least_reach = 0.005
const most_rounds = 16

// Returns the best line that's found, starting from `middle`. Clearance comes first, up to the
// margin, and then a narrow swing.
pub fn adjust(course: Course, margin: F64, middle: Outcome) -> Outcome {
  proved require is_judged(middle, course)
  claim is_no_worse(result, middle)
  claim is_judged(result, course)
  claim if search(course, default_margin, middle) returns usual and usual.verdict is :clear {
    result.verdict is :clear
  }

  claim if not course.road.obstacles.is_empty() and heedless(course, margin).verdict is :clear {
    result.verdict is :clear
  }

  found = search(course, margin, middle)
  if found.verdict is :clear or margin == default_margin { return found }

  // Without obstacles, the search for a wider margin began as the default's does.
  if margin > default_margin and course.road.obstacles.is_empty() { return found }

  // The search may miss a line for one margin that it finds for another.
  usual = search(course, default_margin, middle)
  if usual.verdict is not :clear { return found }
  finish(course, margin, widen(course, margin, default_margin, usual, middle), middle)
}

fn search(course: Course, margin: F64, middle: Outcome) -> Outcome {
  proved require is_judged(middle, course)
  claim is_no_worse(result, middle)
  claim is_judged(result, course)
  claim if not course.road.obstacles.is_empty() and heedless(course, margin).verdict is :clear {
    result.verdict is :clear
  }

  // Without obstacles, the margin only affects the verdict through the first target.
  claim if course.road.obstacles.is_empty() and not middle.has_margin(margin) {
    line = gain_clearance(course, min(first_target, margin), middle)
    (result.verdict is :clear)
      == (line.verdict is :clear or keep_leader_inside(course, line, middle).verdict is :clear)
  }

  if middle.has_margin(margin) { return middle }
  if course.road.obstacles.is_empty() {
    target = min(first_target, margin)
    roomy = widen(course, margin, target, gain_clearance(course, target, middle), middle)
    return finish(course, margin, roomy, middle)
  }

  bare_line = heedless(course, margin)
  is_unhindered =
    bare_line.survey.tightest_by_obstacle.all(spot => spot.pinch.gap > margin + overshoot)
  if is_unhindered or bare_line.has_margin(margin) { return better_of(bare_line, middle) }
  finish(course, margin, steer_round_obstacles(course, margin, bare_line, middle), middle)
}

// The line that the plan would get if it had no obstacles, judged with them.
pub fn heedless(course: Course, margin: F64) -> Outcome {
  claim is_judged(result, course)

  bare = course.with_obstacles([])
  assess(course, adjust(bare, margin, down_the_middle(bare)).drive)
}

fn finish(course: Course, margin: F64, roomy: Outcome, middle: Outcome) -> Outcome {
  proved require is_judged(roomy, course), is_no_worse(roomy, middle)
  proved require middle.has_margin(margin) returns _, not middle.has_margin(margin)
  claim is_no_worse(result, middle)
  claim if roomy.verdict is :clear { result.verdict is :clear }
  claim if roomy.verdict is not :clear {
    identical(result, keep_leader_inside(course, roomy, middle))
  }

  claim is_judged(result, course)

  if roomy.verdict is not :clear { return keep_leader_inside(course, roomy, middle) }
  if roomy.has_margin(margin) { narrow_swing(course, margin, roomy) } else { roomy }
}

fn steer_round_obstacles(
  course: Course,
  margin: F64,
  bare_line: Outcome,
  middle: Outcome,
) -> Outcome {
  proved require is_judged(bare_line, course), is_judged(middle, course)
  claim is_no_worse(result, middle)
  claim if bare_line.verdict is :clear { result.verdict is :clear }
  claim is_judged(result, course)

  var target = min(first_target, margin)
  var best = find_way(course, target, better_of(bare_line, middle), middle)

  // Even so, running over one post may cost less than a long squeeze that's clear.
  if best.verdict is not :clear and target > least_target {
    squeezed = find_way(course, least_target, best, middle)
    if squeezed.verdict is :clear { (best, target) = (squeezed, least_target) }
  }

  widen(course, margin, target, best, middle)
}

// The scout is too coarse to tell a gap that just has the margin from one that just hasn't. So when
// a line misses the margin, its tightest gap is plugged, and the scout looks for another way.
fn find_way(course: Course, margin: F64, so_far: Outcome, middle: Outcome) -> Outcome {
  proved require is_judged(so_far, course), is_judged(middle, course), is_no_worse(so_far, middle)
  claim is_no_worse(result, middle)
  claim if so_far.verdict is :clear { result.verdict is :clear }
  claim is_judged(result, course)

  if so_far.has_margin(margin) { return so_far }
  room = widest_half(course)
  rough_cost = Cost.new(course, soft_springs(margin + overshoot, scout_stiffness * room))
  var best = copy so_far, plugs = List<Plug>()
  while plugs.size <= most_plugs {
    rough = assess(course, scout(course, rough_cost, plugs) else break)
    springs = soft_springs(margin + overshoot, firm_stiffness).times(firmness(course, rough))
    smooth = assess(course, settle(course, Cost.new(course, springs), rough.drive))

    // On a blocked road, this line shows the trouble best, since it misses all that it can.
    if is_blocked(smooth) and is_blocked(best) { return better_of(smooth, middle) }
    if is_blocked(smooth) and not plugs.is_empty() { break }
    candidate = gain_clearance(course, margin, smooth)
    is_setback = not plugs.is_empty() and candidate.gap() < best.gap() - least_setback
    best = better_of(candidate, best)
    if best.has_margin(margin) { return best }
    if is_setback or candidate.gap() < -blocking_depth { break }
    plugs.push(plug_for(candidate, candidate.survey.tightest()))
  }

  // In the tightest bends, the scout may do worse than the line so far, or find none.
  if best.verdict is :clear and so_far.verdict is not :clear { return best }
  better_of(gain_clearance(course, margin, so_far), best)
}

fn widest_half(course: Course) -> F64 {
  course.middle.marks.map(mark => mark.half_width).max() else panic("a middle has marks")
}

fn is_blocked(outcome: Outcome) -> Bool {
  outcome.verdict is not :clear
    and outcome.survey.tightest_by_obstacle.any(spot => spot.pinch.gap < -blocking_depth)
}

// Fills the gap that a unit passes through at a spot.
fn plug_for(outcome: Outcome, spot: Spot) -> Plug {
  pose = outcome.drive.run.steps[spot.step][spot.unit]
  place = pose.to_local(spot.pinch.place)
  Plug { at: pose.ahead(place.x), radius: place.y.abs() }
}

fn gain_clearance(course: Course, margin: F64, start: Outcome) -> Outcome {
  proved require is_judged(start, course)
  claim is_no_worse(result, start)
  claim is_judged(result, course)

  aim = margin + overshoot
  var best = copy start, drive = best.drive, gap = best.gap(), reach = 0.0
  for round in 0..most_rounds {
    if best.has_margin(margin) { break }
    is_soft = round < soft_stiffnesses.size
    if not is_soft and reach < least_reach { break }
    springs = if is_soft {
      soft_springs(aim, soft_stiffnesses[round])
    } else {
      hard_springs(aim, gap, reach)
    }

    drive = settle(course, Cost.new(course, springs.times(firmness(course, start))), drive)
    candidate = assess(course, drive)

    // The hard spring keeps its reach for as long as that pays, and then narrows.
    gain = candidate.gap() - gap
    gap = candidate.gap()
    if is_soft {
      reach = max((aim - gap) / 4.0, least_first_reach)
    } else if gain < reach / 4.0 {
      reach /= 3.0
    }

    if is_better(candidate, best) { best = candidate }
  }

  best
}

// Makes the widest part of the swing costly, while a stiff spring holds the margin. Doing this from
// the start would lose clearance in the tightest bends.
fn narrow_swing(course: Course, margin: F64, start: Outcome) -> Outcome {
  proved require is_judged(start, course)
  claim if start.has_margin(margin) { result.has_margin(margin) }
  claim is_judged(result, course)

  var best = start, drive = best.drive
  easy_swing = max(start.widest_swing() / 2.0, least_easy_swing)
  for stiffness in narrowing_stiffnesses {
    springs = soft_springs(margin + overshoot, stiffness)
    drive = settle(course, Cost.new(course, springs, easy_swing), drive)
    candidate = assess(course, drive)
    if candidate.has_margin(margin) {
      if candidate.widest_swing() < best.widest_swing() { best = candidate }
      break
    }
  }

  best
}

// If no line is clear, the roomiest one sends the leader over one edge to spare its tail the other.
// No driver would, and it hides where the trouble is. So this looks for a line whose only fault is
// that the tail cuts the corner, and takes it if the leader stays inside and it's better than
// `middle`.
fn keep_leader_inside(course: Course, roomiest: Outcome, middle: Outcome) -> Outcome {
  proved require is_judged(roomiest, course)
  claim if is_no_worse(roomiest, middle) { is_no_worse(result, middle) }
  claim is_judged(result, course)

  if roomiest.leader_gap() > 0.0 { return roomiest }
  var drive = roomiest.drive
  for stiffness in [100.0, 1000.0] {
    soft = Spring { gap: leader_room, stiffness: firm_stiffness }
    hard = Spring { gap: leader_room, stiffness, allows_cutting: true }
    springs = Springs { soft, hard }.times(firmness(course, roomiest))
    drive = settle(course, Cost.new(course, springs), drive)
  }

  candidate = assess(course, drive)
  if candidate.leader_gap() > 0.0 and is_better(candidate, middle) { candidate } else { roomiest }
}

// A clear route stays clear. Clearance is only given up to make a route clear, as when the line
// before jackknifes.
pub spec fn is_no_worse(after: Outcome, before: Outcome) -> Bool {
  is_narrower = after.gap() < before.gap()
  if before.verdict is :clear {
    after.verdict is :clear and not is_narrower
  } else {
    after.verdict is :clear or not is_narrower
  }
}

fn better_of(candidate: Outcome, best: Outcome) -> Outcome {
  if is_better(candidate, best) { candidate } else { best }
}

fn is_better(candidate: Outcome, best: Outcome) -> Bool {
  is_clear = candidate.verdict is :clear
  if is_clear == (best.verdict is :clear) { candidate.gap() > best.gap() } else { is_clear }
}

// The wider a line swings, the harder the middle pulls it back. An edge only pushes harder as it's
// crossed, but a post could be pulled right through the train, so then all springs are made
// stiffer.
fn firmness(course: Course, outcome: Outcome) -> F64 {
  if course.road.obstacles.is_empty() { 1.0 } else { 3.0 * max(outcome.widest_swing(), 1.0) }
}

fn soft_springs(aim: F64, stiffness: F64) -> Springs {
  Springs { soft: Spring { gap: aim, stiffness }, hard: Spring { gap: aim, stiffness: 0.0 } }
}

// `gap` is the tightest so far. The shorter the hard spring's reach, the stiffer it has to be to
// outweigh the soft one, and the costs of steering and swinging, which count as another half meter.
fn hard_springs(aim: F64, gap: F64, reach: F64) -> Springs {
  soft = Spring { gap: aim, stiffness: firm_stiffness }
  stiffness = 4.0 * soft.stiffness * (max(aim - gap, 0.0) + 0.5) / reach
  Springs { soft, hard: Spring { gap: min(gap + reach, aim), stiffness } }
}
