// Works up to a wide margin in stages. Aiming for much more room than there is would push the train
// through a post to center it between the edges, or hurry it through a gate, or keep it away from
// one.
import /src/drive { Course, Drive }
import /src/middle { stations_in }
import /src/outcome { Outcome, assess, is_judged }
import ./compare { is_no_worse }
import ./cost { Cost }
import ./settle { settle }
import ./springs { Spring, Springs, firm_stiffness, firmness, overshoot, spare_gap }

// A soft spring gives, so a place that has this share of its target has room for more.
const nearly = 0.7

// The spring that holds the tightest spot is slack at first, so that the rest of the line can move.
const holding_stages = [firm_stiffness, 100.0, 1000.0]

// `so_far` is the best line for a margin of `tried`. This doubles that for as long as it's reached,
// and `aim_for` improves the best line for each new target.
pub fn widen(
  course: Course,
  margin: F64,
  tried: F64,
  so_far: Outcome,
  middle: Outcome,
  aim_for: fn(Course, F64, Outcome, Outcome) -> Outcome,
) -> Outcome {
  proved require is_judged(so_far, course), is_judged(middle, course), is_no_worse(so_far, middle)
  claim is_no_worse(result, middle)
  claim if so_far.verdict is :clear { result.verdict is :clear } else { identical(result, so_far) }
  claim is_judged(result, course)

  var best = copy so_far, target = tried
  while target < margin and best.has_margin(target) {
    target = min(2.0 * target, margin)
    best = aim_for(course, target, best, middle)
  }

  if target < margin and best.verdict is :clear {
    spread(course, margin, target, best, middle)
  } else {
    best
  }
}

// Missing a target at one tight spot is no reason to stop there everywhere. So this goes on
// doubling it along the rest of the road, while a hard spring holds the tightest spot as it is.
fn spread(course: Course, margin: F64, missed: F64, tight: Outcome, middle: Outcome) -> Outcome {
  proved require is_judged(tight, course), is_no_worse(tight, middle), tight.verdict is :clear
  claim is_no_worse(result, middle) and result.verdict is :clear
  claim is_judged(result, course)

  var best = copy tight, target = missed
  var aim_by_station = List.filled(course.middle.marks.size, missed + overshoot)
  while target < margin {
    least = max(nearly * target, tight.gap() + overshoot)
    is_roomy = roomy_stations(course, best, least)
    target = min(2.0 * target, margin)

    // Asking for more where there's none would only drown out the rest of the cost.
    for station, gap in best.gap_by_station(course) {
      edit aim = aim_by_station[station]
      aim = if is_roomy[station] { target + overshoot } else { min(aim, gap) }
    }

    if has_gap_at(course, best, is_roomy, target) { continue }
    candidate = assess(course, settle_holding(course, tight, aim_by_station, best.drive))
    is_held = candidate.has_margin(tight.gap()) and has_gap_at(course, candidate, is_roomy, least)
    if not is_held or (middle.verdict is :clear and candidate.gap() < middle.gap()) { break }
    best = candidate
  }

  best
}

// Aims for a gap that goes by the leader's station, and holds the least gap that `tight` has.
fn settle_holding(
  course: Course,
  tight: Outcome,
  aim_by_station: [F64],
  take start: Drive,
) -> Drive {
  claim if course.is_course_of((old start).run) { course.is_course_of(result.run) }

  var drive = start
  soft = Spring { gap: tight.gap(), stiffness: firm_stiffness }
  for stiffness in holding_stages {
    springs = Springs { soft, hard: Spring { gap: tight.gap() + spare_gap, stiffness } }
    cost = Cost.new(course, springs.times(firmness(course, tight)))
    drive = settle(course, cost.with_soft_gaps(copy aim_by_station), drive)
  }

  drive
}

fn has_gap_at(course: Course, outcome: Outcome, is_chosen: [Bool], least: F64) -> Bool {
  for station, gap in outcome.gap_by_station(course) {
    if gap < least and is_chosen[station] { return false }
  }

  true
}

// For each of the leader's stations, whether the line has this gap there and for a turn's radius
// each way.
fn roomy_stations(course: Course, outcome: Outcome, least: F64) -> List<Bool> {
  var is_roomy = List.filled(course.middle.marks.size, true), done = 0
  approach = stations_in(course.train.turn_radius)
  for station, gap in outcome.gap_by_station(course) {
    if gap >= least { continue }
    end = min(station + approach + 1, is_roomy.size)
    for near in max(station - approach, done)..end { is_roomy[near] = false }
    done = end
  }

  is_roomy
}
