// Chooses the side to pass each obstacle on.
import /src/clearance { Spot }
import /src/drive { Course }
import /src/outcome { Outcome, assess, is_judged }
import ./compare { better_of, is_no_worse }
import ./cost { Cost, blocking_depth }
import ./gain { gain_clearance }
import ./scout { Plug, scout }
import ./settle { settle }
import ./springs { firm_stiffness, firmness, overshoot, soft_springs }

// The scout's spring is this stiff for each meter that the road gives it to swing, so that no way
// round an obstacle costs as much as going through.
const scout_stiffness_per_meter = 8.0

// How many other ways the search tries, for each target.
const most_plugs = 3

// It stops sooner if one of them has this much less clearance than the best.
const least_setback = 0.02

// The ways through the obstacles, cheapest first. The scout is too coarse to tell a gap that just
// has a margin from one that just hasn't. So when a way falls short, its tight spot is plugged, and
// the scout looks for another.
pub type Ways { cost: Cost, plugs: List<Plug> }

pub fn Ways.new(take cost: Cost) -> Ways { Ways { cost, plugs: [] } }

// A rough line that misses the plugs. Returns none if there's none, or enough have been tried.
pub fn Ways.cheapest(self, course: Course) -> Outcome? {
  claim if result is some(rough) { is_judged(rough, course) }

  if @plugs.size > most_plugs { return none }
  assess(course, try scout(course, @cost, @plugs))
}

pub fn Ways.is_on_first(self) -> Bool { @plugs.is_empty() }

// Fills the gap that a unit passes through at a spot.
pub fn Ways.plug(edit self, outcome: Outcome, spot: Spot) {
  pose = outcome.drive.run.steps[spot.step][spot.unit]
  place = pose.to_local(spot.pinch.place)
  @plugs.push(Plug { at: pose.ahead(place.x), radius: place.y.abs() })
}

// Tries each way until one has the margin, and returns the best line.
pub fn find_way(course: Course, margin: F64, so_far: Outcome, middle: Outcome) -> Outcome {
  proved require is_judged(so_far, course), is_judged(middle, course), is_no_worse(so_far, middle)
  claim is_no_worse(result, middle)
  claim if so_far.verdict is :clear { result.verdict is :clear }
  claim is_judged(result, course)

  if so_far.has_margin(margin) { return so_far }
  var ways = Ways.new(Cost.new(course, soft_springs(margin + overshoot, scout_stiffness(course))))
  var best = copy so_far
  while ways.cheapest(course) is some(rough) {
    springs = soft_springs(margin + overshoot, firm_stiffness).times(firmness(course, rough))
    smooth = assess(course, settle(course, Cost.new(course, springs), rough.drive))

    // On a blocked road, this line shows the trouble best, since it misses all that it can.
    if is_blocked(smooth) and is_blocked(best) { return better_of(smooth, middle) }
    if is_blocked(smooth) and not ways.is_on_first() { break }
    candidate = gain_clearance(course, margin, smooth)
    is_setback = not ways.is_on_first() and candidate.gap() < best.gap() - least_setback
    best = better_of(candidate, best)
    if best.has_margin(margin) { return best }
    if is_setback or candidate.gap() < -blocking_depth { break }
    ways.plug(candidate, candidate.survey.tightest())
  }

  // In the tightest bends, the scout may do worse than the line so far, or find none.
  if best.verdict is :clear and so_far.verdict is not :clear { return best }
  better_of(gain_clearance(course, margin, so_far), best)
}

pub fn scout_stiffness(course: Course) -> F64 { scout_stiffness_per_meter * widest_half(course) }

pub fn widest_half(course: Course) -> F64 {
  course.middle.marks.map(mark => mark.half_width).max() else panic("a middle has marks")
}

pub fn is_blocked(outcome: Outcome) -> Bool {
  outcome.verdict is not :clear
    and outcome.survey.tightest_by_obstacle.any(spot => spot.pinch.gap < -blocking_depth)
}
