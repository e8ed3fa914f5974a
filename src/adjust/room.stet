// Gives obstacles their own margins, out of the room that a clear line has to spare.
import /src/centimeters { centimeter, half_centimeter, to_centimeter }
import /src/drive { Course }
import /src/middle { stations_in }
import /src/outcome { Outcome, assess, is_judged }
import /src/stretches { keeps_margin, lost_stretches }
import ./compare { is_no_worse }
import ./cost { Cost }
import ./finish { narrow_swing }
import ./gain { least_reach, most_rounds }
import ./hazards { Hazard }
import ./settle { settle }
import ./springs { Spring, firm_stiffness, firmness, overshoot, soft_springs, spare_gap }
import ./ways { Ways, is_blocked, scout_stiffness, widest_half }

// A line that's short of the plan's margin can't be changed without losing a little at its tightest
// spot. It has to keep this share.
const kept_share = 0.95

// The first round asks each obstacle for up to this much more room than it has.
const first_reach = 1.0

// While the swing is narrowed, each is asked for just this much more, so that it keeps what it has.
const narrowing_reach = 0.02

// The spring that holds the plan's margin is this much stiffer than an obstacle's own.
const holding_stiffness = 8.0

// A tight spot is taken to last this far each way, since another line may come to it sooner or
// later.
const spot_length = 1.0

// An obstacle that misses its margin by a hair adds this much to a line's shortfall.
const least_shortfall = 0.02

// What a line has to keep while it makes room: the least clearance that the plan's margin calls
// for, that of the middle, and the margin wherever `plain` has it. The search holds it to
// `gap_by_station`.
data Terms {
  margin: F64,
  plain: Outcome,
  plain_gap: F64,
  middle_gap: F64,
  gap_by_station: List<F64>,
}

// `plain` is the line that's been adjusted for the plan's margin alone.
pub fn give_room(course: Course, margin: F64, plain: Outcome, middle: Outcome) -> Outcome {
  proved require is_judged(plain, course)
  claim is_judged(result, course)
  claim keeps_aims(result, plain, margin)
  claim identical(result, plain) or keeps_margin(result, plain, course.road, margin)
  claim identical(result, plain) or is_no_worse(result, middle)
  claim if not has_own_margins(course, margin) { identical(result, plain) }

  if plain.verdict is not :clear or plain.missed_margins(course.road.obstacles, margin).is_empty() {
    return plain
  }

  terms = Terms.new(course, margin, plain, middle)
  roomy = terms.try_other_ways(course, terms.press(course, plain, plain))
  has_gained = terms.shortfall(course, roomy) < terms.shortfall(course, plain)
  if has_gained { terms.narrow(course, roomy) } else { plain }
}

pub spec fn has_own_margins(course: Course, margin: F64) -> Bool {
  any obstacle in course.road.obstacles { obstacle.margin.round_to(2) > margin.round_to(2) }
}

// Making room costs neither a clear route nor the plan's margin.
pub spec fn keeps_aims(after: Outcome, plain: Outcome, margin: F64) -> Bool {
  (after.verdict is :clear) == (plain.verdict is :clear)
    and (after.has_margin(margin) or not plain.has_margin(margin))
}

fn Terms.new(course: Course, margin: F64, plain: Outcome, middle: Outcome) -> Terms {
  middle_gap = if middle.verdict is :clear { middle.gap() } else { 0.0 }
  Terms {
    margin,
    plain,
    plain_gap: if plain.has_margin(margin) { margin } else { kept_share * plain.gap() },
    middle_gap,
    gap_by_station: gaps_to_hold(course, margin, plain, middle_gap),
  }
}

// That's the plan's margin, or what the line has where it's short of that. Asking for more would
// have it swerve just to get through a tight spot sooner.
fn gaps_to_hold(course: Course, margin: F64, plain: Outcome, middle_gap: F64) -> List<F64> {
  gaps = plain.gap_by_station(course)
  spread = stations_in(spot_length)
  List.filled_by(gaps.size, station => {
    near = gaps[max(station - spread, 0)..min(station + spread + 1, gaps.size)]
    gap = min(margin, near.min() else panic("it has the station itself"))

    // The spring gives a little, and the middle's gap has to be kept exactly. A line that's held to
    // no gap at all would touch.
    max(max(to_centimeter(gap), middle_gap + spare_gap), centimeter)
  })
}

fn Terms.are_kept_by(self, course: Course, outcome: Outcome) -> Bool {
  outcome.has_margin(@plain_gap)
    and outcome.gap() >= @middle_gap
    and keeps_margin(outcome, @plain, course.road, @margin)
}

// `gap_by_station` lets the whole train come as near as it does at a tight spot. So each stretch
// that a line loses the margin from is guarded by a spring of its own, and by another if it's lost
// again.
fn Terms.guards_for(self, course: Course, outcome: Outcome) -> List<Hazard> {
  if outcome.verdict is not :clear { return [] }
  lost_stretches(outcome, @plain, course.road, @margin).map(stretch => Hazard.along(stretch))
}

// Room counts for more where there's less of it, so one obstacle isn't crowded for the sake of a
// row of others, or of a huge margin. It's in whole centimeters, so the line isn't changed for a
// gain that the report wouldn't show.
fn Terms.shortfall(self, course: Course, outcome: Outcome) -> F64 {
  obstacles = course.road.obstacles
  outcome.missed_margins(obstacles, @margin).sum(i => {
    has = max(to_centimeter(outcome.gap_from(i)), half_centimeter)
    least_shortfall + 1.0 / has - 1.0 / obstacles[i].margin
  })
}

// Asks each obstacle for its own margin, or for `reach` more than it has in `from` if that's less.
// So a margin that's far out of reach can't push the train over an edge.
fn Terms.cost(
  self,
  course: Course,
  from: Outcome,
  reach: F64,
  stiffness: F64,
  guards: [Hazard] = [],
) -> Cost {
  holding = Spring {
    gap: to_centimeter(@margin) + spare_gap,
    stiffness: holding_stiffness * stiffness,
  }

  var own_springs = guards.map(guard => (guard, holding))
  for i, obstacle in course.road.obstacles {
    if not obstacle.asks_more_than(@margin) { continue }
    has = max(from.gap_from(i), @middle_gap)
    gap = min(obstacle.margin + overshoot, has + reach)

    // One that's farther off or asks for more gives way to the others. None may overcome the spring
    // that holds the plan's margin, or be overcome by the pull of the middle.
    give = (has * obstacle.margin.sqrt()).clamp(0.5, 3.0)
    own_springs.push((Hazard(obstacle), Spring { gap, stiffness: stiffness / give }))
  }

  Cost.new(course, soft_springs(@margin, holding.stiffness))
    .with_soft_gaps(@gap_by_station)
    .with_own_springs(own_springs)
}

// Pushes the line `start` away from the obstacles, and returns it if it comes to beat `so_far`.
fn Terms.press(self, course: Course, start: Outcome, so_far: Outcome) -> Outcome {
  proved require is_judged(start, course), is_judged(so_far, course)
  claim is_judged(result, course)
  claim identical(result, so_far) or @are_kept_by(course, result)

  var best = copy so_far, latest = copy start, reach = first_reach, guards = List<Hazard>()
  for _ in 0..most_rounds {
    if @shortfall(course, best) == 0.0 or reach < least_reach { break }

    // The springs push as hard at any reach.
    stiffness = firm_stiffness * firmness(course, latest) * (first_reach / reach).sqrt()
    cost = @cost(course, latest, reach, stiffness, guards)
    candidate = assess(course, settle(course, cost, latest.drive))
    if @shortfall(course, candidate) < @shortfall(course, best)
        and @are_kept_by(course, candidate) {
      best = candidate
    }

    // They keep their reach for as long as that pays, and then narrow. One obstacle's gain doesn't
    // pay if another loses as much, or the line would go back and forth between them.
    has_gained = latest.missed_margins(course.road.obstacles, @margin)
      .any(i => { candidate.gap_from(i) - latest.gap_from(i) >= reach / 2.0 })

    if not has_gained or @shortfall(course, candidate) >= @shortfall(course, latest) {
      reach /= 3.0
    }

    guards.append(@guards_for(course, candidate))
    latest = candidate
  }

  best
}

// The other side of an obstacle may have more room.
fn Terms.try_other_ways(self, course: Course, so_far: Outcome) -> Outcome {
  proved require is_judged(so_far, course)
  claim is_judged(result, course)
  claim identical(result, so_far) or @are_kept_by(course, result)

  var ways = Ways.new(@cost(course, so_far, widest_half(course), scout_stiffness(course)))
  var best = copy so_far
  while @shortfall(course, best) > 0.0 and ways.cheapest(course) is some(rough) {
    if is_blocked(rough) { break }
    before = @shortfall(course, best)
    best = @press(course, rough, best)
    if not ways.is_on_first() and @shortfall(course, best) > 0.99 * before { break }
    missed = best.missed_margins(course.road.obstacles, @margin)
    nearest = missed.min_by(i => best.gap_from(i)) else break
    ways.plug(best, best.survey.tightest_by_obstacle[nearest])
  }

  best
}

// Narrows the swing, while each obstacle keeps the room that it's been given.
fn Terms.narrow(self, course: Course, roomy: Outcome) -> Outcome {
  proved require is_judged(roomy, course)
  claim is_judged(result, course)
  claim identical(result, roomy) or @are_kept_by(course, result)

  var guards = List<Hazard>()
  narrow_swing(
    course,
    roomy,
    (stiffness, rejected) => {
      if rejected is some(line) { guards.append(@guards_for(course, line)) }
      @cost(course, roomy, narrowing_reach, stiffness, guards)
    },
    candidate => {
      @shortfall(course, candidate) <= @shortfall(course, roomy) and @are_kept_by(course, candidate)
    },
  )
}
