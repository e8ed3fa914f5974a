// Pushes a line away from whatever it's near, until it has a margin or can gain no more.
import /src/drive { Course }
import /src/outcome { Outcome, assess, is_judged }
import ./compare { is_better, is_no_worse }
import ./cost { Cost }
import ./settle { settle }
import ./springs { firm_stiffness, firmness, hard_springs, overshoot, soft_springs }

// The soft spring is stiffened in stages, which lets the line make its large moves while that's
// easy.
const soft_stiffnesses = [3.0, firm_stiffness]

// A spring's *reach* is how far it aims past the gap that a line has. It's narrowed from round to
// round, and the rounds end once it's less than `least_reach`.
const least_first_reach = 0.02
pub const least_reach = 0.005
pub const most_rounds = 16

pub fn gain_clearance(course: Course, margin: F64, start: Outcome) -> Outcome {
  proved require is_judged(start, course)
  claim is_no_worse(result, start)
  claim is_judged(result, course)

  aim = margin + overshoot
  var best = copy start, drive = best.drive, gap = best.gap(), reach = 0.0
  for round in 0..most_rounds {
    if best.has_margin(margin) { break }
    is_soft = round < soft_stiffnesses.size
    if not is_soft and reach < least_reach { break }
    springs = if is_soft {
      soft_springs(aim, soft_stiffnesses[round])
    } else {
      hard_springs(aim, gap, reach)
    }

    drive = settle(course, Cost.new(course, springs.times(firmness(course, start))), drive)
    candidate = assess(course, drive)

    // The hard spring keeps its reach for as long as that pays, and then narrows.
    gain = candidate.gap() - gap
    gap = candidate.gap()
    if is_soft {
      reach = max((aim - gap) / 4.0, least_first_reach)
    } else if gain < reach / 4.0 {
      reach /= 3.0
    }

    if is_better(candidate, best) { best = candidate }
  }

  best
}
