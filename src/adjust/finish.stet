// The last stage of a search, which makes the roomiest line into one that a driver would take.
import /src/drive { Course }
import /src/outcome { Outcome, assess, is_judged }
import ./compare { is_better, is_no_worse }
import ./cost { Cost }
import ./settle { settle }
import ./springs { Spring, Springs, firm_stiffness, firmness, overshoot, soft_springs }

// While a swing is narrowed, these are tried in turn to hold the margin.
const narrowing_stiffnesses = [100.0, 400.0, 1600.0]

// Half of the swing is then cheap, and never less than this.
const least_easy_swing = 0.02

// The gap that the leader keeps for itself on a route that isn't clear.
const leader_room = 0.05

pub fn finish(course: Course, margin: F64, roomy: Outcome, middle: Outcome) -> Outcome {
  proved require is_judged(roomy, course), is_no_worse(roomy, middle)
  proved require middle.has_margin(margin) returns _, not middle.has_margin(margin)
  claim is_no_worse(result, middle)
  claim if roomy.verdict is :clear { result.verdict is :clear }
  claim if roomy.verdict is not :clear {
    identical(result, keep_leader_inside(course, roomy, middle))
  }

  claim is_judged(result, course)

  if roomy.verdict is not :clear { return keep_leader_inside(course, roomy, middle) }
  if roomy.has_margin(margin) { narrow_within_margin(course, margin, roomy) } else { roomy }
}

fn narrow_within_margin(course: Course, margin: F64, start: Outcome) -> Outcome {
  proved require is_judged(start, course)
  claim if start.has_margin(margin) { result.has_margin(margin) }
  claim is_judged(result, course)

  narrow_swing(
    course,
    start,
    (stiffness, _) => Cost.new(course, soft_springs(margin + overshoot, stiffness)),
    candidate => candidate.has_margin(margin),
  )
}

// Makes the widest part of the swing costly, while stiff springs hold the line's room. Doing this
// from the start would lose clearance in the tightest bends. It tries stiffer springs until a line
// `keeps_room`. `holding_cost` gets each stiffness, and the line that the one before it gave.
pub fn narrow_swing(
  course: Course,
  start: Outcome,
  holding_cost: fn(F64, Outcome?) -> Cost,
  keeps_room: fn(Outcome) -> Bool,
) -> Outcome {
  proved require is_judged(start, course)

  var drive = start.drive, rejected: Outcome? = none
  easy_swing = max(start.widest_swing() / 2.0, least_easy_swing)
  for stiffness in narrowing_stiffnesses {
    drive = settle(course, holding_cost(stiffness, rejected).with_easy_swing(easy_swing), drive)
    candidate = assess(course, drive)
    if keeps_room(candidate) {
      return if candidate.widest_swing() < start.widest_swing() { candidate } else { start }
    }

    rejected = candidate
  }

  start
}

// If no line is clear, the roomiest one sends the leader over one edge to spare its tail the other.
// No driver would, and it hides where the trouble is. So this looks for a line whose only fault is
// that the tail cuts the corner, and takes it if the leader stays inside and it's better than
// `middle`.
pub fn keep_leader_inside(course: Course, roomiest: Outcome, middle: Outcome) -> Outcome {
  proved require is_judged(roomiest, course)
  claim if is_no_worse(roomiest, middle) { is_no_worse(result, middle) }
  claim is_judged(result, course)

  if roomiest.leader_gap() > 0.0 { return roomiest }
  var drive = roomiest.drive
  for stiffness in [100.0, 1000.0] {
    soft = Spring { gap: leader_room, stiffness: firm_stiffness }
    hard = Spring { gap: leader_room, stiffness, allows_cutting: true }
    springs = Springs { soft, hard }.times(firmness(course, roomiest))
    drive = settle(course, Cost.new(course, springs), drive)
  }

  candidate = assess(course, drive)
  if candidate.leader_gap() > 0.0 and is_better(candidate, middle) { candidate } else { roomiest }
}
