// The search pushes a line away from edges and obstacles with springs.
import /src/drive { Course }
import /src/outcome { Outcome }

// A spring always gives a little, so the search aims this far past the margin.
pub const overshoot = 0.02

// A stiff spring that only has to hold a gap gives less, so it aims this far past that.
pub const spare_gap = 0.005

// The stiffness that the soft spring ends up with.
pub const firm_stiffness = 10.0

// A gap that's under `gap` costs the square of the shortfall times `stiffness`.
// One that `allows_cutting` leaves out what's on the inside of a trailer's turn.
pub data Spring { gap: F64, stiffness: F64, allows_cutting: Bool = false }

// `soft` asks for the plan's margin everywhere. `hard` only reaches the tightest spots, and pushes
// them open at the expense of the others.
pub data Springs { soft: Spring, hard: Spring }

pub fn Springs.times(self, factor: F64) -> Springs {
  Springs {
    soft: Spring { ..@soft, stiffness: @soft.stiffness * factor },
    hard: Spring { ..@hard, stiffness: @hard.stiffness * factor },
  }
}

pub fn Springs.stiffest(self) -> F64 { max(@soft.stiffness, @hard.stiffness) }

pub fn soft_springs(aim: F64, stiffness: F64) -> Springs {
  Springs { soft: Spring { gap: aim, stiffness }, hard: Spring { gap: aim, stiffness: 0.0 } }
}

// `gap` is the tightest so far. The shorter the hard spring's reach, the stiffer it has to be to
// outweigh the soft one, and the costs of steering and swinging, which count as another half meter.
pub fn hard_springs(aim: F64, gap: F64, reach: F64) -> Springs {
  soft = Spring { gap: aim, stiffness: firm_stiffness }
  stiffness = 4.0 * soft.stiffness * (max(aim - gap, 0.0) + 0.5) / reach
  Springs { soft, hard: Spring { gap: min(gap + reach, aim), stiffness } }
}

// The wider a line swings, the harder the middle pulls it back. An edge only pushes harder as it's
// crossed, but a post could be pulled right through the train, so then all springs are made
// stiffer.
pub fn firmness(course: Course, outcome: Outcome) -> F64 {
  if course.road.obstacles.is_empty() { 1.0 } else { 3.0 * max(outcome.widest_swing(), 1.0) }
}
