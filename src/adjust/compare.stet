// Says which of two lines is better.
import /src/outcome { Outcome }

// A clear route stays clear. Clearance is only given up to make a route clear, as when the line
// before jackknifes.
pub spec fn is_no_worse(after: Outcome, before: Outcome) -> Bool {
  is_narrower = after.gap() < before.gap()
  if before.verdict is :clear {
    after.verdict is :clear and not is_narrower
  } else {
    after.verdict is :clear or not is_narrower
  }
}

pub fn better_of(candidate: Outcome, best: Outcome) -> Outcome {
  if is_better(candidate, best) { candidate } else { best }
}

pub fn is_better(candidate: Outcome, best: Outcome) -> Bool {
  is_clear = candidate.verdict is :clear
  if is_clear == (best.verdict is :clear) { candidate.gap() > best.gap() } else { is_clear }
}
