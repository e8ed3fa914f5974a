// Works up to a wide margin in stages. Aiming for much more room than there is would push the train
// through a post to center it between the edges, or hurry it through a gate, or keep it away from
// one.
part of adjust

// `so_far` is the best line for a margin of `tried`. This doubles that for as long as it's reached.
fn widen(course: Course, margin: F64, tried: F64, so_far: Outcome, first: Outcome) -> Outcome {
  proved require is_judged(so_far, course), is_judged(first, course), is_no_worse(so_far, first)
  claim is_no_worse(result, first)
  claim if so_far.verdict is :clear { result.verdict is :clear } else { identical(result, so_far) }
  claim is_judged(result, course)

  var best = copy so_far, target = tried
  while target < margin and best.has_margin(target) {
    target = min(2.0 * target, margin)
    best = if course.road.obstacles.is_empty() {
      gain_clearance(course, target, best)
    } else {
      find_way(course, target, best, first)
    }
  }

  best
}
