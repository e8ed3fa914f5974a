import random
import ./drive { Course }
import ./model { gap_to }
import ./outcome { assess, down_the_middle }
import ./samples { between, hairpin, line, post, random_obstacle }
import ./train { Train, Unit }

const cart = Unit { name: "cart", length: 1.0, width: 1.0, axle: 0.5, hitch: 0.5 }

// It's 4 m wide, and runs east along y = 0.
fn lane(obstacles: List<Obstacle>) -> Course {
  train = Train { units: [cart], turn_radius: 1.0 }
  Course.new(train, line([(0, 2), (8, 2)]), line([(0, -2), (8, -2)])).with_obstacles(obstacles)
}

// Goes a little to the left for a positive curvature, and then steers back to the middle.
fn swerving(course: Course, start: Int, curvature: F64) -> Outcome {
  assess(course, course.drive((step, _) => if start <= step < start + 8 {
    curvature
  } else {
    none
  }))
}

test "the stretches' gaps agree with a plain model, and with an obstacle's own" (seed: u64) {
  var rng = random.new(seed)
  limit = between(edit rng, 0.5, 3.0)
  course = lane([random_obstacle(edit rng, point(between(edit rng, 0.0, 8.0), 2.5), 1.0)])
  outcome = swerving(course, rng.below(60), between(edit rng, -0.5, 0.5))
  on_edges = stretches(outcome, lane([]).road, limit)
  for _ in 0..5 {
    Stretch { segment, gap } = on_edges[rng.below(on_edges.size)]
    gaps = outcome.drive.run.steps.map(poses => gap_to([segment.from, segment.to], cart, poses[0]))
    expect gap.is_near(min(gaps.min() else limit, limit), 1e-9)
    expect segment.vector().length() <= stretch_length + 1e-9
  }

  on_rim = stretches(outcome, course.road, limit)[on_edges.size..].map(stretch => stretch.gap)
  if outcome.verdict is :clear {
    expect on_rim.min() is some(least) and least.is_near(min(outcome.gap_from(0), limit), 1.1e-3)
  }
}

// The middle is 0.2 m from the first obstacle, which the swerve doesn't reach, and 0.5 m from where
// the swerve goes.
test "a tight spot is no excuse to lose the margin elsewhere, even on the same obstacle" {
  bent = [point(1.0, 0.7), point(1.0, 1.0), point(7.0, 1.0), point(1.0, 1.0)]
  obstacles: List<Obstacle> = each(
    [post(1.0, 0.7), post(5.3, 1.0)],
    [Obstacle("barrier", bent, 0.0)],
    [Obstacle("barrier", bent.map(at => at + point(0.0, 0.1)), 0.1)],
    [post(3.0, 10.7, 10.0)],
  )

  course = lane(obstacles)
  (middle, near) = (down_the_middle(course), swerving(course, 45, 0.5))
  expect middle.gap().is_near(0.2, 1e-3)
  expect not keeps_margin(near, middle, course.road, 0.45)
  expect keeps_margin(swerving(course, 45, -0.2), middle, course.road, 0.3)
}

// Both lanes are 3 m wide. One line goes near the fence on the way out, and the other on the way
// back.
test "a tight spot on one side of a fence is no excuse to lose the margin on the other" {
  course = hairpin(Train { units: [cart], turn_radius: 1.0 }, 0, 3)
  (out, back) = (swerving(course, 100, 0.5), swerving(course, 350, 0.5))
  on_fence = stretches(out, course.road, 0.9)
    .filter(each => each.gap < 0.9 and each.segment.from.y == 0.0 and each.segment.to.y == 0.0)
  expect not on_fence.is_empty() and on_fence.all(each => each.segment.vector().x < 0.0)
  expect not keeps_margin(back, out, course.road, 0.9) and keeps_margin(out, out, course.road, 0.9)
}
