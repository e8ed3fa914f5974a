import /src/clearance { survey }
import /src/geometry { point }
import /src/obstacle { Obstacle }
import /src/samples { hairpin, post, tractor_and_wagons }
import /src/train { Train, Unit }
import ./courses { lane, long_train, middle_and_adjusted }

test "a leader that has its margin keeps to the middle" {
  (middle, adjusted) = middle_and_adjusted(hairpin(tractor_and_wagons(), 10, 10), 0.5)
  expect adjusted.drive.curvatures == middle.drive.curvatures
}

test "an obstacle that leaves the margin doesn't change the line" {
  set_time_limit(120s)
  bare = hairpin(long_train(), 8, 7)
  (_, without) = middle_and_adjusted(bare, 0.1)
  (_, beside) =
    middle_and_adjusted(bare.with_obstacles([post(10.0, 4.0, 1.0), post(26.5, -6.5)]), 0.1)
  expect without.verdict == :clear and beside.drive.curvatures == without.drive.curvatures
}

// The posts are a hair outside the ground that's swept, on both sides, so there's hardly another
// way.
test "a line that's clear without the obstacles, and misses them, keeps the route clear" {
  set_time_limit(120s)
  cart = Unit { name: "cart", length: 1.0, width: 1.0, axle: 0.0 }
  bare = hairpin(Train { units: [cart], turn_radius: 4.0 }, 0, 5)
  (middle, without) = middle_and_adjusted(bare, 0.3)
  run = without.drive.run
  var posts = List<Obstacle>()
  for step in 100..run.steps.size - 100 by 25 {
    for across in [-0.7, 0.7] {
      at = run.steps[step][0].to_ground(point(0.0, across))
      room = survey(run, bare.road.with_obstacles([post(at.x, at.y)])).tightest_by_obstacle[0]
      posts.push(post(at.x, at.y, room.pinch.gap - 0.001))
    }
  }

  (_, among) = middle_and_adjusted(bare.with_obstacles(posts), 0.3)
  expect middle.verdict != :clear and without.verdict == :clear and among.verdict == :clear
}

test "a long squeeze that's clear is preferred to a wide lane with a post in it" {
  set_time_limit(120s)
  island = Obstacle("island", [point(15.0, -0.6), point(38.0, -0.6)], 0.2)
  (_, adjusted) = middle_and_adjusted(lane(3, [island, post(27.0, 1.3)]), 0.5)
  expect adjusted.verdict == :clear and adjusted.gap().is_near(0.1, 0.02)
}
