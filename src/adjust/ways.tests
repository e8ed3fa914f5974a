import /src/geometry { Point }
import /src/obstacle { Obstacle }
import /src/road { Side }
import /src/samples { line, post }
import /src/verdict { Offense, judge }
import ./courses { lane, middle_and_adjusted }

test "the leader gives a post its margin, and no more" {
  set_time_limit(120s)
  side = each(Side.all)
  (middle, adjusted) = middle_and_adjusted(lane(4, [post(20.0, 0.8 * side.sign, 0.2)]), 0.3)
  expect middle.verdict != :clear and adjusted.has_margin(0.3)
  expect adjusted.swings[0].side != side and 0.7 <= adjusted.widest_swing() < 0.85
}

test "the train isn't lured into a pocket, or pulled back through a thin barrier" {
  set_time_limit(120s)
  pocket = line([(22, -3), (28, -3), (28, 5), (22, 5), (22, 4), (27, 4), (27, -2), (22, -2)])
  (points, side): (List<Point>, Side) = each((pocket, :right), (line([(25, -12), (25, 7)]), :left))
  (_, adjusted) = middle_and_adjusted(lane(12, [Obstacle("fence", points, 0.0)]), 0.3)
  expect adjusted.has_margin(0.3) and adjusted.swings[0].side == side
}

// The train is 2 m wide, so it needs 2.6 m. The gap on the right of the post has 2.64 m.
test "the farther side is taken if the nearer is a few centimeters short of the margin" {
  set_time_limit(120s)
  van = Obstacle("van", line([(25, 1), (28, 1), (28, 5), (25, 5)]), 0.0)
  (_, adjusted) = middle_and_adjusted(lane(5, [post(25.0, -1.96, 0.4), van]), 0.3)
  expect adjusted.has_margin(0.3) and adjusted.widest_swing() > 3.5
}

test "if neither side has the margin, the roomier is taken" {
  set_time_limit(120s)
  van = Obstacle("van", line([(25, 1), (28, 1), (28, 5), (25, 5)]), 0.0)
  (_, adjusted) =
    middle_and_adjusted(lane(5, [post(25.0, -2.0, 0.6), van, post(25.0, 1.0, 0.2)]), 0.3)
  expect adjusted.verdict == :clear and adjusted.gap().is_near(0.2, 0.02)
}

test "on a blocked road, the train misses what it can, and runs into the block and not over an edge" {
  set_time_limit(120s)
  lorry = Obstacle("lorry", line([(25, -2), (35, -2), (35, 2), (25, 2)]), 0.0)
  (middle, adjusted) = middle_and_adjusted(lane(3, [post(10.0, 0.2, 0.1), lorry]), 0.3)
  expect middle.verdict is :not_clear(Offense { fault: :hits_obstacle(0), .. })
  expect adjusted.verdict is :not_clear(Offense { unit: 0, fault: :hits_obstacle(1), .. })
  expect adjusted.survey.tightest_by_obstacle[0].pinch.gap >= 0.25
  expect judge(adjusted.drive.run, lane(3, []).road) == :clear
}
