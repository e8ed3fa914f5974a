import /src/road { Side }
import /src/samples { hairpin, post }
import /src/verdict { Offense }
import ./courses { long_train, middle_and_adjusted }

test "the leader swings to the outside, and only as wide as the margin needs" {
  set_time_limit(120s)
  course = hairpin(long_train(), 8, 7)
  (middle, narrow) = middle_and_adjusted(course, 0.1)
  (_, wide) = middle_and_adjusted(course, 0.4)
  expect middle.verdict != :clear and narrow.verdict == :clear and wide.verdict == :clear
  expect 0.1 <= narrow.gap() < 0.15 and 0.4 <= wide.gap() < 0.45
  expect narrow.swings[0].side == Side.right and narrow.swings[0].width < wide.swings[0].width
}

test "where only the tail can't get round, the leader stays inside and the tail is named" {
  set_time_limit(120s)
  (middle, adjusted) = middle_and_adjusted(hairpin(long_train(), 8, 5), 0.2)
  expect adjusted.leader_gap() > 0.0 and adjusted.gap() > middle.gap()
  expect adjusted.verdict is :not_clear(Offense { unit: 2, fault: :crosses(:left), .. })
}

test "where only the tail can't get round a post, the leader stays inside and the tail is named" {
  set_time_limit(120s)
  (middle, adjusted) =
    middle_and_adjusted(hairpin(long_train(), 8, 7).with_obstacles([post(20.0, 4.0, 4.5)]), 0.2)
  expect adjusted.leader_gap() > 0.0 and adjusted.gap() > middle.gap()
  expect adjusted.verdict is :not_clear(first)
    and first.unit > 0
    and first.fault == :hits_obstacle(0)
}
