import /src/geometry { point }
import /src/samples { steady_run, tractor_and_wagons }

test "the animation runs from the first step to the last, and stands still once" {
  run = steady_run(tractor_and_wagons(), 0.0, 0.0, 0.0, 10)
  pause = each(0, 4, 6, 10)
  timeline = Timeline.new(View { center: point(0.0, 0.0), scale: 150.0, height: 300.0 }, run, pause)
  last = timeline.steps.size - 1
  expect timeline.steps[0] == 0 and timeline.steps[last] == 10
  expect timeline.seconds_to(0) == 0.0 and timeline.seconds_to(last).is_near(2.5, 1e-9)
  for frame in 1..=last {
    steps = timeline.steps[frame] - timeline.steps[frame - 1]
    seconds = timeline.seconds_to(frame) - timeline.seconds_to(frame - 1)
    expect seconds.is_near(if steps == 0 { 1.5 } else { 0.1 * F64(steps) }, 1e-9)
  }
}

test "a leader that goes right round keeps turning the same way" {
  angles = page_angles(steady_run(tractor_and_wagons(), 0.0, 0.0, 0.2, 400), 0)
  expect angles[400].is_near(-F64(8.0).to_degrees(), 0.01)
}
