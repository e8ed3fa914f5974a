import /src/model { is_within }
import /src/samples { steady_run, tractor_and_wagons }

// SVG fills the points that a polygon winds round.
test "through a slalom, what's drawn as swept is what the body covered" {
  var run = steady_run(tractor_and_wagons(), 0.0, 0.0, 0.0, 0)
  for step in 0..150 {
    run.advance(if step / 25 % 2 == 0 { 0.2 } else { -0.2 })
  }

  index = each(0, 2)
  unit = Unit { ..run.train.units[index], drawbar: 0.0, hitch: 0.0 }
  polygons = swept_polygons(unit, drawn_poses(run, index))
  for column in -40..60 {
    for row in -8..28 {
      target = point(F64(column) * 0.31, F64(row) * 0.27 + 0.01)

      // How far the target ever got inside the unit.
      depth = run.steps
          .map(poses => {
            local = poses[index].to_local(target)
            min(
              min(unit.front() - local.x, local.x - unit.rear()),
              unit.width / 2.0 - local.y.abs(),
            )
          })
          .max()
        else panic("there are steps")

      if depth.abs() > 0.05 {
        expect polygons.any(polygon => is_within(polygon, target)) == (depth > 0.0)
      }
    }
  }
}

test "a long drawbar sweeps ground that the body doesn't" {
  run = steady_run(tractor_and_wagons(), 0.0, 0.0, 0.2, 100)
  unit = Unit { ..run.train.units[1], drawbar: 5.0 }
  target = run.steps[70][1].ahead(6.5)
  expect swept_polygons(unit, drawn_poses(run, 1)).any(polygon => is_within(polygon, target))
  expect not swept_polygons(Unit { ..unit, drawbar: 0.0 }, drawn_poses(run, 1))
    .any(polygon => is_within(polygon, target))
}
