import ./command/reports { clearance_in }
import ./geometry { point }
import ./outcome { assess }
import ./samples { line, post, tractor_and_wagons }
import ./study { study_plan }
import ./verdict { Fault }

// An S-bend that turns by an angle a and back, on radii r and s, moves the leader aside by
// (r + s)(1 - cos a). This line goes 0.14 m left, then 1.18 m right, and then a little way back.
fn swerve() -> (Plan, Outcome) {
  course = Course.new(tractor_and_wagons(), line([(0, 5), (20, 5)]), line([(0, -5), (20, -5)]))
  drive = course.drive((step, _) => match step {
    0..=11 | 44..=93 => 0.1
    12..=23 | 94..=103 => -0.1
    24..=43 => -0.2
    else => 0.0
  })

  (Plan { title: "Swerve", margin: 0.5, course }, assess(course, drive))
}

test "the findings give each swing and the tightest turn, whichever way that goes" {
  (plan, outcome) = swerve()
  expect findings(plan, outcome, none)[1..] == [
    "Swing: the leader goes 1.04 m right of the middle at step 84, and 0.14 m left of the middle at step 24.",
    "Tightest turn: a radius of 5.00 m, where the leader's limit is 5.00 m.",
  ]
}

test "the reason names the offender, counted from 1, with its own fault and step" {
  (fault, words) = each(
    (Fault.crosses(:left), "crosses the left edge"),
    (Fault.crosses(:right), "crosses the right edge"),
    (Fault.is_off_road, "is off the road"),
    (Fault.hits_obstacle(0), "hits obstacle 1 (post)"),
    (Fault.jackknifes, "jackknifes"),
    (Fault.hits(0), "hits unit 1 (tractor)"),
    (Fault.stops_short, "still isn't past the exit"),
  )

  (plan, swerved) = swerve()
  course = plan.course.with_obstacles([post(10.0, 0.0)])
  outcome = Outcome { ..swerved, verdict: :not_clear(Offense { step: 37, unit: 1, fault }) }
  expect reason(course, outcome) == "unit 2 (wagon) {words} at step 37."
}

// The clearance goes up by millimeters, and the margin is the whole centimeter below or above it.
test "the margin is said to be missed just when the report's own figures show it" {
  room = each(370..430)
  half = 1.0 + F64(room) / 1000.0
  left = [point(0.0, half), point(1.0, half)]
  course = Course.new(tractor_and_wagons(), left, left.map(at => point(at.x, -at.y)))
  margin = F64(room / 10 + each(0, 1)) / 100.0
  lines = study_plan(Plan { title: "Lane", margin, course }, true).findings
  shown = clearance_in(lines[0])
  expect lines.any(finding => finding.starts_with("Margin")) == (shown < margin)
}

// The lengths are in millimeters, and lie on both sides of where they'd round up.
test "an obstacle gets a line just when it lacks its own margin, and that's more than the plan's" {
  room = each(594, 596, 604, 606)
  own = each(0, 594, 596, 604, 606, 614, 616, 1500)
  planned = each(300, 596, 606, 614, 700)
  [gap, own_margin, margin] =
    [room, own, planned].map(mm => F64(mm) / 1000.0) else panic("there are three")
  course = Course.new(tractor_and_wagons(), line([(0, 5), (1, 5)]), line([(0, -5), (1, -5)]))
    .with_obstacles([post(0.0, 9.0), post(0.0, 1.0 + gap, margin: own_margin)])
  lines = study_plan(Plan { title: "Lane", margin, course }, true).findings[3..]
  [has_cm, own_cm, plan_cm] =
    [room, own, planned].map(mm => (mm + 5) / 10) else panic("there are three")
  expect lines.any(finding => finding.starts_with("Margin: this")) == (has_cm < plan_cm)
  expect lines.any(finding => finding.starts_with("Margin: obstacle 2 (post) has 0.{has_cm} m"))
    == (has_cm < own_cm and own_cm > plan_cm)
  expect not lines.any(finding => finding.contains("obstacle 1"))
}
