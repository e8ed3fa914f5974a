// Puts an outcome into words. Units and obstacles are numbered from 1, and steps from 0, which is
// the start.
import printf
import ./centimeters { meters, to_centimeter }
import ./clearance { Pinch, Spot }
import ./drive { Course }
import ./outcome { Outcome }
import ./plan { Plan, place }
import ./road { Road }
import ./train { Train }
import ./verdict { Offense }

pub fn report(plan: Plan, outcome: Outcome, findings: [Text]) -> Text {
  course = plan.course
  var lines: List<Text> = [plan.title, "{status(outcome)}: {reason(course, outcome)}"]
  lines.extend(findings)
  lines.push("Least clearance of each unit:")
  for spot in outcome.survey.tightest_by_unit {
    lines.push(
      "  {unit_label(course.train, spot.unit)}: {distance_from(course.road, spot.pinch)} at step {spot.step}"
    )
  }

  if not course.road.obstacles.is_empty() { lines.push("Least clearance of each obstacle:") }
  for i, spot in outcome.survey.tightest_by_obstacle {
    lines.push(
      "  {obstacle_label(course.road, i)}: {distance_from_unit(course.train, spot)} at step {spot.step}"
    )
  }

  lines.map(line => "{printf.replace_control_chars(line.replace("\n", " "))}\n").join("")
}

pub fn status(outcome: Outcome) -> Str {
  claim (result == "CLEAR") == (outcome.verdict is :clear)

  if outcome.verdict is :clear { "CLEAR" } else { "NOT CLEAR" }
}

pub fn reason(course: Course, outcome: Outcome) -> Text {
  last = outcome.drive.run.steps.size - 1
  misses = if course.road.obstacles.is_empty() { "" } else { " and misses every obstacle" }
  match outcome.verdict {
    :clear => "every unit stays inside the edges{misses} from step 0 to step {last}."
    :not_clear(first) => "{offense(course, first)} at step {first.step}."
  }
}

// The lines that the report and the picture share. `middle` is the outcome that was adjusted, if
// any.
pub fn findings(plan: Plan, outcome: Outcome, middle: Outcome?) -> List<Text> {
  // A clear route has a line for each obstacle that misses its own margin, and for no other.
  claim before missed_margin(road, shown, obstacle) {
    identical(road, plan.course.road)
      and identical(shown, outcome)
      and outcome.verdict is :clear
      and outcome.missed_margins(road.obstacles, plan.margin).has(obstacle)
  }

  claim if outcome.verdict is :clear {
    every obstacle in outcome.missed_margins(plan.course.road.obstacles, plan.margin) {
      result.has(missed_margin(plan.course.road, outcome, obstacle))
    }
  }

  var lines: List<Text> = [
    tightest_spot(plan.course, outcome),
    swing(outcome),
    tightest_turn(outcome),
  ]
  if outcome.verdict is :clear and not outcome.has_margin(plan.margin) {
    lines.push("Margin: this is less clearance than the {meters(plan.margin)} that was asked for.")
  }

  if outcome.verdict is :clear {
    missed = outcome.missed_margins(plan.course.road.obstacles, plan.margin)
    lines.extend(missed.map(obstacle => missed_margin(plan.course.road, outcome, obstacle)))
  }

  if middle is some(unadjusted) and unadjusted.drive.curvatures != outcome.drive.curvatures {
    lines.push(without_swing(plan.course, unadjusted))
  }

  lines
}

fn missed_margin(road: Road, outcome: Outcome, obstacle: Int) -> Text {
  has = meters(outcome.gap_from(obstacle))
  asked = meters(to_centimeter(road.obstacles[obstacle].margin))
  "Margin: {obstacle_label(road, obstacle)} has {has}, where {asked} was asked for."
}

fn without_swing(course: Course, middle: Outcome) -> Text {
  spot = middle.survey.tightest()
  trouble = match middle.verdict {
    :not_clear(first) if spot.pinch.gap > 0.0 => offense(course, first)
    else => "{unit_label(course.train, spot.unit)} gets {distance_from(course.road, spot.pinch)}"
  }

  "Without adjusting: steered down the middle, {trouble}."
}

fn tightest_spot(course: Course, outcome: Outcome) -> Text {
  spot = outcome.survey.tightest()
  unit = unit_label(course.train, spot.unit)
  "Tightest spot: {unit} is {distance_from(course.road, spot.pinch)} at step {spot.step}, near {place(spot.pinch.place)}."
}

fn swing(outcome: Outcome) -> Text {
  if outcome.swings.is_empty() { return "Swing: none, as the leader keeps to the middle." }
  swings = outcome.swings.map(swing => {
    "{meters(swing.width)} {swing.side.name} of the middle at step {swing.step}"
  })

  "Swing: the leader goes {swings.join(", and ")}."
}

fn tightest_turn(outcome: Outcome) -> Text {
  limit = outcome.drive.run.train.turn_radius
  curvature = outcome.drive.curvatures.map(each => each.abs()).max() else panic("it takes a step")
  radius = if curvature < 1e-4 { "none" } else { "a radius of {meters(1.0 / curvature)}" }
  "Tightest turn: {radius}, where the leader's limit is {meters(limit)}."
}

fn offense(course: Course, first: Offense) -> Text {
  fault: Text = match first.fault {
    :crosses(side) => "crosses the {side.name} edge"
    :is_off_road => "is off the road"
    :hits_obstacle(hit) => "hits {obstacle_label(course.road, hit)}"
    :jackknifes => "jackknifes"
    :hits(ahead) => "hits {unit_label(course.train, ahead)}"
    :stops_short => "still isn't past the exit"
  }

  "{unit_label(course.train, first.unit)} {fault}"
}

fn distance_from(road: Road, pinch: Pinch) -> Text {
  bound = match pinch.bound {
    :edge(side) => "the {side.name} edge"
    :obstacle(index) => obstacle_label(road, index)
  }

  "{meters(pinch.gap.abs())} {if pinch.gap > 0.0 { "from" } else { "over" }} {bound}"
}

fn distance_from_unit(train: Train, spot: Spot) -> Text {
  gap = spot.pinch.gap
  "{meters(gap.abs())} {if gap > 0.0 { "from" } else { "under" }} {unit_label(train, spot.unit)}"
}

fn unit_label(train: Train, unit: Int) -> Text { "unit {unit + 1} ({train.units[unit].name})" }

fn obstacle_label(road: Road, obstacle: Int) -> Text {
  "obstacle {obstacle + 1} ({road.obstacles[obstacle].name})"
}
