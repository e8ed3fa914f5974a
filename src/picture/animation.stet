// Sets the train moving. A viewer that can't animate shows it where the animation pauses.
import markup
import /src/geometry { Heading }
import /src/motion { Run, step_length }
import ./figure { art, figure, to_millimeter }
import ./sweep { drawn_steps }
import ./view { View, pair }

const pixels_per_second = 150.0
const pause_seconds = 1.5

// The step that each frame shows. `pause` is there twice, so that the train stands still between
// them.
pub type Timeline { steps: List<Int>, pause: Int, step_seconds: F64 }

pub fn Timeline.new(view: View, run: Run, pause: Int) -> Timeline {
  steps = (drawn_steps(run).filter(step => step != pause) + [pause, pause]).sorted()
  Timeline { steps, pause, step_seconds: step_length * view.scale / pixels_per_second }
}

pub type Transform = translate | rotate

// A group whose transform, of this kind, follows the numbers that each step has.
pub fn Timeline.group(
  self,
  kind: Transform,
  numbers_at: fn(Int) -> List<F64>,
  contents: Html,
) -> Html {
  still = spaced(numbers_at(@pause))
  animation = @animation(kind, @steps.map(step => numbers_at(step)))
  "<g transform=\"{kind}({still})\">\n{animation}\n{contents}</g>\n"
}

// A template takes no data in an animation's attributes. Only numbers go into these, so there's
// nothing to escape.
fn Timeline.animation(self, kind: Transform, frames: [List<F64>]) -> Html {
  duration = @seconds_to(@steps.size - 1)
  times = List.filled_by(@steps.size, frame => (@seconds_to(frame) / duration).to_fixed(6))
  values = frames.map(numbers => spaced(numbers))
  markup.any_html("""
    <animateTransform attributeName="transform" type="{kind}" dur="{duration.to_fixed(2)}s" repeatCount="indefinite" keyTimes="{times.join(";")}" values="{values.join(";")}"/>
    """)
}

fn spaced(numbers: [F64]) -> Text {
  numbers.map(number => "{number.round_to(3) + 0.0}").join(" ")
}

fn Timeline.seconds_to(self, frame: Int) -> F64 {
  has_paused = frame > 0 and @steps[frame - 1] >= @pause
  F64(@steps[frame]) * @step_seconds + if has_paused { pause_seconds } else { 0.0 }
}

// Each trailer is drawn inside the unit ahead, and only turns about its pin. So the hitches hold
// between frames too.
pub fn moving_train(view: View, run: Run, timeline: Timeline) -> Html {
  var behind: Html = ""
  for index, unit in reverse run.train.units {
    pivot = if index == 0 { 0.0 } else { unit.eye() }
    contents: Html = """
      <g transform="translate({to_millimeter(-pivot)})">
      {figure(run.train, index)}<g transform="translate({to_millimeter(unit.pin())})">{behind}</g>
      </g>
      """

    angles = page_angles(run, index)
    behind = timeline.group(:rotate, step => [angles[step]], contents)
  }

  track = run.steps.map(poses => view.to_page(poses[0].at))
  train: Html = "<g transform=\"scale({view.scale})\">{behind}</g>"
  "{art}{timeline.group(:translate, step => [track[step].x, track[step].y], train)}"
}

// At each step, how many degrees clockwise a unit is turned from the one ahead, or the leader from
// east. They count whole turns, since a jump from 180 to -180 would spin the unit round between two
// frames.
fn page_angles(run: Run, unit: Int) -> List<F64> {
  var angles = List<F64>()
  for poses in run.steps {
    ahead = if unit == 0 { Heading.east() } else { poses[unit - 1].heading }
    angle = -ahead.angle_to(poses[unit].heading).to_degrees()
    before = angles.last() else angle
    angles.push(angle + 360.0 * ((before - angle) / 360.0).round())
  }

  angles
}
