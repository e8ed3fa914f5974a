// Charts the train's least clearance at each step, with a cursor that keeps time with the map. It's
// how a reader finds a step that the report names.
import markup
import /src/geometry { Point, point }
import ./animation { Timeline }
import ./key { round_length }
import ./view { map_width, number, pair }

pub const chart_height = 118.0
const plot_top = 12.0
const plot_height = 84.0
const plot_left = 64.0

// `low` and `high` are the gaps at the bottom and the top.
data Axes { last_step: Int, low: F64, high: F64 }

// The range always takes in 0, which is the edge.
fn Axes.new(gaps: [F64]) -> Axes {
  var low = 0.0, high = 0.1
  for gap in gaps {
    low = min(low, gap)
    high = max(high, gap)
  }

  Axes { last_step: gaps.size - 1, low, high }
}

fn Axes.to_page(self, step: Int, gap: F64) -> Point {
  point(
    plot_left + (map_width - plot_left) * F64(step) / F64(@last_step),
    plot_top + plot_height * (@high - gap) / (@high - @low),
  )
}

pub fn chart(gaps: [F64], timeline: Timeline) -> Html {
  axes = Axes.new(gaps)
  zero = axes.to_page(0, 0.0)
  cursor: Html = "<path class=\"cursor\" d=\"M0 {plot_top}v{plot_height}\"/>"
  """
    <text class="small" x="{plot_left}" y="4">least clearance at each step</text>
    <polygon class="room" points="{area(axes, gaps.map(gap => max(gap, 0.0)))}"/>
    <polygon class="trespass" points="{area(axes, gaps.map(gap => min(gap, 0.0)))}"/>
    <path class="axis" d="M{plot_left} {plot_top}v{plot_height}M{pair(zero)}H{map_width}"/>
    {gap_labels(axes)}{step_labels(axes)}
    {timeline.group(:translate, step => [axes.to_page(step, 0.0).x], cursor)}
    """
}

fn area(axes: Axes, gaps: [F64]) -> Text {
  line = List.filled_by(gaps.size, step => axes.to_page(step, gaps[step]))
  ([axes.to_page(0, 0.0)] + line + [axes.to_page(axes.last_step, 0.0)]).map(pair).join(" ")
}

fn gap_labels(axes: Axes) -> List<Html> {
  var labels = List<Html>()
  for gap in [axes.high, axes.low] {
    y = number(axes.to_page(0, gap).y + 4.0)
    labels.push(
      "<text class=\"small end\" x=\"{plot_left - 6.0}\" y=\"{y}\">{gap.round_to(1) + 0.0} m</text>\n"
    )
  }

  labels
}

fn step_labels(axes: Axes) -> List<Html> {
  interval = round_length(max(F64(axes.last_step) / 6.0, 1.0)).to_int() else panic("it's finite")
  var labels = List<Html>()
  for step in 0..=axes.last_step by interval {
    x = axes.to_page(step, 0.0).x
    if x > map_width - 40.0 { break }
    labels.push("""
      <path class="axis" d="M{number(x)} {plot_top + plot_height}v16"/><text class="small" x="{number(x + 4.0)}" y="{plot_top + plot_height + 16.0}">{step}</text>

      """)
  }

  labels
}

test "the chart spans the run, and the edge is always on it" {
  axes = Axes.new([3.0, -1.0, 2.0])
  expect area(axes, [3.0, -1.0, 2.0]) == "64,75 64,12 512,96 960,33 960,75"
  expect Axes.new([3.0, 2.0]).low == 0.0 and Axes.new([-3.0, -2.0]).high > 0.0
}
