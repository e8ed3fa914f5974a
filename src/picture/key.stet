// The strip under the map that explains it: a legend, and a scale bar at the right.
import markup
import ./view { View, map_width, number }

const legend: Html = embed "legend.html"
const longest_bar = 160.0

// A second row, for a plan that has obstacles.
const obstacle_legend: Html = embed "obstacle_legend.html"

pub fn key_height(has_obstacles: Bool) -> F64 {
  if has_obstacles { 48.0 } else { 26.0 }
}

pub fn key(view: View, has_obstacles: Bool) -> Html {
  second_row: Html = if has_obstacles { obstacle_legend } else { "" }
  length = round_length(longest_bar / view.scale)
  left = map_width - 1.0 - length * view.scale
  """
    {legend}{second_row}<path class="axis" d="M{number(left)} -9v9H{map_width - 1.0}v-9"/>
    <text class="small end" x="{number(left - 8.0)}">{length} m</text>
    """
}

// The greatest 1, 2 or 5 times a power of ten that's no more than `limit`.
pub fn round_length(limit: F64) -> F64 {
  power = F64(10.0).pow(limit.log10().floor())
  factor = if limit >= 5.0 * power { 5.0 } else if limit >= 2.0 * power { 2.0 } else { 1.0 }
  (factor * power).round_to(6)
}

expect [0.3, 1.0, 7.9, 19.0, 200.0].map(round_length) == [0.2, 1.0, 5.0, 10.0, 200.0]
