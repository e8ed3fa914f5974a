// Puts the ground on the page, where lengths are in pixels and y runs down.
import /src/geometry { Point, point }

// The map is always this wide. Its height suits the bend.
pub const map_width = 960.0
const least_height = 280.0
const most_height = 680.0

// About how wide each letter of a label is.
pub const letter_width = 7.8

// `scale` is in pixels per meter, and `center` is the ground at the middle of the map.
pub data View { center: Point, scale: F64, height: F64 }

// The closest view that shows all these points, with some ground around them.
pub fn View.around(points: [Point]) -> View {
  var low = points[0], high = points[0]
  for each in points {
    low = low.min(each)
    high = high.max(each)
  }

  border = 1.0 + 0.06 * (high - low).max_abs_component()
  size = high - low + point(border, border) * 2.0
  scale = min(map_width / size.x, most_height / size.y)
  View { center: low.mix(high, 0.5), scale, height: max(least_height, (size.y * scale).round()) }
}

pub fn View.to_page(self, ground: Point) -> Point {
  offset = (ground - @center) * @scale
  point(map_width / 2.0 + offset.x, @height / 2.0 - offset.y)
}

// A rectangle on the page.
pub data Patch { center: Point, half_size: Point }

pub fn Patch.overlaps(self, other: Patch) -> Bool {
  apart = (@center - other.center).abs() - @half_size - other.half_size
  apart.x < 2.0 and apart.y < 2.0
}

pub fn View.shows(self, page: Point) -> Bool {
  0.0 <= page.x <= map_width and 0.0 <= page.y <= @height
}

// The nearest center for a patch of this size that keeps it on the map.
pub fn View.fit(self, center: Point, half_size: Point) -> Point {
  center.max(half_size + 4.0).min(point(map_width, @height) - half_size - 4.0)
}

// The value of a polyline's or a polygon's `points`.
pub fn View.points(self, ground: [Point]) -> Text {
  ground.map(each => pair(@to_page(each))).join(" ")
}

pub fn pair(page: Point) -> Text { "{number(page.x)},{number(page.y)}" }

pub fn number(pixels: F64) -> Text { "{pixels.round_to(1) + 0.0}" }

test "north is up, and what was asked for is in view" {
  view = View.around([point(0.0, 0.0), point(100.0, 20.0)])
  expect view.points([point(0.0, 0.0), point(100.0, 20.0)]) == "58.9,227.2 901.1,58.8"
}
