// Draws the obstacles, and puts a number and a name beside each.
import markup
import /src/geometry { Point, point }
import /src/obstacle { Obstacle }
import /src/road { Road }
import ./view { Patch, View, letter_width, number }

// This is apart from the page's own, so that a plan with no obstacles has none of it.
const style: Html = embed "obstacles.html"

// An obstacle with no radius is still drawn this many pixels thick.
const least_thickness = 2.0
const name_height = 14.0

// The ground that has to be in view.
pub fn obstacles_on_road(road: Road) -> List<Point> {
  road.obstacles.filter(obstacle => road.is_touched_by(obstacle)).flat_map(obstacle => {
    bounds = obstacle.bounds()
    [bounds.low, bounds.high]
  })
}

// The ground that's `#swept` shows through them as trespass.
pub fn obstacle_shapes(view: View, obstacles: [Obstacle]) -> Html {
  if obstacles.is_empty() { return "" }
  """
    {style}<defs>
    <g id="obstacles">{obstacles.map(obstacle => shape(view, obstacle))}</g>
    <mask id="on-obstacle"><use href="#obstacles" class="solid"/></mask>
    </defs>
    <use href="#obstacles" class="obstacle"/>
    <use href="#swept" class="trespass" mask="url(#on-obstacle)"/>

    """
}

// The radius is drawn as a stroke with round corners.
fn shape(view: View, obstacle: Obstacle) -> Html {
  thickness = max(2.0 * obstacle.radius * view.scale, least_thickness)
  corners = obstacle.outline[1..]
  if corners.all(corner => corner == corners[0]) {
    at = view.to_page(corners[0])
    "<circle cx=\"{number(at.x)}\" cy=\"{number(at.y)}\" r=\"{number(thickness / 2.0)}\" stroke=\"none\"/>\n"
  } else {
    "<polygon points=\"{view.points(obstacle.outline[..corners.size])}\" stroke-width=\"{number(thickness)}\"/>\n"
  }
}

// `marked` has the parts of the page that the markers use.
pub fn obstacle_names(view: View, obstacles: [Obstacle], marked: [Patch]) -> List<Html> {
  var taken = copy marked, names = List<Html>()
  for i, obstacle in obstacles {
    text: Text = "{i + 1} {obstacle.name}"
    at = view.to_page(anchor(view, obstacle))
    half_size = point(F64(text.char_count()) * letter_width, name_height) / 2.0
    patch = place_name(view, at, half_size, taken)
    taken.push(patch)
    end = at.max(patch.center - half_size).min(patch.center + half_size)
    names.push("""
      <line class="tie" x1="{number(at.x)}" y1="{number(at.y)}" x2="{number(end.x)}" y2="{number(end.y)}"/>
      <text class="name" x="{number(patch.center.x)}" y="{number(patch.center.y + 4.5)}">{text}</text>

      """)
  }

  names
}

// The point of an obstacle that its name is tied to. It's the center if that's on the obstacle and
// in view, and otherwise the point that's nearest to the middle of the map.
fn anchor(view: View, obstacle: Obstacle) -> Point {
  bounds = obstacle.bounds()
  center = bounds.low.mix(bounds.high, 0.5)
  is_solid = (obstacle.nearest_to(center) - center).length() < 0.001
  if is_solid and view.shows(view.to_page(center)) {
    center
  } else {
    obstacle.nearest_to(view.center)
  }
}

// A name goes in the nearest free row above or below its obstacle, or just above if there's none.
// It stays on the map, unless the obstacle is out of view.
fn place_name(view: View, at: Point, half_size: Point, taken: [Patch]) -> Patch {
  if not view.shows(at) { return Patch { center: at, half_size: point(0.0, 0.0) } }
  rows = [-1.0, 1.0, -2.0, 2.0, -3.0, 3.0, -4.0, 4.0].map(row => {
    Patch { center: view.fit(at + point(0.0, row * (name_height + 4.0)), half_size), half_size }
  })

  rows.first_where(patch => not taken.any(other => patch.overlaps(other))) else rows[0]
}
