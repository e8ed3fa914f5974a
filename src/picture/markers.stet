// Points out the tightest spot, the widest swing and the first offense on the map.
import markup
import /src/centimeters { meters }
import /src/clearance { Spot }
import /src/footprint { body }
import /src/geometry { Point, Pose, point }
import /src/motion { Run }
import /src/obstacle { Obstacle }
import /src/outcome { Outcome }
import /src/road { Side }
import ./obstacles { obstacle_names }
import ./view { Patch, View, letter_width, number }

const label_height = 22.0

// `tone` sets a marker's color, as a class in the style sheet.
type Tone = spot | swing | offense

// A label for a place on the page, which would rather sit in the direction `toward`.
data Callout { text: Text, tone: Tone, at: Point, toward: Point }

// The ground that has to be in view. A leader that's lost the road may go far, so this leaves out
// where a swing ends.
pub fn marked_ground(outcome: Outcome) -> List<Point> {
  var places: List<Point> = [outcome.survey.tightest().pinch.place]
  if outcome.swings.first() is some(swing) { places.push(swing.from) }
  if outcome.verdict is :not_clear(first) {
    places.push(outcome.drive.run.steps[first.step][first.unit].at)
  }

  places
}

// The outlines that stay where a unit was, which go under the moving train.
pub fn ghosts(view: View, outcome: Outcome) -> List<Html> {
  run = outcome.drive.run
  spot = outcome.survey.tightest()
  var outlines: List<Html> = [ghost(view, run, spot.step, spot.unit, :spot)]
  if outcome.verdict is :not_clear(first) {
    outlines.push(ghost(view, run, first.step, first.unit, :offense))
  }

  outlines
}

fn ghost(view: View, run: Run, step: Int, unit: Int, tone: Tone) -> Html {
  corners = body(run.train.units[unit], run.steps[step][unit]).corners()
  "<polygon class=\"ghost {tone}\" points=\"{view.points(corners)}\"/>\n"
}

pub fn markers(view: View, outcome: Outcome, obstacles: [Obstacle]) -> List<Html> {
  run = outcome.drive.run
  spot = outcome.survey.tightest()
  place = view.to_page(spot.pinch.place)
  var shapes: List<Html> = [
    "<circle class=\"ring spot\" cx=\"{number(place.x)}\" cy=\"{number(place.y)}\" r=\"10\"/>\n",
  ]

  gap = spot.pinch.gap
  var callouts: List<Callout> = [
    Callout {
      text: "tightest: {meters(gap.abs())} {if gap > 0.0 { "to spare" } else { "over" }}",
      tone: :spot,
      at: place,
      toward: page_left(run.steps[spot.step][spot.unit]) * side_of(run, spot).sign,
    },
  ]

  if outcome.swings.first() is some(swing) {
    shapes.push(
      "<polyline class=\"measure swing\" points=\"{view.points([swing.from, swing.to])}\"/>\n"
    )
    callouts.push(Callout {
      text: "swing: {meters(swing.width)}",
      tone: :swing,
      at: view.to_page(swing.to),
      toward: outward(view, run.steps[swing.step][0]),
    })
  }

  if outcome.verdict is :not_clear(first) {
    pose = run.steps[first.step][first.unit]
    callouts.push(Callout {
      text: "first offense: unit {first.unit + 1}, step {first.step}",
      tone: :offense,
      at: view.to_page(body(run.train.units[first.unit], pose).center()),
      toward: outward(view, pose),
    })
  }

  centers = place_labels(view, callouts)
  for i, callout in callouts { shapes.push(pointer(callout, centers[i])) }
  var marked: List<Patch> = [Patch { center: place, half_size: point(10.0, 10.0) }]
  for i, callout in callouts {
    marked.push(Patch { center: centers[i], half_size: callout.half_size() })
  }

  shapes.append(obstacle_names(view, obstacles, marked))
  for i, callout in callouts { shapes.push(label(callout, centers[i])) }
  shapes
}

// The side of the unit that its tight spot is on.
fn side_of(run: Run, spot: Spot) -> Side {
  if spot.pinch.bound is :edge(side) { return side }
  if run.steps[spot.step][spot.unit].to_local(spot.pinch.place).y > 0.0 { :left } else { :right }
}

// The direction on the page that's to a unit's left.
fn page_left(pose: Pose) -> Point { point(-pose.heading.y, -pose.heading.x) }

// Whichever of a unit's sides faces away from the middle of the map. The inside of a bend is left
// for the tightest spot, which is usually there.
fn outward(view: View, pose: Pose) -> Point {
  page_left(pose) * -F64(1.0).copysign(pose.to_local(view.center).y)
}

fn Callout.half_size(self) -> Point {
  point(F64(@text.size) * letter_width / 2.0 + 8.0, label_height / 2.0)
}

// The center of each label. One is kept on the map, and moved up or down to miss the places that
// are marked and the labels before it.
fn place_labels(view: View, callouts: [Callout]) -> List<Point> {
  var taken = callouts.map(callout => Patch { center: callout.at, half_size: point(26.0, 26.0) })
  var centers = List<Point>()
  for callout in callouts {
    half_size = callout.half_size()
    wanted = callout.at + callout.toward * 72.0 + callout.toward.times(half_size)
    center = view.fit(wanted, half_size)
    toward_middle = F64(4.0).copysign(view.height / 2.0 - center.y)
    var patch = Patch { center, half_size }
    while taken.any(other => patch.overlaps(other)) { patch.center.y += toward_middle }
    taken.push(patch)
    centers.push(patch.center)
  }

  centers
}

fn pointer(callout: Callout, center: Point) -> Html {
  """
    <g class="callout {callout.tone}">
    <line x1="{number(callout.at.x)}" y1="{number(callout.at.y)}" x2="{number(center.x)}" y2="{number(center.y)}"/>
    <circle cx="{number(callout.at.x)}" cy="{number(callout.at.y)}" r="3"/>
    </g>

    """
}

fn label(callout: Callout, center: Point) -> Html {
  half = callout.half_size()
  """
    <g class="callout {callout.tone}">
    <rect x="{number(center.x - half.x)}" y="{number(center.y - half.y)}" width="{number(2.0 * half.x)}" height="{label_height}" rx="5"/>
    <text x="{number(center.x)}" y="{number(center.y + 4.5)}">{callout.text}</text>
    </g>

    """
}

test "labels for one place stay on the map, apart, and off that place" {
  at = point(each(-50.0, 480.0, 2000.0), each(-50.0, 140.0, 400.0))
  callout = Callout { text: "swing: 1.00 m", tone: :swing, at, toward: point(0.0, 1.0) }
  centers =
    place_labels(View { center: at, scale: 1.0, height: 280.0 }, [callout, callout, callout])
  for i, center in centers {
    expect 58.0 < center.x < 902.0 and 11.0 < center.y < 269.0
    expect (center - at).length() > 26.0
    expect centers[..i].all(other => (other.y - center.y).abs() > label_height)
  }
}
