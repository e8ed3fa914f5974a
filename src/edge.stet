// Turns the points that a planner gives for one edge into a line of short, straight pieces.
import ./geometry { Heading, Point, point }

// How far a piece may stray from the arc that it stands for, and how close two points may be.
const tolerance = 0.001

// A corner is rounded off with an arc of this radius, or left sharp if it's 0.
pub data Corner { at: Point, radius: F64 = 0.0 }

pub table Mistake | message: Str {
  repeated        | "is in the same place as the point before it"
  rounded_end     | "is an end of the edge, so it can't have a radius"
  no_room         | "is too close to the point before it for the rounding between them to fit"
}

// `index` counts from 0.
pub data BadCorner { index: Int, mistake: Mistake }

pub fn trace_edge(corners: [Corner]) -> List<Point> {
  require corners.size >= 2

  var headings = List<Heading>()
  for i in 1..corners.size {
    leg = corners[i].at - corners[i - 1].at
    if leg.length() < tolerance { fail BadCorner { index: i, mistake: :repeated } }
    headings.push(Heading.of(leg) else panic("the leg has a length"))
  }

  last = corners.size - 1
  for end in [0, last] {
    if corners[end].radius > 0.0 { fail BadCorner { index: end, mistake: :rounded_end } }
  }

  var points: List<Point> = [corners[0].at], last_setback = 0.0
  for i in 1..=last {
    turn = if i < last { headings[i - 1].angle_to(headings[i]) } else { 0.0 }
    setback = corners[i].radius * (turn.abs() / 2.0).tan()
    if last_setback + setback > (corners[i].at - corners[i - 1].at).length() + tolerance {
      fail BadCorner { index: i, mistake: :no_room }
    }

    start = corners[i].at - headings[i - 1].vector() * setback
    for next in arc(start, headings[i - 1], corners[i].radius, turn) {
      // Two arcs may meet with no straight between them.
      if (next - points[points.size - 1]).length() >= tolerance { points.push(next) }
    }

    last_setback = setback
  }

  if points.size < 2 { fail BadCorner { index: last, mistake: :repeated } }
  points
}

// The points of an arc, with both of its ends. A positive `turn`, in radians, is to the left.
pub fn arc(start: Point, heading: Heading, radius: F64, turn: F64) -> List<Point> {
  if radius * turn.abs() < tolerance { return [start] }
  center = start + heading.vector().perpendicular() * radius.copysign(turn)
  widest_angle = (8.0 * tolerance / radius).sqrt()
  pieces = (turn.abs() / widest_angle).ceil().to_int() else panic("the radius is finite")
  List.filled_by(pieces + 1, i => {
    angle = turn * F64(i) / F64(pieces)
    center + (start - center).rotate(point(angle.cos(), angle.sin()))
  })
}
