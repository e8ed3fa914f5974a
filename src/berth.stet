// Measures how far a unit is from one obstacle, or how far over it.
//
// How far over is the shortest move that frees it. After that move it rests against the obstacle.
// The moves that keep one of its corners or sides against one piece or corner of the outline lie on
// a line or an arc, which is a *slide*. The shortest free move is the shortest on some slide, or is
// where two slides cross, so this tries those, shortest first. It works in the unit's frame, where
// a move is a point.
//
// escape.stet does this job for an edge, by cutting the blocked parts out of each slide. That only
// works for straight slides and blockers, and an obstacle's radius rounds both.
import ./footprint { Approach, Footprint, can_rest_on, least_gap, sides }
import ./geometry { Point, Pose, Segment, point, segments }
import ./obstacle { Obstacle }

// A sliding unit is held this far off the obstacle, so that `hits` doesn't count it as touching.
const rim_standoff = 2.0 * least_gap

// `place` is the obstacle's nearest point. If the unit is over it, `gap` is negative, and `place`
// is where the unit would rest against it once moved.
pub data Berth { gap: F64, place: Point }

// `parts` are the rectangles that make up the unit, and share its pose.
pub fn berth(parts: [Footprint], obstacle: Obstacle) -> Berth {
  if not parts.any(part => part.hits(obstacle)) { return from_outside(parts, obstacle) }
  move = shortest_free_move(parts, obstacle)
  place = from_outside(parts.map(part => moved(part, move)), obstacle).place
  Berth { gap: min(rim_standoff - move.length(), 0.0), place }
}

fn from_outside(parts: [Footprint], obstacle: Obstacle) -> Berth {
  pose = parts[0].pose
  pieces = obstacle.pieces().map(piece => piece.seen_from(pose))
  var least = Approach { gap: F64.infinity(), on_piece: pieces[0].from }, on_unit = pieces[0].from
  for part in parts {
    for piece in pieces {
      approach = part.approach(piece)
      if approach.gap < least.gap {
        (least, on_unit) = (approach, part.nearest_to(approach.on_piece))
      }
    }
  }

  on_rim = least.on_piece + (on_unit - least.on_piece).normalize_or_zero() * obstacle.radius
  Berth { gap: least.gap - obstacle.radius, place: pose.to_ground(on_rim) }
}

fn moved(part: Footprint, move: Point) -> Footprint {
  Footprint { ..part, pose: Pose { ..part.pose, at: part.pose.to_ground(move) } }
}

fn shortest_free_move(parts: [Footprint], obstacle: Obstacle) -> Point {
  var outline = obstacle.counterclockwise().map(at => parts[0].pose.to_local(at))
  outline.dedup()
  reach = obstacle.radius + rim_standoff
  slides = parts
    .flat_map(
      part => slides_along_rim(part, outline, reach) + slides_round_corners(part, outline, reach)
    )
    .sorted_by(slide => slide.nearest().length_squared())

  var moves = Heap.of(List<Point>(), is_shorter)
  for i, slide in slides {
    moves.push(slide.nearest(), is_shorter)
    for earlier in slides[..i] {
      for move in crossings(slide, earlier) { moves.push(move, is_shorter) }
    }

    // No slide that's still to come has a move that's shorter than this.
    horizon = slides.get(i + 1)?.nearest().length_squared() else F64.infinity()
    while moves.peek() is some(shortest) and shortest.length_squared() <= horizon {
      move = moves.pop(is_shorter) else panic("it isn't empty")
      if is_on_a_corner(parts[0], move, outline, obstacle.radius) { continue }
      if not parts.any(part => moved(part, move).hits(obstacle)) { return move }
    }
  }

  panic("a unit can always be moved right round an obstacle")
}

// A quick test, which rules out most of the moves along a ragged outline.
fn is_on_a_corner(part: Footprint, move: Point, outline: [Point], radius: F64) -> Bool {
  outline.any(at => (part.nearest_to(at - move) - (at - move)).length_squared() <= radius * radius)
}

fn is_shorter(a: Point, b: Point) -> Bool { a.length_squared() < b.length_squared() }

type RimSlide = straight(Segment) | curved(Arc)

// It runs counterclockwise through a quarter turn at most, between the two ends of `directions`.
data Arc { center: Point, radius: F64, directions: Segment }

// The corner that reaches farthest over each piece slides along it, `reach` outside it.
fn slides_along_rim(part: Footprint, outline: [Point], reach: F64) -> List<RimSlide> {
  segments(outline).map(piece => {
    away = -piece.vector().perpendicular().normalize_or_zero()
    shift = away * reach - part.corner_toward(-away)
    RimSlide.straight(Segment { from: piece.from + shift, to: piece.to + shift })
  })
}

// Each side slides past the corners of the outline that point at it, and the corner at its end then
// rolls round them.
fn slides_round_corners(part: Footprint, outline: [Point], reach: F64) -> List<RimSlide> {
  corners = part.local_corners()
  count = max(outline.size - 1, 1)
  var slides = List<RimSlide>()
  for j, post in outline[..count] {
    before = outline[(j + count - 1) % count] - post
    after = outline[(j + 1) % count] - post
    for i, facing in sides {
      if can_rest_on(facing, before, after) {
        slides.push(:straight(part.moves_past(i, post - facing * reach)))
      }

      quarter = Segment { from: -facing, to: -sides[(i + 1) % 4] }
      if leading_away(quarter, before) is some(some_of_it)
          and leading_away(some_of_it, after) is some(directions) {
        slides.push(:curved(Arc { center: post - corners[i], radius: reach, directions }))
      }
    }
  }

  slides
}

// Keeps the directions that are at least a right angle from `neighbor`.
fn leading_away(directions: Segment, neighbor: Point) -> Segment? {
  (first, last) = (directions.from.dot(neighbor), directions.to.dot(neighbor))
  if first > 0.0 and last > 0.0 { return none }
  square = directions.at(first / (first - last))
  Segment {
    from: if first > 0.0 { square } else { directions.from },
    to: if last > 0.0 { square } else { directions.to },
  }
}

// Its shortest move.
fn RimSlide.nearest(self) -> Point {
  match self {
    :straight(line) => line.nearest_to(point(0.0, 0.0))
    :curved(arc) => {
      ends = [arc.toward(arc.directions.from), arc.toward(arc.directions.to)]
      if arc.center.length() > 0.0 and arc.spans(-arc.center) {
        arc.toward(-arc.center)
      } else if is_shorter(ends[1], ends[0]) {
        ends[1]
      } else {
        ends[0]
      }
    }
  }
}

fn Arc.toward(self, direction: Point) -> Point { @center + direction.normalize_or_zero() * @radius }

fn Arc.spans(self, direction: Point) -> Bool {
  @directions.from.cross(direction) >= -slack
    and direction.cross(@directions.to) >= -slack
    and @directions.from.dot(direction) >= -slack
}

// A crossing may be this far past the end of a slide, so that rounding can't lose one at a joint.
const slack = 1e-9

fn crossings(one: RimSlide, other: RimSlide) -> List<Point> {
  found = match (one, other) {
    (:straight(a), :straight(b)) => lines_cross(a, b)
    (:straight(line), :curved(arc)) | (:curved(arc), :straight(line)) => line_cuts_circle(line, arc)
    (:curved(a), :curved(b)) => circles_cross(a, b)
  }

  found.filter(at => one.takes_in(at) and other.takes_in(at))
}

// Whether a point of the slide's whole line or circle is on the slide.
fn RimSlide.takes_in(self, at: Point) -> Bool {
  match self {
    :straight(line) => line.distance_to(at) <= slack
    :curved(arc) => arc.spans(at - arc.center)
  }
}

fn lines_cross(a: Segment, b: Segment) -> List<Point> {
  share = (b.from - a.from).cross(b.vector()) / a.vector().cross(b.vector())
  if share.is_finite() { [a.from + a.vector() * share] } else { [] }
}

fn line_cuts_circle(line: Segment, arc: Arc) -> List<Point> {
  along = line.vector().normalize() else return []
  arc.chord_ends(along, along.cross(line.from - arc.center))
}

// They have the same radius, so they cross midway between their centers.
fn circles_cross(a: Arc, b: Arc) -> List<Point> {
  toward = (b.center - a.center).normalize() else return []
  a.chord_ends(-toward.perpendicular(), (b.center - a.center).length() / 2.0)
}

// The ends of the circle's chord that runs in the direction `along`, `offset` left of its center.
fn Arc.chord_ends(self, along: Point, offset: F64) -> List<Point> {
  if offset.abs() > @radius { return [] }
  middle = @center + along.perpendicular() * offset
  half = along * (@radius * @radius - offset * offset).sqrt()
  [middle - half, middle + half]
}
