// Finds where a unit presses on an obstacle, and which way it has to move to get away. That's
// always the nearest way, so it keeps a line on the side of the obstacle that it's already on.
import /src/footprint { Footprint, body, farthest_corner, sides, spine }
import /src/geometry { Point, Pose, Segment, point, segments }
import /src/obstacle { Bounds, Obstacle, turns_round }
import /src/train { Unit }
import ./contacts { Contact }

// The ground that's within `radius` of an outline, or inside it.
pub type Hazard { outline: List<Point>, radius: F64, pieces: List<Segment>, bounds: Bounds }

pub fn Hazard.new(obstacle: Obstacle) -> Hazard { Hazard.around(obstacle.outline, obstacle.radius) }

// One stretch of an edge or a rim, so that a spring can guard just that. Its outline runs out and
// back, as a barrier's does, and so has no inside.
pub fn Hazard.along(stretch: Segment) -> Hazard {
  Hazard.around([stretch.from, stretch.to, stretch.from], 0.0)
}

fn Hazard.around(outline: [Point], radius: F64) -> Hazard {
  Hazard { outline, radius, pieces: segments(outline), bounds: Bounds.around(outline, radius) }
}

pub fn Hazard.is_within(self, distance: F64, pose: Pose) -> Bool {
  @bounds.distance_to(pose.at) < distance
}

// The unit's nearest contact, or its deepest. A drawbar or a hitch can only be the nearer if it
// sticks out.
pub fn Hazard.contact(self, unit: Unit, pose: Pose) -> Contact {
  on_body = @contact_with(body(unit, pose))
  if unit.drawbar <= 0.0 and unit.hitch <= 0.0 { return on_body }
  on_spine = @contact_with(spine(unit, pose))
  if on_spine.gap < on_body.gap { on_spine } else { on_body }
}

fn Hazard.contact_with(self, part: Footprint) -> Contact {
  center = part.center()
  nearest = @pieces.min_by(piece => (piece.nearest_to(center) - center).length_squared())
    else panic("an outline has pieces")

  var least = if turns_round(@outline, center) != 0 {
    buried(part, nearest.seen_from(part.pose))
  } else {
    piece_contact(part, nearest.seen_from(part.pose))
  }

  // A piece that's farther than this from the center neither overlaps nor is the nearest.
  limit = max(least.gap, 0.0) + part.half_diagonal()
  for piece in @pieces {
    if piece == nearest or (piece.nearest_to(center) - center).length_squared() > limit * limit {
      continue
    }

    contact = piece_contact(part, piece.seen_from(part.pose))
    if contact.gap < least.gap { least = contact }
  }

  Contact {
    gap: least.gap - @radius,
    at: part.pose.to_ground(least.at),
    away: least.away.rotate(part.pose.heading.vector()),
  }
}

// The piece and the result are in the part's frame, as they are in `buried`.
fn piece_contact(part: Footprint, piece: Segment) -> Contact {
  approach = part.approach(piece)
  at = part.nearest_to(approach.on_piece)
  if approach.gap > 0.0 and (at - approach.on_piece).normalize() is some(away) {
    return Contact { gap: approach.gap, at, away }
  }

  // They overlap, so a side has to come off an end of the piece, or a corner off its length.
  var ways = sides.map(facing => {
    end = if piece.from.dot(facing) < piece.to.dot(facing) { piece.from } else { piece.to }
    Contact { gap: part.gap_along(facing, end, end), at: end, away: -facing }
  })

  if piece.vector().perpendicular().normalize() is some(normal) {
    ways.extend([line_contact(part, piece.from, normal), line_contact(part, piece.from, -normal)])
  }

  ways.max_by(way => way.gap) else panic("a part has sides")
}

// A part whose center is inside the outline leaves by the piece that's nearest to that.
fn buried(part: Footprint, nearest: Segment) -> Contact {
  center = point((part.front + part.rear) / 2.0, 0.0)
  exit = nearest.nearest_to(center)
  away = (exit - center).normalize() else return piece_contact(part, nearest)
  line_contact(part, exit, away)
}

// Between a line that faces `away`, and the corner that reaches farthest over it.
fn line_contact(part: Footprint, on_line: Point, away: Point) -> Contact {
  at = farthest_corner(part.local_corners(), -away)
  Contact { gap: (at - on_line).dot(away), at, away }
}
