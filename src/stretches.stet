// Measures a line's clearance place by place, from each short stretch of the edges and of the
// obstacles' rims. So a tight spot doesn't hide what's beside it, or on the other side of a fence.
import math { pi, tau }
import ./centimeters { reaches, to_centimeter }
import ./edge { arc }
import ./footprint { Footprint, body, spine }
import ./geometry { Heading, Segment, point, segments }
import ./obstacle { Obstacle }
import ./outcome { Outcome }
import ./road { Road }

// No stretch is longer than this.
pub const stretch_length = 0.1

// `gap` is the least clearance on the segment's left, which is its open side.
pub data Stretch { segment: Segment, gap: F64 }

// Every line on a road has the same stretches, in the same order. A gap that's more than `limit` is
// given as that.
pub fn stretches(outcome: Outcome, road: Road, limit: F64) -> List<Stretch> {
  run = outcome.drive.run
  var parts = List<Footprint>()
  for step, gap in outcome.survey.gap_by_step {
    if gap >= limit { continue }
    for i, unit in run.train.units {
      parts.extend([body(unit, run.steps[step][i]), spine(unit, run.steps[step][i])])
    }
  }

  edges = segments(road.left.reversed()) + segments(road.right)
  var found = edges.flat_map(piece => divide(piece, parts, limit))
  for obstacle in road.obstacles {
    bounds = obstacle.bounds()
    near = parts.filter(part => bounds.distance_to(part.center()) < part.half_diagonal() + limit)
    found.append(rim(obstacle).flat_map(piece => divide(piece, near, limit)))
  }

  found
}

// A piece beside each of the outline's, and an arc round each corner that juts out, all clockwise.
fn rim(obstacle: Obstacle) -> List<Segment> {
  outline = segments(obstacle.counterclockwise().reversed())
  if obstacle.radius == 0.0 { return outline }
  sides = outline.filter_map(piece => (piece, try Heading.of(piece.vector())))
  if sides.is_empty() {
    top = outline[0].from + point(0.0, obstacle.radius)
    return segments(arc(top, Heading.east(), obstacle.radius, -tau))
  }

  var pieces = List<Segment>()
  for i, (piece, heading) in sides {
    shift = heading.vector().perpendicular() * obstacle.radius
    pieces.push(Segment { from: piece.from + shift, to: piece.to + shift })

    // An outline that turns straight back juts out, whichever way rounding says it turns.
    turn = heading.angle_to(sides[(i + 1) % sides.size].1)
    if turn < 0.0 or turn > pi - 1e-6 {
      pieces.append(segments(arc(piece.to + shift, heading, obstacle.radius, -turn.abs())))
    }
  }

  pieces
}

fn divide(piece: Segment, parts: [Footprint], limit: F64) -> List<Stretch> {
  count = max(rounded_up(piece.vector().length() / stretch_length), 1)
  var found = List.filled_by(count, i => Stretch {
    segment: Segment { from: piece.at(F64(i) / F64(count)), to: piece.at(F64(i + 1) / F64(count)) },
    gap: limit,
  })

  each_length = max(piece.vector().length() / F64(count), stretch_length / 2.0)
  for part in parts {
    range = part.half_diagonal() + limit
    foot = piece.nearest_to(part.center())
    if (foot - part.center()).length_squared() > range * range { continue }

    // Stretches that are farther along the piece than this are out of range.
    along = (foot - piece.from).length()
    first = max(rounded_down((along - range) / each_length), 0)
    end = min(rounded_up((along + range) / each_length), count)
    for edit stretch in found[first..end] { stretch.pass(part) }
  }

  found
}

fn Stretch.pass(edit self, part: Footprint) {
  local = @segment.seen_from(part.pose)
  if (part.nearest_to(local.from) - local.from).length() > @gap + stretch_length { return }
  approach = part.approach(local)
  is_on_open_side = local.vector().cross(part.nearest_to(approach.on_piece) - local.from) >= -1e-9
  if is_on_open_side { @gap = min(@gap, approach.gap) }
}

fn rounded_up(value: F64) -> Int { value.ceil().to_int() else panic("distances are finite") }
fn rounded_down(value: F64) -> Int { value.floor().to_int() else panic("distances are finite") }

// Wherever `plain` has the margin, from an obstacle or from a stretch, so has `after`.
pub fn keeps_margin(after: Outcome, plain: Outcome, road: Road, margin: F64) -> Bool {
  for i in 0..road.obstacles.size {
    if reaches(plain.gap_from(i), margin) and not reaches(after.gap_from(i), margin) {
      return false
    }
  }

  lost_stretches(after, plain, road, margin).is_empty()
}

// The stretches that `plain` has the margin from, and `after` doesn't.
pub fn lost_stretches(after: Outcome, plain: Outcome, road: Road, margin: F64) -> List<Segment> {
  had = stretches(plain, road, to_centimeter(margin))
  var lost = List<Segment>()
  for i, has in stretches(after, road, to_centimeter(margin)) {
    if reaches(had[i].gap, margin) and not reaches(has.gap, margin) { lost.push(has.segment) }
  }

  lost
}
