// Finds where a unit presses on each edge, and which way it has to move to get away. The search
// needs this because clearance alone can't say which side of a fence a unit belongs on.
import math { pi }
import /src/footprint { Footprint, body, spine }
import /src/geometry { Point, Pose, Segment, point, segments }
import /src/middle { Mark, Middle, stations_in }
import /src/road { Road, Side, nearness }
import /src/train { Unit }

// Moving the part of the unit that's at `at` along `away` widens `gap`, which is negative if the
// unit is over the edge.
pub data Contact { gap: F64, at: Point, away: Point }

// A *post* is a corner of an edge that juts into the road. `post` is the way that the piece's start
// juts, if it does.
data Piece { segment: Segment, direction: Point, post: Point? }

pub type Wall { pub readonly side: Side, pieces: List<Piece> }

pub fn Wall.new(road: Road, side: Side) -> Wall {
  var pieces = List<Piece>()
  for segment in segments(road.edge(side)) {
    direction = segment.vector().normalize_or_zero()
    post = if pieces.last() is some(before) { jut(before.direction, direction, side) } else { none }
    pieces.push(Piece { segment, direction, post })
  }

  Wall { side, pieces }
}

// An edge that turns straight back is a fence, whose end juts whichever way rounding says it turns.
fn jut(before: Point, after: Point, side: Side) -> Point? {
  is_post = before.cross(after) * side.sign > 1e-9 or before.dot(after) < -0.999999
  if is_post { (before - after).normalize() } else { none }
}

// Passes on each contact between this wall and a unit whose axle is at `station`. It only looks at
// the stretch beside the unit, which leaves out the other lane of a hairpin.
pub fn Wall.for_each_contact(
  self,
  middle: Middle,
  unit: Unit,
  pose: Pose,
  station: Int,
  found: fn(Contact),
) {
  whole = spine(unit, pose)
  behind = station - stations_in(2.0 - whole.rear)
  ahead = station + stations_in(2.0 + whole.front)

  // The middle goes round the end of a fence in a half circle. A unit may cut inside that, and then
  // its corners are farther along the road than its length says.
  detour = stations_in(pi * middle.mark(station).half_width)
  first = @piece_at(middle.mark(behind - detour))
  last = @piece_at(middle.mark(ahead + detour))
  flank = @side.sign * unit.width / 2.0
  var tips: List<Point> = [point(unit.front(), flank), point(unit.rear(), flank)]
  if whole.rear < unit.rear() { tips.push(point(whole.rear, 0.0)) }
  for tip in tips {
    if @tip_contact(pose.to_ground(tip), first, last) is some(contact) { found(contact) }
  }

  beside = @starting_between(middle.mark(behind), middle.mark(ahead))
  if @post_contact(body(unit, pose), beside) is some(contact) { found(contact) }
}

// The pieces that start beside the stretch between two marks. A long piece may run beside it and
// start far away, where its post could seem to have passed right through a unit that's since
// turned.
fn Wall.starting_between(self, behind: Mark, ahead: Mark) -> [Piece] {
  var first = @piece_at(behind), last = @piece_at(ahead)
  if @pieces[first].segment.nearest_to(behind.at) != @pieces[first].segment.from { first += 1 }
  if @pieces[last].segment.nearest_to(ahead.at) == @pieces[last].segment.to { last += 1 }
  @pieces[first..(last + 1).clamp(first, @pieces.size)]
}

fn Wall.piece_at(self, mark: Mark) -> Int {
  match @side {
    :left => mark.left_piece
    :right => mark.right_piece
  }
}

// The contact between a corner of a unit and the nearest of these pieces.
fn Wall.tip_contact(self, tip: Point, first: Int, last: Int) -> Contact? {
  var nearest: Int? = none, least = F64.infinity()
  for i in first..=last {
    rank = nearness(@pieces[i].segment, @side, tip)
    if rank < least {
      least = rank
      nearest = i
    }
  }

  index = try nearest
  piece = @pieces[index]
  foot = piece.segment.nearest_to(tip)
  inward = piece.direction.perpendicular() * -@side.sign
  is_off_post = (foot == piece.segment.from and piece.post is not none)
    or (foot == piece.segment.to and @pieces.get(index + 1) is some(next) and next.post is not none)
  sign = if is_off_post or inward.dot(tip - foot) >= 0.0 { 1.0 } else { -1.0 }
  Contact {
    gap: sign * (tip - foot).length(),
    at: tip,
    away: ((tip - foot) * sign).normalize() else inward,
  }
}

// The contact between a unit's flank and the post that comes nearest to it. A post still counts
// once it's passed right through the unit. But one that points at the whole unit hasn't, whichever
// side it's on, as when a train turns round in the yard beyond it.
fn Wall.post_contact(self, footprint: Footprint, pieces: [Piece]) -> Contact? {
  // Past either end of the unit, the gap grows this fast, so that the search meets no jump there.
  fade = 3.0
  heading = footprint.pose.heading.vector()
  inward = heading.perpendicular() * -@side.sign
  var nearest: Contact? = none
  for piece in pieces {
    post = piece.post else continue
    if post.dot(inward) < -0.5 { continue }
    local = footprint.pose.to_local(piece.segment.from)
    is_across = local.y * @side.sign < -footprint.half_width
    if is_across
        and footprint.corners().all(corner => (corner - piece.segment.from).dot(post) > 0.0) {
      continue
    }

    beyond = local.x - footprint.nearest_to(local).x
    gap = local.y * @side.sign - footprint.half_width + fade * beyond.abs()
    if gap < (nearest?.gap else F64.infinity()) {
      nearest = Contact {
        gap,
        at: piece.segment.from,
        away: inward - heading * (fade * beyond.sign()),
      }
    }
  }

  nearest
}
