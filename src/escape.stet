// Finds the shortest move, without turning, that leaves a unit clear of an edge on the road's side.
//
// After that move the unit rests against the edge, with a corner on a piece or a side on a post. So
// this slides the unit along each such contact, and takes the nearest place where no other part of
// the edge is in its way. It works in the unit's frame, where a move is a point.
//
// berth.stet does this job for an obstacle, in another way. An edge has no radius, so each slide
// here is straight, and its blocked parts can be cut out. That's quick even for thousands of
// pieces, and shows when no move is free, which can't happen with an obstacle.
import ./footprint { Footprint, can_rest_on, farthest_corner, sides }
import ./geometry { Point, Segment, point, segments }
import ./road { Road, Side }

// A sliding unit is held this far off the edge, so that what it rests on isn't in its way. It
// only has to be more than a rounding error.
const edge_standoff = 1e-5

// The moved unit rests against `on_edge`.
pub data Escape { distance: F64, on_edge: Point }

// `parts` are the rectangles that make up the unit, and share its pose. `beyond` has more of the
// edge, which is only in the way. Returns none if the unit fits nowhere on the road's side.
pub fn escape(parts: [Footprint], road: Road, side: Side, beyond: [Segment]) -> Escape? {
  pose = parts[0].pose
  edge = road.edge(side).map(at => pose.to_local(at))
  pieces = segments(edge)
  in_the_way = pieces + beyond.map(piece => piece.seen_from(pose))

  blockers = find_blockers(parts, in_the_way)
  all = parts.flat_map(
    part => slides_along_pieces(part, pieces, side) + slides_past_posts(part, edge)
  )
  var slides = Heap.of(all, is_nearer), best: Escape? = none
  while slides.pop(is_nearer) is some(slide) {
    if slide.distance >= (best?.distance else F64.infinity()) { break }
    for span in slide.free_spans(blockers) {
      share = slide.nearest_share().clamp(span.low, span.high)
      distance = slide.moves.at(share).length()
      if distance >= (best?.distance else F64.infinity()) { continue }

      // A fence that points away from the road has no road on either side.
      beside = slide.contacts.at((span.low + span.high) / 2.0) + slide.away * edge_standoff
      if road.contains(pose.to_ground(beside)) {
        best = Escape { distance, on_edge: pose.to_ground(slide.contacts.at(share)) }
      }
    }
  }

  best
}

// A line of moves that keep a part against the edge, with the point of the edge that it touches
// after each. `away` leads off the edge, and `distance` is the length of the shortest of the moves.
data EdgeSlide { moves: Segment, contacts: Segment, away: Point, distance: F64 }

fn EdgeSlide.new(moves: Segment, contacts: Segment, away: Point) -> EdgeSlide {
  EdgeSlide { moves, contacts, away, distance: moves.distance_to(point(0.0, 0.0)) }
}

fn is_nearer(a: EdgeSlide, b: EdgeSlide) -> Bool { a.distance < b.distance }

// The corner that reaches farthest over each piece slides along it.
fn slides_along_pieces(part: Footprint, pieces: [Segment], side: Side) -> List<EdgeSlide> {
  corners = part.local_corners()
  pieces.map(piece => {
    away = piece.vector().perpendicular().normalize_or_zero() * -side.sign
    corner = farthest_corner(corners, -away)
    EdgeSlide(Segment { from: piece.from - corner, to: piece.to - corner }, piece, away)
  })
}

// Each side slides along the posts that point at it.
fn slides_past_posts(part: Footprint, edge: [Point]) -> List<EdgeSlide> {
  var slides = List<EdgeSlide>()
  for i, facing in sides {
    for j in 1..edge.size - 1 {
      post = edge[j]
      if can_rest_on(facing, edge[j - 1] - post, edge[j + 1] - post) {
        moves = part.moves_past(i, post)
        slides.push(EdgeSlide(moves, Segment { from: post, to: post }, -facing))
      }
    }
  }

  slides
}

// How far along the slide its shortest move is, on a scale where its ends are 0 and 1.
fn EdgeSlide.nearest_share(self) -> F64 {
  along = @moves.vector()
  if along.length_squared() > 0.0 { -@moves.from.dot(along) / along.length_squared() } else { 0.0 }
}

// A part of a slide, on the same scale.
data Span { low: F64, high: F64 }

const entire_slide = Span { low: 0.0, high: 1.0 }

fn EdgeSlide.free_spans(self, blockers: [Blocker]) -> List<Span> {
  lift = @away * edge_standoff
  path = Segment { from: @moves.from + lift, to: @moves.to + lift }
  var blocked = List<Span>()
  for blocker in blockers {
    span = blocker.span_of(path) else continue
    if span == entire_slide { return [] }
    blocked.push(span)
  }

  var free = List<Span>(), low = 0.0
  for span in blocked.sorted_by(span => span.low) {
    if low < span.low { free.push(Span { low, high: span.low }) }
    low = max(low, span.high)
  }

  if low < 1.0 { free.push(Span { low, high: 1.0 }) }
  free
}

// The moves that put a part on a piece of the edge. They're those from `least` to `most` whose dot
// product with the piece's `normal` is from `near` to `far`.
data Blocker { least: Point, most: Point, normal: Point, near: F64, far: F64 }

fn Blocker.new(part: Footprint, piece: Segment) -> Blocker {
  normal = piece.vector().perpendicular()
  Blocker {
    least: piece.from.min(piece.to) - point(part.front, part.half_width),
    most: piece.from.max(piece.to) - point(part.rear, -part.half_width),
    normal,
    near: part.gap_along(normal, piece.from, piece.to),
    far: -part.gap_along(-normal, piece.from, piece.to),
  }
}

// Neighbors block much the same moves. So this goes along the edge in strides, which lets a slide
// that's blocked soon find out, even among thousands of pieces.
fn find_blockers(parts: [Footprint], pieces: [Segment]) -> List<Blocker> {
  stride = 64
  var blockers = List<Blocker>()
  for start in 0..stride {
    for part in parts {
      for i in start..pieces.size by stride { blockers.push(Blocker(part, pieces[i])) }
    }
  }

  blockers
}

// The part of a path that's in the blocker, if any.
fn Blocker.span_of(self, path: Segment) -> Span? {
  (from, to) = (path.from, path.to)
  in_x = try entire_slide.narrowed(from.x, to.x, @least.x, @most.x)
  in_y = try in_x.narrowed(from.y, to.y, @least.y, @most.y)
  in_y.narrowed(from.dot(@normal), to.dot(@normal), @near, @far)
}

// Keeps the part where a value that runs from `start` to `end` is between `least` and `most`.
fn Span.narrowed(self, start: F64, end: F64, least: F64, most: F64) -> Span? {
  if (start < least and end < least) or (start > most and end > most) { return none }
  if start == end { return self }
  (one, other) = ((least - start) / (end - start), (most - start) / (end - start))
  span = Span { low: max(@low, min(one, other)), high: min(@high, max(one, other)) }
  if span.low <= span.high { span } else { none }
}
