// The middle of the road, which is the line that's as far from one edge as from the other. It's
// where the leader steers unless it has a reason to swing, and it measures how far along the road a
// unit is.
import math { pi }
import ./geometry { Point, Segment, point, segments }
import ./road { Road, Side, nearness }

// The distance between marks, in meters.
pub const spacing = 0.1

// A point on the middle, with the position of the nearest piece in each edge.
pub data Mark { at: Point, half_width: F64, left_piece: Int, right_piece: Int }

// A *station* is a position in `marks`. They cover the straights before the entry and after the
// exit too.
pub type Middle {
  pub readonly marks: List<Mark>,
  pub readonly entry_station: Int,
  pub readonly exit_station: Int,
}

// The edges close in here, or leave no way on to the exit.
pub data DeadEnd { near: Point }

pub fn Middle.new(road: Road) -> Middle {
  run_out = stations_in(road.run_out)
  var marks = List.filled_by(run_out, i => Mark {
    at: road.entry.middle.ahead(F64(i - run_out) * spacing),
    half_width: road.entry.width / 2.0,
    left_piece: 0,
    right_piece: 0,
  })

  traced = trace(road)
  to_exit =
    traced.find_where(mark => road.is_past_exit(mark.at)) else panic("it ends past the exit")
  marks.append(traced)
  Middle { marks, entry_station: run_out, exit_station: run_out + to_exit }
}

pub fn stations_in(distance: F64) -> Int {
  (distance / spacing).ceil().to_int() else panic("a plan's distances are finite")
}

// The mark at a station, or at the nearer end if the station is beyond it.
pub fn Middle.mark(self, station: Int) -> Mark { @marks[station.clamp(0, @marks.size - 1)] }

// The station from `first` to `last` that's nearest to the target. The range keeps out the other
// lane of a hairpin, which may be nearer.
pub fn Middle.nearest_station(self, target: Point, first: Int, last: Int) -> Int {
  range = @marks[first..=last.clamp(first, @marks.size - 1)]
  first + (range.find_min_by(mark => (mark.at - target).length_squared()) else panic("it has one"))
}

// The middle's direction at a station, as a short segment that's centered there.
pub fn Middle.tangent(self, station: Int) -> Segment {
  at = @marks[station].at
  half = (@mark(station + 2).at - @mark(station - 2).at) / 2.0
  Segment { from: at - half, to: at + half }
}

// Walks from the entry to the end of the straight that follows the exit.
fn trace(road: Road) -> List<Mark> {
  left = segments(road.left)
  right = segments(road.right)

  // No middle is anywhere near this long, so a walk that is has gone astray.
  most_marks = 2 * stations_in((left + right).sum(piece => piece.vector().length()))
  var marks = List<Mark>(), at = road.entry.middle.at
  loop {
    left_piece = nearest_piece(left, :left, at)
    right_piece = nearest_piece(right, :right, at)
    to_left = left[left_piece].nearest_to(at) - at
    to_right = right[right_piece].nearest_to(at) - at
    half_width = min(to_left.length(), to_right.length())

    // Where the road opens out just before its exit, the middle goes on bending past it, for as
    // long as a corner is nearer than the sides of the straight.
    if not marks.is_empty() and road.is_past_exit(at) {
      past_exit = road.exit.middle.to_local(at).x
      if past_exit > road.run_out - spacing { return marks }
      if half_width > road.exit.width / 2.0 - 0.001 { return marks + exit_center(road, past_exit) }
    }

    if half_width < spacing or marks.size > most_marks { fail DeadEnd { near: at } }
    marks.push(Mark { at, half_width, left_piece, right_piece })

    rightward = to_right.normalize_or_zero() - to_left.normalize_or_zero()
    at = next_point(
      at,
      rightward.perpendicular().normalize() else fail DeadEnd { near: at },
      left.filter(piece => piece.distance_to(at) <= to_left.length() + 2.0 * spacing),
      right.filter(piece => piece.distance_to(at) <= to_right.length() + 2.0 * spacing),
    )
  }
}

// The marks down the center of the straight that follows the exit, from `start` meters along it.
fn exit_center(road: Road, start: F64) -> List<Mark> {
  var marks = List<Mark>()
  for station in max(stations_in(start), 1)..=stations_in(road.run_out) {
    marks.push(Mark {
      at: road.exit.middle.ahead(F64(station) * spacing),
      half_width: road.exit.width / 2.0,
      left_piece: road.left.size - 2,
      right_piece: road.right.size - 2,
    })
  }

  marks
}

fn nearest_piece(pieces: [Segment], side: Side, target: Point) -> Int {
  pieces.find_min_by(piece => nearness(piece, side, target)) else panic("an edge has pieces")
}

// Bisects the half circle ahead for the point that's equally far from both edges.
fn next_point(at: Point, forward: Point, left: [Segment], right: [Segment]) -> Point {
  var angle = 0.0, change = pi / 4.0, next = at
  for _ in 0..20 {
    next = at + forward.rotate(point(angle.cos(), angle.sin())) * spacing
    angle += if distance(left, next) > distance(right, next) { change } else { -change }
    change /= 2.0
  }

  next
}

fn distance(pieces: [Segment], target: Point) -> F64 {
  var least = F64.infinity()
  for piece in pieces { least = min(least, piece.distance_to(target)) }
  least
}
