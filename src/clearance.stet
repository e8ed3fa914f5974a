// Measures how much room each unit has. The verdict doesn't depend on these figures.
import ./escape { escape }
import ./footprint { Approach, Footprint, body, spine }
import ./geometry { Point, Pose, Segment, segments }
import ./motion { Run }
import ./road { Road, Side }
import ./train { Unit }

// Where a unit comes nearest to an edge. If it's over the edge, `gap` is negative and says how far
// it would have to be moved to stand clear, and `on_edge` is where it would then rest.
pub data Pinch { gap: F64, side: Side, on_edge: Point }

pub data Spot { step: Int, unit: Int, pinch: Pinch }

pub data Survey { tightest_by_unit: List<Spot>, gap_by_step: List<F64> }

pub fn Survey.tightest(self) -> Spot {
  @tightest_by_unit.min_by(spot => spot.pinch.gap) else panic("a train has a leader")
}

pub fn survey(run: Run, road: Road) -> Survey {
  edges = Edges.new(road)
  var tightest_by_unit = List<Spot>(), gap_by_step = List.filled(run.steps.size, F64.infinity())
  for index, unit in run.train.units {
    var spots = List<Spot>()
    for step, poses in run.steps {
      pinch = edges.pinch(unit, poses[index], road)
      spots.push(Spot { step, unit: index, pinch })
      gap_by_step[step] = min(gap_by_step[step], pinch.gap)
    }

    // Along a straight, steps differ only by rounding, and then the first is the one to name.
    tightest = spots.min_by(spot => spot.pinch.gap.round_to(4)) else panic("a run has a start")
    tightest_by_unit.push(tightest)
  }

  Survey { tightest_by_unit, gap_by_step }
}

fn tighter(first: Pinch, second: Pinch) -> Pinch {
  if second.gap < first.gap { second } else { first }
}

// The pieces of both edges, and the lines beyond the ends of each, in the order of `Side.all`.
type Edges { pieces: List<(Side, Segment)>, beyond: List<List<Segment>> }

fn Edges.new(road: Road) -> Edges {
  Edges {
    pieces: Side.all.flat_map(side => segments(road.edge(side)).map(piece => (side, piece))),
    beyond: Side.all.map(side => road.beyond(side)),
  }
}

fn Edges.pinch(self, unit: Unit, pose: Pose, road: Road) -> Pinch {
  parts = [body(unit, pose), spine(unit, pose)]
  nearest = tighter(@nearest_pinch(parts[0]), @nearest_pinch(parts[1]))
  if nearest.gap > 0.0 and road.contains(parts[0].center()) { return nearest }

  // It's over each edge that it touches, or if it's right off the road, over the nearer one.
  var least = Pinch { ..nearest, gap: 0.0 }
  for side in Side.all {
    if side != nearest.side and not parts.any(part => part.touches(road.edge(side))) { continue }
    if escape(parts, road, side, @beyond[Int(side)]) is some(way) {
      least = tighter(least, Pinch { gap: -way.distance, side, on_edge: way.on_edge })
    } else {
      // No move frees a trailer that lies across a turn which is narrower than it's long.
      for corner in parts.flat_map(part => part.corners()).filter(at => not road.contains(at)) {
        way_back = @nearest_to(corner)
        least = tighter(least, Pinch { ..way_back, gap: -way_back.gap })
      }
    }
  }

  least
}

// The gap is 0 if the footprint is on an edge, however far.
fn Edges.nearest_pinch(self, footprint: Footprint) -> Pinch {
  center = footprint.center()
  radius = (footprint.corners()[0] - center).length()
  var least = @nearest_to(center)

  // A piece that's farther than this from the center neither overlaps nor is the nearest.
  limit = least.gap + radius
  for (side, piece) in @pieces {
    if (piece.nearest_to(center) - center).length_squared() <= limit * limit {
      least = tighter(least, pinch_with(footprint, side, piece))
    }
  }

  least
}

fn Edges.nearest_to(self, target: Point) -> Pinch {
  (side, piece) = @pieces.min_by(
    ((_, piece)) => (piece.nearest_to(target) - target).length_squared()
  ) else panic("an edge has pieces")
  Pinch { gap: piece.distance_to(target), side, on_edge: piece.nearest_to(target) }
}

fn pinch_with(footprint: Footprint, side: Side, piece: Segment) -> Pinch {
  Approach { gap, on_piece } = footprint.approach(piece.seen_from(footprint.pose))
  Pinch { gap, side, on_edge: footprint.pose.to_ground(on_piece) }
}
