// Measures how much room each unit has. The verdict doesn't depend on these figures.
import ./footprint { Footprint, body, spine }
import ./geometry { Point, Segment, point, segments }
import ./motion { Run }
import ./road { Road, Side }

// Where a unit comes nearest to an edge. If it's over the edge, `gap` is negative and says how far.
pub data Pinch { gap: F64, side: Side, on_edge: Point }

pub data Spot { step: Int, unit: Int, pinch: Pinch }

pub data Survey { tightest_by_unit: List<Spot>, gap_by_step: List<F64> }

pub fn Survey.tightest(self) -> Spot {
  @tightest_by_unit.min_by(spot => spot.pinch.gap) else panic("a train has a leader")
}

pub fn survey(run: Run, road: Road) -> Survey {
  edges = Edges.new(road)
  var tightest_by_unit = List<Spot>(), gap_by_step = List.filled(run.steps.size, F64.infinity())
  for index, unit in run.train.units {
    var spots = List<Spot>()
    for step, poses in run.steps {
      pose = poses[index]
      pinch = tighter(edges.pinch(body(unit, pose), road), edges.pinch(spine(unit, pose), road))
      spots.push(Spot { step, unit: index, pinch })
      gap_by_step[step] = min(gap_by_step[step], pinch.gap)
    }

    // Along a straight, steps differ only by rounding, and then the first is the one to name.
    tightest = spots.min_by(spot => spot.pinch.gap.round_to(4)) else panic("a run has a start")
    tightest_by_unit.push(tightest)
  }

  Survey { tightest_by_unit, gap_by_step }
}

fn tighter(first: Pinch, second: Pinch) -> Pinch {
  if second.gap < first.gap { second } else { first }
}

// The pieces of both edges.
type Edges { pieces: List<(Side, Segment)> }

fn Edges.new(road: Road) -> Edges {
  Edges { pieces: Side.all.flat_map(side => segments(road.edge(side)).map(piece => (side, piece))) }
}

fn Edges.pinch(self, footprint: Footprint, road: Road) -> Pinch {
  center = footprint.center()
  radius = (footprint.corners()[0] - center).length()
  var least = @nearest_to(center)

  // A piece that's farther than this from the center neither overlaps nor is the nearest.
  limit = least.gap + radius
  for (side, piece) in @pieces {
    if (piece.nearest_to(center) - center).length_squared() <= limit * limit {
      least = tighter(least, pinch_with(footprint, side, piece))
    }
  }

  if least.gap > 0.0 and road.contains(center) { return least }
  for corner in footprint.corners() {
    if not road.contains(corner) {
      way_back = @nearest_to(corner)
      least = tighter(least, Pinch { ..way_back, gap: -way_back.gap })
    }
  }

  least
}

fn Edges.nearest_to(self, target: Point) -> Pinch {
  (side, piece) = @pieces.min_by(
    ((_, piece)) => (piece.nearest_to(target) - target).length_squared()
  ) else panic("an edge has pieces")
  Pinch { gap: piece.distance_to(target), side, on_edge: piece.nearest_to(target) }
}

fn pinch_with(footprint: Footprint, side: Side, piece: Segment) -> Pinch {
  pose = footprint.pose
  local = Segment { from: pose.to_local(piece.from), to: pose.to_local(piece.to) }

  // If they overlap, this is the least that the unit would have to move to get free.
  var separation = -F64.infinity()
  for axis in [
    point(1.0, 0.0),
    point(0.0, 1.0),
    local.vector().perpendicular().normalize() else point(1.0, 0.0),
  ] {
    ahead = footprint.gap_along(axis, local.from, local.to)
    separation = max(separation, max(ahead, footprint.gap_along(-axis, local.from, local.to)))
  }

  // If they don't, the nearest two points include an end of the piece or a corner of the unit.
  var gap = F64.infinity(), nearest = local.from
  for corner in footprint.local_corners() {
    if local.distance_to(corner) < gap {
      gap = local.distance_to(corner)
      nearest = local.nearest_to(corner)
    }
  }

  for end in [local.from, local.to] {
    distance = (end - footprint.nearest_to(end)).length()
    if distance < gap {
      gap = distance
      nearest = end
    }
  }

  Pinch {
    gap: if separation > 0.0 { gap } else { separation },
    side,
    on_edge: pose.to_ground(nearest),
  }
}
