// Measures how much room each unit has. The verdict doesn't depend on these figures.
import ./berth { Berth, berth }
import ./escape { escape }
import ./footprint { Approach, Footprint, body, spine }
import ./geometry { Point, Pose, Segment, segments }
import ./motion { Run }
import ./road { Road, Side }
import ./train { Unit }

// What a clearance is measured from. Obstacles count from 0.
pub type Bound = edge(Side) | obstacle(Int)

// Where a unit comes nearest to an edge or an obstacle. If it's over that, `gap` is negative and
// says how far it would have to be moved to stand clear, and `place` is where it would then rest.
pub data Pinch { gap: F64, bound: Bound, place: Point }

pub data Spot { step: Int, unit: Int, pinch: Pinch }

pub data Survey {
  tightest_by_unit: List<Spot>,
  tightest_by_obstacle: List<Spot>,
  gap_by_step: List<F64>,
}

pub fn Survey.least_gap(self) -> F64 {
  (@tightest_by_unit.min_by(spot => spot.pinch.gap) else panic("a train has a leader")).pinch.gap
}

// Whichever spot wins a tie, its gap is the least, which is the one that's held to the margin.
pub fn Survey.tightest(self) -> Spot {
  var spot = tightest_of(@tightest_by_unit)
  spot.pinch.gap = @least_gap()
  spot
}

// Along a straight, gaps differ only by rounding, and then they tie.
fn Spot.rounded_gap(self) -> F64 { @pinch.gap.round_to(4) }

// In a tie, it's an edge's, then the lowest obstacle's, and then the first in the list.
fn tightest_of(spots: [Spot]) -> Spot {
  spots.min_by(spot => match spot.pinch.bound {
    :edge(_) => (spot.rounded_gap(), -1, spot.pinch.gap)
    :obstacle(index) => (spot.rounded_gap(), index, 0.0)
  }) else panic("there's a spot")
}

pub fn survey(run: Run, road: Road) -> Survey {
  edges = Edges.new(road)
  var tightest_by_unit = List<Spot>(), gap_by_step = List.filled(run.steps.size, F64.infinity())
  var by_obstacle = List.filled(road.obstacles.size, List<Spot>())
  for index, unit in run.train.units {
    var spots = List<Spot>()
    for step, poses in run.steps {
      pinch = edges.pinch(unit, poses[index], road)
      spots.push(Spot { step, unit: index, pinch })
      gap_by_step[step] = min(gap_by_step[step], pinch.gap)
    }

    var by_bound: List<Spot> = [first_tightest(spots)]
    for obstacle in 0..road.obstacles.size {
      passing = spots_beside(run, index, road, obstacle, gap_by_step)
      for spot in passing {
        gap_by_step[spot.step] = min(gap_by_step[spot.step], spot.pinch.gap)
      }

      by_bound.push(first_tightest(passing))
      by_obstacle[obstacle].push(first_tightest(passing))
    }

    tightest_by_unit.push(tightest_of(by_bound))
  }

  Survey {
    tightest_by_unit,
    tightest_by_obstacle: by_obstacle.map(spots => tightest_of(spots)),
    gap_by_step,
  }
}

fn first_tightest(spots: [Spot]) -> Spot {
  spots.min_by(spot => spot.rounded_gap()) else panic("a run has a start")
}

// A unit's spots against one obstacle. This leaves out the steps at which it's too far away either
// to be at its nearest, or to lower `gap_by_step`.
fn spots_beside(run: Run, index: Int, road: Road, number: Int, gap_by_step: [F64]) -> List<Spot> {
  (unit, obstacle) = (run.train.units[index], road.obstacles[number])
  bounds = obstacle.bounds()
  var passes_within = F64.infinity()
  for poses in run.steps {
    passes_within = min(passes_within, (obstacle.outline[0] - poses[index].at).length())
  }

  var spots = List<Spot>()
  reach = unit.reach()
  for step, poses in run.steps {
    pose = poses[index]
    if bounds.distance_to(pose.at) - reach > max(passes_within, gap_by_step[step]) { continue }
    Berth { gap, place } = berth([body(unit, pose), spine(unit, pose)], obstacle)
    spots.push(Spot { step, unit: index, pinch: Pinch { gap, bound: :obstacle(number), place } })
  }

  spots
}

fn tighter(first: Pinch, second: Pinch) -> Pinch {
  if second.gap < first.gap { second } else { first }
}

// The pieces of both edges, and the lines beyond the ends of each, in the order of `Side.all`.
type Edges { pieces: List<(Side, Segment)>, beyond: List<List<Segment>> }

fn Edges.new(road: Road) -> Edges {
  Edges {
    pieces: Side.all.flat_map(side => segments(road.edge(side)).map(piece => (side, piece))),
    beyond: Side.all.map(side => road.beyond(side)),
  }
}

fn Edges.pinch(self, unit: Unit, pose: Pose, road: Road) -> Pinch {
  parts = [body(unit, pose), spine(unit, pose)]
  nearest = tighter(@nearest_pinch(parts[0]), @nearest_pinch(parts[1]))
  if nearest.gap > 0.0 and road.contains(parts[0].center()) { return nearest }

  // It's over each edge that it touches, or if it's right off the road, over the nearer one.
  var least = Pinch { ..nearest, gap: 0.0 }
  for side in Side.all {
    if nearest.bound != :edge(side) and not parts.any(part => part.touches(road.edge(side))) {
      continue
    }

    if escape(parts, road, side, @beyond[Int(side)]) is some(way) {
      least = tighter(least, Pinch { gap: -way.distance, bound: :edge(side), place: way.on_edge })
    } else {
      // No move frees a trailer that lies across a turn which is narrower than it's long.
      for corner in parts.flat_map(part => part.corners()).filter(at => not road.contains(at)) {
        way_back = @nearest_to(corner)
        least = tighter(least, Pinch { ..way_back, gap: -way_back.gap })
      }
    }
  }

  least
}

// The gap is 0 if the footprint is on an edge, however far.
fn Edges.nearest_pinch(self, footprint: Footprint) -> Pinch {
  center = footprint.center()
  var least = @nearest_to(center)

  // A piece that's farther than this from the center neither overlaps nor is the nearest.
  limit = least.gap + footprint.half_diagonal()
  for (side, piece) in @pieces {
    if (piece.nearest_to(center) - center).length_squared() <= limit * limit {
      least = tighter(least, pinch_with(footprint, side, piece))
    }
  }

  least
}

fn Edges.nearest_to(self, target: Point) -> Pinch {
  (side, piece) = @pieces.min_by(
    ((_, piece)) => (piece.nearest_to(target) - target).length_squared()
  ) else panic("an edge has pieces")
  Pinch { gap: piece.distance_to(target), bound: :edge(side), place: piece.nearest_to(target) }
}

fn pinch_with(footprint: Footprint, side: Side, piece: Segment) -> Pinch {
  Approach { gap, on_piece } = footprint.approach(piece.seen_from(footprint.pose))
  Pinch { gap, bound: :edge(side), place: footprint.pose.to_ground(on_piece) }
}
