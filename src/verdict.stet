// Decides whether a run is clear. It trusts nothing about how the line was chosen.
import ./footprint { body, spine }
import ./geometry { Point, Pose, point }
import ./motion { Run }
import ./obstacle { Obstacle }
import ./road { Road, Side }
import ./train { Train, Unit }

// A unit `hits` one that's ahead of it in the train. Obstacles count from 0 too.
pub type Fault =
  | crosses(Side)
  | is_off_road
  | hits_obstacle(Int)
  | jackknifes
  | hits(Int)
  | stops_short

// `unit` counts from 0, which is the leader.
pub data Offense { step: Int, unit: Int, fault: Fault }

pub type Verdict = clear | not_clear(Offense)

pub fn judge(run: Run, road: Road) -> Verdict {
  claim if result is :clear { stays_inside(run, road) and gets_through(run, road) }
  claim if result is :clear { never_jackknifes(run) and never_hits(run) }
  claim if result is :clear { misses_obstacles(run, road.obstacles) }

  // It's clear unless something offends, and otherwise nothing offends before what's named.
  claim match result {
    :clear => is_faultless_before(run, road, run.steps.size, 0)
    :not_clear(first) => 0 <= first.step < run.steps.size
      and 0 <= first.unit < run.train.units.size
      and fault_at(run, road, first.step, first.unit) == first.fault
      and is_faultless_before(run, road, first.step, first.unit)
  }

  claim if result is :not_clear(first) { is_guilty(run, road, first.step, first.unit, first.fault) }

  for step in 0..run.steps.size {
    invariant if step == run.steps.size { gets_through(run, road) }

    for unit in 0..run.train.units.size {
      // At the last step, each unit that's found faultless is past the exit.
      invariant if step == run.steps.size - 1 {
        every done in 0..unit { is_out(run.train.units[done], run.steps[step][done], road) }
      }

      if fault_at(run, road, step, unit) is some(fault) {
        return :not_clear(Offense { step, unit, fault })
      }
    }
  }

  :clear
}

pub spec fn stays_inside(run: Run, road: Road) -> Bool {
  every step in 0..run.steps.size {
    every unit in 0..run.train.units.size {
      is_inside(run.train.units[unit], run.steps[step][unit], road)
    }
  }
}

spec fn is_inside(unit: Unit, pose: Pose, road: Road) -> Bool {
  body(unit, pose).is_inside(road)
    and spine(unit, pose).is_clear_of(road.left)
    and spine(unit, pose).is_clear_of(road.right)
}

// No unit, drawbar or hitch ever touches an obstacle.
pub spec fn misses_obstacles(run: Run, obstacles: [Obstacle]) -> Bool {
  every step in 0..run.steps.size {
    every unit in 0..run.train.units.size {
      is_off_first(run.train.units[unit], run.steps[step][unit], obstacles, obstacles.size)
    }
  }
}

// A unit touches none of the first `count` obstacles.
spec fn is_off_first(unit: Unit, pose: Pose, obstacles: [Obstacle], count: Int) -> Bool {
  require 0 <= count <= obstacles.size

  every i in 0..count {
    body(unit, pose).is_off(obstacles[i]) and spine(unit, pose).is_off(obstacles[i])
  }
}

pub spec fn gets_through(run: Run, road: Road) -> Bool {
  every unit in 0..run.train.units.size {
    is_out(run.train.units[unit], run.steps[run.steps.size - 1][unit], road)
  }
}

// All four corners are beyond the exit, on the straight that follows it.
spec fn is_out(unit: Unit, pose: Pose, road: Road) -> Bool {
  outline = body(unit, pose)
  is_on_exit(pose.to_ground(point(outline.front, outline.half_width)), road)
    and is_on_exit(pose.to_ground(point(outline.front, -outline.half_width)), road)
    and is_on_exit(pose.to_ground(point(outline.rear, outline.half_width)), road)
    and is_on_exit(pose.to_ground(point(outline.rear, -outline.half_width)), road)
}

spec fn is_on_exit(corner: Point, road: Road) -> Bool {
  local = road.exit.middle.to_local(corner)
  0.0 <= local.x <= road.run_out and local.y.abs() <= road.exit.width / 2.0
}

spec fn never_jackknifes(run: Run) -> Bool {
  every step in 0..run.steps.size {
    every unit in 1..run.train.units.size { not is_jackknifed(run, step, unit) }
  }
}

spec fn is_jackknifed(run: Run, step: Int, index: Int) -> Bool {
  require 0 <= step < run.steps.size, 0 <= index < run.train.units.size

  index > 0 and fold(run.steps[step], index) > run.train.units[index].max_fold
}

// No two bodies that are apart when the train is straight ever touch.
spec fn never_hits(run: Run) -> Bool {
  every step in 0..run.steps.size {
    every unit in 0..run.train.units.size { misses_first(run.train, run.steps[step], unit, unit) }
  }
}

// A unit touches none of the train's first `count` units that it has to keep apart from.
spec fn misses_first(train: Train, poses: [Pose], index: Int, count: Int) -> Bool {
  require 0 <= count <= index < train.units.size, poses.size == train.units.size

  every ahead in 0..count {
    if train.are_apart(ahead, index) {
      body(train.units[index], poses[index]).is_apart_from(body(train.units[ahead], poses[ahead]))
    }
  }
}

// The unit fails the check that the fault names.
spec fn is_guilty(run: Run, road: Road, step: Int, index: Int, fault: Fault) -> Bool {
  require 0 <= step < run.steps.size, 0 <= index < run.train.units.size

  unit = run.train.units[index]
  pose = run.steps[step][index]
  match fault {
    :crosses(side) => {
      edge = if side == :left { road.left } else { road.right }
      body(unit, pose).touches(edge) or spine(unit, pose).touches(edge)
    }
    :is_off_road => not road.contains(body(unit, pose).center())
    :hits_obstacle(hit) => 0 <= hit < road.obstacles.size
      and (body(unit, pose).hits(road.obstacles[hit])
        or spine(unit, pose).hits(road.obstacles[hit]))
      and is_off_first(unit, pose, road.obstacles, hit)
      and is_inside(unit, pose, road)
    :jackknifes => is_jackknifed(run, step, index)
    :hits(ahead) => 0 <= ahead < index
      and run.train.are_apart(ahead, index)
      and body(unit, pose).meets(body(run.train.units[ahead], run.steps[step][ahead]))
      and misses_first(run.train, run.steps[step], index, ahead)
    :stops_short => step == run.steps.size - 1 and not is_out(unit, pose, road)
  }
}

spec fn is_faultless_before(run: Run, road: Road, first_step: Int, first_unit: Int) -> Bool {
  every step in 0..run.steps.size {
    every unit in 0..run.train.units.size {
      if step < first_step or (step == first_step and unit < first_unit) {
        fault_at(run, road, step, unit) is none
      }
    }
  }
}

fn fault_at(run: Run, road: Road, step: Int, index: Int) -> Fault? {
  require 0 <= step < run.steps.size, 0 <= index < run.train.units.size
  claim if result is none {
    is_inside(run.train.units[index], run.steps[step][index], road)
  }

  claim if result is none and step == run.steps.size - 1 {
    is_out(run.train.units[index], run.steps[step][index], road)
  }

  // An obstacle comes before any fault but an edge's.
  claim if result is none | some(:jackknifes | :hits(_) | :stops_short) {
    is_off_first(
      run.train.units[index],
      run.steps[step][index],
      road.obstacles,
      road.obstacles.size,
    )
  }

  claim if result is none { not is_jackknifed(run, step, index) }
  claim if result is none { misses_first(run.train, run.steps[step], index, index) }
  claim if result is some(fault) { is_guilty(run, road, step, index, fault) }

  unit = run.train.units[index]
  pose = run.steps[step][index]
  if touches(unit, pose, road.left) { return :crosses(:left) }
  if touches(unit, pose, road.right) { return :crosses(:right) }
  if not road.contains(body(unit, pose).center()) { return :is_off_road }
  if first_obstacle(unit, pose, road.obstacles) is some(hit) { return :hits_obstacle(hit) }
  if index > 0 and fold(run.steps[step], index) > unit.max_fold { return :jackknifes }
  if first_hit(run.train, run.steps[step], index) is some(ahead) { return :hits(ahead) }
  if step == run.steps.size - 1 and not has_left(unit, pose, road) { return :stops_short }
  none
}

fn touches(unit: Unit, pose: Pose, edge: [Point]) -> Bool {
  body(unit, pose).touches(edge) or spine(unit, pose).touches(edge)
}

fn first_obstacle(unit: Unit, pose: Pose, obstacles: [Obstacle]) -> Int? {
  claim match result {
    none => is_off_first(unit, pose, obstacles, obstacles.size)
    some(hit) => 0 <= hit < obstacles.size
      and (body(unit, pose).hits(obstacles[hit]) or spine(unit, pose).hits(obstacles[hit]))
      and is_off_first(unit, pose, obstacles, hit)
  }

  for i, obstacle in obstacles {
    if body(unit, pose).hits(obstacle) or spine(unit, pose).hits(obstacle) { return i }
  }

  none
}

// The unit nearest the front that this one hits.
fn first_hit(train: Train, poses: [Pose], index: Int) -> Int? {
  require 0 <= index < train.units.size, poses.size == train.units.size

  outline = body(train.units[index], poses[index])
  for ahead in 0..index {
    if outline.meets(body(train.units[ahead], poses[ahead])) and train.are_apart(ahead, index) {
      return ahead
    }
  }

  none
}

// The angle between a trailer and the unit ahead, in degrees.
pub fn fold(poses: [Pose], index: Int) -> F64 {
  poses[index].heading.angle_to(poses[index - 1].heading).abs().to_degrees()
}

fn has_left(unit: Unit, pose: Pose, road: Road) -> Bool {
  claim result == is_out(unit, pose, road)

  body(unit, pose).corners().all(corner => road.is_past_exit(corner))
}
