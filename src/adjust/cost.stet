// What the search thinks of a drive. Its cost is a sum of squares: a little for steering and for
// leaving the middle, and a lot for coming near an edge, an obstacle, a jackknife or a hit.
import /src/drive { Course, Drive }
import /src/geometry { Point, Pose, Segment, point }
import /src/road { Side }
import /src/train { Train, Unit }
import ./bumpers { Bumper, bumpers }
import ./contacts { Contact, Wall }
import ./hazards { Hazard }
import ./regulator { CostToGo }
import ./springs { Spring, Springs }
import ./state { angle_index, gradient }

// A step at full lock costs this, where one that's 1 m from the middle costs about 1. If steering
// is much cheaper, the leader flicks from lock to lock to gain a few millimeters.
const full_lock_cost = 60.0

// A step's curvature costs this times its square.
pub fn steering_weight(train: Train) -> F64 { full_lock_cost * train.turn_radius.powi(2) }

// A trailer is kept this many radians short of its limit, as if each radian were this many meters.
const fold_reserve = 0.06
const fold_scale = 5.0

// A meter of the gap between two bodies counts as this many from an edge. Their reserve is small,
// since a larger one takes up much of the fold that a short drawbar allows, so it has to be stiff.
const bump_scale = 20.0

// An obstacle that a unit has to go this far over blocks the road. Any more depth only counts by
// this share, or the line would give up its room everywhere else to lessen it.
pub const blocking_depth = 0.3
const deep_share = 0.05

pub type Cost {
  walls: List<Wall>,
  hazards: List<Hazard>,
  bumpers: List<Bumper>,
  springs: Springs,
  easy_swing: F64 = F64.infinity(),
  soft_gap_by_station: List<F64>? = none,
  own_springs: List<(Hazard, Spring)> = [],
}

pub fn Cost.new(course: Course, springs: Springs) -> Cost {
  walls = Side.all.map(side => Wall.new(course.road, side))
  hazards = course.road.obstacles.map(obstacle => Hazard(obstacle))
  Cost { walls, hazards, bumpers: bumpers(course.train), springs }
}

// A swing that's wider than `easy_swing` costs much more, so that a long, shallow one is preferred.
pub fn Cost.with_easy_swing(take self, easy_swing: F64) -> Cost { Cost { ..self, easy_swing } }

// The soft spring's gap then goes by the leader's station, so a line can aim for more room in some
// places.
pub fn Cost.with_soft_gaps(take self, take by_station: List<F64>) -> Cost {
  Cost { ..self, soft_gap_by_station: by_station }
}

// Each of these pushes the line away from just its own hazard, on top of the other springs.
pub fn Cost.with_own_springs(take self, take own_springs: List<(Hazard, Spring)>) -> Cost {
  Cost { ..self, own_springs }
}

// A value that costs its square. It grows as the part of the unit that's at `at` moves along
// `direction`, and by `by_fold` for each radian that the unit turns against the one ahead. If
// it's `against` another unit, it shrinks as that one moves the same way.
data Strain {
  unit: Int,
  value: F64,
  at: Point,
  direction: Point = point(0.0, 0.0),
  by_fold: F64 = 0.0,
  against: Int? = none,
}

pub fn Cost.total(self, course: Course, drive: Drive) -> F64 {
  var total = 0.0
  for step, curvature in drive.curvatures {
    total += steering_weight(course.train) * curvature * curvature
    for strain in @strains(course, drive.run.steps[step + 1], drive.stations[step + 1]) {
      total += strain.value * strain.value
    }
  }

  total
}

// What one step's poses cost, apart from the steering.
pub fn Cost.of_step(self, course: Course, poses: [Pose], stations: [Int]) -> F64 {
  @strains(course, poses, stations).sum(strain => strain.value * strain.value)
}

pub fn Cost.add_step(self, edit to_go: CostToGo, course: Course, drive: Drive, step: Int) {
  for strain in @strains(course, drive.run.steps[step], drive.stations[step]) {
    var rates =
      gradient(course.train, drive.run.steps[step], strain.unit, strain.at, strain.direction)
    if strain.unit > 0 {
      rates[angle_index(strain.unit)] += strain.by_fold
      rates[angle_index(strain.unit - 1)] -= strain.by_fold
    }

    if strain.against is some(other) {
      carried = gradient(course.train, drive.run.steps[step], other, strain.at, strain.direction)
      for i, rate in carried { rates[i] -= rate }
    }

    to_go.add_square(strain.value, rates)
  }
}

fn Cost.strains(self, course: Course, poses: [Pose], stations: [Int]) -> List<Strain> {
  var strains: List<Strain> = [@swing_strain(course.middle.tangent(stations[0]), poses[0].at)]
  var springs = @springs
  if @soft_gap_by_station is some(gaps) { springs.soft.gap = gaps[stations[0]] }
  for index, unit in course.train.units {
    for wall in @walls {
      wall.for_each_contact(course.middle, unit, poses[index], stations[index], contact => {
        for spring in [springs.soft, springs.hard] {
          if spring.allows_cutting and is_inside_of_turn(poses, index, wall.side) { continue }
          if contact.gap < spring.gap { strains.push(Strain.of(spring, index, contact)) }
        }
      })
    }

    if not @hazards.is_empty() { @add_hazards(edit strains, springs, unit, index, poses) }
    if not @own_springs.is_empty() { @add_own_springs(edit strains, unit, index, poses[index]) }

    if index > 0 and @fold_strain(poses, index, unit.max_fold) is some(strain) {
      strains.push(strain)
    }
  }

  for bumper in @bumpers {
    if bumper.contact(course.train, poses) is some(contact) {
      spring = Spring { gap: bumper.reserve, stiffness: bump_scale * @springs.stiffest() }
      strains.push(Strain { ..Strain.of(spring, bumper.behind, contact), against: bumper.ahead })
    }
  }

  strains
}

fn Cost.add_hazards(
  self,
  edit strains: List<Strain>,
  springs: Springs,
  unit: Unit,
  index: Int,
  poses: [Pose],
) {
  pose = poses[index]
  range = unit.reach() + max(springs.soft.gap, springs.hard.gap)
  for hazard in @hazards {
    if not hazard.is_within(range, pose) { continue }
    contact = hazard.contact(unit, pose)
    soft = springs.soft
    if contact.gap < soft.gap { strains.push(Strain.of(soft, index, eased(contact))) }

    hard = springs.hard
    side: Side = if pose.heading.vector().cross(contact.away) < 0.0 { :left } else { :right }
    if hard.allows_cutting and is_inside_of_turn(poses, index, side) { continue }
    if contact.gap < hard.gap { strains.push(Strain.of(hard, index, contact)) }
  }
}

fn Cost.add_own_springs(self, edit strains: List<Strain>, unit: Unit, index: Int, pose: Pose) {
  reach = unit.reach()
  for (hazard, spring) in @own_springs {
    if not hazard.is_within(reach + spring.gap, pose) { continue }
    contact = hazard.contact(unit, pose)
    if contact.gap < spring.gap { strains.push(Strain.of(spring, index, contact)) }
  }
}

fn eased(contact: Contact) -> Contact {
  if contact.gap > -blocking_depth { return contact }
  gap = (contact.gap + blocking_depth) * deep_share - blocking_depth
  Contact { ..contact, gap, away: contact.away * deep_share }
}

fn is_inside_of_turn(poses: [Pose], unit: Int, side: Side) -> Bool {
  unit > 0
    and poses[unit].heading.vector().cross(poses[unit - 1].heading.vector()) * side.sign > 0.0
}

fn Strain.of(spring: Spring, unit: Int, contact: Contact) -> Strain {
  value = (contact.gap - spring.gap) * spring.stiffness
  Strain { unit, value, at: contact.at, direction: contact.away * spring.stiffness }
}

fn Cost.swing_strain(self, middle: Segment, at: Point) -> Strain {
  offset = middle.offset_of(at)
  excess = (offset / @easy_swing).powi(2)
  leftward = middle.vector().perpendicular().normalize_or_zero()
  Strain { unit: 0, value: offset * (1.0 + excess), at, direction: leftward * (1.0 + 3.0 * excess) }
}

fn Cost.fold_strain(self, poses: [Pose], unit: Int, max_fold: F64) -> Strain? {
  fold = poses[unit - 1].heading.angle_to(poses[unit].heading)
  excess = fold.abs() - max_fold.to_radians() + fold_reserve
  if excess <= 0.0 { return none }
  stiffness = fold_scale * @springs.stiffest()
  Strain { unit, value: excess * stiffness, at: poses[unit].at, by_fold: stiffness.copysign(fold) }
}
