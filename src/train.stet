// The leader and its trailers, measured as a planner would with a tape.
import json { Json }

// These ranges run from a toy cart to well past the longest road train. They're what keeps a unit
// larger than a step, and rounding errors small enough to prove.
pub type Extent = F64 where 0.2 <= it <= 100.0, "must be from 0.2 to 100 meters"
pub type Offset = F64 where -100.0 <= it <= 100.0, "must be from -100 to 100 meters"
pub type TurnRadius = F64 where 0.2 <= it <= 10_000.0, "must be from 0.2 to 10,000 meters"

pub type Degrees = F64 where 0.0 < it <= 180.0, "must be over 0 and at most 180 degrees"

// How a unit is drawn. It makes no difference to how it moves.
pub type Look = tractor | truck | trailer | wagon | dogs | sled

// A rectangle that rolls on one axle and never slides sideways.
pub data Unit {
  name: Text,
  look: Look? = none,
  length: Extent,
  width: Extent,
  axle: Offset,              // how far the axle is behind the front
  drawbar: Offset = 0.0,     // how far the towing eye is ahead of the front
  hitch: Offset = 0.0,       // how far the pin that tows the next unit is behind the rear
  max_fold: Degrees = 90.0,  // how far it can turn against the unit ahead before it jackknifes
}
  where 0.0 <= axle <= length, "its axle must be between its front and its rear",
    hitch >= -length, "its hitch can't be ahead of its front"

pub Unit is Json

// These four say how far a part is ahead of the axle, which is the origin of a unit's frame.
pub fn Unit.front(self) -> F64 { @axle }
pub fn Unit.rear(self) -> F64 { @axle - @length }

pub fn Unit.eye(self) -> F64 {
  claim (result - @front() - @drawbar).abs() <= 1e-12

  @axle + @drawbar
}

pub fn Unit.pin(self) -> F64 {
  claim (@rear() - result - @hitch).abs() <= 1e-12

  @axle - @length - @hitch
}

// How far the body's farthest corner is from the axle.
pub fn Unit.radius(self) -> F64 { max(@front(), -@rear()).hypot(@width / 2.0) }

// No part of it is farther than this from the axle, with its drawbar and hitch.
pub fn Unit.reach(self) -> F64 { max(@radius(), max(@eye(), -@pin())) }

// The least distance from a trailer's eye back to its axle. One with less couldn't be dragged.
pub const least_tow = 0.1

// The leader is the first unit. Its turn radius is that of the path of the middle of its axle.
pub data Train { units: List<Unit>, turn_radius: TurnRadius }
  where units.size >= 1, every i in 1..units.size { units[i].eye() >= least_tow }

pub fn Train.look(self, unit: Int) -> Look {
  @units[unit].look else (if unit == 0 { :truck } else { :trailer })
}

pub fn Train.max_curvature(self) -> F64 { 1.0 / @turn_radius }

// How far the front of the train is ahead of the leader's axle, when it's straight. A trailer may
// overhang the leader.
pub fn Train.nose(self) -> F64 {
  claim result >= @units[0].axle

  var nose = @units[0].front(), axle = 0.0
  for i in 1..@units.size {
    axle += @units[i - 1].pin() - @units[i].eye()
    front = axle + @units[i].front()
    if front > nose { nose = front }
  }

  nose
}

// Whether two units' bodies are more than a millimeter apart when the train is straight. Those that
// aren't, like a semitrailer and its cab, are built to pass over each other.
pub fn Train.are_apart(self, ahead: Int, behind: Int) -> Bool {
  // The extra nanometer keeps rounding from adding to a gap of exactly a millimeter.
  @gap_when_straight(ahead, behind) > 0.001 + 1e-9
}

// The gap between two units' bodies, which is negative if they overlap. A long overhang can put a
// unit right in front of one that's earlier in the train.
pub fn Train.gap_when_straight(self, ahead: Int, behind: Int) -> F64 {
  var axle = 0.0
  for i in ahead..behind { axle += @units[i].pin() - @units[i + 1].eye() }
  max(
    @units[ahead].rear() - (axle + @units[behind].front()),
    axle + @units[behind].rear() - @units[ahead].front(),
  )
}

// No part of the train is ever farther than this from the leader's axle, however it's bent.
pub fn Train.reach(self) -> F64 {
  var reach = 0.0, to_axle = 0.0
  for i, unit in @units {
    if i > 0 { to_axle += @units[i - 1].pin().abs() + unit.eye() }
    overhang = max(max(unit.front(), -unit.rear()), unit.pin().abs())
    reach = max(reach, to_axle + overhang.hypot(unit.width / 2.0))
  }

  reach
}
