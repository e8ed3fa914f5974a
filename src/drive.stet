// Takes a train from the entry of a road to its exit.
import ./geometry { Point, Pose, is_same_spot }
import ./middle { Middle, stations_in }
import ./motion { Run }
import ./obstacle { Obstacle }
import ./road { Road }
import ./train { Train }

pub data Course { train: Train, road: Road, middle: Middle }

pub fn Course.new(take train: Train, left: [Point], right: [Point]) -> Course {
  claim if succeeds {
    identical(result.train, old train) and result.road.runs_between(left, right)
  }

  // When the tail is on a gate, the nose has to be on the road still.
  longest = train.units.map(unit => unit.length).max() else panic("a train has a leader")
  road = Road.new(left, right, train.reach() + max(longest, train.nose()) + 1.0)
  middle = Middle.new(road)
  Course { train, road, middle }
}

// The middle and the start stay as they are.
pub fn Course.with_obstacles(self, take obstacles: List<Obstacle>) -> Course {
  Course { ..self, road: @road.with_obstacles(obstacles) }
}

// A run, with how it was steered out of each step, and the station of each unit's axle at each
// step.
pub data Drive { run: Run, curvatures: List<F64>, stations: List<List<Int>> }

// The run is of this course's train, which starts straight, in the middle of the road, with its
// nose at the entry.
pub spec fn Course.is_course_of(self, run: Run) -> Bool {
  identical(run.train, @train)
    and is_same_spot(run.steps[0][0].ahead(@train.nose()), @road.entry.middle.at)
    and every pose in run.steps[0] { identical(pose.heading, @road.entry.middle.heading) }
}

// `steer` gets the step and its poses, and returns a curvature, or none to steer for the middle.
pub fn Course.drive(self, steer: fn(Int, [Pose]) -> F64?) -> Drive {
  claim @is_course_of(result.run)

  var run = @start()
  var curvatures = List<F64>()
  var stations: List<List<Int>> = [@first_stations(run.latest())]

  // A leader that can't make the turn may never come back, so it only gets so many steps.
  finish = @finish_station()
  for step in 0..2 * (finish - stations[0][0]) {
    if stations[step][0] >= finish { break }
    wanted =
      steer(step, run.latest()) else @curvature_for_middle(run.latest()[0], stations[step][0])
    curvature = wanted.clamp(-@train.max_curvature(), @train.max_curvature())
    run.advance(curvature)
    curvatures.push(curvature)
    stations.push(@next_stations(run.latest(), stations[step]))
  }

  Drive { run, curvatures, stations }
}

pub fn Course.start(self) -> Run {
  Run.start(@train, @road.entry.middle.moved_back(@train.nose()))
}

pub fn Course.first_stations(self, poses: [Pose]) -> List<Int> {
  poses.map(pose => @middle.nearest_station(pose.at, 0, @middle.entry_station))
}

// Once the leader is here, its tail is past the exit, with two steps to spare.
pub fn Course.finish_station(self) -> Int {
  reach = @train.reach()
  beyond = @middle.marks[@middle.exit_station..]
  found = beyond.find_where(mark => @road.exit.middle.to_local(mark.at).x >= reach)
  @middle.exit_station + (found else panic("the straight is longer than the train")) + 2
}

pub fn Course.drive_down_the_middle(self) -> Drive { @drive((_, _) => none) }

// Steers along the arc that leads to a mark a little way ahead (pure pursuit).
fn Course.curvature_for_middle(self, leader: Pose, station: Int) -> F64 {
  // With a shorter look, it turns too late for a tight bend, and runs wide at full lock.
  look_ahead = stations_in(1.0 + 0.6 * @train.turn_radius)
  target = leader.to_local(@middle.mark(station + look_ahead).at)
  if target.x <= 0.0 { return @train.max_curvature().copysign(target.y) }
  2.0 * target.y / target.length_squared()
}

// No unit goes back along the road, or overtakes the one ahead. A leader that cuts a corner can
// pass many stations in one step, and the wider the road, the more.
pub fn Course.next_stations(self, poses: [Pose], before: [Int]) -> List<Int> {
  var last = before[0] + stations_in(2.0 + 2.0 * @middle.marks[before[0]].half_width)
  var stations = List<Int>()
  for i, pose in poses {
    last = @middle.nearest_station(pose.at, before[i], last)
    stations.push(last)
  }

  stations
}
