// Reads the planner's file, and says what's wrong with it in the planner's terms.
import json { Json }
import ./drive { Course }
import ./edge { Corner, trace_edge }
import ./geometry { Point, point }
import ./middle { DeadEnd }
import ./obstacle { Margin, Obstacle, Radius }
import ./road { BadRoad }
import ./train { Train, TurnRadius, Unit, least_tow }

// `margin` is the clearance that the leader swings out to gain.
pub data Plan { title: Text, margin: F64, course: Course }

pub const default_margin = 0.5

pub data BadPlan { message: Text }

data PlanFile is Json {
  title: Text = "Trailers around the hairpin",
  turn_radius: TurnRadius,
  margin: Margin = default_margin,
  units: Units,
  left_edge: Edge,
  right_edge: Edge,
  obstacles: List<GivenObstacle> = [],
}

data GivenObstacle { name: Name, points: Places, radius: Radius = 0.0, margin: Margin = 0.0 }

type Name = Text where not it.is_blank(), "can't be blank"
type Places = List<Place> where it.size >= 1, "must have at least one point"
type Place = List<Coordinate> where it.size == 2, "must be [x, y]"

type Units = List<Unit> where it.size >= 1, "must have a leader"
type Edge = List<EdgePoint> where it.size >= 2, "must have at least two points"

type EdgePoint = List<Coordinate>
  where it.size == 2 or (it.size == 3 and it[2] >= 0.0),
    "must be [x, y] or [x, y, radius], and a radius can't be negative"

type Coordinate = F64 where -10_000.0 <= it <= 10_000.0, "must be from -10,000 to 10,000 meters"

pub fn read_plan(source: [u8]) -> Plan {
  // The course has the file's own train, and runs between the file's own edges.
  claim if succeeds {
    decode(source) returns file
      and identical(result.course.train.units, file.units)
      and result.course.train.turn_radius == file.turn_radius
      and result.margin == file.margin
      and result.course.road.runs_between(
        read_edge("left_edge", file.left_edge),
        read_edge("right_edge", file.right_edge),
      )
  }

  // It has each of the file's obstacles, in order.
  claim if succeeds {
    decode(source) returns file
      and result.course.road.obstacles.size == file.obstacles.size
      and every i, given in file.obstacles { is_as_given(result.course.road.obstacles[i], given) }
  }

  file = decode(source)
  train = read_train(file.units, file.turn_radius)
  left = read_edge("left_edge", file.left_edge)
  right = read_edge("right_edge", file.right_edge)
  obstacles = read_obstacles(file.obstacles)
  course = Course.new(train, left, right) catch e {
    fail BadPlan {
      message: match e {
        BadRoad(problem) => explain(problem)
        DeadEnd(end) => "the edges leave no way through near {place(end.near)}"
      },
    }
  }

  Plan { title: file.title, margin: file.margin, course: course.with_obstacles(obstacles) }
}

fn decode(source: [u8]) -> PlanFile {
  json.decode_strict<PlanFile>(source, accepts_non_finite: false) catch e {
    fail BadPlan { message: "{e}" }
  }
}

fn read_train(units: Units, turn_radius: TurnRadius) -> Train {
  if units[0].drawbar != 0.0 {
    fail BadPlan { message: "\"units[0]\": is the leader, so it can't have a drawbar" }
  }

  for i in 1..units.size {
    if units[i].eye() < least_tow {
      fail BadPlan {
        message: "\"units[{i}]\": its towing eye must be at least {least_tow} m ahead of its axle",
      }
    }
  }

  Train { units, turn_radius }
}

fn read_edge(name: Str, edge: Edge) -> List<Point> {
  corners =
    edge.map(given => Corner { at: point(given[0], given[1]), radius: given.get(2) else 0.0 })
  trace_edge(corners) catch e {
    fail BadPlan { message: "\"{name}[{e.index}]\": {e.mistake.message}" }
  }
}

fn read_obstacles(listed: [GivenObstacle]) -> List<Obstacle> {
  claim if succeeds {
    result.size == listed.size and every i, given in listed { is_as_given(result[i], given) }
  }

  var obstacles = List<Obstacle>()
  for i, given in listed {
    points = given.points.map(at => point(at[0], at[1]))
    obstacle = Obstacle.new(given.name, points, given.radius, given.margin) catch e {
      fail BadPlan {
        message: "\"obstacles[{i}]\": its outline crosses itself near {place(e.near)}",
      }
    }

    obstacles.push(obstacle)
  }

  obstacles
}

// The outline goes through the given points, and back to the first.
spec fn is_as_given(obstacle: Obstacle, given: GivenObstacle) -> Bool {
  obstacle.name == given.name
    and obstacle.radius == given.radius
    and obstacle.margin == given.margin
    and obstacle.outline.size == given.points.size + 1
    and identical(obstacle.outline[given.points.size], obstacle.outline[0])
    and every i, at in given.points { identical(obstacle.outline[i], point(at[0], at[1])) }
}

fn explain(problem: BadRoad) -> Text {
  match problem {
    :wrong_way_round =>
      "both edges must be listed in the order of travel, with left_edge on the driver's left"
    :crosses(at) => "the edges cross at {place(at)}"
    :crosses_past_an_end(at) => "carried straight on past its ends, the road runs into itself at {place(at)}, so draw more or less of it"
  }
}

pub fn place(at: Point) -> Text {
  // Adding 0 keeps the sign off a coordinate that rounds to zero.
  "({(at.x.round_to(1) + 0.0).to_fixed(1)}, {(at.y.round_to(1) + 0.0).to_fixed(1)})"
}
