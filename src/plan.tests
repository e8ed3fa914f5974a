const valid = """
  \{
    "turn_radius": 4,
    "units": [
      \{"name": "quad", "length": 2, "width": 1.2, "axle": 1.6},
      \{"name": "cart", "length": 3, "width": 1.4, "axle": 1.5, "drawbar": 1}
    ],
    "left_edge": [[0, 3], [10, 3, 2], [10, 9]],
    "right_edge": [[0, 0], [13, 0], [13, 9]],
    "obstacles": [
      \{"name": "oak", "points": [[5, 4]], "radius": 0.5},
      \{"name": "stall", "points": [[1, 5], [4, 5], [4, 7], [1, 7]]}
    ]
  }
  """

fn complaint(old_text: Str, new_text: Str) -> Text {
  _ = read_plan(valid.replace(old_text, new_text)) catch e { return e.message }
  "none"
}

test "a plan needs no title, margin or hitch" {
  plan = read_plan(valid)
  expect plan.margin == 0.5 and plan.course.train.turn_radius == 4.0
  expect plan.course.train.units[1].eye() == 2.5 and plan.course.train.units[1].pin() == -1.5
  expect plan.course.road.exit.middle.at == point(11.5, 9.0)
}

test "a mistake in a unit is named" {
  expect complaint(`"width": 1.4`, `"width": 0`)
    == `"units[1].width": must be from 0.2 to 100 meters`
  expect complaint(`"axle": 1.5`, `"axle": 4`)
    == `"units[1]": its axle must be between its front and its rear`
  expect complaint(`"drawbar": 1`, `"drawbar": -1.5`)
    == `"units[1]": its towing eye must be at least 0.1 m ahead of its axle`
  expect complaint(`"axle": 1.6`, `"axle": 1.6, "drawbar": 1`)
    == `"units[0]": is the leader, so it can't have a drawbar`
  expect complaint(`"axle": 1.6`, `"axle": 1.6, "hitch": -2.1`)
    == `"units[0]": its hitch can't be ahead of its front`
  expect complaint("drawbar", "drawbra").contains("drawbra")
}

test "a mistake in an edge is named" {
  expect complaint("[10, 3, 2]", "[10, 3, -2]")
    == `"left_edge[1]": must be [x, y] or [x, y, radius], and a radius can't be negative`
  expect complaint("[13, 0]", "[0, 0]")
    == `"right_edge[1]": is in the same place as the point before it`
  expect complaint("[13, 0]", "[1e99, 0]")
    == `"right_edge[1][0]": must be from -10,000 to 10,000 meters`
  expect complaint("[13, 0]", "[6, 6]").starts_with("the edges cross at (3.0, 3.0)")
  expect complaint("[13, 0]", "[5, 3], [6, 0], [13, 0]")
    .starts_with("the edges leave no way through near (4.")
  expect complaint("[[0, 0], [13, 0], [13, 9]]", "[[13, 9], [13, 0], [0, 0]]")
    .starts_with("both edges must")
}

test "an obstacle needs no radius" {
  [oak, stall] = read_plan(valid).course.road.obstacles else panic("there are two")
  expect oak.name == "oak" and oak.radius == 0.5 and oak.outline[0] == point(5.0, 4.0)
  expect stall.radius == 0.0 and stall.encloses(point(2.0, 6.0))
}

test "a mistake in an obstacle is named" {
  expect complaint(`"name": "stall", `, "") == `"obstacles[1].name": is needed`
  expect complaint("stall", each("", " ")) == `"obstacles[1].name": can't be blank`
  expect complaint(`"points": [[5, 4]], `, "") == `"obstacles[0].points": is needed`
  expect complaint("[[5, 4]]", "[]") == `"obstacles[0].points": must have at least one point`
  expect complaint("[4, 7]", each("[4]", "[4, 7, 1]")) == `"obstacles[1].points[2]": must be [x, y]`
  expect complaint("[4, 7]", "[4, -10001]")
    == `"obstacles[1].points[2][1]": must be from -10,000 to 10,000 meters`
  expect complaint("0.5", each("-0.1", "100.1"))
    == `"obstacles[0].radius": must be from 0 to 100 meters`
  expect complaint("0.5", each("1e999", "null", `"1"`)).starts_with(`"obstacles[0].radius"`)
  expect complaint("[4, 5], [4, 7]", "[4, 7], [4, 5]")
    == `"obstacles[1]": its outline crosses itself near (2.5, 6.0)`
}

test "an obstacle may have its own margin, from 0 to 100" {
  margin = each(0.0, 1.2, 100.0)
  plan = read_plan(valid.replace("0.5", "0.5, \"margin\": {margin}"))
  expect plan.course.road.obstacles.map(obstacle => obstacle.margin) == [margin, 0.0]
  expect plan.margin == 0.5
}

test "any other margin is refused" {
  expect complaint("0.5", `0.5, "margin": ` + each("-0.001", "100.001"))
    == `"obstacles[0].margin": must be from 0 to 100 meters`
  expect complaint("0.5", `0.5, "margin": ` + each("1e999", "null", "true", `"1"`, "[1]"))
    .starts_with(`"obstacles[0].margin"`)
}

test "a damaged plan is read or refused, and never panics" (position: u16, new_byte: u8?) {
  var source = copy valid.bytes
  index = Int(position) % source.size
  if new_byte is some(byte) { source[index] = byte } else { source.truncate(index) }
  _ = read_plan(source) catch e { expect not e.message.is_empty() }
}

test "a turn round a fence is read, though its last lane narrows by 10 cm" {
  plan = valid
    .replace("[[0, 3], [10, 3, 2], [10, 9]]", "[[0, 0], [30, 0], [0, 0]]")
    .replace("[[0, 0], [13, 0], [13, 9]]", "[[0, -8], [39, -8], [39, 8], [0, 7.9]]")
  expect read_plan(plan) succeeds
}
