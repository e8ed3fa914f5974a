// Builds the plans for the tests of the whole command. Lists are given in JSON, as a planner would
// write them, so no test relies on the program's own types to say what a plan looks like.

// `units` has the items of the plan's list, without its brackets.
pub data Vehicles { turn_radius: F64, units: Text }

pub data Edges { left: Text, right: Text }

// A field that's none is left out of the plan. `obstacles` is written as `units` is.
pub fn plan_of(
  title: Str?,
  train: Vehicles,
  edges: Edges,
  margin: F64? = none,
  obstacles: Str? = none,
) -> Text {
  var fields: List<Text> = [
    "\"turn_radius\": {train.turn_radius}",
    "\"units\": [{train.units}]",
    "\"left_edge\": {edges.left}",
    "\"right_edge\": {edges.right}",
  ]

  if title is some(words) { fields.push("\"title\": \"{words}\"") }
  if margin is some(given) { fields.push("\"margin\": {given}") }
  if obstacles is some(listed) { fields.push("\"obstacles\": [{listed}]") }
  "\{{fields.join(", ")}}"
}

pub fn quad_and_cart(cart_width: F64 = 1.4) -> Vehicles {
  units = """
    \{"name": "quad", "length": 2, "width": 1.2, "axle": 1.5},
    \{"name": "cart", "length": 3, "width": {cart_width}, "axle": 1.5, "drawbar": 1}
    """

  Vehicles { turn_radius: 4.0, units }
}

// A tractor, and a wagon for each name.
pub fn tractor_towing(wagons: [Str]) -> Vehicles {
  var units: Text =
    `{"name": "tractor", "look": "tractor", "length": 3.8, "width": 2, "axle": 2.9, "hitch": 0.2}`
  wagon = `"look": "wagon", "length": 4.5, "width": 2.2, "axle": 2.9, "drawbar": 1.3`
  for i, name in wagons {
    hitch = if i < wagons.size - 1 { `, "hitch": 0.2` } else { "" }
    units.add(", \{\"name\": \"{name}\", {wagon}{hitch}}")
  }

  Vehicles { turn_radius: 4.2, units }
}

pub const tractor_and_wagon = tractor_towing(["wagon"])
pub const hay_ride = tractor_towing(["first wagon", "second wagon", "last wagon"])

pub const stage_truck = Vehicles {
  turn_radius: 5.2,
  units: `
    {"name": "cab", "length": 6, "width": 2.5, "axle": 5, "hitch": -1.5},
    {"name": "stage trailer", "length": 13.6, "width": 2.55, "axle": 9.4, "drawbar": -1.6}
    `,
}

// It runs east, with its right edge on y = 0.
pub fn lane(length: Int, width: F64) -> Edges {
  Edges { left: "[[0, {width}], [{length}, {width}]]", right: "[[0, 0], [{length}, 0]]" }
}

pub const farm_lane = lane(20, 3.0)
pub const wide_lane = lane(50, 8.0)

// A lane that turns square to the left, with 30 m on each side of its inner corner.
pub fn corner(width: Int) -> Edges {
  far = 30 + width
  Edges {
    left: "[[0, {width}], [30, {width}], [30, {far}]]",
    right: "[[0, 0], [{far}, 0], [{far}, {far}]]",
  }
}

// A left turn round the end of a fence that runs along y = 0, as far as x = 30.
pub fn round_a_fence(outside: Str) -> Edges {
  Edges { left: "[[0, 0], [30, 0], [0, 0]]", right: outside }
}

// A plan that's clear down the middle, and quick to run.
pub const easy_plan = plan_of("Farm lane", quad_and_cart(), farm_lane, margin: 0.1)

// In the wide lane, it's 0.5 m from a wagon that keeps to the middle.
pub fn crowd(margin: F64) -> Text {
  """
    \{"name": "crowd", "points": [[20.03, 2.3], [32, 2.3]], "radius": 0.1, "margin": {margin}}
    """
}
