// What's reported about obstacles. Steering round them is in adjusting.tests.
import server/scenarios { CommandResult, read_file, run_command, write_file }
import /src/main { expect_middle, with_plan }
import ./plans {
  corner, easy_plan, farm_lane, plan_of, quad_and_cart, tractor_and_wagon, wide_lane,
}

test "an empty list of obstacles changes neither the report nor the picture" with scenarios {
  empty = plan_of("Farm lane", quad_and_cart(), farm_lane, margin: 0.1, obstacles: "")
  with_plan(easy_plan, () => {
    write_file("empty.json", empty)
    expect run_command("empty.json empty.svg") == run_command("plan.json plan.svg")
    expect read_file("empty.svg") is some(svg) and read_file("plan.svg") == svg
  })
}

test "a clear route says that it misses every obstacle, and ends with each one's clearance"
    with scenarios {
  obstacles = `
    {"name": "lamp post", "points": [[20.08, 5.6]], "radius": 0.12},
    {"name": "oak", "points": [[35.08, -2]], "radius": 0.6}
    `

  plan = plan_of("Lamp post in the lane", tractor_and_wagon, wide_lane, obstacles: obstacles)
  expect_middle(plan, 0, """
    Lamp post in the lane
    CLEAR: every unit stays inside the edges and misses every obstacle from step 0 to step 616.
    Tightest spot: unit 2 (wagon) is 0.38 m from obstacle 1 (lamp post) at step 254, near (20.1, 5.5).
    Swing: none, as the leader keeps to the middle.
    Tightest turn: none, where the leader's limit is 4.20 m.
    Margin: this is less clearance than the 0.50 m that was asked for.
    Least clearance of each unit:
      unit 1 (tractor): 0.48 m from obstacle 1 (lamp post) at step 201
      unit 2 (wagon): 0.38 m from obstacle 1 (lamp post) at step 254
    Least clearance of each obstacle:
      obstacle 1 (lamp post): 0.38 m from unit 2 (wagon) at step 254
      obstacle 2 (oak): 4.30 m from unit 2 (wagon) at step 404
    """)
}

test "a bollard that's run over is named, and is as deep as the move that frees each unit"
    with scenarios {
  obstacles = `{"name": "bollard", "points": [[25.04, 4.32]], "radius": 0.12}`
  plan = plan_of("Bollard in the lane", tractor_and_wagon, wide_lane, obstacles: obstacles)
  expect_middle(plan, 1, """
    Bollard in the lane
    NOT CLEAR: unit 1 (tractor) hits obstacle 1 (bollard) at step 250.
    Tightest spot: unit 2 (wagon) is 0.90 m over obstacle 1 (bollard) at step 312, near (25.0, 4.2).
    Swing: none, as the leader keeps to the middle.
    Tightest turn: none, where the leader's limit is 4.20 m.
    Least clearance of each unit:
      unit 1 (tractor): 0.80 m over obstacle 1 (bollard) at step 258
      unit 2 (wagon): 0.90 m over obstacle 1 (bollard) at step 312
    Least clearance of each obstacle:
      obstacle 1 (bollard): 0.90 m under unit 2 (wagon) at step 312
    """)
}

test "of two barriers that are hit at once the lower is named, though the other is deeper"
    with scenarios {
  obstacles = `
    {"name": "gate", "points": [[30.04, 5.05], [30.04, 8.5]]},
    {"name": "hurdle", "points": [[30.04, 2.98], [30.04, -1]]}
    `

  plan = plan_of("Two barriers", tractor_and_wagon, wide_lane, obstacles: obstacles)
  expect_middle(plan, 1, """
    Two barriers
    NOT CLEAR: unit 2 (wagon) hits obstacle 1 (gate) at step 354.
    Tightest spot: unit 2 (wagon) is 0.08 m over obstacle 2 (hurdle) at step 355, near (30.0, 3.0).
    Swing: none, as the leader keeps to the middle.
    Tightest turn: none, where the leader's limit is 4.20 m.
    Least clearance of each unit:
      unit 1 (tractor): 0.02 m from obstacle 2 (hurdle) at step 301
      unit 2 (wagon): 0.08 m over obstacle 2 (hurdle) at step 355
    Least clearance of each obstacle:
      obstacle 1 (gate): 0.05 m under unit 2 (wagon) at step 354
      obstacle 2 (hurdle): 0.08 m under unit 2 (wagon) at step 355
    """)
}

test "a wagon cuts across a stall whose outline repeats its first point" with scenarios {
  obstacles = `{"name": "stall", "points": [[28, 5.9], [32, 5.9], [32, 11], [28, 11], [28, 5.9]]}`
  plan = plan_of("Stall at the corner", tractor_and_wagon, corner(8), obstacles: obstacles)
  expect_middle(plan, 1, """
    Stall at the corner
    NOT CLEAR: unit 2 (wagon) hits obstacle 1 (stall) at step 372.
    Tightest spot: unit 2 (wagon) is 1.24 m over obstacle 1 (stall) at step 417, near (32.0, 5.9).
    Swing: the leader goes 0.60 m left of the middle at step 360, and 0.46 m right of the middle at step 408.
    Tightest turn: a radius of 4.20 m, where the leader's limit is 4.20 m.
    Least clearance of each unit:
      unit 1 (tractor): 0.12 m from obstacle 1 (stall) at step 358
      unit 2 (wagon): 1.24 m over obstacle 1 (stall) at step 417
    Least clearance of each obstacle:
      obstacle 1 (stall): 1.24 m under unit 2 (wagon) at step 417
    """)
}

test "a train passes through the bay of a concave stand" with scenarios {
  obstacles = `
    {"name": "stand", "points": [[24, -1], [39, -1], [39, 16], [36.64, 16], [36.93, 1.2], [24, 0.6]],
     "radius": 0.2}
    `

  plan = plan_of("Stands round the corner", tractor_and_wagon, corner(8), margin: 0.3, obstacles)
  expect_middle(plan, 0, """
    Stands round the corner
    CLEAR: every unit stays inside the edges and misses every obstacle from step 0 to step 780.
    Tightest spot: unit 1 (tractor) is 0.51 m from obstacle 1 (stand) at step 376, near (36.6, 8.5).
    Swing: the leader goes 0.60 m left of the middle at step 360, and 0.46 m right of the middle at step 408.
    Tightest turn: a radius of 4.20 m, where the leader's limit is 4.20 m.
    Least clearance of each unit:
      unit 1 (tractor): 0.51 m from obstacle 1 (stand) at step 376
      unit 2 (wagon): 1.41 m from obstacle 1 (stand) at step 498
    Least clearance of each obstacle:
      obstacle 1 (stand): 0.51 m from unit 1 (tractor) at step 376
    """)
}

test "a train that starts inside an outline hits it" with scenarios {
  obstacles = `{"name": "marquee", "points": [[-14, 0.32], [-14, 9], [3, 9], [3, 1.33]]}`
  plan = plan_of("Marquee on the start", tractor_and_wagon, wide_lane, obstacles: obstacles)
  expect_middle(plan, 1, """
    Marquee on the start
    NOT CLEAR: unit 1 (tractor) hits obstacle 1 (marquee) at step 0.
    Tightest spot: unit 2 (wagon) is 4.52 m over obstacle 1 (marquee) at step 0, near (-9.5, 0.6).
    Swing: none, as the leader keeps to the middle.
    Tightest turn: none, where the leader's limit is 4.20 m.
    Least clearance of each unit:
      unit 1 (tractor): 4.07 m over obstacle 1 (marquee) at step 0
      unit 2 (wagon): 4.52 m over obstacle 1 (marquee) at step 0
    Least clearance of each obstacle:
      obstacle 1 (marquee): 4.52 m under unit 2 (wagon) at step 0
    """)
}

test "an outline that crosses itself is refused, by its place in the list" with scenarios {
  obstacles = `
    {"name": "post", "points": [[10, 7]], "radius": 0.1},
    {"name": "stall", "points": [[20, 6], [24, 8], [24, 6], [20, 8]]}
    `

  plan = plan_of("Crossed outline", tractor_and_wagon, wide_lane, obstacles: obstacles)
  with_plan(plan, () => {
    expect run_command("plan.json") == CommandResult {
      exit_code: 2,
      stderr: "hairpin: plan.json: \"obstacles[1]\": its outline crosses itself near (22.0, 7.0)\n",
    }
  })
}
