// When the report says that a margin is missed: first the plan's, and then obstacles' own.
import server/scenarios { CommandResult, read_file, run_command, write_file }
import /src/main { expect_middle, run_for_report, with_plan }
import ./plans { crowd, farm_lane, plan_of, quad_and_cart, tractor_and_wagon, wide_lane }

test "a route that's clear but short of its margin says so" with scenarios {
  set_time_limit(120s)
  with_plan(plan_of("Farm lane", quad_and_cart(), farm_lane, margin: 1.0), () => {
    report = run_for_report("plan.json", exit_code: 0)
    expect report.margins == ["Margin: this is less clearance than the 1.00 m that was asked for."]
  })
}

test "a route that has just its margin isn't said to be short of it" with scenarios {
  with_plan(plan_of("Farm lane", quad_and_cart(cart_width: 2.2), farm_lane, margin: 0.4), () => {
    report = run_for_report("plan.json", exit_code: 0)
    expect report.tightest_spot.contains("is 0.40 m from the") and report.margins.is_empty()
  })
}

test "an obstacle that lacks its own margin gets a Margin line" with scenarios {
  plan = plan_of("Past the crowd", tractor_and_wagon, wide_lane, margin: 0.3, crowd(1.2))
  expect_middle(plan, 0, """
    Past the crowd
    CLEAR: every unit stays inside the edges and misses every obstacle from step 0 to step 616.
    Tightest spot: unit 2 (wagon) is 0.50 m from obstacle 1 (crowd) at step 254, near (20.1, 2.4).
    Swing: none, as the leader keeps to the middle.
    Tightest turn: none, where the leader's limit is 4.20 m.
    Margin: obstacle 1 (crowd) has 0.50 m, where 1.20 m was asked for.
    Least clearance of each unit:
      unit 1 (tractor): 0.60 m from obstacle 1 (crowd) at step 201
      unit 2 (wagon): 0.50 m from obstacle 1 (crowd) at step 254
    Least clearance of each obstacle:
      obstacle 1 (crowd): 0.50 m from unit 2 (wagon) at step 254
    """)
}

test "obstacles' Margin lines come in order, after the one about the plan's margin" with scenarios {
  obstacles = `
    {"name": "stage", "points": [[38.03, 5.9], [44, 5.9], [44, 8], [38.03, 8]], "margin": 2},
    {"name": "oak", "points": [[30.03, 1]], "radius": 0.4, "margin": 1.25},
    {"name": "cone", "points": [[22.03, 5.35]]},
    {"name": "pram stand", "points": [[12.03, 2.62], [15, 2.62]], "margin": 0.6}
    `

  plan = plan_of("Four things in the lane", tractor_and_wagon, wide_lane, margin: 0.3, obstacles)
  expect_middle(plan, 0, """
    Four things in the lane
    CLEAR: every unit stays inside the edges and misses every obstacle from step 0 to step 616.
    Tightest spot: unit 2 (wagon) is 0.25 m from obstacle 3 (cone) at step 274, near (22.0, 5.4).
    Swing: none, as the leader keeps to the middle.
    Tightest turn: none, where the leader's limit is 4.20 m.
    Margin: this is less clearance than the 0.30 m that was asked for.
    Margin: obstacle 1 (stage) has 0.80 m, where 2.00 m was asked for.
    Margin: obstacle 4 (pram stand) has 0.28 m, where 0.60 m was asked for.
    Least clearance of each unit:
      unit 1 (tractor): 0.35 m from obstacle 3 (cone) at step 221
      unit 2 (wagon): 0.25 m from obstacle 3 (cone) at step 274
    Least clearance of each obstacle:
      obstacle 1 (stage): 0.80 m from unit 2 (wagon) at step 434
      obstacle 2 (oak): 1.50 m from unit 2 (wagon) at step 354
      obstacle 3 (cone): 0.25 m from unit 2 (wagon) at step 274
      obstacle 4 (pram stand): 0.28 m from unit 2 (wagon) at step 174
    """)
}

test "an obstacle that asks for no more than the plan's margin gets no Margin line" with scenarios {
  obstacles = `
    {"name": "cone", "points": [[15.03, 2.7]], "margin": 0.1},
    {"name": "bin", "points": [[30.03, 5.35]], "margin": 0.3}
    `

  plan = plan_of("No more than the plan asks", tractor_and_wagon, wide_lane, margin: 0.3, obstacles)
  expect_middle(plan, 0, """
    No more than the plan asks
    CLEAR: every unit stays inside the edges and misses every obstacle from step 0 to step 616.
    Tightest spot: unit 2 (wagon) is 0.20 m from obstacle 1 (cone) at step 204, near (15.0, 2.7).
    Swing: none, as the leader keeps to the middle.
    Tightest turn: none, where the leader's limit is 4.20 m.
    Margin: this is less clearance than the 0.30 m that was asked for.
    Least clearance of each unit:
      unit 1 (tractor): 0.30 m from obstacle 1 (cone) at step 151
      unit 2 (wagon): 0.20 m from obstacle 1 (cone) at step 204
    Least clearance of each obstacle:
      obstacle 1 (cone): 0.20 m from unit 2 (wagon) at step 204
      obstacle 2 (bin): 0.25 m from unit 2 (wagon) at step 354
    """)
}

test "no obstacle gets a Margin line on a route that isn't clear" with scenarios {
  obstacles = `
    {"name": "crowd", "points": [[20.03, 2.3], [32, 2.3]], "radius": 0.1, "margin": 1.2},
    {"name": "bollard", "points": [[40.03, 5]], "radius": 0.1, "margin": 1}
    `

  plan = plan_of("Blocked by a bollard", tractor_and_wagon, wide_lane, margin: 0.3, obstacles)
  expect_middle(plan, 1, """
    Blocked by a bollard
    NOT CLEAR: unit 1 (tractor) hits obstacle 2 (bollard) at step 400.
    Tightest spot: unit 2 (wagon) is 0.20 m over obstacle 2 (bollard) at step 455, near (40.0, 4.9).
    Swing: none, as the leader keeps to the middle.
    Tightest turn: none, where the leader's limit is 4.20 m.
    Least clearance of each unit:
      unit 1 (tractor): 0.10 m over obstacle 2 (bollard) at step 401
      unit 2 (wagon): 0.20 m over obstacle 2 (bollard) at step 455
    Least clearance of each obstacle:
      obstacle 1 (crowd): 0.50 m from unit 2 (wagon) at step 254
      obstacle 2 (bollard): 0.20 m under unit 2 (wagon) at step 455
    """)
}

test "of two posts that are as near as each other, only the one that asks for more gets a line"
    with scenarios {
  obstacles = `
    {"name": "far post", "points": [[35.03, 2.2]], "margin": 0.7},
    {"name": "near post", "points": [[15.03, 5.8]], "margin": 0.71}
    `

  plan =
    plan_of("Two posts as near as each other", tractor_and_wagon, wide_lane, margin: 0.3, obstacles)
  expect_middle(plan, 0, """
    Two posts as near as each other
    CLEAR: every unit stays inside the edges and misses every obstacle from step 0 to step 616.
    Tightest spot: unit 2 (wagon) is 0.70 m from obstacle 1 (far post) at step 404, near (35.0, 2.2).
    Swing: none, as the leader keeps to the middle.
    Tightest turn: none, where the leader's limit is 4.20 m.
    Margin: obstacle 2 (near post) has 0.70 m, where 0.71 m was asked for.
    Least clearance of each unit:
      unit 1 (tractor): 0.80 m from obstacle 1 (far post) at step 351
      unit 2 (wagon): 0.70 m from obstacle 1 (far post) at step 404
    Least clearance of each obstacle:
      obstacle 1 (far post): 0.70 m from unit 2 (wagon) at step 404
      obstacle 2 (near post): 0.70 m from unit 2 (wagon) at step 204
    """)
}

test "a margin that adjusting can't reach is reported before what it gained" with scenarios {
  set_time_limit(120s)
  plan = plan_of("Big crowd", tractor_and_wagon, wide_lane, margin: 0.3, crowd(5.0))
  with_plan(plan, () => {
    report = run_for_report("plan.json", exit_code: 0)
    has = report.gap_from("crowd").to_fixed(2)
    expect report.margins == ["Margin: obstacle 1 (crowd) has {has} m, where 5.00 m was asked for."]
    expect report.without_adjusting is not none

    // The wagon keeps the middle's 0.5 m from the left edge, which leaves 2.9 m at most.
    expect 2.88 <= report.gap_from("crowd") <= 2.9
  })
}

test "the picture shows an obstacle's Margin line with its other findings" with scenarios {
  plan = plan_of("Past the crowd", tractor_and_wagon, wide_lane, margin: 0.3, crowd(1.2))
  with_plan(plan, () => {
    expect run_command("--middle plan.json out.svg").exit_code == 0
    expect read_file("out.svg") is some(svg)
      and svg.contains(">Margin: obstacle 1 (crowd) has 0.50 m, where 1.20 m was asked for.</text>")
  })
}

test "a margin that's no more than the plan's changes neither the report nor the picture"
    with scenarios {
  set_time_limit(120s)
  bollard = `"name": "bollard", "points": [[25.04, 4.32]]`
  asking = "{bollard}, \"margin\": {each(0.1, 0.304)}"
  plain = plan_of("Bollard", tractor_and_wagon, wide_lane, margin: 0.3, obstacles: "\{{bollard}}")
  modest = plan_of("Bollard", tractor_and_wagon, wide_lane, margin: 0.3, obstacles: "\{{asking}}")
  with_plan(plain, () => {
    write_file("modest.json", modest)
    expect run_command("plan.json a.svg") == run_command("modest.json b.svg")
    expect read_file("a.svg") is some(svg) and read_file("b.svg") == svg
  })
}

test "an obstacle's margin that's out of range is refused, by its place in the list"
    with scenarios {
  second = `{"name": "crowd", "points": [[20.03, 7], [32, 7]], "radius": 0.1, "margin": -0.1}`
  (obstacles, index) = each(("{crowd(1.2)}, {second}", 1), (crowd(100.5), 0))
  plan = plan_of("Bad margin", tractor_and_wagon, wide_lane, margin: 0.3, obstacles)
  with_plan(plan, () => {
    expect run_command("plan.json") == CommandResult {
      exit_code: 2,
      stderr: "hairpin: plan.json: \"obstacles[{index}].margin\": must be from 0 to 100 meters\n",
    }
  })
}
