// The room that adjusting makes for obstacles' own margins.
import server/scenarios
import /src/main { expect_adjusted, expect_margin, run_for_report, with_plan }
import ./plans {
  Edges, crowd, hay_ride, lane, plan_of, tractor_and_wagon, tractor_towing, wide_lane,
}

test "the leader swings away from a crowd, though the middle has the plan's margin" with scenarios {
  set_time_limit(120s)
  plan = plan_of("Past the crowd", tractor_and_wagon, wide_lane, margin: 0.3, crowd(1.2))
  expect_margin(plan, report => {
    report.widest_swing().side == "left" and report.widest_swing().width < 1.2
  })
}

test "a crowd gets just its own margin, with no more swing than that takes" with scenarios {
  set_time_limit(120s)
  plan = plan_of("Room for the crowd", tractor_and_wagon, wide_lane, margin: 0.3, crowd(1.2))
  expect_adjusted(plan, 0, """
    Room for the crowd
    CLEAR: every unit stays inside the edges and misses every obstacle from step 0 to step 616.
    Tightest spot: unit 2 (wagon) is 1.20 m from obstacle 1 (crowd) at step 281, near (20.0, 2.4).
    Swing: the leader goes 0.80 m left of the middle at step 260.
    Tightest turn: a radius of 24.64 m, where the leader's limit is 4.20 m.
    Without adjusting: steered down the middle, unit 2 (wagon) gets 0.50 m from obstacle 1 (crowd).
    Least clearance of each unit:
      unit 1 (tractor): 1.25 m from obstacle 1 (crowd) at step 281
      unit 2 (wagon): 1.20 m from obstacle 1 (crowd) at step 281
    Least clearance of each obstacle:
      obstacle 1 (crowd): 1.20 m from unit 2 (wagon) at step 281
    """)
}

test "the oak and the stalls in the market get their own margins" with scenarios {
  set_time_limit(120s)
  obstacles = `
    {"name": "island", "points": [[14, 5], [28, 5]], "radius": 0.6},
    {"name": "van", "points": [[22, 0], [27, 0], [27, 2.4], [22, 2.4]]},
    {"name": "oak", "points": [[47, 6]], "radius": 0.5, "margin": 0.8},
    {"name": "stalls", "margin": 1,
     "points": [[54, 20], [54, 29], [49.5, 29], [49.5, 26.5], [52, 26.5], [52, 20]]}
    `

  market = Edges { left: "[[0, 9], [44, 9, 3], [44, 36]]", right: "[[0, 0], [54, 0, 6], [54, 36]]" }
  train = tractor_towing(["first wagon", "last wagon"])
  plan = plan_of("Hay ride through the market", train, market, margin: 0.3, obstacles)
  expect_margin(plan, report => report.swing.starts_with("Swing: the leader goes"))
}

test "a stall's own margin sends the train round its other side" with scenarios {
  set_time_limit(120s)
  (margin, side) = each((`, "margin": 1.5`, "left"), ("", "right"))
  stall = `{"name": "stall", "points": [[30, 5.2], [36, 5.2]], "radius": 0.3` + margin + "}"
  van = `{"name": "van", "points": [[29, 0], [37, 0], [37, 1.6], [29, 1.6]]}`
  plan = plan_of("Stall", hay_ride, lane(70, 10.0), margin: 0.3, obstacles: "{stall}, {van}")
  expect_margin(plan, report => report.widest_swing().side == side)
}

test "a crowd doesn't take the plan's margin from a post, though a gate lacks it" with scenarios {
  set_time_limit(300s)
  obstacles = `
    {"name": "crowd", "points": [[40, 2.4], [52, 2.4]], "margin": 1.2},
    {"name": "post", "points": [[46, 5.6]]},
    {"name": "right gate", "points": [[100, 0], [100, 2.85]]},
    {"name": "left gate", "points": [[100, 8], [100, 5.15]]}
    `

  with_plan(plan_of("Crowd and gate", hay_ride, lane(110, 8.0), margin: 0.3, obstacles), () => {
    report = run_for_report("plan.json", exit_code: 0)
    expect report.gap_from("crowd") >= 0.5 and report.gap_from("post") >= 0.3
    expect report.gap_from("right gate") == 0.05 and report.gap_from("left gate") == 0.05
  })
}

test "a line that has an obstacle's own margin to the centimeter isn't adjusted" with scenarios {
  obstacles = `
    {"name": "crowd", "points": [[20.03, 1.803], [32, 1.803]], "radius": 0.1, "margin": 1}
    `

  plan = plan_of("Just enough room", tractor_and_wagon, wide_lane, margin: 0.3, obstacles)
  expect_adjusted(plan, 0, """
    Just enough room
    CLEAR: every unit stays inside the edges and misses every obstacle from step 0 to step 616.
    Tightest spot: unit 2 (wagon) is 1.00 m from obstacle 1 (crowd) at step 254, near (20.1, 1.9).
    Swing: none, as the leader keeps to the middle.
    Tightest turn: none, where the leader's limit is 4.20 m.
    Least clearance of each unit:
      unit 1 (tractor): 1.10 m from obstacle 1 (crowd) at step 201
      unit 2 (wagon): 1.00 m from obstacle 1 (crowd) at step 254
    Least clearance of each obstacle:
      obstacle 1 (crowd): 1.00 m from unit 2 (wagon) at step 254
    """)
}

test "in an even lane, the line stays in the middle and the crowd's margin is missed"
    with scenarios {
  set_time_limit(120s)
  on_kerb = `{"name": "crowd", "points": [[20.03, 0], [32, 0]], "margin": 1.2}`
  plan =
    plan_of("A crowd along an even lane", tractor_and_wagon, lane(50, 4.0), margin: 0.3, on_kerb)
  expect_adjusted(plan, 0, """
    A crowd along an even lane
    CLEAR: every unit stays inside the edges and misses every obstacle from step 0 to step 616.
    Tightest spot: unit 2 (wagon) is 0.90 m from the left edge at step 0, near (-5.3, 4.0).
    Swing: none, as the leader keeps to the middle.
    Tightest turn: none, where the leader's limit is 4.20 m.
    Margin: obstacle 1 (crowd) has 0.90 m, where 1.20 m was asked for.
    Least clearance of each unit:
      unit 1 (tractor): 1.00 m from the left edge at step 0
      unit 2 (wagon): 0.90 m from the left edge at step 0
    Least clearance of each obstacle:
      obstacle 1 (crowd): 0.90 m from unit 2 (wagon) at step 254
    """)
}
