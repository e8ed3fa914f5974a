// The line that adjusting chooses for the plan's margin: first between the edges alone, and then
// among obstacles.
import server/scenarios { read_file }
import /src/main { expect_adjusted, expect_margin, run_for_report, with_plan }
import ./plans {
  Edges, Vehicles, corner, hay_ride, lane, plan_of, quad_and_cart, round_a_fence, stage_truck,
  tractor_and_wagon, wide_lane,
}

const van = Vehicles {
  turn_radius: 4.0,
  units: `{"name": "van", "length": 5, "width": 2, "axle": 4}`,
}

test "the line is adjusted unless --middle is given, and the report says what that gained"
    with scenarios {
  set_time_limit(120s)
  bend = Edges { left: "[[0, 3], [8, 3], [8, 9]]", right: "[[0, 0], [11.4, 0], [11.4, 9]]" }
  with_plan(plan_of("Farm lane", quad_and_cart(), bend, margin: 0.1), () => {
    middle = run_for_report("--middle plan.json", exit_code: 1)
    adjusted = run_for_report("plan.json out.svg", exit_code: 0)
    expect middle.verdict.starts_with("NOT CLEAR: unit 2 (cart) crosses the left edge")
    expect middle.without_adjusting is none
    expect adjusted.without_adjusting is some(gain)
      and gain.starts_with("Without adjusting: steered down the middle, unit 2 (cart) gets 0.")

    // The findings are the adjusted run's, and the picture has the same ones.
    svg = read_file("out.svg") else panic("it was saved")
    expect adjusted.tightest_spot.contains(" m from the ")
    expect middle.tightest_spot.contains(" m over the ")
    expect adjusted.findings().all(line => svg.contains(">{line.replace("'", "&#39;")}</text>"))
  })
}

test "a van that has the default margin keeps to the middle of a lane that runs north"
    with scenarios {
  edges = Edges { left: "[[-102, -50], [-102, -30]]", right: "[[-98.6, -50], [-98.6, -30]]" }
  plan = plan_of(none, van, edges)
  expect_adjusted(plan, 0, """
    Trailers around the hairpin
    CLEAR: every unit stays inside the edges from step 0 to step 284.
    Tightest spot: unit 1 (van) is 0.70 m from the left edge at step 0, near (-102.0, -50.0).
    Swing: none, as the leader keeps to the middle.
    Tightest turn: none, where the leader's limit is 4.00 m.
    Least clearance of each unit:
      unit 1 (van): 0.70 m from the left edge at step 0
    """)
}

test "the hay ride swings just wide enough for its margin at the mill hairpin" with scenarios {
  set_time_limit(120s)
  edges = Edges {
    left: "[[0, 0], [30, 0, 4], [30, 8.5, 4], [4, 14]]",
    right: "[[0, -5.5], [37, -5.5, 9], [37, 12.6, 9], [5.1, 19.4]]",
  }

  plan = plan_of("Hay ride at the mill hairpin", hay_ride, edges, margin: 0.3)
  expect_adjusted(plan, 0, """
    Hay ride at the mill hairpin
    CLEAR: every unit stays inside the edges from step 0 to step 990.
    Tightest spot: unit 4 (last wagon) is 0.31 m from the left edge at step 683, near (28.9, 8.0).
    Swing: the leader goes 1.42 m right of the middle at step 473, and 0.37 m left of the middle at step 706.
    Tightest turn: a radius of 6.05 m, where the leader's limit is 4.20 m.
    Without adjusting: steered down the middle, unit 4 (last wagon) gets 1.44 m over the left edge.
    Least clearance of each unit:
      unit 1 (tractor): 0.32 m from the right edge at step 482
      unit 2 (first wagon): 0.54 m from the right edge at step 601
      unit 3 (second wagon): 0.83 m from the right edge at step 346
      unit 4 (last wagon): 0.31 m from the left edge at step 683
    """)
}

test "a truck that can't get round a fence is shown with its cab inside the edges" with scenarios {
  set_time_limit(120s)
  edges = round_a_fence("[[0, -8], [39, -8, 5], [39, 8, 5], [0, 8]]")
  plan = plan_of("Stage truck round the end of the fence", stage_truck, edges)
  expect_adjusted(plan, 1, """
    Stage truck round the end of the fence
    NOT CLEAR: unit 2 (stage trailer) crosses the left edge at step 533.
    Tightest spot: unit 2 (stage trailer) is 1.05 m over the left edge at step 595, near (30.0, 0.0).
    Swing: the leader goes 2.45 m right of the middle at step 368, and 0.55 m left of the middle at step 139.
    Tightest turn: a radius of 5.20 m, where the leader's limit is 5.20 m.
    Without adjusting: steered down the middle, unit 2 (stage trailer) gets 2.13 m over the left edge.
    Least clearance of each unit:
      unit 1 (cab): 0.05 m from the right edge at step 501
      unit 2 (stage trailer): 1.05 m over the left edge at step 595
    """)
}

test "a van with a wide margin gets all the room at a gate" with scenarios {
  set_time_limit(120s)
  edges = Edges { ..lane(40, 12.0), left: "[[0, 12], [20, 12], [20, 3.6], [20, 12], [40, 12]]" }
  plan = plan_of("All the room at the gate", van, edges, margin: 10.0)
  expect_adjusted(plan, 0, """
    All the room at the gate
    CLEAR: every unit stays inside the edges from step 0 to step 502.
    Tightest spot: unit 1 (van) is 0.79 m from the left edge at step 248, near (20.0, 3.6).
    Swing: the leader goes 4.10 m right of the middle at step 171, and 0.68 m left of the middle at step 443.
    Tightest turn: a radius of 4.00 m, where the leader's limit is 4.00 m.
    Margin: this is less clearance than the 10.00 m that was asked for.
    Without adjusting: steered down the middle, unit 1 (van) gets 0.01 m over the right edge.
    Least clearance of each unit:
      unit 1 (van): 0.79 m from the left edge at step 248
    """)
}

test "the hay ride turns round in a big empty yard" with scenarios {
  set_time_limit(120s)
  yard = "[[0, -5], [30, -5], [30, -40], [110, -40], [110, 40], [30, 40], [30, 5], [0, 5]]"
  expect_margin(plan_of("Yard", hay_ride, round_a_fence(yard), margin: 0.3), report => {
    report.swing.starts_with("Swing: the leader goes")
  })
}

test "a wide margin doesn't lose the way through a field gate" with scenarios {
  set_time_limit(120s)
  hedge = "[[0, 40], [60, 40], [60, 4], [60, 40], [120, 40]]"
  plan = plan_of("Field", hay_ride, Edges { ..lane(120, 40.0), left: hedge }, margin: 10.0)
  with_plan(plan, () => {
    report = run_for_report("plan.json", exit_code: 0)
    expect 0.8 <= report.gap() < 1.0
    expect report.margins == ["Margin: this is less clearance than the 10.00 m that was asked for."]
  })
}

test "a line that has its margin from an obstacle isn't adjusted" with scenarios {
  obstacles = `{"name": "island", "points": [[15.08, 6.6], [25, 6.6]], "radius": 0.7}`
  plan = plan_of("Room enough", tractor_and_wagon, wide_lane, obstacles: obstacles)
  expect_adjusted(plan, 0, """
    Room enough
    CLEAR: every unit stays inside the edges and misses every obstacle from step 0 to step 616.
    Tightest spot: unit 2 (wagon) is 0.80 m from obstacle 1 (island) at step 204, near (15.1, 5.9).
    Swing: none, as the leader keeps to the middle.
    Tightest turn: none, where the leader's limit is 4.20 m.
    Least clearance of each unit:
      unit 1 (tractor): 0.90 m from obstacle 1 (island) at step 151
      unit 2 (wagon): 0.80 m from obstacle 1 (island) at step 204
    Least clearance of each obstacle:
      obstacle 1 (island): 0.80 m from unit 2 (wagon) at step 204
    """)
}

test "the leader steers round a bollard, even one that's right on the middle" with scenarios {
  set_time_limit(120s)
  at = each("[25.04, 4.32]", "[25, 4]")
  bollard = `{"name": "bollard", "radius": 0.12, "points": [` + at + "]}"
  plan = plan_of("Bollard", tractor_and_wagon, wide_lane, obstacles: bollard)
  expect_margin(plan, report => { at == "[25, 4]" or report.widest_swing().side == "right" })
}

test "the train goes round the far side of an island if a van blocks the near one" with scenarios {
  set_time_limit(120s)
  obstacles = `
    {"name": "island", "points": [[25, 5], [45, 5]], "radius": 0.6},
    {"name": "van", "points": [[38, 0], [43, 0], [43, 2.4], [38, 2.4]]}
    `

  plan = plan_of("Island", hay_ride, lane(70, 9.0), margin: 0.3, obstacles)
  expect_margin(plan, report => report.widest_swing().side == "left")
}

test "the train weaves between parked cars" with scenarios {
  set_time_limit(120s)
  obstacles = `
    {"name": "first car", "points": [[20, 0], [24.5, 0], [24.5, 2.2], [20, 2.2]]},
    {"name": "second car", "points": [[36, 3.8], [40.5, 3.8], [40.5, 6], [36, 6]]},
    {"name": "third car", "points": [[52, 0], [56.5, 0], [56.5, 2.2], [52, 2.2]]}
    `

  plan = plan_of("Cars", hay_ride, lane(80, 6.0), margin: 0.3, obstacles)
  expect_margin(plan, report => report.swing.contains("left") and report.swing.contains("right"))
}

test "the train takes a corner that has a tree in it" with scenarios {
  set_time_limit(120s)
  tree = `{"name": "tree", "points": [[33, 7]], "radius": 0.5}`
  plan = plan_of("Tree", hay_ride, corner(10), margin: 0.3, obstacles: tree)
  expect_margin(plan, report => report.swing.starts_with("Swing: the leader goes"))
}

test "a kart with a wide turn gets round a post, whatever the lane's length" with scenarios {
  set_time_limit(120s)
  units = `{"name": "kart", "length": 1.8, "width": 0.8, "axle": 1.4}`
  obstacles = `{"name": "post", "points": [[10, 3]], "radius": 0.2}`
  kart = Vehicles { turn_radius: 8.0, units }
  plan = plan_of(none, kart, lane(each(25, 26, 29), 6.0), margin: 0.3, obstacles)
  expect_margin(plan, report => report.swing.starts_with("Swing: the leader goes 0.9"))
}
