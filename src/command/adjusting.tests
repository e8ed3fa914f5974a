// The line that adjusting chooses for the plan's margin: first between the edges alone, and then
// among obstacles.
import server/scenarios { read_file }
import /src/main { expect_adjusted, expect_margin, run_for_report, with_plan }
import ./plans {
  Edges, Vehicles, corner, hay_ride, lane, plan_of, quad_and_cart, round_a_fence, tractor_and_wagon,
  wide_lane,
}

test "the line is adjusted unless --middle is given, and the report says what that gained"
    with scenarios {
  set_time_limit(120s)
  bend = Edges { left: "[[0, 3], [8, 3], [8, 9]]", right: "[[0, 0], [11.4, 0], [11.4, 9]]" }
  with_plan(plan_of("Farm lane", quad_and_cart(), bend, margin: 0.1), () => {
    middle = run_for_report("--middle plan.json", exit_code: 1)
    adjusted = run_for_report("plan.json out.svg", exit_code: 0)
    expect middle.verdict.starts_with("NOT CLEAR: unit 2 (cart) crosses the left edge")
    expect middle.without_adjusting is none
    expect adjusted.without_adjusting is some(gain)
      and gain.starts_with("Without adjusting: steered down the middle, unit 2 (cart) gets 0.")

    // The findings are the adjusted run's, and the picture has the same ones.
    svg = read_file("out.svg") else panic("it was saved")
    expect adjusted.tightest_spot.contains(" m from the ")
    expect middle.tightest_spot.contains(" m over the ")
    expect adjusted.findings().all(line => svg.contains(">{line.replace("'", "&#39;")}</text>"))
  })
}

test "the hay ride turns round in a big empty yard" with scenarios {
  set_time_limit(120s)
  yard = "[[0, -5], [30, -5], [30, -40], [110, -40], [110, 40], [30, 40], [30, 5], [0, 5]]"
  expect_margin(plan_of("Yard", hay_ride, round_a_fence(yard), margin: 0.3), report => {
    report.swing.starts_with("Swing: the leader goes")
  })
}

test "a wide margin doesn't lose the way through a field gate" with scenarios {
  set_time_limit(120s)
  hedge = "[[0, 40], [60, 40], [60, 4], [60, 40], [120, 40]]"
  plan = plan_of("Field", hay_ride, Edges { ..lane(120, 40.0), left: hedge }, margin: 10.0)
  with_plan(plan, () => {
    report = run_for_report("plan.json", exit_code: 0)
    expect 0.8 <= report.gap() < 1.0
    expect report.margins == ["Margin: this is less clearance than the 10.00 m that was asked for."]
  })
}

test "a line that has its margin from an obstacle isn't adjusted" with scenarios {
  obstacles = `{"name": "island", "points": [[15.08, 6.6], [25, 6.6]], "radius": 0.7}`
  plan = plan_of("Room enough", tractor_and_wagon, wide_lane, obstacles: obstacles)
  expect_adjusted(plan, 0, """
    Room enough
    CLEAR: every unit stays inside the edges and misses every obstacle from step 0 to step 616.
    Tightest spot: unit 2 (wagon) is 0.80 m from obstacle 1 (island) at step 204, near (15.1, 5.9).
    Swing: none, as the leader keeps to the middle.
    Tightest turn: none, where the leader's limit is 4.20 m.
    Least clearance of each unit:
      unit 1 (tractor): 0.90 m from obstacle 1 (island) at step 151
      unit 2 (wagon): 0.80 m from obstacle 1 (island) at step 204
    Least clearance of each obstacle:
      obstacle 1 (island): 0.80 m from unit 2 (wagon) at step 204
    """)
}

test "the leader steers round a bollard, even one that's right on the middle" with scenarios {
  set_time_limit(120s)
  at = each("[25.04, 4.32]", "[25, 4]")
  bollard = `{"name": "bollard", "radius": 0.12, "points": [` + at + "]}"
  plan = plan_of("Bollard", tractor_and_wagon, wide_lane, obstacles: bollard)
  expect_margin(plan, report => { at == "[25, 4]" or report.widest_swing().side == "right" })
}

test "the train goes round the far side of an island if a van blocks the near one" with scenarios {
  set_time_limit(120s)
  obstacles = `
    {"name": "island", "points": [[25, 5], [45, 5]], "radius": 0.6},
    {"name": "van", "points": [[38, 0], [43, 0], [43, 2.4], [38, 2.4]]}
    `

  plan = plan_of("Island", hay_ride, lane(70, 9.0), margin: 0.3, obstacles)
  expect_margin(plan, report => report.widest_swing().side == "left")
}

test "the train weaves between parked cars" with scenarios {
  set_time_limit(120s)
  obstacles = `
    {"name": "first car", "points": [[20, 0], [24.5, 0], [24.5, 2.2], [20, 2.2]]},
    {"name": "second car", "points": [[36, 3.8], [40.5, 3.8], [40.5, 6], [36, 6]]},
    {"name": "third car", "points": [[52, 0], [56.5, 0], [56.5, 2.2], [52, 2.2]]}
    `

  plan = plan_of("Cars", hay_ride, lane(80, 6.0), margin: 0.3, obstacles)
  expect_margin(plan, report => report.swing.contains("left") and report.swing.contains("right"))
}

test "the train takes a corner that has a tree in it" with scenarios {
  set_time_limit(120s)
  tree = `{"name": "tree", "points": [[33, 7]], "radius": 0.5}`
  plan = plan_of("Tree", hay_ride, corner(10), margin: 0.3, obstacles: tree)
  expect_margin(plan, report => report.swing.starts_with("Swing: the leader goes"))
}

test "a kart with a wide turn gets round a post, whatever the lane's length" with scenarios {
  set_time_limit(120s)
  units = `{"name": "kart", "length": 1.8, "width": 0.8, "axle": 1.4}`
  obstacles = `{"name": "post", "points": [[10, 3]], "radius": 0.2}`
  kart = Vehicles { turn_radius: 8.0, units }
  plan = plan_of(none, kart, lane(each(25, 26, 29), 6.0), margin: 0.3, obstacles)
  expect_margin(plan, report => report.swing.starts_with("Swing: the leader goes 0.9"))
}
