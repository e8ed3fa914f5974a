// How the way that the edges are drawn affects the answer.
import server/scenarios { run_command }
import /src/main { expect_middle, run_for_report, with_plan }
import ./plans { Edges, hay_ride, lane, plan_of, stage_truck, tractor_and_wagon }

test "edges that are swapped are refused, with exit code 2" with scenarios {
  swapped = Edges { left: "[[0, 0], [20, 0]]", right: "[[0, 4], [20, 4]]" }
  with_plan(plan_of("Edges swapped", tractor_and_wagon, swapped), () => {
    outcome = run_command("plan.json")
    expect outcome.exit_code == 2 and outcome.stdout == "" and outcome.stderr.contains("left_edge")
  })
}

test "a wagon that's just as wide as the lane crosses its edge" with scenarios {
  plan = plan_of("Not a hair to spare", tractor_and_wagon, lane(20, 2.2))
  expect_middle(plan, 1, """
    Not a hair to spare
    NOT CLEAR: unit 2 (wagon) crosses the left edge at step 0.
    Tightest spot: unit 2 (wagon) is 0.00 m over the left edge at step 0, near (-5.3, 2.2).
    Swing: none, as the leader keeps to the middle.
    Tightest turn: none, where the leader's limit is 4.20 m.
    Least clearance of each unit:
      unit 1 (tractor): 0.10 m from the left edge at step 0
      unit 2 (wagon): 0.00 m over the left edge at step 0
    """)
}

test "a 2 cm jog at either end of a straight lane costs little clearance" with scenarios {
  right = each("[[0, 0], [30, 0], [30.02, 0.02]]", "[[-0.02, 0.02], [0, 0], [30, 0]]")
  with_plan(plan_of("Jog", hay_ride, Edges { ..lane(30, 3.2), right }, margin: 0.3), () => {
    expect 0.45 <= run_for_report("plan.json", exit_code: 0).gap() <= 0.5
  })
}

test "a nick at either end of a lane costs no clearance, if it comes back into line"
    with scenarios {
  (end, left, right) = each(
    ("end", "[[0, 3.2], [30, 3.2]]", "[[0, 0], [29.98, 0], [29.98, -0.02], [30, 0]]"),
    ("start", "[[0, 3.2], [0.02, 3.22], [0.02, 3.2], [30, 3.2]]", "[[0, 0], [30, 0]]"),
  )

  plan = plan_of("A nick at the {end} of the lane", hay_ride, Edges { left, right }, margin: 0.3)
  expect_middle(plan, 0, """
    A nick at the {end} of the lane
    CLEAR: every unit stays inside the edges from step 0 to step 536.
    Tightest spot: unit 2 (first wagon) is 0.50 m from the left edge at step 0, near (-5.3, 3.2).
    Swing: none, as the leader keeps to the middle.
    Tightest turn: none, where the leader's limit is 4.20 m.
    Least clearance of each unit:
      unit 1 (tractor): 0.60 m from the left edge at step 0
      unit 2 (first wagon): 0.50 m from the left edge at step 0
      unit 3 (second wagon): 0.50 m from the left edge at step 0
      unit 4 (last wagon): 0.50 m from the left edge at step 0
    """)
}

test "a cut is as deep over a fence with a point every 0.25 m as over a plain one" with scenarios {
  spacing = each(0.25, 30.0)
  last = (30.0 / spacing).to_int() else panic("it's finite")
  posts = List.filled_by(2 * last + 1, i => "[{30.0 - spacing * F64((i - last).abs())}, 0]")
  edges = Edges {
    left: "[{posts.join(", ")}]",
    right: "[[0, -8], [39, -8, 5], [39, 8, 5], [0, 8]]",
  }

  plan = plan_of("Stage truck round the end of the fence", stage_truck, edges)
  expect_middle(plan, 1, """
    Stage truck round the end of the fence
    NOT CLEAR: unit 2 (stage trailer) crosses the left edge at step 440.
    Tightest spot: unit 2 (stage trailer) is 2.13 m over the left edge at step 574, near (30.0, 0.0).
    Swing: the leader goes 2.57 m right of the middle at step 513, and 0.66 m left of the middle at step 388.
    Tightest turn: a radius of 5.20 m, where the leader's limit is 5.20 m.
    Least clearance of each unit:
      unit 1 (cab): 1.53 m over the right edge at step 479
      unit 2 (stage trailer): 2.13 m over the left edge at step 574
    """)
}
