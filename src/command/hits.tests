// Units that hit each other.
import server/scenarios { read_file, run_command }
import /src/main { expect_middle, run_for_report, with_plan }
import ./plans { Vehicles, corner, plan_of, round_a_fence, stage_truck }

fn short_drawbar() -> Text {
  units = `
    {"name": "tractor", "length": 3.8, "width": 2, "axle": 2.9, "hitch": 0.2},
    {"name": "wagon", "length": 4.5, "width": 2.2, "axle": 2.9, "drawbar": 0.3}
    `

  train = Vehicles { turn_radius: 4.2, units }
  plan_of("Short drawbar at the corner", train, corner(7), margin: 0.3)
}

test "a wagon that hits its tractor isn't clear, in the report or the picture" with scenarios {
  expect_middle(short_drawbar(), 1, """
    Short drawbar at the corner
    NOT CLEAR: unit 2 (wagon) hits unit 1 (tractor) at step 350.
    Tightest spot: unit 1 (tractor) is 1.30 m from the right edge at step 371, near (37.0, 7.8).
    Swing: the leader goes 0.60 m left of the middle at step 355, and 0.54 m right of the middle at step 401.
    Tightest turn: a radius of 4.20 m, where the leader's limit is 4.20 m.
    Least clearance of each unit:
      unit 1 (tractor): 1.30 m from the right edge at step 371
      unit 2 (wagon): 1.56 m from the left edge at step 404
    """)

  with_plan(short_drawbar(), () => {
    expect run_command("--middle plan.json out.svg").exit_code == 1
    svg = read_file("out.svg") else panic("it was saved")
    expect svg.contains(">unit 2 (wagon) hits unit 1 (tractor) at step 350.<")
    expect svg.contains("first offense: unit 2, step 350")
  })
}

test "adjusting keeps a wagon from hitting its tractor, and says what it avoided" with scenarios {
  set_time_limit(120s)
  with_plan(short_drawbar(), () => {
    report = run_for_report("plan.json", exit_code: 0)
    expect report.margins.is_empty()
    expect report.without_adjusting
      == "Without adjusting: steered down the middle, unit 2 (wagon) hits unit 1 (tractor)."
  })
}

// A turn round a fence, in lanes that are 7 m wide.
const fence_turn = round_a_fence("[[0, -7], [38, -7], [38, 7], [0, 7]]")

// What's found about a tractor that's steered down the middle of that turn, whatever it tows.
const tractor_at_the_fence = """
  Tightest spot: unit 1 (tractor) is 0.17 m from the right edge at step 442, near (30.2, 7.0).
  Swing: the leader goes 1.58 m right of the middle at step 461, and 0.58 m left of the middle at step 363.
  Tightest turn: a radius of 4.20 m, where the leader's limit is 4.20 m.
  Least clearance of each unit:
    unit 1 (tractor): 0.17 m from the right edge at step 442
  """

test "a unit may hit one that isn't its neighbor" with scenarios {
  units = `
    {"name": "tractor", "length": 3.8, "width": 2, "axle": 2.9, "hitch": 0.1},
    {"name": "front axle", "length": 0.6, "width": 1.2, "axle": 0.3, "drawbar": 0.9, "hitch": -0.3},
    {"name": "body", "length": 5, "width": 2.4, "axle": 4.2, "drawbar": -1.1}
    `

  train = Vehicles { turn_radius: 4.2, units }
  plan = plan_of("Wagon with a steering axle", train, fence_turn, margin: 0.1)
  expect_middle(plan, 1, """
    Wagon with a steering axle
    NOT CLEAR: unit 3 (body) hits unit 1 (tractor) at step 339.
    {tractor_at_the_fence}
      unit 2 (front axle): 1.41 m from the right edge at step 482
      unit 3 (body): 0.39 m from the right edge at step 486
    """)
}

test "a jackknife is named before a hit at the same step" with scenarios {
  units = `
    {"name": "tractor", "length": 3.8, "width": 2, "axle": 2.9, "hitch": 0.2},
    {"name": "wagon", "length": 4.5, "width": 2.2, "axle": 2.9, "drawbar": 0.3, "max_fold": 28.4}
    `

  train = Vehicles { turn_radius: 4.2, units }
  plan = plan_of("A jackknife and a hit at one step", train, fence_turn, margin: 0.3)
  expect_middle(plan, 1, """
    A jackknife and a hit at one step
    NOT CLEAR: unit 2 (wagon) jackknifes at step 355.
    {tractor_at_the_fence}
      unit 2 (wagon): 1.19 m from the right edge at step 483
    """)
}

test "bodies that touch when they're straight can't hit each other" with scenarios {
  units = `
    {"name": "tractor", "length": 3.8, "width": 2, "axle": 2.9, "hitch": 0},
    {"name": "wagon", "length": 4.5, "width": 2.2, "axle": 2.9}
    `

  train = Vehicles { turn_radius: 4.2, units }
  plan = plan_of("Bodies that touch when straight", train, fence_turn, margin: 0.1)
  expect_middle(plan, 0, """
    Bodies that touch when straight
    CLEAR: every unit stays inside the edges from step 0 to step 839.
    {tractor_at_the_fence}
      unit 2 (wagon): 0.99 m from the right edge at step 478
    """)
}

test "a semitrailer can't hit its cab" with scenarios {
  outside = "[[0, -16], [46, -16], [46, 16], [0, 16]]"
  plan = plan_of("A semitrailer over its cab", stage_truck, round_a_fence(outside))
  expect_middle(plan, 0, """
    A semitrailer over its cab
    CLEAR: every unit stays inside the edges from step 0 to step 1096.
    Tightest spot: unit 2 (stage trailer) is 3.03 m from the left edge at step 645, near (30.0, 0.0).
    Swing: the leader goes 0.61 m left of the middle at step 415, and 0.27 m right of the middle at step 623.
    Tightest turn: a radius of 5.20 m, where the leader's limit is 5.20 m.
    Least clearance of each unit:
      unit 1 (cab): 5.22 m from the right edge at step 427
      unit 2 (stage trailer): 3.03 m from the left edge at step 645
    """)
}
