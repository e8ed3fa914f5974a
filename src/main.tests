// These tests run the real main on a simulated machine.
import server/scenarios { CommandResult, read_file, read_file_bytes, run_command, write_file }
import ./command/plans {
  Edges, Vehicles, corner, easy_plan, farm_lane, hay_ride, lane, plan_of, quad_and_cart,
  round_a_fence, stage_truck, tractor_and_wagon, tractor_towing, wide_lane,
}
import ./command/reports { Report, read_report }

fn with_plan(plan: Str, scene: fn()) {
  scenarios.run(main, autostart: false, files: [("plan.json", plan)], scene)
}

// Runs the command, expects this exit code, and reads what it printed.
fn run_for_report(arguments: Str, exit_code: Int) -> Report {
  outcome = run_command(arguments)
  expect outcome.exit_code == exit_code
  read_report(outcome.stdout)
}

test "a clear route is reported, with exit code 0" with scenarios {
  expect_adjusted(easy_plan, 0, """
    Farm lane
    CLEAR: every unit stays inside the edges from step 0 to step 264.
    Tightest spot: unit 2 (cart) is 0.80 m from the left edge at step 0, near (-3.0, 3.0).
    Swing: none, as the leader keeps to the middle.
    Tightest turn: none, where the leader's limit is 4.00 m.
    Least clearance of each unit:
      unit 1 (quad): 0.90 m from the left edge at step 0
      unit 2 (cart): 0.80 m from the left edge at step 0
    """)
}

test "a route that isn't clear names the first offender, with exit code 1" with scenarios {
  with_plan(plan_of("Farm lane", quad_and_cart(cart_width: 3.5), farm_lane, margin: 0.1), () => {
    report = run_for_report("plan.json", exit_code: 1)
    expect report.verdict == "NOT CLEAR: unit 2 (cart) crosses the left edge at step 0."
  })
}

test "a name can't add a line to the report" with scenarios {
  with_plan(plan_of(`a\nCLEAR\u001b`, quad_and_cart(), farm_lane, margin: 0.1), () => {
    expect run_for_report("plan.json", exit_code: 0).title == "a CLEAR\u{fffd}"
  })
}

test "a missing or mistaken plan is refused, with exit code 2" with scenarios {
  train = Vehicles { ..quad_and_cart(), turn_radius: 0.0 }
  with_plan(plan_of("Farm lane", train, farm_lane, margin: 0.1), () => {
    expect run_command("plan.json") == CommandResult {
      exit_code: 2,
      stderr: "hairpin: plan.json: \"turn_radius\": must be from 0.2 to 10,000 meters\n",
    }

    expect run_command("x")
      == CommandResult { exit_code: 2, stderr: "hairpin: \"x\": no such file or folder\n" }
  })
}

test "the picture is saved, and carries the report's verdict" with scenarios {
  (width, verdict) = each((1.4, ">CLEAR<"), (3.5, ">NOT CLEAR<"))
  with_plan(plan_of("<Fish & chips>", quad_and_cart(width), farm_lane, margin: 0.1), () => {
    expect run_command("plan.json out.svg").stdout == run_command("plan.json").stdout
    svg = read_file("out.svg") else panic("it was saved")
    expect svg.starts_with("<svg ") and svg.contains(verdict)
    expect svg.contains("first offense: unit 2, step 0") == (verdict == ">NOT CLEAR<")
    expect svg.contains(
      if width == 1.4 { "tightest: 0.80 m to spare" } else { "tightest: 0.25 m over" }
    )
    expect svg.contains("<title>&lt;Fish &amp; chips&gt;</title>")
  })
}

test "the picture never replaces the plan" with scenarios {
  with_plan(easy_plan, () => {
    expect run_command("plan.json ./plan.json") == CommandResult {
      exit_code: 2,
      stderr: "hairpin: ./plan.json: the picture would overwrite the plan\n",
    }

    expect read_file("plan.json") == easy_plan
  })
}

test "nor another plan, as `hairpin *.json` would have it" with scenarios {
  sunday = plan_of("Sunday's route", quad_and_cart(), farm_lane, margin: 0.1)
  with_plan(easy_plan, () => {
    write_file("sunday.json", sunday)
    expect run_command("plan.json sunday.json") == CommandResult {
      exit_code: 2,
      stderr: "hairpin: sunday.json: the picture would overwrite a file that isn't a picture\n",
    }

    expect read_file("sunday.json") == sunday and read_file("plan.json") == easy_plan
  })
}

test "a file is replaced just if it's empty or begins as a picture does, whatever its name" (
  rest: List<u8>,
) with scenarios {
  set_time_limit(120s)
  name = each("route.svg", "notes")
  had = concat([each("", "<sv", "<svg", "<SVG", " <svg", "<?xml?><svg"), rest])
  with_plan(easy_plan, () => {
    write_file(name, had)
    outcome = run_command("plan.json {name}")
    if had.is_empty() or had.starts_with("<svg") {
      expect outcome == run_command("plan.json new.svg") and outcome.exit_code == 0
      expect read_file(name) == read_file("new.svg")
    } else {
      expect outcome.exit_code == 2 and outcome.stdout == "" and read_file_bytes(name) == had
      expect outcome.stderr.contains(name) and outcome.stderr.contains("overwrite")
    }
  })
}

test "a picture that can't be saved gives exit code 3" with scenarios {
  with_plan(easy_plan, () => {
    expect run_command("plan.json nowhere/out.svg").exit_code == 3
  })
}

test "the line is adjusted unless --middle is given, and the report says what that gained"
    with scenarios {
  set_time_limit(120s)
  bend = Edges { left: "[[0, 3], [8, 3], [8, 9]]", right: "[[0, 0], [11.4, 0], [11.4, 9]]" }
  with_plan(plan_of("Farm lane", quad_and_cart(), bend, margin: 0.1), () => {
    middle = run_for_report("--middle plan.json", exit_code: 1)
    adjusted = run_for_report("plan.json out.svg", exit_code: 0)
    expect middle.verdict.starts_with("NOT CLEAR: unit 2 (cart) crosses the left edge")
    expect middle.without_adjusting is none
    expect adjusted.without_adjusting is some(gain)
      and gain.starts_with("Without adjusting: steered down the middle, unit 2 (cart) gets 0.")

    // The findings are the adjusted run's, and the picture has the same ones.
    svg = read_file("out.svg") else panic("it was saved")
    expect adjusted.tightest_spot.contains(" m from the ")
    expect middle.tightest_spot.contains(" m over the ")
    expect adjusted.findings().all(line => svg.contains(">{line.replace("'", "&#39;")}</text>"))
  })
}

test "a route that's clear but short of its margin says so" with scenarios {
  set_time_limit(120s)
  with_plan(plan_of("Farm lane", quad_and_cart(), farm_lane, margin: 1.0), () => {
    report = run_for_report("plan.json", exit_code: 0)
    expect report.margins == ["Margin: this is less clearance than the 1.00 m that was asked for."]
  })
}

test "a route that has just its margin isn't said to be short of it" with scenarios {
  with_plan(plan_of("Farm lane", quad_and_cart(cart_width: 2.2), farm_lane, margin: 0.4), () => {
    report = run_for_report("plan.json", exit_code: 0)
    expect report.tightest_spot.contains("is 0.40 m from the") and report.margins.is_empty()
  })
}

// Down the middle, the plan gets just this report, and the exit code that goes with it.
fn expect_middle(plan: Str, exit_code: Int, report: Str) {
  with_plan(plan, () => {
    expect run_command("--middle plan.json") == CommandResult { exit_code, stdout: "{report}\n" }
  })
}

// With adjusting, the plan gets just this report and exit code.
fn expect_adjusted(plan: Str, exit_code: Int, report: Str) {
  with_plan(plan, () => {
    expect run_command("plan.json") == CommandResult { exit_code, stdout: "{report}\n" }
  })
}

fn short_drawbar() -> Text {
  units = `
    {"name": "tractor", "length": 3.8, "width": 2, "axle": 2.9, "hitch": 0.2},
    {"name": "wagon", "length": 4.5, "width": 2.2, "axle": 2.9, "drawbar": 0.3}
    `

  train = Vehicles { turn_radius: 4.2, units }
  plan_of("Short drawbar at the corner", train, corner(7), margin: 0.3)
}

test "a wagon that hits its tractor isn't clear, in the report or the picture" with scenarios {
  expect_middle(short_drawbar(), 1, """
    Short drawbar at the corner
    NOT CLEAR: unit 2 (wagon) hits unit 1 (tractor) at step 350.
    Tightest spot: unit 1 (tractor) is 1.30 m from the right edge at step 371, near (37.0, 7.8).
    Swing: the leader goes 0.60 m left of the middle at step 355, and 0.54 m right of the middle at step 401.
    Tightest turn: a radius of 4.20 m, where the leader's limit is 4.20 m.
    Least clearance of each unit:
      unit 1 (tractor): 1.30 m from the right edge at step 371
      unit 2 (wagon): 1.56 m from the left edge at step 404
    """)

  with_plan(short_drawbar(), () => {
    expect run_command("--middle plan.json out.svg").exit_code == 1
    svg = read_file("out.svg") else panic("it was saved")
    expect svg.contains(">unit 2 (wagon) hits unit 1 (tractor) at step 350.<")
    expect svg.contains("first offense: unit 2, step 350")
  })
}

test "adjusting finds a gentler line for that wagon, and says what it avoided" with scenarios {
  set_time_limit(120s)
  with_plan(short_drawbar(), () => {
    report = run_for_report("plan.json", exit_code: 0)
    expect report.margins.is_empty()
    expect report.without_adjusting
      == "Without adjusting: steered down the middle, unit 2 (wagon) hits unit 1 (tractor)."
  })
}

// A turn round a fence, in lanes that are 7 m wide.
const fence_turn = round_a_fence("[[0, -7], [38, -7], [38, 7], [0, 7]]")

// What's found about a tractor that's steered down the middle of that turn, whatever it tows.
const tractor_at_the_fence = """
  Tightest spot: unit 1 (tractor) is 0.17 m from the right edge at step 442, near (30.2, 7.0).
  Swing: the leader goes 1.58 m right of the middle at step 461, and 0.58 m left of the middle at step 363.
  Tightest turn: a radius of 4.20 m, where the leader's limit is 4.20 m.
  Least clearance of each unit:
    unit 1 (tractor): 0.17 m from the right edge at step 442
  """

test "a unit may hit one that isn't its neighbor" with scenarios {
  units = `
    {"name": "tractor", "length": 3.8, "width": 2, "axle": 2.9, "hitch": 0.1},
    {"name": "front axle", "length": 0.6, "width": 1.2, "axle": 0.3, "drawbar": 0.9, "hitch": -0.3},
    {"name": "body", "length": 5, "width": 2.4, "axle": 4.2, "drawbar": -1.1}
    `

  train = Vehicles { turn_radius: 4.2, units }
  plan = plan_of("Wagon with a steering axle", train, fence_turn, margin: 0.1)
  expect_middle(plan, 1, """
    Wagon with a steering axle
    NOT CLEAR: unit 3 (body) hits unit 1 (tractor) at step 339.
    {tractor_at_the_fence}
      unit 2 (front axle): 1.41 m from the right edge at step 482
      unit 3 (body): 0.39 m from the right edge at step 486
    """)
}

test "a jackknife is named before a hit at the same step" with scenarios {
  units = `
    {"name": "tractor", "length": 3.8, "width": 2, "axle": 2.9, "hitch": 0.2},
    {"name": "wagon", "length": 4.5, "width": 2.2, "axle": 2.9, "drawbar": 0.3, "max_fold": 28.4}
    `

  train = Vehicles { turn_radius: 4.2, units }
  plan = plan_of("A jackknife and a hit at one step", train, fence_turn, margin: 0.3)
  expect_middle(plan, 1, """
    A jackknife and a hit at one step
    NOT CLEAR: unit 2 (wagon) jackknifes at step 355.
    {tractor_at_the_fence}
      unit 2 (wagon): 1.19 m from the right edge at step 483
    """)
}

test "bodies that touch when they're straight can't hit each other" with scenarios {
  units = `
    {"name": "tractor", "length": 3.8, "width": 2, "axle": 2.9, "hitch": 0},
    {"name": "wagon", "length": 4.5, "width": 2.2, "axle": 2.9}
    `

  train = Vehicles { turn_radius: 4.2, units }
  plan = plan_of("Bodies that touch when straight", train, fence_turn, margin: 0.1)
  expect_middle(plan, 0, """
    Bodies that touch when straight
    CLEAR: every unit stays inside the edges from step 0 to step 839.
    {tractor_at_the_fence}
      unit 2 (wagon): 0.99 m from the right edge at step 478
    """)
}

test "nor can a semitrailer hit its cab" with scenarios {
  outside = "[[0, -16], [46, -16], [46, 16], [0, 16]]"
  plan = plan_of("A semitrailer over its cab", stage_truck, round_a_fence(outside))
  expect_middle(plan, 0, """
    A semitrailer over its cab
    CLEAR: every unit stays inside the edges from step 0 to step 1096.
    Tightest spot: unit 2 (stage trailer) is 3.03 m from the left edge at step 645, near (30.0, 0.0).
    Swing: the leader goes 0.61 m left of the middle at step 415, and 0.27 m right of the middle at step 623.
    Tightest turn: a radius of 5.20 m, where the leader's limit is 5.20 m.
    Least clearance of each unit:
      unit 1 (cab): 5.22 m from the right edge at step 427
      unit 2 (stage trailer): 3.03 m from the left edge at step 645
    """)
}

test "a 2 cm jog at either end of a straight lane costs little clearance" with scenarios {
  right = each("[[0, 0], [30, 0], [30.02, 0.02]]", "[[-0.02, 0.02], [0, 0], [30, 0]]")
  with_plan(plan_of("Jog", hay_ride, Edges { ..lane(30, 3.2), right }, margin: 0.3), () => {
    expect 0.45 <= run_for_report("plan.json", exit_code: 0).gap() <= 0.5
  })
}

test "and a nick that comes back into line costs none" with scenarios {
  (end, left, right) = each(
    ("end", "[[0, 3.2], [30, 3.2]]", "[[0, 0], [29.98, 0], [29.98, -0.02], [30, 0]]"),
    ("start", "[[0, 3.2], [0.02, 3.22], [0.02, 3.2], [30, 3.2]]", "[[0, 0], [30, 0]]"),
  )

  plan = plan_of("A nick at the {end} of the lane", hay_ride, Edges { left, right }, margin: 0.3)
  expect_middle(plan, 0, """
    A nick at the {end} of the lane
    CLEAR: every unit stays inside the edges from step 0 to step 536.
    Tightest spot: unit 2 (first wagon) is 0.50 m from the left edge at step 0, near (-5.3, 3.2).
    Swing: none, as the leader keeps to the middle.
    Tightest turn: none, where the leader's limit is 4.20 m.
    Least clearance of each unit:
      unit 1 (tractor): 0.60 m from the left edge at step 0
      unit 2 (first wagon): 0.50 m from the left edge at step 0
      unit 3 (second wagon): 0.50 m from the left edge at step 0
      unit 4 (last wagon): 0.50 m from the left edge at step 0
    """)
}

test "a cut is as deep over a fence with a point every 0.25 m as over a plain one" with scenarios {
  spacing = each(0.25, 30.0)
  last = (30.0 / spacing).to_int() else panic("it's finite")
  posts = List.filled_by(2 * last + 1, i => "[{30.0 - spacing * F64((i - last).abs())}, 0]")
  edges = Edges {
    left: "[{posts.join(", ")}]",
    right: "[[0, -8], [39, -8, 5], [39, 8, 5], [0, 8]]",
  }

  plan = plan_of("Stage truck round the end of the fence", stage_truck, edges)
  expect_middle(plan, 1, """
    Stage truck round the end of the fence
    NOT CLEAR: unit 2 (stage trailer) crosses the left edge at step 440.
    Tightest spot: unit 2 (stage trailer) is 2.13 m over the left edge at step 574, near (30.0, 0.0).
    Swing: the leader goes 2.57 m right of the middle at step 513, and 0.66 m left of the middle at step 388.
    Tightest turn: a radius of 5.20 m, where the leader's limit is 5.20 m.
    Least clearance of each unit:
      unit 1 (cab): 1.53 m over the right edge at step 479
      unit 2 (stage trailer): 2.13 m over the left edge at step 574
    """)
}

test "an outline that crosses itself is refused, by its place in the list" with scenarios {
  obstacles = `
    {"name": "post", "points": [[10, 7]], "radius": 0.1},
    {"name": "stall", "points": [[20, 6], [24, 8], [24, 6], [20, 8]]}
    `

  plan = plan_of("Crossed outline", tractor_and_wagon, wide_lane, obstacles: obstacles)
  with_plan(plan, () => {
    expect run_command("plan.json") == CommandResult {
      exit_code: 2,
      stderr: "hairpin: plan.json: \"obstacles[1]\": its outline crosses itself near (22.0, 7.0)\n",
    }
  })
}

test "an empty list of obstacles changes neither the report nor the picture" with scenarios {
  empty = plan_of("Farm lane", quad_and_cart(), farm_lane, margin: 0.1, obstacles: "")
  scenarios.run(
    main,
    autostart: false,
    files: [("plan.json", easy_plan), ("empty.json", empty)],
    () => {
      expect run_command("empty.json empty.svg") == run_command("plan.json plan.svg")
      expect read_file("empty.svg") is some(svg) and read_file("plan.svg") == svg
    },
  )
}

test "a clear route says that it misses every obstacle, and ends with each one's clearance"
    with scenarios {
  obstacles = `
    {"name": "lamp post", "points": [[20.08, 5.6]], "radius": 0.12},
    {"name": "oak", "points": [[35.08, -2]], "radius": 0.6}
    `

  plan = plan_of("Lamp post in the lane", tractor_and_wagon, wide_lane, obstacles: obstacles)
  expect_middle(plan, 0, """
    Lamp post in the lane
    CLEAR: every unit stays inside the edges and misses every obstacle from step 0 to step 616.
    Tightest spot: unit 2 (wagon) is 0.38 m from obstacle 1 (lamp post) at step 254, near (20.1, 5.5).
    Swing: none, as the leader keeps to the middle.
    Tightest turn: none, where the leader's limit is 4.20 m.
    Margin: this is less clearance than the 0.50 m that was asked for.
    Least clearance of each unit:
      unit 1 (tractor): 0.48 m from obstacle 1 (lamp post) at step 201
      unit 2 (wagon): 0.38 m from obstacle 1 (lamp post) at step 254
    Least clearance of each obstacle:
      obstacle 1 (lamp post): 0.38 m from unit 2 (wagon) at step 254
      obstacle 2 (oak): 4.30 m from unit 2 (wagon) at step 404
    """)
}

test "a bollard that's run over is named, and is as deep as the move that frees each unit"
    with scenarios {
  obstacles = `{"name": "bollard", "points": [[25.04, 4.32]], "radius": 0.12}`
  plan = plan_of("Bollard in the lane", tractor_and_wagon, wide_lane, obstacles: obstacles)
  expect_middle(plan, 1, """
    Bollard in the lane
    NOT CLEAR: unit 1 (tractor) hits obstacle 1 (bollard) at step 250.
    Tightest spot: unit 2 (wagon) is 0.90 m over obstacle 1 (bollard) at step 312, near (25.0, 4.2).
    Swing: none, as the leader keeps to the middle.
    Tightest turn: none, where the leader's limit is 4.20 m.
    Least clearance of each unit:
      unit 1 (tractor): 0.80 m over obstacle 1 (bollard) at step 258
      unit 2 (wagon): 0.90 m over obstacle 1 (bollard) at step 312
    Least clearance of each obstacle:
      obstacle 1 (bollard): 0.90 m under unit 2 (wagon) at step 312
    """)
}

test "of two barriers that are hit at once the lower is named, though the other is deeper"
    with scenarios {
  obstacles = `
    {"name": "gate", "points": [[30.04, 5.05], [30.04, 8.5]]},
    {"name": "hurdle", "points": [[30.04, 2.98], [30.04, -1]]}
    `

  plan = plan_of("Two barriers", tractor_and_wagon, wide_lane, obstacles: obstacles)
  expect_middle(plan, 1, """
    Two barriers
    NOT CLEAR: unit 2 (wagon) hits obstacle 1 (gate) at step 354.
    Tightest spot: unit 2 (wagon) is 0.08 m over obstacle 2 (hurdle) at step 355, near (30.0, 3.0).
    Swing: none, as the leader keeps to the middle.
    Tightest turn: none, where the leader's limit is 4.20 m.
    Least clearance of each unit:
      unit 1 (tractor): 0.02 m from obstacle 2 (hurdle) at step 301
      unit 2 (wagon): 0.08 m over obstacle 2 (hurdle) at step 355
    Least clearance of each obstacle:
      obstacle 1 (gate): 0.05 m under unit 2 (wagon) at step 354
      obstacle 2 (hurdle): 0.08 m under unit 2 (wagon) at step 355
    """)
}

test "a wagon cuts across a stall whose outline repeats its first point" with scenarios {
  obstacles = `{"name": "stall", "points": [[28, 5.9], [32, 5.9], [32, 11], [28, 11], [28, 5.9]]}`
  plan = plan_of("Stall at the corner", tractor_and_wagon, corner(8), obstacles: obstacles)
  expect_middle(plan, 1, """
    Stall at the corner
    NOT CLEAR: unit 2 (wagon) hits obstacle 1 (stall) at step 372.
    Tightest spot: unit 2 (wagon) is 1.24 m over obstacle 1 (stall) at step 417, near (32.0, 5.9).
    Swing: the leader goes 0.60 m left of the middle at step 360, and 0.46 m right of the middle at step 408.
    Tightest turn: a radius of 4.20 m, where the leader's limit is 4.20 m.
    Least clearance of each unit:
      unit 1 (tractor): 0.12 m from obstacle 1 (stall) at step 358
      unit 2 (wagon): 1.24 m over obstacle 1 (stall) at step 417
    Least clearance of each obstacle:
      obstacle 1 (stall): 1.24 m under unit 2 (wagon) at step 417
    """)
}

test "a train passes through the bay of a concave stand" with scenarios {
  obstacles = `
    {"name": "stand", "points": [[24, -1], [39, -1], [39, 16], [36.64, 16], [36.93, 1.2], [24, 0.6]],
     "radius": 0.2}
    `

  plan = plan_of("Stands round the corner", tractor_and_wagon, corner(8), margin: 0.3, obstacles)
  expect_middle(plan, 0, """
    Stands round the corner
    CLEAR: every unit stays inside the edges and misses every obstacle from step 0 to step 780.
    Tightest spot: unit 1 (tractor) is 0.51 m from obstacle 1 (stand) at step 376, near (36.6, 8.5).
    Swing: the leader goes 0.60 m left of the middle at step 360, and 0.46 m right of the middle at step 408.
    Tightest turn: a radius of 4.20 m, where the leader's limit is 4.20 m.
    Least clearance of each unit:
      unit 1 (tractor): 0.51 m from obstacle 1 (stand) at step 376
      unit 2 (wagon): 1.41 m from obstacle 1 (stand) at step 498
    Least clearance of each obstacle:
      obstacle 1 (stand): 0.51 m from unit 1 (tractor) at step 376
    """)
}

test "a train that starts inside an outline hits it" with scenarios {
  obstacles = `{"name": "marquee", "points": [[-14, 0.32], [-14, 9], [3, 9], [3, 1.33]]}`
  plan = plan_of("Marquee on the start", tractor_and_wagon, wide_lane, obstacles: obstacles)
  expect_middle(plan, 1, """
    Marquee on the start
    NOT CLEAR: unit 1 (tractor) hits obstacle 1 (marquee) at step 0.
    Tightest spot: unit 2 (wagon) is 4.52 m over obstacle 1 (marquee) at step 0, near (-9.5, 0.6).
    Swing: none, as the leader keeps to the middle.
    Tightest turn: none, where the leader's limit is 4.20 m.
    Least clearance of each unit:
      unit 1 (tractor): 4.07 m over obstacle 1 (marquee) at step 0
      unit 2 (wagon): 4.52 m over obstacle 1 (marquee) at step 0
    Least clearance of each obstacle:
      obstacle 1 (marquee): 4.52 m under unit 2 (wagon) at step 0
    """)
}

test "a line that has its margin from an obstacle isn't adjusted" with scenarios {
  obstacles = `{"name": "island", "points": [[15.08, 6.6], [25, 6.6]], "radius": 0.7}`
  plan = plan_of("Room enough", tractor_and_wagon, wide_lane, obstacles: obstacles)
  expect_adjusted(plan, 0, """
    Room enough
    CLEAR: every unit stays inside the edges and misses every obstacle from step 0 to step 616.
    Tightest spot: unit 2 (wagon) is 0.80 m from obstacle 1 (island) at step 204, near (15.1, 5.9).
    Swing: none, as the leader keeps to the middle.
    Tightest turn: none, where the leader's limit is 4.20 m.
    Least clearance of each unit:
      unit 1 (tractor): 0.90 m from obstacle 1 (island) at step 151
      unit 2 (wagon): 0.80 m from obstacle 1 (island) at step 204
    Least clearance of each obstacle:
      obstacle 1 (island): 0.80 m from unit 2 (wagon) at step 204
    """)
}

// The adjusted line is clear and has every margin, and `check` holds for its report.
fn expect_margin(plan: Str, check: fn(Report) -> Bool) {
  with_plan(plan, () => {
    report = run_for_report("plan.json", exit_code: 0)
    expect report.verdict.starts_with("CLEAR") and report.margins.is_empty()
    expect check(report)
  })
}

test "the leader steers round a bollard, even one that's right on the middle" with scenarios {
  set_time_limit(120s)
  at = each("[25.04, 4.32]", "[25, 4]")
  bollard = `{"name": "bollard", "radius": 0.12, "points": [` + at + "]}"
  plan = plan_of("Bollard", tractor_and_wagon, wide_lane, obstacles: bollard)
  expect_margin(plan, report => { at == "[25, 4]" or report.widest_swing().side == "right" })
}

test "it goes round the far side of an island if a van blocks the near one" with scenarios {
  set_time_limit(120s)
  obstacles = `
    {"name": "island", "points": [[25, 5], [45, 5]], "radius": 0.6},
    {"name": "van", "points": [[38, 0], [43, 0], [43, 2.4], [38, 2.4]]}
    `

  plan = plan_of("Island", hay_ride, lane(70, 9.0), margin: 0.3, obstacles)
  expect_margin(plan, report => report.widest_swing().side == "left")
}

test "it weaves between parked cars" with scenarios {
  set_time_limit(120s)
  obstacles = `
    {"name": "first car", "points": [[20, 0], [24.5, 0], [24.5, 2.2], [20, 2.2]]},
    {"name": "second car", "points": [[36, 3.8], [40.5, 3.8], [40.5, 6], [36, 6]]},
    {"name": "third car", "points": [[52, 0], [56.5, 0], [56.5, 2.2], [52, 2.2]]}
    `

  plan = plan_of("Cars", hay_ride, lane(80, 6.0), margin: 0.3, obstacles)
  expect_margin(plan, report => report.swing.contains("left") and report.swing.contains("right"))
}

test "it takes a corner that has a tree in it" with scenarios {
  set_time_limit(120s)
  tree = `{"name": "tree", "points": [[33, 7]], "radius": 0.5}`
  plan = plan_of("Tree", hay_ride, corner(10), margin: 0.3, obstacles: tree)
  expect_margin(plan, report => report.swing.starts_with("Swing: the leader goes"))
}

test "a kart with a wide turn gets round a post, whatever the lane's length" with scenarios {
  set_time_limit(120s)
  units = `{"name": "kart", "length": 1.8, "width": 0.8, "axle": 1.4}`
  obstacles = `{"name": "post", "points": [[10, 3]], "radius": 0.2}`
  kart = Vehicles { turn_radius: 8.0, units }
  plan = plan_of(none, kart, lane(each(25, 26, 29), 6.0), margin: 0.3, obstacles)
  expect_margin(plan, report => report.swing.starts_with("Swing: the leader goes 0.9"))
}

test "the hay ride turns round in a big empty yard" with scenarios {
  set_time_limit(120s)
  yard = "[[0, -5], [30, -5], [30, -40], [110, -40], [110, 40], [30, 40], [30, 5], [0, 5]]"
  expect_margin(plan_of("Yard", hay_ride, round_a_fence(yard), margin: 0.3), report => {
    report.swing.starts_with("Swing: the leader goes")
  })
}

test "a wide margin doesn't lose the way through a field gate" with scenarios {
  set_time_limit(120s)
  hedge = "[[0, 40], [60, 40], [60, 4], [60, 40], [120, 40]]"
  plan = plan_of("Field", hay_ride, Edges { ..lane(120, 40.0), left: hedge }, margin: 10.0)
  with_plan(plan, () => {
    report = run_for_report("plan.json", exit_code: 0)
    expect 0.8 <= report.gap() < 1.0
    expect report.margins == ["Margin: this is less clearance than the 10.00 m that was asked for."]
  })
}

// In the wide lane, it's 0.5 m from a wagon that keeps to the middle.
fn crowd(margin: F64) -> Text {
  """
    \{"name": "crowd", "points": [[20.03, 2.3], [32, 2.3]], "radius": 0.1, "margin": {margin}}
    """
}

test "an obstacle that lacks its own margin gets a line" with scenarios {
  plan = plan_of("Past the crowd", tractor_and_wagon, wide_lane, margin: 0.3, crowd(1.2))
  expect_middle(plan, 0, """
    Past the crowd
    CLEAR: every unit stays inside the edges and misses every obstacle from step 0 to step 616.
    Tightest spot: unit 2 (wagon) is 0.50 m from obstacle 1 (crowd) at step 254, near (20.1, 2.4).
    Swing: none, as the leader keeps to the middle.
    Tightest turn: none, where the leader's limit is 4.20 m.
    Margin: obstacle 1 (crowd) has 0.50 m, where 1.20 m was asked for.
    Least clearance of each unit:
      unit 1 (tractor): 0.60 m from obstacle 1 (crowd) at step 201
      unit 2 (wagon): 0.50 m from obstacle 1 (crowd) at step 254
    Least clearance of each obstacle:
      obstacle 1 (crowd): 0.50 m from unit 2 (wagon) at step 254
    """)
}

test "a line that has an obstacle's own margin to the centimeter isn't adjusted" with scenarios {
  obstacles = `
    {"name": "crowd", "points": [[20.03, 1.803], [32, 1.803]], "radius": 0.1, "margin": 1}
    `

  plan = plan_of("Just enough room", tractor_and_wagon, wide_lane, margin: 0.3, obstacles)
  expect_adjusted(plan, 0, """
    Just enough room
    CLEAR: every unit stays inside the edges and misses every obstacle from step 0 to step 616.
    Tightest spot: unit 2 (wagon) is 1.00 m from obstacle 1 (crowd) at step 254, near (20.1, 1.9).
    Swing: none, as the leader keeps to the middle.
    Tightest turn: none, where the leader's limit is 4.20 m.
    Least clearance of each unit:
      unit 1 (tractor): 1.10 m from obstacle 1 (crowd) at step 201
      unit 2 (wagon): 1.00 m from obstacle 1 (crowd) at step 254
    Least clearance of each obstacle:
      obstacle 1 (crowd): 1.00 m from unit 2 (wagon) at step 254
    """)
}

test "those lines come in order, after the one about the plan's margin" with scenarios {
  obstacles = `
    {"name": "stage", "points": [[38.03, 5.9], [44, 5.9], [44, 8], [38.03, 8]], "margin": 2},
    {"name": "oak", "points": [[30.03, 1]], "radius": 0.4, "margin": 1.25},
    {"name": "cone", "points": [[22.03, 5.35]]},
    {"name": "pram stand", "points": [[12.03, 2.62], [15, 2.62]], "margin": 0.6}
    `

  plan = plan_of("Four things in the lane", tractor_and_wagon, wide_lane, margin: 0.3, obstacles)
  expect_middle(plan, 0, """
    Four things in the lane
    CLEAR: every unit stays inside the edges and misses every obstacle from step 0 to step 616.
    Tightest spot: unit 2 (wagon) is 0.25 m from obstacle 3 (cone) at step 274, near (22.0, 5.4).
    Swing: none, as the leader keeps to the middle.
    Tightest turn: none, where the leader's limit is 4.20 m.
    Margin: this is less clearance than the 0.30 m that was asked for.
    Margin: obstacle 1 (stage) has 0.80 m, where 2.00 m was asked for.
    Margin: obstacle 4 (pram stand) has 0.28 m, where 0.60 m was asked for.
    Least clearance of each unit:
      unit 1 (tractor): 0.35 m from obstacle 3 (cone) at step 221
      unit 2 (wagon): 0.25 m from obstacle 3 (cone) at step 274
    Least clearance of each obstacle:
      obstacle 1 (stage): 0.80 m from unit 2 (wagon) at step 434
      obstacle 2 (oak): 1.50 m from unit 2 (wagon) at step 354
      obstacle 3 (cone): 0.25 m from unit 2 (wagon) at step 274
      obstacle 4 (pram stand): 0.28 m from unit 2 (wagon) at step 174
    """)
}

test "a margin that's no more than the plan's gets no line" with scenarios {
  obstacles = `
    {"name": "cone", "points": [[15.03, 2.7]], "margin": 0.1},
    {"name": "bin", "points": [[30.03, 5.35]], "margin": 0.3}
    `

  plan = plan_of("No more than the plan asks", tractor_and_wagon, wide_lane, margin: 0.3, obstacles)
  expect_middle(plan, 0, """
    No more than the plan asks
    CLEAR: every unit stays inside the edges and misses every obstacle from step 0 to step 616.
    Tightest spot: unit 2 (wagon) is 0.20 m from obstacle 1 (cone) at step 204, near (15.0, 2.7).
    Swing: none, as the leader keeps to the middle.
    Tightest turn: none, where the leader's limit is 4.20 m.
    Margin: this is less clearance than the 0.30 m that was asked for.
    Least clearance of each unit:
      unit 1 (tractor): 0.30 m from obstacle 1 (cone) at step 151
      unit 2 (wagon): 0.20 m from obstacle 1 (cone) at step 204
    Least clearance of each obstacle:
      obstacle 1 (cone): 0.20 m from unit 2 (wagon) at step 204
      obstacle 2 (bin): 0.25 m from unit 2 (wagon) at step 354
    """)
}

test "nor does any on a route that isn't clear" with scenarios {
  obstacles = `
    {"name": "crowd", "points": [[20.03, 2.3], [32, 2.3]], "radius": 0.1, "margin": 1.2},
    {"name": "bollard", "points": [[40.03, 5]], "radius": 0.1, "margin": 1}
    `

  plan = plan_of("Blocked by a bollard", tractor_and_wagon, wide_lane, margin: 0.3, obstacles)
  expect_middle(plan, 1, """
    Blocked by a bollard
    NOT CLEAR: unit 1 (tractor) hits obstacle 2 (bollard) at step 400.
    Tightest spot: unit 2 (wagon) is 0.20 m over obstacle 2 (bollard) at step 455, near (40.0, 4.9).
    Swing: none, as the leader keeps to the middle.
    Tightest turn: none, where the leader's limit is 4.20 m.
    Least clearance of each unit:
      unit 1 (tractor): 0.10 m over obstacle 2 (bollard) at step 401
      unit 2 (wagon): 0.20 m over obstacle 2 (bollard) at step 455
    Least clearance of each obstacle:
      obstacle 1 (crowd): 0.50 m from unit 2 (wagon) at step 254
      obstacle 2 (bollard): 0.20 m under unit 2 (wagon) at step 455
    """)
}

test "of two posts that are as near as each other, only the one that asks for more gets a line"
    with scenarios {
  obstacles = `
    {"name": "far post", "points": [[35.03, 2.2]], "margin": 0.7},
    {"name": "near post", "points": [[15.03, 5.8]], "margin": 0.71}
    `

  plan =
    plan_of("Two posts as near as each other", tractor_and_wagon, wide_lane, margin: 0.3, obstacles)
  expect_middle(plan, 0, """
    Two posts as near as each other
    CLEAR: every unit stays inside the edges and misses every obstacle from step 0 to step 616.
    Tightest spot: unit 2 (wagon) is 0.70 m from obstacle 1 (far post) at step 404, near (35.0, 2.2).
    Swing: none, as the leader keeps to the middle.
    Tightest turn: none, where the leader's limit is 4.20 m.
    Margin: obstacle 2 (near post) has 0.70 m, where 0.71 m was asked for.
    Least clearance of each unit:
      unit 1 (tractor): 0.80 m from obstacle 1 (far post) at step 351
      unit 2 (wagon): 0.70 m from obstacle 1 (far post) at step 404
    Least clearance of each obstacle:
      obstacle 1 (far post): 0.70 m from unit 2 (wagon) at step 404
      obstacle 2 (near post): 0.70 m from unit 2 (wagon) at step 204
    """)
}

test "an obstacle's margin that's out of range is refused, by its place in the list"
    with scenarios {
  second = `{"name": "crowd", "points": [[20.03, 7], [32, 7]], "radius": 0.1, "margin": -0.1}`
  (obstacles, index) = each(("{crowd(1.2)}, {second}", 1), (crowd(100.5), 0))
  plan = plan_of("Bad margin", tractor_and_wagon, wide_lane, margin: 0.3, obstacles)
  with_plan(plan, () => {
    expect run_command("plan.json") == CommandResult {
      exit_code: 2,
      stderr: "hairpin: plan.json: \"obstacles[{index}].margin\": must be from 0 to 100 meters\n",
    }
  })
}

test "the picture shows an obstacle's line with its other findings" with scenarios {
  plan = plan_of("Past the crowd", tractor_and_wagon, wide_lane, margin: 0.3, crowd(1.2))
  with_plan(plan, () => {
    expect run_command("--middle plan.json out.svg").exit_code == 0
    expect read_file("out.svg") is some(svg)
      and svg.contains(">Margin: obstacle 1 (crowd) has 0.50 m, where 1.20 m was asked for.</text>")
  })
}

test "a margin that's no more than the plan's changes neither the report nor the picture"
    with scenarios {
  set_time_limit(120s)
  bollard = `"name": "bollard", "points": [[25.04, 4.32]]`
  asking = "{bollard}, \"margin\": {each(0.1, 0.304)}"
  plain = plan_of("Bollard", tractor_and_wagon, wide_lane, margin: 0.3, obstacles: "\{{bollard}}")
  modest = plan_of("Bollard", tractor_and_wagon, wide_lane, margin: 0.3, obstacles: "\{{asking}}")
  scenarios.run(main, autostart: false, files: [("a.json", plain), ("b.json", modest)], () => {
    expect run_command("a.json a.svg") == run_command("b.json b.svg")
    expect read_file("a.svg") is some(svg) and read_file("b.svg") == svg
  })
}

test "the leader swings away from a crowd, though the middle has the plan's margin" with scenarios {
  set_time_limit(120s)
  plan = plan_of("Past the crowd", tractor_and_wagon, wide_lane, margin: 0.3, crowd(1.2))
  expect_margin(plan, report => {
    report.widest_swing().side == "left" and report.widest_swing().width < 1.2
  })
}

test "the oak and the stalls in the market get their own margins" with scenarios {
  set_time_limit(120s)
  obstacles = `
    {"name": "island", "points": [[14, 5], [28, 5]], "radius": 0.6},
    {"name": "van", "points": [[22, 0], [27, 0], [27, 2.4], [22, 2.4]]},
    {"name": "oak", "points": [[47, 6]], "radius": 0.5, "margin": 0.8},
    {"name": "stalls", "margin": 1,
     "points": [[54, 20], [54, 29], [49.5, 29], [49.5, 26.5], [52, 26.5], [52, 20]]}
    `

  market = Edges { left: "[[0, 9], [44, 9, 3], [44, 36]]", right: "[[0, 0], [54, 0, 6], [54, 36]]" }
  train = tractor_towing(["first wagon", "last wagon"])
  plan = plan_of("Hay ride through the market", train, market, margin: 0.3, obstacles)
  expect_margin(plan, report => report.swing.starts_with("Swing: the leader goes"))
}

test "a stall's own margin sends the train round its other side" with scenarios {
  set_time_limit(120s)
  (margin, side) = each((`, "margin": 1.5`, "left"), ("", "right"))
  stall = `{"name": "stall", "points": [[30, 5.2], [36, 5.2]], "radius": 0.3` + margin + "}"
  van = `{"name": "van", "points": [[29, 0], [37, 0], [37, 1.6], [29, 1.6]]}`
  plan = plan_of("Stall", hay_ride, lane(70, 10.0), margin: 0.3, obstacles: "{stall}, {van}")
  expect_margin(plan, report => report.widest_swing().side == side)
}

test "a margin that adjusting can't reach is reported before what it gained" with scenarios {
  set_time_limit(120s)
  plan = plan_of("Big crowd", tractor_and_wagon, wide_lane, margin: 0.3, crowd(5.0))
  with_plan(plan, () => {
    report = run_for_report("plan.json", exit_code: 0)
    has = report.gap_from("crowd").to_fixed(2)
    expect report.margins == ["Margin: obstacle 1 (crowd) has {has} m, where 5.00 m was asked for."]
    expect report.without_adjusting is not none

    // The wagon keeps the middle's 0.5 m from the left edge, which leaves 2.9 m at most.
    expect 2.88 <= report.gap_from("crowd") <= 2.9
  })
}

test "a crowd doesn't take the plan's margin from a post, though a gate lacks it" with scenarios {
  set_time_limit(300s)
  obstacles = `
    {"name": "crowd", "points": [[40, 2.4], [52, 2.4]], "margin": 1.2},
    {"name": "post", "points": [[46, 5.6]]},
    {"name": "right gate", "points": [[100, 0], [100, 2.85]]},
    {"name": "left gate", "points": [[100, 8], [100, 5.15]]}
    `

  with_plan(plan_of("Crowd and gate", hay_ride, lane(110, 8.0), margin: 0.3, obstacles), () => {
    report = run_for_report("plan.json", exit_code: 0)
    expect report.gap_from("crowd") >= 0.5 and report.gap_from("post") >= 0.3
    expect report.gap_from("right gate") == 0.05 and report.gap_from("left gate") == 0.05
  })
}

test "in an even lane, the line stays in the middle and the crowd's margin is missed"
    with scenarios {
  set_time_limit(120s)
  on_kerb = `{"name": "crowd", "points": [[20.03, 0], [32, 0]], "margin": 1.2}`
  plan =
    plan_of("A crowd along an even lane", tractor_and_wagon, lane(50, 4.0), margin: 0.3, on_kerb)
  expect_adjusted(plan, 0, """
    A crowd along an even lane
    CLEAR: every unit stays inside the edges and misses every obstacle from step 0 to step 616.
    Tightest spot: unit 2 (wagon) is 0.90 m from the left edge at step 0, near (-5.3, 4.0).
    Swing: none, as the leader keeps to the middle.
    Tightest turn: none, where the leader's limit is 4.20 m.
    Margin: obstacle 1 (crowd) has 0.90 m, where 1.20 m was asked for.
    Least clearance of each unit:
      unit 1 (tractor): 1.00 m from the left edge at step 0
      unit 2 (wagon): 0.90 m from the left edge at step 0
    Least clearance of each obstacle:
      obstacle 1 (crowd): 0.90 m from unit 2 (wagon) at step 254
    """)
}
