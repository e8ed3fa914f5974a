// These tests run the real main on a simulated machine.
import server/scenarios { CommandResult, read_file, run_command }

// A straight lane that's 3 m wide.
const lane = """
  \{
    "title": "Farm lane",
    "turn_radius": 4,
    "margin": 0.1,
    "units": [
      \{"name": "quad", "length": 2, "width": 1.2, "axle": 1.5},
      \{"name": "cart", "length": 3, "width": 1.4, "axle": 1.5, "drawbar": 1}
    ],
    "left_edge": [[0, 3], [20, 3]],
    "right_edge": [[0, 0], [20, 0]]
  }
  """

fn with_plan(plan: Str, scene: fn()) {
  scenarios.run(main, autostart: false, files: [("plan.json", plan)], scene)
}

test "a clear route is reported, with exit code 0" with scenarios {
  expected = """
    Farm lane
    CLEAR: every unit stays inside the edges from step 0 to step 264.
    Tightest spot: unit 2 (cart) is 0.80 m from the left edge at step 0, near (-3.0, 3.0).
    Swing: none, as the leader keeps to the middle.
    Tightest turn: none, where the leader's limit is 4.00 m.
    Least clearance of each unit:
      unit 1 (quad): 0.90 m from the left edge at step 0
      unit 2 (cart): 0.80 m from the left edge at step 0

    """

  with_plan(lane, () => {
    expect run_command("plan.json") == CommandResult { stdout: expected }
  })
}

test "a route that isn't clear names the first offender, with exit code 1" with scenarios {
  with_plan(lane.replace(`"width": 1.4`, `"width": 3.5`), () => {
    outcome = run_command("plan.json")
    expect outcome.exit_code == 1
    expect outcome.stdout.lines()[1] == "NOT CLEAR: unit 2 (cart) crosses the left edge at step 0."
  })
}

test "a name can't add a line to the report" with scenarios {
  with_plan(lane.replace("Farm lane", `a\nCLEAR\u001b`), () => {
    expect run_command("plan.json").stdout.lines()[0] == "a CLEAR\u{fffd}"
  })
}

test "a missing or mistaken plan is refused, with exit code 2" with scenarios {
  with_plan(lane.replace(`"turn_radius": 4`, `"turn_radius": 0`), () => {
    expect run_command("plan.json") == CommandResult {
      exit_code: 2,
      stderr: "hairpin: plan.json: \"turn_radius\": must be from 0.2 to 10,000 meters\n",
    }

    expect run_command("x")
      == CommandResult { exit_code: 2, stderr: "hairpin: \"x\": no such file or folder\n" }
  })
}

test "the picture is saved, and carries the report's verdict" with scenarios {
  (width, verdict) = each(("1.4", ">CLEAR<"), ("3.5", ">NOT CLEAR<"))
  with_plan(lane.replace("1.4", width).replace("Farm lane", "<Fish & chips>"), () => {
    expect run_command("plan.json out.svg").stdout == run_command("plan.json").stdout
    svg = read_file("out.svg") else panic("it was saved")
    expect svg.starts_with("<svg ") and svg.contains(verdict)
    expect svg.contains("first offense: unit 2, step 0") == (verdict == ">NOT CLEAR<")
    expect svg.contains(
      if width == "1.4" { "tightest: 0.80 m to spare" } else { "tightest: 0.25 m over" }
    )
    expect svg.contains("<title>&lt;Fish &amp; chips&gt;</title>")
  })
}

test "the picture never replaces the plan" with scenarios {
  with_plan(lane, () => {
    expect run_command("plan.json ./plan.json")
      == CommandResult { exit_code: 2, stderr: "hairpin: the picture would overwrite the plan\n" }
    expect read_file("plan.json") == lane
  })
}

test "a picture that can't be saved gives exit code 3" with scenarios {
  with_plan(lane, () => {
    expect run_command("plan.json nowhere/out.svg").exit_code == 3
  })
}

test "the line is adjusted unless --middle is given, and the report says what that gained"
    with scenarios {
  set_time_limit(120s)
  corner = lane
    .replace("[[0, 3], [20, 3]]", "[[0, 3], [8, 3], [8, 9]]")
    .replace("[20, 0]", "[11.4, 0], [11.4, 9]")
  with_plan(corner, () => {
    middle = run_command("--middle plan.json")
    adjusted = run_command("plan.json out.svg")
    expect middle.exit_code == 1 and adjusted.exit_code == 0
    expect middle.stdout.lines()[1].starts_with("NOT CLEAR: unit 2 (cart) crosses the left edge")
    expect not middle.stdout.contains("Without adjusting")
    expect adjusted.stdout.contains(
      "Without adjusting: steered down the middle, unit 2 (cart) gets 0."
    )

    // The findings are the adjusted run's, and the picture has the same ones.
    findings = adjusted.stdout.lines()[2..6]
    svg = read_file("out.svg") else panic("it was saved")
    expect findings[0].contains(" m from the ")
      and middle.stdout.lines()[2].contains(" m over the ")
    expect findings.all(line => svg.contains(">{line.replace("'", "&#39;")}</text>"))
  })
}

test "a route that's clear but short of its margin says so" with scenarios {
  set_time_limit(120s)
  with_plan(lane.replace(`"margin": 0.1`, `"margin": 1`), () => {
    outcome = run_command("plan.json")
    expect outcome.exit_code == 0
    expect outcome.stdout.contains(
      "Margin: this is less clearance than the 1.00 m that was asked for."
    )
  })
}

test "a route that has just its margin isn't said to be short of it" with scenarios {
  with_plan(lane.replace("1.4", "2.2").replace(`"margin": 0.1`, `"margin": 0.4`), () => {
    report = run_command("plan.json").stdout
    expect report.contains("is 0.40 m from the") and not report.contains("Margin")
  })
}
