// Runs the real main on a simulated machine. The tests here cover its exit codes, and those in
// command/ cover the rest, with a file for each subject.
import server/scenarios { CommandResult, run_command }
import ./command/plans { Vehicles, easy_plan, farm_lane, plan_of, quad_and_cart }
import ./command/reports { Report, read_report }

pub fn with_plan(plan: Str, scene: fn()) {
  scenarios.run(main, autostart: false, files: [("plan.json", plan)], scene)
}

// Runs the command, expects this exit code, and reads what it printed.
pub fn run_for_report(arguments: Str, exit_code: Int) -> Report {
  outcome = run_command(arguments)
  expect outcome.exit_code == exit_code
  read_report(outcome.stdout)
}

// Down the middle, the plan gets just this report, and the exit code that goes with it.
pub fn expect_middle(plan: Str, exit_code: Int, report: Str) {
  with_plan(plan, () => {
    expect run_command("--middle plan.json") == CommandResult { exit_code, stdout: "{report}\n" }
  })
}

// With adjusting, the plan gets just this report and exit code.
pub fn expect_adjusted(plan: Str, exit_code: Int, report: Str) {
  with_plan(plan, () => {
    expect run_command("plan.json") == CommandResult { exit_code, stdout: "{report}\n" }
  })
}

// The adjusted line is clear and has every margin, and `check` holds for its report.
pub fn expect_margin(plan: Str, check: fn(Report) -> Bool) {
  with_plan(plan, () => {
    report = run_for_report("plan.json", exit_code: 0)
    expect report.verdict.starts_with("CLEAR") and report.margins.is_empty()
    expect check(report)
  })
}

test "a clear route is reported, with exit code 0" with scenarios {
  expect_adjusted(easy_plan, 0, """
    Farm lane
    CLEAR: every unit stays inside the edges from step 0 to step 264.
    Tightest spot: unit 2 (cart) is 0.80 m from the left edge at step 0, near (-3.0, 3.0).
    Swing: none, as the leader keeps to the middle.
    Tightest turn: none, where the leader's limit is 4.00 m.
    Least clearance of each unit:
      unit 1 (quad): 0.90 m from the left edge at step 0
      unit 2 (cart): 0.80 m from the left edge at step 0
    """)
}

test "a route that isn't clear names the first offender, with exit code 1" with scenarios {
  with_plan(plan_of("Farm lane", quad_and_cart(cart_width: 3.5), farm_lane, margin: 0.1), () => {
    report = run_for_report("plan.json", exit_code: 1)
    expect report.verdict == "NOT CLEAR: unit 2 (cart) crosses the left edge at step 0."
  })
}

test "a name can't add a line to the report" with scenarios {
  with_plan(plan_of(`a\nCLEAR\u001b`, quad_and_cart(), farm_lane, margin: 0.1), () => {
    expect run_for_report("plan.json", exit_code: 0).title == "a CLEAR\u{fffd}"
  })
}

test "a missing or mistaken plan is refused, with exit code 2" with scenarios {
  train = Vehicles { ..quad_and_cart(), turn_radius: 0.0 }
  with_plan(plan_of("Farm lane", train, farm_lane, margin: 0.1), () => {
    expect run_command("plan.json") == CommandResult {
      exit_code: 2,
      stderr: "hairpin: plan.json: \"turn_radius\": must be from 0.2 to 10,000 meters\n",
    }

    expect run_command("x")
      == CommandResult { exit_code: 2, stderr: "hairpin: \"x\": no such file or folder\n" }
  })
}
