// Saving the picture, and which files that may replace.
import server/scenarios {
  CommandResult, main_host, read_file, read_file_bytes, run_command, write_file,
}
import /src/main { with_plan }
import ./plans { easy_plan, farm_lane, lane, plan_of, quad_and_cart, tractor_and_wagon }

test "the picture is saved, and carries the report's verdict" with scenarios {
  (width, verdict) = each((1.4, ">CLEAR<"), (3.5, ">NOT CLEAR<"))
  with_plan(plan_of("<Fish & chips>", quad_and_cart(width), farm_lane, margin: 0.1), () => {
    expect run_command("plan.json out.svg").stdout == run_command("plan.json").stdout
    svg = read_file("out.svg") else panic("it was saved")
    expect svg.starts_with("<svg ") and svg.contains(verdict)
    expect svg.contains("first offense: unit 2, step 0") == (verdict == ">NOT CLEAR<")
    expect svg.contains(
      if width == 1.4 { "tightest: 0.80 m to spare" } else { "tightest: 0.25 m over" }
    )
    expect svg.contains("<title>&lt;Fish &amp; chips&gt;</title>")
  })
}

test "the picture never replaces the plan" with scenarios {
  with_plan(easy_plan, () => {
    expect run_command("plan.json ./plan.json") == CommandResult {
      exit_code: 2,
      stderr: "hairpin: ./plan.json: the picture would overwrite the plan\n",
    }

    expect read_file("plan.json") == easy_plan
  })
}

test "the picture never replaces another plan, as `hairpin *.json` would have it" with scenarios {
  sunday = plan_of("Sunday's route", quad_and_cart(), farm_lane, margin: 0.1)
  with_plan(easy_plan, () => {
    write_file("sunday.json", sunday)
    expect run_command("plan.json sunday.json") == CommandResult {
      exit_code: 2,
      stderr: "hairpin: sunday.json: the picture would overwrite a file that isn't a picture\n",
    }

    expect read_file("sunday.json") == sunday and read_file("plan.json") == easy_plan
  })
}

test "a file is replaced just if it's empty or begins as a picture does, whatever its name" (
  rest: List<u8>,
) with scenarios {
  set_time_limit(120s)
  name = each("route.svg", "notes")
  had = concat([each("", "<sv", "<svg", "<SVG", " <svg", "<?xml?><svg"), rest])
  with_plan(easy_plan, () => {
    write_file(name, had)
    outcome = run_command("plan.json {name}")
    if had.is_empty() or had.starts_with("<svg") {
      expect outcome == run_command("plan.json new.svg") and outcome.exit_code == 0
      expect read_file(name) == read_file("new.svg")
    } else {
      expect outcome.exit_code == 2 and outcome.stdout == "" and read_file_bytes(name) == had
      expect outcome.stderr.contains(name) and outcome.stderr.contains("overwrite")
    }
  })
}

fn names_on_disk() -> List<Text> {
  main_host().edit_disk(disk => disk.files.keys() + disk.folders.keys())
}

test "a picture that can't be saved gives exit code 3, and creates no file or folder"
    with scenarios {
  with_plan(plan_of("No such folder", tractor_and_wagon, lane(20, 4.0)), () => {
    before = names_on_disk()
    outcome = run_command("plan.json nowhere/route.svg")
    expect outcome.exit_code == 3 and outcome.stdout == "" and outcome.stderr.contains("saved")
    expect names_on_disk() == before
  })
}
