// hairpin [--middle] PLAN [PICTURE]
//
// Exits with 0 if the route is clear, 1 if it isn't, 2 for a mistake in the command or the plan,
// and 3 if output was lost.
import cli
import io
import system
import ./outcome { Outcome, is_judged }
import ./picture/picture { picture }
import ./plan { Plan, read_plan }
import ./report { report }
import ./study { Study, study_plan }

// Drives a leader and its trailers round a bend, and says whether they stay inside its edges.
data Options {
  plan: cli.File,      // the train and the bend, in JSON
  picture: cli.File?,  // where to save the animated SVG
  middle: Bool,        // steer down the middle, and don't adjust the line
}

Options is cli.Cli { plan as "PLAN", picture as "PICTURE" }

// Each holds the message for the user.
type Failure = bad_input(Text) | lost_output(Text)

// Nothing but `save` writes a file, and it's always told which file the plan was read from.
claim never uses files except [files.read, save]
claim before save(_, _, plan) { last io.read(path, _) returned _ and path == plan }

// Returns whether the route is clear.
fn run(options: Options) -> Bool {
  claim before report(shown_plan, shown, _) { is_judged(shown, shown_plan.course) }
  claim before picture(shown_plan, shown, _) { is_judged(shown, shown_plan.course) }

  // There's one study, and it's of the plan that the command line names.
  claim study_plan.calls.size <= 1
  claim before study_plan(studied, keeps_to_middle) {
    keeps_to_middle == options.middle and last read_plan returned plan and identical(plan, studied)
  }

  claim before read_plan(text) {
    last io.read(path, _) returned source and path == options.plan.path() and source == text
  }

  // The report, the picture and the answer all come from that study.
  claim before report(plan, outcome, findings) { is_studied(plan, outcome, findings) }
  claim before picture(plan, outcome, findings) { is_studied(plan, outcome, findings) }
  claim before io.write_stdout(bytes) { last report returned text and bytes == text.bytes }
  claim before save(svg, target, plan) {
    last picture returned drawn
      and svg == drawn
      and plan == options.plan.path()
      and options.picture is some(file)
      and target == file.path()
  }

  claim if succeeds {
    io.write_stdout returned _ and (options.picture is none or save returned _)
  }

  claim if succeeds {
    last study_plan returned found and result == (found.outcome.verdict is :clear)
  }

  source = io.read(options.plan.path()) catch e { fail Failure.bad_input("{e}") }
  plan = read_plan(source) catch e { fail Failure.bad_input("{options.plan.text()}: {e.message}") }
  Study { outcome, findings } = study_plan(plan, options.middle)
  if options.picture is some(file) {
    save(picture(plan, outcome, findings), file.path(), options.plan.path())
  }

  io.write_stdout(report(plan, outcome, findings)) catch e {
    fail Failure.lost_output("the report is incomplete: {e}")
  }

  outcome.verdict is :clear
}

spec fn is_studied(plan: Plan, outcome: Outcome, findings: [Text]) -> Bool {
  last study_plan(studied, _) returned found
    and identical(studied, plan)
    and identical(found.outcome, outcome)
    and found.findings == findings
}

fn save(svg: Str, target: Path, plan: Path) {
  claim before io.save_or_print(out, _) {
    out is some(path) and io.is_same_file(plan, path) returned false
  }

  // A picture never replaces a file that has anything but a picture in it.
  claim before io.save_or_print(out, _) {
    out is some(path) and (is_stream(path) or was_seen_to_be_spare(path))
  }

  claim never uses files except [files.read, io.save_or_print]

  is_plan = io.is_same_file(plan, target) catch e { fail Failure.lost_output("{e}") }
  if is_plan {
    fail Failure.bad_input("{target}: the picture would overwrite the plan")
  }

  is_allowed = may_replace(target) catch e {
    fail Failure.bad_input("the picture would overwrite a file that can't be read: {e}")
  }

  if not is_allowed {
    fail Failure.bad_input("{target}: the picture would overwrite a file that isn't a picture")
  }

  io.save_or_print(target, add => add(svg)) catch e {
    fail Failure.lost_output("the picture wasn't saved: {e}")
  }
}

fn may_replace(path: Path) -> Bool {
  if is_stream(path) { return true }
  stat = io.stat(path) else return true
  stat.kind != :file or stat.size == 0 or io.open(path).read_exact(0, 4) == "<svg".bytes
}

// The latest look at the path found no file there, an empty one, or one that begins with `<svg`.
spec fn was_seen_to_be_spare(path: Path) -> Bool {
  last io.stat(seen) returned found and seen == path and match found {
    none => true
    some(stat) => stat.kind != :file
      or stat.size == 0
      or (last io.File.read_exact(file, at, _) returned some(start)
        and file.name == path.display()
        and at == 0
        and start == "<svg".bytes)
  }
}

// These are added to and never replaced, even if the shell has sent them to a file.
fn is_stream(path: Path) -> Bool {
  path.display() is "/dev/stdout" | "/dev/fd/1" | "/proc/self/fd/1"
    or path.display() is "/dev/stderr" | "/dev/fd/2" | "/proc/self/fd/2"
}

fn complain(exit_code: u8, message: Str) -> u8 {
  io.report(exit_code, "hairpin: {system.unquoted_line(message)}")
}

fn main() -> u8 {
  claim if run called {
    (result == 0) == (last run returned true) and (result == 1) == (last run returned false)
  }

  options = cli.read<Options>("hairpin") catch e { return cli.report(e) }
  is_clear = run(options) catch failure {
    return match failure {
      :bad_input(message) => complain(2, message)
      :lost_output(message) => complain(3, message)
    }
  }

  if is_clear { 0 } else { 1 }
}
