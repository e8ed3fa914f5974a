// Reads a printed report back, so that a test can ask for a line or a figure by its name.

// Each field has whole lines, with their labels.
pub data Report {
  title: Text,
  verdict: Text,
  tightest_spot: Text,
  swing: Text,
  tightest_turn: Text,
  margins: List<Text>,
  without_adjusting: Text?,
  obstacles: List<Text>,
}

// The test fails unless the findings come in the order of those fields.
pub fn read_report(text: Str) -> Report {
  (summary, clearances) = text.cut_text("Least clearance of each unit:\n")
  lines = summary.lines()
  report = Report {
    title: lines[0],
    verdict: lines[1],
    tightest_spot: labeled(lines, "Tightest spot: ")[0],
    swing: labeled(lines, "Swing: ")[0],
    tightest_turn: labeled(lines, "Tightest turn: ")[0],
    margins: labeled(lines, "Margin: "),
    without_adjusting: labeled(lines, "Without adjusting: ").first(),
    obstacles: labeled((clearances else panic("it lists the units")).lines(), "  obstacle "),
  }

  expect report.findings().join("\n") == lines[2..].join("\n")
  report
}

fn labeled(lines: [Str], label: Str) -> List<Text> {
  lines.filter(line => line.starts_with(label)).map(line => copy line)
}

// The lines that the picture has too.
pub fn Report.findings(self) -> List<Text> {
  var lines = [@tightest_spot, @swing, @tightest_turn] + @margins
  if @without_adjusting is some(line) { lines.push(line) }
  lines
}

// The clearance at the tightest spot, which is negative if the unit is over something.
pub fn Report.gap(self) -> F64 { clearance_in(@tightest_spot) }

pub fn Report.gap_from(self, obstacle: Str) -> F64 {
  line = @obstacles.first_where(each => each.contains(" ({obstacle}): "))
  clearance_in(line else panic("it lists the obstacle"))
}

pub data Swing { width: F64, side: Text }

pub fn Report.widest_swing(self) -> Swing {
  (width, side) = first_length(@swing)
  Swing { width, side }
}

pub fn clearance_in(line: Str) -> F64 {
  (length, word) = first_length(line)
  if word == "from" { length } else { -length }
}

// The line's first length in meters, and the word that follows it.
fn first_length(line: Str) -> (F64, Str) {
  (before, some(after)) = line.cut_text(" m ") else panic("the line has a length")
  (before.words().last()?.to_float() else panic("a length is a number"), after.cut(' ').0)
}
