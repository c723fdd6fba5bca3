// The report that's printed when every question has been answered.
import unicode
import ./catalog { Catalog }
import ./display
import ./drift { Reduction }
import ./lengths { Tolerance }
import ./names { Names }
import ./repeats { Finding }
import ./survey { Levelled, Obstacle }

pub fn render(
  known: Catalog,
  settled: Names,
  loops: [Levelled],
  findings: [Finding],
  tolerance: Tolerance,
) -> Text {
  var sections: List<Text> = [names_section(known, settled)]
  for levelled in loops { sections.push(loop_section(levelled)) }
  if not findings.is_empty() { sections.push(stations_section(known, findings, tolerance)) }
  sections.join("\n")
}

fn names_section(known: Catalog, settled: Names) -> Text {
  var rows: List<List<Text>> = [["Written as", "Mark", "Match"]]
  for name, found in settled.matches {
    rows.push(match found {
      :exact(index) => [name, known.marks[index].name, "exact"]
      :confirmed(index) => [name, known.marks[index].name, "confirmed"]
      :skipped => [name, "", "skipped"]
    })
  }

  "Names\n" + unicode.format_table(rows, [])
}

fn loop_section(levelled: Levelled) -> Text {
  run = levelled.run
  match levelled.outcome {
    :not_reduced(obstacle) => display.line("Loop {run.name}: not reduced, as {explain(obstacle)}")
    :reduced(reduction) => {
      misclosure = display.signed_millimetres(reduction.misclosure)
      display.line("Loop {run.name}: misclosure {misclosure} mm") + loop_table(levelled, reduction)
    }
  }
}

fn explain(obstacle: Obstacle) -> Text {
  match obstacle {
    :skipped_check(check) => "its check on \"{check.station}\" (line {check.line}) was skipped"
    :no_known_height(check) =>
      "the catalog has no height for \"{check.station}\" (line {check.line})"
    :too_large => "its readings add up to a height that's too large to hold"
  }
}

fn loop_table(levelled: Levelled, reduction: Reduction) -> Text {
  var rows: List<List<Text>> = [["Line", "Time", "Station", "Reduced m", "Drift mm", "Corrected m"]]
  for index, entry in levelled.run.entries {
    point = reduction.points[index]
    rows.push([
      "{entry.line}",
      entry.time.text,
      entry.station,
      "{point.reduced}",
      display.signed_millimetres(point.correction),
      "{point.corrected()}",
    ])
  }

  unicode.format_table(rows, [:right, :left, :left, :right, :right, :right])
}

fn stations_section(known: Catalog, findings: [Finding], tolerance: Tolerance) -> Text {
  var rows: List<List<Text>> = [
    ["Station", "Height m", "Catalog m", "Values", "Spread mm", "Result"],
  ]
  for finding in findings {
    first = finding.values[0]
    mark = if first.station is :mark(index) { some(known.marks[index]) } else { none }
    rows.push([
      if mark is none { "{first.name} (skipped)" } else { first.name },
      if finding.height() is some(height) { "{height}" } else { "" },
      if mark?.height is some(height) { "{height}" } else { "" },
      "{finding.values.size}",
      display.millimetres(repeats.spread(finding.values)),
      result_of(finding),
    ])
  }

  "Stations, with a tolerance of {tolerance} mm\n"
    + unicode.format_table(rows, [:left, :right, :right, :right, :right])
}

fn result_of(finding: Finding) -> Text {
  match finding.verdict {
    :agreed => if finding.values.size == 1 { "not repeated" } else { "agreed" }
    :disagreed => "disagreed"
  }
}
