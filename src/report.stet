// The report that's printed when every question has been answered.
import unicode
import ./book { Loop }
import ./catalog { Catalog }
import ./display
import ./dispute
import ./drift { Reduction }
import ./flags
import ./lengths { Tolerance }
import ./names { Names }
import ./repeats { Finding }
import ./results { Results }
import ./survey { Carried, Levelled, Obstacle, Station, Value }

pub fn render(results: Results) -> Text {
  // Each section is made from the results that were given, and each loop has one, in order.
  claim before names_section(catalog, settled) {
    identical(catalog, results.catalog) and identical(settled, results.settled)
  }

  claim loop_section.calls.size == results.network.loops.size
  claim before loop_section(levelled, flagged, reasons, _, _) {
    results.network.loops.get(loop_section.calls.size) == levelled
      and flagged == results.flagged
      and reasons
        == limit_reason(levelled, results.limit)
          + check_reasons(levelled.run, results, repeats.overruled_marks(results.findings))
          + origins_of(levelled, origin_lines(results.network.carried))
          + resting_line(
            results.first_flagged_under(loop_section.calls.size),
            results.network.loops,
          )
  }

  claim results.findings.is_empty() or stations_section called
  claim before stations_section(shown) { identical(shown, results) }

  overruled = repeats.overruled_marks(results.findings)
  compared = Set.of(results.findings.map(finding => finding.values[0].station))
  origins = origin_lines(results.network.carried)
  var sections: List<Text> = [names_section(results.catalog, results.settled)]
  for at, levelled in results.network.loops {
    reasons = limit_reason(levelled, results.limit)
      + check_reasons(levelled.run, results, overruled)
      + origins_of(levelled, origins)
      + resting_line(results.first_flagged_under(at), results.network.loops)
    sections.push(loop_section(levelled, results.flagged, reasons, results.settled, compared))
  }

  if not results.findings.is_empty() { sections.push(stations_section(results)) }
  sections.join("\n")
}

fn names_section(catalog: Catalog, settled: Names) -> Text {
  claim before unicode.format_table(rows, _) {
    rows.size == settled.matches.size + 1 and every at, entry in settled.matches.entry_list() {
      rows[at + 1] is [written, mark, _] and written == entry.key and match entry.value {
        :exact(index) | :confirmed(index) =>
          index < catalog.marks.size and mark == catalog.marks[index].name
        :skipped => mark == ""
      }
    }
  }

  var rows: List<List<Text>> = [["Written as", "Mark", "Match"]]
  for name, found in settled.matches {
    rows.push(match found {
      :exact(index) => [name, catalog.marks[index].name, "exact"]
      :confirmed(index) => [name, catalog.marks[index].name, "confirmed"]
      :skipped => [name, "", "skipped"]
    })
  }

  "Names\n" + unicode.format_table(rows, [])
}

// `reasons` has the lines that go under the heading, if the loop was reduced. `compared` has the
// stations that have values.
fn loop_section(
  levelled: Levelled,
  flagged: Set<Text>,
  reasons: Str,
  settled: Names,
  compared: Set<Station>,
) -> Text {
  claim before display.line(heading) { heading.starts_with("Loop {levelled.run.name}: ") }
  claim before display.line(heading) {
    if levelled.outcome is :reduced(_) {
      heading.ends_with(
        if flagged.has(levelled.run.name) { " mm, FLAGGED for re-running" } else { " mm" }
      )
    }
  }

  claim (loop_table called) == (levelled.outcome is :reduced(_))
  claim before loop_table(shown, reduction) {
    shown == levelled and levelled.outcome is :reduced(found) and reduction == found
  }

  claim if levelled.outcome is :reduced(_) {
    last display.line returned heading
      and last loop_table returned rows
      and result == heading + reasons + rows
  }

  run = levelled.run
  match levelled.outcome {
    :not_reduced(obstacle) =>
      display.line("Loop {run.name}: not reduced, as {explain(obstacle, settled, compared)}")
    :reduced(reduction) => {
      misclosure = display.signed_millimetres(reduction.misclosure)
      flag = if flagged.has(run.name) { ", FLAGGED for re-running" } else { "" }
      display.line("Loop {run.name}: misclosure {misclosure} mm{flag}")
        + reasons
        + loop_table(levelled, reduction)
    }
  }
}

fn limit_reason(levelled: Levelled, limit: Tolerance) -> Text {
  claim (result != "") == flags.miscloses(levelled, limit)

  if flags.is_beyond_limit(levelled, limit) {
    display.line("Its misclosure is beyond the limit of {limit} mm.")
  } else {
    ""
  }
}

fn check_reasons(run: Loop, results: Results, overruled: Set<Station>) -> Text {
  survey.checked_marks(run, results.settled)
    .filter(at => overruled.has(:mark(at)))
    .map(at => {
      mark = results.catalog.marks[at]
      kind = if mark.height is none { "carried" } else { "catalog" }
      display.line("It was checked on \"{mark.name}\", whose {kind} height wasn't kept.")
    })
    .join("")
}

// Returns the line that says where each carried height came from. Many loops may share one.
fn origin_lines(carried: Map<Station, Carried>) -> Map<Station, Text> {
  Map.of_pairs(carried.map((mark, one) => {
    loops = display.numbered("loop", dispute.loops_of(one.values))
    (
      mark,
      display.line(
        "It stands on \"{one.values[0].name}\" at {one.height} m, carried from {loops}."
      ),
    )
  }))
}

fn origins_of(levelled: Levelled, origins: Map<Station, Text>) -> Text {
  levelled.stands_on.map(mark => origins[mark]).join("")
}

fn resting_line(first_flagged: Size?, loops: [Levelled]) -> Text {
  claim (result != "") == (first_flagged is not none)

  at = first_flagged else return ""
  display.line("It rests on flagged loop {loops[at].run.name}.")
}

fn explain(obstacle: Obstacle, settled: Names, compared: Set<Station>) -> Text {
  match obstacle {
    :skipped_check(check) => "its check on \"{check.station}\" (line {check.line}) was skipped"
    :no_known_height(check)
      if settled.mark_for(check.station) is some(at) and compared.has(:mark(at)) =>
        "no height can be carried to \"{check.station}\" (line {check.line})"
    :no_known_height(check) =>
      "the catalog has no height for \"{check.station}\" (line {check.line})"
    :too_large => "its readings add up to a height that's too large to hold"
  }
}

fn loop_table(levelled: Levelled, reduction: Reduction) -> Text {
  claim before unicode.format_table(rows, _) {
    rows.size == levelled.run.entries.size + 1 and every at, entry in levelled.run.entries {
      rows[at + 1] is [line, _, station, _, _, corrected]
        and line == "{entry.line}"
        and station == entry.station
        and reduction.points.get(at) is some(point)
        and corrected == "{point.corrected()}"
    }
  }

  var rows: List<List<Text>> = [["Line", "Time", "Station", "Reduced m", "Drift mm", "Corrected m"]]
  for index, entry in levelled.run.entries {
    point = reduction.points[index]
    rows.push([
      "{entry.line}",
      entry.time.text,
      entry.station,
      "{point.reduced}",
      display.signed_millimetres(point.correction),
      "{point.corrected()}",
    ])
  }

  unicode.format_table(rows, [:right, :left, :left, :right, :right, :right])
}

fn stations_section(results: Results) -> Text {
  claim before unicode.format_table(rows, _) {
    every at, finding in results.findings {
      rows.get(at + 1) is some([_, _, _, _, _, shown])
        and if results.flag_note(finding) is some(note) {
          shown == "{result_of(finding)}, {note.words()}"
        } else {
          shown == result_of(finding)
        }
    }
  }

  claim before unicode.format_table(rows, _) {
    rows.size == results.findings.size + 1 and every at, finding in results.findings {
      rows[at + 1] is [station, shown, ..]
        and station == match finding.values[0].station {
          :mark(_) => finding.values[0].name
          :unattached(_) => "{finding.values[0].name} (skipped)"
        }
        and if finding.height() is some(height) { shown == "{height}" } else { shown == "" }
    }
  }

  var rows: List<List<Text>> = [
    ["Station", "Height m", "Catalog m", "Values", "Spread mm", "Result"],
  ]
  for finding in results.findings {
    first = finding.values[0]
    mark = if first.station is :mark(index) { some(results.catalog.marks[index]) } else { none }
    outcome = result_of(finding)
    rows.push([
      if mark is none { "{first.name} (skipped)" } else { first.name },
      if finding.height() is some(height) { "{height}" } else { "" },
      if mark?.height is some(height) { "{height}" } else { "" },
      "{finding.values.size}",
      display.millimetres(repeats.spread(finding.values)),
      if results.flag_note(finding) is some(note) { "{outcome}, {note.words()}" } else { outcome },
    ])
  }

  "Stations, with a tolerance of {results.tolerance} mm\n"
    + unicode.format_table(rows, [:left, :right, :right, :right, :right])
}

fn result_of(finding: Finding) -> Text {
  match finding.verdict {
    :agreed if finding.values.any(one => one.is_carried()) => "carried"
    :agreed => if finding.values.size == 1 { "not repeated" } else { "agreed" }
    :decided(:keep(kept) | :overrule(kept)) => describe_kept(kept)
    :decided(:rerun(loops)) => "re-run {display.numbered("loop", loops)}"
  }
}

fn describe_kept(kept: Value) -> Text {
  source = kept.occupation else return "kept the catalog's height"
  if kept.is_carried() { "kept the carried height" } else { "kept line {source.line}" }
}
