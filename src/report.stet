// The report that's printed when every question has been answered.
import unicode
import ./book { Loop }
import ./catalog { Catalog }
import ./display
import ./dispute
import ./drift { Reduction }
import ./flags
import ./lengths { Tolerance }
import ./names { Names }
import ./network { Network }
import ./repeats { Finding }
import ./resting
import ./survey { Carried, Levelled, Obstacle, Station, Value }

pub fn render(
  known: Catalog,
  settled: Names,
  reduced: Network,
  findings: [Finding],
  tolerance: Tolerance,
  limit: Tolerance,
) -> Text {
  // Each section is made from the results that were given, and each loop has one, in order.
  claim before names_section(marks, matches) {
    identical(marks, known) and identical(matches, settled)
  }

  claim loop_section.calls.size == reduced.loops.size
  claim before loop_section(levelled, shown, reasons, _, _) {
    reduced.loops.get(loop_section.calls.size) == levelled
      and shown == flags.flagged_loops(reduced.loops, findings, limit)
      and reasons
        == limit_reason(levelled, limit)
          + check_reasons(levelled.run, known, settled, repeats.overruled_marks(findings))
          + origins_of(levelled, origin_lines(reduced.carried))
          + resting_line(
            resting.first_flagged(reduced, shown)[loop_section.calls.size],
            reduced.loops,
          )
  }

  claim findings.is_empty() or stations_section called
  claim before stations_section(marks, levelled, found, shown, under, given) {
    identical(levelled, reduced)
      and identical(marks, known)
      and found == findings
      and shown == flags.flagged_loops(reduced.loops, findings, limit)
      and under == resting.first_flagged(reduced, shown)
      and given == tolerance
  }

  flagged = flags.flagged_loops(reduced.loops, findings, limit)
  overruled = repeats.overruled_marks(findings)
  compared = Set.of(findings.map(finding => finding.values[0].station))
  origins = origin_lines(reduced.carried)
  under_loops = resting.first_flagged(reduced, flagged)
  var sections: List<Text> = [names_section(known, settled)]
  for at, levelled in reduced.loops {
    reasons = limit_reason(levelled, limit)
      + check_reasons(levelled.run, known, settled, overruled)
      + origins_of(levelled, origins)
      + resting_line(under_loops[at], reduced.loops)
    sections.push(loop_section(levelled, flagged, reasons, settled, compared))
  }

  if not findings.is_empty() {
    sections.push(stations_section(known, reduced, findings, flagged, under_loops, tolerance))
  }

  sections.join("\n")
}

fn names_section(known: Catalog, settled: Names) -> Text {
  claim before unicode.format_table(rows, _) {
    rows.size == settled.matches.size + 1 and every at, entry in settled.matches.entry_list() {
      rows[at + 1] is [written, mark, _] and written == entry.key and match entry.value {
        :exact(index) | :confirmed(index) =>
          index < known.marks.size and mark == known.marks[index].name
        :skipped => mark == ""
      }
    }
  }

  var rows: List<List<Text>> = [["Written as", "Mark", "Match"]]
  for name, found in settled.matches {
    rows.push(match found {
      :exact(index) => [name, known.marks[index].name, "exact"]
      :confirmed(index) => [name, known.marks[index].name, "confirmed"]
      :skipped => [name, "", "skipped"]
    })
  }

  "Names\n" + unicode.format_table(rows, [])
}

// `reasons` has the lines that go under the heading, if the loop was reduced. `compared` has the
// stations that have values.
fn loop_section(
  levelled: Levelled,
  flagged: Set<Text>,
  reasons: Str,
  settled: Names,
  compared: Set<Station>,
) -> Text {
  claim before display.line(heading) { heading.starts_with("Loop {levelled.run.name}: ") }
  claim before display.line(heading) {
    if levelled.outcome is :reduced(_) {
      heading.ends_with(
        if flagged.has(levelled.run.name) { " mm, FLAGGED for re-running" } else { " mm" }
      )
    }
  }

  claim (loop_table called) == (levelled.outcome is :reduced(_))
  claim before loop_table(shown, reduction) {
    shown == levelled and levelled.outcome is :reduced(found) and reduction == found
  }

  claim if levelled.outcome is :reduced(_) {
    last display.line returned heading
      and last loop_table returned rows
      and result == heading + reasons + rows
  }

  run = levelled.run
  match levelled.outcome {
    :not_reduced(obstacle) =>
      display.line("Loop {run.name}: not reduced, as {explain(obstacle, settled, compared)}")
    :reduced(reduction) => {
      misclosure = display.signed_millimetres(reduction.misclosure)
      flag = if flagged.has(run.name) { ", FLAGGED for re-running" } else { "" }
      display.line("Loop {run.name}: misclosure {misclosure} mm{flag}")
        + reasons
        + loop_table(levelled, reduction)
    }
  }
}

fn limit_reason(levelled: Levelled, limit: Tolerance) -> Text {
  claim (result != "") == flags.miscloses(levelled, limit)

  if flags.is_beyond_limit(levelled, limit) {
    display.line("Its misclosure is beyond the limit of {limit} mm.")
  } else {
    ""
  }
}

fn check_reasons(run: Loop, known: Catalog, settled: Names, overruled: Set<Station>) -> Text {
  survey.checked_marks(run, settled)
    .filter(at => overruled.has(:mark(at)))
    .map(at => {
      mark = known.marks[at]
      kind = if mark.height is none { "carried" } else { "catalog" }
      display.line("It was checked on \"{mark.name}\", whose {kind} height wasn't kept.")
    })
    .join("")
}

// Returns the line that says where each carried height came from. Many loops may share one.
fn origin_lines(carried: Map<Station, Carried>) -> Map<Station, Text> {
  Map.of_pairs(carried.map((mark, one) => {
    loops = display.numbered("loop", dispute.loops_of(one.values))
    (
      mark,
      display.line(
        "It stands on \"{one.values[0].name}\" at {one.height} m, carried from {loops}."
      ),
    )
  }))
}

fn origins_of(levelled: Levelled, origins: Map<Station, Text>) -> Text {
  levelled.stands_on.map(mark => origins[mark]).join("")
}

fn resting_line(first_flagged: Size?, loops: [Levelled]) -> Text {
  claim (result != "") == (first_flagged is not none)

  at = first_flagged else return ""
  display.line("It rests on flagged loop {loops[at].run.name}.")
}

fn explain(obstacle: Obstacle, settled: Names, compared: Set<Station>) -> Text {
  match obstacle {
    :skipped_check(check) => "its check on \"{check.station}\" (line {check.line}) was skipped"
    :no_known_height(check)
      if settled.mark_for(check.station) is some(at) and compared.has(:mark(at)) =>
        "no height can be carried to \"{check.station}\" (line {check.line})"
    :no_known_height(check) =>
      "the catalog has no height for \"{check.station}\" (line {check.line})"
    :too_large => "its readings add up to a height that's too large to hold"
  }
}

fn loop_table(levelled: Levelled, reduction: Reduction) -> Text {
  claim before unicode.format_table(rows, _) {
    rows.size == levelled.run.entries.size + 1 and every at, entry in levelled.run.entries {
      rows[at + 1] is [line, _, station, _, _, corrected]
        and line == "{entry.line}"
        and station == entry.station
        and reduction.points.get(at) is some(point)
        and corrected == "{point.corrected()}"
    }
  }

  var rows: List<List<Text>> = [["Line", "Time", "Station", "Reduced m", "Drift mm", "Corrected m"]]
  for index, entry in levelled.run.entries {
    point = reduction.points[index]
    rows.push([
      "{entry.line}",
      entry.time.text,
      entry.station,
      "{point.reduced}",
      display.signed_millimetres(point.correction),
      "{point.corrected()}",
    ])
  }

  unicode.format_table(rows, [:right, :left, :left, :right, :right, :right])
}

fn stations_section(
  known: Catalog,
  reduced: Network,
  findings: [Finding],
  flagged: Set<Text>,
  under_loops: [Size?],
  tolerance: Tolerance,
) -> Text {
  proved require resting.are_first_flagged(under_loops, reduced, flagged)
  claim before unicode.format_table(rows, _) {
    every at, finding in findings {
      rows.get(at + 1) is some([_, _, _, _, _, shown])
        and shown
          == result_of(finding)
            + warning(finding.sources(reduced.carried), reduced, flagged, under_loops)
    }
  }

  claim before unicode.format_table(rows, _) {
    rows.size == findings.size + 1 and every at, finding in findings {
      rows[at + 1] is [station, shown, ..]
        and station == match finding.values[0].station {
          :mark(_) => finding.values[0].name
          :unattached(_) => "{finding.values[0].name} (skipped)"
        }
        and if finding.height() is some(height) { shown == "{height}" } else { shown == "" }
    }
  }

  var rows: List<List<Text>> = [
    ["Station", "Height m", "Catalog m", "Values", "Spread mm", "Result"],
  ]
  for finding in findings {
    first = finding.values[0]
    mark = if first.station is :mark(index) { some(known.marks[index]) } else { none }
    rows.push([
      if mark is none { "{first.name} (skipped)" } else { first.name },
      if finding.height() is some(height) { "{height}" } else { "" },
      if mark?.height is some(height) { "{height}" } else { "" },
      "{finding.values.size}",
      display.millimetres(repeats.spread(finding.values)),
      result_of(finding) + flag_note(finding, reduced, flagged, under_loops),
    ])
  }

  "Stations, with a tolerance of {tolerance} mm\n"
    + unicode.format_table(rows, [:left, :right, :right, :right, :right])
}

fn result_of(finding: Finding) -> Text {
  match finding.verdict {
    :agreed if finding.values.any(one => one.is_carried()) => "carried"
    :agreed => if finding.values.size == 1 { "not repeated" } else { "agreed" }
    :decided(:keep(kept) | :overrule(kept)) => describe_kept(kept)
    :decided(:rerun(loops)) => "re-run {display.numbered("loop", loops)}"
  }
}

fn describe_kept(kept: Value) -> Text {
  source = kept.occupation else return "kept the catalog's height"
  if kept.is_carried() { "kept the carried height" } else { "kept line {source.line}" }
}

// Returns what a station's Result says of flagged loops, which is nothing if its height is sound.
pub fn flag_note(
  finding: Finding,
  reduced: Network,
  flagged: Set<Text>,
  under_loops: [Size?],
) -> Text {
  proved require resting.are_first_flagged(under_loops, reduced, flagged)
  claim (result != "") == is_under_flag(finding, reduced, flagged)

  warning(finding.sources(reduced.carried), reduced, flagged, under_loops)
}

// Whether a station's height comes from a flagged loop, or from one that rests on a flagged loop.
pub spec fn is_under_flag(finding: Finding, reduced: Network, flagged: Set<Text>) -> Bool {
  sights = finding.sources(reduced.carried)
  (any one in sights {
    one.occupation is some(source) and flagged.has(source.loop_name)
  })
    or any other in 0..reduced.loops.size {
      resting.rests_on_flagged(other, sights, reduced, flagged)
    }
}

// Says so if a height comes from a loop that's flagged, or else from one that rests on such a loop.
fn warning(sights: [Value], reduced: Network, flagged: Set<Text>, under_loops: [Size?]) -> Text {
  proved require resting.are_first_flagged(under_loops, reduced, flagged)
  spec is_from_flagged = any one in sights {
    one.occupation is some(source) and flagged.has(source.loop_name)
  }

  claim if is_from_flagged { result.starts_with(", from flagged ") }
  claim if not is_from_flagged {
    if any other in 0..reduced.loops.size {
      resting.rests_on_flagged(other, sights, reduced, flagged)
    } {
      any first, levelled in reduced.loops {
        result == ", resting on flagged loop {levelled.run.name}"
          and resting.rests_on_flagged(first, sights, reduced, flagged)
          and every other in 0..first {
            not resting.rests_on_flagged(other, sights, reduced, flagged)
          }
      }
    } else {
      result == ""
    }
  }

  flagged_sources = dispute.loops_of(sights).filter(name => flagged.has(name))
  if not flagged_sources.is_empty() {
    return ", from flagged {display.numbered("loop", flagged_sources)}"
  }

  at = resting.under_values(sights, under_loops) else return ""
  ", resting on flagged loop {reduced.loops[at].run.name}"
}
