// Saves a copy of the catalog with the report's heights filled in, for the next run.
import cli
import io
import ./catalog { Catalog, Mark }
import ./doubt
import ./flags
import ./lengths { Level, Tolerance }
import ./names { Names }
import ./network { Network }
import ./operator
import ./repeats { Finding }
import ./report
import ./resting

// `source` is the text that `known` was read from.
pub fn save(
  file: cli.File,
  source: Str,
  known: Catalog,
  settled: Names,
  reduced: Network,
  findings: [Finding],
  limit: Tolerance,
) {
  claim if succeeds { io.save_new returned _ }

  // What's written reads as a catalog, with the same marks in the same order. Each keeps its own
  // height, and a new height is the report's for that very mark.
  claim before io.save_new(_, bytes, _) {
    last catalog.parse(text) returned saved
      and bytes == text.bytes
      and saved.marks.size == known.marks.size
      and every at, mark in saved.marks {
        mark.name == known.marks[at].name
          and if known.marks[at].height is some(own) {
            mark.height == own
          } else if mark.height is some(height) {
            any finding in findings {
              gives(finding, at, height, findings, reduced, settled, limit)
            }
          }
      }
  }

  // No mark is left empty that could have had a height.
  claim before io.save_new(_, _, _) {
    last catalog.parse returned saved and every finding in findings {
      every at, mark in saved.marks {
        every height: Level {
          if gives(finding, at, height, findings, reduced, settled, limit) {
            mark.height is not none
          }
        }
      }
    }
  }

  heights = new_heights(known, settled, reduced, findings, limit)
  text = catalog.with_heights(source, heights) catch _ { panic("the catalog has been read") }

  // A slip here would spoil every later book, so the copy is read back as the next run would read
  // it.
  saved = catalog.parse(text) catch _ { panic("the copy is a catalog") }
  if saved.marks != filled_marks(known, heights) {
    panic("the copy has the right marks and heights")
  }

  io.save_new(file.path(), text)
  noun = if heights.size == 1 { "height" } else { "heights" }
  operator.say("Saved {heights.size} new {noun} to {file.setting()}.")
}

// Whether a row of the Stations table gives this height to the mark at `at`, with no flag or doubt
// on it.
spec fn gives(
  finding: Finding,
  at: Int,
  height: Level,
  findings: [Finding],
  reduced: Network,
  settled: Names,
  limit: Tolerance,
) -> Bool {
  finding.values[0].station is :mark(index)
    and index == at
    and finding.height() is some(reported)
    and reported.units == height.units
    and not report.is_under_flag(
      finding,
      reduced,
      flags.flagged_loops(reduced.loops, findings, limit),
    )
    and not doubt.is_doubtful(finding, findings, reduced, settled, limit)
}

fn filled_marks(known: Catalog, heights: Map<Size, Level>) -> List<Mark> {
  List.filled_by(known.marks.size, at => Mark {
    name: known.marks[at].name,
    height: known.marks[at].height else heights.get(at),
  })
}

// Returns the heights to save, by their marks' positions in the catalog. One with a flag or a doubt
// on it is left out, since the next run would take it as good.
fn new_heights(
  known: Catalog,
  settled: Names,
  reduced: Network,
  findings: [Finding],
  limit: Tolerance,
) -> Map<Size, Level> {
  claim every at, height in result {
    at < known.marks.size and known.marks[at].height is none and any finding in findings {
      gives(finding, at, height, findings, reduced, settled, limit)
    }
  }

  claim every finding in findings {
    every at, mark in known.marks {
      every height: Level {
        if mark.height is none and gives(finding, at, height, findings, reduced, settled, limit) {
          result.has(at)
        }
      }
    }
  }

  flagged = flags.flagged_loops(reduced.loops, findings, limit)
  under_loops = resting.first_flagged(reduced, flagged)
  doubts = doubt.reasons(findings, reduced, settled, limit)
  var heights = Map<Size, Level>()
  for row, finding in findings {
    :mark(at) = finding.values[0].station else continue
    height = finding.height() else continue
    mark = known.marks[at]
    if mark.height is not none { continue }
    note = report.flag_note(finding, reduced, flagged, under_loops)
    unsaved = "Didn't save the height of \"{mark.name}\""
    if not note.is_empty() {
      operator.say("{unsaved}{note}.")
      continue
    }

    level = Level.of(height) else {
      operator.say("{unsaved}, which is too large for a catalog.")
      continue
    }

    match doubts[row] {
      none => heights[at] = level
      some(:misclosed(line)) =>
        operator.say("{unsaved}, as loop {reduced.loops[line].run.name} miscloses on it.")
      some(:stands_on(other)) => operator.say(
        "{unsaved}, as it stands on \"{findings[other].values[0].name}\", which is in doubt."
      )
    }
  }

  heights
}
