// Saves a copy of the catalog with the report's heights filled in, for the next run.
import cli
import io
import ./catalog { Catalog, Mark }
import ./flags
import ./lengths { Level, Tolerance }
import ./network { Network }
import ./operator
import ./repeats { Finding }
import ./report
import ./resting

// `source` is the text that `known` was read from.
pub fn save(
  file: cli.File,
  source: Str,
  known: Catalog,
  reduced: Network,
  findings: [Finding],
  limit: Tolerance,
) {
  spec flagged = flags.flagged_loops(reduced.loops, findings, limit)
  claim if succeeds { io.save_new returned _ }

  // What's written reads as a catalog, with the same marks in the same order. Each keeps its own
  // height, and a new height is the report's for that very mark.
  claim before io.save_new(_, bytes, _) {
    last catalog.parse(text) returned saved
      and bytes == text.bytes
      and saved.marks.size == known.marks.size
      and every at, mark in saved.marks {
        mark.name == known.marks[at].name
          and if known.marks[at].height is some(own) {
            mark.height == own
          } else if mark.height is some(height) {
            any finding in findings { gives(finding, at, height, reduced, flagged) }
          }
      }
  }

  // No mark is left empty that could have had a height.
  claim before io.save_new(_, _, _) {
    last catalog.parse returned saved and every finding in findings {
      every at, mark in saved.marks {
        every height: Level {
          if gives(finding, at, height, reduced, flagged) { mark.height is not none }
        }
      }
    }
  }

  heights = new_heights(known, reduced, findings, limit)
  text = catalog.with_heights(source, heights) catch _ { panic("the catalog has been read") }

  // A slip here would spoil every later book, so the copy is read back as the next run would read
  // it.
  saved = catalog.parse(text) catch _ { panic("the copy is a catalog") }
  if saved.marks != filled_marks(known, heights) {
    panic("the copy has the right marks and heights")
  }

  io.save_new(file.path(), text)
  noun = if heights.size == 1 { "height" } else { "heights" }
  operator.say("Saved {heights.size} new {noun} to {file.setting()}.")
}

// Whether a row of the Stations table gives this height to the mark at `at`, with no doubt on it.
spec fn gives(
  finding: Finding,
  at: Int,
  height: Level,
  reduced: Network,
  flagged: Set<Text>,
) -> Bool {
  finding.values[0].station is :mark(index)
    and index == at
    and finding.height() is some(reported)
    and reported.units == height.units
    and not report.is_in_doubt(finding, reduced, flagged)
}

fn filled_marks(known: Catalog, heights: Map<Size, Level>) -> List<Mark> {
  List.filled_by(known.marks.size, at => Mark {
    name: known.marks[at].name,
    height: known.marks[at].height else heights.get(at),
  })
}

// Returns the heights to save, by their marks' positions in the catalog. One that's in doubt is
// left out, since the next run would take it as good.
fn new_heights(
  known: Catalog,
  reduced: Network,
  findings: [Finding],
  limit: Tolerance,
) -> Map<Size, Level> {
  spec doubted = flags.flagged_loops(reduced.loops, findings, limit)
  claim every at, height in result {
    at < known.marks.size
      and known.marks[at].height is none
      and any finding in findings { gives(finding, at, height, reduced, doubted) }
  }

  claim every finding in findings {
    every at, mark in known.marks {
      every height: Level {
        if mark.height is none and gives(finding, at, height, reduced, doubted) { result.has(at) }
      }
    }
  }

  flagged = flags.flagged_loops(reduced.loops, findings, limit)
  under_loops = resting.first_flagged(reduced, flagged)
  var heights = Map<Size, Level>()
  for finding in findings {
    :mark(at) = finding.values[0].station else continue
    height = finding.height() else continue
    mark = known.marks[at]
    if mark.height is not none { continue }
    note = report.flag_note(finding, reduced, flagged, under_loops)
    if not note.is_empty() {
      operator.say("Didn't save the height of \"{mark.name}\"{note}.")
    } else if Level.of(height) is some(level) {
      heights[at] = level
    } else {
      operator.say("Didn't save the height of \"{mark.name}\", which is too large for a catalog.")
    }
  }

  heights
}
