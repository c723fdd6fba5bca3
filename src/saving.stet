// Saves a copy of the catalog with the report's heights filled in, for the next run.
import cli
import io
import ./catalog { Catalog, Mark }
import ./flags
import ./lengths { Level, Tolerance }
import ./network { Network }
import ./operator
import ./repeats { Finding }
import ./report
import ./resting

// `source` is the text that `known` was read from.
pub fn save(
  file: cli.File,
  source: Str,
  known: Catalog,
  reduced: Network,
  findings: [Finding],
  limit: Tolerance,
) {
  heights = new_heights(known, reduced, findings, limit)
  text = catalog.with_heights(source, heights) catch _ { panic("the catalog has been read") }

  // A slip here would spoil every later book, so the copy is read back as the next run would read
  // it.
  saved = catalog.parse(text) catch _ { panic("the copy is a catalog") }
  if saved.marks != filled_marks(known, heights) {
    panic("the copy has the right marks and heights")
  }

  io.save_new(file.path(), text)
  noun = if heights.size == 1 { "height" } else { "heights" }
  operator.say("Saved {heights.size} new {noun} to {file.setting()}.")
}

fn filled_marks(known: Catalog, heights: Map<Size, Level>) -> List<Mark> {
  List.filled_by(known.marks.size, at => Mark {
    name: known.marks[at].name,
    height: known.marks[at].height else heights.get(at),
  })
}

// Returns the heights to save, by their marks' positions in the catalog. One that's in doubt is
// left out, since the next run would take it as good.
fn new_heights(
  known: Catalog,
  reduced: Network,
  findings: [Finding],
  limit: Tolerance,
) -> Map<Size, Level> {
  flagged = flags.flagged_loops(reduced.loops, findings, limit)
  under_loops = resting.first_flagged(reduced, flagged)
  var heights = Map<Size, Level>()
  for finding in findings {
    :mark(at) = finding.values[0].station else continue
    height = finding.height() else continue
    mark = known.marks[at]
    if mark.height is not none { continue }
    note = report.flag_note(finding, reduced, flagged, under_loops)
    if not note.is_empty() {
      operator.say("Didn't save the height of \"{mark.name}\"{note}.")
    } else if Level.of(height) is some(level) {
      heights[at] = level
    } else {
      operator.say("Didn't save the height of \"{mark.name}\", which is too large for a catalog.")
    }
  }

  heights
}
