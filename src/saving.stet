// Saves a copy of the catalog with the report's heights filled in, for the next run.
import cli
import io
import ./catalog { Catalog }
import ./lengths { Level }
import ./operator
import ./repeats { Finding }

// `source` is the text that `known` was read from.
pub fn save(file: cli.File, source: Str, known: Catalog, findings: [Finding]) {
  heights = new_heights(known, findings)
  text = catalog.with_heights(source, heights) catch _ { panic("the catalog has been read") }
  io.save_new(file.path(), text)
  noun = if heights.size == 1 { "height" } else { "heights" }
  operator.say("Saved {heights.size} new {noun} to {file.setting()}.")
}

// Returns the heights to save, by their marks' positions in the catalog.
fn new_heights(known: Catalog, findings: [Finding]) -> Map<Size, Level> {
  var heights = Map<Size, Level>()
  for finding in findings {
    :mark(at) = finding.values[0].station else continue
    height = finding.height() else continue
    mark = known.marks[at]
    if mark.height is not none { continue }
    if Level.of(height) is some(level) {
      heights[at] = level
    } else {
      operator.say("Didn't save the height of \"{mark.name}\", which is too large for a catalog.")
    }
  }

  heights
}
