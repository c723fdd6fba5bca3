// Saves a copy of the catalog with the report's heights filled in, for the next run.
import cli
import io
import ./catalog { Catalog, Mark }
import ./doubt
import ./lengths { Level }
import ./operator
import ./repeats { Finding }
import ./results { FlagNote, Results }

// The new heights, and those that are left out, in the order of the Stations table. A mark is given
// by its position in the catalog.
data Selection { heights: Map<Size, Level>, held_back: List<(Size, Objection)> }

// Why a height is left out. If several apply, the first of them is given.
type Objection = flagged(FlagNote) | too_large | doubtful(doubt.Reason)

// `source` is the text that the catalog was read from.
pub fn save(file: cli.File, source: Str, results: Results) {
  claim if succeeds { io.save_new returned _ }

  // What's written reads as a catalog, with the same marks in the same order. Each keeps its own
  // height, and a new height is the report's for that very mark.
  claim before io.save_new(_, bytes, _) {
    last catalog.parse(text) returned saved
      and bytes == text.bytes
      and saved.marks.size == results.catalog.marks.size
      and every at, mark in saved.marks {
        mark.name == results.catalog.marks[at].name
          and if results.catalog.marks[at].height is some(own) {
            mark.height == own
          } else if mark.height is some(height) {
            any finding in results.findings { gives(finding, at, height, results) }
          }
      }
  }

  // No mark is left empty that could have had a height.
  claim before io.save_new(_, _, _) {
    last catalog.parse returned saved and every finding in results.findings {
      every at, mark in saved.marks {
        every height: Level {
          if gives(finding, at, height, results) { mark.height is not none }
        }
      }
    }
  }

  Selection { heights, held_back } = select_heights(results)
  for (at, objection) in held_back {
    name = results.catalog.marks[at].name
    operator.say("Didn't save the height of \"{name}\", {describe_objection(objection, results)}.")
  }

  text = catalog.with_heights(source, heights) catch _ { panic("the catalog has been read") }

  // A slip here would spoil every later book, so the copy is read back as the next run would read
  // it.
  saved = catalog.parse(text) catch _ { panic("the copy is a catalog") }
  if saved.marks != filled_marks(results.catalog, heights) {
    panic("the copy has the right marks and heights")
  }

  io.save_new(file.path(), text)
  noun = if heights.size == 1 { "height" } else { "heights" }
  operator.say("Saved {heights.size} new {noun} to {file.setting()}.")
}

// Whether a row of the Stations table gives this height to the mark at `at`, with no flag or doubt
// on it.
spec fn gives(finding: Finding, at: Int, height: Level, results: Results) -> Bool {
  finding.values[0].station is :mark(index)
    and index == at
    and finding.height() is some(reported)
    and reported.units == height.units
    and not results.is_under_flag(finding)
    and not doubt.is_doubtful(finding, results)
}

fn filled_marks(catalog: Catalog, heights: Map<Size, Level>) -> List<Mark> {
  List.filled_by(catalog.marks.size, at => Mark {
    name: catalog.marks[at].name,
    height: catalog.marks[at].height else heights.get(at),
  })
}

// Picks the heights to save. One with a flag or a doubt on it is left out, since the next run would
// take it as good.
fn select_heights(results: Results) -> Selection {
  claim every at, height in result.heights {
    at < results.catalog.marks.size
      and results.catalog.marks[at].height is none
      and any finding in results.findings { gives(finding, at, height, results) }
  }

  claim every finding in results.findings {
    every at, mark in results.catalog.marks {
      every height: Level {
        if mark.height is none and gives(finding, at, height, results) { result.heights.has(at) }
      }
    }
  }

  doubts = doubt.reasons(results)
  var heights = Map<Size, Level>(), held_back = List<(Size, Objection)>()
  for row, finding in results.findings {
    :mark(at) = finding.values[0].station else continue
    height = finding.height() else continue
    if results.catalog.marks[at].height is not none { continue }
    if results.flag_note(finding) is some(note) {
      held_back.push((at, :flagged(note)))
      continue
    }

    level = Level.of(height) else {
      held_back.push((at, :too_large))
      continue
    }

    match doubts[row] {
      none => heights[at] = level
      some(reason) => held_back.push((at, :doubtful(reason)))
    }
  }

  Selection { heights, held_back }
}

fn describe_objection(objection: Objection, results: Results) -> Text {
  match objection {
    :flagged(note) => note.words()
    :too_large => "which is too large for a catalog"
    :doubtful(:misclosed(line)) => "as loop {results.network.loops[line].run.name} miscloses on it"
    :doubtful(:stands_on(row)) =>
      "as it stands on \"{results.findings[row].values[0].name}\", which is in doubt"
  }
}
