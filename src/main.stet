// stationmatch CATALOG BOOK [--tolerance MM]
import cli
import io
import system
import ./book
import ./catalog
import ./lengths { Tolerance }
import ./names
import ./operator { NoAnswer }
import ./repeats
import ./report
import ./sheet { Mistake }
import ./survey

// Matches a field book's station names to the survey catalog, reduces its loops and compares
// repeats.
data Options {
  catalog_file: cli.File,    // CSV with the columns mark and height
  book_file: cli.File,       // CSV with loop, time, station, backsight, intermediate and foresight
  tolerance: Tolerance = 3,  // how far a station's values may differ, in millimetres
}

Options is cli.Cli {
  catalog_file as "CATALOG", book_file as "BOOK", tolerance as "-t --tolerance MM"
}

// Why there's no report. Each case holds the message for the operator.
type Failure = bad_input(Text) | lost_output(Text)

fn load<T: Owned>(file: cli.File, parse: fn(Str) -> T fails Mistake) -> T {
  text = io.read_text(file.path()) catch e { fail Failure.bad_input(e.unquoted()) }
  parse(text) catch e {
    fail Failure.bad_input("{file.setting()}: line {e.line}: {e.message}")
  }
}

// Returns whether the book is finished with, which is when every loop was reduced and every
// station has a height.
fn process(options: Options) -> Bool {
  known = load(options.catalog_file, text => catalog.parse(text))
  loops = load(options.book_file, text => book.parse(text))
  settled = names.settle(known, names.spellings(loops))
  levelled = loops.map(run => survey.level(run, known, settled))
  findings = repeats.compare(survey.occupations(levelled, known, settled), options.tolerance)
  io.write_stdout(report.render(known, settled, levelled, findings, options.tolerance)) catch e {
    fail Failure.lost_output("the report is incomplete: {e.unquoted()}")
  }

  levelled.all(one => one.outcome is :reduced(_)) and findings.all(one => one.height() is not none)
}

fn stop(exit_code: u8, message: Str) -> u8 {
  io.report(exit_code, "stationmatch: {system.unquoted_line(message)}")
}

fn main() -> u8 {
  options = cli.read<Options>("stationmatch") catch e { return cli.report(e) }
  is_finished = process(options) catch failure {
    return match failure {
      Failure(:bad_input(message)) => stop(2, message)
      Failure(:lost_output(message)) => stop(3, message)
      NoAnswer(e) => stop(3, "no report, as a question wasn't answered: {e.reason}")
    }
  }

  if is_finished { 0 } else { 1 }
}
