// stationmatch CATALOG BOOK [--tolerance MM] [--misclosure MM] [--save-catalog FILE]
import cli
import io
import system
import ./book
import ./catalog { Catalog }
import ./dispute
import ./flags
import ./lengths { Tolerance }
import ./names
import ./network { level_book }
import ./operator { NoAnswer }
import ./repeats
import ./report
import ./results { Results }
import ./saving
import ./sheet { Mistake }
import ./stations
import ./survey

// Matches a field book's station names to the survey catalog, reduces its loops and compares
// repeats.
data Options {
  catalog_file: cli.File,  // CSV with the columns mark and height
  book_file: cli.File,  // CSV with loop, time, station, backsight, intermediate and foresight
  tolerance: Tolerance = 3,  // how far a station's values may differ, in millimetres
  misclosure: Tolerance = 12,  // how far a loop may misclose, in millimetres
  // a new file for a copy of the catalog, with its empty heights filled in
  save_catalog: cli.File?,
}

Options is cli.Cli {
  catalog_file as "CATALOG",
  book_file as "BOOK",
  tolerance as "-t --tolerance MM",
  misclosure as "--misclosure MM",
  save_catalog as "--save-catalog FILE"
}

// There's no other way for a question to be asked, or for a name or a repeat to be settled.
claim never uses operator.ask except [names.settle, dispute.ask]
claim never uses dispute.ask except [repeats.compare]
claim never uses names.settle except [process]
claim never uses repeats.compare except [process]

// The only way to write a file is one that refuses a name that's taken.
claim never uses files except [files.read, io.save_new]
claim never uses io.save_new except [saving.save]
claim never uses saving.save except [process]

// Why there's no report, or no saved catalog. Each case holds the message for the operator.
type Failure = bad_input(Text) | lost_output(Text)

fn main() -> u8 {
  claim process.calls.size == if cli.read<Options> returned _ { 1 } else { 0 }
  claim before process(options) {
    last cli.read<Options> returned given and identical(options, given)
  }

  claim (result == 0) == (process returned true) or not process called
  claim if process returned false { result == 1 }

  options = cli.read<Options>("stationmatch") catch e { return cli.report(e) }
  is_finished = process(options) catch failure {
    return match failure {
      Failure(:bad_input(message)) => stop(2, message)
      Failure(:lost_output(message)) => stop(3, message)
      NoAnswer(e) => stop(3, "no report, as a question wasn't answered: {e.reason}")
    }
  }

  if is_finished { 0 } else { 1 }
}

// Takes a book from its files to its report, and returns whether it's finished with.
fn process(options: Options) -> Bool {
  // Each step is taken once, in order, and is given all that the steps before it found.
  claim names.settle.calls.size <= 1 and repeats.compare.calls.size <= 1
  claim before names.settle(marks, written) { are_from_files(marks, written) }
  claim before repeats.compare(_, _) { flags.warn_of_misclosures returned _ }
  claim before report.render(found) { is_levelled_book(found, options) and is_compared_book(found) }
  claim before io.write_stdout(bytes) { last report.render returned text and bytes == text.bytes }
  claim if succeeds { io.write_stdout returned _ }
  claim if succeeds { report.render returned _ and result == was_all_clear() }

  // A catalog is saved just when it's asked for, after the whole report, and from the same results.
  claim if succeeds {
    (saving.save returned _) == (options.save_catalog is not none)
  }

  claim before saving.save(_, _, found) { options.save_catalog is not none and was_reported(found) }

  if options.save_catalog is some(file) { refuse_if_taken(file) }
  (source, catalog) = load_catalog(options.catalog_file)
  loops = load(options.book_file, text => book.parse(text))

  settled = names.settle(catalog, names.spellings(loops))
  network = level_book(loops, catalog, settled, options.tolerance, options.misclosure)
  flags.warn_of_misclosures(network.loops, options.misclosure)
  findings = stations.compare_all(network, catalog, settled, options.tolerance)
  results = Results(catalog, settled, network, findings, options.tolerance, options.misclosure)

  print_report(results)
  if options.save_catalog is some(file) { save_catalog(file, source, results) }
  results.is_finished()
}

fn refuse_if_taken(file: cli.File) {
  // A name that can't be looked up can't be written either, and the save says so after the report.
  is_taken = io.exists(file.path()) catch _ { false }
  if is_taken { fail Failure.bad_input("{file.setting()}: already exists") }
}

fn load<T: Owned>(file: cli.File, parse: fn(Str) -> T fails Mistake) -> T {
  text = io.read_text(file.path()) catch e { fail Failure.bad_input(e.unquoted()) }
  parse(text) catch e {
    fail Failure.bad_input("{file.setting()}: line {e.line}: {e.message}")
  }
}

// Returns the catalog's text too, since a saved copy is made from that.
fn load_catalog(file: cli.File) -> (Text, Catalog) {
  load(file, text => (copy text, catalog.parse(text)))
}

fn print_report(results: Results) {
  page = report.render(results)
  io.write_stdout(page) catch e {
    fail Failure.lost_output("the report is incomplete: {e.unquoted()}")
  }
}

fn save_catalog(file: cli.File, source: Str, results: Results) {
  saving.save(file, source, results) catch e {
    fail Failure.lost_output("the catalog wasn't saved: {e.unquoted()}")
  }
}

fn stop(exit_code: u8, message: Str) -> u8 {
  io.report(exit_code, "stationmatch: {system.unquoted_line(message)}")
}

// ## The terms of the claims about a run

// Whether these are the catalog that was read, and all the names of the book that was read.
spec fn are_from_files(marks: Catalog, written: Map<Text, List<Int>>) -> Bool {
  last catalog.parse returned parsed
    and identical(marks, parsed)
    and last book.parse returned loops
    and identical(written, names.spellings(loops))
}

// Whether the results have all of the book's loops, levelled with the options that were given and
// the names that the operator settled, and whether the operator was warned of those very loops.
spec fn is_levelled_book(results: Results, options: Options) -> Bool {
  results.tolerance == options.tolerance
    and results.limit == options.misclosure
    and last names.settle(marks, _) returned answered
    and identical(marks, results.catalog)
    and identical(answered, results.settled)
    and last book.parse returned loops
    and identical(
      results.network,
      level_book(loops, results.catalog, results.settled, options.tolerance, options.misclosure),
    )
    and last flags.warn_of_misclosures(warned_of, warned_at) returned _
    and warned_of == results.network.loops
    and warned_at == results.limit
}

// Whether the findings come from comparing all the values of those loops, and lose no known height.
spec fn is_compared_book(results: Results) -> Bool {
  last repeats.compare(values, tolerance) returned compared
    and values == survey.values_to_compare(results.network.loops, results.catalog, results.settled)
    and tolerance == results.tolerance
    and compared == results.findings
    and stations.respect_known_heights(
      results.findings, results.catalog, results.network, tolerance,
    )
}

spec fn was_reported(results: Results) -> Bool {
  io.write_stdout returned _
    and last report.render(reported) returned _
    and identical(reported, results)
}

// Whether every loop in the report was reduced within the limit, and no answer flagged one.
spec fn was_all_clear() -> Bool {
  last report.render(reported) returned _
    and reported.network.loops.all(
      one => one.outcome is :reduced(_) and not flags.miscloses(one, reported.limit)
    )
    and not reported.findings.any(one => one.verdict is :decided(:rerun(_) | :overrule(_)))
}
