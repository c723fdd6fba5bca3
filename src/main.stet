// stationmatch CATALOG BOOK [--tolerance MM] [--misclosure MM] [--save-catalog FILE]
import cli
import io
import system
import ./book
import ./catalog
import ./dispute
import ./flags
import ./lengths { Level, Tolerance }
import ./names
import ./network { Network }
import ./operator { NoAnswer }
import ./repeats
import ./report
import ./results { Results }
import ./saving
import ./sheet { Mistake }
import ./survey

// Matches a field book's station names to the survey catalog, reduces its loops and compares
// repeats.
data Options {
  catalog_file: cli.File,  // CSV with the columns mark and height
  book_file: cli.File,  // CSV with loop, time, station, backsight, intermediate and foresight
  tolerance: Tolerance = 3,  // how far a station's values may differ, in millimetres
  misclosure: Tolerance = 12,  // how far a loop may misclose, in millimetres
  // a new file for a copy of the catalog, with its empty heights filled in
  save_catalog: cli.File?,
}

Options is cli.Cli {
  catalog_file as "CATALOG",
  book_file as "BOOK",
  tolerance as "-t --tolerance MM",
  misclosure as "--misclosure MM",
  save_catalog as "--save-catalog FILE"
}

// There's no other way for a question to be asked, or for a name or a repeat to be settled.
claim never uses operator.ask except [names.settle, dispute.ask]
claim never uses dispute.ask except [repeats.compare]
claim never uses names.settle except [process]
claim never uses repeats.compare except [process]

// The only way to write a file is one that refuses a name that's taken.
claim never uses files except [files.read, io.save_new]
claim never uses io.save_new except [saving.save]
claim never uses saving.save except [process]

// Why there's no report, or no saved catalog. Each case holds the message for the operator.
type Failure = bad_input(Text) | lost_output(Text)

fn load<T: Owned>(file: cli.File, parse: fn(Str) -> T fails Mistake) -> T {
  text = io.read_text(file.path()) catch e { fail Failure.bad_input(e.unquoted()) }
  parse(text) catch e {
    fail Failure.bad_input("{file.setting()}: line {e.line}: {e.message}")
  }
}

fn refuse_if_taken(file: cli.File) {
  // A name that can't be looked up can't be written either, and the save says so after the report.
  is_taken = io.exists(file.path()) catch _ { false }
  if is_taken { fail Failure.bad_input("{file.setting()}: already exists") }
}

// Returns whether the book is finished with, which is when every loop was reduced and none was
// flagged.
fn process(options: Options) -> Bool {
  claim names.settle.calls.size <= 1 and repeats.compare.calls.size <= 1

  // Each step is given all that the steps before it found, and nothing else.
  claim before names.settle(known, written) {
    last catalog.parse returned parsed
      and identical(known, parsed)
      and last book.parse returned loops
      and identical(written, names.spellings(loops))
  }

  claim before report.render(results) {
    results.tolerance == options.tolerance
      and results.limit == options.misclosure
      and last flags.warn_of_misclosures(warned_of, warned_at) returned _
      and warned_of == results.network.loops
      and warned_at == results.limit
      and is_whole_book(results.network, results.catalog, results.settled, options)
      and last repeats.compare(values, tolerance) returned compared
      and values
        == survey.values_to_compare(results.network.loops, results.catalog, results.settled)
      and tolerance == results.tolerance
      and compared == results.findings
  }

  // The harm would be a mark that loses its catalog height when the operator wasn't asked, or loops
  // that stand unflagged on a height that the operator rejected.
  claim before report.render(results) {
    every finding in results.findings {
      if survey.height_in_catalog(finding.values[0].station, results.catalog) is some(listed) {
        finding.values.any(one => one.height.units == listed.units)
          and (finding.verdict is :decided(_)
            or finding.height() is some(height) and height.units == listed.units)
          and overrules_when_far(finding, listed, results.tolerance)
      }
    }
  }

  // The same harms, for a carried height that a reduced loop was checked on.
  claim before report.render(results) {
    every finding in results.findings {
      if finding.values.any(one => one.is_check())
          and results.network.carried.get(finding.values[0].station) is some(carried) {
        (finding.verdict is :decided(_)
            or finding.height() is some(height) and height.units == carried.height.units)
          and overrules_when_far(finding, carried.height, results.tolerance)
      }
    }
  }

  claim before repeats.compare(_, _) { flags.warn_of_misclosures returned _ }
  claim before io.write_stdout(bytes) { last report.render returned text and bytes == text.bytes }
  claim if succeeds { io.write_stdout returned _ }

  // A catalog is saved just when it's asked for, after the whole report, and from the same results.
  claim if succeeds {
    (saving.save returned _) == (options.save_catalog is not none)
  }

  claim before saving.save(_, _, results) {
    options.save_catalog is not none
      and io.write_stdout returned _
      and last report.render(reported) returned _
      and identical(reported, results)
  }

  claim if succeeds {
    last report.render(reported) returned _
      and result
        == (reported.network.loops.all(
          one => one.outcome is :reduced(_) and not flags.miscloses(one, reported.limit)
        ) and not reported.findings.any(one => one.verdict is :decided(:rerun(_) | :overrule(_))))
  }

  if options.save_catalog is some(file) { refuse_if_taken(file) }
  (source, known) = load(options.catalog_file, text => (copy text, catalog.parse(text)))
  loops = load(options.book_file, text => book.parse(text))
  settled = names.settle(known, names.spellings(loops))
  reduced = network.level_book(loops, known, settled, options.tolerance, options.misclosure)
  levelled = reduced.loops
  flags.warn_of_misclosures(levelled, options.misclosure)
  values = survey.values_to_compare(levelled, known, settled)

  // These steps and the next show that each mark's known values are its catalog or carried height.
  prove every one in levelled { survey.is_anchored(one, known, settled, reduced.carried) }
  prove every one in values {
    if one.is_known() { survey.is_at_its_marks_height(one, known, reduced.carried) }
  }

  findings = repeats.compare(values, options.tolerance)
  prove every finding in findings {
    every one in finding.values { one.station == finding.values[0].station and values.has(one) }
  }

  prove every finding in findings {
    if survey.height_in_catalog(finding.values[0].station, known) is not none {
      finding.values.any(one => one.is_known())
    }
  }

  prove every finding in findings {
    if survey.height_of(finding.values[0].station, known, reduced.carried) is some(listed) {
      every one in finding.values {
        if one.is_known() { one.height.units == listed.units }
      }
    }
  }

  results = Results(known, settled, reduced, findings, options.tolerance, options.misclosure)
  page = report.render(results)
  io.write_stdout(page) catch e {
    fail Failure.lost_output("the report is incomplete: {e.unquoted()}")
  }

  if options.save_catalog is some(file) {
    saving.save(file, source, results) catch e {
      fail Failure.lost_output("the catalog wasn't saved: {e.unquoted()}")
    }
  }

  results.is_finished()
}

// Whether these are all of the book's loops, levelled with the names that the operator settled.
spec fn is_whole_book(
  reduced: Network,
  known: catalog.Catalog,
  settled: names.Names,
  options: Options,
) -> Bool {
  last names.settle(marks, _) returned answered
    and identical(marks, known)
    and identical(answered, settled)
    and last book.parse returned loops
    and identical(
      reduced,
      network.level_book(loops, known, settled, options.tolerance, options.misclosure),
    )
}

// Whether a mark's checks are overruled just when the value that's kept is beyond tolerance of its
// known height.
spec fn overrules_when_far(finding: repeats.Finding, listed: Level, tolerance: Tolerance) -> Bool {
  match finding.verdict {
    :decided(:keep(kept)) => -tolerance.units <= kept.height.units - listed.units <= tolerance.units
      or not finding.values.any(one => one.is_check())
    :decided(:overrule(kept)) =>
      not -tolerance.units <= kept.height.units - listed.units <= tolerance.units
    :agreed | :decided(:rerun(_)) => true
  }
}

fn stop(exit_code: u8, message: Str) -> u8 {
  io.report(exit_code, "stationmatch: {system.unquoted_line(message)}")
}

fn main() -> u8 {
  claim process.calls.size == if cli.read<Options> returned _ { 1 } else { 0 }
  claim before process(options) {
    last cli.read<Options> returned given and identical(options, given)
  }

  claim (result == 0) == (process returned true) or not process called
  claim if process returned false { result == 1 }

  options = cli.read<Options>("stationmatch") catch e { return cli.report(e) }
  is_finished = process(options) catch failure {
    return match failure {
      Failure(:bad_input(message)) => stop(2, message)
      Failure(:lost_output(message)) => stop(3, message)
      NoAnswer(e) => stop(3, "no report, as a question wasn't answered: {e.reason}")
    }
  }

  if is_finished { 0 } else { 1 }
}
