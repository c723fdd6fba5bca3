// Finds the marks that are in doubt, and the heights that stand on them.
import ./flags
import ./lengths { Tolerance }
import ./names { Names }
import ./network { Network }
import ./repeats { Finding }
import ./resting
import ./results { Results }
import ./survey { Levelled, Station, Value }

// Why a height can't be trusted. It holds the position of a line in the book, or of a mark in the
// Stations table.
pub type Reason = misclosed(Size) | stands_on(Size)

// Returns the reason for each finding, if it has one.
pub fn reasons(results: Results) -> List<Reason?> {
  claim result.size == results.findings.size and every at, finding in results.findings {
    if finding.height() is not none { (result[at] is not none) == is_doubtful(finding, results) }
  }

  network = results.network
  failed = failed_lines(network, results.settled, results.limit)
  doubts = resting.follow(
    network,
    first_doubted_checks(results.findings, failed, network, results.settled),
  )
  results.findings.map(finding => {
    if failed.get(finding.values[0].station) is some(line) { return some(Reason.misclosed(line)) }
    sights = finding.sources(network.carried)
    doubts.own_or_inherited_by_sights(sights, network).map(row => Reason.stands_on(row))
  })
}

// Whether a station is in doubt, or its height stands on one that is.
pub spec fn is_doubtful(finding: Finding, results: Results) -> Bool {
  is_in_doubt(finding, results) or any other in results.findings {
    is_in_doubt(other, results)
      and stands_on(
        finding.sources(results.network.carried),
        other.values[0].station,
        results.network,
        results.settled,
      )
  }
}

spec fn is_in_doubt(finding: Finding, results: Results) -> Bool {
  finding.verdict is :decided(:rerun(_))
    or fails_its_lines(finding.values[0].station, results.network, results.settled, results.limit)
}

// Whether a mark's carried height has lines checked on it, and they're all beyond the limit.
spec fn fails_its_lines(mark: Station, network: Network, settled: Names, limit: Tolerance) -> Bool {
  (any levelled in network.loops { is_line_on(levelled, mark, settled) })
    and every levelled in network.loops {
      if is_line_on(levelled, mark, settled) { flags.miscloses(levelled, limit) }
    }
}

// Whether a loop was reduced with this mark's carried height at one end, and another mark at the
// other.
spec fn is_line_on(levelled: Levelled, mark: Station, settled: Names) -> Bool {
  levelled.stands_on.has(mark)
    and settled.mark_for(levelled.run.opening().station) is some(opening)
    and settled.mark_for(levelled.run.closing().station) is some(closing)
    and opening != closing
}

// Whether a mark is a check of these sights' loops, or of any that those rest on.
spec fn stands_on(sights: [Value], mark: Station, network: Network, settled: Names) -> Bool {
  any at, levelled in network.loops {
    survey.is_checked_on(levelled.run, mark, settled)
      and any one in sights { resting.owes(one, at, network) }
  }
}

// Returns the first line on each carried mark whose lines are all beyond the limit.
fn failed_lines(network: Network, settled: Names, limit: Tolerance) -> Map<Station, Size> {
  claim every mark: Station {
    result.has(mark) == fails_its_lines(mark, network, settled, limit)
  }

  var failed = Map<Station, Size>(), cleared = Set<Station>()
  for at, levelled in network.loops {
    invariant every mark: Station {
      failed.has(mark) == any done in network.loops[..at] {
        is_line_on(done, mark, settled) and flags.miscloses(done, limit)
      }
    }

    invariant every mark: Station {
      cleared.has(mark) == any done in network.loops[..at] {
        is_line_on(done, mark, settled) and not flags.miscloses(done, limit)
      }
    }

    marks = tested_marks(levelled, settled)
    if flags.is_beyond_limit(levelled, limit) {
      for mark in marks {
        if not failed.has(mark) { failed[mark] = at }
      }
    } else {
      cleared.extend(marks)
    }
  }

  failed.retain((mark, _) => not cleared.has(mark))
  failed
}

// Returns the marks whose carried heights a loop tests, which is none unless it's a line.
fn tested_marks(levelled: Levelled, settled: Names) -> List<Station> {
  claim every mark: Station { result.has(mark) == is_line_on(levelled, mark, settled) }

  if survey.checked_marks(levelled.run, settled).size == 2 { levelled.stands_on } else { [] }
}

// Returns, for each loop, the first row of the Stations table that's in doubt and is one of its
// checks.
fn first_doubted_checks(
  findings: [Finding],
  failed: Map<Station, Size>,
  network: Network,
  settled: Names,
) -> List<Size?> {
  claim result.size == network.loops.size and every at, levelled in network.loops {
    (result[at] is not none) == any finding in findings {
      (failed.has(finding.values[0].station) or finding.verdict is :decided(:rerun(_)))
        and survey.is_checked_on(levelled.run, finding.values[0].station, settled)
    }
  }

  var rows = Map<Station, Size>()
  for row, finding in findings {
    invariant every mark: Station {
      rows.has(mark) == any done in findings[..row] {
        done.values[0].station == mark and (failed.has(mark) or done.verdict is :decided(:rerun(_)))
      }
    }

    station = finding.values[0].station
    if failed.has(station) or finding.height() is none { rows[station] = row }
  }

  network.loops.map(levelled => {
    survey.checked_marks(levelled.run, settled).filter_map(at => rows.get(:mark(at))).min()
  })
}
