// Compares every station of a levelled book, without losing a mark's known height.
import ./catalog { Catalog }
import ./lengths { Level, Tolerance }
import ./names { Names }
import ./network { Network }
import ./repeats { Finding }
import ./survey

// Compares each station's values, and asks about those that disagree.
pub fn compare_all(
  network: Network,
  catalog: Catalog,
  settled: Names,
  tolerance: Tolerance,
) -> List<Finding> {
  proved require network.uses_every_height(catalog, settled)
  claim if succeeds { respect_known_heights(result, catalog, network, tolerance) }

  values = survey.values_to_compare(network.loops, catalog, settled)

  // These steps and the next show that each mark's known values are its catalog or carried height.
  prove every one in network.loops { survey.is_anchored(one, catalog, settled, network.carried) }
  prove every one in values {
    if one.is_known() { survey.is_at_its_marks_height(one, catalog, network.carried) }
  }

  findings = repeats.compare(values, tolerance)
  prove every finding in findings {
    every one in finding.values { one.station == finding.values[0].station and values.has(one) }
  }

  prove every finding in findings {
    if height_to_respect(finding, catalog, network) is not none {
      finding.values.any(one => one.is_known())
    }
  }

  prove every finding in findings {
    if height_to_respect(finding, catalog, network) is some(known) {
      every one in finding.values {
        if one.is_known() { one.height.units == known.units }
      }
    }
  }

  findings
}

// The harm would be a mark that loses its known height when the operator wasn't asked, or loops
// that stand unflagged on a height that the operator rejected.
pub spec fn respect_known_heights(
  findings: [Finding],
  catalog: Catalog,
  network: Network,
  tolerance: Tolerance,
) -> Bool {
  every finding in findings {
    if height_to_respect(finding, catalog, network) is some(known) {
      finding.values.any(one => one.height.units == known.units)
        and (finding.verdict is :decided(_)
          or finding.height() is some(height) and height.units == known.units)
        and overrules_when_far(finding, known, tolerance)
    }
  }
}

// A station's height in the catalog, or else its carried height if a reduced loop is checked on it.
spec fn height_to_respect(finding: Finding, catalog: Catalog, network: Network) -> Level? {
  station = finding.values[0].station
  if finding.values.any(one => one.is_check()) {
    survey.height_of(station, catalog, network.carried)
  } else {
    survey.height_in_catalog(station, catalog)
  }
}

// Whether a mark's checks are overruled just when the value that's kept is beyond tolerance of its
// known height.
spec fn overrules_when_far(finding: Finding, known: Level, tolerance: Tolerance) -> Bool {
  match finding.verdict {
    :decided(:keep(kept)) => -tolerance.units <= kept.height.units - known.units <= tolerance.units
      or not finding.values.any(one => one.is_check())
    :decided(:overrule(kept)) =>
      not -tolerance.units <= kept.height.units - known.units <= tolerance.units
    :agreed | :decided(:rerun(_)) => true
  }
}
