// Which loops have to be run again, and why.
import ./display
import ./lengths { Tolerance }
import ./operator
import ./repeats { Finding }
import ./survey { Levelled }

// Returns the names of the loops that are flagged for re-running.
pub fn flagged_loops(loops: [Levelled], findings: [Finding], limit: Tolerance) -> Set<Text> {
  claim every name: Text { result.has(name) == is_flagged(name, loops, findings, limit) }
  claim result.is_empty()
    == (not loops.any(levelled => miscloses(levelled, limit))
      and not findings.any(finding => finding.flags_any()))

  var flagged = repeats.loops_flagged_by_choice(findings)
  for levelled in loops {
    if is_beyond_limit(levelled, limit) { flagged.add(levelled.run.name) }
  }

  flagged
}

// Whether the loop's misclosure is beyond the limit, or one of the operator's choices flags it.
pub spec fn is_flagged(
  name: Str,
  loops: [Levelled],
  findings: [Finding],
  limit: Tolerance,
) -> Bool {
  (any levelled in loops { levelled.run.name == name and miscloses(levelled, limit) })
    or any finding in findings { finding.flags(name) }
}

pub spec fn miscloses(levelled: Levelled, limit: Tolerance) -> Bool {
  levelled.outcome is :reduced(found) and not -limit.units <= found.misclosure.units <= limit.units
}

pub fn is_beyond_limit(levelled: Levelled, limit: Tolerance) -> Bool {
  claim result == miscloses(levelled, limit)

  levelled.outcome is :reduced(reduction) and reduction.misclosure.units.abs() > limit.units
}

// Tells the operator of each loop that's beyond the limit, so that they can distrust its values.
pub fn warn_of_misclosures(loops: [Levelled], limit: Tolerance) {
  claim operator.say.calls.size == loops.count(levelled => miscloses(levelled, limit))

  for levelled in loops {
    if levelled.outcome is :reduced(reduction) and is_beyond_limit(levelled, limit) {
      misclosure = display.signed_millimetres(reduction.misclosure)
      operator.say(
        "Loop {levelled.run.name} is flagged for re-running, as its misclosure of {misclosure} mm "
          + "is beyond the limit of {limit} mm."
      )
    }
  }
}
