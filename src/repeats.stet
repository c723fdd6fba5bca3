// Compares the corrected values of each station, and has the operator settle those that disagree.
import ./display
import ./dispute { Decision }
import ./lengths { Metres, Tolerance }
import ./survey { Carried, Station, Value }

pub type Verdict = agreed | decided(Decision)

// All of one station's values, and what came of comparing them.
pub data Finding { values: List<Value>, verdict: Verdict } where values.size > 0

// Returns a finding for each station, in the order that they first appear.
pub fn compare(compared: [Value], tolerance: Tolerance) -> List<Finding> {
  // A station with two values that disagree is asked about.
  claim if succeeds {
    every a in compared {
      every b in compared {
        if a.station == b.station and disagree(a, b, tolerance) {
          any dispute.ask(values, _, _) returned _ { values.has(a) and values.has(b) }
        }
      }
    }
  }

  // No station is asked about twice.
  claim before dispute.ask(values, _, _) {
    every dispute.ask(earlier, _, _) returned _ { earlier[0].station != values[0].station }
  }

  // A question is only about a station with two such values, and is given all of its values.
  claim before dispute.ask(values, _, _) {
    values == compared.filter(one => one.station == values[0].station) and any a in values {
      any b in values { disagree(a, b, tolerance) }
    }
  }

  // No value is dropped.
  claim if succeeds {
    every one in compared {
      any finding in result { finding.values.has(one) }
    }
  }

  // A finding has all of its station's values, so none that disagrees is left out of a verdict.
  claim if succeeds {
    every finding in result {
      finding.values == compared.filter(one => one.station == finding.values[0].station)
    }
  }

  claim if succeeds {
    every finding in result { is_justified(finding, tolerance) }
  }

  claim if succeeds {
    every finding in result {
      if finding.verdict is :decided(:keep(kept) | :overrule(kept)) {
        (finding.verdict is :decided(:overrule(_)))
          == dispute.contradicts_check(kept, finding.values, tolerance)
      }
    }
  }

  // A station is only left without a height, or its checks overruled, if a loop is flagged for it.
  claim if succeeds {
    every finding in result {
      finding.flags_any() == (finding.verdict is :decided(:rerun(_) | :overrule(_)))
    }
  }

  var findings = List<Finding>()
  stations = compared.group_by(one => one.station)
  prove every station, values in stations { values.size > 0 and values[0].station == station }
  for _, values in stations {
    invariant every station, group in stations {
      if not _rest.has(station) and is_beyond(group, tolerance) {
        any dispute.ask(asked, _, _) returned _ { identical(asked, group) }
      }
    }

    invariant every station, group in stations {
      _rest.has(station) or any finding in findings { identical(finding.values, group) }
    }

    invariant every dispute.ask(asked, _, _) returned _ {
      asked.size > 0 and not _rest.has(asked[0].station)
    }

    verdict: Verdict = if is_beyond(values, tolerance) {
      gap = "{display.millimetres(spread(values))} mm, and the tolerance is {tolerance} mm"
      :decided(dispute.ask(values, gap, tolerance))
    } else {
      :agreed
    }

    findings.push(Finding { values, verdict })
  }

  findings
}

// Whether the values all agree, or else the verdict is the operator's answer about those values.
spec fn is_justified(finding: Finding, tolerance: Tolerance) -> Bool {
  match finding.verdict {
    :agreed => every a in finding.values {
      every b in finding.values { not disagree(a, b, tolerance) }
    }
    :decided(decision) => any dispute.ask(values, _, given) returned answer {
      values == finding.values and given == tolerance and answer == decision
    }
  }
}

// Returns none if the station has to wait for a loop to be run again.
pub fn Finding.height(self) -> Metres? {
  claim if @verdict is :decided(:keep(kept) | :overrule(kept)) { result == kept.height }
  claim (result is none) == (@verdict is :decided(:rerun(_)))
  claim if @verdict is :agreed {
    result is some(height)
      and if @values.any(one => one.is_known()) {
        any one in @values { one.is_known() and one.height == height }
      } else {
        is_nearest_mean(height, @values)
      }
  }

  match @verdict {
    :agreed => agreed_height(@values)
    :decided(:keep(kept) | :overrule(kept)) => kept.height
    :decided(:rerun(_)) => none
  }
}

// Returns the sights that the station's height comes from. The catalog's height comes from none.
pub fn Finding.sources(self, carried: Map<Station, Carried>) -> List<Value> {
  claim match @verdict {
    :agreed => if @values.first_where(one => one.is_known()) is some(known) {
      is_source_of(result, known, carried)
    } else {
      result == @values
    }
    :decided(:keep(kept) | :overrule(kept)) => is_source_of(result, kept, carried)
    :decided(:rerun(_)) => result.is_empty()
  }

  chosen: List<Value> = match @verdict {
    :agreed => basis(@values)
    :decided(:keep(kept) | :overrule(kept)) => [kept]
    :decided(:rerun(_)) => []
  }

  if chosen is [only] and only.is_known() {
    return if only.is_carried() { carried[only.station].values } else { [] }
  }

  chosen
}

spec fn is_source_of(sights: [Value], kept: Value, carried: Map<Station, Carried>) -> Bool {
  match kept.occupation?.role {
    some(:sight) => sights == [kept]
    some(:carried_check) => carried.get(kept.station) is some(one) and sights == one.values
    some(:catalog_check) | none => sights.size == 0
  }
}

// Returns the names of the loops that the operator flagged for re-running.
pub fn loops_flagged_by_choice(findings: [Finding]) -> Set<Text> {
  claim every name: Text {
    result.has(name) == any finding in findings { finding.flags(name) }
  }

  claim result.is_empty() == not findings.any(finding => finding.flags_any())

  var flagged = Set<Text>()
  for finding in findings {
    match finding.verdict {
      :agreed | :decided(:keep(_)) => {}
      :decided(:overrule(_)) => flagged.extend(dispute.checked_loops(finding.values))
      :decided(:rerun(loops)) => flagged.extend(loops)
    }
  }

  flagged
}

// Whether the choice that the operator picked for this station flags a loop.
pub spec fn Finding.flags(self, name: Str) -> Bool {
  @verdict is :decided(:rerun(loops)) and loops.has(name)
    or @verdict is :decided(:overrule(_)) and dispute.is_checked_by(@values, name)
}

pub spec fn Finding.flags_any(self) -> Bool {
  @verdict is :decided(:rerun(loops)) and loops.size > 0
    or @verdict is :decided(:overrule(_)) and @values.any(one => one.is_check())
}

// Returns the marks whose checks the operator overruled.
pub fn overruled_marks(findings: [Finding]) -> Set<Station> {
  claim every station: Station {
    result.has(station) == any finding in findings {
      finding.verdict is :decided(:overrule(kept)) and kept.station == station
    }
  }

  var marks = Set<Station>()
  for finding in findings {
    if finding.verdict is :decided(:overrule(kept)) { marks.add(kept.station) }
  }

  marks
}

// The difference between the highest value and the lowest.
pub fn spread(values: [Value]) -> Metres {
  require values.size > 0

  heights = values.map(one => one.height)
  (heights.max() else never) - (heights.min() else never)
}

pub fn is_beyond(values: [Value], tolerance: Tolerance) -> Bool {
  require values.size > 0
  claim result == any a in values {
    any b in values { disagree(a, b, tolerance) }
  }

  spread(values).units > tolerance.units
}

pub spec fn disagree(a: Value, b: Value, tolerance: Tolerance) -> Bool {
  a.height.units - b.height.units > tolerance.units
}

// Returns the values that make a station's height when all of them agree. A mark stays at its known
// height.
fn basis(values: [Value]) -> List<Value> {
  if values.first_where(one => one.is_known()) is some(known) { [known] } else { values }
}

fn agreed_height(values: [Value]) -> Metres { mean(basis(values)) }

pub fn mean(values: [Value]) -> Metres {
  require values.size > 0
  claim is_nearest_mean(result, values)

  // The harm would be a height that's above or below everything that was measured.
  claim values.any(one => one.height <= result) and values.any(one => one.height >= result)

  total = values.sum(one => i128(one.height.units))
  count = i128(values.size)

  // The total may not fit an Int, so an even part of the mean is taken out before it's rounded.
  whole = Int(total / count / 2 * 2)
  rest = Int(total - i128(whole) * count)
  Metres.units(whole + (rest.mul_div(1, values.size, :half_even) else panic("the rest is small")))
}

// Whether a height is within half a tenth of a millimetre of the values' mean.
pub spec fn is_nearest_mean(height: Metres, values: [Value]) -> Bool {
  total = values.sum(one => one.height.units)
  -values.size <= 2 * (height.units * values.size - total) <= values.size
}
