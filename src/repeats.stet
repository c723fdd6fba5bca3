// Compares the corrected values of each station.
import ./lengths { Metres, Tolerance }
import ./survey { Occupation }

pub type Verdict = agreed | disagreed

// All of one station's values, and what came of comparing them.
pub data Finding { values: List<Occupation>, verdict: Verdict } where values.size > 0

// Returns a finding for each station, in the order that they first appear.
pub fn compare(occupations: [Occupation], tolerance: Tolerance) -> List<Finding> {
  occupations.group_by(one => one.station).map((_, values) => Finding {
    values,
    verdict: if is_beyond(values, tolerance) { :disagreed } else { :agreed },
  })
}

// Returns none if the station is left without a height.
pub fn Finding.height(self) -> Metres? {
  match @verdict {
    :agreed => agreed_height(@values)
    :disagreed => none
  }
}

// The difference between the highest value and the lowest.
pub fn spread(values: [Occupation]) -> Metres {
  require values.size > 0

  heights = values.map(one => one.height)
  (heights.max() else never) - (heights.min() else never)
}

fn is_beyond(values: [Occupation], tolerance: Tolerance) -> Bool {
  require values.size > 0
  claim result == any a in values {
    any b in values { disagree(a, b, tolerance) }
  }

  spread(values).units > tolerance.units
}

spec fn disagree(a: Occupation, b: Occupation, tolerance: Tolerance) -> Bool {
  a.height.units - b.height.units > tolerance.units
}

// The mean, except that a mark that loops were hung on stays at its known height.
fn agreed_height(values: [Occupation]) -> Metres {
  require values.size > 0

  if values.first_where(one => one.is_check) is some(check) { return check.height }
  total = values.sum(one => i128(one.height.units))
  count = i128(values.size)

  // The total may not fit an Int, so an even part of the mean is taken out before it's rounded.
  whole = Int(total / count / 2 * 2)
  rest = Int(total - i128(whole) * count)
  Metres.units(whole + (rest.mul_div(1, values.size, :half_even) else panic("the rest is small")))
}
