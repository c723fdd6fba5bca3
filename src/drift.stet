// Reduces a loop's readings to heights, and takes the instrument's drift out of them.
import ./book { Entry, Loop }
import ./lengths { Level, Metres }

// One entry's height as the readings give it, and the drift by then, which is taken off it.
pub data Point { reduced: Metres, correction: Metres }

pub fn Point.corrected(self) -> Metres { @reduced - @correction }

// `misclosure` is how far the readings put the closing check above its known height. There's a
// point for each of the loop's entries.
pub data Reduction { misclosure: Metres, points: List<Point> }

// Takes the known heights of the two checks. Returns none if the readings add up to a height that's
// too large to hold.
pub fn reduce(run: Loop, opening: Level, closing: Level) -> Reduction? {
  spec entries = run.entries
  spec last = entries.size - 1
  spec start = entries[0].time.ms
  claim (result is not none) == fits(entries, opening)
  claim if result is some(found) {
    found.points.size == entries.size
      and found.misclosure.units == levelled(entries, opening, last) - closing.units
  }

  claim if result is some(found) {
    every index, point in found.points {
      point.reduced.units == levelled(entries, opening, index)
        and is_nearest_share(
          point.correction.units,
          found.misclosure.units,
          entries[index].time.ms - start,
          entries[last].time.ms - start,
        )
    }
  }

  claim if result is some(found) {
    found.points[0].correction == 0 and found.points[last].correction == found.misclosure
  }

  // The harm would be a loop that leaves a known mark at some other height.
  claim if result is some(found) {
    found.points[0].corrected() == opening and found.points[last].corrected() == closing
  }

  heights = try heights_from(run.entries, opening)
  misclosure = heights[heights.size - 1] - closing
  opened = run.opening().time.ms
  duration = run.closing().time.ms - opened
  points = List.filled_by(heights.size, index => Point {
    reduced: heights[index],
    correction: correction(misclosure, run.entries[index].time.ms - opened, duration),
  })

  Reduction { misclosure, points }
}

// Reduces by the height of the instrument, which moves on at each turning point.
fn heights_from(entries: [Entry], opening: Level) -> List<Level>? {
  claim (result is not none) == fits(entries, opening)
  claim if result is some(found) {
    found.size == entries.size
      and every index, height in found { height.units == levelled(entries, opening, index) }
  }

  var heights = List<Level>(), instrument: Metres = opening
  for entry in entries {
    heights.push(try Level.of(instrument - entry.foresight - entry.intermediate))
    instrument += entry.backsight - entry.foresight
  }

  heights
}

// The drift after `elapsed` of a loop's `duration`, to the nearest tenth of a millimetre.
fn correction(misclosure: Metres, elapsed: Int, duration: Int) -> Metres {
  require 0 <= elapsed <= duration and duration > 0
  claim is_nearest_share(result.units, misclosure.units, elapsed, duration)
  claim if elapsed == 0 { result == 0 }
  claim if elapsed == duration { result == misclosure }

  // The harm would be a correction that's larger than the error, or that adds to it.
  claim min(misclosure.units, 0) <= result.units <= max(misclosure.units, 0)

  Metres.units(
    misclosure.units.mul_div(elapsed, duration, :half_even)
      else panic("a share is no larger than the whole")
  )
}

// The uncorrected height at an entry, in tenths of a millimetre.
spec fn levelled(entries: [Entry], opening: Level, index: Int) -> Int {
  opening.units
    + entries[..index].sum(entry => entry.backsight.units - entry.foresight.units)
    - entries[index].foresight.units
    - entries[index].intermediate.units
}

// Whether every height that the readings give is small enough to hold.
pub spec fn fits(entries: [Entry], opening: Level) -> Bool {
  every index in 0..entries.size {
    -1_000_000_000_000_000_000 <= levelled(entries, opening, index) <= 1_000_000_000_000_000_000
  }
}

// Whether `share` is within half a unit of `whole * elapsed / duration`.
spec fn is_nearest_share(share: Int, whole: Int, elapsed: Int, duration: Int) -> Bool {
  -duration <= 2 * (share * duration - whole * elapsed) <= duration
}
