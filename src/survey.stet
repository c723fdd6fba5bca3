// Ties the book's loops to the catalog's heights, once the names are settled.
import ./book { Entry, Loop }
import ./catalog { Catalog }
import ./drift { Reduction }
import ./lengths { Level, Metres }
import ./names { Names }

// Why a loop has no heights. The first two hold the check that's at fault.
pub type Obstacle = skipped_check(Entry) | no_known_height(Entry) | too_large

pub type Outcome = reduced(Reduction) | not_reduced(Obstacle)

pub data Levelled { run: Loop, outcome: Outcome }
  where if outcome is :reduced(found) { found.points.size == run.entries.size } else { true }

pub fn level(run: Loop, known: Catalog, settled: Names) -> Levelled {
  spec last = run.entries.size - 1
  spec opening = catalog_height(run.entries[0], known, settled)
  spec closing = catalog_height(run.entries[last], known, settled)
  claim result.run == run
  claim match result.outcome {
    :reduced(found) =>
      opening is some(from) and closing is some(to) and drift.reduce(run, from, to) == found
    :not_reduced(:skipped_check(check)) =>
      is_check_of(run, check) and attached_mark(check, settled) is none
    :not_reduced(:no_known_height(check)) => is_check_of(run, check)
      and attached_mark(check, settled) is not none
      and catalog_height(check, known, settled) is none
    :not_reduced(:too_large) => opening is some(from) and not drift.fits(run.entries, from)
  }

  // The harm would be a check that comes out at any height but its own mark's.
  claim is_anchored(result, known, settled)

  reduction = reduce(run, known, settled) catch obstacle {
    return Levelled { run, outcome: :not_reduced(obstacle) }
  }

  Levelled { run, outcome: :reduced(reduction) }
}

fn reduce(run: Loop, known: Catalog, settled: Names) -> Reduction {
  opening = known_height(run.opening(), known, settled)
  closing = known_height(run.closing(), known, settled)
  drift.reduce(run, opening, closing) else fail Obstacle.too_large
}

fn known_height(check: Entry, known: Catalog, settled: Names) -> Level {
  mark = settled.mark_for(check.station) else fail Obstacle.skipped_check(check)
  known.marks[mark].height else fail Obstacle.no_known_height(check)
}

// The mark that an entry's own spelling was matched to.
spec fn attached_mark(entry: Entry, settled: Names) -> Size? {
  if settled.matches.get(entry.station) is some(:exact(at) | :confirmed(at)) { at } else { none }
}

spec fn catalog_height(entry: Entry, known: Catalog, settled: Names) -> Level? {
  mark = try known.marks.get(try attached_mark(entry, settled))
  mark.height
}

// Whether both checks of a reduced loop come out at their own marks' heights in the catalog.
pub spec fn is_anchored(levelled: Levelled, known: Catalog, settled: Names) -> Bool {
  :reduced(found) = levelled.outcome else return true
  entries = levelled.run.entries
  last = entries.size - 1
  catalog_height(entries[0], known, settled) == found.points[0].corrected()
    and catalog_height(entries[last], known, settled) == found.points[last].corrected()
}

spec fn is_check_of(run: Loop, entry: Entry) -> Bool {
  entry == run.entries[0] or entry == run.entries[run.entries.size - 1]
}

// What makes two entries the same station: their mark, or their folded name if it was skipped.
pub type Station = mark(Size) | unattached(Text)

// The entry of the book that a value comes from. `loop_at` is its loop's position in the book.
pub data Occupation { loop_name: Text, loop_at: Size, line: Int, is_check: Bool }

// One value for a station. `name` is its mark's, or the spelling if that was skipped. A value with
// no `occupation` is the catalog's own.
pub data Value { station: Station, name: Text, height: Metres, occupation: Occupation? }

pub fn Value.is_check(self) -> Bool { @occupation is some(source) and source.is_check }

// Whether the value is the catalog's height, as a check's is, and so owes nothing to a reading.
pub fn Value.is_known(self) -> Bool { @occupation is none or @is_check() }

pub spec fn Value.is_from(self, at: Int) -> Bool {
  @occupation is some(source) and source.loop_at == at
}

// Returns the book's values, and then the catalog's.
pub fn values_to_compare(loops: [Levelled], known: Catalog, settled: Names) -> List<Value> {
  spec from_book = values_in(loops, all_positions(loops), known, settled)
  claim result == from_book + catalog_values(from_book, known)

  claim if every levelled in loops { is_anchored(levelled, known, settled) } {
    every one in result {
      if one.is_known() { is_catalog_height(one, known) }
    }
  }

  claim every one in result {
    if height_in_catalog(one.station, known) is not none {
      any other in result { other.station == one.station and other.is_known() }
    }
  }

  booked = values_in(loops, all_positions(loops), known, settled)
  added = catalog_values(booked, known)
  booked + added
}

pub fn all_positions(loops: [Levelled]) -> List<Size> {
  claim result.size == loops.size and every index, at in result { at == index }

  List.filled_by(loops.size, at => at)
}

// Returns a value for each named entry of the loops at these positions, if they were reduced.
pub fn values_in(
  loops: [Levelled],
  positions: [Size],
  known: Catalog,
  settled: Names,
) -> List<Value> {
  proved require every at in positions { at < loops.size }

  // No value is dropped.
  claim every at in positions {
    every index in 0..loops[at].run.entries.size {
      if has_value(loops[at], index) {
        any one in result {
          one.is_from(at) and is_value_of(one, loops[at], index, known, settled)
        }
      }
    }
  }

  // None is made up, or counted twice.
  claim every one in result {
    any at in positions {
      one.is_from(at) and any index in 0..loops[at].run.entries.size {
        is_value_of(one, loops[at], index, known, settled)
      }
    }
  }

  claim result.size == positions.sum(at => value_count(loops[at]))

  var found = List<Value>()
  for loop_at in positions {
    levelled = loops[loop_at]
    :reduced(reduction) = levelled.outcome else continue
    entries = levelled.run.entries
    for index, entry in entries {
      if entry.station.is_empty() { continue }
      mark = settled.mark_for(entry.station)
      found.push(Value {
        station: if mark is some(at) {
          :mark(at)
        } else {
          :unattached(catalog.fold(entry.station))
        },
        name: if mark is some(at) { known.marks[at].name } else { entry.station },
        height: reduction.points[index].corrected(),
        occupation: Occupation {
          loop_name: levelled.run.name,
          loop_at,
          line: entry.line,
          is_check: index == 0 or index == entries.size - 1,
        },
      })
    }
  }

  found
}

// Whether an entry is named, and in a loop that was reduced.
spec fn has_value(levelled: Levelled, index: Int) -> Bool {
  levelled.outcome is :reduced(_)
    and levelled.run.entries.get(index) is some(entry)
    and entry.station != ""
}

spec fn value_count(levelled: Levelled) -> Int {
  if levelled.outcome is :reduced(_) {
    levelled.run.entries.count(entry => entry.station != "")
  } else {
    0
  }
}

// Whether a value is this entry's corrected height, for the station that it was matched to.
spec fn is_value_of(
  one: Value,
  levelled: Levelled,
  index: Int,
  known: Catalog,
  settled: Names,
) -> Bool {
  :reduced(found) = levelled.outcome else return false
  entry = levelled.run.entries.get(index) else return false
  source = one.occupation else return false
  point = found.points[index]
  entry.station != ""
    and is_station_of(one, entry, known, settled)
    and source.loop_name == levelled.run.name
    and source.line == entry.line
    and one.height.units == point.reduced.units - point.correction.units
    and source.is_check == (index == 0 or index == found.points.size - 1)
}

spec fn is_station_of(one: Value, entry: Entry, known: Catalog, settled: Names) -> Bool {
  match one.station {
    :mark(at) => attached_mark(entry, settled) == at
      and at < known.marks.size
      and one.name == known.marks[at].name
    :unattached(key) => attached_mark(entry, settled) is none
      and key == catalog.fold(entry.station)
      and one.name == entry.station
  }
}

// Returns the catalog's height for each mark that the book has values for, but no check on. A check
// already brings that height into the comparison.
fn catalog_values(booked: [Value], known: Catalog) -> List<Value> {
  claim every one in booked {
    if height_in_catalog(one.station, known) is not none and not has_check(one.station, booked) {
      any added in result { added.station == one.station }
    }
  }

  claim every added in result {
    is_catalog_value(added, known)
      and not has_check(added.station, booked)
      and any one in booked { one.station == added.station }
  }

  claim result.all_distinct(added => added.station)

  var covered = Set.of(booked.filter(one => one.is_check()).map(one => one.station))
  var found = List<Value>()
  for one in booked {
    invariant every station: Station {
      covered.has(station)
        == (has_check(station, booked) or any added in found { added.station == station })
    }

    :mark(at) = one.station else continue
    height = known.marks[at].height else continue
    if covered.add(one.station) {
      found.push(Value {
        station: one.station,
        name: known.marks[at].name,
        height,
        occupation: none,
      })
    }
  }

  found
}

pub spec fn height_in_catalog(station: Station, known: Catalog) -> Level? {
  :mark(at) = station else return none
  mark = try known.marks.get(at)
  mark.height
}

spec fn has_check(station: Station, values: [Value]) -> Bool {
  any one in values { one.station == station and one.is_check() }
}

spec fn is_catalog_value(one: Value, known: Catalog) -> Bool {
  one.occupation is none and is_catalog_height(one, known)
}

pub spec fn is_catalog_height(one: Value, known: Catalog) -> Bool {
  height_in_catalog(one.station, known) is some(height) and one.height.units == height.units
}
