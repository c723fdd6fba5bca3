// Ties the book's loops to known heights, once the names are settled.
import ./book { Entry, Loop }
import ./catalog { Catalog, fold }
import ./drift { Reduction }
import ./lengths { Level, Metres }
import ./names { Names }

// Why a loop has no heights. The first two hold the check that's at fault.
pub type Obstacle = skipped_check(Entry) | no_known_height(Entry) | too_large

pub type Outcome = reduced(Reduction) | not_reduced(Obstacle)

// `stands_on` has the marks whose carried heights the loop was reduced with, the opening one first.
pub data Levelled { run: Loop, outcome: Outcome, stands_on: List<Station> = [] }
  where if outcome is :reduced(found) { found.points.size == run.entries.size } else { true }

// The height of a mark that the catalog has none for, and the values that it's the mean of.
pub data Carried { height: Level, values: List<Value> }

pub fn level_loop(
  run: Loop,
  catalog: Catalog,
  settled: Names,
  carried: Map<Station, Carried>,
) -> Levelled {
  claim result.run == run and has_right_outcome(result, catalog, settled, carried)
  claim has_its_footing(result, catalog, settled)

  // The harm would be a check that comes out at any height but its own mark's.
  claim is_anchored(result, catalog, settled, carried)

  reduction = reduce(run, catalog, settled, carried) catch obstacle {
    return Levelled { run, outcome: :not_reduced(obstacle) }
  }

  stands_on = checked_marks(run, settled)
    .filter(at => catalog.marks[at].height is none)
    .map(at => Station.mark(at))
  Levelled { run, outcome: :reduced(reduction), stands_on }
}

// Whether a loop was reduced between its checks' heights, or else has a true reason why not.
pub spec fn has_right_outcome(
  levelled: Levelled,
  catalog: Catalog,
  settled: Names,
  carried: Map<Station, Carried>,
) -> Bool {
  run = levelled.run
  opening = check_height(run.entries[0], catalog, settled, carried)
  closing = check_height(run.entries[run.entries.size - 1], catalog, settled, carried)
  match levelled.outcome {
    :reduced(found) =>
      opening is some(from) and closing is some(to) and drift.reduce(run, from, to) == found
    :not_reduced(:skipped_check(check)) =>
      is_check_of(run, check) and attached_mark(check, settled) is none
    :not_reduced(:no_known_height(check)) => is_check_of(run, check)
      and attached_mark(check, settled) is not none
      and check_height(check, catalog, settled, carried) is none
    :not_reduced(:too_large) => opening is some(from) and not drift.fits(run.entries, from)
  }
}

// Whether a reduced loop stands on just those of its checks' marks that have no catalog height.
pub spec fn has_its_footing(levelled: Levelled, catalog: Catalog, settled: Names) -> Bool {
  every mark: Station {
    levelled.stands_on.has(mark)
      == (levelled.outcome is :reduced(_)
        and is_checked_on(levelled.run, mark, settled)
        and height_in_catalog(mark, catalog) is none)
  }
}

pub spec fn is_checked_on(run: Loop, station: Station, settled: Names) -> Bool {
  station is :mark(at)
    and (attached_mark(run.entries[0], settled) == at
      or attached_mark(run.entries[run.entries.size - 1], settled) == at)
}

fn reduce(
  run: Loop,
  catalog: Catalog,
  settled: Names,
  carried: Map<Station, Carried>,
) -> Reduction {
  opening = known_height(run.opening(), catalog, settled, carried)
  closing = known_height(run.closing(), catalog, settled, carried)
  drift.reduce(run, opening, closing) else fail Obstacle.too_large
}

fn known_height(
  check: Entry,
  catalog: Catalog,
  settled: Names,
  carried: Map<Station, Carried>,
) -> Level {
  mark = settled.mark_for(check.station) else fail Obstacle.skipped_check(check)
  catalog.marks[mark].height
    else carried.get(:mark(mark))?.height
    else fail Obstacle.no_known_height(check)
}

// Returns the marks that a loop's checks are attached to, once each, with the opening one first.
pub fn checked_marks(run: Loop, settled: Names) -> List<Size> {
  claim every at: Size { result.has(at) == is_checked_on(run, :mark(at), settled) }

  var marks = [run.opening(), run.closing()].filter_map(check => settled.mark_for(check.station))
  marks.dedup()
  marks
}

// The mark that an entry's own spelling was matched to.
spec fn attached_mark(entry: Entry, settled: Names) -> Size? {
  if settled.matches.get(entry.station) is some(:exact(at) | :confirmed(at)) { at } else { none }
}

spec fn check_height(
  entry: Entry,
  catalog: Catalog,
  settled: Names,
  carried: Map<Station, Carried>,
) -> Level? {
  height_of(:mark(try attached_mark(entry, settled)), catalog, carried)
}

// A station's height in the catalog, or else the one that was carried to it.
pub spec fn height_of(
  station: Station,
  catalog: Catalog,
  carried: Map<Station, Carried>,
) -> Level? {
  height_in_catalog(station, catalog) else carried.get(station)?.height
}

// Whether both checks of a reduced loop come out at their own marks' heights.
pub spec fn is_anchored(
  levelled: Levelled,
  catalog: Catalog,
  settled: Names,
  carried: Map<Station, Carried>,
) -> Bool {
  :reduced(found) = levelled.outcome else return true
  entries = levelled.run.entries
  last = entries.size - 1
  check_height(entries[0], catalog, settled, carried) == found.points[0].corrected()
    and check_height(entries[last], catalog, settled, carried) == found.points[last].corrected()
}

spec fn is_check_of(run: Loop, entry: Entry) -> Bool {
  entry == run.entries[0] or entry == run.entries[run.entries.size - 1]
}

// What makes two entries the same station: their mark, or their folded name if it was skipped.
pub type Station = mark(Size) | unattached(Text)

// The entry of the book that a value comes from. `loop_at` is its loop's position in the book.
pub data Occupation { loop_name: Text, loop_at: Size, line: Int, role: Role }

// A check is on a catalog height or a carried one.
pub type Role = sight | catalog_check | carried_check

// One value for a station. `name` is its mark's, or the spelling if that was skipped. A value with
// no `occupation` is the catalog's own.
pub data Value { station: Station, name: Text, height: Metres, occupation: Occupation? }

pub fn Value.is_check(self) -> Bool { @occupation is some(source) and source.role != :sight }

pub fn Value.is_carried(self) -> Bool {
  @occupation is some(source) and source.role == :carried_check
}

// Whether the value is its mark's catalog or carried height, as a check's is, and not a sight.
pub fn Value.is_known(self) -> Bool { @occupation is none or @is_check() }

pub spec fn Value.is_from(self, at: Int) -> Bool {
  @occupation is some(source) and source.loop_at == at
}

// Returns the book's values, and then the catalog's.
pub fn values_to_compare(loops: [Levelled], catalog: Catalog, settled: Names) -> List<Value> {
  spec from_book = values_in(loops, all_positions(loops), catalog, settled)
  claim result == from_book + catalog_values(from_book, catalog)

  claim every carried: Map<Station, Carried> {
    if every levelled in loops { is_anchored(levelled, catalog, settled, carried) } {
      every one in result {
        if one.is_known() { is_at_its_marks_height(one, catalog, carried) }
      }
    }
  }

  claim every one in result {
    if height_in_catalog(one.station, catalog) is not none {
      any other in result { other.station == one.station and other.is_known() }
    }
  }

  booked = values_in(loops, all_positions(loops), catalog, settled)
  added = catalog_values(booked, catalog)
  booked + added
}

pub fn all_positions(loops: [Levelled]) -> List<Size> {
  claim result.size == loops.size and every index, at in result { at == index }

  List.filled_by(loops.size, at => at)
}

// Returns a value for each named entry of the loops at these positions, if they were reduced.
pub fn values_in(
  loops: [Levelled],
  positions: [Size],
  catalog: Catalog,
  settled: Names,
) -> List<Value> {
  proved require every at in positions { at < loops.size }

  // No value is dropped.
  claim every at in positions {
    every index in 0..loops[at].run.entries.size {
      if has_value(loops[at], index) {
        any one in result {
          one.is_from(at) and is_value_of(one, loops[at], index, catalog, settled)
        }
      }
    }
  }

  // None is made up, or counted twice.
  claim every one in result {
    any at in positions {
      one.is_from(at) and any index in 0..loops[at].run.entries.size {
        is_value_of(one, loops[at], index, catalog, settled)
      }
    }
  }

  claim result.size == positions.sum(at => value_count(loops[at]))

  var found = List<Value>()
  for loop_at in positions {
    levelled = loops[loop_at]
    :reduced(reduction) = levelled.outcome else continue
    entries = levelled.run.entries
    for index, entry in entries {
      if entry.station.is_empty() { continue }
      mark = settled.mark_for(entry.station)
      found.push(Value {
        station: if mark is some(at) { :mark(at) } else { :unattached(fold(entry.station)) },
        name: if mark is some(at) { catalog.marks[at].name } else { entry.station },
        height: reduction.points[index].corrected(),
        occupation: Occupation {
          loop_name: levelled.run.name,
          loop_at,
          line: entry.line,
          role: if 0 < index < entries.size - 1 {
            :sight
          } else if mark is some(at) and catalog.marks[at].height is none {
            :carried_check
          } else {
            :catalog_check
          },
        },
      })
    }
  }

  found
}

// Whether an entry is named, and in a loop that was reduced.
spec fn has_value(levelled: Levelled, index: Int) -> Bool {
  levelled.outcome is :reduced(_)
    and levelled.run.entries.get(index) is some(entry)
    and entry.station != ""
}

spec fn value_count(levelled: Levelled) -> Int {
  if levelled.outcome is :reduced(_) {
    levelled.run.entries.count(entry => entry.station != "")
  } else {
    0
  }
}

// Whether a value is this entry's corrected height, for the station that it was matched to.
pub spec fn is_value_of(
  one: Value,
  levelled: Levelled,
  index: Int,
  catalog: Catalog,
  settled: Names,
) -> Bool {
  :reduced(found) = levelled.outcome else return false
  entry = levelled.run.entries.get(index) else return false
  source = one.occupation else return false
  point = found.points[index]
  entry.station != ""
    and is_station_of(one, entry, catalog, settled)
    and source.loop_name == levelled.run.name
    and source.line == entry.line
    and one.height.units == point.reduced.units - point.correction.units
    and one.is_check() == (index == 0 or index == found.points.size - 1)
    and one.is_carried()
      == (one.is_check()
        and one.station is :mark(_)
        and height_in_catalog(one.station, catalog) is none)
}

spec fn is_station_of(one: Value, entry: Entry, catalog: Catalog, settled: Names) -> Bool {
  match one.station {
    :mark(at) => attached_mark(entry, settled) == at
      and at < catalog.marks.size
      and one.name == catalog.marks[at].name
    :unattached(key) => attached_mark(entry, settled) is none
      and key == fold(entry.station)
      and one.name == entry.station
  }
}

// Returns the catalog's height for each mark that the book has values for, but no check on. A check
// already brings that height into the comparison.
fn catalog_values(booked: [Value], catalog: Catalog) -> List<Value> {
  claim every one in booked {
    if height_in_catalog(one.station, catalog) is not none and not has_check(one.station, booked) {
      any added in result { added.station == one.station }
    }
  }

  claim every added in result {
    is_catalog_value(added, catalog)
      and not has_check(added.station, booked)
      and any one in booked { one.station == added.station }
  }

  claim result.all_distinct(added => added.station)

  var covered = Set.of(booked.filter(one => one.is_check()).map(one => one.station))
  var found = List<Value>()
  for one in booked {
    invariant every station: Station {
      covered.has(station)
        == (has_check(station, booked) or any added in found { added.station == station })
    }

    :mark(at) = one.station else continue
    height = catalog.marks[at].height else continue
    if covered.add(one.station) {
      found.push(Value {
        station: one.station,
        name: catalog.marks[at].name,
        height,
        occupation: none,
      })
    }
  }

  found
}

pub spec fn height_in_catalog(station: Station, catalog: Catalog) -> Level? {
  :mark(at) = station else return none
  mark = try catalog.marks.get(at)
  mark.height
}

spec fn has_check(station: Station, values: [Value]) -> Bool {
  any one in values { one.station == station and one.is_check() }
}

spec fn is_catalog_value(one: Value, catalog: Catalog) -> Bool {
  one.occupation is none
    and height_in_catalog(one.station, catalog) is some(height)
    and one.height.units == height.units
}

pub spec fn is_at_its_marks_height(
  one: Value,
  catalog: Catalog,
  carried: Map<Station, Carried>,
) -> Bool {
  height_of(one.station, catalog, carried) is some(height) and one.height.units == height.units
}
