// Ties the book's loops to the catalog's heights, once the names are settled.
import ./book { Entry, Loop }
import ./catalog { Catalog }
import ./drift { Reduction }
import ./lengths { Level, Metres }
import ./names { Names }

// Why a loop has no heights. The first two hold the check that's at fault.
pub type Obstacle = skipped_check(Entry) | no_known_height(Entry) | too_large

pub type Outcome = reduced(Reduction) | not_reduced(Obstacle)
pub data Levelled { run: Loop, outcome: Outcome }

pub fn level(run: Loop, known: Catalog, settled: Names) -> Levelled {
  spec last = run.entries.size - 1
  spec opening = catalog_height(run.entries[0], known, settled)
  spec closing = catalog_height(run.entries[last], known, settled)
  claim result.run == run
  claim match result.outcome {
    :reduced(found) =>
      opening is some(from) and closing is some(to) and drift.reduce(run, from, to) == found
    :not_reduced(:skipped_check(check)) =>
      is_check_of(run, check) and attached_mark(check, settled) is none
    :not_reduced(:no_known_height(check)) => is_check_of(run, check)
      and attached_mark(check, settled) is not none
      and catalog_height(check, known, settled) is none
    :not_reduced(:too_large) => opening is some(from) and not drift.fits(run.entries, from)
  }

  // The harm would be a check that comes out at any height but its own mark's.
  claim if result.outcome is :reduced(found) {
    opening == found.points[0].corrected() and closing == found.points[last].corrected()
  }

  reduction = reduce(run, known, settled) catch obstacle {
    return Levelled { run, outcome: :not_reduced(obstacle) }
  }

  Levelled { run, outcome: :reduced(reduction) }
}

fn reduce(run: Loop, known: Catalog, settled: Names) -> Reduction {
  opening = known_height(run.opening(), known, settled)
  closing = known_height(run.closing(), known, settled)
  drift.reduce(run, opening, closing) else fail Obstacle.too_large
}

fn known_height(check: Entry, known: Catalog, settled: Names) -> Level {
  mark = settled.mark_for(check.station) else fail Obstacle.skipped_check(check)
  known.marks[mark].height else fail Obstacle.no_known_height(check)
}

// The mark that an entry's own spelling was matched to.
spec fn attached_mark(entry: Entry, settled: Names) -> Size? {
  if settled.matches.get(entry.station) is some(:exact(at) | :confirmed(at)) { at } else { none }
}

spec fn catalog_height(entry: Entry, known: Catalog, settled: Names) -> Level? {
  mark = try known.marks.get(try attached_mark(entry, settled))
  mark.height
}

spec fn is_check_of(run: Loop, entry: Entry) -> Bool {
  entry == run.entries[0] or entry == run.entries[run.entries.size - 1]
}

// What makes two entries the same station: their mark, or their folded name if it was skipped.
pub type Station = mark(Size) | unattached(Text)

// One corrected value for a station. `name` is its mark's, or the spelling if that was skipped.
pub data Occupation {
  station: Station,
  name: Text,
  loop_name: Text,
  line: Int,
  height: Metres,
  is_check: Bool,
}

// Returns an occupation for each named entry of the loops that were reduced, in the book's order.
pub fn occupations(loops: [Levelled], known: Catalog, settled: Names) -> List<Occupation> {
  var found = List<Occupation>()
  for levelled in loops {
    :reduced(reduction) = levelled.outcome else continue
    entries = levelled.run.entries
    for index, entry in entries {
      if entry.station.is_empty() { continue }
      mark = settled.mark_for(entry.station)
      found.push(Occupation {
        station: if mark is some(at) {
          :mark(at)
        } else {
          :unattached(catalog.fold(entry.station))
        },
        name: if mark is some(at) { known.marks[at].name } else { entry.station },
        loop_name: levelled.run.name,
        line: entry.line,
        height: reduction.points[index].corrected(),
        is_check: index == 0 or index == entries.size - 1,
      })
    }
  }

  found
}
