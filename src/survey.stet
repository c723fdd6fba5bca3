// Ties the book's loops to the catalog's heights, once the names are settled.
import ./book { Entry, Loop }
import ./catalog { Catalog }
import ./drift { Reduction }
import ./lengths { Level, Metres }
import ./names { Names }

// Why a loop has no heights. The first two hold the check that's at fault.
pub type Obstacle = skipped_check(Entry) | no_known_height(Entry) | too_large

pub type Outcome = reduced(Reduction) | not_reduced(Obstacle)
pub data Levelled { run: Loop, outcome: Outcome }

pub fn level(run: Loop, known: Catalog, settled: Names) -> Levelled {
  reduction = reduce(run, known, settled) catch obstacle {
    return Levelled { run, outcome: :not_reduced(obstacle) }
  }

  Levelled { run, outcome: :reduced(reduction) }
}

fn reduce(run: Loop, known: Catalog, settled: Names) -> Reduction {
  opening = known_height(run.opening(), known, settled)
  closing = known_height(run.closing(), known, settled)
  drift.reduce(run, opening, closing) else fail Obstacle.too_large
}

fn known_height(check: Entry, known: Catalog, settled: Names) -> Level {
  mark = settled.mark_for(check.station) else fail Obstacle.skipped_check(check)
  known.marks[mark].height else fail Obstacle.no_known_height(check)
}

// What makes two entries the same station: their mark, or their folded name if it was skipped.
pub type Station = mark(Size) | unattached(Text)

// One corrected value for a station. `name` is its mark's, or the spelling if that was skipped.
pub data Occupation {
  station: Station,
  name: Text,
  loop_name: Text,
  line: Int,
  height: Metres,
  is_check: Bool,
}

// Returns an occupation for each named entry of the loops that were reduced, in the book's order.
pub fn occupations(loops: [Levelled], known: Catalog, settled: Names) -> List<Occupation> {
  var found = List<Occupation>()
  for levelled in loops {
    :reduced(reduction) = levelled.outcome else continue
    entries = levelled.run.entries
    for index, entry in entries {
      if entry.station.is_empty() { continue }
      mark = settled.mark_for(entry.station)
      found.push(Occupation {
        station: if mark is some(at) {
          :mark(at)
        } else {
          :unattached(catalog.fold(entry.station))
        },
        name: if mark is some(at) { known.marks[at].name } else { entry.station },
        loop_name: levelled.run.name,
        line: entry.line,
        height: reduction.points[index].corrected(),
        is_check: index == 0 or index == entries.size - 1,
      })
    }
  }

  found
}
