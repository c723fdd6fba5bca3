// Ties the book's loops to the catalog's heights, once the names are settled.
import ./book { Entry, Loop }
import ./catalog { Catalog }
import ./drift { Reduction }
import ./lengths { Level }
import ./names { Names }

// Why a loop has no heights. The first two hold the check that's at fault.
pub type Obstacle = skipped_check(Entry) | no_known_height(Entry) | too_large

pub type Outcome = reduced(Reduction) | not_reduced(Obstacle)
pub data Levelled { run: Loop, outcome: Outcome }

pub fn level(run: Loop, known: Catalog, settled: Names) -> Levelled {
  reduction = reduce(run, known, settled) catch obstacle {
    return Levelled { run, outcome: :not_reduced(obstacle) }
  }

  Levelled { run, outcome: :reduced(reduction) }
}

fn reduce(run: Loop, known: Catalog, settled: Names) -> Reduction {
  opening = known_height(run.opening(), known, settled)
  closing = known_height(run.closing(), known, settled)
  drift.reduce(run, opening, closing) else fail Obstacle.too_large
}

fn known_height(check: Entry, known: Catalog, settled: Names) -> Level {
  mark = settled.mark_for(known, check.station) else fail Obstacle.skipped_check(check)
  mark.height else fail Obstacle.no_known_height(check)
}
