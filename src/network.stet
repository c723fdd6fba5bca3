// Reduces the book's loops in rounds, carrying heights from each round to the next.
import ./book { Loop }
import ./catalog { Catalog }
import ./flags
import ./lengths { Level, Tolerance }
import ./names { Names }
import ./repeats
import ./survey { Carried, Levelled, Station, Value }

// `loops` is in the book's order, and `carried` is in the order that the heights were carried.
pub type Network { pub readonly loops: List<Levelled>, pub readonly carried: Map<Station, Carried> }

pub fn level(
  runs: [Loop],
  known: Catalog,
  settled: Names,
  tolerance: Tolerance,
  limit: Tolerance,
) -> Network {
  var carried = Map<Station, Carried>()
  var loops = runs.map(run => survey.level(run, known, settled, carried))
  var waiting = waiting_loops(runs, known, settled)
  var round = survey.all_positions(loops)
  while not round.is_empty() and not waiting.is_empty() {
    within_limit = round.filter(at => not flags.is_beyond_limit(loops[at], limit))
    found = survey.values_in(loops, within_limit, known, settled)
    round = []
    for mark, values in found.filter(one => waiting.has(one.station)).group_by(one => one.station) {
      // A mark's first values decide, since more of them can't make those agree.
      held_up = waiting.swap_remove(mark) else panic("the mark was waited for")
      height = height_to_carry(values, tolerance) else continue
      carried[mark] = Carried { height, values }
      for at in held_up {
        loops[at] = survey.level(runs[at], known, settled, carried)
        if loops[at].outcome is :reduced(_) { round.push(at) }
      }
    }

    round.sort()
  }

  Network { loops, carried }
}

// Returns the positions of the loops that are checked on each mark that has no catalog height. Only
// these marks are given carried heights, since no other's would be used or shown.
fn waiting_loops(runs: [Loop], known: Catalog, settled: Names) -> Map<Station, List<Size>> {
  var waiting = Map<Station, List<Size>>()
  for at, run in runs {
    for mark in survey.checked_marks(run, settled) {
      if known.marks[mark].height is none { waiting.get_or_insert(:mark(mark), []).push(at) }
    }
  }

  waiting
}

// Returns none if the values disagree, or their mean is too large to hold.
fn height_to_carry(values: [Value], tolerance: Tolerance) -> Level? {
  require values.size > 0

  if repeats.is_beyond(values, tolerance) { none } else { Level.of(repeats.mean(values)) }
}
