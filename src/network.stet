// Reduces the book's loops in rounds, carrying heights from each round to the next.
import ./book { Loop }
import ./catalog { Catalog }
import ./flags
import ./lengths { Level, Tolerance }
import ./names { Names }
import ./repeats
import ./survey { Carried, Levelled, Station, Value }

// `loops` is in the book's order, and `carried` is in the order that the heights were carried.
pub type Network { pub readonly loops: List<Levelled>, pub readonly carried: Map<Station, Carried> }
  claim every levelled in @loops {
    every mark in levelled.stands_on { @carried.has(mark) }
  }

  // The loops that a height was carried from only stand on heights that were carried before it.
  claim every mark, height in @carried {
    every one in height.values {
      one.occupation is some(source)
        and source.loop_at < @loops.size
        and @loops[source.loop_at].outcome is :reduced(_)
        and every below in @loops[source.loop_at].stands_on {
          rank(@carried, below) < rank(@carried, mark)
        }
    }
  }

// How many heights were carried before this mark's.
pub spec fn rank(carried: Map<Station, Carried>, mark: Station) -> Int {
  carried.position(mark) else carried.size
}

// A round only looks at the loops that the one before it freed, so a long chain takes linear time.
pub fn level_book(
  runs: [Loop],
  catalog: Catalog,
  settled: Names,
  tolerance: Tolerance,
  limit: Tolerance,
) -> Network {
  claim result.is_sound(runs, catalog, settled, tolerance, limit)

  none_yet = Map<Station, Carried>()
  var network = Network {
    loops: runs.map(run => survey.level_loop(run, catalog, settled, none_yet)),
    carried: none_yet,
  }

  // This is the first round, which is all that a book needs if it only uses the catalog's heights.
  prove every at, run in runs {
    network.loops[at].run == run
      and is_up_to_date(network.loops[at], catalog, settled, network.carried)
  }

  prove network.is_sound(runs, catalog, settled, tolerance, limit)
  if network.loops.all(levelled => levelled.outcome is :reduced(_)) { return network }

  var waiting = waiting_loops(runs, catalog, settled)
  var round = survey.all_positions(network.loops)
  while not round.is_empty() and not waiting.is_empty() {
    invariant network.is_sound(runs, catalog, settled, tolerance, limit)
    invariant are_waiting(waiting, runs, catalog, settled, network.carried)
    invariant every at in round { at < runs.size }

    found = values_to_carry(network.loops, round, waiting, catalog, settled, limit)
    round = []
    for mark, values in found {
      invariant network.is_sound(runs, catalog, settled, tolerance, limit)
      invariant are_waiting(waiting, runs, catalog, settled, network.carried)
      invariant every at in round { at < runs.size }
      invariant every _, group in found {
        are_trusted(group, network.loops, catalog, settled, limit)
      }

      // A mark's first values decide, since more of them can't make those agree.
      held_up = waiting.swap_remove(mark) else panic("the mark was waited for")
      height = height_to_carry(values, tolerance) else continue
      spec before = network
      round.append(network.carry(mark, Carried { height, values }, held_up, catalog, settled))

      // No loop that gave a value has changed.
      prove every _, group in found {
        are_trusted(group, network.loops, catalog, settled, limit)
      } by {
        stays_trusted(group, before.loops, network.loops, catalog, settled, limit)
      }

      prove every _, earlier in before.carried {
        are_trusted(earlier.values, network.loops, catalog, settled, limit)
      } by {
        stays_trusted(earlier.values, before.loops, network.loops, catalog, settled, limit)
      }
    }

    round.sort()  // This keeps a carried height's loops in the book's order.
  }

  network
}

// Whether these are the book's loops, and every height that was carried has good grounds.
pub spec fn Network.is_sound(
  self,
  runs: [Loop],
  catalog: Catalog,
  settled: Names,
  tolerance: Tolerance,
  limit: Tolerance,
) -> Bool {
  @loops.size == runs.size
    and (every at, run in runs { @loops[at].run == run })
    and @uses_every_height(catalog, settled)
    and every mark, one in @carried {
      mark is :mark(_)
        and survey.height_in_catalog(mark, catalog) is none
        and one.values.all(value => value.station == mark)
        and is_agreed_mean(one.height, one.values, tolerance)
        and are_trusted(one.values, @loops, catalog, settled, limit)
    }
}

// Whether each loop is levelled with all of the heights, so that none is left that could be
// reduced.
pub spec fn Network.uses_every_height(self, catalog: Catalog, settled: Names) -> Bool {
  every levelled in @loops { is_up_to_date(levelled, catalog, settled, @carried) }
}

spec fn is_up_to_date(
  levelled: Levelled,
  catalog: Catalog,
  settled: Names,
  carried: Map<Station, Carried>,
) -> Bool {
  survey.has_right_outcome(levelled, catalog, settled, carried)
    and survey.is_anchored(levelled, catalog, settled, carried)
    and survey.has_its_footing(levelled, catalog, settled)
}

spec fn is_agreed_mean(height: Level, values: [Value], tolerance: Tolerance) -> Bool {
  values.size > 0 and repeats.is_nearest_mean(height, values) and every a in values {
    every b in values { not repeats.disagree(a, b, tolerance) }
  }
}

// Whether each value is the corrected height of an entry, in a loop that's within the limit.
spec fn are_trusted(
  values: [Value],
  loops: [Levelled],
  catalog: Catalog,
  settled: Names,
  limit: Tolerance,
) -> Bool {
  every one in values {
    one.occupation is some(source)
      and source.loop_at < loops.size
      and is_trusted(one, loops[source.loop_at], catalog, settled, limit)
  }
}

spec fn is_trusted(
  one: Value,
  levelled: Levelled,
  catalog: Catalog,
  settled: Names,
  limit: Tolerance,
) -> Bool {
  levelled.outcome is :reduced(_)
    and not flags.miscloses(levelled, limit)
    and any index in 0..levelled.run.entries.size {
      survey.is_value_of(one, levelled, index, catalog, settled)
    }
}

proof fn stays_trusted(
  values: [Value],
  before: [Levelled],
  after: [Levelled],
  catalog: Catalog,
  settled: Names,
  limit: Tolerance,
) {
  require are_trusted(values, before, catalog, settled, limit) and keeps_reduced(before, after)
  claim are_trusted(values, after, catalog, settled, limit)
}

// Returns the values that a round gave to the marks that are waited for.
fn values_to_carry(
  loops: [Levelled],
  round: [Size],
  waiting: Map<Station, List<Size>>,
  catalog: Catalog,
  settled: Names,
  limit: Tolerance,
) -> Map<Station, List<Value>> {
  proved require every at in round { at < loops.size }
  claim every mark, values in result {
    values.size > 0
      and values.all(one => one.station == mark)
      and are_trusted(values, loops, catalog, settled, limit)
  }

  within_limit = round.filter(at => not flags.is_beyond_limit(loops[at], limit))
  prove every at in within_limit { at < loops.size and not flags.miscloses(loops[at], limit) }
  found = survey.values_in(loops, within_limit, catalog, settled)
  groups = found.filter(one => waiting.has(one.station)).group_by(one => one.station)
  prove every _, values in groups {
    every one in values { found.has(one) }
  }

  groups
}

// Gives a mark its height, and returns those of the loops that it held up that are now reduced.
fn Network.carry(
  edit self,
  mark: Station,
  take height: Carried,
  held_up: [Size],
  catalog: Catalog,
  settled: Names,
) -> List<Size> {
  proved require @uses_every_height(catalog, settled)
    and survey.height_of(mark, catalog, @carried) is none
  proved require every at in held_up {
    at < @loops.size and survey.is_checked_on(@loops[at].run, mark, settled)
  }

  proved require every at, levelled in @loops {
    if survey.is_checked_on(levelled.run, mark, settled) { held_up.has(at) }
  }

  proved require every one in height.values {
    one.occupation is some(source) and @loops.get(source.loop_at)?.outcome is some(:reduced(_))
  }

  claim @uses_every_height(catalog, settled)
  claim every other: Station {
    @carried.get(other) == if other == mark { some(old height) } else { (old @carried).get(other) }
  }

  claim keeps_reduced(old @loops, @loops)
  claim every at in result { at < @loops.size }

  spec before = self
  @carried[mark] = height

  // The new height only matters to the loops that it held up, and none of those was reduced.
  prove every levelled in @loops {
    if not survey.is_checked_on(levelled.run, mark, settled) {
      is_up_to_date(levelled, catalog, settled, @carried)
    }
  }

  prove every at in held_up { @loops[at].outcome is :not_reduced(_) }
  var reduced = List<Size>()
  for index, at in held_up {
    invariant keeps_reduced(before.loops, @loops)
    invariant every other, levelled in @loops {
      held_up[index..].has(other) or is_up_to_date(levelled, catalog, settled, @carried)
    }

    invariant every other in reduced { other < @loops.size }

    @loops[at] = survey.level_loop(@loops[at].run, catalog, settled, @carried)
    if @loops[at].outcome is :reduced(_) { reduced.push(at) }
  }

  // The new mark comes last, so it's after all that its loops stand on.
  prove every other, _ in before.carried {
    rank(@carried, other) == rank(before.carried, other) < before.carried.size
  }

  prove rank(@carried, mark) == before.carried.size
  prove every levelled in before.loops {
    every below in levelled.stands_on {
      rank(@carried, below) == rank(before.carried, below) < before.carried.size
    }
  }

  prove every _, earlier in before.carried {
    every one in earlier.values {
      one.occupation is some(source) and @loops[source.loop_at] == before.loops[source.loop_at]
    }
  }

  reduced
}

// Whether these are the same loops, and none that was reduced has been reduced again.
spec fn keeps_reduced(before: [Levelled], after: [Levelled]) -> Bool {
  after.size == before.size and every at, levelled in before {
    after[at].run == levelled.run and if levelled.outcome is :reduced(_) { after[at] == levelled }
  }
}

// Returns the positions of the loops that are checked on each mark that has no catalog height. Only
// these marks are given carried heights, since no other's would be used or shown.
fn waiting_loops(runs: [Loop], catalog: Catalog, settled: Names) -> Map<Station, List<Size>> {
  claim are_waiting(result, runs, catalog, settled, Map())

  var waiting = Map<Station, List<Size>>()
  for at, run in runs {
    invariant are_waiting(waiting, runs[..at], catalog, settled, Map())
    invariant every mark: Station {
      every other in runs[..at] {
        if survey.is_checked_on(other, mark, settled)
            and survey.height_in_catalog(mark, catalog) is none {
          waiting.has(mark)
        }
      }
    }

    marks = survey.checked_marks(run, settled)
    spec before = waiting
    for index, mark in marks {
      invariant every station: Station {
        if station is :mark(done)
            and marks[..index].has(done)
            and survey.height_in_catalog(station, catalog) is none {
          waiting.get(station) is some(held_up) and every other: Size {
            held_up.has(other)
              == (other == at or before.get(station) is some(earlier) and earlier.has(other))
          }
        } else {
          waiting.get(station) == before.get(station)
        }
      }

      if catalog.marks[mark].height is none { waiting.get_or_insert(:mark(mark), []).push(at) }
    }
  }

  waiting
}

// Whether these marks have no heights, and are listed with just the loops that are checked on them.
spec fn are_waiting(
  waiting: Map<Station, List<Size>>,
  runs: [Loop],
  catalog: Catalog,
  settled: Names,
  carried: Map<Station, Carried>,
) -> Bool {
  every mark, held_up in waiting {
    mark is :mark(_)
      and survey.height_of(mark, catalog, carried) is none
      and (every at in held_up {
        at < runs.size and survey.is_checked_on(runs[at], mark, settled)
      })
      and every at, run in runs {
        if survey.is_checked_on(run, mark, settled) { held_up.has(at) }
      }
  }
}

// Returns none if the values disagree, or their mean is too large to hold.
fn height_to_carry(values: [Value], tolerance: Tolerance) -> Level? {
  require values.size > 0
  claim if result is some(height) { is_agreed_mean(height, values, tolerance) }

  if repeats.is_beyond(values, tolerance) { none } else { Level.of(repeats.mean(values)) }
}
