// Follows carried heights back, to find the loops that others rest on.
import ./network { Network }
import ./survey { Levelled, Station, Value }

// Whether a mark's height was carried from the loop at `other`, or from one that rests on it.
spec fn comes_from(reduced: Network, mark: Station, other: Int) -> Bool {
  decreases network.rank(reduced.carried, mark)

  carried = reduced.carried.get(mark) else return false
  any one in carried.values {
    one.occupation is some(source)
      and (source.loop_at == other or any below in reduced.loops[source.loop_at].stands_on {
        comes_from(reduced, below, other)
      })
  }
}

// Whether a loop rests on the one at `other`, however far back.
pub spec fn rests_on(reduced: Network, levelled: Levelled, other: Int) -> Bool {
  any mark in levelled.stands_on { comes_from(reduced, mark, other) }
}

pub proof fn no_loop_rests_on_itself(reduced: Network) {
  claim every at, levelled in reduced.loops { not rests_on(reduced, levelled, at) } by {
    stands_lower(reduced, at, reduced.carried.size + 1)
  }
}

// A loop only stands on marks that were carried before any height that comes from it.
proof fn stands_lower(reduced: Network, at: Int, limit: Int) {
  decreases limit
  require 0 <= at < reduced.loops.size
  claim every mark: Station {
    if network.rank(reduced.carried, mark) < limit and comes_from(reduced, mark, at) {
      every below in reduced.loops[at].stands_on {
        network.rank(reduced.carried, below) < network.rank(reduced.carried, mark)
      }
    }
  }

  if limit > 0 { stands_lower(reduced, at, limit - 1) }
}

// Returns, for each loop, the position of the first flagged loop in the book that it rests on.
pub fn first_flagged(reduced: Network, flagged: Set<Text>) -> List<Size?> {
  claim are_first_flagged(result, reduced, flagged)

  loops = reduced.loops
  labels: List<Size?> = List.filled_by(loops.size, at => {
    if flagged.has(loops[at].run.name) { some(at) } else { none }
  })

  least_under(reduced, labels)
}

// Takes a label for each loop that's of interest. Returns, for each loop, the least label of those
// that it rests on.
pub fn least_under(reduced: Network, labels: [Size?]) -> List<Size?> {
  proved require labels.size == reduced.loops.size
  claim are_least_under(result, reduced, labels)

  // The same for each carried mark. Its loops only stand on marks that come before it.
  var under_marks = Map<Station, Size>()
  for rank in 0..reduced.carried.size {
    invariant every mark, _ in under_marks { network.rank(reduced.carried, mark) < rank }
    invariant every mark: Station {
      if network.rank(reduced.carried, mark) < rank {
        is_least_under_mark(under_marks.get(mark), mark, reduced, labels)
      }
    }

    mark = reduced.carried.key_at(rank)
    if under_mark(mark, reduced, labels, under_marks) is some(label) { under_marks[mark] = label }
  }

  reduced.loops.map(levelled => under_loop(levelled, under_marks))
}

pub spec fn are_first_flagged(firsts: [Size?], reduced: Network, flagged: Set<Text>) -> Bool {
  firsts.size == reduced.loops.size and every at, levelled in reduced.loops {
    is_first_under_loop(firsts[at], levelled, reduced, flagged)
  }
}

spec fn is_first_under_loop(
  first: Size?,
  levelled: Levelled,
  reduced: Network,
  flagged: Set<Text>,
) -> Bool {
  (if first is some(at) {
    has_flag_at(at, reduced, flagged) and rests_on(reduced, levelled, at)
  })
    and every other in 0..reduced.loops.size {
      if has_flag_at(other, reduced, flagged) and rests_on(reduced, levelled, other) {
        first is some(at) and at <= other
      }
    }
}

pub spec fn are_least_under(under_loops: [Size?], reduced: Network, labels: [Size?]) -> Bool {
  under_loops.size == labels.size == reduced.loops.size and every at, levelled in reduced.loops {
    is_least_under_loop(under_loops[at], levelled, reduced, labels)
  }
}

spec fn is_least_under_loop(
  least: Size?,
  levelled: Levelled,
  reduced: Network,
  labels: [Size?],
) -> Bool {
  (least is none or any at, label in labels { label == least and rests_on(reduced, levelled, at) })
    and every at, label in labels {
      if rests_on(reduced, levelled, at) { is_no_later(least, label) }
    }
}

spec fn is_least_under_mark(
  least: Size?,
  mark: Station,
  reduced: Network,
  labels: [Size?],
) -> Bool {
  (least is none or any at, label in labels { label == least and comes_from(reduced, mark, at) })
    and every at, label in labels {
      if comes_from(reduced, mark, at) { is_no_later(least, label) }
    }
}

spec fn is_no_later(least: Size?, label: Size?) -> Bool {
  if label is some(other) { least is some(one) and one <= other } else { true }
}

spec fn has_flag_at(at: Int, reduced: Network, flagged: Set<Text>) -> Bool {
  reduced.loops.get(at) is some(levelled) and flagged.has(levelled.run.name)
}

// Returns the least label of the loops that a carried height comes from, given those of the marks
// before it.
fn under_mark(
  mark: Station,
  reduced: Network,
  labels: [Size?],
  under_marks: Map<Station, Size>,
) -> Size? {
  proved require reduced.carried.has(mark) and labels.size == reduced.loops.size
  proved require every below: Station {
    if network.rank(reduced.carried, below) < network.rank(reduced.carried, mark) {
      is_least_under_mark(under_marks.get(below), below, reduced, labels)
    }
  }

  claim is_least_under_mark(result, mark, reduced, labels)

  var least: Size? = none
  values = reduced.carried[mark].values
  for index, one in values {
    invariant least is none
      or any at, label in labels { label == least and comes_from(reduced, mark, at) }
    invariant every done in values[..index] {
      every at, label in labels {
        if owes(done, at, reduced) { is_no_later(least, label) }
      }
    }

    source = one.occupation else panic("a height is carried from the book")
    levelled = reduced.loops[source.loop_at]
    under = under_loop(levelled, under_marks)
    prove every below in levelled.stands_on {
      is_least_under_mark(under_marks.get(below), below, reduced, labels)
    }

    prove is_least_under_loop(under, levelled, reduced, labels)
    least = earlier(least, earlier(labels[source.loop_at], under))
  }

  least
}

// Whether the loop at `other` is flagged, and the loop of one of these values rests on it.
pub spec fn rests_on_flagged(
  other: Int,
  values: [Value],
  reduced: Network,
  flagged: Set<Text>,
) -> Bool {
  has_flag_at(other, reduced, flagged) and any one in values {
    one.occupation is some(source)
      and reduced.loops.get(source.loop_at) is some(levelled)
      and rests_on(reduced, levelled, other)
  }
}

// Whether a value is from the loop at `other`, or from one that rests on it.
pub spec fn owes(one: Value, other: Int, reduced: Network) -> Bool {
  one.occupation is some(source)
    and (source.loop_at == other
      or reduced.loops.get(source.loop_at) is some(levelled) and rests_on(reduced, levelled, other))
}

fn under_loop(levelled: Levelled, under_marks: Map<Station, Size>) -> Size? {
  claim if result is some(at) {
    any mark in levelled.stands_on { under_marks.get(mark) == at }
  }

  claim every mark in levelled.stands_on {
    if under_marks.get(mark) is some(other) { result is some(at) and at <= other }
  }

  levelled.stands_on.filter_map(mark => under_marks.get(mark)).min()
}

fn earlier(a: Size?, b: Size?) -> Size? {
  if a is some(one) and b is some(other) { min(one, other) } else { a else b }
}

// Returns the least of the labels that these values' loops have in `under_loops`.
pub fn under_values(values: [Value], under_loops: [Size?]) -> Size? {
  claim if result is some(at) {
    any one in values {
      one.occupation is some(source) and under_loops.get(source.loop_at) == some(some(at))
    }
  }

  claim every one in values {
    if one.occupation is some(source) and under_loops.get(source.loop_at) is some(some(other)) {
      result is some(at) and at <= other
    }
  }

  values.filter_map(one => under_loops[try one.occupation?.loop_at]).min()
}

// Returns the least label of these values' loops and of all that those rest on, given
// `least_under`'s answer.
pub fn least_behind(
  values: [Value],
  reduced: Network,
  labels: [Size?],
  under_loops: [Size?],
) -> Size? {
  proved require are_least_under(under_loops, reduced, labels)
  claim (result is not none) == any at, label in labels {
    label is not none and any one in values { owes(one, at, reduced) }
  }

  earlier(under_values(values, labels), under_values(values, under_loops))
}
