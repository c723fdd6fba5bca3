// Follows carried heights back, to find the flagged loops that others rest on.
import ./network { Network }
import ./survey { Levelled, Station, Value }

// Returns, for each loop, the position of the first flagged loop in the book that it rests on.
pub fn first_flagged(reduced: Network, flagged: Set<Text>) -> List<Size?> {
  // The same for each carried mark. Its loops only stand on marks that come before it.
  var under_marks = Map<Station, Size>()
  for mark, carried in reduced.carried {
    var first: Size? = none
    for one in carried.values {
      source = one.occupation else panic("a height is carried from the book")
      levelled = reduced.loops[source.loop_at]
      if flagged.has(levelled.run.name) { first = earlier(first, source.loop_at) }
      first = earlier(first, under_loop(levelled, under_marks))
    }

    if first is some(at) { under_marks[mark] = at }
  }

  reduced.loops.map(levelled => under_loop(levelled, under_marks))
}

fn under_loop(levelled: Levelled, under_marks: Map<Station, Size>) -> Size? {
  levelled.stands_on.filter_map(mark => under_marks.get(mark)).min()
}

fn earlier(a: Size?, b: Size?) -> Size? {
  if a is some(one) and b is some(other) { min(one, other) } else { a else b }
}

// Returns the first flagged loop that these values' loops rest on, given `first_flagged`'s answer.
pub fn under_values(values: [Value], under_loops: [Size?]) -> Size? {
  values.filter_map(one => under_loops[try one.occupation?.loop_at]).min()
}
