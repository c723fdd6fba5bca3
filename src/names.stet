// Decides which catalog mark, if any, each of the book's station names stands for.
import ./book { Loop }
import ./catalog { Catalog, Mark }
import ./display
import ./operator
import ./ranking

// A mark is given by its position in the catalog.
pub type Match = exact(Size) | confirmed(Size) | skipped

pub fn Match.mark(self) -> Size? {
  match self {
    :exact(index) | :confirmed(index) => index
    :skipped => none
  }
}

// The match for each spelling in the book, in the order that they first appear.
pub type Names { pub readonly matches: Map<Text, Match> }

pub fn Names.mark_for(self, name: Str) -> Size? { @matches.get(name)?.mark() }

// Returns the lines that each spelling is on.
pub fn spellings(loops: [Loop]) -> Map<Text, List<Int>> {
  claim every name: Text {
    result.has(name)
      == (name != "" and any run in loops {
        any entry in run.entries { entry.station == name }
      })
  }

  var lines = Map<Text, List<Int>>()
  for run in loops {
    for entry in run.entries {
      if not entry.station.is_empty() { lines.get_or_insert(entry.station, []).push(entry.line) }
    }
  }

  lines
}

pub fn settle(catalog: Catalog, written: Map<Text, List<Int>>) -> Names {
  claim if succeeds {
    every name, _ in written { result.matches.has(name) }
  }

  claim if succeeds {
    every name, found in result.matches { is_justified(catalog, name, found) }
  }

  var matches = Map<Text, Match>()
  for name, lines in written {
    matches[name] = if catalog.exact_match(name) is some(index) {
      :exact(index)
    } else if ask_for_mark(catalog, name, lines) is some(index) {
      :confirmed(index)
    } else {
      :skipped
    }
  }

  Names { matches }
}

// Whether a match is exact, or else is what the operator answered when asked about this very name.
spec fn is_justified(catalog: Catalog, name: Str, found: Match) -> Bool {
  match found {
    :exact(index) => index < catalog.marks.size and catalog.is_only_match(index, name)
    :confirmed(index) => any ask_for_mark(_, asked, _) returned answer {
      asked == name and answer == index
    }
    :skipped => any ask_for_mark(_, asked, _) returned answer { asked == name and answer is none }
  }
}

// Returns the mark that the operator confirms, or none if they skip the name. No answer is a
// default, so a stray Enter confirms nothing.
fn ask_for_mark(catalog: Catalog, name: Str, lines: [Int]) -> Size? {
  claim before operator.list(_) {
    any operator.say(line) returned _ { line.starts_with("Which mark is \"{name}\" (") }
  }

  // The list that an answer is read against was shown before that answer was typed.
  claim if succeeds {
    after operator.list(_) returned _ { operator.ask called }
  }

  claim if succeeds {
    if result is some(index) {
      index < catalog.marks.size and operator.was_picked(describe(catalog.marks[index]))
    } else {
      last operator.ask returned answer and answer.lower_ascii() is "s" | "skip"
    }
  }

  operator.say("")
  operator.say(
    "Which mark is \"{name}\" ({display.numbered("line", lines.map(line => "{line}"))})?"
  )
  var offered = offer(catalog, name)
  loop {
    invariant is_on_show(catalog, offered)

    answer = operator.ask("Type a number to confirm it, /NAME to look for another, or s to skip.")
    if operator.chosen(answer, offered.size) is some(choice) { return offered[choice] }
    if answer.lower_ascii() is "s" | "skip" { return none }
    if answer.strip_prefix("/") is some(search) {
      offered = offer(catalog, if search.is_blank() { name } else { search })
    }
  }
}

// Shows the marks that are closest to a name, and returns them in that order.
fn offer(catalog: Catalog, name: Str) -> List<Size> {
  claim is_on_show(catalog, result)

  offered = ranking.closest(catalog, name)
  operator.list(offered.map(index => describe(catalog.marks[index])))
  offered
}

// Whether the latest list was of these marks, in this order.
spec fn is_on_show(catalog: Catalog, offered: [Size]) -> Bool {
  last operator.list(labels) returned _
    and labels.size == offered.size
    and every at, index in offered {
      index < catalog.marks.size and labels[at] == describe(catalog.marks[index])
    }
}

fn describe(mark: Mark) -> Text {
  claim result == mark.name or mark.height is some(height) and result == "{mark.name} ({height} m)"

  if mark.height is some(height) { "{mark.name} ({height} m)" } else { mark.name }
}
