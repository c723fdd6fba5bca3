// Decides which catalog mark, if any, each of the book's station names stands for.
import ./book { Loop }
import ./catalog { Catalog, Mark }

// A mark is given by its position in the catalog.
pub type Match = exact(Size) | skipped

pub fn Match.mark(self) -> Size? {
  match self {
    :exact(index) => index
    :skipped => none
  }
}

// The match for each spelling in the book, in the order that they first appear.
pub type Names { pub readonly matches: Map<Text, Match> }

pub fn Names.mark_for(self, known: Catalog, name: Str) -> read Mark? {
  from known

  known.marks[try @matches.get(name)?.mark()]
}

// Returns the lines that each spelling is on.
pub fn spellings(loops: [Loop]) -> Map<Text, List<Int>> {
  var lines = Map<Text, List<Int>>()
  for run in loops {
    for entry in run.entries {
      if not entry.station.is_empty() { lines.get_or_insert(entry.station, []).push(entry.line) }
    }
  }

  lines
}

pub fn settle(known: Catalog, written: Map<Text, List<Int>>) -> Names {
  var matches = Map<Text, Match>()
  for name, _ in written {
    matches[name] = if known.exact_match(name) is some(index) { :exact(index) } else { :skipped }
  }

  Names { matches }
}
