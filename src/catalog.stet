// The survey catalog, and the one kind of match that needs no confirmation.
import unicode
import ./lengths { Level }
import ./sheet

// A mark with no `height` can't open or close a loop until one is carried to it.
pub data Mark { name: Text, height: Level? }

// `keys` has the folded name of each mark. `positions` has where each key first is, and `repeated`
// has the keys that are somewhere else too.
pub type Catalog {
  pub readonly marks: List<Mark>,
  pub readonly keys: List<Text>,
  positions: Map<Text, Size>,
  repeated: Set<Text>,
} where keys.size == marks.size
  claim every index, mark in @marks { @keys[index] == fold(mark.name) }
  claim is_index_of(@positions, @repeated, @keys)

spec fn is_index_of(positions: Map<Text, Size>, repeated: Set<Text>, keys: [Text]) -> Bool {
  (every key, at in positions { at < keys.size and keys[at] == key })
    and (every at, key in keys {
      positions.has(key) and (positions[key] == at or repeated.has(key))
    })
    and every key in repeated {
      any at, other in keys { other == key and positions.get(key) != at }
    }
}

// Returns a name with its case folded and its spaces removed.
pub fn fold(name: Str) -> Text { unicode.name_key(unicode.words(name).join("")) }

pub fn Catalog.new(take marks: List<Mark>) -> Catalog {
  keys = marks.map(mark => fold(mark.name))
  var positions = Map<Text, Size>(), repeated = Set<Text>()
  for at, key in keys {
    invariant is_index_of(positions, repeated, keys[..at])

    if positions.has(key) { repeated.add(key) } else { positions[key] = at }
  }

  Catalog { marks, keys, positions, repeated }
}

// Returns the position of the mark that has this name once both are folded, if just one has.
pub fn Catalog.exact_match(self, name: Str) -> Size? {
  claim if result is some(found) { found < @marks.size and @is_only_match(found, name) }
  claim every index in 0..@marks.size {
    if @is_only_match(index, name) { result == index }
  }

  key = fold(name)
  if @repeated.has(key) { none } else { @positions.get(key) }
}

// Whether the mark at `index`, and no other, has this name once both are folded.
pub spec fn Catalog.is_only_match(self, index: Int, name: Str) -> Bool {
  every other, mark in @marks { (fold(mark.name) == fold(name)) == (other == index) }
}

const columns: [Str] = ["mark", "height"]

pub fn parse(text: Str) -> Catalog {
  claim if succeeds {
    last sheet.read_rows returned rows
      and result.marks.size == rows.size
      and every index, mark in result.marks {
        mark.name == rows[index].text("mark") and mark.height == rows[index].level("height")
      }
  }

  var marks = List<Mark>(), lines = Map<Text, Int>()
  for row in sheet.read_rows(text, columns) {
    name = row.text("mark")
    if name.is_empty() { fail row.mistake("the mark has no name") }
    if lines.get(name) is some(line) { fail row.mistake("\"{name}\" is already on line {line}") }
    lines[name] = row.line
    marks.push(Mark { name, height: row.level("height") })
  }

  Catalog.new(marks)
}

// Returns a catalog's text with these heights for the marks at these positions. The text has to be
// one that `parse` accepts.
pub fn with_heights(text: Str, heights: Map<Size, Level>) -> Text {
  rows = sheet.read_rows(text, columns)
  sheet.with_cells(text, "height", heights.map((at, height) => (rows[at].line, "{height}")))
}
