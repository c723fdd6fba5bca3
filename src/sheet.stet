// What the catalog and the field book have in common: CSV with named columns, typed by hand.
import csv
import unicode
import ./lengths { Level }

// A mistake in a file, and the line that it's on.
pub data Mistake { line: Int, message: Text }

// One row, whose cells have no spaces at either end and only single spaces inside.
pub type Row { pub readonly line: Int, cells: List<Text>, columns: [Str] }

pub fn Row.text(self, column: Str) -> Text {
  @cells[@columns.find(column) else panic("only the columns given to `read_rows` are asked for")]
}

// Returns none if the cell is empty.
pub fn Row.level(self, column: Str) -> Level? {
  cell = @text(column)
  if cell.is_empty() { return none }
  lengths.parse_level(cell)
    else fail @mistake("the {column} \"{cell}\" isn't a number of metres with at most 4 decimals")
}

pub fn Row.mistake(self, message: Str) -> Mistake { Mistake { line: @line, message } }

// Returns the rows that aren't blank. The header has to name all of `columns`, in any order and any
// case. Other columns, such as remarks, are ignored.
pub fn read_rows(text: Str, columns: [Str]) -> List<Row> {
  // No row is lost: each line but the header is a row, with its own cells, unless it's blank.
  claim if succeeds {
    last read_header returned header and every at, line in text.lines() {
      if line != "" and at != header.0 and not is_blank_line(line, at + 1) {
        any split_line(given, number) returned written {
          given == line and number == at + 1 and any pick_cells(whole, _) returned cells {
            whole == written
              and (cells.all(cell => cell == "")
                or any row in result { row.line == at + 1 and row.cells == cells })
          }
        }
      }
    }
  }

  lines = text.lines()
  (header_at, names) = read_header(lines)
  positions = columns.map(column => position_of(column, names, header_at + 1))

  var rows = List<Row>()
  for at, line in lines {
    if at <= header_at or line.is_empty() { continue }
    written = split_line(line, at + 1)
    if is_blank(written) { continue }
    if written.size != names.size { fail csv_mistake(at + 1, :wrong_cell_count) }
    cells = pick_cells(written, positions)
    if cells.any(cell => not cell.is_empty()) { rows.push(Row { line: at + 1, cells, columns }) }
  }

  rows
}

// Returns the text with new cells in one column, and the rest as it was, byte for byte. Each cell
// comes with the line of its row. The text has to be one that `read_rows` accepts.
pub fn with_cells(text: Str, column: Str, cells: [(Int, Text)]) -> Text {
  (header_at, names) = read_header(text.lines())
  position = position_of(column, names, header_at + 1)

  // A row is one line, so its line is the number that `csv` gives it.
  changes = cells.map(((line, cell)) => csv.Change.set(line, position, cell))
  csv.with_changes(text, csv.Writer.for_programs(','), changes) catch _ {
    panic("the text has been read, and has these rows")
  }
}

// Returns the position of the header, which is the first line that isn't blank, and the names of
// its columns. If every line is blank, it has none.
fn read_header(lines: [Str]) -> (Size, List<Text>) {
  claim if succeeds {
    every at in 0..result.0 { at < lines.size and is_blank_line(lines[at], at + 1) }
  }

  for at, line in lines {
    written = split_line(line, at + 1)
    if not is_blank(written) { return (at, written.map(name => name.trim().lower_ascii())) }
  }

  (0, [])
}

fn is_blank(written: [Text]) -> Bool { written.all(cell => unicode.trim(cell).is_empty()) }

spec fn is_blank_line(text: Str, line: Int) -> Bool {
  split_line(text, line) returns written and every cell in written { unicode.trim(cell) == "" }
}

fn pick_cells(written: [Text], positions: [Size]) -> List<Text> {
  positions.map(position => unicode.words(written[position]).join(" "))
}

// Each line has a reader of its own. To one that saw the whole file, two ditto marks would be a
// quoted cell, which swallows the rows between them.
fn split_line(text: Str, line: Int) -> List<Text> {
  // `csv.reader` would drop a byte-order mark, which `lines` has done for the start of the file.
  var reader = csv.reader_with_blank_lines(text, ',')
  _ = reader.next() catch e { fail csv_mistake(line, e.kind) }

  // An editor may show a lone CR as the end of a line, so one in quotes could hide a row too.
  if text.has('\r') { fail csv_mistake(line, :unclosed_quote) }
  reader.row
}

fn csv_mistake(line: Int, kind: csv.ErrorKind) -> Mistake {
  if kind is :unclosed_quote {
    Mistake { line, message: "a quote (\") is still open at the end of the line" }
  } else {
    Mistake { line, message: "{kind.message()}" }
  }
}

fn position_of(column: Str, names: [Text], line: Int) -> Size {
  if names.count(name => name == column) > 1 {
    fail Mistake { line, message: "the header has more than one column \"{column}\"" }
  }

  names.find_where(name => name == column)
    else fail Mistake { line, message: "the header has no column \"{column}\"" }
}
