// What the catalog and the field book have in common: CSV with named columns, typed by hand.
import csv
import unicode
import ./lengths { Level }

// A mistake in a file, and the line that it's on.
pub data Mistake { line: Int, message: Text }

// One row, whose cells have no spaces at either end and only single spaces inside.
pub type Row { pub readonly line: Int, cells: List<Text>, columns: [Str] }

pub fn Row.text(self, column: Str) -> Text {
  @cells[@columns.find(column) else panic("only the columns given to `read` are asked for")]
}

// Returns none if the cell is empty.
pub fn Row.level(self, column: Str) -> Level? {
  cell = @text(column)
  if cell.is_empty() { return none }
  lengths.parse_level(cell)
    else fail @mistake("the {column} \"{cell}\" isn't a number of metres with at most 4 decimals")
}

pub fn Row.mistake(self, message: Str) -> Mistake { Mistake { line: @line, message } }

// Returns the rows that aren't blank. The header has to name all of `columns`, in any order and any
// case. Other columns, such as remarks, are ignored.
pub fn read_rows(text: Str, columns: [Str]) -> List<Row> {
  parse(text, columns) catch csv.ParseError(e) {
    fail Mistake { line: e.line, message: "{e.kind.message()}" }
  }
}

fn parse(text: Str, columns: [Str]) -> List<Row> {
  // `csv.named_reader` would refuse a repeated name, even among the columns that are ignored.
  var reader = csv.reader(text, ',')
  header: List<Text> = if reader.next() { reader.row } else { [] }
  if row_like_lines(header).any(at => at > 0) { fail runaway_quote(reader.line) }
  names = header.map(name => name.trim().lower_ascii())
  positions = columns.map(column => position_of(column, names, reader.line))

  var rows = List<Row>()
  while reader.next() {
    if row_like_lines(reader.row).size > 1 { fail runaway_quote(reader.line) }
    if reader.row.size != header.size {
      fail csv.ParseError { line: reader.line, kind: :wrong_cell_count }
    }

    cells = positions.map(position => unicode.words(reader.row[position]).join(" "))
    if cells.any(cell => not cell.is_empty()) {
      rows.push(Row { line: reader.line, cells, columns })
    }
  }

  rows
}

fn position_of(column: Str, names: [Text], line: Int) -> Size {
  if names.count(name => name == column) > 1 {
    fail Mistake { line, message: "the header has more than one column \"{column}\"" }
  }

  names.find_where(name => name == column)
    else fail Mistake { line, message: "the header has no column \"{column}\"" }
}

// To CSV, two ditto marks or other stray quotes are one cell, which swallows the rows between them.
// This returns the positions of a record's lines that look like rows of their own.
fn row_like_lines(record: [Text]) -> List<Int> {
  var found = List<Int>()
  for at, line in record.join(",").lines() {
    if looks_like_row(line, record.size) { found.push(at) }
  }

  found
}

// A line of a remark has too few commas for a row, or else only words between them.
fn looks_like_row(line: Str, width: Int) -> Bool {
  line.count(",") >= width - 1
    and line.split(',').any(cell => cell.is_blank() or lengths.parse_level(cell.trim()) is not none)
}

fn runaway_quote(line: Int) -> Mistake {
  Mistake { line, message: "a quote (\") runs on into another row" }
}
