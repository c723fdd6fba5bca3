// What the catalog and the field book have in common: CSV with named columns, typed by hand.
import csv
import unicode
import ./lengths { Level }

// A mistake in a file, and the line that it's on.
pub data Mistake { line: Int, message: Text }

// One row, whose cells have no spaces at either end and only single spaces inside.
pub type Row { pub readonly line: Int, cells: List<Text>, columns: [Str] }

pub fn Row.text(self, column: Str) -> Text {
  @cells[@columns.find(column) else panic("only the columns given to `read` are asked for")]
}

// Returns none if the cell is empty.
pub fn Row.level(self, column: Str) -> Level? {
  cell = @text(column)
  if cell.is_empty() { return none }
  lengths.parse_level(cell)
    else fail @mistake("the {column} \"{cell}\" isn't a number of metres with at most 4 decimals")
}

pub fn Row.mistake(self, message: Str) -> Mistake { Mistake { line: @line, message } }

// Returns the rows that aren't blank. The header has to name all of `columns`, in any order and any
// case. Other columns, such as remarks, are ignored.
pub fn read_rows(text: Str, columns: [Str]) -> List<Row> {
  parse(text, columns) catch csv.ParseError(e) {
    fail Mistake { line: e.line, message: "{e.kind.message()}" }
  }
}

fn parse(text: Str, columns: [Str]) -> List<Row> {
  var reader = csv.named_reader(text, ',')
  reader.rename_columns(name => name.trim().lower_ascii())
  positions = columns.map(column => {
    reader.names.find_where(name => name == column)
      else fail Mistake { line: 1, message: "the header has no column \"{column}\"" }
  })

  var rows = List<Row>()
  while reader.next() {
    cells = positions.map(position => unicode.words(reader.row[position]).join(" "))
    if cells.any(cell => not cell.is_empty()) {
      rows.push(Row { line: reader.line, cells, columns })
    }
  }

  rows
}
