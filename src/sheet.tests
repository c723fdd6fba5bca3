const wanted: [Str] = ["mark", "height"]

table Quoting | before: Str | after: Str | keeps_text: Bool {
  plain       | ""          | ""         | true
  quoted      | "\""        | "\""       | true
  unclosed    | "\""        | ""         | true
  unopened    | ""          | "\""       | true
  ditto       | "\""        | ""         | false
}

// Quotes pair up when they're in the same column, so all of a file's are put in one. The first of
// `quotings` is for the header.
test "wherever quotes are typed, every line is a row or the file is refused" (
  quotings: [Quoting; 4],
  column: u8,
  has_cr: Bool,
) {
  var text = ""
  for index, quoting in quotings {
    var cells: List<Text> = ["BM {index}", "bolt", "{index}.5", "wall"]
    if index == 0 { cells = ["mark", "type", "height", "remarks"] }
    edit cell = cells[column % 4]
    cell = "{quoting.before}{if quoting.keeps_text { "{cell}" } else { "" }}{quoting.after}"
    text.add(cells.join(",") + if has_cr { "\r\n" } else { "\n" })
  }

  rows = read_rows(text, wanted) catch _ {
    expect quotings.any(quoting => quoting is :unclosed | :unopened | :ditto)
    return
  }

  expect rows.map(row => row.line) == [2, 3, 4]
}

// A line's cells are all plain but its last, so that it's often a row until its quote is reached.
data Line { width: Width, last: Quoting, has_cr: Bool }
type Width = Int where 1 <= it <= 4

fn Line.text(self, mark: Str) -> Text {
  var cells: List<Text> = [mark, "1.5", "wall", "east"]
  cells.truncate(@width)
  edit cell = cells[@width - 1]
  cell = "{@last.before}{if @last.keeps_text { "{cell}" } else { "" }}{@last.after}"
  cells.join(",") + if @has_cr { "\r\n" } else { "\n" }
}

test "each line is a row, or else the first that isn't one is refused" (lines: [Line; 3]) {
  var text = "mark,height,remarks\n"
  for at, line in lines { text.add(line.text("BM {at}")) }
  for at, line in lines {
    if line.width != 3 or line.last is :unclosed | :unopened | :ditto {
      expect read_rows(text, wanted) fails Mistake { line: at + 2, .. }
      return
    }
  }

  expect read_rows(text, wanted).map(row => (row.line, row.text("mark")))
    == [(2, "BM 0"), (3, "BM 1"), (4, "BM 2")]
}

test "a quote that's open at the end of its line is refused, in any column and in the header" {
  remark = each(
    "\"On the wall,\nby the gate\"",
    "\"Bolt\r\n\r\nWall, east side, 1 m up\r\n\"",
    "\"Bolt\rC,3,\"",
    "\"Bolt \"\"",
  )
  (line, text) = each(
    (2, "remarks,mark,height\n{remark},A,1\n,B,2"),
    (2, "mark,remarks,height\nA,{remark},1\nB,,2"),
    (2, "mark,height,remarks\nA,1,{remark}\nB,2,"),
    (5, "\nmark,height,remarks\nA,1,\n\nB,2,{remark}"),
    (1, "mark,height,{remark}\nA,1,\nB,2,"),
  )
  expect read_rows(text, wanted) fails Mistake {
    line,
    message: "a quote (\") is still open at the end of the line",
  }
}

test "quoted commas and doubled quotes are read within a line" {
  rows = read_rows("\"mark\",height,\"a, b\"\n\"Bolt, \"\"Swan\"\"\",\"1\",\"\"\"\"", wanted)
  expect rows.map(row => (row.text("mark"), row.text("height"))) == [("Bolt, \"Swan\"", "1")]
}

// Few names are drawn, so that they often repeat.
table Heading | written: Str {
  dist        | "dist"
  capitals    | " DIST"
  remarks     | "remarks"
  blank       | ""
}

data OtherColumn { heading: Heading, position: u8, cell: Text }

test "other columns make no difference to what's read" (others: List<OtherColumn>) {
  var header: List<Text> = ["mark", "height"], cells: List<Text> = ["A", "1.5"]
  for other in others {
    at = Int(other.position) % (header.size + 1)
    header.insert(at, other.heading.written)

    // A cell with several lines is refused, as a test above shows.
    one_line = other.cell.replace("\n", " ").replace("\r", " ")
    cells.insert(at, "\"{one_line.replace("\"", "\"\"")}\"")
  }

  rows = read_rows("{header.join(",")}\n{cells.join(",")}", wanted)
  expect rows.map(row => (row.line, row.text("mark"), row.text("height"))) == [(2, "A", "1.5")]
}

test "a column that's read can't be there twice" {
  expect read_rows(
    each("mark,height,height\nA,1,2", "mark,height, Mark\nA,1,B"),
    wanted,
  ) fails Mistake { line: 1, .. }
}

test "a row has as many cells as the header" {
  expect read_rows(
    "mark,height,remarks\n{each("A", "A,1", "A,1,5,wall", "A,1,,")}",
    wanted,
  ) fails Mistake { line: 2, message: "a row has a different number of cells than the header" }
}

test "a row isn't blank if any of its cells has something, even one that isn't read" {
  row = each(",,,wall", " ,wall", "\",\"", "\"\"\"\"")
  expect read_rows("mark,height,remarks\n \n{row}", wanted) fails Mistake {
    line: 3,
    message: "a row has a different number of cells than the header",
  }

  expect read_rows(",\n{row}\nmark,height,remarks", wanted) fails Mistake {
    line: 2,
    message: "the header has no column \"mark\"",
  }
}
