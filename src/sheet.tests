const wanted: [Str] = ["mark", "height"]

table Quoting | before: Str | after: Str | keeps_text: Bool {
  plain       | ""          | ""         | true
  quoted      | "\""        | "\""       | true
  unclosed    | "\""        | ""         | true
  unopened    | ""          | "\""       | true
  ditto       | "\""        | ""         | false
}

// Quotes pair up when they're in the same column, so all of a file's are put in one. The first of
// `quotings` is for the header.
test "wherever quotes are typed, every line is a row or the file is refused" (
  quotings: [Quoting; 4],
  column: u8,
  has_cr: Bool,
) {
  var text = ""
  for index, quoting in quotings {
    var cells: List<Text> = ["BM {index}", "bolt", "{index}.5", "wall"]
    if index == 0 { cells = ["mark", "type", "height", "remarks"] }
    edit cell = cells[column % 4]
    cell = "{quoting.before}{if quoting.keeps_text { "{cell}" } else { "" }}{quoting.after}"
    text.add(cells.join(",") + if has_cr { "\r\n" } else { "\n" })
  }

  rows = read_rows(text, wanted) catch _ {
    expect quotings.any(quoting => quoting is :unclosed | :unopened | :ditto)
    return
  }

  expect rows.map(row => row.line) == [2, 3, 4]
}

test "a remark may have several lines, in any column" {
  remark = each("\"On the wall,\nby the gate\"", "\"Bolt\r\n\r\nWall, east side, 1 m up\r\n\"")
  text = each(
    "remarks,mark,height\n{remark},A,1\n,B,2",
    "mark,remarks,height\nA,{remark},1\nB,,2",
    "mark,height,remarks\nA,1,{remark}\nB,2,",
    "mark,height,{remark}\nA,1,\nB,2,",
  )
  expect read_rows(text, wanted).map(row => row.text("mark") + row.text("height")) == ["A1", "B2"]
}
