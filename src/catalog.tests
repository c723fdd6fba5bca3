import ./sheet { Mistake }

test "a catalog is read as a spreadsheet writes it" {
  text = "\u{feff}Height, Mark ,Remarks\r\n100.25,  BM   12A ,\"wall, east\"\r\n,,\r\n,Gate,\r\n"
  expect parse(text).marks
    == [Mark { name: "BM 12A", height: 100.25 }, Mark { name: "Gate", height: none }]
}

test "columns that are ignored may have the same name" {
  expect parse("mark,note,height,Note\nA,bolt,1,wall").marks == [Mark { name: "A", height: 1 }]
}

test "a mark may be at the datum, or below it" {
  expect parse("mark,height\nA,0\nB,-2.5").marks
    == [Mark { name: "A", height: 0 }, Mark { name: "B", height: -2.5 }]
}

test "a mistake in a catalog is reported with its line" {
  expect parse(each("", "\n, \n")) fails Mistake {
    line: 1,
    message: "the header has no column \"mark\"",
  }

  expect parse("mark\nA") fails Mistake { line: 1, message: "the header has no column \"height\"" }
  expect parse("\n\nmark\nA") fails Mistake { line: 3, .. }
  expect parse("mark,height\n,1") fails Mistake { line: 2, message: "the mark has no name" }
  expect parse("mark,height\nA,1\n\nA,2") fails Mistake {
    line: 4,
    message: "\"A\" is already on line 2",
  }

  expect parse("mark,height\nA,1.00005") fails Mistake {
    line: 2,
    message: "the height \"1.00005\" isn't a number of metres with at most 4 decimals",
  }

  expect parse("mark,height\nA,1,5") fails Mistake { line: 2, .. }
}

test "only case and spaces are folded" {
  marks = parse("mark,height\nBM 12,\nBM 12A,\nÉglise,")
  expect marks.exact_match(each("BM 12A", "bm12a", "B M 1 2 a", "bm\u{a0}12\ta")) == 1
  expect marks.exact_match(each("éGLISE", "e\u{301}glise")) == 2
  expect marks.exact_match(each("Benchmark 12 A", "BM-12A", "BM 012A", "BM 1", "Eglise", ""))
    is none
}

// The claims about matching call `fold`, so they'd still hold if it dropped too much.
test "no ASCII character but a space is dropped, and only a letter's case is changed" {
  for code in 33..127 {
    written = "{Char(u8(code))}"
    folded = "{Char(u8(if 65 <= code <= 90 { code + 32 } else { code }))}"
    expect fold("{written}B {written}1{written}{written} ") == "{folded}b{folded}1{folded}{folded}"
  }
}

test "a long name is folded to its end" { expect fold("Ab 0".repeat(500)) == "ab0".repeat(500) }

test "a name that folds to two marks matches neither" {
  marks = parse("mark,height\nBM 1 23,\nBM 12 3,")
  expect marks.exact_match(each("bm123", "BM 1 23")) is none
}

test "a height is written with four decimals, in its own mark's row" {
  heights: Map<Size, Level> = Map.of_pairs([(2, -0.25), (0, 101.2)])
  expect with_heights("mark,height\nA,\n\nB,1.5\n,\nC,\nD,", heights)
    == "mark,height\nA,101.2000\n\nB,1.5\n,\nC,-0.2500\nD,"
}

// The ways to type an empty height, and what goes around the one that replaces it.
table EmptyCell | written: Str | quote: Str {
  bare          | ""           | ""
  spaces        | " \t\u{a0}"  | ""
  quoted        | "\"\""       | "\""
  quoted_space  | "\" \""      | "\""
}

type Typed = blank_line | no_mark | published | left(EmptyCell) | filled(EmptyCell, Level)
data TypedLine { typed: Typed, remark: Text, is_quoted: Bool, has_cr: Bool }

// Returns the line that has these cells, starting from the one at `first`.
fn rotated(cells: [Text], first: u8) -> Text {
  (cells[first % cells.size..] + cells[..first % cells.size]).join(",")
}

test "nothing changes but the heights that are given, however the catalog was typed" (
  lines: List<TypedLine>,
  first: u8,
  has_last_ending: Bool,
) {
  start = each("", "\u{feff}", "\r\n\n", "\u{feff}\n")
  var before = "{start}{rotated(["\"Mark\"", " HEIGHT ", "", ""], first)}"
  var after = copy before, heights = Map<Size, Level>(), count: Size = 0
  for line in lines {
    name: Text = if line.is_quoted { "\"BM  {count}, \"\"old\"\"\"" } else { " BM {count}" }

    // A cell with several lines is refused, as sheet.tests shows.
    remark = "\"{line.remark.replace("\n", " ").replace("\r", " ").replace("\"", "\"\"")}\""
    var was: List<Text> = [name, " +01.50", remark, "=1"]
    match line.typed {
      :blank_line => was = [""]
      :no_mark => was = ["", "", remark, ""]
      :published => {}
      :left(empty) | :filled(empty, _) => was[1] = empty.written
    }

    var now = copy was
    if line.typed is :filled(empty, height) {
      heights[count] = height
      now[1] = "{empty.quote}{height}{empty.quote}"
    }

    if line.typed is not (:blank_line | :no_mark) { count += 1 }
    ending = if line.has_cr { "\r\n" } else { "\n" }
    before.add(ending + rotated(was, first))
    after.add(ending + rotated(now, first))
  }

  ending = if has_last_ending { "\n" } else { "" }
  expect parse(before + ending).marks.size == count
  expect with_heights(before + ending, heights) == after + ending
}
