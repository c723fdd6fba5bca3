// Reading the catalog and the book.
import server/scenarios { CommandResult, read_file, run_command, write_file }
import ../main { on_machine }
import ./helpers {
  book_header, plain_loop, save_next, two_benches, two_loops, usual_marks, with_files,
}

test "a file that's missing or wrong is named" with scenarios {
  with_files(usual_marks, "1,08:00,BM 12A,1,,", () => {
    expect run_command("x book")
      == CommandResult { exit_code: 2, stderr: "stationmatch: x: no such file or folder\n" }
    expect run_command("marks book") == CommandResult {
      exit_code: 2,
      stderr: "stationmatch: book: line 2: loop 1 needs an opening and a closing check\n",
    }
  })
}

test "a loop that passes midnight without dates is refused" with scenarios {
  marks = "mark,height\nBM 1,100\n"
  rows = """
    1,23:50,BM 1,1.5,,
    1,00:10,BM 1,,,1.5
    """
  with_files(marks, rows, () => {
    ran = run_command("marks book")
    expect ran.stderr.contains("book: line 3: the time is before the row above's")
    expect ran.exit_code == 2 and ran.stdout == ""
  })
}

// ## Quotes

const open_quote = "a quote (\") is still open at the end of the line"

test "ditto marks don't hide the row between them" with scenarios {
  with_files(usual_marks, plain_loop, () => {
    write_file(
      "ditto_marks",
      "mark,type,height\nChurch Step,bolt,\nBM 12A,\",100\nBM 12B,\",101.5\n",
    )
    write_file(
      "ditto_book",
      """
        loop,time,station,backsight,intermediate,foresight,remarks
        1,08:00,BM 12A,1,,,windy
        1,08:10,Church Step,,0.5,,"
        1,08:20,Church Step,,0.55,,"
        1,09:00,BM 12A,,,1,
        """,
    )
    (files, at_fault) =
      each(("marks ditto_book", "ditto_book"), ("ditto_marks book", "ditto_marks"))
    expect run_command(files)
      == CommandResult { exit_code: 2, stderr: "stationmatch: {at_fault}: line 3: {open_quote}\n" }
  })
}

test "ditto marks don't hide a row that's a cell short" with scenarios {
  on_machine(() => {
    write_file("marks", two_benches)
    write_file(
      "book",
      """
        loop,time,station,backsight,intermediate,foresight,remark
        1,08:00,BM 1,1.5,,,
        1,08:10,Peg,,1.0,,"
        1,08:30,Peg,,1.05,"
        1,09:00,BM 1,,,1.5,
        """,
    )
    expect run_command("marks book")
      == CommandResult { exit_code: 2, stderr: "stationmatch: book: line 3: {open_quote}\n" }
  })
}

test "a remark of several lines is refused, and one with a comma and quotes isn't" with scenarios {
  marks = """
    mark,height,note
    BM 2,101.5000,"bolt, by the ""Swan""\"
    BM 1,100.0000,"rivet
    in the wall"
    """
  with_files(marks, "1,08:00,BM 1,1.5,,\n1,09:00,BM 1,,,1.5\n", () => {
    expect run_command("marks book")
      == CommandResult { exit_code: 2, stderr: "stationmatch: marks: line 3: {open_quote}\n" }
  })
}

// ## Blank rows

test "a line of spaces or tabs is passed over, and so is a short row of empty cells"
    with scenarios {
  rows = "1,08:00,BM 1,1.5,,\n \t\n1,08:30,A,,0.5,\n,,\n1,09:00,BM 1,,,1.504\n  \n"
  marks = "mark,height\nBM 1,100\n \nA,\n\t\n"
  with_files(marks, rows, () => {
    expect run_command(save_next) == CommandResult {
      stderr: "Saved 1 new height to next.csv.\n",
      stdout: """
        Names
        Written as  Mark  Match
        BM 1        BM 1  exact
        A           A     exact

        Loop 1: misclosure -4.0 mm
        Line  Time   Station  Reduced m  Drift mm  Corrected m
           2  08:00  BM 1      100.0000       0.0     100.0000
           4  08:30  A         101.0000      -2.0     101.0020
           6  09:00  BM 1       99.9960      -4.0     100.0000

        Stations, with a tolerance of 3.0 mm
        Station  Height m  Catalog m  Values  Spread mm  Result
        BM 1     100.0000   100.0000       2        0.0  agreed
        A        101.0020                  1        0.0  not repeated

        """,
    }

    expect read_file("next.csv") == "mark,height\nBM 1,100\n \nA,101.0020\n\t\n"
  })
}

test "a row of empty cells above the header is passed over" with scenarios {
  on_machine(() => {
    write_file("marks", ",\n \nmark,height\nBM 1,100\nA,\n")
    write_file(
      "book",
      ",,,,,\n{book_header}1,08:00,BM 1,1.5,,\n1,08:30,A,,0.5,\n1,09:00,BM 1,,,1.5\n",
    )
    expect run_command(save_next) == CommandResult {
      stderr: "Saved 1 new height to next.csv.\n",
      stdout: """
        Names
        Written as  Mark  Match
        BM 1        BM 1  exact
        A           A     exact

        Loop 1: misclosure 0.0 mm
        Line  Time   Station  Reduced m  Drift mm  Corrected m
           3  08:00  BM 1      100.0000       0.0     100.0000
           4  08:30  A         101.0000       0.0     101.0000
           5  09:00  BM 1      100.0000       0.0     100.0000

        Stations, with a tolerance of 3.0 mm
        Station  Height m  Catalog m  Values  Spread mm  Result
        BM 1     100.0000   100.0000       2        0.0  agreed
        A        101.0000                  1        0.0  not repeated

        """,
    }

    expect read_file("next.csv") == ",\n \nmark,height\nBM 1,100\nA,101.0000\n"
  })
}

table BlankCell  | written: Str {
  empty          | ""
  spaces         | "  "
  tab            | "\t"
  no_break_space | "\u{a0}"
  quoted         | "\"\""
  quoted_space   | "\" \""
}

// `place` picks the line that the row goes above, or the end of the file.
data BlankRow { place: u8, cells: List<BlankCell>, has_cr: Bool }

// Returns the text with the rows added, and the number that each of its own lines then has.
fn with_blank_rows(text: Str, blanks: [BlankRow]) -> (Text, List<Int>) {
  lines = text.lines()
  var padded = "", numbers = List<Int>()
  for at in 0..=lines.size {
    for blank in blanks.filter(one => Int(one.place) % (lines.size + 1) == at) {
      padded.add(blank.cells.map(cell => cell.written).join(","))
      padded.add(if blank.has_cr { "\r\n" } else { "\n" })
    }

    line = lines.get(at) else break
    padded.add("{line}\n")
    numbers.push(padded.count("\n"))
  }

  (padded, numbers)
}

test "blank rows, wherever they are, change only line numbers, and stay in the saved catalog" (
  in_marks: List<BlankRow>,
  in_book: List<BlankRow>,
) with scenarios {
  start = each("", "\u{feff}")
  with_files(usual_marks, two_loops, () => {
    plain = run_command(save_next, input: "2\n")
    saved = read_file("next.csv") else panic("the catalog was saved")
    (padded, numbers) = with_blank_rows(book_header + two_loops, in_book)
    write_file("marks", "{start}{with_blank_rows(usual_marks, in_marks).0}")
    write_file("book", "{start}{padded}")
    ran = run_command("marks book --save-catalog padded.csv", input: "2\n")

    var report = plain.stdout.replace("kept line 7", "kept line {numbers[6]}")
    for at, number in reverse numbers {
      report = report.replace("\n   {at + 1}  ", "\n{"{number}".pad_start(4)}  ")
    }

    expect ran.exit_code == 0 and ran.stdout == report
    expect read_file("padded.csv") == "{start}{with_blank_rows(saved, in_marks).0}"
  })
}
