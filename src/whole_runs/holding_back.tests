// The heights that are left out of a saved catalog.
import server/scenarios { CommandResult, read_file, run_command, write_file }
import ./helpers {
  book_header, headings, limit_warning, loop_on, save_next, station_row, temporary_marks,
  with_files,
}

// Returns the lines of standard error that name an unsaved height, from its mark on.
fn unsaved(ran: CommandResult) -> List<Text> {
  ran.stderr.lines().filter_map(line => "{try line.strip_prefix("Didn't save the height of ")}")
}

// Returns a line between two marks that's read as level.
fn line_between(name: Str, opening: Str, closing: Str) -> Text {
  "{name},8:00,{opening},2,,\n{name},9:00,{closing},,,2\n"
}

// ## For a flag, or for their size

test "a height from a loop beyond the limit isn't saved, so the next book can't stand on it"
    with scenarios {
  rows = "1,8:00,BM 1,1.5,,\n1,8:30,TBM A,,1,\n1,9:00,BM 1,,,0.5\n"
  with_files(temporary_marks, rows + loop_on("2", "BM 1", [("TBM B", "1")]), () => {
    ran = run_command(save_next)
    expect ran.exit_code == 1 and ran.stderr == limit_warning("1", "+1000.0", "12.0") + """
      Didn't save the height of "TBM A", from flagged loop 1.
      Saved 1 new height to next.csv.

      """
    expect read_file("next.csv") == temporary_marks.replace("TBM B,", "TBM B,101.0000")

    write_file("day2.csv", book_header + loop_on("3", "TBM A", [("Culvert", "1")]))
    expect headings(run_command("next.csv day2.csv"))
      == "Loop 3: not reduced, as the catalog has no height for \"TBM A\" (line 2)"
  })
}

test "a height that rests on a loop that I flagged isn't saved, however far back" with scenarios {
  rows = loop_on("1", "BM 1", [("TBM A", "1"), ("Culvert", "1"), ("Culvert", "1.1")])
    + loop_on("2", "TBM A", [("TBM B", "1")])
    + loop_on("3", "TBM B", [("TBM C", "1"), ("BM 2", "1")])
  with_files(temporary_marks, rows, () => {
    ran = run_command(save_next, input: "3\n")
    expect ran.exit_code == 1 and ran.stderr.ends_with("""
      Type the number of your choice.
      Didn't save the height of "TBM A", from flagged loop 1.
      Didn't save the height of "TBM B", resting on flagged loop 1.
      Didn't save the height of "TBM C", resting on flagged loop 1.
      Saved 0 new heights to next.csv.

      """)
    expect read_file("next.csv") == temporary_marks
  })
}

test "a loop that I flagged holds back what rests on it, and not another loop's heights"
    with scenarios {
  marks = "mark,height\nBM 1,100\nBM 2,102\nA,\nB,\nC,\nD,\n"
  rows = """
    1,08:00,BM 1,2,,
    1,08:30,A,,1,
    1,08:30,C,,1,
    1,08:30,C,,1.1,
    1,09:00,BM 1,,,2
    2,08:00,A,2,,
    2,08:30,B,,1.5,
    2,09:00,A,,,2
    3,08:00,BM 1,2,,
    3,08:30,D,,2.5,
    3,09:00,BM 1,,,2
    """
  with_files(marks, rows, () => {
    ran = run_command(save_next, input: "3\n")
    expect unsaved(ran) == ["\"A\", from flagged loop 1.", "\"B\", resting on flagged loop 1."]
    expect read_file("next.csv") == marks.replace("D,", "D,99.5000")
    expect ran.exit_code == 1 and ran.stdout == """
      Names
      Written as  Mark  Match
      BM 1        BM 1  exact
      A           A     exact
      C           C     exact
      B           B     exact
      D           D     exact

      Loop 1: misclosure 0.0 mm, FLAGGED for re-running
      Line  Time   Station  Reduced m  Drift mm  Corrected m
         2  08:00  BM 1      100.0000       0.0     100.0000
         3  08:30  A         101.0000       0.0     101.0000
         4  08:30  C         101.0000       0.0     101.0000
         5  08:30  C         100.9000       0.0     100.9000
         6  09:00  BM 1      100.0000       0.0     100.0000

      Loop 2: misclosure 0.0 mm
      It stands on "A" at 101.0000 m, carried from loop 1.
      It rests on flagged loop 1.
      Line  Time   Station  Reduced m  Drift mm  Corrected m
         7  08:00  A         101.0000       0.0     101.0000
         8  08:30  B         101.5000       0.0     101.5000
         9  09:00  A         101.0000       0.0     101.0000

      Loop 3: misclosure 0.0 mm
      Line  Time   Station  Reduced m  Drift mm  Corrected m
        10  08:00  BM 1      100.0000       0.0     100.0000
        11  08:30  D          99.5000       0.0      99.5000
        12  09:00  BM 1      100.0000       0.0     100.0000

      Stations, with a tolerance of 3.0 mm
      Station  Height m  Catalog m  Values  Spread mm  Result
      BM 1     100.0000   100.0000       4        0.0  agreed
      A        101.0000                  3        0.0  carried, from flagged loop 1
      C                                  2      100.0  re-run loop 1
      B        101.5000                  1        0.0  not repeated, resting on flagged loop 1
      D         99.5000                  1        0.0  not repeated

      """
  })
}

test "a height that's carried from a re-run is saved, though a flagged loop sighted its mark too"
    with scenarios {
  rows = "1,8:00,BM 1,2,,\n1,8:00,TBM A,,1,\n1,9:00,BM 1,,,1\n"
    + loop_on("1R", "BM 1", [("TBM A", "1")])
    + loop_on("2", "TBM A", [])
  with_files(temporary_marks, rows, () => {
    expect run_command(save_next).exit_code == 1
    expect read_file("next.csv") == temporary_marks.replace("TBM A,", "TBM A,101.0000")
  })
}

test "a height that a catalog can't hold isn't saved, and one that it just can is" with scenarios {
  rows = "1,8:00,BM 1,0,,\n1,8:00,TBM A,,-99999999999900,\n1,8:30,TBM B,,-99999999999900,\n"
  with_files(temporary_marks, rows + "1,9:00,BM 1,,,0.0002\n", () => {
    ran = run_command(save_next)
    expect station_row(ran, "TBM B").starts_with("TBM B 100000000000000.0001 ")
    expect ran.exit_code == 0 and ran.stderr == """
      Didn't save the height of "TBM B", which is too large for a catalog.
      Saved 1 new height to next.csv.

      """
    expect read_file("next.csv") == temporary_marks.replace("TBM A,", "TBM A,100000000000000.0000")
    expect run_command("next.csv book").exit_code == 0
  })
}

// ## For a mark in doubt

test "a height isn't saved if its only line miscloses, and nor is one that stands on it"
    with scenarios {
  rows = """
    1,08:00,BM 1,1.5,,
    1,08:10,A,,0.4,
    1,08:15,C,,1.2,
    1,08:20,BM 1,,,1.5
    2,09:00,A,1.5,,
    2,09:20,BM 2,,,0.5
    3,10:00,A,1.5,,
    3,10:10,B,,1,
    3,10:20,A,,,1.5

    """
  marks = "mark,height\nBM 1,100\nBM 2,102\nA,\nB,\nC,\n"
  with_files(marks, rows, () => {
    ran = run_command(save_next)
    expect ran.stderr == limit_warning("2", "+100.0", "12.0") + """
      Didn't save the height of "A", as loop 2 miscloses on it.
      Didn't save the height of "B", as it stands on "A", which is in doubt.
      Saved 1 new height to next.csv.

      """
    expect read_file("next.csv") == "mark,height\nBM 1,100\nBM 2,102\nA,\nB,\nC,100.3000\n"
    expect ran.exit_code == 1 and ran.stdout == """
      Names
      Written as  Mark  Match
      BM 1        BM 1  exact
      A           A     exact
      C           C     exact
      BM 2        BM 2  exact
      B           B     exact

      Loop 1: misclosure 0.0 mm
      Line  Time   Station  Reduced m  Drift mm  Corrected m
         2  08:00  BM 1      100.0000       0.0     100.0000
         3  08:10  A         101.1000       0.0     101.1000
         4  08:15  C         100.3000       0.0     100.3000
         5  08:20  BM 1      100.0000       0.0     100.0000

      Loop 2: misclosure +100.0 mm, FLAGGED for re-running
      Its misclosure is beyond the limit of 12.0 mm.
      It stands on "A" at 101.1000 m, carried from loop 1.
      Line  Time   Station  Reduced m  Drift mm  Corrected m
         6  09:00  A         101.1000       0.0     101.1000
         7  09:20  BM 2      102.1000    +100.0     102.0000

      Loop 3: misclosure 0.0 mm
      It stands on "A" at 101.1000 m, carried from loop 1.
      Line  Time   Station  Reduced m  Drift mm  Corrected m
         8  10:00  A         101.1000       0.0     101.1000
         9  10:10  B         101.6000       0.0     101.6000
        10  10:20  A         101.1000       0.0     101.1000

      Stations, with a tolerance of 3.0 mm
      Station  Height m  Catalog m  Values  Spread mm  Result
      BM 1     100.0000   100.0000       2        0.0  agreed
      A        101.1000                  4        0.0  carried
      C        100.3000                  1        0.0  not repeated
      BM 2     102.0000   102.0000       1        0.0  not repeated
      B        101.6000                  1        0.0  not repeated

      """

    write_file(
      "day2.csv",
      book_header + """
        4,08:00,A,1.5,,
        4,08:20,A,,,1.5
        5,08:00,B,1.5,,
        5,08:20,B,,,1.5
        6,08:00,C,1.5,,
        6,08:20,C,,,1.5

        """,
    )
    expect run_command("next.csv day2.csv") == CommandResult {
      exit_code: 1,
      stdout: """
        Names
        Written as  Mark  Match
        A           A     exact
        B           B     exact
        C           C     exact

        Loop 4: not reduced, as the catalog has no height for "A" (line 2)

        Loop 5: not reduced, as the catalog has no height for "B" (line 4)

        Loop 6: misclosure 0.0 mm
        Line  Time   Station  Reduced m  Drift mm  Corrected m
           6  08:00  C         100.3000       0.0     100.3000
           7  08:20  C         100.3000       0.0     100.3000

        Stations, with a tolerance of 3.0 mm
        Station  Height m  Catalog m  Values  Spread mm  Result
        C        100.3000   100.3000       2        0.0  agreed

        """,
    }
  })
}

test "a good re-run clears a mark, and a loop that miscloses on one mark puts none in doubt"
    with scenarios {
  rows = """
    1,08:00,BM 1,1.5,,
    1,08:10,A,,0.5,
    1,08:15,C,,1.2,
    1,08:20,BM 1,,,1.5
    2,09:00,A,1.5,,
    2,09:20,BM 2,,,0.4
    3,10:00,A,1.5,,
    3,10:10,B,,1,
    3,10:20,A,,,1.5
    2r,11:00,BM 2,0.5,,
    2r,11:20,A,,,1.502
    4,12:00,C,1.5,,
    4,12:20,C,,,1.48

    """
  marks = "mark,height\nBM 1,100\nBM 2,102\nA,\nB,\nC,\n"
  with_files(marks, rows, () => {
    ran = run_command(save_next)
    expect ran.stderr
      == limit_warning("2", "+100.0", "12.0")
        + limit_warning("4", "+20.0", "12.0")
        + "Saved 3 new heights to next.csv.\n"
    expect read_file("next.csv")
      == "mark,height\nBM 1,100\nBM 2,102\nA,101.0000\nB,101.5000\nC,100.3000\n"
    expect ran.exit_code == 1 and ran.stdout == """
      Names
      Written as  Mark  Match
      BM 1        BM 1  exact
      A           A     exact
      C           C     exact
      BM 2        BM 2  exact
      B           B     exact

      Loop 1: misclosure 0.0 mm
      Line  Time   Station  Reduced m  Drift mm  Corrected m
         2  08:00  BM 1      100.0000       0.0     100.0000
         3  08:10  A         101.0000       0.0     101.0000
         4  08:15  C         100.3000       0.0     100.3000
         5  08:20  BM 1      100.0000       0.0     100.0000

      Loop 2: misclosure +100.0 mm, FLAGGED for re-running
      Its misclosure is beyond the limit of 12.0 mm.
      It stands on "A" at 101.0000 m, carried from loop 1.
      Line  Time   Station  Reduced m  Drift mm  Corrected m
         6  09:00  A         101.0000       0.0     101.0000
         7  09:20  BM 2      102.1000    +100.0     102.0000

      Loop 3: misclosure 0.0 mm
      It stands on "A" at 101.0000 m, carried from loop 1.
      Line  Time   Station  Reduced m  Drift mm  Corrected m
         8  10:00  A         101.0000       0.0     101.0000
         9  10:10  B         101.5000       0.0     101.5000
        10  10:20  A         101.0000       0.0     101.0000

      Loop 2r: misclosure -2.0 mm
      It stands on "A" at 101.0000 m, carried from loop 1.
      Line  Time   Station  Reduced m  Drift mm  Corrected m
        11  11:00  BM 2      102.0000       0.0     102.0000
        12  11:20  A         100.9980      -2.0     101.0000

      Loop 4: misclosure +20.0 mm, FLAGGED for re-running
      Its misclosure is beyond the limit of 12.0 mm.
      It stands on "C" at 100.3000 m, carried from loop 1.
      Line  Time   Station  Reduced m  Drift mm  Corrected m
        13  12:00  C         100.3000       0.0     100.3000
        14  12:20  C         100.3200     +20.0     100.3000

      Stations, with a tolerance of 3.0 mm
      Station  Height m  Catalog m  Values  Spread mm  Result
      BM 1     100.0000   100.0000       2        0.0  agreed
      A        101.0000                  5        0.0  carried
      C        100.3000                  3        0.0  carried
      BM 2     102.0000   102.0000       2        0.0  agreed
      B        101.5000                  1        0.0  not repeated

      """
  })
}

test "a height isn't saved if it stands on a mark that I left without one" with scenarios {
  rows = """
    1,08:00,BM 1,1.5,,
    1,08:30,BM 2,,0.4,
    1,09:00,BM 1,,,1.5
    2,09:10,BM 2,1.5,,
    2,09:30,BM 2,,,1.5
    3,10:00,BM 2,1.5,,
    3,10:10,A,,1,
    3,10:20,BM 2,,,1.5
    4,11:00,A,1.5,,
    4,11:10,B,,1.3,
    4,11:20,A,,,1.5
    5,12:00,BM 1,1.5,,
    5,12:10,C,,1.2,
    5,12:20,BM 1,,,1.5

    """
  marks = "mark,height\nBM 1,100\nBM 2,101\nA,\nB,\nC,\n"
  with_files(marks, rows, () => {
    ran = run_command(save_next, input: "4\n")
    expect ran.stderr.ends_with("""
      Type the number of your choice.
      Didn't save the height of "A", as it stands on "BM 2", which is in doubt.
      Didn't save the height of "B", as it stands on "BM 2", which is in doubt.
      Saved 1 new height to next.csv.

      """)
    expect read_file("next.csv") == "mark,height\nBM 1,100\nBM 2,101\nA,\nB,\nC,100.3000\n"
    expect ran.exit_code == 1 and ran.stdout == """
      Names
      Written as  Mark  Match
      BM 1        BM 1  exact
      BM 2        BM 2  exact
      A           A     exact
      B           B     exact
      C           C     exact

      Loop 1: misclosure 0.0 mm
      Line  Time   Station  Reduced m  Drift mm  Corrected m
         2  08:00  BM 1      100.0000       0.0     100.0000
         3  08:30  BM 2      101.1000       0.0     101.1000
         4  09:00  BM 1      100.0000       0.0     100.0000

      Loop 2: misclosure 0.0 mm, FLAGGED for re-running
      Line  Time   Station  Reduced m  Drift mm  Corrected m
         5  09:10  BM 2      101.0000       0.0     101.0000
         6  09:30  BM 2      101.0000       0.0     101.0000

      Loop 3: misclosure 0.0 mm
      Line  Time   Station  Reduced m  Drift mm  Corrected m
         7  10:00  BM 2      101.0000       0.0     101.0000
         8  10:10  A         101.5000       0.0     101.5000
         9  10:20  BM 2      101.0000       0.0     101.0000

      Loop 4: misclosure 0.0 mm
      It stands on "A" at 101.5000 m, carried from loop 3.
      Line  Time   Station  Reduced m  Drift mm  Corrected m
        10  11:00  A         101.5000       0.0     101.5000
        11  11:10  B         101.7000       0.0     101.7000
        12  11:20  A         101.5000       0.0     101.5000

      Loop 5: misclosure 0.0 mm
      Line  Time   Station  Reduced m  Drift mm  Corrected m
        13  12:00  BM 1      100.0000       0.0     100.0000
        14  12:10  C         100.3000       0.0     100.3000
        15  12:20  BM 1      100.0000       0.0     100.0000

      Stations, with a tolerance of 3.0 mm
      Station  Height m  Catalog m  Values  Spread mm  Result
      BM 1     100.0000   100.0000       4        0.0  agreed
      BM 2                101.0000       5      100.0  re-run loop 2
      A        101.5000                  3        0.0  carried
      B        101.7000                  1        0.0  not repeated
      C        100.3000                  1        0.0  not repeated

      """
  })
}

test "a mark whose lines all misclose isn't saved, whichever value I keep" with scenarios {
  rows = loop_on("1", "BM 1", [("TBM A", "1"), ("TBM B", "1")])
    + line_between("Z", "BM 2", "tbma")
    + line_between("Y", "TBM A", "BM 1")
    + line_between("X", "TBM A", "tbm a")
    + loop_on("2", "TBM B", [("TBM A", "1.9"), ("TBM A", "1.999")])
  with_files(temporary_marks, rows, () => {
    expect unsaved(run_command(save_next, input: each("1", "2", "3")))
      == ["\"TBM A\", as loop Z miscloses on it."]
    expect read_file("next.csv") == temporary_marks.replace("TBM B,", "TBM B,101.0000")
  })
}

test "a line that miscloses between two carried marks puts both in doubt" with scenarios {
  marks = "mark,height\nBM 1,100\nBM 2,102\nA,\nB,\nC,\n"
  rows = """
    3,08:00,B,2,,
    3,08:30,C,,1,
    3,09:00,B,,,2
    2,08:00,A,2,,
    2,08:30,B,,1.5,
    2,09:00,A,,,2
    1,08:00,BM 1,2,,
    1,08:30,A,,1,
    1,09:00,BM 1,,,2
    4,10:00,A,2,,
    4,11:00,B,,,1.4
    """
  with_files(marks, rows, () => {
    ran = run_command(save_next)
    expect unsaved(ran) == [
      "\"B\", as loop 4 miscloses on it.",
      "\"C\", as it stands on \"B\", which is in doubt.",
      "\"A\", as loop 4 miscloses on it.",
    ]
    expect read_file("next.csv") == marks
    expect ran.exit_code == 1 and ran.stdout == """
      Names
      Written as  Mark  Match
      B           B     exact
      C           C     exact
      A           A     exact
      BM 1        BM 1  exact

      Loop 3: misclosure 0.0 mm
      It stands on "B" at 101.5000 m, carried from loop 2.
      Line  Time   Station  Reduced m  Drift mm  Corrected m
         2  08:00  B         101.5000       0.0     101.5000
         3  08:30  C         102.5000       0.0     102.5000
         4  09:00  B         101.5000       0.0     101.5000

      Loop 2: misclosure 0.0 mm
      It stands on "A" at 101.0000 m, carried from loop 1.
      Line  Time   Station  Reduced m  Drift mm  Corrected m
         5  08:00  A         101.0000       0.0     101.0000
         6  08:30  B         101.5000       0.0     101.5000
         7  09:00  A         101.0000       0.0     101.0000

      Loop 1: misclosure 0.0 mm
      Line  Time   Station  Reduced m  Drift mm  Corrected m
         8  08:00  BM 1      100.0000       0.0     100.0000
         9  08:30  A         101.0000       0.0     101.0000
        10  09:00  BM 1      100.0000       0.0     100.0000

      Loop 4: misclosure +100.0 mm, FLAGGED for re-running
      Its misclosure is beyond the limit of 12.0 mm.
      It stands on "A" at 101.0000 m, carried from loop 1.
      It stands on "B" at 101.5000 m, carried from loop 2.
      Line  Time   Station  Reduced m  Drift mm  Corrected m
        11  10:00  A         101.0000       0.0     101.0000
        12  11:00  B         101.6000    +100.0     101.5000

      Stations, with a tolerance of 3.0 mm
      Station  Height m  Catalog m  Values  Spread mm  Result
      B        101.5000                  4        0.0  carried
      C        102.5000                  1        0.0  not repeated
      A        101.0000                  4        0.0  carried
      BM 1     100.0000   100.0000       2        0.0  agreed

      """
  })
}

test "the mark in doubt that's named is the first in the table, and not the nearest"
    with scenarios {
  chain = [
    loop_on("1", "BM 1", [("TBM A", "1")]),
    loop_on("2", "TBM A", [("TBM B", "1.5")]),
    loop_on("3", "TBM B", [("Culvert", "1")]),
  ]
  (rows, first) = each((chain.join(""), "TBM A"), (chain.reversed().join(""), "TBM B"))
  with_files(temporary_marks, rows + line_between("4", "TBM A", "TBM B"), () => {
    expect unsaved(run_command(save_next)).sorted() == [
      "\"Culvert\", as it stands on \"{first}\", which is in doubt.",
      "\"TBM A\", as loop 4 miscloses on it.",
      "\"TBM B\", as loop 4 miscloses on it.",
    ]
  })
}

test "a flag, or a height that's too large, is the reason that's given before doubt"
    with scenarios {
  rows = loop_on("1", "BM 1", [("TBM A", "2")])
    + "2,8:00,TBM A,2,,\n2,8:00,TBM B,,2,\n2,9:00,BM 2,,,2\n"
    + "3,8:00,TBM A,0,,\n3,8:30,TBM C,,-99999999999900,\n3,9:00,TBM A,,,0.0002\n"
  with_files(temporary_marks, rows, () => {
    expect unsaved(run_command(save_next)) == [
      "\"TBM A\", as loop 2 miscloses on it.",
      "\"TBM B\", from flagged loop 2.",
      "\"TBM C\", which is too large for a catalog.",
    ]
  })
}

test "a line that closes clears both its marks, even if one was levelled from the other"
    with scenarios {
  rows = loop_on("1", "BM 1", [("TBM A", "1")])
    + line_between("2", "TBM A", "BM 2")
    + loop_on("3", "TBM A", [("TBM B", "2")])
    + line_between("4", "TBM A", "TBM B")
  with_files(temporary_marks, rows, () => {
    expect run_command(save_next).stderr.ends_with(" mm.\nSaved 2 new heights to next.csv.\n")
  })
}

test "a misread height is saved if a line closes on a mark that shares its error" with scenarios {
  marks = "mark,height\nBM 1,100\nBM 2,102\nA,\nB,\nC,\n"
  rows = """
    1,08:00,BM 1,2,,
    1,08:30,A,,0.9,
    1,09:00,BM 1,,,2
    2,10:00,A,2,,
    2,11:00,BM 2,,,1
    3,08:00,A,2,,
    3,08:30,B,,1.5,
    3,09:00,A,,,2
    4,10:00,A,2,,
    4,11:00,B,,,1.5
    """
  with_files(marks, rows, () => {
    ran = run_command(save_next)
    expect ran.stderr.ends_with(" mm.\nSaved 2 new heights to next.csv.\n")
    expect read_file("next.csv") == marks.replace("A,\nB,", "A,101.1000\nB,101.6000")
    expect ran.exit_code == 1 and ran.stdout == """
      Names
      Written as  Mark  Match
      BM 1        BM 1  exact
      A           A     exact
      BM 2        BM 2  exact
      B           B     exact

      Loop 1: misclosure 0.0 mm
      Line  Time   Station  Reduced m  Drift mm  Corrected m
         2  08:00  BM 1      100.0000       0.0     100.0000
         3  08:30  A         101.1000       0.0     101.1000
         4  09:00  BM 1      100.0000       0.0     100.0000

      Loop 2: misclosure +100.0 mm, FLAGGED for re-running
      Its misclosure is beyond the limit of 12.0 mm.
      It stands on "A" at 101.1000 m, carried from loop 1.
      Line  Time   Station  Reduced m  Drift mm  Corrected m
         5  10:00  A         101.1000       0.0     101.1000
         6  11:00  BM 2      102.1000    +100.0     102.0000

      Loop 3: misclosure 0.0 mm
      It stands on "A" at 101.1000 m, carried from loop 1.
      Line  Time   Station  Reduced m  Drift mm  Corrected m
         7  08:00  A         101.1000       0.0     101.1000
         8  08:30  B         101.6000       0.0     101.6000
         9  09:00  A         101.1000       0.0     101.1000

      Loop 4: misclosure 0.0 mm
      It stands on "A" at 101.1000 m, carried from loop 1.
      It stands on "B" at 101.6000 m, carried from loop 3.
      Line  Time   Station  Reduced m  Drift mm  Corrected m
        10  10:00  A         101.1000       0.0     101.1000
        11  11:00  B         101.6000       0.0     101.6000

      Stations, with a tolerance of 3.0 mm
      Station  Height m  Catalog m  Values  Spread mm  Result
      BM 1     100.0000   100.0000       2        0.0  agreed
      A        101.1000                  5        0.0  carried
      BM 2     102.0000   102.0000       1        0.0  not repeated
      B        101.6000                  2        0.0  carried

      """
  })
}
