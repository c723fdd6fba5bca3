// Flagging loops for re-running.
import server/scenarios { CommandResult, run_command }
import ./helpers {
  headings, limit_warning, loop_on, station_row, temporary_marks, two_benches, two_loops,
  usual_marks, with_files,
}

// ## For a misclosure beyond the limit

test "a staff that's misread by 1 m flags its loop without a question" with scenarios {
  with_files(two_benches, "1,08:00,BM 1,1.5,,\n1,08:30,Peg,,1.0,\n1,09:00,BM 1,,,0.5\n", () => {
    expect run_command("marks book") == CommandResult {
      exit_code: 1,
      stderr: limit_warning("1", "+1000.0", "12.0"),
      stdout: """
        Names
        Written as  Mark  Match
        BM 1        BM 1  exact
        Peg         Peg   exact

        Loop 1: misclosure +1000.0 mm, FLAGGED for re-running
        Its misclosure is beyond the limit of 12.0 mm.
        Line  Time   Station  Reduced m  Drift mm  Corrected m
           2  08:00  BM 1      100.0000       0.0     100.0000
           3  08:30  Peg       100.5000    +500.0     100.0000
           4  09:00  BM 1      101.0000   +1000.0     100.0000

        Stations, with a tolerance of 3.0 mm
        Station  Height m  Catalog m  Values  Spread mm  Result
        BM 1     100.0000   100.0000       2        0.0  agreed
        Peg      100.0000                  1        0.0  not repeated, from flagged loop 1

        """,
    }
  })
}

test "a loop at the limit that's given passes, and one beyond it is still compared" with scenarios {
  rows = """
    1,08:00,BM 1,1.5,,
    1,08:30,Peg,,1.0,
    1,09:00,BM 1,,,1.495
    2,10:00,BM 1,1.5,,
    2,10:20,Peg,,1.0032,
    2,11:00,BM 1,,,1.5051
    """
  with_files(two_benches, rows, () => {
    expect run_command("marks book --misclosure 5") == CommandResult {
      exit_code: 1,
      stderr: limit_warning("2", "-5.1", "5.0"),
      stdout: """
        Names
        Written as  Mark  Match
        BM 1        BM 1  exact
        Peg         Peg   exact

        Loop 1: misclosure +5.0 mm
        Line  Time   Station  Reduced m  Drift mm  Corrected m
           2  08:00  BM 1      100.0000       0.0     100.0000
           3  08:30  Peg       100.5000      +2.5     100.4975
           4  09:00  BM 1      100.0050      +5.0     100.0000

        Loop 2: misclosure -5.1 mm, FLAGGED for re-running
        Its misclosure is beyond the limit of 5.0 mm.
        Line  Time   Station  Reduced m  Drift mm  Corrected m
           5  10:00  BM 1      100.0000       0.0     100.0000
           6  10:20  Peg       100.4968      -1.7     100.4985
           7  11:00  BM 1       99.9949      -5.1     100.0000

        Stations, with a tolerance of 3.0 mm
        Station  Height m  Catalog m  Values  Spread mm  Result
        BM 1     100.0000   100.0000       4        0.0  agreed
        Peg      100.4980                  2        1.0  agreed, from flagged loop 2

        """,
    }
  })
}

test "the limit is 12.0 mm of either sign, unless it's given" with scenarios {
  (foresight, exit_code) = each(("1.488", 0), ("1.512", 0), ("1.4879", 1), ("1.5121", 1))
  with_files(two_benches, "1,08:00,BM 1,1.5,,\n1,09:00,BM 1,,,{foresight}\n", () => {
    ran = run_command("marks book")
    expect ran.exit_code == exit_code and ran.stderr.count("\n") == exit_code
    expect ran.stdout.count("FLAGGED") == exit_code
    expect run_command("marks book --misclosure 12.1").exit_code == 0
    expect run_command("marks book --misclosure 0").exit_code == 1
  })
}

test "every loop that's beyond the limit is named before a value is asked about" with scenarios {
  rows = "A,8:00,BM 1,1,,\nA,8:00,Peg,,1,\nA,9:00,BM 1,,,0.9\n"
  with_files(two_benches, rows + "B,9:00,BM 1,1,,\nB,9:00,Peg,,2,\nB,9:30,BM 1,,,1.2\n", () => {
    ran = run_command("marks book", input: "2\n")
    warnings = limit_warning("A", "+100.0", "12.0") + limit_warning("B", "-200.0", "12.0")
    expect ran.exit_code == 1 and ran.stderr.starts_with("{warnings}\nThe values for \"Peg\"")
    expect station_row(ran, "Peg") == "Peg 99.0000 2 1000.0 kept line 6, from flagged loop B"
  })
}

// ## In answer to a question

test "a flagged loop leaves the station without a height, and marks the others" with scenarios {
  with_files(usual_marks, two_loops, () => {
    (answer, loops) = each(("3", "loop 1"), ("4", "loop 2"), ("5", "loops 1, 2"))
    ran = run_command("marks book", input: answer)
    expect ran.exit_code == 1
    expect ran.stdout.contains("Loop 1: misclosure 0.0 mm, FLAGGED") == (answer != "4")
    expect ran.stdout.contains("Loop 2: misclosure 0.0 mm, FLAGGED") == (answer != "3")
    expect station_row(ran, "Church Step") == "Church Step 2 8.0 re-run {loops}"
    expect station_row(ran, "Mill Bridge").ends_with("agreed, from flagged {loops}")
    expect station_row(ran, "BM 12A").ends_with("agreed")
  })
}

test "flagging all the loops flags each that visited the station, and no other" with scenarios {
  var rows = ""
  for name in 1..=5 {
    station = if name == 3 { "Mill Bridge" } else { "Church Step" }
    rows.add("{name},8:00,BM 12A,1,,\n{name},8:30,{station},,{name % 2},\n{name},9:00,BM 12A,,,1\n")
  }

  with_files(usual_marks, rows, () => {
    ran = run_command("marks book", input: "7\n")
    expect ran.exit_code == 1 and ran.stderr.contains("  7  Flag all 4 loops for re-running\n")
    expect ran.stdout.lines().filter(line => line.contains("FLAGGED")).map(line => "{line[..6]}")
      == ["Loop 1", "Loop 2", "Loop 4", "Loop 5"]
    expect station_row(ran, "Church Step") == "Church Step 4 1000.0 re-run loops 1, 2, 4 and 1 more"
  })
}

test "a mean says which of its loops were flagged for another station" with scenarios {
  marks = "mark,height\nBM 1,100\nA,\nB,\n"
  rows = """
    1,08:00,BM 1,2,,
    1,08:30,A,,1,
    1,09:00,BM 1,,,2
    2,08:00,BM 1,2,,
    2,08:30,A,,1,
    2,08:30,B,,1.5,
    2,09:00,BM 1,,,2
    3,08:00,BM 1,2,,
    3,08:30,B,,1.4995,
    3,09:00,BM 1,,,2
    4,08:00,BM 1,2,,
    4,08:30,A,,0.9994,
    4,09:00,BM 1,,,2
    5,08:00,BM 1,2,,
    5,08:30,A,,1,
    5,09:00,BM 1,,,2
    """
  with_files(marks, rows, () => {
    ran = run_command("marks book --tolerance 0.5", input: "7\n")
    expect ran.stderr.contains("7  Flag all 4 loops for re-running")
    expect ran.exit_code == 1 and ran.stdout == """
      Names
      Written as  Mark  Match
      BM 1        BM 1  exact
      A           A     exact
      B           B     exact

      Loop 1: misclosure 0.0 mm, FLAGGED for re-running
      Line  Time   Station  Reduced m  Drift mm  Corrected m
         2  08:00  BM 1      100.0000       0.0     100.0000
         3  08:30  A         101.0000       0.0     101.0000
         4  09:00  BM 1      100.0000       0.0     100.0000

      Loop 2: misclosure 0.0 mm, FLAGGED for re-running
      Line  Time   Station  Reduced m  Drift mm  Corrected m
         5  08:00  BM 1      100.0000       0.0     100.0000
         6  08:30  A         101.0000       0.0     101.0000
         7  08:30  B         100.5000       0.0     100.5000
         8  09:00  BM 1      100.0000       0.0     100.0000

      Loop 3: misclosure 0.0 mm
      Line  Time   Station  Reduced m  Drift mm  Corrected m
         9  08:00  BM 1      100.0000       0.0     100.0000
        10  08:30  B         100.5005       0.0     100.5005
        11  09:00  BM 1      100.0000       0.0     100.0000

      Loop 4: misclosure 0.0 mm, FLAGGED for re-running
      Line  Time   Station  Reduced m  Drift mm  Corrected m
        12  08:00  BM 1      100.0000       0.0     100.0000
        13  08:30  A         101.0006       0.0     101.0006
        14  09:00  BM 1      100.0000       0.0     100.0000

      Loop 5: misclosure 0.0 mm, FLAGGED for re-running
      Line  Time   Station  Reduced m  Drift mm  Corrected m
        15  08:00  BM 1      100.0000       0.0     100.0000
        16  08:30  A         101.0000       0.0     101.0000
        17  09:00  BM 1      100.0000       0.0     100.0000

      Stations, with a tolerance of 0.5 mm
      Station  Height m  Catalog m  Values  Spread mm  Result
      BM 1     100.0000   100.0000      10        0.0  agreed
      A                                  4        0.6  re-run loops 1, 2, 4 and 1 more
      B        100.5002                  2        0.5  agreed, from flagged loop 2

      """
  })
}

test "flagging a loop doesn't spare its other repeats their questions" with scenarios {
  with_files(usual_marks, two_loops, () => {
    ran = run_command("marks book -t 0.9", input: "4\n2\n")
    expect station_row(ran, "Mill Bridge").ends_with("kept line 8, from flagged loop 2")
  })
}

test "a catalog height that's kept isn't from a flagged loop that saw the same" with scenarios {
  rows = """
    1,08:00,BM 12A,2,,
    1,08:10,BM 12B,,0.5,
    1,08:20,Church Step,,1,
    1,08:30,Church Step,,1.1,
    1,09:00,BM 12A,,,2
    2,10:00,BM 12B,1,,
    2,10:10,BM 12B,,1.1,
    2,11:00,BM 12B,,,1
    """
  with_files(usual_marks, rows, () => {
    ran = run_command("marks book", input: "1\n3\n")
    expect station_row(ran, "Church Step") == "Church Step 2 100.0 re-run loop 1"
    expect station_row(ran, "BM 12B") == "BM 12B 101.5000 101.5000 4 100.0 kept line 7"
  })
}

// ## By keeping a value that's far from a check

const on_second_bench = "2,10:00,BM 2,1.0,,\n2,10:30,Peg,,1.2,\n2,11:00,BM 2,,,1.0\n"

test "rejecting a check's catalog height flags the loop that stands on it" with scenarios {
  rows = "1,08:00,BM 1,1.5,,\n1,08:30,BM 2,,0.01,\n1,09:00,BM 1,,,1.5\n"
  with_files(two_benches, rows + on_second_bench, () => {
    expect run_command("marks book", input: "1\n") == CommandResult {
      exit_code: 1,
      stderr: """

        The values for "BM 2" differ by 10.0 mm, and the tolerance is 3.0 mm.
          1  Keep 101.4900 m (loop 1; line 3), and flag loop 2
          2  Keep 101.5000 m, the catalog's height (loop 2; lines 5, 7)
          3  Flag loop 1 for re-running
          4  Flag loop 2 for re-running
          5  Flag all 2 loops for re-running
        Type the number of your choice.

        """,
      stdout: """
        Names
        Written as  Mark  Match
        BM 1        BM 1  exact
        BM 2        BM 2  exact
        Peg         Peg   exact

        Loop 1: misclosure 0.0 mm
        Line  Time   Station  Reduced m  Drift mm  Corrected m
           2  08:00  BM 1      100.0000       0.0     100.0000
           3  08:30  BM 2      101.4900       0.0     101.4900
           4  09:00  BM 1      100.0000       0.0     100.0000

        Loop 2: misclosure 0.0 mm, FLAGGED for re-running
        It was checked on "BM 2", whose catalog height wasn't kept.
        Line  Time   Station  Reduced m  Drift mm  Corrected m
           5  10:00  BM 2      101.5000       0.0     101.5000
           6  10:30  Peg       101.3000       0.0     101.3000
           7  11:00  BM 2      101.5000       0.0     101.5000

        Stations, with a tolerance of 3.0 mm
        Station  Height m  Catalog m  Values  Spread mm  Result
        BM 1     100.0000   100.0000       2        0.0  agreed
        BM 2     101.4900   101.5000       3       10.0  kept line 3
        Peg      101.3000                  1        0.0  not repeated, from flagged loop 2

        """,
    }

    expect not run_command("marks book", input: each("2", "3", "4")).stdout.contains("checked on")
  })
}

test "keeping a value that's just within tolerance of a check flags nothing" with scenarios {
  rows = "1,08:00,BM 1,1.5,,\n1,08:20,BM 2,,0.01,\n1,08:40,BM 2,,0.003,\n1,09:00,BM 1,,,1.5\n"
  with_files(two_benches, rows + on_second_bench, () => {
    ran = run_command("marks book", input: "2\n")
    expect ran.exit_code == 0 and ran.stdout == """
      Names
      Written as  Mark  Match
      BM 1        BM 1  exact
      BM 2        BM 2  exact
      Peg         Peg   exact

      Loop 1: misclosure 0.0 mm
      Line  Time   Station  Reduced m  Drift mm  Corrected m
         2  08:00  BM 1      100.0000       0.0     100.0000
         3  08:20  BM 2      101.4900       0.0     101.4900
         4  08:40  BM 2      101.4970       0.0     101.4970
         5  09:00  BM 1      100.0000       0.0     100.0000

      Loop 2: misclosure 0.0 mm
      Line  Time   Station  Reduced m  Drift mm  Corrected m
         6  10:00  BM 2      101.5000       0.0     101.5000
         7  10:30  Peg       101.3000       0.0     101.3000
         8  11:00  BM 2      101.5000       0.0     101.5000

      Stations, with a tolerance of 3.0 mm
      Station  Height m  Catalog m  Values  Spread mm  Result
      BM 1     100.0000   100.0000       2        0.0  agreed
      BM 2     101.4970   101.5000       4       10.0  kept line 4
      Peg      101.3000                  1        0.0  not repeated

      """
  })
}

test "a choice flags a check's loop from just beyond tolerance, above or below" with scenarios {
  sights = ["1.0031", "1.003", "0.997", "0.9969"].map(sight => "1,8:30,BM 1,,{sight},\n").join("")
  with_files(two_benches, "1,8:00,BM 1,1,,\n{sights}1,9:00,BM 1,,,1\n", () => {
    (answer, exit_code) = each(("1", 0), ("2", 1), ("3", 0), ("4", 0), ("5", 1))
    ran = run_command("marks book", input: answer)
    expect ran.exit_code == exit_code and ran.stderr.contains("""
        2  Keep 99.9969 m (loop 1; line 3), and flag loop 1
        3  Keep 99.9970 m (loop 1; line 4)
        4  Keep 100.0030 m (loop 1; line 5)
        5  Keep 100.0031 m (loop 1; line 6), and flag loop 1

      """)
    expect station_row(ran, "BM 1").ends_with(", from flagged loop 1") == (exit_code == 1)
  })
}

test "a loop's reasons are the limit, its opening mark and then its closing one" with scenarios {
  rows = """
    1,8:00,BM 1,2,,
    1,8:10,BM 1,,2.1,
    1,8:20,BM 2,,0.6,
    1,9:00,BM 1,,,2
    2,8:00,bm2,1,,
    2,9:00,bm1,,,2.4
    3,8:00,BM 1,2,,
    3,9:00,BM 2,,,0.5
    4,8:00,BM 1,2,,
    4,9:00,Peg,,,0.5
    5,8:00,bm1,2,,
    5,9:00,BM 1,,,2
    """
  with_files(two_benches, rows, () => {
    ran = run_command("marks book", input: "2\n1\n")
    expect ran.stderr.contains("(loop 1; line 3), and flag loops 1, 2, 3 and 1 more\n")
    expect ran.stderr.contains("(loop 1; line 4), and flag loops 2, 3\n")
    expect headings(ran) == """
      Loop 1: misclosure 0.0 mm, FLAGGED for re-running
      It was checked on "BM 1", whose catalog height wasn't kept.
      Loop 2: misclosure +100.0 mm, FLAGGED for re-running
      Its misclosure is beyond the limit of 12.0 mm.
      It was checked on "BM 2", whose catalog height wasn't kept.
      It was checked on "BM 1", whose catalog height wasn't kept.
      Loop 3: misclosure 0.0 mm, FLAGGED for re-running
      It was checked on "BM 1", whose catalog height wasn't kept.
      It was checked on "BM 2", whose catalog height wasn't kept.
      Loop 4: not reduced, as the catalog has no height for "Peg" (line 11)
      Loop 5: misclosure 0.0 mm, FLAGGED for re-running
      It was checked on "BM 1", whose catalog height wasn't kept.
      """
  })
}

test "a carried height is offered, and a value that's far from it flags its loops" with scenarios {
  rows = loop_on("1", "BM 1", [("TBM A", "1")])
    + loop_on("2", "TBM A", [("TBM A", "1.99"), ("TBM A", "1.997")])
  with_files(temporary_marks, rows, () => {
    (answer, exit_code, row) = each(
      ("1", 0, "TBM A 101.0000 5 10.0 kept the carried height"),
      ("2", 1, "TBM A 101.0100 5 10.0 kept line 6, from flagged loop 2"),
      ("3", 0, "TBM A 101.0030 5 10.0 kept line 7"),
      ("4", 1, "TBM A 5 10.0 re-run loop 1"),
    )
    ran = run_command("marks book", input: answer)
    expect ran.stderr.contains("""
        1  Keep 101.0000 m, the carried height (loops 1, 2; lines 3, 5, 8)
        2  Keep 101.0100 m (loop 2; line 6), and flag loop 2
        3  Keep 101.0030 m (loop 2; line 7)
        4  Flag loop 1 for re-running
      """)
    expect ran.exit_code == exit_code and station_row(ran, "TBM A") == row
    expect ran.stdout.contains("It was checked on \"TBM A\", whose carried height wasn't kept.\n")
      == (answer == "2")
  })
}
