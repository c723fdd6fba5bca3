// Comparing a station's values, and the question about those that disagree.
import server/scenarios { CommandResult, run_command }
import ./helpers { station_row, two_benches, two_loops, usual_marks, with_files }

test "a repeat beyond tolerance is asked about, and one within it isn't" with scenarios {
  with_files(usual_marks, two_loops, () => {
    ran = run_command("marks book", input: "2\n")
    expect ran.stderr == """

      The values for "Church Step" differ by 8.0 mm, and the tolerance is 3.0 mm.
        1  Keep 101.0000 m (loop 1; line 3)
        2  Keep 101.0080 m (loop 2; line 7)
        3  Flag loop 1 for re-running
        4  Flag loop 2 for re-running
        5  Flag all 2 loops for re-running
      Type the number of your choice.

      """
    expect ran.exit_code == 0
    expect station_row(ran, "Church Step") == "Church Step 101.0080 2 8.0 kept line 7"
    expect station_row(ran, "Mill Bridge") == "Mill Bridge 100.5005 2 1.0 agreed"
    expect run_command("marks book -t 8").stderr == ""
    expect run_command("marks book", input: "\n0\n6\ns\n").exit_code == 3
  })
}

test "skipped names are compared with each other, and unnamed points aren't" with scenarios {
  rows = "1,8:00,BM 12A,1,,\n1,8:10,TP 1,,2,\n1,8:20,,,3,\n1,8:30,,,4,\n1,8:40,tp1,,5,\n"
  with_files(usual_marks, rows + "1,9:00,BM 12A,,,1", () => {
    ran = run_command("marks book", input: "s\ns\n2\n")
    expect ran.exit_code == 0 and ran.stderr.count("The values for") == 1
    expect station_row(ran, "TP 1") == "TP 1 (skipped) 96.0000 2 3000.0 kept line 6"
  })
}

// ## The catalog's height as a value

test "a visit to a known mark is compared with the checks on it" with scenarios {
  rows = "1,08:00,BM 12A,1.5,,\n1,08:30,Benchmark 12 A,,1.49,\n1,09:00,bm12a,,,1.5"
  with_files(usual_marks, rows, () => {
    ran = run_command("marks book", input: "1\n1\n")
    expect ran.stderr.ends_with("""
        1  Keep 100.0000 m, the catalog's height (loop 1; lines 2, 4)
        2  Keep 100.0100 m (loop 1; line 3), and flag loop 1
        3  Flag loop 1 for re-running
      Type the number of your choice.

      """)
    expect station_row(ran, "BM 12A") == "BM 12A 100.0000 100.0000 3 10.0 kept line 2"
  })
}

test "a mark keeps its catalog height, whether a line only opens or only closes on it"
    with scenarios {
  rows = "1,8:00,BM 12A,2,,\n1,8:10,BM 12A,,1.998,\n1,8:20,BM 12B,,0.498,\n1,9:00,BM 12B,,,0.5"
  with_files(usual_marks, rows, () => {
    ran = run_command("marks book")
    expect station_row(ran, "BM 12A") == "BM 12A 100.0000 100.0000 2 2.0 agreed"
    expect station_row(ran, "BM 12B") == "BM 12B 101.5000 101.5000 2 2.0 agreed"
  })
}

test "a sight that's 900 mm from the catalog's height is asked about" with scenarios {
  with_files(two_benches, "1,08:00,BM 1,1.5,,\n1,08:30,BM 2,,0.9,\n1,09:00,BM 1,,,1.5\n", () => {
    expect run_command("marks book", input: "2\n") == CommandResult {
      stderr: """

        The values for "BM 2" differ by 900.0 mm, and the tolerance is 3.0 mm.
          1  Keep 100.6000 m (loop 1; line 3)
          2  Keep 101.5000 m, the catalog's height
          3  Flag loop 1 for re-running
        Type the number of your choice.

        """,
      stdout: """
        Names
        Written as  Mark  Match
        BM 1        BM 1  exact
        BM 2        BM 2  exact

        Loop 1: misclosure 0.0 mm
        Line  Time   Station  Reduced m  Drift mm  Corrected m
           2  08:00  BM 1      100.0000       0.0     100.0000
           3  08:30  BM 2      100.6000       0.0     100.6000
           4  09:00  BM 1      100.0000       0.0     100.0000

        Stations, with a tolerance of 3.0 mm
        Station  Height m  Catalog m  Values  Spread mm  Result
        BM 1     100.0000   100.0000       2        0.0  agreed
        BM 2     101.5000   101.5000       2      900.0  kept the catalog's height

        """,
    }

    ran = run_command("marks book", input: "1\n")
    expect ran.exit_code == 0
    expect station_row(ran, "BM 2") == "BM 2 100.6000 101.5000 2 900.0 kept line 3"
  })
}

test "a mark whose sight is just within tolerance keeps the catalog's height" with scenarios {
  rows = "1,08:00,BM 1,1.5,,\n1,08:20,BM 2,,-0.007,\n1,08:40,Peg,,1.0,\n1,09:00,BM 1,,,1.488\n"
  with_files(two_benches, rows, () => {
    expect run_command("marks book") == CommandResult {
      stdout: """
        Names
        Written as  Mark  Match
        BM 1        BM 1  exact
        BM 2        BM 2  exact
        Peg         Peg   exact

        Loop 1: misclosure +12.0 mm
        Line  Time   Station  Reduced m  Drift mm  Corrected m
           2  08:00  BM 1      100.0000       0.0     100.0000
           3  08:20  BM 2      101.5070      +4.0     101.5030
           4  08:40  Peg       100.5000      +8.0     100.4920
           5  09:00  BM 1      100.0120     +12.0     100.0000

        Stations, with a tolerance of 3.0 mm
        Station  Height m  Catalog m  Values  Spread mm  Result
        BM 1     100.0000   100.0000       2        0.0  agreed
        BM 2     101.5000   101.5000       2        3.0  agreed
        Peg      100.4920                  1        0.0  not repeated

        """,
    }

    expect run_command("marks book -t 2.9").stderr.contains("\"BM 2\" differ by 3.0 mm")

    // The height is the catalog's, so it isn't from the loop.
    expect station_row(run_command("marks book --misclosure 0"), "BM 2").ends_with("3.0 agreed")
  })
}

test "a sight of the catalog's very height shares its choice, in the sight's place" with scenarios {
  rows = "1,8:00,BM 1,2,,\n1,8:00,BM 2,,0.5,\n1,8:00,BM 2,,0.6,\n1,9:00,BM 1,,,1\n"
  with_files(two_benches, rows, () => {
    ran = run_command("marks book", input: "1\n")
    expect ran.stderr.ends_with("""
        1  Keep 101.5000 m, the catalog's height (loop 1; line 3)
        2  Keep 101.4000 m (loop 1; line 4)
        3  Flag loop 1 for re-running
      Type the number of your choice.

      """)
    expect station_row(ran, "BM 2") == "BM 2 101.5000 101.5000 3 100.0 kept the catalog's height"
  })
}

test "a check in a loop that isn't reduced doesn't stand in for the catalog" with scenarios {
  rows = "1,8:00,BM 2,1,,\n1,9:00,Peg,,,1\n2,8:00,BM 1,2,,\n2,8:30,BM 2,,0.6,\n2,9:00,BM 1,,,2\n"
  with_files(two_benches, rows, () => {
    ran = run_command("marks book", input: "1\n")
    expect ran.stderr.contains(
      "  1  Keep 101.4000 m (loop 2; line 5)\n  2  Keep 101.5000 m, the catalog's height\n"
    )
    expect not ran.stdout.contains("FLAGGED")
  })
}
