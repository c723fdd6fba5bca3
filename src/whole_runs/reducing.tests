// Reducing a loop between the catalog's heights.
import server/scenarios { run_command }
import ./helpers { plain_loop, usual_marks, with_files }

test "a line from one known mark to another is reduced from the one that it opens on"
    with scenarios {
  rows = "1,08:00,BM 12A,1.5,,\n1,08:15,Church Step,1,,0.5\n1,09:00,BM 12B,,,0.496\n"
  with_files(usual_marks, rows, () => {
    expect run_command("marks book").stdout.contains("""
      Loop 1: misclosure +4.0 mm
      Line  Time   Station      Reduced m  Drift mm  Corrected m
         2  08:00  BM 12A        100.0000       0.0     100.0000
         3  08:15  Church Step   101.0000      +1.0     100.9990
         4  09:00  BM 12B        101.5040      +4.0     101.5000
      """)
  })
}

test "drift is spread across midnight by the dates, to the second" with scenarios {
  marks = "mark,height\nBM 1,100\nA,\nB,\n"
  rows = """
    1,2027-01-05 23:59:00,BM 1,1.5,,
    1,2027-01-05 23:59:30,A,,0.5,
    1,2027-01-06 00:00:00,,1.2,,0.9
    1,2027-01-06 00:00:30,B,,1,
    1,2027-01-06 00:01:00,BM 1,,,1.799
    """
  with_files(marks, rows, () => {
    ran = run_command("marks book")
    expect ran.stderr == ""
    expect ran.exit_code == 0 and ran.stdout == """
      Names
      Written as  Mark  Match
      BM 1        BM 1  exact
      A           A     exact
      B           B     exact

      Loop 1: misclosure +1.0 mm
      Line  Time                 Station  Reduced m  Drift mm  Corrected m
         2  2027-01-05 23:59:00  BM 1      100.0000       0.0     100.0000
         3  2027-01-05 23:59:30  A         101.0000      +0.2     100.9998
         4  2027-01-06 00:00:00            100.6000      +0.5     100.5995
         5  2027-01-06 00:00:30  B         100.8000      +0.8     100.7992
         6  2027-01-06 00:01:00  BM 1      100.0010      +1.0     100.0000

      Stations, with a tolerance of 3.0 mm
      Station  Height m  Catalog m  Values  Spread mm  Result
      BM 1     100.0000   100.0000       2        0.0  agreed
      A        100.9998                  1        0.0  not repeated
      B        100.7992                  1        0.0  not repeated

      """
  })
}

test "a loop with a check of unknown height isn't reduced, and the others are" with scenarios {
  with_files(usual_marks, "0,07:00,BM 12A,1,,\n0,07:30,Mill Bridge,,,1\n{plain_loop}", () => {
    ran = run_command("marks book")
    expect ran.exit_code == 1 and ran.stdout.contains("Loop 1: misclosure +4.0 mm\n")
    expect ran.stdout.contains(
      "Loop 0: not reduced, as the catalog has no height for \"Mill Bridge\" (line 3)\n"
    )
  })
}

test "a loop whose heights are too large to hold isn't reduced" with scenarios {
  with_files(usual_marks, "1,08:00,BM 12A,100000000000000,,\n1,09:00,BM 12A,,,0\n", () => {
    ran = run_command("marks book")
    expect ran.exit_code == 1
      and ran.stdout.ends_with(
        "Loop 1: not reduced, as its readings add up to a height that's too large to hold\n"
      )
  })
}
