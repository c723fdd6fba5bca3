// What the report says of loops and heights that rest on a flagged loop.
import server/scenarios { run_command }
import ./helpers { loop_on, station_row, temporary_marks, with_files }

test "rejecting a carried height flags its loop, and the next one rests on that" with scenarios {
  rows = """
    1,08:00,BM 1,1.5000,,
    1,08:30,TBM A,1.1000,,0.2980
    1,09:00,BM 1,,,2.2980
    2,10:00,TBM A,1.4000,,
    2,10:30,TBM B,0.9000,,0.6000
    2,11:00,TBM A,,,1.7000
    3,12:00,TBM B,0.5000,,
    3,12:20,TBM A,,1.2900,
    3,12:40,Culvert,,2.0000,
    3,13:00,TBM B,,,0.5000
    """
  with_files(temporary_marks, rows, () => {
    ran = run_command("marks book", input: "2\n")
    expect ran.stderr.contains("Keep 101.2100 m (loop 3; line 9), and flag loop 2")
    expect ran.exit_code == 1 and ran.stdout == """
      Names
      Written as  Mark     Match
      BM 1        BM 1     exact
      TBM A       TBM A    exact
      TBM B       TBM B    exact
      Culvert     Culvert  exact

      Loop 1: misclosure +4.0 mm
      Line  Time   Station  Reduced m  Drift mm  Corrected m
         2  08:00  BM 1      100.0000       0.0     100.0000
         3  08:30  TBM A     101.2020      +2.0     101.2000
         4  09:00  BM 1      100.0040      +4.0     100.0000

      Loop 2: misclosure 0.0 mm, FLAGGED for re-running
      It was checked on "TBM A", whose carried height wasn't kept.
      It stands on "TBM A" at 101.2000 m, carried from loop 1.
      Line  Time   Station  Reduced m  Drift mm  Corrected m
         5  10:00  TBM A     101.2000       0.0     101.2000
         6  10:30  TBM B     102.0000       0.0     102.0000
         7  11:00  TBM A     101.2000       0.0     101.2000

      Loop 3: misclosure 0.0 mm
      It stands on "TBM B" at 102.0000 m, carried from loop 2.
      It rests on flagged loop 2.
      Line  Time   Station  Reduced m  Drift mm  Corrected m
         8  12:00  TBM B     102.0000       0.0     102.0000
         9  12:20  TBM A     101.2100       0.0     101.2100
        10  12:40  Culvert   100.5000       0.0     100.5000
        11  13:00  TBM B     102.0000       0.0     102.0000

      Stations, with a tolerance of 3.0 mm
      Station  Height m  Catalog m  Values  Spread mm  Result
      BM 1     100.0000   100.0000       2        0.0  agreed
      TBM A    101.2100                  4       10.0  kept line 9, resting on flagged loop 2
      TBM B    102.0000                  3        0.0  carried, from flagged loop 2
      Culvert  100.5000                  1        0.0  not repeated, resting on flagged loop 2

      """
  })
}

test "a flag is traced through every loop that rests on it, but not to a catalog height"
    with scenarios {
  rows = """
    1,08:00,BM 1,1.5000,,
    1,08:20,TBM A,1.1000,,0.3000
    1,08:40,Culvert,1.9000,,1.8000
    1,09:00,BM 1,,,2.4000
    2,10:00,TBM A,1.4000,,
    2,10:30,TBM B,0.9000,,0.6000
    2,11:00,TBM A,,,1.7000
    3,12:00,TBM B,1.5000,,
    3,12:20,TBM C,,1.0000,
    3,12:40,BM 2,,0.5010,
    3,13:00,TBM B,,,1.5000
    4,14:00,BM 1,1.5000,,
    4,14:30,Culvert,,0.9900,
    4,15:00,BM 1,,,1.5000
    """
  with_files(temporary_marks, rows, () => {
    ran = run_command("marks book", input: "3\n")
    expect ran.exit_code == 1 and ran.stdout == """
      Names
      Written as  Mark     Match
      BM 1        BM 1     exact
      TBM A       TBM A    exact
      Culvert     Culvert  exact
      TBM B       TBM B    exact
      TBM C       TBM C    exact
      BM 2        BM 2     exact

      Loop 1: misclosure 0.0 mm, FLAGGED for re-running
      Line  Time   Station  Reduced m  Drift mm  Corrected m
         2  08:00  BM 1      100.0000       0.0     100.0000
         3  08:20  TBM A     101.2000       0.0     101.2000
         4  08:40  Culvert   100.5000       0.0     100.5000
         5  09:00  BM 1      100.0000       0.0     100.0000

      Loop 2: misclosure 0.0 mm
      It stands on "TBM A" at 101.2000 m, carried from loop 1.
      It rests on flagged loop 1.
      Line  Time   Station  Reduced m  Drift mm  Corrected m
         6  10:00  TBM A     101.2000       0.0     101.2000
         7  10:30  TBM B     102.0000       0.0     102.0000
         8  11:00  TBM A     101.2000       0.0     101.2000

      Loop 3: misclosure 0.0 mm
      It stands on "TBM B" at 102.0000 m, carried from loop 2.
      It rests on flagged loop 1.
      Line  Time   Station  Reduced m  Drift mm  Corrected m
         9  12:00  TBM B     102.0000       0.0     102.0000
        10  12:20  TBM C     102.5000       0.0     102.5000
        11  12:40  BM 2      102.9990       0.0     102.9990
        12  13:00  TBM B     102.0000       0.0     102.0000

      Loop 4: misclosure 0.0 mm
      Line  Time   Station  Reduced m  Drift mm  Corrected m
        13  14:00  BM 1      100.0000       0.0     100.0000
        14  14:30  Culvert   100.5100       0.0     100.5100
        15  15:00  BM 1      100.0000       0.0     100.0000

      Stations, with a tolerance of 3.0 mm
      Station  Height m  Catalog m  Values  Spread mm  Result
      BM 1     100.0000   100.0000       4        0.0  agreed
      TBM A    101.2000                  3        0.0  carried, from flagged loop 1
      Culvert                            2       10.0  re-run loop 1
      TBM B    102.0000                  3        0.0  carried, resting on flagged loop 1
      TBM C    102.5000                  1        0.0  not repeated, resting on flagged loop 1
      BM 2     103.0000   103.0000       2        1.0  agreed

      """
  })
}

test "the flagged loop that's named is the first in the book, and not the nearest to the catalog"
    with scenarios {
  rows = """
    C,12:00,TBM B,1.5000,,
    C,12:30,Culvert,,3.0000,
    C,13:00,TBM B,,,1.5000
    B,10:00,TBM A,1.4000,,
    B,10:30,TBM B,1.6000,,0.6000
    B,11:00,BM 2,,,0.6000
    A,08:00,BM 2,0.5000,,
    A,08:30,TBM A,,2.3000,
    A,09:00,BM 2,,,0.5000
    D,14:00,BM 1,3.5000,,
    D,14:30,BM 2,,0.4900,
    D,15:00,BM 1,,,3.5000
    """
  with_files(temporary_marks, rows, () => {
    ran = run_command("marks book", input: "2\n")
    expect ran.stderr.contains("and flag loops B, A")
    expect ran.exit_code == 1 and ran.stdout == """
      Names
      Written as  Mark     Match
      TBM B       TBM B    exact
      Culvert     Culvert  exact
      TBM A       TBM A    exact
      BM 2        BM 2     exact
      BM 1        BM 1     exact

      Loop C: misclosure 0.0 mm
      It stands on "TBM B" at 102.0000 m, carried from loop B.
      It rests on flagged loop B.
      Line  Time   Station  Reduced m  Drift mm  Corrected m
         2  12:00  TBM B     102.0000       0.0     102.0000
         3  12:30  Culvert   100.5000       0.0     100.5000
         4  13:00  TBM B     102.0000       0.0     102.0000

      Loop B: misclosure 0.0 mm, FLAGGED for re-running
      It was checked on "BM 2", whose catalog height wasn't kept.
      It stands on "TBM A" at 101.2000 m, carried from loop A.
      It rests on flagged loop A.
      Line  Time   Station  Reduced m  Drift mm  Corrected m
         5  10:00  TBM A     101.2000       0.0     101.2000
         6  10:30  TBM B     102.0000       0.0     102.0000
         7  11:00  BM 2      103.0000       0.0     103.0000

      Loop A: misclosure 0.0 mm, FLAGGED for re-running
      It was checked on "BM 2", whose catalog height wasn't kept.
      Line  Time   Station  Reduced m  Drift mm  Corrected m
         8  08:00  BM 2      103.0000       0.0     103.0000
         9  08:30  TBM A     101.2000       0.0     101.2000
        10  09:00  BM 2      103.0000       0.0     103.0000

      Loop D: misclosure 0.0 mm
      Line  Time   Station  Reduced m  Drift mm  Corrected m
        11  14:00  BM 1      100.0000       0.0     100.0000
        12  14:30  BM 2      103.0100       0.0     103.0100
        13  15:00  BM 1      100.0000       0.0     100.0000

      Stations, with a tolerance of 3.0 mm
      Station  Height m  Catalog m  Values  Spread mm  Result
      TBM B    102.0000                  3        0.0  carried, from flagged loop B
      Culvert  100.5000                  1        0.0  not repeated, resting on flagged loop B
      TBM A    101.2000                  2        0.0  carried, from flagged loop A
      BM 2     103.0100   103.0000       4       10.0  kept line 12
      BM 1     100.0000   100.0000       2        0.0  agreed

      """
  })
}

test "a mean of loops that rest on different flagged loops names the first of those"
    with scenarios {
  rows = loop_on("A", "TBM A", [("Culvert", "2")])
    + loop_on("B", "TBM B", [("Culvert", "2")])
    + loop_on("C", "BM 1", [("TBM B", "2"), ("TBM C", "1")])
    + loop_on("D", "BM 1", [("TBM A", "2"), ("TBM C", "2")])
  with_files(temporary_marks, rows, () => {
    (answer, first) = each(("3", "C"), ("4", "D"), ("5", "C"))
    expect station_row(run_command("marks book", input: answer), "Culvert")
      == "Culvert 100.0000 2 0.0 agreed, resting on flagged loop {first}"
  })
}
