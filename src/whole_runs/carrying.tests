// Carrying heights from loop to loop.
import server/scenarios { run_command }
import ./helpers { headings, loop_on, station_row, temporary_marks, with_files }

test "a loop on a temporary mark says where its height came from" with scenarios {
  rows = """
    1,08:00,BM 1,1.5000,,
    1,08:30,TBM A,1.1000,,0.2980
    1,09:00,BM 1,,,2.2980
    2,10:00,tbm a,1.4000,,
    2,10:20,Culvert,,2.1010,
    2,10:40,TBM B,0.9000,,0.6020
    2,11:00,TBM A,,,1.7010
    """
  with_files(temporary_marks, rows, () => {
    ran = run_command("marks book")
    expect ran.stderr == ""
    expect ran.exit_code == 0 and ran.stdout == """
      Names
      Written as  Mark     Match
      BM 1        BM 1     exact
      TBM A       TBM A    exact
      tbm a       TBM A    exact
      Culvert     Culvert  exact
      TBM B       TBM B    exact

      Loop 1: misclosure +4.0 mm
      Line  Time   Station  Reduced m  Drift mm  Corrected m
         2  08:00  BM 1      100.0000       0.0     100.0000
         3  08:30  TBM A     101.2020      +2.0     101.2000
         4  09:00  BM 1      100.0040      +4.0     100.0000

      Loop 2: misclosure -3.0 mm
      It stands on "TBM A" at 101.2000 m, carried from loop 1.
      Line  Time   Station  Reduced m  Drift mm  Corrected m
         5  10:00  tbm a     101.2000       0.0     101.2000
         6  10:20  Culvert   100.4990      -1.0     100.5000
         7  10:40  TBM B     101.9980      -2.0     102.0000
         8  11:00  TBM A     101.1970      -3.0     101.2000

      Stations, with a tolerance of 3.0 mm
      Station  Height m  Catalog m  Values  Spread mm  Result
      BM 1     100.0000   100.0000       2        0.0  agreed
      TBM A    101.2000                  3        0.0  carried
      Culvert  100.5000                  1        0.0  not repeated
      TBM B    102.0000                  1        0.0  not repeated

      """
  })
}

test "a chain of loops is reduced in one run, from either end" with scenarios {
  chain = [
    loop_on("1", "BM 1", [("TBM A", "1")]),
    loop_on("2", "tbm a", [("TBM B", "1.5")]),
    loop_on("3", "TBM B", [("Culvert", "1.75")]),
  ]
  with_files(temporary_marks, each(chain.join(""), chain.reversed().join("")), () => {
    ran = run_command("marks book")
    expect ran.exit_code == 0
      and station_row(ran, "Culvert") == "Culvert 101.7500 1 0.0 not repeated"
  })
}

test "a line between two carried marks is reduced, though it comes first in the book"
    with scenarios {
  rows = """
    4,13:00,TBM B,1.0000,,
    4,13:30,Culvert,,2.5000,
    4,14:00,TBM A,,,1.8003
    3,11:00,TBM A,1.4000,,
    3,11:15,TBM A,,1.3990,
    3,11:30,TBM B,1.6000,,0.6000
    3,12:00,BM 2,,,0.5978
    1,08:00,BM 1,1.5000,,
    1,08:30,TBM A,1.1000,,0.2980
    1,09:00,BM 1,,,2.2980
    2,09:30,BM 2,0.5000,,
    2,09:45,TBM A,,2.2995,
    2,10:00,BM 2,,,0.5000
    """
  with_files(temporary_marks, rows, () => {
    ran = run_command("marks book")
    expect ran.stderr == ""
    expect ran.exit_code == 0 and ran.stdout == """
      Names
      Written as  Mark     Match
      TBM B       TBM B    exact
      Culvert     Culvert  exact
      TBM A       TBM A    exact
      BM 2        BM 2     exact
      BM 1        BM 1     exact

      Loop 4: misclosure -1.5 mm
      It stands on "TBM B" at 101.9990 m, carried from loop 3.
      It stands on "TBM A" at 101.2002 m, carried from loops 1, 2.
      Line  Time   Station  Reduced m  Drift mm  Corrected m
         2  13:00  TBM B     101.9990       0.0     101.9990
         3  13:30  Culvert   100.4990      -0.8     100.4998
         4  14:00  TBM A     101.1987      -1.5     101.2002

      Loop 3: misclosure +2.4 mm
      It stands on "TBM A" at 101.2002 m, carried from loops 1, 2.
      Line  Time   Station  Reduced m  Drift mm  Corrected m
         5  11:00  TBM A     101.2002       0.0     101.2002
         6  11:15  TBM A     101.2012      +0.6     101.2006
         7  11:30  TBM B     102.0002      +1.2     101.9990
         8  12:00  BM 2      103.0024      +2.4     103.0000

      Loop 1: misclosure +4.0 mm
      Line  Time   Station  Reduced m  Drift mm  Corrected m
         9  08:00  BM 1      100.0000       0.0     100.0000
        10  08:30  TBM A     101.2020      +2.0     101.2000
        11  09:00  BM 1      100.0040      +4.0     100.0000

      Loop 2: misclosure 0.0 mm
      Line  Time   Station  Reduced m  Drift mm  Corrected m
        12  09:30  BM 2      103.0000       0.0     103.0000
        13  09:45  TBM A     101.2005       0.0     101.2005
        14  10:00  BM 2      103.0000       0.0     103.0000

      Stations, with a tolerance of 3.0 mm
      Station  Height m  Catalog m  Values  Spread mm  Result
      TBM B    101.9990                  2        0.0  carried
      Culvert  100.4998                  1        0.0  not repeated
      TBM A    101.2002                  5        0.6  carried
      BM 2     103.0000   103.0000       3        0.0  agreed
      BM 1     100.0000   100.0000       2        0.0  agreed

      """
  })
}

test "a carried height is the mean of one round's values, and a later round's don't move it"
    with scenarios {
  rows = loop_on("1", "BM 1", [("TBM A", "1"), ("TBM A", "0.9997"), ("TBM B", "2")])
    + loop_on("2", "TBM B", [("TBM A", "0.998")])
    + loop_on("3", "TBM A", [("Culvert", "2")])
  with_files(temporary_marks, rows, () => {
    ran = run_command("marks book")
    expect station_row(ran, "TBM A") == "TBM A 101.0002 5 2.0 carried"
    expect station_row(ran, "Culvert").starts_with("Culvert 101.0002 ")
  })
}

test "a mark that no loop is checked on gets the mean of every round's values" with scenarios {
  rows = loop_on("1", "BM 1", [("TBM A", "2"), ("Culvert", "1")])
    + loop_on("2", "TBM A", [("Culvert", "0.998")])
  with_files(temporary_marks, rows, () => {
    expect station_row(run_command("marks book"), "Culvert") == "Culvert 101.0010 2 2.0 agreed"
  })
}

test "values that differ by just the tolerance are carried" with scenarios {
  rows = loop_on("1", "BM 1", [("TBM A", "1"), ("TBM A", "0.997")]) + loop_on("2", "TBM A", [])
  with_files(temporary_marks, rows, () => {
    expect run_command("marks book").exit_code == 0
    expect run_command("marks book -t 2.9", input: "1\n").stdout.contains("Loop 2: not reduced")
  })
}

test "a height is carried from a loop's re-run, and not from the loop beyond the limit"
    with scenarios {
  rows = """
    1,08:00,BM 1,1.5000,,
    1,08:15,TBM C,,1.0000,
    1,08:30,TBM A,1.1000,,0.3000
    1,09:00,BM 1,,,2.2800
    2,10:00,TBM A,1.4000,,
    2,10:30,TBM B,0.9000,,0.6000
    2,11:00,TBM A,,,1.7000
    3,11:10,TBM C,1.0000,,
    3,11:40,BM 1,,,1.5000
    1R,13:00,BM 1,1.6000,,
    1R,13:30,TBM A,1.2000,,0.3940
    1R,14:00,BM 1,,,2.3940
    """
  with_files(temporary_marks, rows, () => {
    ran = run_command("marks book", input: "2\n")
    expect ran.stderr.contains("Keep 101.2000 m, the carried height (loops 2, 1R; lines 6, 8, 12)")
    expect ran.exit_code == 1 and ran.stdout == """
      Names
      Written as  Mark   Match
      BM 1        BM 1   exact
      TBM C       TBM C  exact
      TBM A       TBM A  exact
      TBM B       TBM B  exact

      Loop 1: misclosure +20.0 mm, FLAGGED for re-running
      Its misclosure is beyond the limit of 12.0 mm.
      Line  Time   Station  Reduced m  Drift mm  Corrected m
         2  08:00  BM 1      100.0000       0.0     100.0000
         3  08:15  TBM C     100.5000      +5.0     100.4950
         4  08:30  TBM A     101.2000     +10.0     101.1900
         5  09:00  BM 1      100.0200     +20.0     100.0000

      Loop 2: misclosure 0.0 mm
      It stands on "TBM A" at 101.2000 m, carried from loop 1R.
      Line  Time   Station  Reduced m  Drift mm  Corrected m
         6  10:00  TBM A     101.2000       0.0     101.2000
         7  10:30  TBM B     102.0000       0.0     102.0000
         8  11:00  TBM A     101.2000       0.0     101.2000

      Loop 3: not reduced, as no height can be carried to "TBM C" (line 9)

      Loop 1R: misclosure +12.0 mm
      Line  Time   Station  Reduced m  Drift mm  Corrected m
        11  13:00  BM 1      100.0000       0.0     100.0000
        12  13:30  TBM A     101.2060      +6.0     101.2000
        13  14:00  BM 1      100.0120     +12.0     100.0000

      Stations, with a tolerance of 3.0 mm
      Station  Height m  Catalog m  Values  Spread mm  Result
      BM 1     100.0000   100.0000       4        0.0  agreed
      TBM C    100.4950                  1        0.0  not repeated, from flagged loop 1
      TBM A    101.2000                  4       10.0  kept the carried height
      TBM B    102.0000                  1        0.0  not repeated

      """
  })
}

test "the loops that a height came from are in the book's order, whichever mark they waited for"
    with scenarios {
  rows = [("E", "TBM B"), ("D", "TBM A"), ("C", "TBM B"), ("B", "TBM A")]
    .map(((name, mark)) => loop_on(name, mark, [("TBM C", "1"), ("TBM C", "1")]))
    .join("")
  book = loop_on("A", "BM 1", [("TBM A", "2"), ("TBM B", "2")]) + rows + loop_on("F", "tbmc", [])
  with_files(temporary_marks, book, () => {
    expect headings(run_command("marks book")).ends_with("""
      Loop F: misclosure 0.0 mm
      It stands on "TBM C" at 101.0000 m, carried from loops E, D, C and 1 more.
      """)
  })
}

// ## Heights that aren't carried

test "a skipped name carries nothing, and nor do loops that only wait for each other"
    with scenarios {
  rows = """
    1,08:00,BM 1,1.5000,,
    1,08:30,Peg,,0.7000,
    1,09:00,BM 1,,,1.5000
    2,09:10,Peg,1.0000,,
    2,09:40,Peg,,,1.0000
    3,10:00,BM 1,1.5000,,
    3,10:15,TBM B,,0.1000,
    3,10:30,TBM A,,,0.3000
    4,11:00,TBM B,0.2000,,
    4,11:15,TBM A,,0.4000,
    4,11:30,BM 1,,,1.6000
    """
  with_files(temporary_marks, rows, () => {
    ran = run_command("marks book", input: "s\n")
    expect ran.exit_code == 1 and ran.stdout == """
      Names
      Written as  Mark   Match
      BM 1        BM 1   exact
      Peg                skipped
      TBM B       TBM B  exact
      TBM A       TBM A  exact

      Loop 1: misclosure 0.0 mm
      Line  Time   Station  Reduced m  Drift mm  Corrected m
         2  08:00  BM 1      100.0000       0.0     100.0000
         3  08:30  Peg       100.8000       0.0     100.8000
         4  09:00  BM 1      100.0000       0.0     100.0000

      Loop 2: not reduced, as its check on "Peg" (line 5) was skipped

      Loop 3: not reduced, as the catalog has no height for "TBM A" (line 9)

      Loop 4: not reduced, as the catalog has no height for "TBM B" (line 10)

      Stations, with a tolerance of 3.0 mm
      Station        Height m  Catalog m  Values  Spread mm  Result
      BM 1           100.0000   100.0000       2        0.0  agreed
      Peg (skipped)  100.8000                  1        0.0  not repeated

      """
  })
}

test "values that disagree carry nothing, even if one of them is then kept" with scenarios {
  rows = """
    1,08:00,BM 1,1.5000,,
    1,08:20,TBM A,,0.3000,
    1,08:40,TBM A,,0.2969,
    1,09:00,BM 1,,,1.5000
    2,10:00,tbm a,1.4000,,
    2,10:30,TBM B,0.9000,,0.6000
    2,11:00,TBM A,,,1.7000
    3,12:00,TBM B,1.0000,,
    3,12:30,TBM B,,,1.0000
    """
  with_files(temporary_marks, rows, () => {
    ran = run_command("marks book", input: "1\n")
    expect ran.exit_code == 1 and ran.stdout == """
      Names
      Written as  Mark   Match
      BM 1        BM 1   exact
      TBM A       TBM A  exact
      tbm a       TBM A  exact
      TBM B       TBM B  exact

      Loop 1: misclosure 0.0 mm
      Line  Time   Station  Reduced m  Drift mm  Corrected m
         2  08:00  BM 1      100.0000       0.0     100.0000
         3  08:20  TBM A     101.2000       0.0     101.2000
         4  08:40  TBM A     101.2031       0.0     101.2031
         5  09:00  BM 1      100.0000       0.0     100.0000

      Loop 2: not reduced, as no height can be carried to "tbm a" (line 6)

      Loop 3: not reduced, as the catalog has no height for "TBM B" (line 9)

      Stations, with a tolerance of 3.0 mm
      Station  Height m  Catalog m  Values  Spread mm  Result
      BM 1     100.0000   100.0000       2        0.0  agreed
      TBM A    101.2000                  2        3.1  kept line 3

      """
  })
}

test "a later round's value isn't carried past earlier ones that disagree" with scenarios {
  rows = loop_on("1", "BM 1", [("TBM A", "2"), ("TBM B", "1"), ("TBM B", "1.1")])
    + loop_on("2", "TBM A", [("TBM B", "1")])
    + loop_on("3", "TBM B", [])
  with_files(temporary_marks, rows, () => {
    expect headings(run_command("marks book", input: "1\n"))
      .ends_with("Loop 3: not reduced, as no height can be carried to \"TBM B\" (line 10)")
  })
}

test "a mean that's too large to hold isn't carried" with scenarios {
  rows = "1,8:00,BM 1,0,,\n1,8:30,TBM A,,-99999999999900,\n1,9:00,BM 1,,,0.002\n"
  with_files(temporary_marks, rows + loop_on("2", "TBM A", []), () => {
    expect headings(run_command("marks book"))
      .ends_with("Loop 2: not reduced, as no height can be carried to \"TBM A\" (line 5)")
  })
}

test "a loop that isn't reduced gives its opening check's reason, unless that has a height"
    with scenarios {
  rows = loop_on("1", "BM 1", [("TBM A", "1"), ("TBM B", "1"), ("TBM B", "1.1")]) + """
    2,8:00,TBM A,1,,
    2,9:00,TBM B,,,1
    3,8:00,TBM B,1,,
    3,9:00,Peg,,,1
    4,8:00,TBM C,1,,
    4,9:00,TBM B,,,1
    5,8:00,TBM A,1,,
    5,9:00,Peg,,,1
    """
  with_files(temporary_marks, rows, () => {
    expect headings(run_command("marks book", input: "s\n1\n")) == """
      Loop 1: misclosure 0.0 mm
      Loop 2: not reduced, as no height can be carried to "TBM B" (line 8)
      Loop 3: not reduced, as no height can be carried to "TBM B" (line 9)
      Loop 4: not reduced, as the catalog has no height for "TBM C" (line 11)
      Loop 5: not reduced, as its check on "Peg" (line 14) was skipped
      """
  })
}
