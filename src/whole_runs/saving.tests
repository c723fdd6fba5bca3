// Saving a copy of the catalog for the next book.
import server/scenarios {
  CommandResult, becomes_true, read_file, run_command, start_command, write_file,
}
import ./helpers { book_header, plain_loop, save_next, usual_marks, with_files }

test "the heights that one book sets are saved, and the next book opens on them" with scenarios {
  first_day = """
    1,08:00,BM 1,1.5000,,
    1,08:30,tbm a,0.4000,,0.2990
    1,09:00,BM 1,,,1.5990
    2,10:00,TBM A,1.6000,,
    2,10:10,TBM B,,0.8000,
    2,10:20,tbmb,,0.7990,
    2,10:30,TBM A,,,1.6000
    3,11:00,TBM D,1.0000,,
    3,11:10,TBM C,,0.5000,
    3,11:20,TBM D,,,1.0000
    """
  second_day = """
    4,08:00,TBM B,1.2000,,
    4,08:20,TBM C,1.1000,,1.7000
    4,08:40,TBM A,,,1.4025
    """
  marks = "mark,height\nBM 1,100\nTBM A,\nTBM B,\nTBM C,\nTBM D,\n"
  with_files(marks, first_day, () => {
    expect run_command(save_next) == CommandResult {
      exit_code: 1,
      stderr: "Saved 2 new heights to next.csv.\n",
      stdout: """
        Names
        Written as  Mark   Match
        BM 1        BM 1   exact
        tbm a       TBM A  exact
        TBM A       TBM A  exact
        TBM B       TBM B  exact
        tbmb        TBM B  exact
        TBM D       TBM D  exact
        TBM C       TBM C  exact

        Loop 1: misclosure +2.0 mm
        Line  Time   Station  Reduced m  Drift mm  Corrected m
           2  08:00  BM 1      100.0000       0.0     100.0000
           3  08:30  tbm a     101.2010      +1.0     101.2000
           4  09:00  BM 1      100.0020      +2.0     100.0000

        Loop 2: misclosure 0.0 mm
        It stands on "TBM A" at 101.2000 m, carried from loop 1.
        Line  Time   Station  Reduced m  Drift mm  Corrected m
           5  10:00  TBM A     101.2000       0.0     101.2000
           6  10:10  TBM B     102.0000       0.0     102.0000
           7  10:20  tbmb      102.0010       0.0     102.0010
           8  10:30  TBM A     101.2000       0.0     101.2000

        Loop 3: not reduced, as the catalog has no height for "TBM D" (line 9)

        Stations, with a tolerance of 3.0 mm
        Station  Height m  Catalog m  Values  Spread mm  Result
        BM 1     100.0000   100.0000       2        0.0  agreed
        TBM A    101.2000                  3        0.0  carried
        TBM B    102.0005                  2        1.0  agreed

        """,
    }

    expect read_file("next.csv")
      == "mark,height\nBM 1,100\nTBM A,101.2000\nTBM B,102.0005\nTBM C,\nTBM D,\n"

    write_file("day2.csv", book_header + second_day)
    expect run_command("next.csv day2.csv --save-catalog third.csv") == CommandResult {
      stderr: "Saved 1 new height to third.csv.\n",
      stdout: """
        Names
        Written as  Mark   Match
        TBM B       TBM B  exact
        TBM C       TBM C  exact
        TBM A       TBM A  exact

        Loop 4: misclosure -2.0 mm
        Line  Time   Station  Reduced m  Drift mm  Corrected m
           2  08:00  TBM B     102.0005       0.0     102.0005
           3  08:20  TBM C     101.5005      -1.0     101.5015
           4  08:40  TBM A     101.1980      -2.0     101.2000

        Stations, with a tolerance of 3.0 mm
        Station  Height m  Catalog m  Values  Spread mm  Result
        TBM B    102.0005   102.0005       1        0.0  not repeated
        TBM C    101.5015                  1        0.0  not repeated
        TBM A    101.2000   101.2000       1        0.0  not repeated

        """,
    }

    expect run_command("next.csv day2.csv --save-catalog third.csv")
      == CommandResult { exit_code: 2, stderr: "stationmatch: third.csv: already exists\n" }
    expect read_file("third.csv")
      == "mark,height\nBM 1,100\nTBM A,101.2000\nTBM B,102.0005\nTBM C,101.5015\nTBM D,\n"
  })
}

test "a published height stays as it was typed, and a skipped name adds no row" with scenarios {
  typed = """
    note,height,mark
    "brass, on the wall",100.0,BM 1

    set in 2019,101.5,BM 2
    temporary marks,,
    "the ""red"" nail",,"Weir, north"
    not found,,TBM Z

    """.replace("\n", "\r\n")
  first_day = """
    1,08:00,BM 1,2.0000,,
    1,08:10,"Weir, north",,0.8000,
    1,08:20,BM 2,,0.5100,
    1,08:25,peg,,1.0000,
    1,08:30,BM 1,,,2.0000
    2,09:00,BM 1,1.5000,,
    2,09:10,"weir, north",,0.2940,
    2,09:20,BM 1,,,1.5000
    """
  second_day = """
    3,08:00,"Weir, north",1.3000,,
    3,08:10,peg,,1.5060,
    3,08:20,BM 2,,,1.0060
    """
  with_files(typed, first_day, () => {
    plain = run_command("marks book", input: "s\n2\n1\n")
    expect run_command(save_next, input: "s\n2\n1\n") == CommandResult {
      stderr: plain.stderr + "Saved 1 new height to next.csv.\n",
      stdout: """
        Names
        Written as   Mark         Match
        BM 1         BM 1         exact
        Weir, north  Weir, north  exact
        BM 2         BM 2         exact
        peg                       skipped
        weir, north  Weir, north  exact

        Loop 1: misclosure 0.0 mm
        Line  Time   Station      Reduced m  Drift mm  Corrected m
           2  08:00  BM 1          100.0000       0.0     100.0000
           3  08:10  Weir, north   101.2000       0.0     101.2000
           4  08:20  BM 2          101.4900       0.0     101.4900
           5  08:25  peg           101.0000       0.0     101.0000
           6  08:30  BM 1          100.0000       0.0     100.0000

        Loop 2: misclosure 0.0 mm
        Line  Time   Station      Reduced m  Drift mm  Corrected m
           7  09:00  BM 1          100.0000       0.0     100.0000
           8  09:10  weir, north   101.2060       0.0     101.2060
           9  09:20  BM 1          100.0000       0.0     100.0000

        Stations, with a tolerance of 3.0 mm
        Station        Height m  Catalog m  Values  Spread mm  Result
        BM 1           100.0000   100.0000       4        0.0  agreed
        Weir, north    101.2060                  2        6.0  kept line 8
        BM 2           101.4900   101.5000       2       10.0  kept line 4
        peg (skipped)  101.0000                  1        0.0  not repeated

        """,
    }

    expect read_file("next.csv") == typed.replace(",,\"Weir", ",101.2060,\"Weir")

    write_file("day2.csv", book_header + second_day)
    ran = run_command("next.csv day2.csv --save-catalog third.csv", input: "s\n")
    expect ran.stderr.ends_with("\nSaved 0 new heights to third.csv.\n")
    expect ran.exit_code == 0 and ran.stdout == """
      Names
      Written as   Mark         Match
      Weir, north  Weir, north  exact
      peg                       skipped
      BM 2         BM 2         exact

      Loop 3: misclosure 0.0 mm
      Line  Time   Station      Reduced m  Drift mm  Corrected m
         2  08:00  Weir, north   101.2060       0.0     101.2060
         3  08:10  peg           101.0000       0.0     101.0000
         4  08:20  BM 2          101.5000       0.0     101.5000

      Stations, with a tolerance of 3.0 mm
      Station        Height m  Catalog m  Values  Spread mm  Result
      Weir, north    101.2060   101.2060       1        0.0  not repeated
      peg (skipped)  101.0000                  1        0.0  not repeated
      BM 2           101.5000   101.5000       1        0.0  not repeated

      """
    expect read_file("third.csv") == read_file("next.csv")
  })
}

// ## Writing the file

const low_marks = "mark,height\nBM 1,0.5\nSump,\n"

// Runs a scene with a book that has one question, about Sump.
fn with_sump(scene: fn()) {
  rows = """
    1,08:00,BM 1,1.0000,,
    1,08:10,Sump,,1.7500,
    1,08:20,Sump,,1.7600,
    1,08:30,BM 1,,,1.0000
    """
  with_files(low_marks, rows, () => { scene() })
}

const sump_report = """
  Names
  Written as  Mark  Match
  BM 1        BM 1  exact
  Sump        Sump  exact

  Loop 1: misclosure 0.0 mm
  Line  Time   Station  Reduced m  Drift mm  Corrected m
     2  08:00  BM 1        0.5000       0.0       0.5000
     3  08:10  Sump       -0.2500       0.0      -0.2500
     4  08:20  Sump       -0.2600       0.0      -0.2600
     5  08:30  BM 1        0.5000       0.0       0.5000

  Stations, with a tolerance of 3.0 mm
  Station  Height m  Catalog m  Values  Spread mm  Result
  BM 1       0.5000     0.5000       2        0.0  agreed
  Sump      -0.2500                  2       10.0  kept line 3

  """

test "a run with no report leaves no file, so it can be run again" with scenarios {
  with_sump(() => {
    unanswered = run_command(save_next)
    expect unanswered.exit_code == 3 and unanswered.stdout == "" and read_file("next.csv") is none
    ran = run_command(save_next, input: "1\n")
    expect ran.exit_code == 0 and ran.stdout == sump_report
    expect ran.stderr.ends_with("\nSaved 1 new height to next.csv.\n")
    expect read_file("next.csv") == "mark,height\nBM 1,0.5\nSump,-0.2500\n"
  })
}

test "a report that can't be written leaves no file" with scenarios {
  with_files(usual_marks, plain_loop, () => {
    started = start_command(save_next)
    started.close_output()
    expect started.wait_for_exit(1m) == 3 and read_file("next.csv") is none
  })
}

test "a file that can't be written is named after the report" with scenarios {
  with_sump(() => {
    file = each("nowhere/next.csv", "marks/next.csv", "n".repeat(300))
    ran = run_command("marks book --save-catalog {file}", input: "1\n")
    expect ran.exit_code == 3 and ran.stdout == sump_report and not ran.stderr.contains("Saved")
    expect ran.stderr.contains("\nstationmatch: the catalog wasn't saved: {file}: ")
  })
}

test "a file that exists is named before any question, and isn't changed" with scenarios {
  with_sump(() => {
    write_file("empty", "")
    file = each("marks", "./book", "empty")
    before = read_file(file)
    expect run_command("marks book --save-catalog {file}", input: "1\n")
      == CommandResult { exit_code: 2, stderr: "stationmatch: {file}: already exists\n" }
    expect read_file(file) == before
  })
}

test "a file that appears during a question isn't changed" with scenarios {
  with_sump(() => {
    started = start_command(save_next)
    expect becomes_true(1s, () => started.stderr().contains("Type the number"))
    write_file("next.csv", "someone else's")
    started.type_text("1\n")
    expect started.wait_for_exit(1m) == 3 and started.stdout() == sump_report
    expect started.stderr().contains("the catalog wasn't saved: next.csv: ")
    expect read_file("next.csv") == "someone else's"
  })
}

test "the copy is of the catalog that the report used, even if that's edited during a question"
    with scenarios {
  with_sump(() => {
    started = start_command(save_next)
    expect becomes_true(1s, () => started.stderr().contains("Type the number"))
    write_file("marks", "mark,height\nSump,\nBM 1,\n")
    started.type_text("1\n")
    expect started.wait_for_exit(1m) == 0
    expect read_file("next.csv") == "mark,height\nBM 1,0.5\nSump,-0.2500\n"
  })
}

test "of two runs that save to one file at once, one does and the other fails" with scenarios {
  with_sump(() => {
    runs = [start_command(save_next), start_command(save_next)]
    expect becomes_true(1s, () => runs.all(run => run.stderr().contains("Type the number")))
    runs[0].type_text("1\n")
    runs[1].type_text("2\n")
    codes = runs.map(run => run.wait_for_exit(1m))
    expect codes == [0, 3] or codes == [3, 0]
    expect read_file("next.csv")
      == low_marks.replace("Sump,", if codes[0] == 0 { "Sump,-0.2500" } else { "Sump,-0.2600" })
  })
}

test "a kill, a power cut or a failing disk leaves the whole file or none" with scenarios {
  with_sump(() => scenarios.check_all_or_nothing(save_next, input: "1\n"))
}
