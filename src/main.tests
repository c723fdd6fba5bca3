// These tests run the real main on a simulated machine.
import server/scenarios { CommandResult, run_command, start_command, write_file }

const marks = "mark,height\nBM 12A,100\nBM 12B,101.5\nChurch Step,\nMill Bridge,\n"

// Runs a scene on a machine that has the catalog above, and a book with these rows.
fn with_book(rows: Str, scene: fn()) {
  scenarios.run(main, autostart: false, () => {
    write_file("marks", marks)
    write_file("book", "loop,time,station,backsight,intermediate,foresight\n{rows}")
    scene()
  })
}

const plain_loop = "1,08:00,BM 12A,1.5,,\n1,08:15,church step,1,,0.5\n1,09:00,bm12a,,,1.996\n"

test "a book whose names all match is reduced with no questions" with scenarios {
  with_book(plain_loop, () => {
    expect run_command("marks book") == CommandResult {
      stdout: """
        Names
        Written as   Mark         Match
        BM 12A       BM 12A       exact
        church step  Church Step  exact
        bm12a        BM 12A       exact

        Loop 1: misclosure +4.0 mm
        Line  Time   Station      Reduced m  Drift mm  Corrected m
           2  08:00  BM 12A        100.0000       0.0     100.0000
           3  08:15  church step   101.0000      +1.0     100.9990
           4  09:00  bm12a         100.0040      +4.0     100.0000

        """,
    }
  })
}

test "a loop with a check of unknown height isn't reduced, and the others are" with scenarios {
  with_book("0,07:00,BM 12A,1,,\n0,07:30,Church Step,,,1\n{plain_loop}", () => {
    ran = run_command("marks book")
    expect ran.exit_code == 1 and ran.stdout.contains("Loop 1: misclosure +4.0 mm\n")
    expect ran.stdout.contains(
      "Loop 0: not reduced, as the catalog has no height for \"Church Step\" (line 3)\n"
    )
  })
}

test "a file that's missing or wrong is named" with scenarios {
  with_book("1,08:00,BM 12A,1,,", () => {
    expect run_command("x book")
      == CommandResult { exit_code: 2, stderr: "stationmatch: x: no such file or folder\n" }
    expect run_command("marks book") == CommandResult {
      exit_code: 2,
      stderr: "stationmatch: book: line 2: loop 1 needs an opening and a closing check\n",
    }
  })
}

test "a report that can't be written is a failure" with scenarios {
  with_book(plain_loop, () => {
    started = start_command("marks book")
    started.close_output()
    expect started.wait_for_exit(1m) == 3
  })
}
