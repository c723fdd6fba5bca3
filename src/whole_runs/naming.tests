// Matching the book's names to marks, and the questions about them.
import server/scenarios { becomes_true, run_command, start_command }
import ./helpers { usual_marks, with_files }

const spelled_out = "1,08:00,Benchmark 12 A,1.5,,\n1,09:00,Benchmark 12 A,,,1.5\n"
const name_hint = "Type a number to confirm it, /NAME to look for another, or s to skip.\n"

test "a name that doesn't match is asked about once, with the closest mark first" with scenarios {
  with_files(usual_marks, spelled_out, () => {
    ran = run_command("marks book", input: "1\n")
    expect ran.stderr == """

      Which mark is "Benchmark 12 A" (lines 2, 3)?
        1  BM 12A (100.0000 m)
        2  BM 12B (101.5000 m)
        3  Church Step
        4  Mill Bridge
      {name_hint}
      """
    expect ran.exit_code == 0 and ran.stdout.contains("Benchmark 12 A  BM 12A  confirmed\n")
  })
}

test "another mark is picked from the list, or from a search" with scenarios {
  with_files(usual_marks, spelled_out, () => {
    ran = run_command("marks book", input: each("2", " 2 \r\n", "/12b\n1\n", "/mill\n/\n2\n"))
    expect ran.stdout.contains("Benchmark 12 A  BM 12B  confirmed\n")
    expect ran.stdout.contains("101.5000")
  })
}

test "a mark that isn't on the list is only confirmed after a search" with scenarios {
  marks = "mark,height\nBM 1,100\nBM 2,101\nBM 3,102\nBM 4,103\nBM 5,104\nMill Bridge,97.25\n"
  rows = """
    1,08:00,BM 6,1.5,,
    1,09:00,BM 6,,,1.498
    """
  with_files(marks, rows, () => {
    ran = run_command("marks book", input: "\n6\nMill Bridge\n/mill\n1\n")
    expect ran.stderr.count(name_hint) == 5 and ran.stderr.contains("1  Mill Bridge (97.2500 m)")
    expect ran.exit_code == 0 and ran.stdout == """
      Names
      Written as  Mark         Match
      BM 6        Mill Bridge  confirmed

      Loop 1: misclosure +2.0 mm
      Line  Time   Station  Reduced m  Drift mm  Corrected m
         2  08:00  BM 6       97.2500       0.0      97.2500
         3  09:00  BM 6       97.2520      +2.0      97.2500

      Stations, with a tolerance of 3.0 mm
      Station      Height m  Catalog m  Values  Spread mm  Result
      Mill Bridge   97.2500    97.2500       2        0.0  agreed

      """
  })
}

test "a name that's shortened and punctuated is offered its mark first, and so is a search"
    with scenarios {
  marks = "mark,height\nBenchmark 12,100\nTP 1,\nTP 2,\nTP 3,\nTP 4,\nTP 5,\n"
  with_files(marks, "1,08:00,B.M. 12,1.5,,\n1,09:00,BM-12,,,1.5\n", () => {
    ran = run_command("marks book", input: each("1\n1\n", "/BM-12\n1\n1\n"))
    expect ran.exit_code == 0 and ran.stdout == """
      Names
      Written as  Mark          Match
      B.M. 12     Benchmark 12  confirmed
      BM-12       Benchmark 12  confirmed

      Loop 1: misclosure 0.0 mm
      Line  Time   Station  Reduced m  Drift mm  Corrected m
         2  08:00  B.M. 12   100.0000       0.0     100.0000
         3  09:00  BM-12     100.0000       0.0     100.0000

      Stations, with a tolerance of 3.0 mm
      Station       Height m  Catalog m  Values  Spread mm  Result
      Benchmark 12  100.0000   100.0000       2        0.0  agreed

      """
  })
}

test "a mark that's punctuated is offered first for its name in full, and is still asked about"
    with scenarios {
  marks = "mark,height\nBenchmark 1,\nBenchmark 2,\nBenchmark 3,\nBenchmark 4,\nBenchmark 5,\nBM-12A,100\n"
  with_files(marks, "1,08:00,Benchmark 12 A,1.5,,\n1,09:00,BM 12A,,,1.5\n", () => {
    ran = run_command("marks book", input: "1\n1\n")
    expect ran.exit_code == 0 and ran.stdout == """
      Names
      Written as      Mark    Match
      Benchmark 12 A  BM-12A  confirmed
      BM 12A          BM-12A  confirmed

      Loop 1: misclosure 0.0 mm
      Line  Time   Station         Reduced m  Drift mm  Corrected m
         2  08:00  Benchmark 12 A   100.0000       0.0     100.0000
         3  09:00  BM 12A           100.0000       0.0     100.0000

      Stations, with a tolerance of 3.0 mm
      Station  Height m  Catalog m  Values  Spread mm  Result
      BM-12A   100.0000   100.0000       2        0.0  agreed

      """
  })
}

test "a name that folds like two marks is asked about, even if it's spelled like one"
    with scenarios {
  marks = "mark,height\nBM 1 23,100\nBM 12 3,105\n"
  rows = """
    1,08:00,BM 1 23,1.5,,
    1,09:00,BM 1 23,,,1.5
    """
  with_files(marks, rows, () => {
    ran = run_command("marks book", input: "2\n")
    expect ran.stderr.contains("2  BM 12 3 (105.0000 m)")
    expect ran.exit_code == 0 and ran.stdout == """
      Names
      Written as  Mark     Match
      BM 1 23     BM 12 3  confirmed

      Loop 1: misclosure 0.0 mm
      Line  Time   Station  Reduced m  Drift mm  Corrected m
         2  08:00  BM 1 23   105.0000       0.0     105.0000
         3  09:00  BM 1 23   105.0000       0.0     105.0000

      Stations, with a tolerance of 3.0 mm
      Station  Height m  Catalog m  Values  Spread mm  Result
      BM 12 3  105.0000   105.0000       2        0.0  agreed

      """
  })
}

test "nothing but an offered number confirms a mark" with scenarios {
  with_files(usual_marks, spelled_out, () => {
    answer = each("", "y", "0", "5", "-1", "1 2", "1x", "BM 12A", "/BM 12A", "99999999999999999999")
    ran = run_command("marks book", input: "{answer}\nS\n")
    expect ran.stderr.count(name_hint) == 2
    expect ran.exit_code == 1 and ran.stdout == """
      Names
      Written as      Mark  Match
      Benchmark 12 A        skipped

      Loop 1: not reduced, as its check on "Benchmark 12 A" (line 2) was skipped

      """
  })
}

test "a confirmation covers only the spelling that was asked about" with scenarios {
  with_files(usual_marks, "1,08:00,Benchmark 12 A,1.5,,\n1,09:00,benchmark 12a,,,1.5\n", () => {
    ran = run_command("marks book", input: "1\nskip\n")
    expect ran.stdout.contains(
      "Benchmark 12 A  BM 12A  confirmed\nbenchmark 12a           skipped\n"
    )
  })
}

// ## Reading answers, and printing names

test "there's no report if the answers run out" with scenarios {
  with_files(usual_marks, spelled_out, () => {
    ran = run_command("marks book")
    expect ran.exit_code == 3 and ran.stdout == ""
    expect ran.stderr.ends_with("no report, as a question wasn't answered: the input ended\n")
  })
}

test "a name can't send codes to the terminal" with scenarios {
  with_files(usual_marks, "\u{1b}[1m,08:00,\u{1b}[8mX,1,,\n\u{1b}[1m,09:00,BM 12A,,,1\n", () => {
    ran = run_command("marks book", input: each("1\n", "s\n"))
    expect ran.stdout.contains("[8mX") and not (ran.stdout + ran.stderr).contains("\u{1b}")
  })
}

test "on a terminal, an answer can be edited, and Ctrl-C or Ctrl-D gives up" with scenarios {
  with_files(usual_marks, spelled_out, () => {
    (keys, exit_code) = each(("s\u{7f}2\r", 0), ("1\u{3}", 3), ("\u{4}", 3))
    started = start_command("marks book", has_terminal: true)
    expect becomes_true(1s, () => started.terminal_output().contains(">"))
    started.type_text(keys)
    expect started.wait_for_exit(1s) == exit_code
    expect started.terminal_output().contains("BM 12B  confirmed") == (exit_code == 0)
  })
}
