// These tests run the real main on a simulated machine.
import server/scenarios { CommandResult, becomes_true, run_command, start_command, write_file }

const marks = "mark,height\nBM 12A,100\nBM 12B,101.5\nChurch Step,\nMill Bridge,\n"

// Runs a scene on a machine that has the catalog above, and a book with these rows.
fn with_book(rows: Str, scene: fn()) {
  scenarios.run(main, autostart: false, () => {
    write_file("marks", marks)
    write_file("book", "loop,time,station,backsight,intermediate,foresight\n{rows}")
    scene()
  })
}

const plain_loop = "1,08:00,BM 12A,1.5,,\n1,08:15,church step,1,,0.5\n1,09:00,bm12a,,,1.996\n"

test "a book whose names all match is reduced with no questions" with scenarios {
  with_book(plain_loop, () => {
    expect run_command("marks book") == CommandResult {
      stdout: """
        Names
        Written as   Mark         Match
        BM 12A       BM 12A       exact
        church step  Church Step  exact
        bm12a        BM 12A       exact

        Loop 1: misclosure +4.0 mm
        Line  Time   Station      Reduced m  Drift mm  Corrected m
           2  08:00  BM 12A        100.0000       0.0     100.0000
           3  08:15  church step   101.0000      +1.0     100.9990
           4  09:00  bm12a         100.0040      +4.0     100.0000

        Stations, with a tolerance of 3.0 mm
        Station      Height m  Catalog m  Values  Spread mm  Result
        BM 12A       100.0000   100.0000       2        0.0  agreed
        Church Step  100.9990                  1        0.0  not repeated

        """,
    }
  })
}

test "a loop with a check of unknown height isn't reduced, and the others are" with scenarios {
  with_book("0,07:00,BM 12A,1,,\n0,07:30,Church Step,,,1\n{plain_loop}", () => {
    ran = run_command("marks book")
    expect ran.exit_code == 1 and ran.stdout.contains("Loop 1: misclosure +4.0 mm\n")
    expect ran.stdout.contains(
      "Loop 0: not reduced, as the catalog has no height for \"Church Step\" (line 3)\n"
    )
  })
}

test "a line from one known mark to another is reduced from the one that it opens on"
    with scenarios {
  with_book("1,08:00,BM 12A,1.5,,\n1,08:15,Church Step,1,,0.5\n1,09:00,BM 12B,,,0.496\n", () => {
    expect run_command("marks book").stdout.contains("""
      Loop 1: misclosure +4.0 mm
      Line  Time   Station      Reduced m  Drift mm  Corrected m
         2  08:00  BM 12A        100.0000       0.0     100.0000
         3  08:15  Church Step   101.0000      +1.0     100.9990
         4  09:00  BM 12B        101.5040      +4.0     101.5000
      """)
  })
}

test "a loop whose heights are too large to hold isn't reduced" with scenarios {
  with_book("1,08:00,BM 12A,100000000000000,,\n1,09:00,BM 12A,,,0\n", () => {
    ran = run_command("marks book")
    expect ran.exit_code == 1
      and ran.stdout.ends_with(
        "Loop 1: not reduced, as its readings add up to a height that's too large to hold\n"
      )
  })
}

test "a file that's missing or wrong is named" with scenarios {
  with_book("1,08:00,BM 12A,1,,", () => {
    expect run_command("x book")
      == CommandResult { exit_code: 2, stderr: "stationmatch: x: no such file or folder\n" }
    expect run_command("marks book") == CommandResult {
      exit_code: 2,
      stderr: "stationmatch: book: line 2: loop 1 needs an opening and a closing check\n",
    }
  })
}

test "a report that can't be written is a failure" with scenarios {
  with_book(plain_loop, () => {
    started = start_command("marks book")
    started.close_output()
    expect started.wait_for_exit(1m) == 3
  })
}

const spelled_out = "1,08:00,Benchmark 12 A,1.5,,\n1,09:00,Benchmark 12 A,,,1.5\n"
const name_hint = "Type a number to confirm it, /NAME to look for another, or s to skip.\n"

test "a name that doesn't match is asked about once, with the closest mark first" with scenarios {
  with_book(spelled_out, () => {
    ran = run_command("marks book", input: "1\n")
    expect ran.stderr == """

      Which mark is "Benchmark 12 A" (lines 2, 3)?
        1  BM 12A (100.0000 m)
        2  BM 12B (101.5000 m)
        3  Church Step
        4  Mill Bridge
      {name_hint}
      """
    expect ran.exit_code == 0 and ran.stdout.contains("Benchmark 12 A  BM 12A  confirmed\n")
  })
}

test "another mark is picked from the list, or from a search" with scenarios {
  with_book(spelled_out, () => {
    ran = run_command("marks book", input: each("2", " 2 \r\n", "/12b\n1\n", "/mill\n/\n2\n"))
    expect ran.stdout.contains("Benchmark 12 A  BM 12B  confirmed\n")
    expect ran.stdout.contains("101.5000")
  })
}

test "nothing but an offered number confirms a mark" with scenarios {
  with_book(spelled_out, () => {
    answer = each("", "y", "0", "5", "-1", "1 2", "1x", "BM 12A", "/BM 12A", "99999999999999999999")
    ran = run_command("marks book", input: "{answer}\nS\n")
    expect ran.stderr.count(name_hint) == 2
    expect ran.exit_code == 1 and ran.stdout == """
      Names
      Written as      Mark  Match
      Benchmark 12 A        skipped

      Loop 1: not reduced, as its check on "Benchmark 12 A" (line 2) was skipped

      """
  })
}

test "a confirmation covers only the spelling that was asked about" with scenarios {
  with_book("1,08:00,Benchmark 12 A,1.5,,\n1,09:00,benchmark 12a,,,1.5\n", () => {
    ran = run_command("marks book", input: "1\nskip\n")
    expect ran.stdout.contains(
      "Benchmark 12 A  BM 12A  confirmed\nbenchmark 12a           skipped\n"
    )
  })
}

test "there's no report if the answers run out" with scenarios {
  with_book(spelled_out, () => {
    ran = run_command("marks book")
    expect ran.exit_code == 3 and ran.stdout == ""
    expect ran.stderr.ends_with("no report, as a question wasn't answered: the input ended\n")
  })
}

test "a name can't send codes to the terminal" with scenarios {
  with_book("\u{1b}[1m,08:00,\u{1b}[8mX,1,,\n\u{1b}[1m,09:00,BM 12A,,,1\n", () => {
    ran = run_command("marks book", input: each("1\n", "s\n"))
    expect ran.stdout.contains("[8mX") and not (ran.stdout + ran.stderr).contains("\u{1b}")
  })
}

test "on a terminal, an answer can be edited, and Ctrl-C or Ctrl-D gives up" with scenarios {
  with_book(spelled_out, () => {
    (keys, exit_code) = each(("s\u{7f}2\r", 0), ("1\u{3}", 3), ("\u{4}", 3))
    started = start_command("marks book", has_terminal: true)
    expect becomes_true(1s, () => started.terminal_output().contains(">"))
    started.type_text(keys)
    expect started.wait_for_exit(1s) == exit_code
    expect started.terminal_output().contains("BM 12B  confirmed") == (exit_code == 0)
  })
}

test "a tolerance is millimetres, to a tenth" with scenarios {
  with_book(plain_loop, () => {
    expect run_command("marks book -t 0.5").stdout.contains("a tolerance of 0.5 mm")
    ran = run_command("marks book --tolerance={each("-1", "0.05", "3mm")}")
    expect ran.exit_code == 2 and ran.stdout == "" and ran.stderr.contains("--tolerance")
  })
}

// Church Step is 101.000 and then 101.008. Mill Bridge is 100.500 and then 100.501.
const two_loops = """
  1,08:00,BM 12A,1.5,,
  1,08:10,Church Step,,0.5,
  1,08:20,Mill Bridge,,1,
  1,09:00,BM 12A,,,1.5
  2,10:00,BM 12A,1.5,,
  2,10:10,CHURCH STEP,,0.492,
  2,10:20,Mill Bridge,,0.999,
  2,11:00,BM 12A,,,1.5
  """

// Returns the report's row for a station, with single spaces between its cells.
fn station_row(ran: CommandResult, name: Str) -> Text {
  row = ran.stdout.lines().last_where(line => line.starts_with(name)) else panic("no such row")
  row.words().list().join(" ")
}

test "a repeat beyond tolerance is asked about, and one within it isn't" with scenarios {
  with_book(two_loops, () => {
    ran = run_command("marks book", input: "2\n")
    expect ran.stderr == """

      The values for "Church Step" differ by 8.0 mm, and the tolerance is 3.0 mm.
        1  Keep 101.0000 m (loop 1; line 3)
        2  Keep 101.0080 m (loop 2; line 7)
        3  Flag loop 1 for re-running
        4  Flag loop 2 for re-running
        5  Flag all 2 loops for re-running
      Type the number of your choice.

      """
    expect ran.exit_code == 0
    expect station_row(ran, "Church Step") == "Church Step 101.0080 2 8.0 kept line 7"
    expect station_row(ran, "Mill Bridge") == "Mill Bridge 100.5005 2 1.0 agreed"
    expect run_command("marks book -t 8").stderr == ""
    expect run_command("marks book", input: "\n0\n6\ns\n").exit_code == 3
  })
}

test "a flagged loop leaves the station without a height, and marks the others" with scenarios {
  with_book(two_loops, () => {
    (answer, loops) = each(("3", "loop 1"), ("4", "loop 2"), ("5", "loops 1, 2"))
    ran = run_command("marks book", input: answer)
    expect ran.exit_code == 1
    expect ran.stdout.contains("Loop 1: misclosure 0.0 mm, FLAGGED") == (answer != "4")
    expect ran.stdout.contains("Loop 2: misclosure 0.0 mm, FLAGGED") == (answer != "3")
    expect station_row(ran, "Church Step") == "Church Step 2 8.0 re-run {loops}"
    expect station_row(ran, "Mill Bridge").ends_with("agreed, from flagged {loops}")
    expect station_row(ran, "BM 12A").ends_with("agreed")
  })
}

test "flagging all the loops flags each that visited the station, and no other" with scenarios {
  var rows = ""
  for name in 1..=5 {
    station = if name == 3 { "Mill Bridge" } else { "Church Step" }
    rows.add("{name},8:00,BM 12A,1,,\n{name},8:30,{station},,{name % 2},\n{name},9:00,BM 12A,,,1\n")
  }

  with_book(rows, () => {
    ran = run_command("marks book", input: "7\n")
    expect ran.exit_code == 1 and ran.stderr.contains("  7  Flag all 4 loops for re-running\n")
    expect ran.stdout.lines().filter(line => line.contains("FLAGGED")).map(line => "{line[..6]}")
      == ["Loop 1", "Loop 2", "Loop 4", "Loop 5"]
    expect station_row(ran, "Church Step") == "Church Step 4 1000.0 re-run loops 1, 2, 4 and 1 more"
  })
}

test "flagging a loop doesn't spare its other repeats their questions" with scenarios {
  with_book(two_loops, () => {
    ran = run_command("marks book -t 0.9", input: "4\n2\n")
    expect station_row(ran, "Mill Bridge").ends_with("kept line 8, from flagged loop 2")
  })
}

test "a visit to a known mark is compared with the checks on it" with scenarios {
  with_book("1,08:00,BM 12A,1.5,,\n1,08:30,Benchmark 12 A,,1.49,\n1,09:00,bm12a,,,1.5", () => {
    ran = run_command("marks book", input: "1\n1\n")
    expect ran.stderr.ends_with("""
        1  Keep 100.0000 m, the catalog's height (loop 1; lines 2, 4)
        2  Keep 100.0100 m (loop 1; line 3)
        3  Flag loop 1 for re-running
      Type the number of your choice.

      """)
    expect station_row(ran, "BM 12A") == "BM 12A 100.0000 100.0000 3 10.0 kept line 2"
  })
}

test "a mark keeps its catalog height, whether a line only opens or only closes on it"
    with scenarios {
  with_book(
    "1,8:00,BM 12A,2,,\n1,8:10,BM 12A,,1.998,\n1,8:20,BM 12B,,0.498,\n1,9:00,BM 12B,,,0.5",
    () => {
      ran = run_command("marks book")
      expect station_row(ran, "BM 12A") == "BM 12A 100.0000 100.0000 2 2.0 agreed"
      expect station_row(ran, "BM 12B") == "BM 12B 101.5000 101.5000 2 2.0 agreed"
    },
  )
}

test "skipped names are compared with each other, and unnamed points aren't" with scenarios {
  rows = "1,8:00,BM 12A,1,,\n1,8:10,TP 1,,2,\n1,8:20,,,3,\n1,8:30,,,4,\n1,8:40,tp1,,5,\n"
  with_book(rows + "1,9:00,BM 12A,,,1", () => {
    ran = run_command("marks book", input: "s\ns\n2\n")
    expect ran.exit_code == 0 and ran.stderr.count("The values for") == 1
    expect station_row(ran, "TP 1") == "TP 1 (skipped) 96.0000 2 3000.0 kept line 6"
  })
}

// ## A model of the whole program, in whole tenths of a millimetre

// `station` is what the spelling comes to when the operator gives `answer`.
table Spelling    | written: Str     | station: Str    | answer: Str {
  bench           | "bm12a"          | "BM 12A"        | ""
  bench_in_full   | "Benchmark 12 A" | "BM 12A"        | "1\n"
  church          | "CHURCH STEP"    | "Church Step"   | ""
  church_in_short | "Ch Step"        | "Church Step"   | "1\n"
  peg             | "Peg"            | "Peg (skipped)" | "s\n"
  unnamed         | ""               | ""              | ""
}

// A stop with no backsight is an intermediate sight.
data Stop { spelling: Spelling, minutes: Minutes, sight: u8, backsight: u8? }
data Circuit { stops: List<Stop>, backsight: u8, foresight: u8 } where stops.size <= 6
type Minutes = Int where 0 <= it <= 7

fn metres(tenths: Int) -> Text { "{tenths / 10_000}.{(tenths % 10_000).zero_pad(4)}" }

// Adds a circuit's rows to the book, and returns each of its stations with its corrected height.
fn write_circuit(edit rows: Text, name: Int, circuit: Circuit) -> List<(Text, Int)> {
  rows.add("{name},08:00,BM 12A,{metres(circuit.backsight)},,\n")

  // This goes by rise and fall, where the program goes by the height of the instrument.
  var stands: List<(Text, Int, Int)> = [("BM 12A", 0, 1_000_000)]
  var minute = 0, height = 1_000_000, previous = Int(circuit.backsight)
  for one in circuit.stops {
    minute += one.minutes
    height += previous - one.sight
    previous = one.backsight else one.sight
    stands.push((one.spelling.station, minute, height))
    sight = metres(one.sight)
    readings = if one.backsight is some(back) { "{metres(back)},,{sight}" } else { ",{sight}," }
    rows.add("{name},08:{minute.zero_pad(2)},{one.spelling.written},{readings}\n")
  }

  // With a length of 47 minutes, no correction falls half way between two tenths.
  rows.add("{name},08:47,BM 12A,,,{metres(circuit.foresight)}\n")
  height += previous - circuit.foresight
  stands.push(("BM 12A", 47, height))
  stands.map(((station, at, raw)) => {
    (station, raw - (2 * (height - 1_000_000) * at + 47).floor_div(94))
  })
}

test "the questions and the heights are those of a simple model" (
  first: Circuit,
  second: Circuit,
  tolerance: u8,
) with scenarios {
  var rows = ""
  visits = write_circuit(edit rows, 1, first) + write_circuit(edit rows, 2, second)
  spellings = Set.of((first.stops + second.stops).map(one => one.spelling)).keys()
  answers = spellings.map(one => one.answer).join("") + "1\n".repeat(3)
  with_book(rows, () => {
    ran = run_command("marks book -t {tolerance / 10}.{tolerance % 10}", input: answers)
    expect ran.exit_code == 0
    expect ran.stderr.count("Which mark") == spellings.count(one => one.answer != "")
    for station in ["BM 12A", "Church Step", "Peg (skipped)"] {
      heights = visits.filter(visit => visit.0 == station).map(visit => visit.1)
      disagrees = heights.any(a => heights.any(b => a - b > tolerance))
      expect ran.stderr.count("The values for \"{station.trim_suffix(" (skipped)")}\"")
        == if disagrees { 1 } else { 0 }
      if heights.is_empty() { continue }

      // The operator always keeps the first value.
      height = if disagrees or station == "BM 12A" {
        heights[0]
      } else {
        heights.sum().mul_div(1, heights.size, :half_even) else panic("the heights are small")
      }

      expect station_row(ran, station).starts_with("{station} {metres(height)} ")
    }
  })
}
