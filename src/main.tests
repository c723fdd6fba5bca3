// These tests run the real main on a simulated machine, and are about the command as a whole. Those
// in whole_runs/ take one subject each, and those in model/ compare runs with a slow model.
import server/scenarios { CommandResult, read_file, run_command, start_command, write_file }
import ./whole_runs/helpers { plain_loop, save_next, usual_marks, with_files }

// Runs a scene on a machine that has the program, and no files yet.
pub fn on_machine(scene: fn()) { scenarios.run(main, autostart: false, scene) }

test "a book whose names all match is reduced with no questions" with scenarios {
  with_files(usual_marks, plain_loop, () => {
    expect run_command("marks book") == CommandResult {
      stdout: """
        Names
        Written as   Mark         Match
        BM 12A       BM 12A       exact
        church step  Church Step  exact
        bm12a        BM 12A       exact

        Loop 1: misclosure +4.0 mm
        Line  Time   Station      Reduced m  Drift mm  Corrected m
           2  08:00  BM 12A        100.0000       0.0     100.0000
           3  08:15  church step   101.0000      +1.0     100.9990
           4  09:00  bm12a         100.0040      +4.0     100.0000

        Stations, with a tolerance of 3.0 mm
        Station      Height m  Catalog m  Values  Spread mm  Result
        BM 12A       100.0000   100.0000       2        0.0  agreed
        Church Step  100.9990                  1        0.0  not repeated

        """,
    }
  })
}

test "a report that can't be written is a failure" with scenarios {
  with_files(usual_marks, plain_loop, () => {
    started = start_command("marks book")
    started.close_output()
    expect started.wait_for_exit(1m) == 3
  })
}

test "a tolerance is millimetres, to a tenth" with scenarios {
  with_files(usual_marks, plain_loop, () => {
    expect run_command("marks book -t 0.5").stdout.contains("a tolerance of 0.5 mm")
    ran = run_command("marks book --tolerance={each("-1", "0.05", "3mm")}")
    expect ran.exit_code == 2 and ran.stdout == "" and ran.stderr.contains("--tolerance")
  })
}

test "a limit is millimetres, to a tenth" with scenarios {
  with_files(usual_marks, plain_loop, () => {
    ran = run_command("marks book --misclosure={each("-1", "0.05", "3mm")}")
    expect ran.exit_code == 2 and ran.stdout == "" and ran.stderr.contains("--misclosure")
  })
}

const readme: Str = embed "../README.md"
const example_catalog: Str = embed "../example/catalog.csv"
const example_book: Str = embed "../example/book.csv"
const example_next_book: Str = embed "../example/next_book.csv"

fn is_shown_in_readme(text: Str) -> Bool {
  block = text.trim().lines().map(line => if line == "" { "" } else { "    {line}" }).join("\n")
  block != "" and readme.contains("\n\n{block}\n\n")
}

test "the example in README.md runs as it's shown" with scenarios {
  on_machine(() => {
    write_file("marks", example_catalog)
    write_file("book", example_book)
    write_file("next_book", example_next_book)
    expect is_shown_in_readme(example_catalog) and is_shown_in_readme(example_book)

    ran = run_command("marks book", input: "1\n1\n2\n")
    expect ran.exit_code == 0 and is_shown_in_readme(ran.stderr) and is_shown_in_readme(ran.stdout)

    expect run_command(save_next, input: "1\n1\n2\n").exit_code == 0
    expect is_shown_in_readme(read_file("next.csv") else panic("the catalog was saved"))
    next = run_command("next.csv next_book")
    expect next.exit_code == 0 and next.stderr == ""
  })
}
