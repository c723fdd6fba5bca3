// What the tests of whole runs share: sample files, and ways to read what a run prints.
import server/scenarios { CommandResult, write_file }
import ../main { on_machine }

pub const book_header = "loop,time,station,backsight,intermediate,foresight\n"

pub const save_next = "marks book --save-catalog next.csv"

// Runs a scene on a machine that has this catalog as `marks`, and a `book` with these rows.
pub fn with_files(marks: Str, rows: Str, scene: fn()) {
  on_machine(() => {
    write_file("marks", marks)
    write_file("book", book_header + rows)
    scene()
  })
}

// ## Catalogs

pub const usual_marks = "mark,height\nBM 12A,100\nBM 12B,101.5\nChurch Step,\nMill Bridge,\n"
pub const two_benches = "mark,height\nBM 1,100.0000\nBM 2,101.5000\nPeg,\n"

pub const temporary_marks =
  "mark,height\nBM 1,100.0000\nBM 2,103.0000\nTBM A,\nTBM B,\nTBM C,\nCulvert,\n"

// ## Rows of a book

pub const plain_loop = "1,08:00,BM 12A,1.5,,\n1,08:15,church step,1,,0.5\n1,09:00,bm12a,,,1.996\n"

// Church Step is 101.000 and then 101.008. Mill Bridge is 100.500 and then 100.501.
pub const two_loops = """
  1,08:00,BM 12A,1.5,,
  1,08:10,Church Step,,0.5,
  1,08:20,Mill Bridge,,1,
  1,09:00,BM 12A,,,1.5
  2,10:00,BM 12A,1.5,,
  2,10:10,CHURCH STEP,,0.492,
  2,10:20,Mill Bridge,,0.999,
  2,11:00,BM 12A,,,1.5
  """

// Returns a loop that opens and closes on a mark with a reading of 2 m. Each sight is a station and
// its reading.
pub fn loop_on(name: Str, mark: Str, sights: [(Str, Str)]) -> Text {
  between = sights.map(((station, reading)) => "{name},8:30,{station},,{reading},\n").join("")
  "{name},8:00,{mark},2,,\n{between}{name},9:00,{mark},,,2\n"
}

// ## What a run prints

// Returns the report's row for a station, with single spaces between its cells.
pub fn station_row(ran: CommandResult, name: Str) -> Text {
  row = ran.stdout.lines().last_where(line => line.starts_with(name)) else panic("no such row")
  row.words().list().join(" ")
}

// Returns the headings of the report's loops, and the lines under them.
pub fn headings(ran: CommandResult) -> Text {
  ran.stdout.lines().filter(line => line.starts_with("Loop") or line.starts_with("It")).join("\n")
}

pub fn limit_warning(name: Str, misclosure: Str, limit: Str) -> Text {
  "Loop {name} is flagged for re-running, as its misclosure of {misclosure} mm is beyond the limit "
    + "of {limit} mm.\n"
}
