// The books that the model is tried on, and the catalog that goes with them. Heights and readings
// are whole tenths of a millimetre.

// The heights are close, so that a line between the two marks has values that may agree.
pub const close_marks =
  "mark,height\nBM 12A,100\nBM 12B,100.003\nChurch Step,\nMill Bridge,\nStile,\n"

pub table known_height(mark: Str) -> Int? {
  "BM 12A" => 1_000_000
  "BM 12B" => 1_000_030
  else     => none
}

// `exact` is the mark that a spelling matches without a question, if there is one.
pub table Spelling | written: Str     | folded: Str    | exact: Str {
  bench            | "bm12a"          | "bm12a"        | "BM 12A"
  other_bench      | "BM 12B"         | "bm12b"        | "BM 12B"
  bench_in_full    | "Benchmark 12 A" | "benchmark12a" | ""
  church           | "CHURCH STEP"    | "churchstep"   | "Church Step"
  church_in_short  | "Ch Step"        | "chstep"       | ""
  mill             | "millbridge"     | "millbridge"   | "Mill Bridge"
  stile            | "Stile"          | "stile"        | "Stile"
  peg              | "Peg"            | "peg"          | ""
  spaced_peg       | "P E G"          | "peg"          | ""
  unnamed          | ""               | ""             | ""
}

// A stop with no backsight is an intermediate sight.
pub data Stop { spelling: Spelling, minutes: Minutes, sight: u8, backsight: u8? }

pub data Readings { stops: List<Stop>, backsight: u8, foresight: u8 } where stops.size <= 6
pub data Loop { opening: Spelling, closing: Spelling, readings: Readings }

type Minutes = Int where 0 <= it <= 7

// One row of the book, with its height above the opening check.
pub data Stand { spelling: Spelling, line: Int, minute: Int, rise: Int }

pub fn metres(tenths: Int) -> Text { "{tenths / 10_000}.{(tenths % 10_000).zero_pad(4)}" }
pub fn millimetres(tenths: Int) -> Text { "{tenths / 10}.{tenths % 10}" }

// Adds a loop's rows to the book.
pub fn write_loop(edit rows: Text, name: Int, drawn: Loop) -> List<Stand> {
  first_line = rows.count("\n") + 2
  rows.add("{name},08:00,{drawn.opening.written},{metres(drawn.readings.backsight)},,\n")

  // This goes by rise and fall, where the program goes by the height of the instrument.
  var stands: List<Stand> = [
    Stand { spelling: drawn.opening, line: first_line, minute: 0, rise: 0 },
  ]
  var minute = 0, rise = 0, previous = Int(drawn.readings.backsight)
  for one in drawn.readings.stops {
    minute += one.minutes
    rise += previous - one.sight
    previous = one.backsight else one.sight
    stands.push(Stand { spelling: one.spelling, line: first_line + stands.size, minute, rise })
    sight = metres(one.sight)
    readings = if one.backsight is some(back) { "{metres(back)},,{sight}" } else { ",{sight}," }
    rows.add("{name},08:{minute.zero_pad(2)},{one.spelling.written},{readings}\n")
  }

  // With a length of 47 minutes, no correction falls half way between two tenths.
  rows.add("{name},08:47,{drawn.closing.written},,,{metres(drawn.readings.foresight)}\n")
  rise += previous - drawn.readings.foresight
  stands.push(Stand { spelling: drawn.closing, line: first_line + stands.size, minute: 47, rise })
  stands
}
