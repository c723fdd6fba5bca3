// The field book: loops of staff readings, as the crew wrote them.
import time
import ./lengths { Level }
import ./sheet { Mistake, Row }

// A time as it's written. One without a date is placed on the first day of 1970.
pub data Stamp { text: Text, ms: Milliseconds, has_date: Bool }
pub type Milliseconds = Int where time.min_millis <= it <= time.max_millis

// One stand of the staff. A reading that wasn't taken there is zero, and a turning point that
// wasn't named has an empty `station`.
pub data Entry {
  line: Int,
  time: Stamp,
  station: Text,
  backsight: Level,
  intermediate: Level,
  foresight: Level,
}

// The first entry is the opening check, and the last is the closing check.
pub data Loop { name: Text, entries: List<Entry> } where is_loop(entries)

fn is_loop(entries: [Entry]) -> Bool {
  if entries.size < 2 { return false }
  opening = entries[0]
  closing = entries[entries.size - 1]
  opening.intermediate == 0
    and opening.foresight == 0
    and opening.time.ms < closing.time.ms
    and entries.all(entry => opening.time.ms <= entry.time.ms <= closing.time.ms)
}

pub fn Loop.opening(self) -> read Entry { @entries[0] }
pub fn Loop.closing(self) -> read Entry { @entries[@entries.size - 1] }

table Place | needs: Str {
  opening   | "a loop opens with a backsight alone"
  middle    | "inside a loop, a row has a foresight and a backsight, or an intermediate alone"
  closing   | "a loop closes with a foresight alone"
}

table has_right_readings(
  place: Place,
  backsight: Bool,
  intermediate: Bool,
  foresight: Bool,
) -> Bool {
  :opening | true  | false | false => true
  :middle  | true  | false | true  => true
  :middle  | false | true  | false => true
  :closing | false | false | true  => true
  _        | _     | _     | _     => false
}

const columns: [Str] = ["loop", "time", "station", "backsight", "intermediate", "foresight"]

pub fn parse(text: Str) -> List<Loop> {
  // No row is left out of a loop.
  claim if succeeds {
    last sheet.read_rows returned rows and result.sum(run => run.entries.size) == rows.size
  }

  // Loops are flagged by name, so a flag can't reach another loop.
  claim if succeeds { result.all_distinct(run => run.name) }

  rows = sheet.read_rows(text, columns)
  if rows.is_empty() {
    fail Mistake { line: 1, message: "the book has no readings" }
  }

  if rows.first_where(row => row.text("loop").is_empty()) is some(row) {
    fail row.mistake("the row doesn't say which loop it's in")
  }

  var names = Set<Text>()
  runs = rows.chunks_by(row => row.text("loop"))
  loops = runs.map(run => {
    name = run[0].text("loop")
    if not names.add(name) {
      fail run[0].mistake("the rows of loop {name} aren't together")
    }

    parse_loop(name, run)
  })

  // Without these steps, the claim that no row is left out takes a long search.
  prove runs.sum(run => run.size) == rows.size
  prove loops.size == runs.size and every at, run in runs { loops[at].entries.size == run.size }
  loops
}

fn parse_loop(name: Str, rows: [Row]) -> Loop {
  claim if succeeds { result.name == name }
  claim if succeeds {
    result.entries.size == rows.size
      and every index, entry in result.entries { is_entry_of(entry, rows[index]) }
  }

  claim if succeeds {
    every index in 1..result.entries.size {
      result.entries[index - 1].time.ms <= result.entries[index].time.ms
    }
  }

  last = rows.size - 1
  if last == 0 {
    fail rows[0].mistake("loop {name} needs an opening and a closing check")
  }

  var entries = List<Entry>()
  for index, row in rows {
    invariant entries.size == index and every at, done in entries { is_entry_of(done, rows[at]) }

    place: Place = if index == 0 { :opening } else if index == last { :closing } else { :middle }
    entry = parse_entry(row, place)
    if entries.last() is some(previous) {
      if entry.time.has_date != previous.time.has_date {
        fail row.mistake("in one loop, either every time has a date or none has")
      }

      if entry.time.ms < previous.time.ms {
        fail row.mistake("the time is before the row above's (past midnight, times need dates)")
      }
    }

    entries.push(entry)
  }

  if entries[0].time.ms == entries[last].time.ms {
    fail rows[last].mistake("loop {name} closes when it opens, so drift can't be spread by time")
  }

  Loop { name, entries }
}

spec fn is_entry_of(entry: Entry, row: Row) -> Bool {
  entry.line == row.line
    and entry.station == row.text("station")
    and row.level("backsight") returns back
    and entry.backsight == (back else 0)
    and row.level("intermediate") returns between
    and entry.intermediate == (between else 0)
    and row.level("foresight") returns fore
    and entry.foresight == (fore else 0)
}

fn parse_entry(row: Row, place: Place) -> Entry {
  claim if succeeds { is_entry_of(result, row) }

  written = row.text("time")
  stamp = parse_stamp(written)
    else fail row.mistake("the time \"{written}\" isn't like 08:30, 08:30:15 or 2027-01-05 08:30")
  station = row.text("station")
  if station.is_empty() and place != :middle {
    fail row.mistake("the {place.name} check has no station")
  }

  back = row.level("backsight")
  between = row.level("intermediate")
  fore = row.level("foresight")
  if not has_right_readings(place, back is not none, between is not none, fore is not none) {
    fail row.mistake(place.needs)
  }

  Entry {
    line: row.line,
    time: stamp,
    station,
    backsight: back else 0,
    intermediate: between else 0,
    foresight: fore else 0,
  }
}

fn parse_stamp(text: Str) -> Stamp? {
  (first, second) = text.cut_last(if text.has('T') { 'T' } else { ' ' })
  day = if second is none { Moment.epoch() } else { (try time.Date.parse(first)).start_of_day() }
  clock = second else first

  // `TimeOfDay.parse` would drop whatever is finer than a millisecond.
  if clock.cut('.').1 is some(fraction)
      and fraction.bytes.find_last_where(digit => digit != '0') is some(at)
      and at >= 3 {
    return none
  }

  padded = if clock.find(':') == 1 { "0{clock}" } else { "{clock}" }
  ms = day.ms() + (try time.TimeOfDay.parse(padded)).ms_since_midnight()
  Stamp { text, ms, has_date: second is not none }
}
