fn parse_rows(rows: Str) -> List<Loop> {
  parse("loop,time,station,backsight,intermediate,foresight\n{rows}")
}

fn mistake_in(rows: Str) -> Text {
  _ = parse_rows(rows) catch e { return "{e.line}: {e.message}" }
  "none"
}

test "a book is split into its loops" {
  loops = parse_rows("""
    1,8:00,BM 1,1.5,,
    1,08:10,Gate,,-0.25,
    1,08:10,,1.2,,0.9
    1,08:30:15,bm1,,,1.8
    2,2027-01-05 23:50,BM 1,1,,
    2,2027-01-06T00:10,BM 1,,,1
    """)
  expect loops.map(each_loop => (each_loop.name, each_loop.entries.size)) == [("1", 4), ("2", 2)]
  expect loops[0].entries[1] == Entry {
    line: 3,
    time: Stamp { text: "08:10", ms: 29_400_000, has_date: false },
    station: "Gate",
    backsight: 0,
    intermediate: -0.25,
    foresight: 0,
  }

  expect loops[0].closing().time.ms - loops[0].opening().time.ms == 1_815_000
  expect loops[1].closing().time.ms - loops[1].opening().time.ms == 1_200_000
}

test "a row that's the same as the one above is still an entry" {
  loops = parse_rows("1,8:00,A,1,,\n1,8:10,B,,1,\n1,8:10,B,,1,\n1,9:00,A,,,1")
  expect loops[0].entries.map(entry => entry.line) == [2, 3, 4, 5]
}

test "a loop's rows are together, from one check to another" {
  expect mistake_in("") == "1: the book has no readings"
  expect mistake_in("1,08:00,A,1,,") == "2: loop 1 needs an opening and a closing check"
  expect mistake_in("1,08:00,A,1,,\n,09:00,A,,,1") == "3: the row doesn't say which loop it's in"
  expect mistake_in("1,08:00,,1,,\n1,09:00,A,,,1") == "2: the opening check has no station"
  expect mistake_in("1,08:00,A,1,,\n1,09:00,,,,1") == "3: the closing check has no station"
  expect mistake_in("1,8:00,A,1,,\n1,9:00,A,,,1\n2,8:00,A,1,,\n2,9:00,A,,,1\n1,9:30,A,1,,")
    == "6: the rows of loop 1 aren't together"
}

test "each row has the readings that its place calls for" {
  expect mistake_in("1,08:00,A,{each(",,", "1,,1", "1,1,", ",,1")}\n1,09:00,A,,,1")
    == "2: a loop opens with a backsight alone"
  expect mistake_in("1,08:00,A,1,,\n1,09:00,A,{each(",,", "1,,1", ",1,")}")
    == "3: a loop closes with a foresight alone"
}

test "a row inside a loop is a turning point or an intermediate sight" {
  readings = each(",,", "1,,", ",,1", "1,1,", ",1,1", "1,1,1")
  expect mistake_in("1,08:00,A,1,,\n1,08:30,B,{readings}\n1,09:00,A,,,1")
    == "3: inside a loop, a row has a foresight and a backsight, or an intermediate alone"
}

test "time goes forward in a loop" {
  expect mistake_in("1,08:00,A,1,,\n1,08:40,B,,1,\n1,08:20,C,,1,\n1,09:00,A,,,1")
    == "4: the time is before the row above's (past midnight, times need dates)"
  expect mistake_in("1,23:50,A,1,,\n1,00:10,A,,,1")
    == "3: the time is before the row above's (past midnight, times need dates)"
  expect mistake_in("1,08:00,A,1,,\n1,08:00,A,,,1")
    == "3: loop 1 closes when it opens, so drift can't be spread by time"
  expect mistake_in("1,08:00,A,1,,\n1,2027-01-05 09:00,A,,,1")
    == "3: in one loop, either every time has a date or none has"
}

test "a time that isn't one is refused" {
  written = each("", "8", "24:00", "08:60", "8.30", "8:30 pm", "2027-02-30 08:00", "2027-01-05")
  expect mistake_in("1,{written},A,1,,\n1,23:00,A,,,1")
    == "2: the time \"{written}\" isn't like 08:30, 08:30:15 or 2027-01-05 08:30"
}

test "a time that's finer than a millisecond is refused, and not rounded" {
  written = each("08:00:00.0019", "2027-01-05 08:00:00.000001")
  expect mistake_in("1,{written},A,1,,\n1,23:00,A,,,1")
    == "2: the time \"{written}\" isn't like 08:30, 08:30:15 or 2027-01-05 08:30"
  expect parse_stamp(each("00:00:01.25", "00:00:01.250000"))?.ms == 1250
}

test "the earliest and the latest times are read" {
  expect mistake_in("1,0000-01-01 00:00,A,1,,\n1,9999-12-31 23:59:59.999,A,,,1") == "none"
}

test "a damaged book is read or refused, without a panic" (position: u16, new_byte: u8?) {
  var rows = copy "1,8:00,A,1.5,,\n1,8:10,B,,1,\n1,8:20,,1,,2\n1,8:30,A,,,1\n".bytes
  index = Int(position) % rows.size
  if new_byte is some(byte) { rows[index] = byte } else { rows.truncate(index) }
  _ = mistake_in(rows.utf8_lossy())
}
