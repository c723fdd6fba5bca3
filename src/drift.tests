fn loop_of(rows: Str) -> Loop {
  book.parse("loop,time,station,backsight,intermediate,foresight\n{rows}")[0]
}

fn reduced(rows: Str, opening: Level, closing: Level) -> Reduction {
  reduce(loop_of(rows), opening, closing) else panic("the heights are small")
}

test "drift is spread by time, and not by the number of readings" {
  found = reduced(
    "1,08:00,A,1.5,,\n1,08:06,B,,0.7,\n1,08:45,C,1.1,,2.0\n1,08:50,D,,-1,\n1,09:00,A,,,0.594",
    100,
    100,
  )
  expect found.misclosure == 0.006
  expect found.points.map(point => "{point.reduced} {point.correction} {point.corrected()}") == [
    "100.0000 0.0000 100.0000",
    "100.8000 0.0006 100.7994",
    "99.5000 0.0045 99.4955",
    "101.6000 0.0050 101.5950",
    "100.0060 0.0060 100.0000",
  ]
}

test "a loop may close low, and on another known mark" {
  found = reduced("1,08:00,A,1,,\n1,08:20,B,1,,2\n1,09:00,C,,,2.003", 10, 8)
  expect found.misclosure == -0.003
  expect found.points.map(point => point.corrected()) == [10, 9.001, 8]
}

test "half a tenth of a millimetre goes to the even one, whatever the sign" {
  expect correction(0.0001, 1, 2) == 0 and correction(-0.0001, 1, 2) == 0
  expect correction(0.0003, 1, 2) == 0.0002 and correction(-0.0003, 1, 2) == -0.0002
}

test "the largest misclosure over the longest time doesn't overflow" {
  found = reduced(
    "1,0000-01-01 00:00,A,0,,\n1,9999-12-31 23:59,B,,0,\n1,9999-12-31 23:59,C,,,0",
    100_000_000_000_000,
    -100_000_000_000_000,
  )
  expect found.points[1].corrected() == -100_000_000_000_000
}

test "readings that add up to more than a height can hold aren't reduced" {
  expect reduce(loop_of("1,08:00,A,100000000000000,,\n1,09:00,A,,,0"), 1, 1) is none
}
