// Heights and staff readings. Both types count whole tenths of a millimetre.

pub type Metres = Decimal(4)
pub type Millimetres = Decimal(1)

// A staff reading, or a height before it's corrected. The bound is no rule of surveying. It leaves
// room in 64 bits for the sums and differences that are made of these.
pub type Level = Metres where -100_000_000_000_000 <= it <= 100_000_000_000_000

pub type Tolerance = Millimetres where it >= 0, "can't be negative"

// Returns none for anything finer than a tenth of a millimetre, which would have to be rounded.
pub fn parse_level(text: Str) -> Level? {
  // `read` takes an exponent, but in a hand-written book "1.2e3" is a slip.
  if text.has('e') or text.has('E') { return none }
  Level.of(try Metres.read(text))
}

test "a level is held in tenths of a millimetre" {
  expect parse_level("1.2345")?.units == 12_345
  expect parse_level("-0.5")?.units == -5000
  expect parse_level("100")?.units == 1_000_000
}

test "a level is refused, and not rounded or guessed" {
  expect parse_level(each("1.23456", "", "1,5", "1.2e3", "1E1", "x", "100000000000001")) is none
}

test "a level is just what was typed, or is refused" (whole: u32, fraction: u16, is_below: Bool) {
  tenths = Int(fraction) % 10_000
  typed = "{if is_below { "-" } else { "" }}{whole}.{tenths.zero_pad(4)}"
  expect parse_level(typed)?.units == (Int(whole) * 10_000 + tenths) * if is_below { -1 } else { 1 }
  expect parse_level(typed + each("1", "5", "9", "00000000000000000001")) is none
}

test "every level reads back as it's printed" (level: Level) {
  expect parse_level("{level}") == level
}
