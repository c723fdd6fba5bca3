// Pieces of text that the questions and the report share.
import printf
import ./lengths { Level, Metres, Millimetres }

// A line that's safe to print, whatever the names in it hold.
pub fn line(text: Str) -> Text { printf.replace_control_chars(text) + "\n" }

pub fn height(level: Level?) -> Text {
  if level is some(known) { "{known}" } else { "" }
}

pub fn millimetres(length: Metres) -> Text { "{Millimetres.units(length.units)}" }

pub fn signed_millimetres(length: Metres) -> Text {
  if length > 0 { "+{millimetres(length)}" } else { millimetres(length) }
}
