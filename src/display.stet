// Pieces of text that the questions and the report share.
import printf
import ./lengths { Metres, Millimetres }

// A line that's safe to print, whatever the names in it hold.
pub fn line(text: Str) -> Text { printf.replace_control_chars(text) + "\n" }

pub fn millimetres(length: Metres) -> Text { "{Millimetres.units(length.units)}" }

pub fn signed_millimetres(length: Metres) -> Text {
  if length > 0 { "+{millimetres(length)}" } else { millimetres(length) }
}

// Returns "line 4", "lines 4, 9", or for a long list, "lines 4, 9, 12 and 7 more".
pub fn numbered(noun: Str, items: [Text]) -> Text {
  if items is [only] { return "{noun} {only}" }
  shown = "{noun}s {items.first_items(3).join(", ")}"
  if items.size > 3 { "{shown} and {items.size - 3} more" } else { shown }
}

expect numbered("line", ["4"]) == "line 4"
expect numbered("line", ["4", "9", "12"]) == "lines 4, 9, 12"
expect numbered("line", ["4", "9", "12", "15"]) == "lines 4, 9, 12 and 1 more"
