// Talks to the operator in whole lines. Questions go to standard error, so that the report can be
// sent to a file.
import io
import printf
import screen_io
import system
import terminal
import extra/prompt

// The failure when a question is left unanswered.
pub data NoAnswer { reason: Text }

// Prints a line, whatever the names in it hold.
pub fn say(line: Str) { io.print_error(printf.replace_control_chars(line)) }

// Prints choices, numbered from 1.
pub fn list(choices: [Text]) {
  claim say.calls.size == choices.size
  claim before say(line) {
    say.calls.size < choices.size and is_numbered(line, say.calls.size + 1, choices[say.calls.size])
  }

  width = "{choices.size}".size
  for index, choice in choices { say("  {"{index + 1}".pad_start(width)}  {choice}") }
}

// Whether a line is some spaces, the number, two spaces and the label.
spec fn is_numbered(line: [u8], number: Int, label: [u8]) -> Bool {
  shown = signed_decimal(number) + "  " + label
  line.size >= shown.size and line == repeated_byte(' ', line.size - shown.size) + shown
}

// Whether the latest answer is the number that's beside this label in the latest list.
pub spec fn was_picked(label: Str) -> Bool {
  last list(labels) returned _
    and last ask returned answer
    and answer.parse_digits(10) is some(number)
    and labels.get(number - 1) == label
}

// Returns the position of the choice that an answer gives the number of.
pub fn chosen(answer: Str, count: Size) -> Size? {
  claim if result is some(index) { index < count and answer.parse_digits(10) == index + 1 }
  claim if answer.parse_digits(10) is some(number) and 1 <= number <= count { result is not none }

  number = try answer.parse_digits(10)
  if 1 <= number <= count { Size.of(number - 1) } else { none }
}

// Says what may be answered, and returns the answer without the spaces around it.
pub fn ask(hint: Str) -> Text {
  say(hint)
  answer = if Terminal.is_terminal(:input) { read_edited() } else { read_plain() }
  answer.trim()
}

fn read_edited() -> Text {
  typed = edit_line() catch e {
    if e is terminal.NoTerminal(_) { return read_plain() }
    fail NoAnswer { reason: "{e}" }
  }

  match typed {
    :text(line) => line
    :interrupted => fail NoAnswer { reason: "interrupted" }
    :eof => fail NoAnswer { reason: "the input ended" }
  }
}

fn edit_line() -> prompt.LineResult {
  var input = prompt.Input.new("> ", [])
  terminal.prompt(screen => with screen_io.ScreenIo = screen { input.read() })
}

fn read_plain() -> Text {
  line = io.read_stdin_line(system.no_limit) catch e { fail NoAnswer { reason: e.unquoted() } }
  (line else fail NoAnswer { reason: "the input ended" }).utf8_lossy()
}
