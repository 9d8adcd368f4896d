// What the readers of the hand-written files have in common.
must only panic explicitly

import ./clock { Time }

// A mistake in a file. It has no line if it's about the file as a whole.
pub data Invalid { line: Int? = none, message: Text }

// An editor may show each of these as a new line, which a comment or a reason would swallow.
const other_line_breaks: List<Text> = ["\r", "\u{b}", "\u{c}", "\u{85}", "\u{2028}", "\u{2029}"]

// Calls `handle` with each line that isn't blank or a comment, and adds the line's number to any
// failure.
pub fn each_statement(text: Str, handle: fn(Int, Str) fails Invalid) {
  for index, line in text.trim_prefix("\u{feff}").lines() {
    statement = line.trim()
    if other_line_breaks.any(mark => statement.contains(mark)) {
      fail Invalid { line: index + 1, message: "a line has to end with LF or CR LF" }
    }

    if statement.is_empty() or statement.starts_with("#") { continue }
    handle(index + 1, statement) catch e { fail Invalid { ..e, line: index + 1 } }
  }
}

pub fn number(text: Str, what: Str, low: Size, high: Size) -> Size {
  claim if succeeds { low <= result <= high }

  if text.parse_digits(10) is some(n) and low <= n <= high { return n }
  fail Invalid { message: "{what} must be a whole number from {low} to {high}, not '{text}'" }
}

pub fn time(text: Str) -> Time {
  clock.parse(text)
    else fail Invalid { message: "expected a time such as 08:30:00 or 08:30:00.250, not '{text}'" }
}
