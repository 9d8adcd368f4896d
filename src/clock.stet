// Times on the race clock, and spans of time, in milliseconds.
must not panic

// The clock runs on past 24:00:00 for a race that crosses midnight, and stops short of 48:00:00.
pub const end_of_clock = 48 * 3_600_000

// Milliseconds since the midnight before the race.
pub type Time = Int where 0 <= it < end_of_clock

// What's added to the times from a clock that was wrong.
pub type Shift = Int where -end_of_clock < it < end_of_clock

// Reads H:MM:SS or HH:MM:SS, with up to three decimals.
pub fn parse(text: [u8]) -> Time? {
  hour_digits = if text.get(1) == ':' { 1 } else { 2 }
  end = hour_digits + 6
  if text.size < end or text[end - 6] != ':' or text[end - 3] != ':' { return none }

  hours = try digits(text[..hour_digits])
  minutes = try digits(text[end - 5..end - 3])
  seconds = try digits(text[end - 2..end])
  if minutes > 59 or seconds > 59 { return none }
  Time.of(((hours * 60 + minutes) * 60 + seconds) * 1000 + try milliseconds(text[end..]))
}

// Reads + or -, and then seconds with up to three decimals.
pub fn parse_shift(text: [u8]) -> Shift? {
  sign = match text {
    ['+', ..] => 1
    ['-', ..] => -1
    else => return none
  }

  number = text[1..]
  point = number.find_or_end('.')
  seconds = try number[..point].parse_digits(10)
  if seconds >= end_of_clock / 1000 { return none }
  sign * (seconds * 1000 + try milliseconds(number[point..]))
}

type Digits = Int where 0 <= it <= 999

inline fn digits(text: [u8]) -> Digits? {
  match text {
    [a] => try digit(a)
    [a, b] => try digit(a) * 10 + try digit(b)
    [a, b, c] => try digit(a) * 100 + try digit(b) * 10 + try digit(c)
    else => none
  }
}

inline fn digit(byte: u8) -> Int? {
  if byte is '0'..='9' { Int(byte - '0') } else { none }
}

// Reads what follows the seconds: nothing, or a point and its decimals.
inline fn milliseconds(fraction: [u8]) -> Int? {
  if fraction.is_empty() { return 0 }
  if fraction[0] != '.' { return none }
  decimals = try digits(fraction[1..])
  decimals * match fraction.size {
    2 => 100
    3 => 10
    else => 1
  }
}

// Appends a time or a span as HH:MM:SS.mmm.
pub fn add(edit out: Text, ms: Size) {
  hours = ms / 3_600_000
  if hours < 10 { out.push('0') }
  out.add_int(hours)
  out.push(':')
  add_two_digits(edit out, ms / 60_000 % 60)
  out.push(':')
  add_two_digits(edit out, ms / 1000 % 60)
  out.push('.')
  add_two_digits(edit out, ms % 1000 / 10)
  out.push('0' + u8(ms % 10))
}

inline fn add_two_digits(edit out: Text, number: Int) {
  require 0 <= number <= 99

  out.push('0' + u8(number / 10))
  out.push('0' + u8(number % 10))
}

pub fn text(ms: Size) -> Text {
  var out = ""
  add(edit out, ms)
  out
}
