// Why the vector parser gives the keys that `parse_line` does.
part of logs

spec fn is_digit(byte: Int) -> Bool { 48 <= byte <= 57 }

spec fn two_digits(word: u64, at: Int) -> Int {
  require 0 <= at <= 6

  (byte_of(word, at) - 48) * 10 + byte_of(word, at + 1) - 48
}

// The words begin with HH:MM:SS and .mmm, and a comma.
spec fn has_time_form(head: u64, middle: u64) -> Bool {
  is_digit(byte_of(head, 0))
    and is_digit(byte_of(head, 1))
    and byte_of(head, 2) == ':'
    and '0' <= byte_of(head, 3) <= '5'
    and is_digit(byte_of(head, 4))
    and byte_of(head, 5) == ':'
    and '0' <= byte_of(head, 6) <= '5'
    and is_digit(byte_of(head, 7))
    and byte_of(middle, 0) == '.'
    and is_digit(byte_of(middle, 1))
    and is_digit(byte_of(middle, 2))
    and is_digit(byte_of(middle, 3))
    and byte_of(middle, 4) == ','
}

spec fn spells_time(head: u64, middle: u64, time: Int) -> Bool {
  seconds = two_digits(head, 0) * 3600 + two_digits(head, 3) * 60 + two_digits(head, 6)
  has_time_form(head, middle)
    and time == seconds * 1000 + two_digits(middle, 1) * 10 + byte_of(middle, 3) - '0'
}

// The number of bytes between the comma and the LF or CR LF.
spec fn bib_size(tail: u64, size: Int) -> Int {
  if 15 <= size <= 22 and byte_of(tail, size - 15) == '\r' { size - 15 } else { size - 14 }
}

// `digits` has the values of the first `count` bytes of `tail`, after some zeros.
spec fn is_moved_up(tail: u64, count: Int, digits: u64) -> Bool {
  1 <= count <= 8 and every k in 0..8 {
    byte_of(digits, k) == if k < 8 - count { 0 } else { byte_of(tail, k + count - 8) ^ '0' }
  }
}

// The value of a word's first `count` digits.
spec fn value_of(digits: u64, count: Int) -> Int {
  if 1 <= count <= 8 {
    10 * value_of(digits, count - 1) + byte_of(digits, count - 1)
  } else {
    0
  }
}

spec fn is_number(digits: u64, number: Int) -> Bool {
  (every k in 0..8 { byte_of(digits, k) <= 9 }) and number == value_of(digits, 8)
}

spec fn spells(head: u64, middle: u64, tail: u64, size: Int, found: Int) -> Bool {
  opaque
  key.is_key(found)
    and key.log_of(found) == 0
    and spells_time(head, middle, key.time_of(found))
    and any digits: u64 {
      is_moved_up(tail, bib_size(tail, size), digits) and is_number(digits, key.bib_of(found))
    }
}

proof fn digits_read_plainly(text: [u8], tail: u64, digits: u64) {
  require is_moved_up(tail, text.size, digits), every k in 0..8 { byte_of(digits, k) <= 9 }
  require every k, c in text { byte_of(tail, k) == c }

  claim every c in text { is_digit(c) }
  claim value_of_digits(text, 10) == value_of(digits, 8)

  spec zeros_before = 8 - text.size
  prove every k, c in text { c == byte_of(digits, zeros_before + k) + '0' } by {
    prove byte_of(digits, zeros_before + k) == c ^ '0'
  }
}

spec fn are_words_of(bytes: [u8], at: Int, head: u64, middle: u64, tail: u64) -> Bool {
  0 <= at <= bytes.size - 21
    and head == bytes.load_le64(at)
    and middle == bytes.load_le64(at + 8)
    and tail == bytes.load_le64(at + 13)
}

spec fn is_usual_or_negative(
  head: u64,
  middle: u64,
  tail: u64,
  size: Int,
  log: Int,
  found: Int,
) -> Bool {
  found < 0 or spells(head, middle, tail, size, found - log)
}

proof fn usual_line_reads_plainly(
  bytes: [u8],
  start: Int,
  end: Int,
  head: u64,
  middle: u64,
  tail: u64,
  found: Int,
  log: LogNumber,
) {
  require 0 <= start < end <= bytes.size, bytes[end - 1] == '\n'
  require are_words_of(bytes, start, head, middle, tail),
    spells(head, middle, tail, end - start, found)

  claim parse_line(bytes[start..end], true, log) == found + log

  spec line = bytes[start..end]
  prove every k in 0..8 { byte_of(head, k) == line[k] }
  prove every k in 0..5 { byte_of(middle, k) == line[8 + k] }
  spec count = bib_size(tail, line.size)
  spec text = line[..13 + count]
  spec digits = line[13..13 + count]
  prove every values: u64 {
    if is_moved_up(tail, count, values) and is_number(values, key.bib_of(found)) {
      (every c in digits { is_digit(c) }) and value_of_digits(digits, 10) == key.bib_of(found)
    }
  } by {
    digits_read_plainly(digits, tail, values)
  }

  prove line.trim() == text
  prove text.cut(',') == (line[..12], some(digits))
  prove line[..12].trim_end() == line[..12]
  prove digits.trim_start() == digits
  prove clock.parse(line[..12]) == key.time_of(found)
  prove key.parse_bib(digits) == key.bib_of(found)
}

proof fn line_ends_join(bytes: [u8], from: Int, middle: Int, to: Int) {
  require from <= middle <= to

  claim line_ends(bytes, from, to) == line_ends(bytes, from, middle) + line_ends(bytes, middle, to)
}

// The positions of the set bits, from the lowest.
spec fn set_bits(mask: u64) -> [Int] {
  opaque

  decreases mask
  claim result.size == mask.count_ones()

  if mask == 0 { return [] }
  [masks.first_set_bit(mask)] + set_bits(masks.clear_first_set_bit(mask))
}

proof fn first_of_set_bits(mask: u64) {
  claim (mask == 0) == (set_bits(mask).size == 0)
  claim if mask != 0 { set_bits(mask)[0] == masks.first_set_bit(mask) }
  claim set_bits(masks.clear_first_set_bit(mask)) == set_bits(mask)[Int(mask != 0)..]
}

proof fn bits_are_line_ends(bytes: [u8], at: Int, to: Int, mask: u64) {
  require 0 <= at <= to <= min(at + 64, bytes.size)
  require every k in 0..64 { has_bit(mask, k) == (at + k < to and bytes[at + k] == '\n') }

  claim line_ends(bytes, at, to) == set_bits(mask).map(bit => at + 1 + bit)

  bits_from_are_line_ends(bytes, at, at, to, mask)
}

proof fn bits_from_are_line_ends(bytes: [u8], at: Int, from: Int, to: Int, mask: u64) {
  require 0 <= at <= from <= to <= min(at + 64, bytes.size)
  require every k in 0..64 {
    has_bit(mask, k) == (from <= at + k < to and bytes[at + k] == '\n')
  }

  decreases to - from

  claim line_ends(bytes, from, to) == set_bits(mask).map(bit => at + 1 + bit)

  if from < to {
    line_ends_join(bytes, from, from + 1, to)
    if bytes[from] == '\n' {
      prove masks.first_set_bit(mask) == from - at
      bits_from_are_line_ends(bytes, at, from + 1, to, masks.clear_first_set_bit(mask))
    } else {
      bits_from_are_line_ends(bytes, at, from + 1, to, mask)
    }
  }
}
