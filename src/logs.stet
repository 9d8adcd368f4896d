// Turns the lines of a checkpoint's log into keys.
part proofs/logs

must only panic explicitly

import masks
import ./clock
import ./key { LogNumber }
import ./source { Piece }
import ./verdict { Verdict }

// What a line gives in place of a key.
pub const not_a_read = -1
pub const unreadable = -2
const cut_off = -3
const cut_off_garbled = -4  // A log that's all zeros, or whose lines end with CR, is one such line.

// Says why a line that counts as a read has no key.
pub fn problem(code: Int) -> Verdict? {
  if code == unreadable { return :unreadable }
  if code == cut_off or code == cut_off_garbled { :cut_off } else { none }
}

// Says whether more is wrong with a line than that its reader stopped partway through it.
pub fn is_garbled(code: Int) -> Bool { code == unreadable or code == cut_off_garbled }

pub spec fn is_code(code: Int, log: Int) -> Bool {
  if code >= 0 {
    key.is_key(code) and key.log_of(code) == log
  } else {
    code == not_a_read or problem(code) is not none
  }
}

// Each line is TIME,BIB. Only a blank line or a comment isn't counted as a read. A comment can't
// have a CR inside it, since reads may follow that.
fn parse_line(line: [u8], is_ended: Bool, log: LogNumber) -> Int {
  // A line that counts as a read gives a key of this log's, or else a reason.
  claim (result == not_a_read)
    == (line.trim().size == 0 or (line.trim()[0] == '#' and not line.trim().has('\r')))
  claim is_code(result, log)
  claim is_garbled(result)
    == (result < not_a_read
      and (is_ended or line.trim().has('\r') or any byte in line.trim() {
        byte is not '0'..='9' | ':' | '.' | ',' | ' ' | '\t' | '\n' | 12
      }))

  claim never panics
  claim terminates

  text = line.trim()
  if text.is_empty() or (text[0] == '#' and not text.has('\r')) { return not_a_read }

  // If a reader died while writing bib 1042, what's left would be a read for bib 10.
  if not is_ended {
    return if text.all(byte => may_be_in_read(byte)) { cut_off } else { cut_off_garbled }
  }

  parse_read(text, log) else unreadable
}

fn may_be_in_read(byte: u8) -> Bool {
  byte.is_digit() or byte is ':' | '.' | ',' or (byte.is_space() and byte != '\r')
}

inline fn parse_read(text: [u8], log: LogNumber) -> Int? {
  (time, some(bib)) = text.cut(',') else return none
  key.pack(try clock.parse(time.trim_end()), try key.parse_bib(bib.trim_start()), log)
}

// Lines are found a stretch at a time, so that they're still in the cache when they're parsed.
const stretch = 1024
const lanes = 8

// Where each line that has its ending in `bytes[from..to]` ends.
pub spec fn line_ends(bytes: [u8], from: Int, to: Int) -> [Int] {
  decreases to - from
  claim result.size <= max(to - from, 0)
  claim every end in result {
    from < end <= to and 0 < end <= bytes.size and bytes[end - 1] == '\n'
  }

  claim every i in 1..result.size { result[i - 1] < result[i] }

  if to <= from { return [] }
  line_ends(bytes, from, to - 1) + if bytes.get(to - 1) == '\n' { [to] } else { [] }
}

// Appends each line's key, or its negative code.
pub simd fn parse(piece: Piece, log: LogNumber, edit keys: List<Int>) {
  spec bounds = [piece.start] + line_ends(piece.bytes, piece.start, piece.end)
  spec ended = bounds.size - 1

  // Each line gives just what `parse_line` would, once and in order.
  claim keys.size == old keys.size + ended + Int(bounds[ended] < piece.end)
  claim keys[..old keys.size] == old keys
  claim every i in 0..ended {
    keys[old keys.size + i] == parse_line(piece.bytes[bounds[i]..bounds[i + 1]], true, log)
  }

  claim if bounds[ended] < piece.end {
    keys[keys.size - 1] == parse_line(piece.bytes[bounds[ended]..piece.end], false, log)
  }

  claim every i in old keys.size..keys.size { is_code(keys[i], log) }
  claim every size: Int {
    if size > 0 and piece.has_lines_within(size) { keys.size <= old keys.size + size }
  } by {
    prove every i, bound in bounds { bound >= piece.start + i }
  }

  bytes = piece.bytes[..]

  // Line i is from starts[i] to just before starts[i + 1].
  var starts = [piece.start; stretch + 2 * lanes]
  var heads = [u64(0); stretch + lanes], middles = [u64(0); stretch + lanes]
  var tails = [u64(0); stretch + lanes]
  for from in piece.start..piece.end by stretch {
    spec lines = line_ends(bytes, piece.start, min(from, piece.end)).size

    invariant lines <= ended and keys.size == old keys.size + lines and starts[0] == bounds[lines]
    invariant every i in 0..lines {
      keys[old keys.size + i] == parse_line(bytes[bounds[i]..bounds[i + 1]], true, log)
    }

    to = min(from + stretch, piece.end)
    count = find_starts(bytes, from, to, edit starts)
    proof line_ends_join(bytes, piece.start, from, to)
    proof line_ends_join(bytes, piece.start, to, piece.end)
    prove every i in 0..=count { starts[i] == bounds[lines + i] }
    parse_lines(bytes, starts, count, log, edit heads, edit middles, edit tails, edit keys)
    starts[0] = starts[count]
  }

  if starts[0] < piece.end {
    keys.push(parse_line(bytes[starts[0]..piece.end], false, log))
  }
}

type Starts = [Size; stretch + 2 * lanes]
type Words = [u64; stretch + lanes]

// The first `count` of the starts begin whole lines, and the margin follows them.
spec fn are_lines(bytes: [u8], starts: Starts, count: Int) -> Bool {
  0 <= count <= stretch and every i in 0..count {
    starts[i] < starts[i + 1] <= bytes.size - source.margin and bytes[starts[i + 1] - 1] == '\n'
  }
}

// The three lists of words are scratch space.
inline fn parse_lines(
  bytes: [u8],
  starts: Starts,
  count: Size,
  log: LogNumber,
  edit heads: Words,
  edit middles: Words,
  edit tails: Words,
  edit keys: List<Int>,
) {
  proved require are_lines(bytes, starts, count)

  claim keys.size == old keys.size + count and keys[..old keys.size] == old keys
  claim every i in 0..count {
    keys[old keys.size + i] == parse_line(bytes[starts[i]..starts[i + 1]], true, log)
  }

  for i in 0..count {
    line = bytes[starts[i]..starts[i] + 21]
    heads[i] = line.load_le64(0)
    middles[i] = line.load_le64(8)
    tails[i] = line.load_le64(13)
  }

  done = keys.size
  for first in 0..count by lanes {
    invariant keys.size == done + first and keys[..done] == old keys
    invariant every i in 0..first {
      is_usual_or_negative(
        heads[i],
        middles[i],
        tails[i],
        starts[i + 1] - starts[i],
        log,
        keys[done + i],
      )
    }

    var found = [0; lanes]
    for k in 0..lanes {
      invariant every i in first..first + k {
        is_usual_or_negative(
          heads[i],
          middles[i],
          tails[i],
          starts[i + 1] - starts[i],
          log,
          found[i - first],
        )
      }

      size = starts[first + k + 1] - starts[first + k]
      found[k] =
        with_log(usual_key(heads[first + k], middles[first + k], tails[first + k], size), log)
    }

    keys.extend(found)
  }

  keys.truncate(done + count)
  edit added = keys[done..]
  prove every i in 0..count {
    added[i] < 0 or added[i] == parse_line(bytes[starts[i]..starts[i + 1]], true, log)
  } by {
    if added[i] >= 0 {
      usual_line_reads_plainly(
        bytes,
        starts[i],
        starts[i + 1],
        heads[i],
        middles[i],
        tails[i],
        added[i] - log,
        log,
      )
    }
  }

  var signs = 0
  for i, found in added {
    invariant signs < 0 or every j in 0..i { added[j] >= 0 }

    signs |= found
  }

  if signs < 0 { parse_unusual(bytes, starts, log, edit added) }
}

inline fn with_log(found: Int, log: LogNumber) -> Int {
  claim if found < 0 { result < 0 } else if key.log_of(found) == 0 { result == found + log }

  found | log
}

fn parse_unusual(bytes: [u8], starts: Starts, log: LogNumber, edit keys: [Int]) {
  proved require are_lines(bytes, starts, keys.size)

  claim every i, found in old keys {
    keys[i]
      == if found < 0 { parse_line(bytes[starts[i]..starts[i + 1]], true, log) } else { found }
  }

  for i, edit found in keys {
    if found < 0 {
      found = parse_line(bytes[starts[i]..starts[i + 1]], true, log)
    }
  }
}

// Puts the offset after each newline in `starts[1..]`, and returns how many there were.
inline fn find_starts(bytes: [u8], from: Size, to: Size, edit starts: Starts) -> Size {
  proved require from <= to <= from + stretch and to + source.margin <= bytes.size

  claim result == line_ends(bytes, from, to).size and starts[0] == (old starts)[0]
  claim every i, end in line_ends(bytes, from, to) { starts[i + 1] == end }

  var count: Size = 0
  for at in from..to by 64 {
    invariant count == line_ends(bytes, from, min(at, to)).size and starts[0] == (old starts)[0]
    invariant every i, end in line_ends(bytes, from, min(at, to)) { starts[i + 1] == end }

    window = bytes[at..at + 64]
    var newlines = masks.bitmask_x64(k => window[k] == '\n')
    if to - at < 64 { newlines = low_bits(newlines, to - at) }
    proof bits_are_line_ends(bytes, at, min(at + 64, to), newlines)
    proof line_ends_join(bytes, from, at, min(at + 64, to))
    count += store_offsets(newlines, at + 1, count + 1, edit starts)
  }

  count
}

inline fn low_bits(mask: u64, count: Int) -> u64 {
  require 0 <= count < 64

  claim every k in 0..64 { has_bit(result, k) == (k < count and has_bit(mask, k)) }

  mask & ((u64(1) << count) - 1)
}

// Stores `base` plus the position of each set bit, from `starts[first]` on, and returns how many
// there were.
inline fn store_offsets(mask: u64, base: Size, first: Size, edit starts: Starts) -> Size {
  proved require first + 64 + 4 <= starts.size and base <= 1 << 55

  claim result == set_bits(mask).size
  claim every i in 0..first { starts[i] == (old starts)[i] }
  claim every i, bit in set_bits(mask) { starts[first + i] == base + bit }

  // Storing four, whether or not there are so many, saves a branch that can't be predicted.
  var left = mask, next = first
  loop {
    invariant first <= next <= first + set_bits(mask).size
      and set_bits(left) == set_bits(mask)[next - first..]
    invariant every i in 0..first { starts[i] == (old starts)[i] }
    invariant every i in first..next { starts[i] == base + set_bits(mask)[i - first] }

    edit slots = starts[next..next + 4]
    spec rest = set_bits(left)
    for k in 0..4 {
      invariant set_bits(left) == rest[min(k, rest.size)..]
      invariant every j in 0..min(k, rest.size) { slots[j] == base + rest[j] }

      slots[k] = base + masks.first_set_bit(left)
      left = masks.clear_first_set_bit(left)
    }

    proof first_of_set_bits(left)
    if left == 0 { break }
    next += 4
  }

  mask.count_ones()
}

const zeros: u64 = 0x3030_3030_3030_3030
const top_bits: u64 = 0x8080_8080_8080_8080

// Reads a line of `size` bytes that's exactly HH:MM:SS.mmm,BIB and LF or CR LF, and gives -1 for
// any other. The words are its bytes from 0, 8 and 13. It has no branches, so lines go side by
// side.
inline fn usual_key(head: u64, middle: u64, tail: u64, size: Int) -> Int {
  claim result == -1 or spells(head, middle, tail, size, result)

  (time, time_flags) = usual_time(head, middle)
  (digits, is_short) = bib_digits_of(tail, size)
  (bib, bib_flags) = number_of(digits)
  is_usual = ((time_flags | bib_flags) & top_bits == 0)
    & is_short
    & (time < clock.end_of_clock)
    & (bib <= key.max_bib)
  if is_usual { Int.wrap((time <<% key.time_shift) | (bib << key.bib_shift)) } else { -1 }
}

// Also returns a word of flags, with one of the `top_bits` set if it isn't a time. A byte that's
// over its limit gets its top bit set by the sum, if it wasn't already.
inline fn usual_time(head: u64, middle: u64) -> (u64, u64) {
  claim if result.1 & top_bits == 0 { spells_time(head, middle, result.0) }

  // The XORs turn each digit into its value, and the right punctuation into zero.
  hms = head ^ 0x3030_3a30_303a_3030
  fraction = (middle ^ 0x2c_3030_302e) & 0xff_ffff_ffff
  flags = (hms +% 0x767a_7f76_7a7f_767b) | hms | (fraction +% 0x7f_7676_767f) | fraction

  pairs = times_ten(hms) +% (hms >> 8)
  hundredths = (times_ten(fraction >> 8) +% (fraction >> 16)) & 0xff
  prove if flags & top_bits == 0 { has_time_form(head, middle) } by bits
  prove if flags & top_bits == 0 { pairs & 0xff == two_digits(head, 0) } by bits
  prove if flags & top_bits == 0 { (pairs >> 24) & 0xff == two_digits(head, 3) } by bits
  prove if flags & top_bits == 0 { (pairs >> 48) & 0xff == two_digits(head, 6) } by bits
  prove if flags & top_bits == 0 { hundredths == two_digits(middle, 1) } by bits
  prove if flags & top_bits == 0 { (fraction >> 24) & 0xff == byte_of(middle, 3) - 48 } by bits
  time = (pairs & 0xff) * 3_600_000
    + ((pairs >> 24) & 0xff) * 60_000
    + ((pairs >> 48) & 0xff) * 1000
    + hundredths * 10
    + ((fraction >> 24) & 0xff)
  (time, flags)
}

// Moves the bib to the top of its word, which drops the line's ending and whatever follows, and
// turns each digit into its value. Also says whether it had from one to eight.
inline fn bib_digits_of(tail: u64, size: Int) -> (u64, Bool) {
  claim if result.1 { is_moved_up(tail, bib_size(tail, size), result.0) }

  spare = u64.wrap(22 -% size)
  with_return = (tail ^ zeros) <<% Int((spare <<% 3) & 63)
  has_return = with_return >> 56 == u64('\r' ^ '0')
  digits = if has_return { with_return <<% 8 } else { with_return }
  prove if spare < 8 { has_return == (byte_of(tail, size - 15) == '\r') }
  prove if spare < 8 { is_moved_up(tail, size - 14, with_return) }
  prove if spare < 7 { is_moved_up(tail, size - 15, with_return <<% 8) }
  (digits, spare < if has_return { u64(7) } else { u64(8) })
}

// Joins eight digits, and returns a word of flags as `usual_time` does.
inline fn number_of(digits: u64) -> (u64, u64) {
  claim if result.1 & top_bits == 0 { is_number(digits, result.0) }

  flags = (digits +% 0x7676_7676_7676_7676) | digits
  twos = (times_ten(digits) +% (digits >> 8)) & 0x00ff_00ff_00ff_00ff
  fours = times_ten(times_ten(twos)) +% (twos >> 16)

  ((fours & 0xffff) * 10_000 + ((fours >> 32) & 0xffff), flags)
}

// Multiplies every field of a word at once. AVX2 can't multiply 64-bit lanes.
inline fn times_ten(fields: u64) -> u64 { (fields <<% 3) +% (fields <<% 1) }
