// Turns the lines of a checkpoint's log into keys.
import masks
import ./clock
import ./key { LogNumber }
import ./source { Piece }
import ./verdict { Verdict }

// What a line gives in place of a key.
pub const not_a_read = -1
const unreadable = -2
const cut_off = -3

// Says why a line that counts as a read has no key.
pub fn problem(code: Int) -> Verdict? {
  if code == unreadable { :unreadable } else if code == cut_off { :cut_off } else { none }
}

// Each line is TIME,BIB. Only a blank line or a comment isn't counted as a read.
fn parse_line(line: [u8], is_ended: Bool, log: LogNumber) -> Int {
  text = line.trim()
  if text.is_empty() or text[0] == '#' { return not_a_read }

  // If a reader died while writing bib 1042, what's left would be a read for bib 10.
  if not is_ended { return cut_off }
  parse_read(text, log) else unreadable
}

inline fn parse_read(text: [u8], log: LogNumber) -> Int? {
  (time, some(bib)) = text.cut(',') else return none
  key.pack(try clock.parse(time.trim_end()), try key.parse_bib(bib.trim_start()), log)
}

// Lines are found a stretch at a time, so that they're still in the cache when they're parsed.
const stretch = 1024
const lanes = 8

// Appends each line's key, or its negative code.
pub simd fn parse(piece: Piece, log: LogNumber, edit keys: List<Int>) {
  bytes = piece.bytes[..piece.end + source.margin]

  // Line i is from starts[i] to just before starts[i + 1].
  var starts = [piece.start; stretch + 2 * lanes]
  var heads = [u64(0); stretch + lanes], middles = [u64(0); stretch + lanes]
  var tails = [u64(0); stretch + lanes]
  for from in piece.start..piece.end by stretch {
    count = find_starts(bytes, from, min(from + stretch, piece.end), edit starts)
    for i in 0..count {
      line = bytes[starts[i]..starts[i] + 21]
      heads[i] = line.load_le64(0)
      middles[i] = line.load_le64(8)
      tails[i] = line.load_le64(13)
    }

    done = keys.size
    for first in 0..count by lanes {
      var found = [0; lanes]
      for k in 0..lanes {
        size = starts[first + k + 1] - starts[first + k]
        found[k] = usual_key(heads[first + k], middles[first + k], tails[first + k], size) | log
      }

      keys.extend(found)
    }

    keys.truncate(done + count)
    edit added = keys[done..]
    var signs = 0
    for found in added { signs |= found }
    if signs < 0 { parse_unusual(bytes, starts, log, edit added) }
    starts[0] = starts[count]
  }

  if starts[0] < piece.end {
    keys.push(parse_line(bytes[starts[0]..piece.end], false, log))
  }
}

fn parse_unusual(bytes: [u8], starts: [Size], log: LogNumber, edit keys: [Int]) {
  for i, edit found in keys {
    if found < 0 {
      found = parse_line(bytes[starts[i]..starts[i + 1]], true, log)
    }
  }
}

// Puts the offset after each newline in `starts[1..]`, and returns how many there were.
inline fn find_starts(bytes: [u8], from: Size, to: Size, edit starts: [Size]) -> Size {
  var count: Size = 0
  for at in from..to by 64 {
    window = bytes[at..at + 64]
    var newlines = masks.bitmask_x64(k => window[k] == '\n')
    if to - at < 64 { newlines &= (u64(1) << (to - at)) - 1 }

    // Storing four, whether or not there are so many, saves a branch that can't be predicted.
    var next = count + 1
    count += newlines.count_ones()
    loop {
      edit slots = starts[next..next + 4]
      for k in 0..4 {
        slots[k] = at + 1 + masks.first_set_bit(newlines)
        newlines = masks.clear_first_set_bit(newlines)
      }

      if newlines == 0 { break }
      next += 4
    }
  }

  count
}

const zeros: u64 = 0x3030_3030_3030_3030
const top_bits: u64 = 0x8080_8080_8080_8080

// Reads a line of `size` bytes that's exactly HH:MM:SS.mmm,BIB and LF or CR LF, and gives -1 for
// any other. The words are its bytes from 0, 8 and 13. It has no branches, so lines go side by
// side.
inline fn usual_key(head: u64, middle: u64, tail: u64, size: Int) -> Int {
  // The XORs turn each digit into its value, and the right punctuation into zero. The bib is moved
  // to the top of its word, which drops the line's ending and whatever follows.
  hms = head ^ 0x3030_3a30_303a_3030
  fraction = (middle ^ 0x2c_3030_302e) & 0xff_ffff_ffff
  spare = u64.wrap(22 -% size)
  with_return = (tail ^ zeros) <<% Int((spare <<% 3) & 63)
  has_return = with_return >> 56 == u64('\r' ^ '0')
  digits = if has_return { with_return <<% 8 } else { with_return }

  // A byte that's over its limit gets its top bit set by the sum, if it wasn't already.
  faults = (hms +% 0x767a_7f76_7a7f_767b)
    | hms
    | (fraction +% 0x7f_7676_767f)
    | fraction
    | (digits +% 0x7676_7676_7676_7676)
    | digits

  pairs = times_ten(hms) +% (hms >> 8)
  time = (pairs & 0xff) * 3_600_000
    + ((pairs >> 24) & 0xff) * 60_000
    + ((pairs >> 48) & 0xff) * 1000
    + ((times_ten(fraction >> 8) +% (fraction >> 16)) & 0xff) * 10
    + ((fraction >> 24) & 0xff)

  twos = (times_ten(digits) +% (digits >> 8)) & 0x00ff_00ff_00ff_00ff
  fours = times_ten(times_ten(twos)) +% (twos >> 16)
  bib = (fours & 0xffff) * 10_000 + ((fours >> 32) & 0xffff)

  is_usual = (faults & top_bits == 0)
    & (spare < if has_return { u64(7) } else { u64(8) })
    & (time < clock.end_of_clock)
    & (bib <= key.max_bib)
  if is_usual { Int.wrap((time <<% key.time_shift) | (bib << key.bib_shift)) } else { -1 }
}

// Multiplies every field of a word at once. AVX2 can't multiply 64-bit lanes.
inline fn times_ten(fields: u64) -> u64 { (fields <<% 3) +% (fields <<% 1) }
