// Many short texts in one list of bytes, each ready to be copied into a CSV file.
import csv { Writer }
import masks
import parallel

// A text is known by where it begins in `bytes`. A short and plain one has its size there, in one
// byte. Any other has `long_form`, a byte that says whether it's plain, and its size in eight
// bytes.
pub type Pool { pub readonly bytes: List<u8> = [] }

const long_form = 255
const long_header = 10

pub fn Pool.new() -> Pool { Pool {} }

// `text` has to be UTF-8.
pub fn Pool.add(edit self, text: [u8]) -> Size { @add_marked(text, is_plain(text)) }

// Adds `bytes[from..to]`. It's quicker if a few more bytes follow.
pub inline fn Pool.add_part(edit self, bytes: [u8], from: Size, to: Size) -> Size {
  size = to - from
  if size < window_size
      and bytes.slice(from, from + window_size) is some(window)
      and is_ordinary(window, size) {
    at = @bytes.size
    @bytes.push(u8(size))
    @bytes.extend(window[..window_size])
    @bytes.truncate(at + 1 + size)
    at
  } else {
    @add(bytes[from..to])
  }
}

inline fn Pool.add_marked(edit self, text: [u8], is_verbatim: Bool) -> Size {
  at = @bytes.size
  if is_verbatim and text.size < long_form {
    @bytes.push(u8(text.size))
  } else {
    @bytes.extend([long_form, u8(Int(is_verbatim))])
    @bytes.put_le64(u64(text.size))
  }

  @bytes.extend(text)
  at
}

// What `after` and `bytes_of` return.
pub spec fn Pool.end_of(self, at: Int) -> Int {
  size = @bytes.get(at) else return at
  if size == long_form { at + long_header + (@bytes.le64(at + 2) else 0) } else { at + 1 + size }
}

pub spec fn Pool.text_at(self, at: Int) -> [u8] {
  from = at + if @bytes.get(at) == long_form { long_header } else { 1 }
  if 0 <= from <= @end_of(at) <= @bytes.size { @bytes[from..@end_of(at)] } else { [] }
}

// Returns where the text that was added next is.
pub inline fn Pool.after(self, at: Size) -> Size {
  claim result == @end_of(at)

  if @bytes[at] == long_form {
    at + long_header + Int(@bytes.load_le64(at + 2))
  } else {
    at + 1 + @bytes[at]
  }
}

pub inline fn Pool.bytes_of(self, at: Size) -> [u8] {
  claim result == @text_at(at)

  @bytes[at + if @bytes[at] == long_form { long_header } else { 1 }..@after(at)]
}

pub fn Pool.text(self, at: Size) -> Str { @bytes_of(at).utf8() else panic("only text is added") }

// Also returns how far each pool's texts have moved.
pub fn join(take pools: List<Pool>) -> (Pool, List<Int>) {
  claim result.1.size == pools.size + 1

  var offsets: List<Int> = [0]
  for i, each in pools { offsets.push(offsets[i] + each.bytes.size) }
  var bytes = List.filled(offsets[pools.size], u8(0))
  parallel.parts(edit bytes, offsets, (i, edit share) => share.copy_from(pools[i].bytes))
  (Pool { bytes }, offsets)
}

pub fn Pool.is_verbatim(self, at: Size) -> Bool { @bytes[at] != long_form or @bytes[at + 1] == 1 }

// Says whether a cell can be written as it is, and leaves the rest of its row as it is too. Names
// come from the public, so the judge is a Writer that stops a spreadsheet from running formulas.
pub simd fn is_plain(cell: [u8]) -> Bool {
  if cell.size >= window_size { return is_left_alone(cell) }
  var window = [u8(0); window_size]
  window[..cell.size].copy_from(cell)
  is_ordinary(window, cell.size) or is_left_alone(cell)
}

fn is_left_alone(bytes: [u8]) -> Bool {
  cell = bytes.utf8() else panic("a cell is text")
  var out = Writer.for_people(',', line_ending: :lf)
  out.write_cell(cell)
  out.write_cell("x")
  out.take_text() == "{cell},x\n"
}

const window_size = 32

// Accepts most names without asking a Writer: letters and digits, with spaces, points and
// apostrophes between them. The cell is `window[..size]`. Some spreadsheets take ID for another
// format's mark.
inline fn is_ordinary(window: [u8], size: Size) -> Bool {
  require window.size >= window_size, size < window_size

  letters = masks.bitmask_x32(k => is_letter(window[k]))
  joiners = masks.bitmask_x32(k => (window[k] == ' ') | (window[k] == '\'') | (window[k] == '.'))
  inside = (u32(1) << size) - 1
  between = (inside >> 1) & ~u32(1)
  (inside & ~(letters | (joiners & between)) == 0) & (window.load_le16(0) != 0x4449)
}

// These include the digits, and the characters from U+00C0 to U+07FF.
inline fn is_letter(byte: u8) -> Bool {
  ((byte | 0x20) -% 'a' < 26) | (byte -% '0' < 10) | ((byte -% 0x80 < 0x60) & (byte != 0xc2))
}
