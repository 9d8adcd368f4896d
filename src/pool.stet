// Many short texts in one list of bytes, each ready to be copied into a CSV file.
import csv { Writer }
import parallel

// A text is known by where it begins in `bytes`. A short and plain one has its size there, in one
// byte. Any other has `long_form`, a byte that says whether it's plain, and its size in eight
// bytes.
pub type Pool { pub readonly bytes: List<u8> = [] }

const long_form = 255
const long_header = 10

pub fn Pool.new() -> Pool { Pool {} }

// `text` has to be UTF-8.
pub inline fn Pool.add(edit self, text: [u8]) -> Size { @add_marked(text, is_plain(text)) }

// For a text that has already been quoted as it needs to be.
pub fn Pool.add_verbatim(edit self, text: Str) -> Size { @add_marked(text, true) }

inline fn Pool.add_marked(edit self, text: [u8], is_verbatim: Bool) -> Size {
  at = @bytes.size
  if is_verbatim and text.size < long_form {
    @bytes.push(u8(text.size))
  } else {
    @bytes.extend([long_form, u8(Int(is_verbatim))])
    @bytes.put_le64(u64(text.size))
  }

  @bytes.extend(text)
  at
}

// Returns where the text that was added next is.
pub inline fn Pool.after(self, at: Size) -> Size {
  if @bytes[at] == long_form {
    at + long_header + Int(@bytes.load_le64(at + 2))
  } else {
    at + 1 + @bytes[at]
  }
}

pub inline fn Pool.bytes_of(self, at: Size) -> [u8] {
  @bytes[at + if @bytes[at] == long_form { long_header } else { 1 }..@after(at)]
}

pub fn Pool.text(self, at: Size) -> Str { @bytes_of(at).utf8() else panic("only text is added") }

// Also returns how far each pool's texts have moved.
pub fn join(take pools: List<Pool>) -> (Pool, List<Int>) {
  var offsets: List<Int> = [0]
  for i, each in pools { offsets.push(offsets[i] + each.bytes.size) }
  var bytes = List.filled(offsets[pools.size], u8(0))
  parallel.parts(edit bytes, offsets, (i, edit share) => share.copy_from(pools[i].bytes))
  (Pool { bytes }, offsets)
}

pub fn Pool.is_verbatim(self, at: Size) -> Bool { @bytes[at] != long_form or @bytes[at + 1] == 1 }

// Says whether a cell can be written as it is, and leaves the rest of its row as it is too. Names
// come from the public, so the judge is a Writer that stops a spreadsheet from running formulas.
pub inline fn is_plain(cell: [u8]) -> Bool { is_ordinary(cell) or is_left_alone(cell) }

fn is_left_alone(bytes: [u8]) -> Bool {
  cell = bytes.utf8() else panic("a cell is text")
  var out = Writer.for_people(',', line_ending: :lf)
  out.write_cell(cell)
  out.write_cell("x")
  out.take_text() == "{cell},x\n"
}

// Accepts most names without asking a Writer. Some spreadsheets take ID for another format's mark.
inline fn is_ordinary(cell: [u8]) -> Bool {
  if cell.is_empty() { return true }
  var kinds: u8 = 0
  for byte in cell { kinds |= kind_of_byte[byte] }
  kinds < unusual
    and kind_of_byte[cell[0]] == letter
    and cell[cell.size - 1] != ' '
    and not cell.starts_with("ID")
}

const letter: u8 = 0
const joiner: u8 = 1
const unusual: u8 = 2

// The letters include the characters from U+00C0 to U+07FF.
const kind_of_byte: List<u8> = List.filled_by(256, byte => match u8(byte) {
  'a'..='z' | 'A'..='Z' | '0'..='9' | 0x80..=0xbf | 0xc3..=0xdf => letter
  ' ' | '\'' | '.' => joiner
  else => unusual
})
